expect of_path("team/a") == "team/a"
expect of_path("./team/") == "team/"
expect of_path("././/a/./b") == "a/./b"
expect of_path("../a") == "../a"
expect of_path("/a") == "/a"
expect of_path(".a") == ".a"
expect of_path(".") == "."
expect of_path("./") == "."

expect below(".", "debian/control") == "debian/control"
expect below("team", "a") == "team/a"
expect below("team//", "a") == "team/a"
expect below("/", "a") == "/a"

expect line("a b\"é") == "a b\"é\n".bytes
expect line(system.decode_file_name([0xff])) == [0xff, '\n']
expect line("a\n\t\"\\") == concat([`"a\n\011\"\\"`, "\n"])

expect diff_header("x/é") == "--- a/x/é\n+++ b/x/é\n".bytes
expect diff_header("x y") == "--- a/x y\t\n+++ b/x y\t\n".bytes
expect diff_header("x ") == "--- \"a/x \"\n+++ \"b/x \"\n".bytes
expect diff_header("x\ty") == "--- \"a/x\\011y\"\n+++ \"b/x\\011y\"\n".bytes
