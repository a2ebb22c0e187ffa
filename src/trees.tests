// Compares --check, --diff and --write with a model, on generated trees of packages.
import server/scenarios { CommandResult, read_file, run_command }
import ./machine { mistake_in, tidy, untidy, with_files, wrong }

table Place | folder: Str {
  top       | "t"
  first     | "t/a"
  upstream  | "t/a/up"
  dashed    | "t/a-b"
  hidden    | "t/.old"
  nested    | "t/b/c"
  apart     | "u"
}

table Contents | before: Str | after: Str {
  is_tidy      | tidy        | tidy
  is_untidy    | untidy      | tidy
  is_wrong     | wrong       | wrong
}

// `covers` starts the name of every file that the path could stand for.
table Argument | text: Str                 | covers: Str {
  here         | "."                       | ""
  top          | "./t/"                    | "t/"
  first        | "t/a"                     | "t/a/"
  hidden       | "t/.old"                  | "t/.old/"
  apart        | "u//"                     | "u/"
  one_file     | "./t/a/up/debian/control" | "t/a/up/debian/control"
}

// Works out what a path stands for by filtering the list of all files, with no search.
fn model_files(all: [Text], argument: Argument) -> List<Text> {
  covered = all.filter(name => name.starts_with(argument.covers))
  visible = covered.filter(name => not name[argument.covers.size..].contains("."))
  visible
    .filter(name => not visible.any(other => {
      other != name and name.starts_with(other.trim_suffix("debian/control"))
    }))
    .sorted_by(name => name.replace("/", " "))  // A folder comes before any longer name.
}

test "--check, --diff and --write agree with a model on any tree" (
  packages: List<(Place, Contents)>,
  last: Argument,
  others: List<Argument>,
) with scenarios {
  arguments = others + [last]
  tree = Map.of(packages, ((place, contents)) => ("{place.folder}/debian/control", contents))
  var handled = List<Text>(), has_failure = false
  for argument in arguments {
    files = model_files(tree.keys(), argument)
    if files.is_empty() { has_failure = true }
    for name in files { handled.push_unique(name) }
  }

  changed = handled.filter(name => tree.get(name) == :is_untidy)
  has_mistakes = handled.any(name => tree.get(name) == :is_wrong)
  write_code = if has_failure { 2 } else if has_mistakes { 1 } else { 0 }
  check_code = if write_code == 0 and changed.size > 0 { 3 } else { write_code }
  listing = changed.map(name => "{name}\n").join("")
  hunk = "@@ -1,2 +1,2 @@\n Package: a\n-Depends: z|y,b\n+Depends: b, z | y\n"
  diffs = changed.map(name => "--- a/{name}\n+++ b/{name}\n{hunk}").join("")

  paths = arguments.map(argument => argument.text).join(" ")
  with_files([], () => {
    for name, contents in tree { scenarios.write_file(name, contents.before) }

    check = run_command("--check {paths}")
    stderr = check.stderr
    expect check == CommandResult { exit_code: check_code, stdout: listing, stderr }
    expect stderr.lines()
        .filter(line => not line.starts_with("controlfmt: "))
        .map(line => "{line}\n")
      == handled.filter(name => tree.get(name) == :is_wrong).map(name => mistake_in(name))
    expect run_command("--diff {paths}")
      == CommandResult { exit_code: check_code, stdout: diffs, stderr }
    expect run_command("--write {paths}")
      == CommandResult { exit_code: write_code, stdout: listing, stderr }
    expect run_command("--check {paths}") == CommandResult { exit_code: write_code, stderr }
    for name, contents in tree {
      expect read_file(name) == if handled.has(name) { contents.after } else { contents.before }
    }
  })
}
