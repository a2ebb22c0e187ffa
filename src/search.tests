import file_details
import system { FakeDisk }

with Fs, Disk, FileInfo, FileControl = FakeDisk.new()

fn add_packages(folders: [Str]) {
  for folder in folders { Fs.files["{folder}/debian/control"] = [] }
}

// Describes each thing that's found. A file's path has to lead to the file that its name does.
fn found_in(path: Path) -> List<Text> {
  expand(path.display(), path).map(found => match found.kind {
    :file(file) => {
      expect io.is_same_file(file, system.any_path(found.name))
      found.name
    }
    :failure(reason) => "{found.name} {reason.name}"
    :standard_input => found.name
    :no_packages => "{found.name} has none"
  })
}

test "a package stands for its own control file, and no deeper one" {
  add_packages(["a", "a/t", "a/debian/t"])
  expect found_in("a") == ["a/debian/control"]
  expect found_in("a/t/") == ["a/t/debian/control"]
  expect found_in("a/debian/control") == ["a/debian/control"]
}

test "subfolders are searched depth first, in byte order of their names" {
  // Sorting whole paths would put a-b before a/z, and sorting text would put 0x80 last.
  not_utf8 = system.decode_file_name([0x80])
  folders = ["t/B", "t/a/z", "t/a-b", "t/b", "t/{not_utf8}", "t/é"]
  add_packages(folders.reversed().map(folder => folder[..]))
  expect found_in("t") == folders.map(folder => "{folder}/debian/control")
}

test "a hidden folder is only searched if it's named" {
  add_packages(["t/.old", "t/.git/a"])
  expect found_in("t") == ["t has none"]
  expect found_in("t/.git") == ["t/.git/a/debian/control"]
}

test "a link is only followed if it's named" {
  add_packages(["t/real", "outside"])
  io.make_folders("t/a/debian")
  io.make_folders("t/b")
  file_details.make_symlink("../../real/debian/control", "t/a/debian/control")
  file_details.make_symlink("../real/debian", "t/b/debian")
  file_details.make_symlink("../outside", "t/c")
  file_details.make_symlink(".", "t/loop")
  expect found_in("t") == ["t/real/debian/control"]
  expect found_in("t/a") == ["t/a has none"]
  expect found_in("t/b") == ["t/b has none"]
  expect found_in("t/c") == ["t/c/debian/control"]
}

test "the search goes on below a folder whose debian or control is a link" {
  add_packages(["real", "t/a/upstream", "t/b/upstream"])
  io.make_folders("t/a/debian")
  file_details.make_symlink("../../../real/debian/control", "t/a/debian/control")
  file_details.make_symlink("../../real/debian", "t/b/debian")
  expect found_in("t") == ["t/a/upstream/debian/control", "t/b/upstream/debian/control"]
}

test "a file called debian or a folder called control doesn't make a package" {
  add_packages(["t/a/x", "t/b/debian/control/y"])
  Fs.files["t/a/debian"] = []
  expect found_in("t") == ["t/a/x/debian/control", "t/b/debian/control/y/debian/control"]
}

test "a folder that can't be searched is named, and the rest are still found" {
  add_packages(["t/a", "t/b/x", "t/c", "t/c/upstream", "t/d"])
  file_details.chmod("t/b", each(0o000, 0o100, 0o400))
  file_details.chmod("t/c/debian", 0)
  expect found_in("t") == ["t/a/debian/control", "t/b denied", "t/c denied", "t/d/debian/control"]
  expect found_in("t/b") == ["t/b denied"]
}
