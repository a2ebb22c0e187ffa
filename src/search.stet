// Finds the files that the paths on the command line stand for.
import cli
import io
import system
import ./names

const control_file = "debian/control"

pub data Found { name: Text, kind: Kind }

pub type Kind =
  | file(Path)
  | standard_input
  | failure(system.FsError)  // It couldn't be searched.
  | no_packages              // It's a folder that the user named, and yields no file.

// Returns what the paths stand for, in order, and leaves out whatever comes up again.
pub fn find_all(paths: [cli.FileOrDash]) -> List<Found> {
  standard_input = Found { name: names.standard_input, kind: :standard_input }
  if paths.is_empty() { return [standard_input] }

  var all = List<Found>(), seen = Set<Identity>()
  for given in paths {
    candidates: List<Found> = if given.file() is some(file) {
      expand(names.of_path(file.text()), file.path())
    } else {
      [standard_input]
    }

    for found in candidates {
      identity = found.identity()
      if not seen.has(identity) { all.push(found) }
      seen.add(identity)
    }
  }

  all
}

type Identity = standard_input | real_path(Text) | name(Text)

// One file can have several names. If each were handled, --check would print more of them than
// --write, and --diff would print the same change twice, which patch can't apply.
fn Found.identity(self) -> Identity {
  match @kind {
    :standard_input => :standard_input

    // A pipe has no real path, and any other failure is reported when the file is read.
    :file(path) => :real_path(io.real_path(path) catch _ { return :name(@name) })
    :failure(_) | :no_packages => :name(@name)
  }
}

// A path that isn't a folder stands for itself, and reading it will show if it's missing.
fn expand(name: Str, path: Path) -> List<Found> {
  // A path never passes in silence.
  claim result.size > 0

  stat = io.stat(path) catch e { return [Found { name, kind: :failure(e.reason) }] }
  if stat?.kind != :folder { return [Found { name, kind: :file(path) }] }

  found = search(Folder { name, path })
  if found.is_empty() { [Found { name, kind: :no_packages }] } else { found }
}

data Folder { name: Text, path: Path }

// Making every path with `inside` stops a link that's swapped in later from leading elsewhere.
fn Folder.path_of(self, entry: Str) -> Path {
  @path.inside(entry) else fail io.Error { path: entry, reason: :invalid }
}

// A symbolic link isn't followed, so it's neither a file nor a folder.
fn Folder.kind_of(self, entry: Str) -> system.FileKind? { io.stat_no_follow(@path_of(entry))?.kind }

fn Folder.is_package(self) -> Bool {
  @kind_of("debian") == :folder and @kind_of(control_file) == :file
}

// Leaves out the hidden ones.
fn Folder.subfolders(self) -> List<Folder> {
  var entries = io.list_names(@path)
  entries.sort_by(entry => system.raw_name_bytes(entry))  // A name needn't be UTF-8.

  var folders = List<Folder>()
  for entry in entries {
    if not entry.starts_with(".") and @kind_of(entry) == :folder {
      folders.push(Folder { name: names.below(@name, entry), path: @path_of(entry) })
    }
  }

  folders
}

fn search(take top: Folder) -> List<Found> {
  var found = List<Found>(), waiting: List<Folder> = [top]  // The last one is searched next.
  while waiting.pop() is some(folder) {
    {
      if folder.is_package() {
        name = names.below(folder.name, control_file)
        found.push(Found { name, kind: :file(folder.path_of(control_file)) })
      } else {
        waiting.append(folder.subfolders().reversed())
      }
    } catch e {
      found.push(Found { name: folder.name, kind: :failure(e.reason) })
    }
  }

  found
}
