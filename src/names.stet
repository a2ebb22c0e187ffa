// What a file is called in the output of --check, --diff and --write.
import system

pub const standard_input = "<stdin>"

// The name of a path that the user gave, which is that path with no leading "./".
pub fn of_path(given: Str) -> Text {
  var rest = given
  while rest.strip_prefix("./") is some(after) {
    rest = after
    while rest.strip_prefix("/") is some(next) { rest = next }  // .//a isn't /a.
  }

  if rest.is_empty() { "." } else { rest }
}

// The name of something that was found in a folder.
pub fn below(folder: Str, found: Str) -> Text {
  if folder == "." { return found }

  var rest = folder
  while rest.strip_suffix("/") is some(before) { rest = before }
  "{rest}/{found}"
}

// Writes a name as a string in C, which is the form that git prints and patch reads.
fn c_string(name: [u8]) -> List<u8> {
  var out: List<u8> = ['"']
  for byte in name {
    match byte {
      '"' | '\\' => out.extend(['\\', byte])
      '\n' => out.extend(`\n`)
      0..=31 => out.extend("\\{Int(byte).to_radix(8, 3)}")
      else => out.push(byte)
    }
  }

  out + ['"']
}

// A name's line in a list. It has the name's own bytes, so that a script can use it, unless a line
// feed would make it look like two names.
pub fn line(name: Str) -> List<u8> {
  bytes = system.raw_name_bytes(name)
  concat([if bytes.has('\n') { c_string(bytes) } else { bytes }, "\n"])
}

// The two lines above a file's hunks.
pub fn diff_header(name: Str) -> List<u8> {
  concat(["--- ", for_patch("a/{name}"), "\n+++ ", for_patch("b/{name}"), "\n"])
}

// patch ends a name at its first space unless a tab follows it, and drops the spaces before that
// tab.
fn for_patch(name: Str) -> List<u8> {
  bytes = system.raw_name_bytes(name)
  if bytes.any(byte => byte < ' ') or bytes.ends_with(" ") { return c_string(bytes) }
  if bytes.has(' ') { bytes + ['\t'] } else { bytes }
}
