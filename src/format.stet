// What a control file means, written for the claims. None of this is built into the program, and
// it's kept apart from the code on purpose, so that a slip there doesn't change what's claimed.
import ./fields { ListKind }

// ## Fields

spec fn lower_case(name: [u8]) -> [u8] { name.map(byte => byte.lower_ascii()) }

const destinations = ascii_set("sbc")

// The name that decides a field's rules. That's "vcs-git" for both Vcs-Git and XS-Vcs-Git.
spec fn base_name(name: [u8]) -> [u8] {
  lower = lower_case(name)
  if not lower.starts_with("x") { return lower }
  rest = lower[1..].trim_start_chars(destinations)
  if rest.starts_with("-") and not lower.starts_with("x-") { rest[1..] } else { lower }
}

spec fn is_user_defined(name: [u8]) -> Bool {
  lower = lower_case(name)
  lower.starts_with("x") and lower[1..].trim_start_chars(destinations).starts_with("-")
}

// Returns none if the field isn't a dependency list.
pub spec fn list_kind(name: [u8]) -> ListKind? {
  match base_name(name) {
    "build-depends" | "build-depends-arch" | "build-depends-indep" | "depends" | "pre-depends"
      | "recommends" | "suggests" => :choices
    "breaks" | "build-conflicts" | "build-conflicts-arch" | "build-conflicts-indep" | "conflicts"
      | "enhances" | "replaces" => :packages
    "built-using" | "provides" | "static-built-using" => :exact_packages
    else => none
  }
}

spec fn is_known_one_line(name: [u8]) -> Bool {
  base_name(name) is "architecture" | "changed-by" | "closes" | "date" | "distribution"
    | "essential" | "format" | "homepage" | "installed-size" | "maintainer" | "multi-arch"
    | "package" | "package-type" | "priority" | "protected" | "rules-requires-root" | "section"
    | "source" | "standards-version" | "testsuite" | "urgency" | "vcs-arch" | "vcs-browser"
    | "vcs-bzr" | "vcs-cvs" | "vcs-darcs" | "vcs-git" | "vcs-hg" | "vcs-mtn" | "vcs-svn" | "version"
}

// A field has to fit on one line unless something here says otherwise (Policy 5.1).
pub spec fn may_continue(name: [u8]) -> Bool {
  list_kind(name) is not none
    or base_name(name) is "binary" | "changes" | "checksums-md5" | "checksums-sha1"
      | "checksums-sha256" | "conffiles" | "description" | "dgit" | "environment" | "files"
      | "installed-build-depends" | "package-list" | "tag" | "uploaders"
    or (is_user_defined(name) and not is_known_one_line(name))
}

// ## Lines

const spaces = ascii_set(" \t")

pub spec type Line =
  | blank
  | comment(List<u8>)
  | field(name: List<u8>, value: List<u8>)
  | continuation(List<u8>)
  | unreadable

pub spec fn is_field_name(name: [u8]) -> Bool {
  name.size > 0
    and name[0] is not '-' | '#'
    and every byte in name { '!' <= byte <= '~' and byte != ':' }
}

pub spec fn read_line(text: [u8]) -> Line {
  if every byte in text { spaces.has(byte) } { return :blank }
  if text[0] == '#' { return :comment(text) }
  if spaces.has(text[0]) { return :continuation(text) }

  (name, some(value)) = text.cut(':') else return :unreadable
  if is_field_name(name) { :field(name, value.trim_chars(spaces)) } else { :unreadable }
}

pub spec fn without_byte_order_mark(text: [u8]) -> [u8] {
  if text.starts_with("\u{feff}") { text[3..] } else { text }
}

pub spec fn read_lines(text: [u8]) -> [Line] {
  without_byte_order_mark(text).line_list().map(read_line)
}

// It's UTF-8, and has a carriage return only before a line feed.
pub spec fn is_well_encoded(text: [u8]) -> Bool {
  is_utf8(text) and every at, byte in text { byte != '\r' or text.get(at + 1) == '\n' }
}

// The last line that's neither a comment nor a continuation. A file starts as if after a blank.
pub spec fn last_owner(above: [Line]) -> Line {
  last = above.last() else return :blank
  if last is :comment(_) | :continuation(_) { last_owner(above[..above.size - 1]) } else { last }
}

// Says whether this line continues a one-line field, or no field.
pub spec fn is_forbidden(lines: [Line], index: Int) -> Bool {
  if index < 0 or index >= lines.size or lines[index] is not :continuation(_) { return false }

  match last_owner(lines[..index]) {
    :blank => true
    :field(name, _) => not may_continue(name)
    else => false
  }
}
