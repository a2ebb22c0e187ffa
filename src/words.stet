// Says which words are package names, versions, architectures and build profiles.
import ./format
import ./layout

const name_bytes = ascii_set_where(c => c.is_letter() or c.is_digit() or c is '+' | '-' | '.')
const architecture_bytes = ascii_set_where(c => c.is_letter() or c.is_digit() or c == '-')
const profile_bytes = ascii_set_where(c => name_bytes.has(c) or c == '_')
const variable_bytes = ascii_set_where(c => c.is_letter() or c.is_digit() or c is '-' | ':')

const upstream_bytes =
  ascii_set_where(c => c.is_letter() or c.is_digit() or c is '+' | '-' | '.' | '~' | ':')

const revision_bytes = ascii_set_where(c => c.is_letter() or c.is_digit() or c is '+' | '.' | '~')

fn is_made_of(word: Str, allowed: AsciiSet) -> Bool {
  not word.is_empty() and word.bytes.all(byte => allowed.has(byte))
}

fn is_name(word: Str, allowed: AsciiSet) -> Bool {
  is_made_of(word, allowed) and (word[0].is_letter() or word[0].is_digit())
}

// A substitution variable, such as ${misc:Depends}, gets its value when the package is built. To
// check the rest of the word, each one is replaced by a digit, which is valid anywhere. A malformed
// one is left in, and no word may hold its `$`.
fn fill_variables(word: Str) -> Text {
  claim layout.is_word(result) == layout.is_word(word)

  // is_package only looks at the filled word, so it needs this to show that it refuses white space.
  claim if format.is_white_space(word) { result == word }

  var filled = "", rest = word
  while rest.cut_text("$\{") is (before, some(opened)) {
    (name, some(after)) = opened.cut('}') else break
    if not is_name(name, variable_bytes) { break }
    filled.add("{before}0")
    rest = after
  }

  filled + rest
}

pub fn starts_with_variable(word: Str) -> Bool { word.starts_with("$\{") }

// The name may have an architecture qualifier, as in python3:any.
pub fn is_package(word: Str) -> Bool {
  // A form feed doesn't end a word, and a folded list can have a name alone on a line. If that
  // could be white space, a copy could have a false blank, and would be refused.
  claim if result { layout.is_word(word) and not format.is_white_space(word) }

  filled = fill_variables(word)
  (name, qualifier) = filled.cut(':')
  if qualifier is some(text) and not is_name(text, architecture_bytes) { return false }
  is_name(name, name_bytes)
}

// Leaves out any qualifier. A colon inside a variable is part of the name.
pub fn package_name(package: Str) -> Str {
  claim result == format.without_qualifier(package)

  var is_in_variable = false
  for at, byte in package.bytes {
    invariant is_in_variable == format.ends_in_variable(package.bytes[..at])

    if byte == ':' and not is_in_variable { return package[..at] }
    if byte is '{' | '}' { is_in_variable = byte == '{' }
  }

  package
}

// [epoch:]upstream[-revision], as in Policy 5.6.12.
pub fn is_version(word: Str) -> Bool {
  claim if result { layout.is_word(word) }

  filled = fill_variables(word)
  (first, after_epoch) = filled.cut(':')
  if after_epoch is not none and not is_made_of(first, ascii_set("0123456789")) { return false }

  (upstream, revision) = (after_epoch else first).cut_last('-')
  if revision is some(text) and not is_made_of(text, revision_bytes) { return false }
  is_made_of(upstream, upstream_bytes) and upstream[0].is_digit()
}

pub fn is_architecture(word: Str) -> Bool {
  claim if result { layout.is_word(word) }

  is_name(fill_variables(word.trim_prefix("!")), architecture_bytes)
}

// A package's own profiles hold its name, as in pkg.gtk+3.0.nodoc.
pub fn is_profile(word: Str) -> Bool {
  claim if result { layout.is_word(word) }

  is_name(fill_variables(word.trim_prefix("!")), profile_bytes)
}
