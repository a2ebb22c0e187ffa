// Which files are valid, written for the claims. Like format.stet, it isn't built.
import ./fields { ListKind }
import ./format { Field, Stanza }
import ./words

// ## Words

pub spec type Word = package | version | architecture | profile

// This asks the code, so which words are valid is only tested. The limit is that of any text in
// code, so no real token reaches it.
pub spec fn is_valid_word(token: [u8], kind: Word) -> Bool {
  if token.size > 1 << 48 { return false }
  word = token.utf8() else return false
  match kind {
    :package => words.is_package(word)
    :version => words.is_version(word)
    :architecture => words.is_architecture(word)
    :profile => words.is_profile(word)
  }
}

// ## Groups
// Each `after_` function starts just inside its bracket, if it has one. It returns the tokens that
// follow its part, or none if that has a mistake.

pub spec fn after_limit(tokens: [[u8]], kind: ListKind) -> [[u8]]? {
  claim if result is some(rest) { rest.size < tokens.size }

  if tokens.size < 3 { return none }
  is_operator =
    tokens[0] == "=" or (kind != :exact_packages and tokens[0] is "<<" | "<=" | ">=" | ">>")
  if is_operator and is_valid_word(tokens[1], :version) and tokens[2] == ")" {
    tokens[3..]
  } else {
    none
  }
}

// Passes over any number of words, and the bracket that closes them.
pub spec fn after_words(tokens: [[u8]], kind: Word, close: [u8]) -> [[u8]]? {
  decreases tokens.size
  claim if result is some(rest) { rest.size < tokens.size }

  first = try tokens.first()
  if first == close { return tokens[1..] }
  if is_valid_word(first, kind) { after_words(tokens[1..], kind, close) } else { none }
}

pub spec fn is_partly_negated(names: [[u8]]) -> Bool {
  (any name in names { name.starts_with("!") })
    and any name in names { not name.starts_with("!") and not name.starts_with("$\{") }
}

pub spec fn after_architectures(tokens: [[u8]]) -> [[u8]]? {
  rest = try after_words(tokens, :architecture, "]")
  names = tokens[..tokens.size - rest.size - 1]
  if names.size == 0 or is_partly_negated(names) { none } else { rest }
}

pub spec fn after_profiles(tokens: [[u8]]) -> [[u8]]? {
  if tokens.first() == ">".bytes { none } else { after_words(tokens, :profile, ">") }
}

pub spec fn after_profile_lists(tokens: [[u8]]) -> [[u8]]? {
  decreases tokens.size
  claim if result is some(rest) { rest.size <= tokens.size }

  if tokens.first() == "<".bytes {
    after_profile_lists(try after_profiles(tokens[1..]))
  } else {
    tokens
  }
}

pub spec fn after_relation(tokens: [[u8]], kind: ListKind) -> [[u8]]? {
  claim if result is some(rest) { rest.size < tokens.size }

  if not is_valid_word(try tokens.first(), :package) { return none }
  var rest = tokens[1..]
  if rest.first() == "(".bytes { rest = try after_limit(rest[1..], kind) }
  if rest.first() == "[".bytes { rest = try after_architectures(rest[1..]) }
  after_profile_lists(rest)
}

// Says whether these tokens may follow a group's first alternative.
pub spec fn are_more_alternatives(tokens: [[u8]], kind: ListKind) -> Bool {
  decreases tokens.size

  if tokens.size == 0 { return true }
  kind == :choices
    and tokens[0] == "|"
    and after_relation(tokens[1..], kind) is some(rest)
    and are_more_alternatives(rest, kind)
}

pub spec fn is_valid_group(tokens: [[u8]], kind: ListKind) -> Bool {
  after_relation(tokens, kind) is some(rest) and are_more_alternatives(rest, kind)
}

// ## Files

pub spec fn are_valid_groups(groups: [format.Group], kind: ListKind) -> Bool {
  every group in groups { is_valid_group(group.tokens, kind) }
}

pub spec fn is_valid_field(field: Field) -> Bool {
  kind = format.list_kind(field.name) else return true
  are_valid_groups(format.read_list(field).groups, kind)
}

pub spec fn is_valid_stanza(stanza: Stanza) -> Bool {
  not stanza.has_repeated_field() and every field in stanza.fields { is_valid_field(field) }
}

pub spec fn has_no_forbidden_line(lines: [format.Line]) -> Bool {
  every index in 0..lines.size { not format.is_forbidden(lines, index) }
}

pub spec fn has_a_field(lines: [format.Line]) -> Bool {
  any line in lines { line is :field(_, _) }
}

pub spec fn is_valid(text: [u8]) -> Bool {
  format.is_readable(text)
    and has_no_forbidden_line(format.read_lines(text))
    and has_a_field(format.read_lines(text))
    and every stanza in format.read(text) { is_valid_stanza(stanza) }
}
