// Reads and writes what lies between two commas of a dependency list (Policy 7.1).
part proofs/relations

import ./fields { ListKind }
import ./grammar
import ./layout
import ./problems { Problem, Reason }
import ./tokens { Token, spellings }
import ./words

// package (>= version) [architecture ...] <profile ...> <profile ...>
pub data Relation {
  package: Str,
  limit: VersionLimit?,
  architectures: List<Str>,
  profile_lists: List<List<Str>>,
}

pub data VersionLimit { operator: Operator, version: Str }

pub table Operator | symbol: Str {
  earlier          | "<<"
  at_most          | "<="
  exactly          | "="
  at_least         | ">="
  later            | ">>"
}

spec fn VersionLimit.spelling(self) -> [[u8]] {
  ["(".bytes, @operator.symbol.bytes, @version.bytes, ")".bytes]
}

spec fn bracketed(open: [u8], names: [Str], close: [u8]) -> [[u8]] {
  [open] + names.map(name => name.bytes) + [close]
}

// The tokens that stand for this relation.
pub spec fn Relation.spelling(self) -> [[u8]] {
  [@package.bytes]
    + (if @limit is some(limit) { limit.spelling() } else { [] })
    + (if @architectures.size > 0 { bracketed("[", @architectures, "]") } else { [] })
    + @profile_lists.flat_map(profiles => bracketed("<", profiles, ">"))
}

pub spec fn spelling(alternatives: [Relation]) -> [[u8]] {
  last = alternatives.last() else return []
  if alternatives.size == 1 { return last.spelling() }
  spelling(alternatives[..alternatives.size - 1]) + ["|".bytes] + last.spelling()
}

spec fn are_words(names: [Str]) -> Bool {
  every name in names { layout.is_word(name) }
}

// No name or version is really punctuation, and no brackets are empty.
pub spec fn Relation.is_well_formed(self) -> Bool {
  layout.is_word(@package)
    and (if @limit is some(limit) { layout.is_word(limit.version) } else { true })
    and are_words(@architectures)
    and every profiles in @profile_lists { profiles.size > 0 and are_words(profiles) }
}

pub fn Relation.text(self) -> Text {
  claim if @is_well_formed() { result == layout.spaced(@spelling()) }

  var text: Text = @package
  spec var written: List<List<u8>> = [@package.bytes]
  if @limit is some(limit) {
    proof if @is_well_formed() { spaced_limit(@package, limit) }
    text.add(" ({limit.operator.symbol} {limit.version})")
    spec written += limit.spelling()
  }

  if not @architectures.is_empty() {
    proof if @is_well_formed() { spaced_brackets(written, "[", @architectures, "]") }
    text.add(" [{@architectures.join(" ")}]")
    spec written += bracketed("[", @architectures, "]")
  }

  for index, profiles in @profile_lists {
    spec so_far = written + @profile_lists[..index].flat_map(each => bracketed("<", each, ">"))

    invariant if @is_well_formed() {
      text == layout.spaced(so_far)
        and so_far.size > 0
        and so_far[so_far.size - 1] is not "(" | "[" | "<"
    }

    proof if @is_well_formed() { spaced_brackets(so_far, "<", profiles, ">") }

    text.add(" <{profiles.join(" ")}>")
  }

  text
}

// Returns the alternatives in the order in which they're written, or fails with the first mistake.
pub fn parse_alternatives(entry: [Token], kind: ListKind) -> List<Relation> {
  require not entry.is_empty()

  claim succeeds == grammar.is_valid_group(spellings(entry), kind)

  // Every token is kept, in its place.
  claim if succeeds { result.size > 0 and spelling(result) == spellings(entry) }
  claim if succeeds {
    every relation in result { relation.is_well_formed() }
  }

  var parser = Parser { kind, rest: entry, line: entry[0].line }
  var alternatives: List<Relation> = [parser.relation()]
  while parser.eat("|") {
    invariant grammar.is_valid_group(spellings(entry), kind)
      == grammar.are_more_alternatives(parser.unread(), kind)
    invariant alternatives.size > 0 and spelling(alternatives) + parser.unread() == spellings(entry)

    if not kind.allows_alternatives { fail parser.problem(:alternatives_not_allowed) }
    alternatives.push(parser.relation())
  }

  if not parser.rest.is_empty() { fail parser.expected("',' or '|'") }
  alternatives
}

type Parser {
  kind: ListKind,
  rest: [Token],
  line: Int,  // The line of the last token that was read.
}

spec fn Parser.unread(self) -> [[u8]] { spellings(@rest) }

fn Parser.peek(self) -> Str? { @rest.first()?.text }

fn Parser.advance(edit self) {
  require not @rest.is_empty()

  @line = @rest[0].line
  @rest = @rest[1..]
}

fn Parser.eat(edit self, text: Str) -> Bool {
  claim result == (old @unread().first() == text.bytes)
  claim old @unread() == if result { [text.bytes] + @unread() } else { @unread() }

  if @peek() != text { return false }
  @advance()
  true
}

fn Parser.problem(self, take reason: Reason) -> Problem { Problem { line: @line, reason } }

fn Parser.expected(self, what: Str) -> Problem {
  next = @rest.first() else return @problem(:entry_cut_short(what))
  Problem { line: next.line, reason: :unexpected(what, next.text) }
}

fn Parser.word(edit self, what: Str, is_valid: fn(Str) -> Bool) -> Str {
  from self
  claim succeeds == (old @peek() is some(next) and is_valid(next))
  claim if succeeds {
    old @unread() == [result.bytes] + @unread() and is_valid(result)
  }

  word = @peek() else fail @expected(what)
  if not is_valid(word) { fail @expected(what) }
  @advance()
  word
}

fn Parser.relation(edit self) -> Relation {
  claim grammar.after_relation(old @unread(), old @kind)
    == if succeeds { some(@unread()) } else { none }
  claim if succeeds {
    old @unread() == result.spelling() + @unread() and result.is_well_formed()
  }

  package = @word("a package name", words.is_package)
  limit = if @eat("(") { @version_limit() } else { none }
  architectures = if @eat("[") { @architectures() } else { List<Str>() }
  var profile_lists = List<List<Str>>()
  spec after_architectures = @unread()
  while @eat("<") {
    invariant grammar.after_profile_lists(@unread())
      == grammar.after_profile_lists(after_architectures)
    invariant after_architectures
      == profile_lists.flat_map(profiles => bracketed("<", profiles, ">")) + @unread()
    invariant every profiles in profile_lists { profiles.size > 0 and are_words(profiles) }

    profile_lists.push(@profiles())
  }

  Relation { package, limit, architectures, profile_lists }
}

fn Parser.operator(edit self) -> Operator {
  claim succeeds
    == (old @unread().first() is some(next) and next is "<<" | "<=" | "=" | ">=" | ">>")
  claim if succeeds { old @unread() == [result.symbol.bytes] + @unread() }

  for operator in Operator.all {
    if @eat(operator.symbol) { return operator }
  }

  fail @expected("one of << <= = >= >>")
}

fn Parser.version_limit(edit self) -> VersionLimit {
  claim grammar.after_limit(old @unread(), old @kind)
    == if succeeds { some(@unread()) } else { none }
  claim if succeeds {
    ["(".bytes] + old @unread() == result.spelling() + @unread() and layout.is_word(result.version)
  }

  operator = @operator()
  if operator != :exactly and not @kind.allows_version_ranges { fail @problem(:range_not_allowed) }

  version = @word("a version", words.is_version)
  if not @eat(")") { fail @expected("')'") }
  VersionLimit { operator, version }
}

fn Parser.architectures(edit self) -> List<Str> {
  claim grammar.after_architectures(old @unread()) == if succeeds { some(@unread()) } else { none }
  claim if succeeds {
    ["[".bytes] + old @unread() == bracketed("[", result, "]") + @unread()
  }

  claim if succeeds { result.size > 0 and are_words(result) }

  var names: List<Str> = [@word("an architecture", words.is_architecture)]
  while not @eat("]") {
    invariant grammar.after_words(@unread(), :architecture, "]")
      == grammar.after_words(old @unread(), :architecture, "]")
    invariant old @unread() == names.map(name => name.bytes) + @unread()

    names.push(@word("an architecture or ']'", words.is_architecture))
  }

  // A variable may stand for names of either sort.
  has_plain = names.any(name => not name.starts_with("!") and not words.starts_with_variable(name))
  if has_plain and names.any(name => name.starts_with("!")) { fail @problem(:mixed_architectures) }
  names
}

fn Parser.profiles(edit self) -> List<Str> {
  claim grammar.after_profiles(old @unread()) == if succeeds { some(@unread()) } else { none }
  claim if succeeds {
    ["<".bytes] + old @unread() == bracketed("<", result, ">") + @unread()
  }

  claim if succeeds { result.size > 0 and are_words(result) }

  var names: List<Str> = [@word("a build profile", words.is_profile)]
  while not @eat(">") {
    invariant grammar.after_words(@unread(), :profile, ">")
      == grammar.after_words(old @unread(), :profile, ">")
    invariant old @unread() == names.map(name => name.bytes) + @unread()

    if @peek() == "><" {
      fail Problem { line: @rest[0].line, reason: :profile_lists_touch }
    }

    names.push(@word("a build profile or '>'", words.is_profile))
  }

  names
}
