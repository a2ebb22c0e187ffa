// Reads and writes what lies between two commas of a dependency list (Policy 7.1).
import ./fields { ListKind }
import ./problems { Problem, Reason }
import ./tokens { Token }
import ./words

// package (>= version) [architecture ...] <profile ...> <profile ...>
pub data Relation {
  package: Str,
  limit: VersionLimit?,
  architectures: List<Str>,
  profile_lists: List<List<Str>>,
}

pub data VersionLimit { operator: Operator, version: Str }

pub table Operator | symbol: Str {
  earlier          | "<<"
  at_most          | "<="
  exactly          | "="
  at_least         | ">="
  later            | ">>"
}

pub fn Relation.text(self) -> Text {
  var text: Text = @package
  if @limit is some(limit) { text.add(" ({limit.operator.symbol} {limit.version})") }
  if not @architectures.is_empty() { text.add(" [{@architectures.join(" ")}]") }
  for profiles in @profile_lists { text.add(" <{profiles.join(" ")}>") }
  text
}

// Returns the alternatives in the order in which they're written, or fails with the first mistake.
pub fn parse_alternatives(entry: [Token], kind: ListKind) -> List<Relation> {
  require not entry.is_empty()

  var parser = Parser { kind, rest: entry, line: entry[0].line }
  var alternatives: List<Relation> = [parser.relation()]
  while parser.eat("|") {
    if not kind.allows_alternatives { fail parser.problem(:alternatives_not_allowed) }
    alternatives.push(parser.relation())
  }

  if not parser.rest.is_empty() { fail parser.expected("',' or '|'") }
  alternatives
}

type Parser {
  kind: ListKind,
  rest: [Token],
  line: Int,  // The line of the last token that was read.
}

fn Parser.peek(self) -> Str? { @rest.first()?.text }

fn Parser.advance(edit self) {
  require not @rest.is_empty()

  @line = @rest[0].line
  @rest = @rest[1..]
}

fn Parser.eat(edit self, text: Str) -> Bool {
  if @peek() != text { return false }
  @advance()
  true
}

fn Parser.problem(self, take reason: Reason) -> Problem { Problem { line: @line, reason } }

fn Parser.expected(self, what: Str) -> Problem {
  next = @rest.first() else return @problem(:entry_cut_short(what))
  Problem { line: next.line, reason: :unexpected(what, next.text) }
}

fn Parser.word(edit self, what: Str, is_valid: fn(Str) -> Bool) -> Str {
  from self

  word = @peek() else fail @expected(what)
  if not is_valid(word) { fail @expected(what) }
  @advance()
  word
}

fn Parser.relation(edit self) -> Relation {
  package = @word("a package name", words.is_package)
  limit = if @eat("(") { @version_limit() } else { none }
  architectures = if @eat("[") { @architectures() } else { List<Str>() }
  var profile_lists = List<List<Str>>()
  while @eat("<") { profile_lists.push(@profiles()) }
  Relation { package, limit, architectures, profile_lists }
}

fn Parser.operator(edit self) -> Operator {
  for operator in Operator.all {
    if @eat(operator.symbol) { return operator }
  }

  fail @expected("one of << <= = >= >>")
}

fn Parser.version_limit(edit self) -> VersionLimit {
  operator = @operator()
  if operator != :exactly and not @kind.allows_version_ranges { fail @problem(:range_not_allowed) }

  version = @word("a version", words.is_version)
  if not @eat(")") { fail @expected("')'") }
  VersionLimit { operator, version }
}

fn Parser.architectures(edit self) -> List<Str> {
  var names: List<Str> = [@word("an architecture", words.is_architecture)]
  while not @eat("]") {
    names.push(@word("an architecture or ']'", words.is_architecture))
  }

  // A variable may stand for names of either sort.
  has_plain = names.any(name => not name.starts_with("!") and not words.starts_with_variable(name))
  if has_plain and names.any(name => name.starts_with("!")) { fail @problem(:mixed_architectures) }
  names
}

fn Parser.profiles(edit self) -> List<Str> {
  var names: List<Str> = [@word("a build profile", words.is_profile)]
  while not @eat(">") {
    names.push(@word("a build profile or '>'", words.is_profile))
  }

  names
}
