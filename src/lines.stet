// Splits a control file into lines, and says what each one is (Policy 5.1).
part proofs/lines

import ./format
import ./problems { Problem, Reason }

pub const horizontal_space = ascii_set(" \t")
const white_space = ascii_set(" \t\u{b}\u{c}")

pub type Line =
  | blank
  | comment(Str)
  | field(name: Str, value: Str)  // The value has no space around it.
  | continuation(Str)             // The whole line, with its indentation.
  | unreadable(Reason)

pub spec fn Line.meaning(self) -> format.Line {
  match self {
    :blank => :blank
    :comment(text) => :comment(text.bytes)
    :field(name, value) => :field(name.bytes, value.bytes)
    :continuation(text) => :continuation(text.bytes)
    :unreadable(_) => :unreadable
  }
}

fn is_field_name(name: Str) -> Bool {
  not name.is_empty() and not name.starts_with("-") and name.bytes.all(byte => byte is '!'..='~')
}

// dpkg ends a stanza at any such line, but Policy only at one of spaces and tabs.
pub fn is_white_space(text: Str) -> Bool {
  claim result == format.is_white_space(text)

  text.bytes.all(byte => white_space.has(byte))
}

fn classify(text: Str) -> Line {
  // Just the indented lines that have something on them are continuations, and they're kept whole.
  claim (result is :continuation(_))
    == (text.size > 0
      and text[0] is ' ' | '\t'
      and any byte in text.bytes { byte is not ' ' | '\t' })
  claim if result is :continuation(kept) { kept == text }
  claim result.meaning() == format.read_line(text)

  if text.trim_chars(horizontal_space).is_empty() { return :blank }
  if text.starts_with("#") { return :comment(text) }
  if horizontal_space.has(text[0]) { return :continuation(text) }
  if is_white_space(text) { return :unreadable(:only_white_space) }
  if text.starts_with("-----BEGIN PGP ") { return :unreadable(:signed_file) }

  // The colon in a variable or a URL doesn't end a field's name, though dpkg takes it so.
  if text.starts_with("$\{") { return :unreadable(:lost_indentation) }
  (name, some(value)) = text.cut(':') else return :unreadable(:missing_colon)
  if value.starts_with("//") { return :unreadable(:lost_indentation) }
  if not is_field_name(name) { return :unreadable(:bad_field_name(name)) }
  :field(name, value.trim_chars(horizontal_space))
}

// The line at index i is line number i + 1.
pub fn split(text: Str) -> List<Line> {
  claim result.map(line => line.meaning()) == format.read_lines(text)

  text.lines().map(line => classify(line))
}

// Finds the lines whose bytes couldn't be copied faithfully. They are still read as well as they
// can be, so that a bad byte doesn't hide the line's other mistakes.
pub fn check_encoding(input: [u8]) -> List<Problem> {
  claim result.is_empty() == format.is_well_encoded(input)

  var problems = List<Problem>(), line = 0, start = 0
  for bytes in input.split('\n') {
    invariant _rest.remaining() == if start <= input.size { input[start..].parts('\n') } else { [] }
    invariant format.is_well_encoded(input)
      == (problems.is_empty() and (start > input.size or format.is_well_encoded(input[start..])))

    proof encoding_by_lines(input[start..])

    line += 1
    if bytes.utf8() is none { problems.push(Problem { line, reason: :not_utf8 }) }
    if bytes.find('\r') is some(at) and not input[start + at..].starts_with("\r\n") {
      problems.push(Problem { line, reason: :stray_carriage_return })
    }

    start += bytes.size + 1
  }

  problems
}

pub fn check_syntax(lines: [Line]) -> List<Problem> {
  claim result.is_empty() == every line in lines { line is not :unreadable(_) }
  claim every index, line in lines {
    if line is :unreadable(_) {
      any problem in result { problem.line == index + 1 }
    }
  }

  var problems = List<Problem>()
  for index, line in lines {
    if line is :unreadable(reason) { problems.push(Problem { line: index + 1, reason }) }
  }

  problems
}
