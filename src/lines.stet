// Splits a control file into lines, and says what each one is (Policy 5.1).
part proofs/lines

import ./format
import ./problems { Problem, Reason }

pub const horizontal_space = ascii_set(" \t")
const white_space = ascii_set(" \t\u{b}\u{c}")

// A false blank is a line of only white space that has a form feed or a vertical tab. dpkg ends a
// stanza there and Policy doesn't, so it's always a mistake. An indented one still continues its
// field, so that it hides no mistake below it. Any other is like a line that can't be read.
pub type Line =
  | blank
  | comment(Str)
  | field(name: Str, value: Str)  // The value has no space around it.
  | continuation(Str)             // The whole line, with its indentation.
  | false_blank(text: Str, is_indented: Bool)
  | unreadable(Reason)

pub spec fn Line.meaning(self) -> format.Line {
  match self {
    :blank => :blank
    :comment(text) => :comment(text.bytes)
    :field(name, value) => :field(name.bytes, value.bytes)
    :continuation(text) | :false_blank(text, is_indented: true) => :continuation(text.bytes)
    :unreadable(_) | :false_blank(_, is_indented: false) => :unreadable
  }
}

// An indented false blank has the same meaning as a continuation, so only its text tells them
// apart.
pub spec fn Line.is_well_formed(self) -> Bool {
  :continuation(text) = @meaning() else return true
  (self is :false_blank(_, _)) == format.is_false_blank(text)
}

fn is_field_name(name: Str) -> Bool {
  not name.is_empty() and not name.starts_with("-") and name.bytes.all(byte => byte is '!'..='~')
}

fn classify(text: Str) -> Line {
  claim result.meaning() == format.read_line(text)
  claim (result is :false_blank(_, _)) == format.is_false_blank(text)

  if text.trim_chars(horizontal_space).is_empty() { return :blank }
  if text.starts_with("#") { return :comment(text) }

  is_indented = horizontal_space.has(text[0])
  if text.bytes.all(byte => white_space.has(byte)) { return :false_blank(text, is_indented) }
  if is_indented { return :continuation(text) }
  if text.starts_with("-----BEGIN PGP ") { return :unreadable(:signed_file) }

  // The colon in a variable or a URL doesn't end a field's name, though dpkg takes it so.
  if text.starts_with("$\{") { return :unreadable(:lost_indentation) }
  (name, some(value)) = text.cut(':') else return :unreadable(:missing_colon)
  if value.starts_with("//") { return :unreadable(:lost_indentation) }
  if not is_field_name(name) { return :unreadable(:bad_field_name(name)) }
  :field(name, value.trim_chars(horizontal_space))
}

// The line at index i is line number i + 1.
pub fn split(text: Str) -> List<Line> {
  claim result.map(line => line.meaning()) == format.read_lines(text)
  claim every line in result { line.is_well_formed() }

  text.lines().map(line => classify(line))
}

// Finds the lines whose bytes couldn't be copied faithfully. They are still read as well as they
// can be, so that a bad byte doesn't hide the line's other mistakes.
pub fn check_encoding(input: [u8]) -> List<Problem> {
  claim result.is_empty() == format.is_well_encoded(input)

  var problems = List<Problem>(), line = 0, start = 0
  for bytes in input.split('\n') {
    invariant _rest.remaining() == if start <= input.size { input[start..].parts('\n') } else { [] }
    invariant format.is_well_encoded(input)
      == (problems.is_empty() and (start > input.size or format.is_well_encoded(input[start..])))

    proof encoding_by_lines(input[start..])

    line += 1
    if bytes.utf8() is none { problems.push(Problem { line, reason: :not_utf8 }) }
    if bytes.find('\r') is some(at) and not input[start + at..].starts_with("\r\n") {
      problems.push(Problem { line, reason: :stray_carriage_return })
    }

    start += bytes.size + 1
  }

  problems
}
