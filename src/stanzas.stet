// Groups lines into stanzas and fields.
import ./lines { Line }
import ./problems { Problem }

// A block of nothing but comments is a stanza with no fields.
pub data Stanza {
  comments: List<Str> = [],  // Those above the first field.
  fields: List<Field> = [],
}

pub data Field {
  line: Size,
  name: Str,
  value: Str,              // The part that's on the same line as the name.
  rest: List<Extra> = [],  // Every line after that, up to the next field or blank line.
}

pub type Extra = comment(Str) | continuation(Str)

pub fn Extra.text(self) -> Str {
  match self {
    :comment(text) | :continuation(text) => text
  }
}

pub fn Field.is_continued(self) -> Bool { @rest.any(extra => extra is :continuation(_)) }

pub fn Stanza.has_field(self, name: Str) -> Bool {
  @fields.any(field => field.name.equals_no_case_ascii(name))
}

fn Stanza.is_empty(self) -> Bool { @comments.is_empty() and @fields.is_empty() }

// Lines that can't be read, and continuation lines that have no field, are reported elsewhere. They
// are passed over here, so that the rest of the file can still be checked.
pub fn group(all_lines: [Line]) -> List<Stanza> {
  var stanzas = List<Stanza>(), stanza = Stanza {}, is_in_field = false
  for index, line in all_lines {
    match line {
      :blank => {
        if not stanza.is_empty() { stanzas.push(replace(edit stanza, Stanza {})) }
        is_in_field = false
      }
      :field(name, value) => {
        stanza.fields.push(Field { line: index + 1, name, value })
        is_in_field = true
      }
      :comment(text) => if is_in_field {
        stanza.extend_field(:comment(text))
      } else {
        stanza.comments.push(text)
      }
      :continuation(text) => if is_in_field { stanza.extend_field(:continuation(text)) }
      :unreadable(_) => is_in_field = false
    }
  }

  if not stanza.is_empty() { stanzas.push(stanza) }
  stanzas
}

fn Stanza.extend_field(edit self, take extra: Extra) {
  require not @fields.is_empty()

  @fields[@fields.size - 1].rest.push(extra)
}

pub fn Stanza.check_duplicates(self) -> List<Problem> {
  var problems = List<Problem>(), first_lines = Map<Text, Int>()
  for field in @fields {
    earliest = first_lines.get_or_insert(field.name.lower_ascii(), field.line)
    if earliest != field.line {
      problems.push(Problem { line: field.line, reason: :duplicate_field(field.name, earliest) })
    }
  }

  problems
}

// Returns the line that starts a field, with one space after its colon.
pub fn first_line(name: Str, value: Str) -> Text {
  if value.is_empty() { "{name}:" } else { "{name}: {value}" }
}

pub fn Field.unchanged_lines(self) -> List<Text> {
  // Every line below the first is written exactly as it was read, and in the same place.
  claim result.size == 1 + @rest.size
  claim every index in 0..@rest.size { result[index + 1] == @rest[index].text() }

  var output: List<Text> = [first_line(@name, @value)]
  for extra in @rest { output.push(extra.text()) }
  output
}
