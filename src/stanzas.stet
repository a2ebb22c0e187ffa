// Groups lines into stanzas and fields.
import ./format
import ./layout
import ./lines { Line }
import ./problems { Problem }

// A block of nothing but comments is a stanza with no fields.
pub data Stanza {
  comments: List<Str> = [],  // Those above the first field.
  fields: List<Field> = [],
}

pub data Field {
  line: Size,
  name: Str,
  value: Str,              // The part that's on the same line as the name.
  rest: List<Extra> = [],  // Every line after that, up to the next field or blank line.
}

pub type Extra = comment(Str) | continuation(Str)

pub spec fn Extra.meaning(self) -> format.Line {
  match self {
    :comment(text) => :comment(text.bytes)
    :continuation(text) => :continuation(text.bytes)
  }
}

pub spec fn Field.meaning(self) -> format.Field {
  format.Field { name: @name.bytes, value: @value.bytes, rest: @rest.map(extra => extra.meaning()) }
}

pub spec fn Stanza.meaning(self) -> format.Stanza {
  format.Stanza {
    comments: @comments.map(comment => comment.bytes),
    fields: @fields.map(field => field.meaning()),
  }
}

pub spec fn meanings(stanzas: [Stanza]) -> [format.Stanza] {
  stanzas.map(stanza => stanza.meaning())
}

pub fn Extra.text(self) -> Str {
  match self {
    :comment(text) | :continuation(text) => text
  }
}

pub fn Stanza.has_field(self, name: Str) -> Bool {
  claim result == @meaning().has_field(format.lower_case(name))

  @fields.any(field => field.name.equals_no_case_ascii(name))
}

pub spec fn Stanza.is_in_line_order(self) -> Bool {
  every j in 0..@fields.size {
    every i in 0..j { @fields[i].line < @fields[j].line }
  }
}

fn Stanza.is_empty(self) -> Bool { @comments.is_empty() and @fields.is_empty() }

// Lines that can't be read, and continuation lines that have no field, are reported elsewhere. They
// are passed over here, so that the rest of the file can still be checked.
pub fn group(all_lines: [Line]) -> List<Stanza> {
  spec source_lines = all_lines.map(line => line.meaning())
  spec is_readable = every line in all_lines { line.meaning() is not :unreadable }
  claim if is_readable { meanings(result) == format.read_stanzas(source_lines) }
  claim every each in result { each.is_in_line_order() }

  var stanzas = List<Stanza>(), stanza = Stanza {}, is_in_field = false
  for index, line in all_lines {
    spec so_far = format.stanzas_so_far(source_lines[..index])

    invariant if is_readable {
      is_in_field == (stanza.fields.size > 0)
        and meanings(stanzas) == so_far.finished
        and stanza.meaning() == so_far.current
    }

    invariant every each in stanzas { each.is_in_line_order() }
    invariant stanza.is_in_line_order() and every field in stanza.fields { field.line <= index }

    match line {
      :blank => {
        if not stanza.is_empty() { stanzas.push(replace(edit stanza, Stanza {})) }
        is_in_field = false
      }
      :field(name, value) => {
        stanza.fields.push(Field { line: index + 1, name, value })
        is_in_field = true
      }
      :comment(text) => if is_in_field {
        stanza.extend_field(:comment(text))
      } else {
        stanza.comments.push(text)
      }
      :continuation(text) | :false_blank(text, is_indented: true) => if is_in_field {
        stanza.extend_field(:continuation(text))
      }
      :unreadable(_) | :false_blank(_, is_indented: false) => is_in_field = false
    }
  }

  if not stanza.is_empty() { stanzas.push(stanza) }
  stanzas
}

fn Stanza.extend_field(edit self, take extra: Extra) {
  require not @fields.is_empty()
  claim @meaning() == (old self).meaning().with_line(extra.meaning())

  @fields[@fields.size - 1].rest.push(extra)
}

pub fn Stanza.check_duplicates(self) -> List<Problem> {
  claim if @is_in_line_order() { result.is_empty() == not @meaning().has_repeated_field() }

  var problems = List<Problem>(), first_lines = Map<Text, Int>()
  for index, field in @fields {
    invariant every i in 0..index { first_lines.has(@fields[i].name.lower_ascii()) }
    invariant every name, line in first_lines {
      any i in 0..index {
        @fields[i].name.lower_ascii() == name and @fields[i].line == line
      }
    }

    earliest = first_lines.get_or_insert(field.name.lower_ascii(), field.line)
    if earliest != field.line {
      problems.push(Problem { line: field.line, reason: :duplicate_field(field.name, earliest) })
    }
  }

  problems
}

// Says whether these are the texts of those lines.
pub spec fn spells(texts: [Text], lines: [format.Line]) -> Bool {
  texts.size == lines.size and every index, text in texts { text == layout.line_text(lines[index]) }
}

// Returns the line that starts a field, with one space after its colon.
pub fn first_line(name: Str, value: Str) -> Text {
  if value.is_empty() { "{name}:" } else { "{name}: {value}" }
}

pub fn Field.unchanged_lines(self) -> List<Text> {
  // Every line below the first is written exactly as it was read, and in the same place.
  claim spells(result, layout.field_lines(@meaning()))

  var output: List<Text> = [first_line(@name, @value)]
  for extra in @rest { output.push(extra.text()) }
  output
}
