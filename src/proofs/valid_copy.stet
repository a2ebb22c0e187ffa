// The copy of a valid file is valid too.
import ../control { Style }
import ../dependencies { Folding }
import ../fields { ListKind }
import ../format { Field, Group, Line, Stanza, last_owner, stanzas_so_far }
import ../grammar { has_a_field, has_no_forbidden_line }
import ../layout { field_lines, file_lines, stanza_lines }
import ./reading_files

spec fn is_allowed(field: Field) -> Bool {
  are_extras(field.rest) and (format.may_continue(field.name) or not field.is_continued())
}

spec fn are_extras(lines: [Line]) -> Bool {
  every line in lines {
    line is :comment(_) or (line is :continuation(text) and not format.is_false_blank(text))
  }
}

spec fn has_allowed_fields(stanza: Stanza) -> Bool {
  every field in stanza.fields { is_allowed(field) }
}

proof fn read_fields_are_allowed(lines: [Line]) {
  require has_no_forbidden_line(lines), every line in lines { line is not :unreadable }

  spec so_far = stanzas_so_far(lines)
  claim has_allowed_fields(so_far.current)
    and every stanza in so_far.finished { has_allowed_fields(stanza) }
  claim if so_far.current.fields.last() is some(field) {
    last_owner(lines) == :field(field.name, field.value)
  }

  if lines.size > 0 { read_fields_are_allowed(lines[..lines.size - 1]) }
}

proof fn written_field_is_allowed(above: [Line], field: Field) {
  require has_no_forbidden_line(above), is_allowed(field)
  decreases field.rest.size
  claim has_no_forbidden_line(above + field_lines(field))
  claim last_owner(above + field_lines(field)) == :field(field.name, field.value)

  if field.rest.size > 0 {
    earlier = Field { ..field, rest: field.rest[..field.rest.size - 1] }
    written_field_is_allowed(above, earlier)
  }
}

proof fn written_stanza_is_allowed(above: [Line], stanza: Stanza) {
  require has_no_forbidden_line(above), has_allowed_fields(stanza)
  decreases stanza.fields.size
  claim has_no_forbidden_line(above + stanza_lines(stanza))

  if stanza.fields.last() is some(last) {
    earlier = Stanza { ..stanza, fields: stanza.fields[..stanza.fields.size - 1] }
    written_stanza_is_allowed(above, earlier)
    written_field_is_allowed(above + stanza_lines(earlier), last)
  }
}

proof fn written_file_is_allowed(stanzas: [Stanza]) {
  require every stanza in stanzas { has_allowed_fields(stanza) }
  claim has_no_forbidden_line(file_lines(stanzas))

  if stanzas.size == 1 { written_stanza_is_allowed([], stanzas[0]) }
  if stanzas.size > 1 {
    earlier = stanzas[..stanzas.size - 1]
    written_file_is_allowed(earlier)

    // The last stanza comes after those and a blank line.
    written_stanza_is_allowed(file_lines(earlier) + [Line.blank], stanzas[stanzas.size - 1])
  }
}

proof fn fields_come_from_lines(lines: [Line]) {
  spec so_far = stanzas_so_far(lines)
  claim has_a_field(lines)
    == (so_far.current.fields.size > 0 or any stanza in so_far.finished { stanza.fields.size > 0 })

  if lines.size > 0 { fields_come_from_lines(lines[..lines.size - 1]) }
}

proof fn spaced_starts_with_first(tokens: [[u8]]) {
  require tokens.size > 0
  claim layout.spaced(tokens).starts_with(tokens[0])

  if tokens.size > 1 { spaced_starts_with_first(tokens[..tokens.size - 1]) }
}

// Each group's line has a package's name on it, so it isn't a false blank.
proof fn folded_lines_are_extras(
  groups: [Group],
  count: Int,
  has_last_comma: Bool,
  kind: ListKind,
) {
  require 0 <= count <= groups.size, grammar.are_valid_groups(groups, kind)
  claim are_extras(layout.folded(groups, count, has_last_comma))

  if count > 0 {
    folded_lines_are_extras(groups, count - 1, has_last_comma, kind)
    spaced_starts_with_first(groups[count - 1].tokens)
  }
}

proof fn tidied_list_is_allowed(field: Field, folding: Folding) {
  require grammar.is_valid_field(field), is_allowed(field)
  claim is_allowed(layout.tidied_list(field, folding))

  if format.list_kind(field.name) is some(kind) {
    groups = layout.sorted(format.read_list(field), kind).groups
    folded_lines_are_extras(groups, groups.size, folding == :tall, kind)
  }
}

proof fn tidied_stanza_is_valid(stanzas: [Stanza], i: Int, folding: Folding) {
  require 0 <= i < stanzas.size

  spec stanza = stanzas[i]
  spec tidied = layout.tidied_stanza(stanzas, i, folding)

  require every j, field in stanza.fields {
    tidied.fields[j] == field or reading_files.reads_back(tidied.fields[j], field)
  }

  require grammar.is_valid_stanza(stanza), has_allowed_fields(stanza)

  claim grammar.is_valid_stanza(tidied) and has_allowed_fields(tidied)

  prove every j, field in stanza.fields { is_allowed(tidied.fields[j]) } by {
    tidied_list_is_allowed(field, folding)
  }
}

pub proof fn copy_is_valid(input: [u8], style: Style) {
  require grammar.is_valid(input), is_utf8(layout.tidied(input, style))
  claim grammar.is_valid(layout.tidied(input, style))

  stanzas = format.read(input)
  tidied = layout.tidied_stanzas(stanzas, style)
  reading_files.copy_reads_back(input, style)
  read_fields_are_allowed(format.read_lines(input))
  prove every i, stanza in tidied {
    grammar.is_valid_stanza(stanza) and has_allowed_fields(stanza)
  } by {
    tidied_stanza_is_valid(stanzas, i, layout.folding_of(stanzas, style))
  }

  written_file_is_allowed(tidied)
  fields_come_from_lines(format.read_lines(input))
  fields_come_from_lines(file_lines(tidied))
  prove any stanza in stanzas { stanza.fields.size > 0 }
}
