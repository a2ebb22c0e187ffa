// Stanzas that are written out are read back as the same stanzas.
import ../format { Field, Line, Stanza, StanzasSoFar, stanzas_so_far }
import ../layout { comment_lines, field_lines, file_lines, stanza_lines }
import ./reading_lines { is_writable }

pub spec fn are_writable_comments(comments: [[u8]]) -> Bool {
  every text in comments { is_writable(:comment(text)) }
}

pub spec fn are_writable_extras(lines: [Line]) -> Bool {
  every line in lines { line is :comment(_) | :continuation(_) and is_writable(line) }
}

pub spec fn is_writable_field(field: Field) -> Bool {
  is_writable(:field(field.name, field.value)) and are_writable_extras(field.rest)
}

spec fn has_writable_parts(stanza: Stanza) -> Bool {
  are_writable_comments(stanza.comments)
    and every field in stanza.fields { is_writable_field(field) }
}

pub spec fn is_writable_stanza(stanza: Stanza) -> Bool {
  not stanza.is_empty() and has_writable_parts(stanza)
}

pub proof fn stanzas_are_writable(lines: [Line]) {
  require every line in lines { is_writable(line) }
  claim every stanza in stanzas_so_far(lines).finished { is_writable_stanza(stanza) }
  claim has_writable_parts(stanzas_so_far(lines).current)

  if lines.size > 0 { stanzas_are_writable(lines[..lines.size - 1]) }
}

proof fn stanza_comments_read_back(above: [Line], comments: [[u8]]) {
  require stanzas_so_far(above).current.is_empty()
  claim stanzas_so_far(above + comment_lines(comments))
    == StanzasSoFar { ..stanzas_so_far(above), current: Stanza { comments } }

  if comments.size > 0 {
    stanza_comments_read_back(above, comments[..comments.size - 1])
  }
}

proof fn field_reads_back(above: [Line], field: Field) {
  require are_writable_extras(field.rest)
  decreases field.rest.size

  spec before = stanzas_so_far(above)
  claim stanzas_so_far(above + field_lines(field)) == StanzasSoFar {
    ..before,
    current: Stanza { ..before.current, fields: before.current.fields + [field] },
  }

  if field.rest.size > 0 {
    field_reads_back(above, Field { ..field, rest: field.rest[..field.rest.size - 1] })
  }
}

proof fn stanza_reads_back(above: [Line], stanza: Stanza) {
  require stanzas_so_far(above).current.is_empty(), has_writable_parts(stanza)
  decreases stanza.fields.size
  claim stanzas_so_far(above + stanza_lines(stanza))
    == StanzasSoFar { ..stanzas_so_far(above), current: stanza }
  claim every line in stanza_lines(stanza) { is_writable(line) }

  if stanza.fields.last() is some(last) {
    earlier = Stanza { ..stanza, fields: stanza.fields[..stanza.fields.size - 1] }
    stanza_reads_back(above, earlier)
    field_reads_back(above + stanza_lines(earlier), last)
    prove stanza_lines(stanza) == stanza_lines(earlier) + field_lines(last)
  } else {
    stanza_comments_read_back(above, stanza.comments)
  }
}

pub proof fn stanzas_read_back(stanzas: [Stanza]) {
  require every stanza in stanzas { is_writable_stanza(stanza) }
  claim format.read_stanzas(file_lines(stanzas)) == stanzas
  claim every line in file_lines(stanzas) { is_writable(line) }

  if stanzas.size == 1 { stanza_reads_back([], stanzas[0]) }
  if stanzas.size > 1 {
    earlier = stanzas[..stanzas.size - 1]
    stanzas_read_back(earlier)
    stanza_reads_back(file_lines(earlier) + [Line.blank], stanzas[stanzas.size - 1])
  }
}
