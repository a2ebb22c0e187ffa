// Tidying a copy gives that copy.
import ../control { Style }
import ../dependencies { Folding }
import ../fields { ListKind }
import ../format { Field, Group, Stanza, read_list }
import ../layout { folding_of, tidied_field, tidied_stanza, tidied_stanzas }
import ./reading_files { reads_back }

proof fn sorted_groups_stay(groups: [Group], count: Int, kind: ListKind) {
  require 0 <= count <= groups.size, layout.is_sorted(groups, kind)
  claim every i in 0..count { layout.order(groups, count, kind)[i] == i }

  if count > 0 { sorted_groups_stay(groups, count - 1, kind) }
}

proof fn field_stays(field: Field, folding: Folding) {
  spec once = tidied_field(field, folding)

  require reads_back(once, field)

  claim tidied_field(once, folding) == once

  if format.is_tidied_list(field.name) and format.list_kind(field.name) is some(kind) {
    list = read_list(once)
    sorted_groups_stay(list.groups, list.groups.size, kind)
    prove layout.sorted(list, kind) == list
  }
}

proof fn stanza_stays(stanza: Stanza, folding: Folding) {
  spec once = tidied_stanza(stanza, folding)

  require every j, field in stanza.fields { reads_back(once.fields[j], field) }

  claim tidied_stanza(once, folding) == once

  prove every j, field in stanza.fields {
    tidied_field(once.fields[j], folding) == once.fields[j]
  } by {
    field_stays(field, folding)
  }
}

proof fn kind_of_file_stays(stanzas: [Stanza], style: Style) {
  claim folding_of(tidied_stanzas(stanzas, style), style) == folding_of(stanzas, style)

  once = tidied_stanzas(stanzas, style)
  if stanzas.find_where(stanza => stanza.fields.size > 0) is some(i) {
    prove every j, field in stanzas[i].fields { once[i].fields[j].name == field.name }
  }
}

pub proof fn copy_stays(input: [u8], style: Style) {
  require format.is_readable(input)
  claim layout.tidied(layout.tidied(input, style), style) == layout.tidied(input, style)

  stanzas = format.read(input)
  once = tidied_stanzas(stanzas, style)
  reading_files.copy_reads_back(input, style)
  kind_of_file_stays(stanzas, style)
  prove every i, stanza in stanzas {
    tidied_stanza(once[i], folding_of(stanzas, style)) == once[i]
  } by {
    stanza_stays(stanza, folding_of(stanzas, style))
  }
}
