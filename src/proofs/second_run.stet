// Tidying a copy gives that copy.
import ../format { Field, Group, Stanza, read_list }
import ../layout { is_source_control, tidied_field, tidied_stanza, tidied_stanzas }
import ./reading_files { reads_back }

proof fn sorted_groups_stay(groups: [Group], count: Int) {
  require 0 <= count <= groups.size, groups.sorted(layout.comes_before)
  claim every i in 0..count { layout.order(groups, count)[i] == i }

  if count > 0 { sorted_groups_stay(groups, count - 1) }
}

proof fn field_stays(field: Field, is_source: Bool) {
  spec once = tidied_field(field, is_source)

  require reads_back(once, field)

  claim tidied_field(once, is_source) == once

  if format.is_tidied_list(field.name) {
    list = read_list(once)
    sorted_groups_stay(list.groups, list.groups.size)
    prove layout.sorted(list) == list
  }
}

proof fn stanza_stays(stanza: Stanza, is_source: Bool) {
  spec once = tidied_stanza(stanza, is_source)

  require every j, field in stanza.fields { reads_back(once.fields[j], field) }

  claim tidied_stanza(once, is_source) == once

  prove every j, field in stanza.fields {
    tidied_field(once.fields[j], is_source) == once.fields[j]
  } by {
    field_stays(field, is_source)
  }
}

proof fn kind_of_file_stays(stanzas: [Stanza]) {
  claim is_source_control(tidied_stanzas(stanzas)) == is_source_control(stanzas)

  once = tidied_stanzas(stanzas)
  if stanzas.find_where(stanza => stanza.fields.size > 0) is some(i) {
    prove every j, field in stanzas[i].fields { once[i].fields[j].name == field.name }
  }
}

pub proof fn copy_stays(input: [u8]) {
  require format.is_readable(input)
  claim layout.tidied(layout.tidied(input)) == layout.tidied(input)

  stanzas = format.read(input)
  once = tidied_stanzas(stanzas)
  reading_files.copy_reads_back(input)
  kind_of_file_stays(stanzas)
  prove every i, stanza in stanzas {
    tidied_stanza(once[i], is_source_control(stanzas)) == once[i]
  } by {
    stanza_stays(stanza, is_source_control(stanzas))
  }

  prove tidied_stanzas(once) == once
}
