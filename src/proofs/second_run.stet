// Tidying a copy gives that copy.
import ../control { Style }
import ../dependencies { Folding }
import ../fields { ListKind }
import ../format { Field, Group, Stanza, read_list }
import ../layout { folding_of, tidied_list, tidied_stanzas }
import ./quoting
import ./reading_files { reads_back }

proof fn sorted_groups_stay(groups: [Group], count: Int, kind: ListKind) {
  require 0 <= count <= groups.size, layout.is_sorted(groups, kind)
  claim every i in 0..count { layout.order(groups, count, kind)[i] == i }

  if count > 0 { sorted_groups_stay(groups, count - 1, kind) }
}

proof fn field_stays(field: Field, folding: Folding) {
  spec once = tidied_list(field, folding)

  require reads_back(once, field)

  claim tidied_list(once, folding) == once

  if format.list_kind(field.name) is some(kind) {
    list = read_list(once)
    sorted_groups_stay(list.groups, list.groups.size, kind)
    prove layout.sorted(list, kind) == list
  }
}

proof fn folding_stays(stanzas: [Stanza], style: Style) {
  claim folding_of(tidied_stanzas(stanzas, style), style) == folding_of(stanzas, style)

  once = tidied_stanzas(stanzas, style)
  if format.find_first_stanza(stanzas) is some(i) {
    prove every j, field in stanzas[i].fields { once[i].fields[j].name == field.name }
  }
}

proof fn quotes_stay(input: [u8], style: Style, at: Int, name: [u8]) {
  require format.is_readable(input), format.could_name_a_list(name)

  spec stanzas = format.read(input)
  spec once = tidied_stanzas(stanzas, style)
  claim format.is_quoted(once, at, name) == format.is_quoted(stanzas, at, name)

  reading_files.copy_reads_back(input, style)
  prove every i, stanza in stanzas {
    every j, field in stanza.fields { once[i].fields[j].quotes(name) == field.quotes(name) }
  } by {
    if once[i].fields[j] != field {
      quoting.same_groups_same_quotes(once[i].fields[j], field, name)
    }
  }

  prove every i, stanza in stanzas { once[i].quotes(name) == stanza.quotes(name) }
}

pub proof fn copy_stays(input: [u8], style: Style) {
  require format.is_readable(input)
  claim layout.tidied(layout.tidied(input, style), style) == layout.tidied(input, style)

  stanzas = format.read(input)
  once = tidied_stanzas(stanzas, style)
  twice = tidied_stanzas(once, style)
  reading_files.copy_reads_back(input, style)
  folding_stays(stanzas, style)
  prove every i, stanza in stanzas {
    every j, field in stanza.fields { twice[i].fields[j] == once[i].fields[j] }
  } by {
    if format.could_name_a_list(field.name) { quotes_stay(input, style, i, field.name) }
    if format.is_tidied_list(stanzas, i, field.name) {
      field_stays(field, folding_of(stanzas, style))
    }
  }

  prove every i, stanza in once { twice[i] == stanza }
}
