// What's found when a tidied copy is read.
import ../control { Style }
import ../dependencies { Folding }
import ../format { Field, read_list }
import ../layout { tidied_list, tidied_stanzas }
import ./reading_lines
import ./reading_lists
import ./reading_stanzas { is_writable_field }
import ./sorting

// Says whether `tidied` could be written, and has the same list as `field` but in order.
pub spec fn reads_back(tidied: Field, field: Field) -> Bool {
  if tidied.name != field.name or not is_writable_field(tidied) { return false }
  kind = format.list_kind(field.name) else return true

  is_permutation(read_list(tidied).groups, read_list(field).groups)
    and layout.is_sorted(read_list(tidied).groups, kind)
    and read_list(tidied) == layout.sorted(read_list(field), kind)
}

proof fn tidied_list_reads_back(field: Field, folding: Folding) {
  require is_writable_field(field)
  claim reads_back(tidied_list(field, folding), field)

  reading_lists.list_is_writable(field)
  if format.list_kind(field.name) is some(kind) {
    sorting.sorting_only_reorders(read_list(field), kind)
    reading_lists.list_reads_back(field.name, layout.sorted(read_list(field), kind), folding)
  }
}

pub proof fn copy_reads_back(input: [u8], style: Style) {
  require format.is_readable(input)

  spec stanzas = format.read(input)
  spec tidied = tidied_stanzas(stanzas, style)
  claim format.read_lines(layout.tidied(input, style)) == layout.file_lines(tidied)
  claim format.is_readable(layout.tidied(input, style)) == is_utf8(layout.tidied(input, style))
  claim format.read(layout.tidied(input, style)) == tidied
  claim every i, stanza in stanzas {
    every j, field in stanza.fields {
      if format.is_tidied_list(stanzas, i, field.name) {
        reads_back(tidied[i].fields[j], field)
      } else {
        tidied[i].fields[j] == field
      }
    }
  }

  reading_lines.lines_are_writable(input)
  reading_stanzas.stanzas_are_writable(format.read_lines(input))
  prove every i, stanza in stanzas {
    every j, field in stanza.fields {
      if format.is_tidied_list(stanzas, i, field.name) {
        reads_back(tidied[i].fields[j], field)
      } else {
        tidied[i].fields[j] == field
      }
    }
  } by {
    tidied_list_reads_back(field, layout.folding_of(stanzas, style))
  }

  reading_stanzas.stanzas_read_back(tidied)
  reading_lines.lines_read_back(layout.file_lines(tidied))
}
