// What SPEC.md promises, from the bytes of a file to the bytes of its copy, and then what README.md
// adds to that. The promise that a forbidden continuation line is reported is on control.tidy.
import ./additions { differ_only_at, gains_a_group, gains_a_line, same_lists_are_tidied }
import ./control { Style }
import ./format { Field, Stanza, entries_for, read_list }
import ./grammar
import ./layout
import ./proofs/added_group
import ./proofs/reading_files
import ./proofs/second_run
import ./proofs/sorting
import ./proofs/valid_copy

// ## Formatting the output again changes nothing

pub proof fn second_run_changes_nothing(input: [u8], style: Style) {
  claim if control.tidy(input, style) returns output { control.tidy(output, style) == output }

  copy_is_accepted(input, style)
  if format.is_readable(input) { second_run.copy_stays(input, style) }
}

// A copy is always accepted.
pub proof fn copy_is_accepted(input: [u8], style: Style) {
  claim if control.tidy(input, style) returns output { control.tidy(output, style) succeeds }

  if grammar.is_valid(input) and is_utf8(layout.tidied(input, style)) {
    valid_copy.copy_is_valid(input, style)
  }
}

// ## Tidying never changes meaning

pub proof fn meaning_is_kept(input: [u8], style: Style) {
  claim if control.tidy(input, style) returns output {
    has_same_meaning(format.read(output), format.read(input))
  }

  if format.is_readable(input) { reading_files.copy_reads_back(input, style) }
}

// Any field but a list that's tidied has to stay exactly as it is.
spec fn has_same_meaning(after: [Stanza], before: [Stanza]) -> Bool {
  after.size == before.size and every i, stanza in before {
    after[i].comments == stanza.comments
      and after[i].fields.size == stanza.fields.size
      and every j, field in stanza.fields {
        if format.is_tidied_list(before, i, field.name) {
          is_same_list(after[i].fields[j], field)
        } else {
          after[i].fields[j] == field
        }
      }
  }
}

// A list may change only in its spacing and the order of its groups. A group keeps its comments,
// and its tokens in their order, so its alternatives keep theirs.
spec fn is_same_list(a: Field, b: Field) -> Bool {
  a.name == b.name
    and is_permutation(read_list(a).groups, read_list(b).groups)
    and read_list(a).comments_below == read_list(b).comments_below
}

// In a list that allows no alternatives, dpkg merges the entries for one package from left to
// right, so their order is part of the meaning. A copy keeps it.
pub proof fn entries_keep_their_order(input: [u8], style: Style, package: [u8]) {
  claim if control.tidy(input, style) returns output {
    every i, stanza in format.read(input) {
      every j, field in stanza.fields {
        if format.list_kind(field.name) is some(:packages | :exact_packages) {
          entries_for(package, read_list(format.read(output)[i].fields[j]).groups)
            == entries_for(package, read_list(field).groups)
        }
      }
    }
  }

  if format.is_readable(input) { reading_files.copy_reads_back(input, style) }
  prove every field: Field {
    if format.list_kind(field.name) is some(kind) and kind != :choices {
      entries_for(package, layout.sorted(read_list(field), kind).groups)
        == entries_for(package, read_list(field).groups)
    }
  } by {
    groups = read_list(field).groups
    if format.list_kind(field.name) is some(kind) and kind != :choices {
      sorting.one_package_stays_in_order(groups, groups.size, kind, package)
    }
  }
}

// A quote stands for the same text in a copy as in its file, so the field that has it is built as
// before.
pub proof fn quoted_fields_stay(input: [u8], style: Style) {
  spec stanzas = format.read(input)
  claim if control.tidy(input, style) returns output {
    every i, stanza in stanzas {
      every j, field in stanza.fields {
        if format.is_quoted(stanzas, i, field.name) { format.read(output)[i].fields[j] == field }
      }
    }
  }

  if format.is_readable(input) { reading_files.copy_reads_back(input, style) }
}

// ## Lines that dpkg would refuse

// dpkg-deb can refuse a folded list, so tidying folds none that it would get to read. Those are a
// binary package's own lists, and any that dpkg copies there. Unless --tall asks for it, none is
// folded outside a debian/control at all. A list with a comment in it has to stay folded, but
// dpkg-deb refuses that one anyway.
pub proof fn packaged_lists_are_not_folded(input: [u8], style: Style) {
  spec stanzas = format.read(input)
  claim if control.tidy(input, style) returns output {
    every i, stanza in format.read(output) {
      every j, field in stanza.fields {
        if field.is_continued() and field != stanzas[i].fields[j] {
          if layout.is_source_control(stanzas)
              or (style == :tall and not layout.is_binary_control(stanzas)) {
            not format.lower_case(field.name).starts_with("x")
          } else {
            any group in read_list(field).groups { group.comments.size > 0 }
          }
        }
      }
    }
  }

  if format.is_readable(input) { reading_files.copy_reads_back(input, style) }
  prove every i, stanza in layout.tidied_stanzas(stanzas, style) {
    every j, field in stanza.fields {
      field == stanzas[i].fields[j]
        or field == layout.tidied_list(stanzas[i].fields[j], layout.folding_of(stanzas, style))
    }
  }
}

// So --tall makes no difference to a file that dpkg-deb could build a package from.
pub proof fn binary_control_is_never_tall(input: [u8]) {
  claim if layout.is_binary_control(format.read(input))
      and control.tidy(input, :tall) returns tall {
    control.tidy(input, :compact) returns compact and tall == compact
  }
}

// A line of only white space is reported unless it's just spaces and tabs, whatever is above it.
pub proof fn false_blanks_are_reported(input: [u8], style: Style) {
  claim every index, text in format.without_byte_order_mark(input.utf8_lossy()).line_list() {
    if format.is_false_blank(text) {
      control.tidy(input, style) fails control.Rejected { problems }
        and any problem in problems { problem.line == index + 1 }
    }
  }
}

// ## How lists are laid out

// Every dependency list in a copy is in order, unless it's one that's only checked.
pub proof fn lists_are_sorted(input: [u8], style: Style) {
  claim if control.tidy(input, style) returns output {
    every i, stanza in format.read(output) {
      every field in stanza.fields {
        if format.is_tidied_list(format.read(input), i, field.name) {
          format.list_kind(field.name) is some(kind)
            and layout.is_sorted(read_list(field).groups, kind)
        }
      }
    }
  }

  if format.is_readable(input) { reading_files.copy_reads_back(input, style) }
}

// Comments aside, adding a group to a tall list adds one line to the copy, and changes no other.
// The exception is a group that quotes a list, which is then no longer tidied.
pub proof fn added_group_adds_one_line(before: [u8], after: [u8], i: Int, j: Int) {
  spec had = format.read(before)
  spec has = format.read(after)

  require differ_only_at(has, had, i, j), gains_a_group(has[i].fields[j], had[i].fields[j])
  require not layout.is_binary_control(had), format.is_tidied_list(had, i, had[i].fields[j].name)
  require same_lists_are_tidied(has, had)

  claim if control.tidy(before, :tall) returns old_copy
      and control.tidy(after, :tall) returns new_copy {
    gains_a_line(format.read_lines(new_copy), format.read_lines(old_copy))
  }

  if format.is_readable(before) { reading_files.copy_reads_back(before, :tall) }
  if format.is_readable(after) { reading_files.copy_reads_back(after, :tall) }
  added_group.copy_gains_a_line(has, had, i, j)
}
