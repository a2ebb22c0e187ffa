// What SPEC.md promises, from the bytes of a file to the bytes of its copy.
import ./control { Style }
import ./format { Field, Stanza }
import ./grammar
import ./layout
import ./proofs/reading_files
import ./proofs/second_run
import ./proofs/valid_copy

// Only a dependency list may change, and only in its spacing and the order of its groups. A group
// keeps its comments, and its tokens in their order, so its alternatives keep theirs.
spec fn is_same_field(a: Field, b: Field) -> Bool {
  if not format.is_tidied_list(a.name) { return a == b }

  a.name == b.name
    and is_permutation(format.read_list(a).groups, format.read_list(b).groups)
    and format.read_list(a).comments_below == format.read_list(b).comments_below
}

spec fn is_same_stanza(a: Stanza, b: Stanza) -> Bool {
  a.comments == b.comments
    and a.fields.size == b.fields.size
    and every i, field in a.fields { is_same_field(field, b.fields[i]) }
}

spec fn has_same_meaning(a: [Stanza], b: [Stanza]) -> Bool {
  a.size == b.size and every i, stanza in a { is_same_stanza(stanza, b[i]) }
}

// Tidying never changes meaning.
pub proof fn meaning_is_kept(input: [u8], style: Style) {
  claim if control.tidy(input, style) returns output {
    has_same_meaning(format.read(output), format.read(input))
  }

  if format.is_readable(input) { reading_files.copy_reads_back(input, style) }
}

// Every dependency list in a copy is in order, unless it's one that's only checked.
pub proof fn lists_are_sorted(input: [u8], style: Style) {
  claim if control.tidy(input, style) returns output {
    every stanza in format.read(output) {
      every field in stanza.fields {
        not format.is_tidied_list(field.name)
          or format.read_list(field).groups.sorted(layout.comes_before)
      }
    }
  }

  if format.is_readable(input) { reading_files.copy_reads_back(input, style) }
}

// dpkg-deb can refuse a folded list, so tidying folds none that it would get to read. Those are a
// binary package's own lists, and any that dpkg copies there. Unless --tall asks for it, none is
// folded outside a debian/control at all. A list with a comment in it has to stay folded, but
// dpkg-deb refuses that one anyway.
pub proof fn packaged_lists_are_not_folded(input: [u8], style: Style) {
  spec stanzas = format.read(input)
  claim if control.tidy(input, style) returns output {
    every i, stanza in format.read(output) {
      every j, field in stanza.fields {
        if field.is_continued() and field != stanzas[i].fields[j] {
          if layout.is_source_control(stanzas)
              or (style == :tall and not layout.is_binary_control(stanzas)) {
            not format.lower_case(field.name).starts_with("x")
          } else {
            any group in format.read_list(field).groups { group.comments.size > 0 }
          }
        }
      }
    }
  }

  if format.is_readable(input) { reading_files.copy_reads_back(input, style) }
}

// A copy is always accepted.
pub proof fn copy_is_accepted(input: [u8], style: Style) {
  claim if control.tidy(input, style) returns output { control.tidy(output, style) succeeds }

  if grammar.is_valid(input) and is_utf8(layout.tidied(input, style)) {
    valid_copy.copy_is_valid(input, style)
  }
}

// Formatting the output again changes nothing.
pub proof fn second_run_changes_nothing(input: [u8], style: Style) {
  claim if control.tidy(input, style) returns output { control.tidy(output, style) == output }

  copy_is_accepted(input, style)
  if format.is_readable(input) { second_run.copy_stays(input, style) }
}
