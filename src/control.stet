// Turns a control file's bytes into a tidied copy, or into a list of all that's wrong with it.
import ./continuations
import ./dependencies { Folding }
import ./fields
import ./format
import ./grammar
import ./layout
import ./lines
import ./problems { Problem }
import ./proofs/quoting
import ./quotes
import ./stanzas { Field, Stanza }

// The problems are in the order of their lines.
pub data Rejected { problems: List<Problem> }

// The layout that's asked for, which is tall with --tall.
pub type Style = compact | tall

pub fn tidy(input: [u8], style: Style = :compact) -> Text {
  // A file that has a forbidden continuation line is rejected, and that line is named.
  spec source_lines = format.read_lines(input.utf8_lossy())
  claim every index in 0..source_lines.size {
    if format.is_forbidden(source_lines, index) {
      fails Rejected { problems } and any problem in problems { problem.line == index + 1 }
    }
  }

  // So is each line that isn't a field, a comment, a continuation or a blank.
  claim every index, line in source_lines {
    if line is :unreadable {
      fails Rejected { problems } and any problem in problems { problem.line == index + 1 }
    }
  }

  // Just the valid files are accepted, and any other has at least one mistake to show.
  claim succeeds == grammar.is_valid(input)
  claim if fails Rejected { problems } {
    problems.size > 0 and problems.is_sorted_by(problem => problem.line)
  }

  // promises.stet proves what follows from this.
  claim if succeeds { result == layout.tidied(input, style) }
  claim terminates

  text = input.utf8_lossy()
  all_lines = lines.split(text)
  var found =
    lines.check_encoding(input) + lines.check_syntax(all_lines) + continuations.check(all_lines)
  output = tidy_stanzas(stanzas.group(all_lines), style, edit found)

  if found.is_empty() and not all_lines.any(line => line is :field(_, _)) {
    found.push(Problem { line: 1, reason: :no_fields })
  }

  if not found.is_empty() {
    fail Rejected { problems: found.sorted_by(problem => problem.line) }
  }

  output
}

fn choose_folding(all_stanzas: [Stanza], style: Style) -> Folding {
  claim result == layout.folding_of(all_stanzas.map(stanza => stanza.meaning()), style)

  first = all_stanzas.first_where(stanza => not stanza.fields.is_empty()) else Stanza {}

  // dpkg-deb reads a binary package's control file, and refuses our folding in either style.
  if first.has_field("Package") { return :one_line }
  if style == :tall { return :tall }

  // Policy 7.1 only lets a debian/control fold its lists. A .dsc or a .changes starts with a Source
  // too, but has a Format.
  if first.has_field("Source") and not first.has_field("Format") { :if_too_wide } else { :one_line }
}

// The result is only complete if nothing was added to `found`.
fn tidy_stanzas(all_stanzas: [Stanza], style: Style, edit found: List<Problem>) -> Text {
  spec is_in_line_order = every stanza in all_stanzas { stanza.is_in_line_order() }
  spec tidied = layout.tidied_stanzas(all_stanzas.map(stanza => stanza.meaning()), style)
  claim (old found).is_prefix_of(found)
  claim if is_in_line_order {
    (found.size == old found.size)
      == every stanza in all_stanzas { grammar.is_valid_stanza(stanza.meaning()) }
  }

  claim if found.size == old found.size { result == layout.written(layout.file_lines(tidied)) }

  folding = choose_folding(all_stanzas, style)
  first = all_stanzas.find_where(stanza => not stanza.fields.is_empty())
  var output = ""
  for index, stanza in all_stanzas {
    invariant (old found).is_prefix_of(found)
    invariant if is_in_line_order {
      (found.size == old found.size)
        == every each in all_stanzas[..index] { grammar.is_valid_stanza(each.meaning()) }
    }

    invariant if found.size == old found.size {
      output == layout.written(layout.file_lines(tidied[..index]))
    }

    // Only the first stanza's fields can be quoted.
    quoted = if first == index { quotes.quoted_names(all_stanzas) } else { Set<List<u8>>() }
    proof quoting.only_lists_count(
      all_stanzas.map(each => each.meaning()),
      index,
      folding,
      quoted.keys(),
    )
    if index > 0 { output.add("\n") }
    add_stanza(edit output, stanza, folding, quoted, edit found)
  }

  output
}

fn add_stanza(
  edit output: Text,
  stanza: Stanza,
  folding: Folding,
  quoted: Set<List<u8>>,
  edit found: List<Problem>,
) {
  spec tidied = layout.tidied_stanza(stanza.meaning(), folding, quoted.keys())
  claim (old found).is_prefix_of(found)
  claim if stanza.is_in_line_order() {
    (found.size == old found.size) == grammar.is_valid_stanza(stanza.meaning())
  }

  claim if found.size == old found.size {
    output == old output + layout.written(layout.stanza_lines(tidied))
  }

  found.append(stanza.check_duplicates())
  for index, comment in stanza.comments {
    invariant output == old output + layout.written(layout.comment_lines(tidied.comments)[..index])

    output.add("{comment}\n")
  }

  for index, field in stanza.fields {
    invariant if stanza.is_in_line_order() {
      (found.size == old found.size)
        == (not stanza.meaning().has_repeated_field()
          and every each in stanza.fields[..index] { grammar.is_valid_field(each.meaning()) })
    }

    invariant if found.size == old found.size {
      output
        == old output + layout.written(
          layout.comment_lines(tidied.comments)
            + tidied.fields[..index].flat_map(layout.field_lines)
        )
    }

    field_lines = tidy_field(field, folding, quoted, edit found)
    spec above = output
    for at, line in field_lines {
      invariant if found.size == old found.size {
        output == above + layout.written(layout.field_lines(tidied.fields[index])[..at])
      }

      output.add("{line}\n")
    }
  }
}

fn tidy_field(
  field: Field,
  folding: Folding,
  quoted: Set<List<u8>>,
  edit found: List<Problem>,
) -> List<Text> {
  spec tidied = if quoted.has(format.lower_case(field.name)) {
    field.meaning()
  } else {
    layout.tidied_field(field.meaning(), folding)
  }

  claim (old found).is_prefix_of(found)
  claim (found.size == old found.size) == grammar.is_valid_field(field.meaning())
  claim if found.size == old found.size { stanzas.spells(result, layout.field_lines(tidied)) }

  match fields.kind_of(field.name) {
    :relationship(kind) if not quoted.has(field.name.bytes.lower_ascii()) => {
      var list = dependencies.parse(field, kind, edit found)
      list.sort(kind)
      list.lines(field.name, folding)
    }
    // dpkg copies the lines of these into a built file.
    :relationship(kind) | :copied_list(kind) => {
      _ = dependencies.parse(field, kind, edit found)
      field.unchanged_lines()
    }
    :simple | :folded | :multiline | :user_defined => field.unchanged_lines()
  }
}
