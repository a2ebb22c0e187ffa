// Turns a control file's bytes into a tidied copy, or into a list of all that's wrong with it.
import ./dependencies
import ./format
import ./grammar
import ./layout
import ./lines
import ./plans { Plan, Treatment }
import ./problems { Problem }
import ./stanzas { Field, Stanza }
import ./syntax

// The problems are in the order of their lines.
pub data Rejected { problems: List<Problem> }

// The layout that's asked for, which is tall with --tall.
pub type Style = compact | tall

pub fn tidy(input: [u8], style: Style = :compact) -> Text {
  // A file that has a forbidden continuation line is rejected, and that line is named.
  spec source_lines = format.read_lines(input.utf8_lossy())
  claim every index in 0..source_lines.size {
    if format.is_forbidden(source_lines, index) {
      fails Rejected { problems } and any problem in problems { problem.line == index + 1 }
    }
  }

  // So is each line that isn't a field, a comment, a continuation or a blank.
  claim every index, line in source_lines {
    if line is :unreadable {
      fails Rejected { problems } and any problem in problems { problem.line == index + 1 }
    }
  }

  // Just the valid files are accepted, and any other has at least one mistake to show.
  claim succeeds == grammar.is_valid(input)
  claim if fails Rejected { problems } {
    problems.size > 0 and problems.is_sorted_by(problem => problem.line)
  }

  // promises.stet proves what follows from this.
  claim if succeeds { result == layout.tidied(input, style) }
  claim terminates

  text = input.utf8_lossy()
  all_lines = lines.split(text)
  var found = lines.check_encoding(input) + syntax.check(all_lines)
  output = tidy_stanzas(stanzas.group(all_lines), style, edit found)

  if found.is_empty() and not all_lines.any(line => line is :field(_, _)) {
    found.push(Problem { line: 1, reason: :no_fields })
  }

  if not found.is_empty() {
    fail Rejected { problems: found.sorted_by(problem => problem.line) }
  }

  output
}

// The result is only complete if nothing was added to `found`.
fn tidy_stanzas(all_stanzas: [Stanza], style: Style, edit found: List<Problem>) -> Text {
  spec is_in_line_order = every stanza in all_stanzas { stanza.is_in_line_order() }
  spec tidied = layout.tidied_stanzas(stanzas.meanings(all_stanzas), style)
  claim (old found).is_prefix_of(found)
  claim if is_in_line_order {
    (found.size == old found.size)
      == every stanza in all_stanzas { grammar.is_valid_stanza(stanza.meaning()) }
  }

  claim if found.size == old found.size { result == layout.written(layout.file_lines(tidied)) }

  plan = Plan(all_stanzas, style)
  var output = ""
  for index in 0..all_stanzas.size {
    invariant if is_in_line_order {
      (found.size == old found.size)
        == every each in all_stanzas[..index] { grammar.is_valid_stanza(each.meaning()) }
    }

    invariant if found.size == old found.size {
      output == layout.written(layout.file_lines(tidied[..index]))
    }

    prove tidied[index] == layout.tidied_stanza(stanzas.meanings(plan.stanzas), index, plan.folding)
    if index > 0 { output.add("\n") }
    add_stanza(edit output, plan, index, edit found)
  }

  output
}

fn add_stanza(edit output: Text, plan: Plan, stanza_index: Int, edit found: List<Problem>) {
  require 0 <= stanza_index < plan.stanzas.size

  spec given = plan.stanzas[stanza_index]
  spec tidied = layout.tidied_stanza(stanzas.meanings(plan.stanzas), stanza_index, plan.folding)
  claim (old found).is_prefix_of(found)
  claim if given.is_in_line_order() {
    (found.size == old found.size) == grammar.is_valid_stanza(given.meaning())
  }

  claim if found.size == old found.size {
    output == old output + layout.written(layout.stanza_lines(tidied))
  }

  stanza = plan.stanzas[stanza_index]
  found.append(stanza.check_duplicates())
  for index, comment in stanza.comments {
    invariant output == old output + layout.written(layout.comment_lines(tidied.comments)[..index])

    output.add("{comment}\n")
  }

  for index, field in stanza.fields {
    invariant if stanza.is_in_line_order() {
      (found.size == old found.size)
        == (not stanza.meaning().has_repeated_field()
          and every each in stanza.fields[..index] { grammar.is_valid_field(each.meaning()) })
    }

    invariant if found.size == old found.size {
      output
        == old output + layout.written(
          layout.comment_lines(tidied.comments)
            + tidied.fields[..index].flat_map(layout.field_lines)
        )
    }

    field_lines = tidy_field(field, plan.treatment(stanza_index, field.name), edit found)
    spec above = output
    for at, line in field_lines {
      invariant if found.size == old found.size {
        output == above + layout.written(layout.field_lines(tidied.fields[index])[..at])
      }

      output.add("{line}\n")
    }
  }
}

fn tidy_field(field: Field, treatment: Treatment, edit found: List<Problem>) -> List<Text> {
  proved require treatment.list_kind() == format.list_kind(field.name)

  spec tidied = if treatment is :tidy(_, folding) {
    layout.tidied_list(field.meaning(), folding)
  } else {
    field.meaning()
  }

  claim (old found).is_prefix_of(found)
  claim (found.size == old found.size) == grammar.is_valid_field(field.meaning())
  claim if found.size == old found.size { stanzas.spells(result, layout.field_lines(tidied)) }

  match treatment {
    :keep => field.unchanged_lines()
    :check(kind) => {
      _ = dependencies.parse(field, kind, edit found)
      field.unchanged_lines()
    }
    :tidy(kind, folding) => {
      var list = dependencies.parse(field, kind, edit found)
      list.sort(kind)
      list.lines(field.name, folding)
    }
  }
}
