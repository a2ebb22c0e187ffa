// Turns a control file's bytes into a tidied copy, or into a list of all that's wrong with it.
import ./continuations
import ./dependencies
import ./fields
import ./lines
import ./problems { Problem }
import ./stanzas { Stanza }

// The problems are in the order of their lines.
pub data Rejected { problems: List<Problem> }

pub fn tidy(input: [u8]) -> Text {
  text = input.utf8_lossy()
  all_lines = lines.split(text)
  var found =
    lines.check_encoding(input) + lines.check_syntax(all_lines) + continuations.check(all_lines)
  output = tidy_stanzas(stanzas.group(all_lines), edit found)

  if found.is_empty() and not all_lines.any(line => line is :field(_, _)) {
    found.push(Problem { line: 1, reason: :no_fields })
  }

  if not found.is_empty() {
    fail Rejected { problems: found.sorted_by(problem => problem.line) }
  }

  output
}

// The result is only complete if nothing was added to `found`.
fn tidy_stanzas(all_stanzas: [Stanza], edit found: List<Problem>) -> Text {
  var output = ""
  for index, stanza in all_stanzas {
    found.append(stanza.check_duplicates())
    if index > 0 { output.add("\n") }
    for comment in stanza.comments { output.add("{comment}\n") }
    for field in stanza.fields {
      if fields.kind_of(field.name) is :relationship(kind) {
        _ = dependencies.parse(field, kind, edit found)
      }

      for line in field.unchanged_lines() { output.add("{line}\n") }
    }
  }

  output
}
