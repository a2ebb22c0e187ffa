// Turns a control file's bytes into a tidied copy, or into a list of all that's wrong with it.
import ./lines
import ./problems { Problem }

// The problems are in the order of their lines.
pub data Rejected { problems: List<Problem> }

pub fn tidy(input: [u8]) -> Text {
  text = input.utf8_lossy()
  all_lines = lines.split(text)
  found = lines.check_encoding(input) + lines.check_syntax(all_lines)
  if not found.is_empty() {
    fail Rejected { problems: found.sorted_by(problem => problem.line) }
  }

  text
}
