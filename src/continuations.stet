// Finds the continuation lines that aren't allowed.
import ./fields
import ./format
import ./lines { Line }
import ./problems { Problem, Reason }

// Each continuation line's message repeats the field's name. Showing a huge name in full would turn
// a small file into gigabytes of messages.
const max_name_in_message = 80

// Returns why a continuation line can't follow `owner`, or none if it can. After an unreadable line
// we can't tell, and that line is reported itself.
fn refusal(owner: Line) -> Reason? {
  match owner {
    :blank => :nothing_to_continue
    :field(name, _) if not fields.kind_of(name).may_continue() =>
      :must_be_one_line(name.first_bytes(max_name_in_message))
    else => none
  }
}

pub fn check(all_lines: [Line]) -> List<Problem> {
  // Every forbidden continuation line is reported, and no other line is.
  spec source_lines = all_lines.map(line => line.meaning())
  claim every index in 0..all_lines.size {
    if format.is_forbidden(source_lines, index) {
      any problem in result { problem.line == index + 1 }
    }
  }

  claim every problem in result { format.is_forbidden(source_lines, problem.line - 1) }

  var problems = List<Problem>(), current = refusal(:blank)
  for index, line in all_lines {
    spec owner = format.last_owner(source_lines[..index])

    invariant (current is not none)
      == (owner is :blank or (owner is :field(name, _) and not format.may_continue(name)))

    match line {
      :comment(_) => {}  // A comment doesn't end a field.
      :continuation(text) if lines.is_white_space(text) =>
        problems.push(Problem { line: index + 1, reason: :only_white_space })
      :continuation(_) => if current is some(reason) {
        problems.push(Problem { line: index + 1, reason })
      }
      :blank | :field(_, _) | :unreadable(_) => current = refusal(line)
    }
  }

  problems
}
