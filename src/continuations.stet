// Finds the continuation lines that aren't allowed.
import ./fields
import ./lines { Line }
import ./problems { Problem, Reason }

// Returns why a continuation line can't follow `owner`, or none if it can. After an unreadable line
// we can't tell, and that line is reported itself.
fn refusal(owner: Line) -> Reason? {
  match owner {
    :blank => :nothing_to_continue
    :field(name, _) if not fields.kind_of(name).may_continue() => :must_be_one_line(name)
    else => none
  }
}

pub fn check(all_lines: [Line]) -> List<Problem> {
  var problems = List<Problem>(), current = refusal(:blank)
  for index, line in all_lines {
    match line {
      :comment(_) => {}  // A comment doesn't end a field.
      :continuation(_) => if current is some(reason) {
        problems.push(Problem { line: index + 1, reason })
      }
      :blank | :field(_, _) | :unreadable(_) => current = refusal(line)
    }
  }

  problems
}
