// Finds the continuation lines that aren't allowed.
import ./fields
import ./format
import ./lines { Line }
import ./problems { Problem, Reason }

// Each continuation line's message repeats the field's name. Quoting a huge name in full would turn
// a small file into gigabytes of messages.
const max_quoted_name = 80

// The last line that's neither a comment nor a continuation. A file starts as if after a blank.
spec fn last_owner(above: [Line]) -> Line {
  last = above.last() else return :blank
  if last is :comment(_) | :continuation(_) { last_owner(above[..above.size - 1]) } else { last }
}

pub spec fn is_forbidden(all_lines: [Line], index: Int) -> Bool {
  if index < 0 or index >= all_lines.size or all_lines[index] is not :continuation(_) {
    return false
  }

  match last_owner(all_lines[..index]) {
    :blank => true
    :field(name, _) => not format.may_continue(name)
    else => false
  }
}

// Returns why a continuation line can't follow `owner`, or none if it can. After an unreadable line
// we can't tell, and that line is reported itself.
fn refusal(owner: Line) -> Reason? {
  match owner {
    :blank => :nothing_to_continue
    :field(name, _) if not fields.kind_of(name).may_continue() =>
      :must_be_one_line(name.first_bytes(max_quoted_name))
    else => none
  }
}

pub fn check(all_lines: [Line]) -> List<Problem> {
  // Every forbidden continuation line is reported, and no other line is.
  claim every index in 0..all_lines.size {
    if is_forbidden(all_lines, index) {
      any problem in result { problem.line == index + 1 }
    }
  }

  claim every problem in result { is_forbidden(all_lines, problem.line - 1) }

  var problems = List<Problem>(), current = refusal(:blank)
  for index, line in all_lines {
    invariant current == refusal(last_owner(all_lines[..index]))

    match line {
      :comment(_) => {}  // A comment doesn't end a field.
      :continuation(_) => if current is some(reason) {
        problems.push(Problem { line: index + 1, reason })
      }
      :blank | :field(_, _) | :unreadable(_) => current = refusal(line)
    }
  }

  problems
}
