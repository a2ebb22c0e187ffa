// Finds the continuation lines that aren't allowed.
import ./fields
import ./format
import ./lines { Line }
import ./problems { Problem, Reason }

// Each continuation line's message repeats the field's name. Showing a huge name in full would turn
// a small file into gigabytes of messages.
const max_name_in_message = 80

// Returns why a continuation line can't follow `owner`, or none if it can. After an unreadable line
// we can't tell, and that line is reported itself.
fn refusal(owner: Line) -> Reason? {
  match owner {
    :blank => :nothing_to_continue
    :field(name, _) if not fields.kind_of(name).may_continue() =>
      :must_be_one_line(name.first_bytes(max_name_in_message))
    else => none
  }
}

pub fn check(all_lines: [Line]) -> List<Problem> {
  // Every continuation line with nothing that it may continue is reported, and no other line is.
  spec source_lines = all_lines.map(line => line.meaning())
  claim every index, line in all_lines {
    if line is :continuation(_) and not format.may_be_continued(source_lines[..index]) {
      any problem in result { problem.line == index + 1 }
    }
  }

  claim every problem in result { format.is_forbidden(source_lines, problem.line - 1) }

  var problems = List<Problem>(), current = refusal(:blank)
  for index, line in all_lines {
    invariant (current is none) == format.may_be_continued(source_lines[..index])

    match line {
      :comment(_) | :false_blank(_, is_indented: true) => {}  // These don't end a field.
      :continuation(_) => if current is some(reason) {
        problems.push(Problem { line: index + 1, reason })
      }
      :blank | :field(_, _) | :unreadable(_) | :false_blank(_, is_indented: false) =>
        current = refusal(line)
    }
  }

  problems
}
