// Finds the lines that can't be read, the false blanks and the forbidden continuation lines.
import ./fields
import ./format
import ./lines { Line }
import ./problems { Problem, Reason }

// Each continuation line's message repeats the field's name. Showing a huge name in full would turn
// a small file into gigabytes of messages.
const max_name_in_message = 80

// Returns why a continuation line can't follow `owner`, or none if it can. After an unreadable line
// we can't tell, and that line is reported itself.
fn refusal(owner: Line) -> Reason? {
  match owner {
    :blank => :nothing_to_continue
    :field(name, _) if not fields.kind_of(name).may_continue() =>
      :must_be_one_line(name.first_bytes(max_name_in_message))
    else => none
  }
}

spec fn is_mistake(source_lines: [format.Line], index: Int) -> Bool {
  source_lines.get(index) is some(:unreadable) or format.is_forbidden(source_lines, index)
}

pub fn check(all_lines: [Line]) -> List<Problem> {
  proved require every line in all_lines { line.is_well_formed() }

  // Every line that's unreadable or forbidden is reported, and no other line is.
  spec source_lines = all_lines.map(line => line.meaning())
  claim every index in 0..all_lines.size {
    if is_mistake(source_lines, index) {
      any problem in result { problem.line == index + 1 }
    }
  }

  claim every problem in result { is_mistake(source_lines, problem.line - 1) }

  var problems = List<Problem>(), current = refusal(:blank)
  for index, line in all_lines {
    invariant (current is none) == format.may_be_continued(source_lines[..index])

    match line {
      :unreadable(reason) => problems.push(Problem { line: index + 1, reason })
      :false_blank(_, _) => problems.push(Problem { line: index + 1, reason: :false_blank })
      :continuation(_) => if current is some(reason) {
        problems.push(Problem { line: index + 1, reason })
      }
      :blank | :comment(_) | :field(_, _) => {}
    }

    stays_in_field = line is :comment(_) | :continuation(_) | :false_blank(_, is_indented: true)
    if not stays_in_field { current = refusal(line) }
  }

  problems
}
