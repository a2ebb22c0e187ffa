// Puts lines that have to be reported among generated ones, and checks that they are.
import ./control

table Line    | text: Str {
  empty       | ""
  spaces      | " \t"
  comment     | "# c"
  indented    | " ,a"
  simple      | "Package: p"
  folded      | "Depends: b"
  description | "Description: d"
}

// Looks up from the line for the field that it would continue.
fn is_forbidden(lines: [Line], index: Int) -> Bool {
  owner = lines[..index].last_where(line => line is not :comment | :indented)
  lines[index] == :indented and owner != :folded and owner != :description
}

test "in every file of five lines, just the forbidden continuations are reported" {
  for number in 0..Line.all.size.pow(5) {
    lines = List.filled_by(5, i => Line.all[number / Line.all.size.pow(i) % Line.all.size])
    var expected = List<Int>(), reported = List<Int>()
    for index in 0..5 {
      if is_forbidden(lines, index) { expected.push(index + 1) }
    }

    _ = control.tidy(lines.map(line => line.text).join("\n")) catch rejected {
      for problem in rejected.problems {
        if problem.reason is :must_be_one_line(_) | :nothing_to_continue {
          reported.push(problem.line)
        }
      }
    }

    expect reported == expected
  }
}

// What a variable or a URL starts with.
table Opening    | text: Str {
  variable       | "$\{"
  misc_variable  | "$\{misc:"
  whole_variable | "$\{shlibs:Depends}"
  https          | "https://"
  git            | "git+ssh://"
  bracketed      | "<http://"
  after_words    | "See ftp://"
}

test "a variable or a URL is never taken for a field, wherever its line is and however it goes on" (
  above: List<Line>,
  opening: Opening,
  rest: Text,
  below: List<Line>,
) {
  unindented = opening.text + rest.replace("\n", "")
  lines = above.map(line => line.text) + [unindented[..]] + below.map(line => line.text)
  expect control.tidy(lines.join("\n")) fails control.Rejected { problems }
    and problems.any(problem => problem.line == above.size + 1)
}
