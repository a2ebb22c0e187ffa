fn problems_in(input: [u8]) -> List<Problem> {
  _ = tidy(input) catch rejected { return rejected.problems }
  []
}

test "stanzas are set apart by one empty line" {
  expect tidy("\n\nA: 1\nB: 2\n\n \t\n\nA: 3\n \nA: 4\n\n") == "A: 1\nB: 2\n\nA: 3\n\nA: 4\n"
}

test "a field's name keeps its spelling, and one space follows the colon" {
  expect tidy("pacKage:\t foo \nSection:a  b\nEmpty:  ") == "pacKage: foo\nSection: a  b\nEmpty:\n"
}

test "a byte order mark is dropped, and CR LF becomes LF" {
  expect tidy("\u{feff}A: 1\r\n\r\nDescription: 2\r\n 3\r\n") == "A: 1\n\nDescription: 2\n 3\n"
}

test "a description keeps its lines, indentation and trailing spaces" {
  text = "Description: é, b|a\n one  two \n .\n   * item\n\ttab\n # no comment\n Depends: z, a\n"
  expect tidy(text) == text
}

test "comments stay where they are" {
  text = "# alone\n\n# above\nA: 1\n#between \nDescription: x\n a\n# inside\n b\n# below\n\n# end\n"
  expect tidy(text) == text
}

test "a field may appear once in a stanza, however it's capitalized" {
  expect problems_in("A: 1\nB: 2\na: 3\nA:\n\nA: 4\n") == [
    Problem { line: 3, reason: :duplicate_field("a", 1) },
    Problem { line: 4, reason: :duplicate_field("A", 1) },
  ]
}

test "a file needs a field" {
  expect problems_in(each("", "\n \n", "# a\n")) == [Problem { line: 1, reason: :no_fields }]
}
