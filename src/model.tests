// Tries the tidier on generated files. The expected answers are worked out from what the files were
// made of, and never by calling the code.
import ./control

table Package | untidy: Str             | tidy: Str {
  plain       | "b"                     | "b"
  longer      | "b-dev"                 | "b-dev"
  versioned   | "b(>=1:2-3)"            | "b (>= 1:2-3)"
  folded      | "a:any\n (\n\t<< 2\n )" | "a:any (<< 2)"
  restricted  | "zlib[y  x]< !q p><n>"  | "zlib [y x] <!q p> <n>"
  variable    | `${misc:Depends}`       | `${misc:Depends}`
}

table Gap  | text: Str {
  tight    | ""
  spaces   | " \t "
  new_line | "\n "
}

data Choice { before: Gap, package: Package, after: Gap }
data Entry { has_comment: Bool, first: Choice, others: List<Choice>, has_spare_comma: Bool }

fn untidy_list(entries: [Entry]) -> Text {
  var text = "Depends:"
  for index, entry in entries {
    if index > 0 {
      text.add(if entry.has_spare_comma { ", ," } else { "," })
    }

    if entry.has_comment { text.add("\n# {index}\n ") }
    for position, choice in [entry.first] + entry.others {
      if position > 0 { text.add("|") }

      // A new line straight after another would be a blank one, which ends the stanza.
      if not text.ends_with("\n ") { text.add(choice.before.text) }
      text.add("{choice.package.untidy}{choice.after.text}")
    }
  }

  text
}

fn tidy_list(entries: [Entry]) -> Text {
  var rows = List<(Bool, Text, Int)>()
  for index, entry in entries {
    text = ([entry.first] + entry.others).map(choice => choice.package.tidy).join(" | ")
    rows.push((entry.first.package == :variable, text, index))
  }

  rows.sort()
  one_line = "Depends: {rows.map(row => row.1).join(", ")}"
  if one_line.size < 80 and not entries.any(entry => entry.has_comment) { return one_line.trim() }

  lines = rows.map(((_, text, index)) => if entries[index].has_comment {
    "# {index}\n {text}"
  } else {
    " {text}"
  })

  "Depends:\n{lines.join(",\n")}"
}

table DescriptionLine | text: Str {
  words               | " b, a |  c "
  empty               | " ."
  verbatim            | "    Depends: é"
  tabbed              | "\t# text"
  comment             | "# comment"
}

data Stanza { entries: List<Entry>, description: List<DescriptionLine> }

test "a valid file is tidied as the model says, and only once" (stanzas: List<Stanza>) {
  var input = "Source:s\n", expected = "Source: s\n"
  for stanza in stanzas {
    body = stanza.description.map(line => "{line.text}\n").join("")
    input.add("\n\nDescription:  d\n{body}{untidy_list(stanza.entries)}\n")
    expected.add("\nDescription: d\n{body}{tidy_list(stanza.entries)}\n")
  }

  expect control.tidy(input) == expected
  expect control.tidy(expected) == expected
}

table Line    | text: Str {
  empty       | ""
  spaces      | " \t"
  comment     | "# c"
  indented    | " ,a"
  simple      | "Package: p"
  folded      | "Depends: b"
  description | "Description: d"
}

// Looks up from the line for the field that it would continue.
fn is_forbidden(lines: [Line], index: Int) -> Bool {
  owner = lines[..index].last_where(line => line is not :comment | :indented)
  lines[index] == :indented and owner != :folded and owner != :description
}

test "in every file of five lines, just the forbidden continuations are reported" {
  for number in 0..Line.all.size.pow(5) {
    lines = List.filled_by(5, i => Line.all[number / Line.all.size.pow(i) % Line.all.size])
    var expected = List<Int>(), reported = List<Int>()
    for index in 0..5 {
      if is_forbidden(lines, index) { expected.push(index + 1) }
    }

    _ = control.tidy(lines.map(line => line.text).join("\n")) catch rejected {
      for problem in rejected.problems {
        if problem.reason is :must_be_one_line(_) | :nothing_to_continue {
          reported.push(problem.line)
        }
      }
    }

    expect reported == expected
  }
}

const sample = "# a\nSource: s\nBuild-Depends: z:any (>= 1:2-3) [!x !y] <!p q> <r> | m,\n# b\n"
  + " $\{v:w}, a\n# c\n\nPackage: p\r\nProvides: y (= 1), x\nDescription: é\n a\n .\n\t b \n"

// Most of these bytes mean something in the format.
const damage = " \t\r\n\u{b}\u{c}#:,|()[]<>=!$\{}-.a0\u{0}é"

fn check_damaged(input: [u8]) {
  once = control.tidy(input) catch rejected {
    expect not rejected.problems.is_empty()
    expect rejected.problems.all(problem => 1 <= problem.line <= input.split('\n').count())
    return
  }

  expect control.tidy(once) == once
  expect content(once) == content(input)
}

// The bytes that tidying may move, but must neither add nor drop.
fn content(text: [u8]) -> List<u8> {
  text.filter(byte => byte is not ' ' | '\t' | '\r' | '\n' | ',').sorted()
}

test "a file with one wrong byte is refused, or tidied for good with nothing lost" {
  _ = control.tidy(sample)
  for at in 0..sample.size {
    check_damaged(sample.bytes[..at])
    check_damaged(concat([sample.bytes[..at], sample.bytes[at + 1..]]))
    for byte in damage.bytes {
      check_damaged(concat([sample.bytes[..at], [byte], sample.bytes[at..]]))
      check_damaged(concat([sample.bytes[..at], [byte], sample.bytes[at + 1..]]))
    }
  }
}

test "so is a file with several" (edits: List<(u16, u8)>) {
  var input = copy sample.bytes
  for (position, choice) in edits {
    input.insert(Int(position) % input.size, damage[Int(choice) % damage.size])
    check_damaged(input)
  }
}
