// Tries the tidier on a sample with wrong bytes in it. There's no model of the answers, so a plain
// reader, which shares nothing with the code, compares what each file means before and after.
import ./control { Style }

// ## The plain reader

// Reads a valid file in the plainest way, into the comments and fields of each stanza.
fn meaning(text: Str) -> List<List<Text>> {
  var stanzas = List<List<Text>>()
  for block in text.lines().split_where(line => line.trim_chars(ascii_set(" \t")).is_empty()) {
    var items = List<List<Str>>()
    for line in block {
      if items.is_empty() or line[0] is not ' ' | '\t' | '#' { items.push([]) }
      items[items.size - 1].push(line)
    }

    if not items.is_empty() { stanzas.push(items.map(lines => item_meaning(lines))) }
  }

  stanzas
}

fn item_meaning(lines: [Str]) -> Text {
  if lines[0].starts_with("#") { return lines.join("\n") }

  (name, after_colon) = lines[0].cut(':')
  value = (after_colon else panic("a valid field has a colon")).trim_chars(ascii_set(" \t"))
  if name is not "Build-Depends" | "Depends" | "Provides" {
    return "{name}={value}\n{lines[1..].join("\n")}"
  }

  "{name}={list_meaning([" {value}"] + lines[1..].map(line => "{line}"))}"
}

// The groups may be in any order, but each keeps its comments, and its words in their order.
fn list_meaning(lines: [Text]) -> Text {
  var groups = List<Text>(), group = List<Text>(), comments = List<Text>(), waiting = List<Text>()
  for line in lines + [" ,"] {
    if line.starts_with("#") {
      waiting.push(line)
      continue
    }

    var spaced = copy line
    for mark in ", | ( ) [ ] < > =".words() { spaced = spaced.replace(mark, " {mark} ") }
    for word in spaced.words() {
      if word != "," {
        group.push(word)
        comments.append(replace(edit waiting, []))
      } else if not group.is_empty() {
        groups.push("{replace(edit group, [])} {replace(edit comments, [])}")
      }
    }
  }

  "{groups.sorted()} {waiting}"
}

test "the plain reader sees each kind of harm" {
  (before, after) = each(
    ("Depends: a | b", "Depends: b | a"),
    ("Depends: a | b, c", "Depends: a, b | c"),
    ("Depends: a (= 1), b", "Depends: a, b (= 1)"),
    ("Depends: a [b c]", "Depends: a [bc]"),
    ("Depends: a,\n# c\n b", "Depends:\n# c\n a, b"),
    ("Description: a\n  b", "Description: a\n b"),
    ("Description: a\n b\n c", "Description: a\n c\n b"),
    ("A: 1\nB: 2", "B: 2\nA: 1"),
    ("A: 1\nB: 2", "A: 1\n\nB: 2"),
  )
  expect meaning(before) != meaning(after)
}

// ## Damaged files

const sample = "# a\nSource: s\nBuild-Depends: z:any (>= 1:2-3) [!x !y] <!p q> <r> | m,\n# b\n"
  + " $\{v:w}, a\n# c\n\nPackage: p\r\nProvides: y (= 1), x\nDescription: é\n a\n .\n\t b \n"
  + "\nDepends: t | s |\n# d\n r, q\n# e\n , u\nUploaders: b,\n# f\n   a\n"

// Most of these bytes mean something in the format.
const damage = " \t\r\n\u{b}\u{c}#:,|()[]<>=!$\{}-.a0\u{0}é"

// The bytes that tidying may move, but must neither add nor drop.
fn content(text: [u8]) -> List<u8> {
  text.filter(byte => byte is not ' ' | '\t' | '\r' | '\n' | ',').sorted()
}

fn check_damaged(input: [u8]) {
  for style in Style.all { check_damaged_in(style, input) }
}

fn check_damaged_in(style: Style, input: [u8]) {
  once = control.tidy(input, style) catch rejected {
    expect control.tidy(input) fails control.Rejected { problems } and problems == rejected.problems
    expect not rejected.problems.is_empty()
    expect rejected.problems.all(problem => 1 <= problem.line <= input.split('\n').count())
    return
  }

  expect control.tidy(once, style) == once
  expect content(once) == content(input)
  expect meaning(once) == meaning(input.utf8_lossy())
}

test "a file with one wrong byte is refused, or tidied for good with the same meaning" {
  _ = control.tidy(sample)
  for at in 0..sample.size {
    check_damaged(sample.bytes[..at])
    check_damaged(concat([sample.bytes[..at], sample.bytes[at + 1..]]))
    for byte in damage.bytes {
      check_damaged(concat([sample.bytes[..at], [byte], sample.bytes[at..]]))
      check_damaged(concat([sample.bytes[..at], [byte], sample.bytes[at + 1..]]))
    }
  }
}

test "a file with several wrong bytes is refused, or tidied for good with the same meaning" (
  edits: List<(u16, u8)>,
) {
  var input = copy sample.bytes
  for (position, choice) in edits {
    input.insert(Int(position) % input.size, damage[Int(choice) % damage.size])
    check_damaged(input)
  }
}
