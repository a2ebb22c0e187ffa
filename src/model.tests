// Tries the tidier on generated files that are valid. The expected answers are worked out from what
// the files were made of, and never by calling the code.
import ./control { Style }

table Package    | named: Str                               | untidy: Str                              | tidy: Str                                | is_exact: Bool {
  plain          | "b"                                      | "b"                                      | "b"                                      | true
  longer         | "b-dev"                                  | "b-dev"                                  | "b-dev"                                  | true
  capital        | "Z"                                      | "Z"                                      | "Z"                                      | true
  wide           | "lib-with-a-name-that-fills-half-a-line" | "lib-with-a-name-that-fills-half-a-line" | "lib-with-a-name-that-fills-half-a-line" | true
  exact          | "c"                                      | `c(=${v})`                               | `c (= ${v})`                             | true
  qualified      | "b"                                      | "b:any"                                  | "b:any"                                  | true
  versioned      | "b"                                      | "b(>=1:2-3)"                             | "b (>= 1:2-3)"                           | false
  folded         | "a"                                      | "a:any\n (\n\t<< 2\n )"                  | "a:any (<< 2)"                           | false
  restricted     | "zlib"                                   | "zlib[y  x]< !q p>  <n>"                 | "zlib [y x] <!q p> <n>"                  | true
  other_variable | `${misc:Breaks}`                         | `${misc:Breaks}:any`                     | `${misc:Breaks}:any`                     | true
  variable       | `${misc:Depends}`                        | `${misc:Depends}`                        | `${misc:Depends}`                        | true
  quote          | `${S:build-depends-INDEP}`               | `${S:build-depends-INDEP}`               | `${S:build-depends-INDEP}`               | true
}

table Gap  | text: Str {
  tight    | ""
  spaces   | " \t "
  new_line | "\n "
}

data Choice { has_comment: Bool, before: Gap, package: Package, after: Gap }
data Entry { first: Choice, others: List<Choice>, has_spare_comma: Bool }

table ListName | text: Str             | has_alternatives: Bool | has_ranges: Bool {
  depends      | "Depends"             | true                   | true
  build        | "build-DEPENDS-indep" | true                   | true
  copied       | "XB-Recommends"       | true                   | true
  breaks       | "Breaks"              | false                  | true
  provides     | "Provides"            | false                  | false
}

data ListField {
  name: ListName,
  entries: List<Entry>,
  has_last_comma: Bool,
  has_comment_below: Bool,
}

// Turns what was generated into something that the field allows.
fn ListField.choices(self, entry: Entry) -> List<Choice> {
  choices = if @name.has_alternatives { [entry.first] + entry.others } else { [entry.first] }
  choices.map(choice => if @name.has_ranges or choice.package.is_exact {
    choice
  } else {
    Choice { ..choice, package: :exact }
  })
}

fn ListField.untidy(self) -> Text {
  var text = "{@name.text}:"
  for index, entry in @entries {
    if index > 0 {
      text.add(if entry.has_spare_comma { ", ," } else { "," })
    }

    for position, choice in @choices(entry) {
      if position > 0 { text.add("|") }
      if choice.has_comment { text.add("\n# {index}.{position}\n ") }

      // A new line straight after another would be a blank one, which ends the stanza.
      if not text.ends_with("\n ") { text.add(choice.before.text) }
      text.add("{choice.package.untidy}{choice.after.text}")
    }
  }

  // For the same reason, the field can't end with a line of only a space.
  if @has_last_comma or text.ends_with("\n ") { text.add(",") }
  text + if @has_comment_below { "\n# below\n" } else { "\n" }
}

// Only the spaces around the first line's value change.
fn ListField.as_written(self) -> Text {
  untidy = @untidy()
  (first, rest) = untidy.cut('\n')
  value = first.trim_prefix("{@name.text}:").trim()
  "{"{@name.text}: {value}".trim()}\n{rest else ""}"
}

data Row { is_variable: Bool, key: Text, text: Text, comments: Text }

fn ListField.tidy(self, start: Start, style: Style, is_quoted: Bool) -> Text {
  if @name == :copied or is_quoted { return @as_written() }

  var rows = List<Row>()
  for index, entry in @entries {
    choices = @choices(entry)
    var comments = ""
    for position, choice in choices {
      if choice.has_comment { comments.add("# {index}.{position}\n") }
    }

    text = choices.map(choice => choice.package.tidy).join(" | ")
    first = choices[0].package
    key = if @name.has_alternatives { text[..] } else { first.named }
    rows.push(Row {
      is_variable: first is :variable | :other_variable | :quote,
      key,
      text,
      comments,
    })
  }

  rows.sort_by(row => (row.is_variable, row.key[..]))
  one_line = "{@name.text}: {rows.map(row => row.text).join(", ")}"
  is_too_wide = one_line.size >= 80 and start.is_source
  list = if style == :tall and not start.is_binary {
    "{@name.text}:{rows.map(row => "\n{row.comments} {row.text},").join("")}"
  } else if is_too_wide or rows.any(row => row.comments != "") {
    "{@name.text}:\n{rows.map(row => "{row.comments} {row.text}").join(",\n")}"
  } else {
    one_line.trim()
  }

  list + if @has_comment_below { "\n# below\n" } else { "\n" }
}

table KeptName | text: Str     | may_continue: Bool {
  description  | "Description" | true
  files        | "Files"       | true
  uploaders    | "Uploaders"   | true
  own          | "X-Depends"   | true
  homepage     | "Homepage"    | false
  unknown      | "Other"       | false
}

table Value | untidy: Str      | tidy: Str {
  empty     | " \t"            | ""
  tight     | "d"              | " d"
  list_like | "\t z|y,  a: é " | " z|y,  a: é"
  quote     | `${S:DEPENDS}`   | ` ${S:DEPENDS}`
}

table KeptLine | text: Str {
  words        | " b, a |  c "
  empty        | " ."
  verbatim     | "    Depends: é"
  tabbed       | "\t# text"
  comment      | "# comment "
  quote        | ` See ${S:Breaks}, not ${s:Provides} or ${S:Provides.`
  dead_quote   | `# ${S:Provides}`
}

data KeptField { name: KeptName, value: Value, rest: List<KeptLine> }

fn KeptField.text(self, value: Str) -> Text {
  rest = @rest.filter(line => @name.may_continue or line is :comment | :dead_quote)
  "{@name.text}:{value}\n{rest.map(line => "{line.text}\n").join("")}"
}

type Field = list(ListField) | kept(KeptField)

fn Field.name(self) -> Str {
  match self {
    :list(list) => list.name.text
    :kept(kept) => kept.name.text
  }
}

fn Field.quotes(self, name: ListName) -> Bool {
  match self {
    :list(list) => name == :build
      and list.entries.any(entry => list.choices(entry).any(choice => choice.package == :quote))
    :kept(kept) => (name == :depends and kept.value == :quote)
      or (name == :breaks and kept.name.may_continue and kept.rest.has(:quote))
  }
}

table Separator | text: Str {
  empty         | "\n"
  several       | "\n\n\n"
  spaces        | " \t\n"
}

data Stanza { separator: Separator, has_comment: Bool, fields: List<Field> }

// A stanza can only have each field once.
fn Stanza.distinct_fields(self) -> List<Field> {
  var names = Set<Text>()
  @fields.filter(field => names.add(field.name()))
}

// The fields that a file starts with say what kind it is.
table Start   | text: Str                  | is_source: Bool | is_binary: Bool {
  source      | "Source: s\n"              | true            | false
  commented   | "# top\n\nSOURCE: s\n"     | true            | false
  binary      | "Package: p\n"             | false           | true
  built_from  | "Source: s\nPackage: p\n"  | false           | true
  dsc         | "Format: 1.0\nSource: s\n" | false           | false
  late_source | "Origin: o\n\nSource: s\n" | false           | false
}

data File {
  start: Start,
  continues_start: Bool,  // The first of the stanzas has no separator above it.
  stanzas: List<Stanza>,
  has_bom: Bool,
  has_crlf: Bool,
  has_last_line_feed: Bool,
}

test "a valid file is tidied as the model says, and only once" (file: File) {
  style = each(Style.all)
  var input: Text = file.start.text, expected: Text = file.start.text
  all_fields = file.stanzas.flat_map(stanza => stanza.distinct_fields())
  for index, stanza in file.stanzas {
    is_joined = index == 0 and file.continues_start
    is_first = is_joined and file.start != :late_source
    if not is_joined {
      input.add(stanza.separator.text)
      if stanza.has_comment or not stanza.fields.is_empty() { expected.add("\n") }
    }

    if stanza.has_comment {
      input.add("# above\n")
      expected.add("# above\n")
    }

    for field in stanza.distinct_fields() {
      (untidy, tidy) = match field {
        :list(list) => {
          is_quoted = is_first and all_fields.any(other => other.quotes(list.name))
          (list.untidy(), list.tidy(file.start, style, is_quoted))
        }
        :kept(kept) => (kept.text(kept.value.untidy), kept.text(kept.value.tidy))
      }

      input.add(untidy)
      expected.add(tidy)
    }
  }

  if not file.has_last_line_feed { _ = input.pop() }
  if file.has_crlf { input = input.replace("\n", "\r\n") }
  if file.has_bom { input = "\u{feff}{input}" }

  expect control.tidy(input, style) == expected
  expect control.tidy(expected, style) == expected
}

// The copy's lines, comments aside. The list isn't in the first stanza, so it can't quote itself.
fn tall_lines(list: ListField) -> List<Text> {
  tidied = control.tidy("Source: s\n\n{list.untidy()}Section: x\n", :tall)
  tidied.lines().filter(line => not line.starts_with("#")).map(line => "{line}")
}

test "adding a group to a tall list adds one line, and changes no other" (
  list: ListField,
  added: Entry,
) {
  tidied_list = ListField { ..list, name: if list.name == :copied { :depends } else { list.name } }
  before = tall_lines(tidied_list)
  for at in 0..=list.entries.size {
    entries = list.entries[..at] + [added] + list.entries[at..]
    after = tall_lines(ListField { ..tidied_list, entries })
    expect after.size == before.size + 1

    var same = 0
    while same < before.size and after[same] == before[same] { same += 1 }
    expect after[same + 1..] == before[same..]
  }
}
