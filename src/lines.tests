test "each kind of line" {
  expect classify(each("", " ", "\t ")) == :blank
  expect classify("# a: b ") == :comment("# a: b ")
  expect classify(" # a: b ") == :continuation(" # a: b ")
  expect classify("\tmore") == :continuation("\tmore")
  expect classify(" \u{c}") == :false_blank(" \u{c}", is_indented: true)
  expect classify("\u{b} ") == :false_blank("\u{b} ", is_indented: false)
  expect classify("Homepage:\t https://a.example ") == :field("Homepage", "https://a.example")
  expect classify("Depends:") == :field("Depends", "")
}

test "lines that aren't fields" {
  expect classify("Package foo") == :unreadable(:missing_colon)
  expect classify("-----BEGIN PGP SIGNED MESSAGE-----") == :unreadable(:signed_file)
  name = each("", "-Package", "Package ", "Two Words", "Größe")
  expect classify("{name}: x") == :unreadable(:bad_field_name(name))
}

test "a line that starts with a variable, or whose first colon is a URL's, should be indented" {
  expect classify(
    each(`${misc:Depends},`, `${more}`, `${`, "https://a.example", "See a://b", "://")
  ) == :unreadable(:lost_indentation)
  expect classify(`#${a:b} https://a.example`) == :comment(`#${a:b} https://a.example`)
}

test "any other line with a name and a colon is a field" {
  (name, value) =
    each(("Homepage", "https://a.example"), ("python3", "any,"), ("A", "/b"), ("$A", "b"))
  expect classify("{name}:{value}") == :field(name, value)
  expect classify("A: //b") == :field("A", "//b")
}

test "bad bytes are found on their own line" {
  expect check_encoding("A: é\r\n\r\nB: c") == []
  expect check_encoding(concat(["A: b\n ", [u8(0xe9)], "\n"]))
    == [Problem { line: 2, reason: :not_utf8 }]
  expect check_encoding(each("A: b\nC: d\re\n", "A: b\nC: d\r\r\n", "A: b\r\nC: d\r"))
    == [Problem { line: 2, reason: :stray_carriage_return }]
}
