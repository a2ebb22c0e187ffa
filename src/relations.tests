import ./tokens

fn respaced(text: Str) -> Text {
  parse_alternatives(tokens.split(text, 1), :choices).map(relation => relation.text()).join(" | ")
}

// Each line of the text has its own number.
fn complaint(text: Str) -> Text {
  var entry = List<Token>()
  for index, line in text.lines() { entry.append(tokens.split(line, index + 1)) }
  _ = parse_alternatives(entry, :choices) catch problem {
    return "{problem.line}: {problem.reason.message()}"
  }

  "none"
}

test "spacing is evened out, and nothing is reordered" {
  expect respaced("z|a") == "z | a"
  expect respaced("z:any(>=1:2-3)[!y !x]<q !p>\t<a>|b") == "z:any (>= 1:2-3) [!y !x] <q !p> <a> | b"
  expect respaced("  a  (  =\t1 )  [ y  x ]  < p >") == "a (= 1) [y x] <p>"
  operator = each("<<", "<=", "=", ">=", ">>")
  expect respaced("a({operator}1)") == "a ({operator} 1)"
}

test "a mistake is reported on the line that has it" {
  expect complaint("a\nb") == "2: expected ',' or '|', but found 'b'"
  expect complaint("a\n|") == "2: expected a package name, but the dependency ends here"
  expect complaint("a ||\nb") == "1: expected a package name, but found '|'"
  expect complaint("a_b") == "1: expected a package name, but found 'a_b'"
  expect complaint("a (>=\n\nv1)") == "3: expected a version, but found 'v1'"
  expect complaint("a (>= 1") == "1: expected ')', but the dependency ends here"
  expect complaint("a (>= 1 2)") == "1: expected ')', but found '2'"
  expect complaint("a []") == "1: expected an architecture, but found ']'"
  expect complaint("a [x") == "1: expected an architecture or ']', but the dependency ends here"
  expect complaint("a <>") == "1: expected a build profile, but found '>'"
  expect complaint("a <p | b") == "1: expected a build profile or '>', but found '|'"
  expect complaint("a <p\n><q>")
    == "2: dpkg needs a space between two lists of build profiles, as in <a> <b>"
  expect complaint("a [x] (= 1)") == "1: expected ',' or '|', but found '('"
}

// The old < meant <=, though most who write it mean <<, so guessing could change the meaning.
test "only Policy's five operators are accepted" {
  expect complaint("a (< 1)") == "1: expected one of << <= = >= >>, but found '<'"
  expect complaint("a (> = 1)") == "1: expected one of << <= = >= >>, but found '>'"
  expect complaint("a (1)") == "1: expected one of << <= = >= >>, but found '1'"
  expect complaint("a (== 1)") == "1: expected a version, but found '='"
}

test "architectures are all negated, or none are" {
  expect complaint(each("a [x !y]", "a [!x y]"))
    == "1: either every architecture in the brackets has a '!', or none may"
  expect complaint(`a [!x ${more}]`) == "none"
}
