// Cuts the text of a dependency list into words and punctuation.
import scan
import ./format
import ./lines { horizontal_space }

pub data Token { text: Str, line: Int }

const word_ends = ascii_set(" \t,|()[]<>=")

pub spec fn spellings(tokens: [Token]) -> [[u8]] { tokens.map(token => token.text.bytes) }

pub fn split(text: Str, line: Int) -> List<Token> {
  claim spellings(result) == format.read_tokens(text)

  var tokens = List<Token>(), scanner = scan.new(text)
  loop {
    invariant scanner.text == text and scanner.rest.bytes == text.bytes[scanner.offset()..]
    invariant spellings(tokens) + format.read_tokens(scanner.rest) == format.read_tokens(text)

    spec rest = scanner.rest.bytes
    scanner.skip_while(horizontal_space)
    prove every i in 0..=rest.size - scanner.rest.size {
      format.read_tokens(rest[i..]) == format.read_tokens(rest)
    }

    if scanner.is_at_end() { return tokens }

    start = scanner.offset()
    is_word = not scanner.eat_until_one_of(word_ends).is_empty()

    // dpkg doesn't take "><" for two brackets, so it's one token, which no rule accepts.
    is_pair = not is_word
      and (scanner.eat("<<")
        or scanner.eat("<=")
        or scanner.eat(">=")
        or scanner.eat(">>")
        or scanner.eat("><"))
    if not is_word and not is_pair { _ = scanner.next() }
    tokens.push(Token { text: scanner.text_since(start), line })
  }
}

fn texts(text: Str) -> Text { split(text, 1).map(token => token.text).join(" ") }

expect texts("a:any(>=1:2~)[!x\ty]<p> <q><r>|é,")
  == "a:any ( >= 1:2~ ) [ !x y ] < p > < q >< r > | é ,"

expect texts(" (=>1) (<<<2)") == "( = > 1 ) ( << < 2 )"
expect texts(" \t") == ""
