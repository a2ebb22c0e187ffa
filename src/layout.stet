// How a tidied copy is laid out, written for the claims. Like format.stet, it isn't built.
import ./format

// ## Groups

pub spec fn is_word(token: [u8]) -> Bool { token.size > 0 and not format.word_ends.has(token[0]) }

// There's one space between two tokens, except just inside a bracket.
pub spec fn gap(left: [u8], right: [u8]) -> [u8] {
  is_tight = left == "("
    or (left is "[" | "<" and is_word(right))
    or (is_word(left) and right is ")" | "]" | ">")
  if is_tight { "" } else { " " }
}

pub spec fn spaced(tokens: [[u8]]) -> [u8] {
  last = tokens.last() else return ""
  if tokens.size == 1 { return last }
  spaced(tokens[..tokens.size - 1]) + gap(tokens[tokens.size - 2], last) + last
}
