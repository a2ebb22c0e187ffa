// Tokens that are written out are read back as the same tokens.
import ../format { read_tokens, spaces, token_size, word_ends }
import ../layout { gap, spaced }
import ./reading_lines { has_no_line_break, is_trimmed }

// Says whether this is exactly one word, or one piece of punctuation.
pub spec fn is_token(text: [u8]) -> Bool {
  text.size > 0
    and not spaces.has(text[0])
    and token_size(text) == text.size
    and has_no_line_break(text)
}

// Says whether these two bytes, side by side, could be parts of one token.
pub spec fn may_merge(left: u8, right: u8) -> Bool {
  not (word_ends.has(left) or word_ends.has(right))
    or (left is '<' | '>' and right is '<' | '>' | '=')
}

pub proof fn tokens_are_whole(text: [u8]) {
  require has_no_line_break(text)
  decreases text.size
  claim every token in read_tokens(text) { is_token(token) }

  if text.size > 0 {
    tokens_are_whole(text[1..])
    tokens_are_whole(text[token_size(text)..])
  }
}

pub proof fn tokens_in_two(left: [u8], right: [u8]) {
  require left.size == 0 or right.size == 0 or not may_merge(left[left.size - 1], right[0])
  decreases left.size
  claim read_tokens(left + right) == read_tokens(left) + read_tokens(right)

  if left.size > 0 {
    prove token_size(left + right) == token_size(left)
    tokens_in_two(left[1..], right)
    tokens_in_two(left[token_size(left)..], right)
  }
}

pub proof fn spaced_tokens_read_back(tokens: [[u8]]) {
  require tokens.size > 0, every token in tokens { is_token(token) }

  spec text = spaced(tokens)
  spec last = tokens[tokens.size - 1]
  claim read_tokens(text) == tokens
  claim text.size > 0 and text[text.size - 1] == last[last.size - 1]
  claim is_trimmed(text) and has_no_line_break(text)

  prove read_tokens(last) == [last] and is_trimmed(last)
  if tokens.size > 1 {
    earlier = tokens[..tokens.size - 1]
    between = gap(earlier[earlier.size - 1], last)
    spaced_tokens_read_back(earlier)
    tokens_in_two(spaced(earlier), between + last)
  }
}
