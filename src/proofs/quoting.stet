// Tidying a list neither adds a quote to it nor drops one, since a quote lies within one token.
import ../format {
  Field, Group, Line, ListSoFar, has_quote, could_name_a_list, read_list, read_tokens,
}

spec fn tokens_quote(tokens: [[u8]], name: [u8]) -> Bool {
  any token in tokens { has_quote(token, name) }
}

spec fn groups_quote(groups: [Group], name: [u8]) -> Bool {
  any group in groups { tokens_quote(group.tokens, name) }
}

spec fn quotes_so_far(list: ListSoFar, name: [u8]) -> Bool {
  groups_quote(list.finished, name) or tokens_quote(list.current.tokens, name)
}

// No quote crosses a cut that has a space or punctuation beside it.
proof fn quote_in_two(text: [u8], cut: Int, name: [u8]) {
  require could_name_a_list(name), 0 < cut <= text.size
  require cut == text.size or format.word_ends.has(text[cut - 1]) or format.word_ends.has(text[cut])
  claim has_quote(text, name) == (has_quote(text[..cut], name) or has_quote(text[cut..], name))
}

proof fn quote_is_in_a_token(text: [u8], name: [u8]) {
  require could_name_a_list(name)
  decreases text.size
  claim has_quote(text, name) == tokens_quote(read_tokens(text), name)

  if text.size > 0 {
    cut = if format.spaces.has(text[0]) { 1 } else { format.token_size(text) }
    quote_in_two(text, cut, name)
    quote_is_in_a_token(text[cut..], name)
  }
}

proof fn tokens_are_kept(list: ListSoFar, tokens: [[u8]], name: [u8]) {
  claim quotes_so_far(list.with_tokens(tokens), name)
    == (quotes_so_far(list, name) or tokens_quote(tokens, name))

  if tokens.last() is some(last) { tokens_are_kept(list, tokens[..tokens.size - 1], name) }
}

proof fn lines_are_kept(list: ListSoFar, lines: [Line], name: [u8]) {
  require could_name_a_list(name)
  claim quotes_so_far(list.with_lines(lines), name)
    == (quotes_so_far(list, name)
      or any line in lines { line is :continuation(text) and has_quote(text, name) })

  if lines.last() is some(last) {
    lines_are_kept(list, lines[..lines.size - 1], name)
    if last is :continuation(text) {
      quote_is_in_a_token(text, name)
      tokens_are_kept(list.with_lines(lines[..lines.size - 1]), read_tokens(text), name)
    }
  }
}

proof fn quote_is_in_a_group(field: Field, name: [u8]) {
  require could_name_a_list(name)
  claim field.quotes(name) == groups_quote(read_list(field).groups, name)

  start = ListSoFar {}.with_tokens(read_tokens(field.value))
  quote_is_in_a_token(field.value, name)
  tokens_are_kept(ListSoFar {}, read_tokens(field.value), name)
  lines_are_kept(start, field.rest, name)
}

pub proof fn same_groups_same_quotes(a: Field, b: Field, name: [u8]) {
  require could_name_a_list(name), is_permutation(read_list(a).groups, read_list(b).groups)
  claim a.quotes(name) == b.quotes(name)

  quote_is_in_a_group(a, name)
  quote_is_in_a_group(b, name)  // So both fields quote just what their groups do.
}
