// A dependency list that's written out is read back as the same list.
import ../dependencies { Folding }
import ../format { DependencyList, Field, Group, Line, ListSoFar, read_list, read_tokens }
import ../layout { comment_lines, folded, list_field, on_one_line, spaced }
import ./reading_lines { has_no_line_break, is_trimmed }
import ./reading_stanzas { are_writable_comments, are_writable_extras, is_writable_field }
import ./reading_tokens { is_token, spaced_tokens_read_back, tokens_are_whole, tokens_in_two }

spec fn has_writable_parts(group: Group) -> Bool {
  are_writable_comments(group.comments)
    and every token in group.tokens { is_token(token) and token != "," }
}

spec fn are_writable_groups(groups: [Group]) -> Bool {
  every group in groups { group.tokens.size > 0 and has_writable_parts(group) }
}

pub spec fn is_writable_list(list: DependencyList) -> Bool {
  are_writable_groups(list.groups) and are_writable_comments(list.comments_below)
}

spec fn is_writable_so_far(list: ListSoFar) -> Bool {
  are_writable_groups(list.finished)
    and has_writable_parts(list.current)
    and are_writable_comments(list.comments)
}

proof fn tokens_keep_it_writable(list: ListSoFar, tokens: [[u8]]) {
  require is_writable_so_far(list), every token in tokens { is_token(token) }
  claim is_writable_so_far(list.with_tokens(tokens))

  if tokens.size > 0 { tokens_keep_it_writable(list, tokens[..tokens.size - 1]) }
}

proof fn lines_keep_it_writable(list: ListSoFar, lines: [Line]) {
  require is_writable_so_far(list), are_writable_extras(lines)
  claim is_writable_so_far(list.with_lines(lines))

  if lines.last() is some(last) {
    lines_keep_it_writable(list, lines[..lines.size - 1])
    if last is :continuation(text) {
      tokens_are_whole(text)
      tokens_keep_it_writable(list.with_lines(lines[..lines.size - 1]), read_tokens(text))
    }
  }
}

pub proof fn list_is_writable(field: Field) {
  require is_writable_field(field)
  claim is_writable_list(read_list(field))

  tokens_are_whole(field.value)
  tokens_keep_it_writable(ListSoFar {}, read_tokens(field.value))
  lines_keep_it_writable(ListSoFar {}.with_tokens(read_tokens(field.value)), field.rest)
}

proof fn group_reads_back(list: ListSoFar, before: [[u8]], tokens: [[u8]]) {
  spec start = list.with_tokens(before)

  require start.current == Group {}, tokens.size > 0, every token in tokens { token != "," }

  claim list.with_tokens(before + tokens)
    == ListSoFar { finished: start.finished, current: Group { comments: start.comments, tokens } }

  if tokens.size > 1 { group_reads_back(list, before, tokens[..tokens.size - 1]) }
}

proof fn list_comments_read_back(list: ListSoFar, above: [Line], comments: [[u8]]) {
  spec start = list.with_lines(above)
  claim list.with_lines(above + comment_lines(comments))
    == ListSoFar { ..start, comments: start.comments + comments }

  if comments.size > 0 {
    list_comments_read_back(list, above, comments[..comments.size - 1])
  }
}

proof fn one_line_reads_back(groups: [Group]) {
  require are_writable_groups(groups), every group in groups { group.comments.size == 0 }

  spec text = on_one_line(groups)
  claim ListSoFar {}.with_tokens(read_tokens(text)).with_token(",")
    == ListSoFar { finished: groups }
  claim (text.size > 0) == (groups.size > 0) and is_trimmed(text) and has_no_line_break(text)

  if groups.last() is some(last) {
    earlier = groups[..groups.size - 1]
    spaced_tokens_read_back(last.tokens)
    if earlier.size == 0 {
      group_reads_back(ListSoFar {}, [], last.tokens)
    } else {
      one_line_reads_back(earlier)
      ending = ", " + spaced(last.tokens)
      prove text == on_one_line(earlier) + ending
      tokens_in_two(on_one_line(earlier), ending)
      before = read_tokens(on_one_line(earlier)) + [",".bytes]
      group_reads_back(ListSoFar {}, before, last.tokens)
    }
  }
}

proof fn folded_lines_read_back(groups: [Group], count: Int, has_last_comma: Bool) {
  require are_writable_groups(groups), 0 <= count <= groups.size
  decreases count

  spec list = ListSoFar {}.with_lines(folded(groups, count, has_last_comma))
  spec has_comma = has_last_comma or count < groups.size
  claim (if has_comma { list } else { list.with_token(",") })
    == ListSoFar { finished: groups[..count] }
  claim are_writable_extras(folded(groups, count, has_last_comma))

  if count > 0 {
    group = groups[count - 1]
    comma = if has_comma { "," } else { "" }
    above = folded(groups, count - 1, has_last_comma) + comment_lines(group.comments)
    folded_lines_read_back(groups, count - 1, has_last_comma)
    list_comments_read_back(ListSoFar {}, folded(groups, count - 1, has_last_comma), group.comments)
    spaced_tokens_read_back(group.tokens)
    tokens_in_two(spaced(group.tokens), comma)
    text = " " + spaced(group.tokens) + comma
    prove not format.spaces.has(text[1])
    prove read_tokens(text) == group.tokens + if has_comma { [",".bytes] } else { [] }
    prove list == ListSoFar {}.with_lines(above).with_tokens(read_tokens(text))
    group_reads_back(ListSoFar {}.with_lines(above), [], group.tokens)
  }
}

pub proof fn list_reads_back(name: [u8], list: DependencyList, folding: Folding) {
  require format.is_field_name(name), is_writable_list(list)

  spec field = list_field(name, list, folding)
  claim read_list(field) == list and is_writable_field(field)

  folded_lines_read_back(list.groups, list.groups.size, folding == :tall)
  list_comments_read_back(
    ListSoFar {},
    folded(list.groups, list.groups.size, folding == :tall),
    list.comments_below,
  )
  if every group in list.groups { group.comments.size == 0 } {
    one_line_reads_back(list.groups)
    list_comments_read_back(
      ListSoFar {}.with_tokens(read_tokens(on_one_line(list.groups))),
      [],
      list.comments_below,
    )
  }
}
