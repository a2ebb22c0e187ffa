// How a tidied copy is laid out, written for the claims. Like format.stet, it isn't built.
import ./control { Style }
import ./dependencies { Folding }
import ./fields { ListKind }
import ./format { DependencyList, Field, Group, Line, Stanza }

// ## Groups

pub spec fn is_word(token: [u8]) -> Bool { token.size > 0 and not format.word_ends.has(token[0]) }

// There's one space between two tokens, except just inside a bracket.
pub spec fn gap(left: [u8], right: [u8]) -> [u8] {
  is_tight = left == "("
    or (left is "[" | "<" and is_word(right))
    or (is_word(left) and right is ")" | "]" | ">")
  if is_tight { "" } else { " " }
}

pub spec fn spaced(tokens: [[u8]]) -> [u8] {
  last = tokens.last() else return ""
  if tokens.size == 1 { return last }
  spaced(tokens[..tokens.size - 1]) + gap(tokens[tokens.size - 2], last) + last
}

// ## Lists

// Groups are sorted by their bytes, with substitution variables last. In a list that allows no
// alternatives, only the package's name counts.
pub spec fn sort_key(group: Group, kind: ListKind) -> (Bool, [u8]) {
  text = if kind == :choices { spaced(group.tokens) } else { group.package_name() }
  (text.starts_with("$\{"), text)
}

pub spec fn comes_before(a: Group, b: Group, kind: ListKind) -> Bool {
  sort_key(a, kind) < sort_key(b, kind)
}

pub spec fn is_sorted(groups: [Group], kind: ListKind) -> Bool {
  groups.sorted((a, b) => comes_before(a, b, kind))
}

// The positions of the first `count` groups, in the order that they're written in. This is an
// insertion sort, so groups that tie keep their order.
pub spec fn order(groups: [Group], count: Int, kind: ListKind) -> [Int] {
  require 0 <= count <= groups.size
  decreases count
  claim result.size == count and every position in result { 0 <= position < count }

  if count == 0 { return [] }
  earlier = order(groups, count - 1, kind)
  at = earlier.find_where(position => comes_before(groups[count - 1], groups[position], kind))
    else count - 1
  earlier[..at] + [count - 1] + earlier[at..]
}

pub spec fn sorted(list: DependencyList, kind: ListKind) -> DependencyList {
  groups = order(list.groups, list.groups.size, kind).map(position => list.groups[position])
  DependencyList { ..list, groups }
}

pub spec fn comment_lines(comments: [[u8]]) -> [Line] { comments.map(text => Line.comment(text)) }

pub spec fn on_one_line(groups: [Group]) -> [u8] {
  groups.map(group => spaced(group.tokens)).join(", ")
}

// The lines for the first `count` groups of a folded list.
pub spec fn folded(groups: [Group], count: Int, has_last_comma: Bool) -> [Line] {
  require 0 <= count <= groups.size
  decreases count

  if count == 0 { return [] }
  group = groups[count - 1]
  text = " " + spaced(group.tokens) + if has_last_comma or count < groups.size { "," } else { "" }
  folded(groups, count - 1, has_last_comma)
    + comment_lines(group.comments)
    + [Line.continuation(text)]
}

pub spec fn list_field(name: [u8], list: DependencyList, folding: Folding) -> Field {
  is_too_wide = line_text(:field(name, on_one_line(list.groups))).size > 79
  below = comment_lines(list.comments_below)
  has_comments = any group in list.groups { group.comments.size > 0 }
  if folding == :tall or (folding == :if_too_wide and is_too_wide) or has_comments {
    Field { name, value: "", rest: folded(list.groups, list.groups.size, folding == :tall) + below }
  } else {
    Field { name, value: on_one_line(list.groups), rest: below }
  }
}

pub spec fn tidied_list(field: Field, folding: Folding) -> Field {
  kind = format.list_kind(field.name) else return field
  list_field(field.name, sorted(format.read_list(field), kind), folding)
}

// ## Files

pub spec fn is_source_control(stanzas: [Stanza]) -> Bool {
  format.first_stanza_has(stanzas, "source")
    and not format.first_stanza_has(stanzas, "package")
    and not format.first_stanza_has(stanzas, "format")
}

// Says whether this could be the control file that dpkg-deb builds a package from.
pub spec fn is_binary_control(stanzas: [Stanza]) -> Bool {
  format.first_stanza_has(stanzas, "package")
}

pub spec fn folding_of(stanzas: [Stanza], style: Style) -> Folding {
  match style {
    :compact => if is_source_control(stanzas) { :if_too_wide } else { :one_line }
    :tall => if is_binary_control(stanzas) { :one_line } else { :tall }
  }
}

pub spec fn tidied_stanza(stanzas: [Stanza], i: Int, folding: Folding) -> Stanza {
  require 0 <= i < stanzas.size

  fields = stanzas[i].fields.map(field => {
    if format.is_tidied_list(stanzas, i, field.name) { tidied_list(field, folding) } else { field }
  })

  Stanza { ..stanzas[i], fields }
}

pub spec fn tidied_stanzas(stanzas: [Stanza], style: Style) -> [Stanza] {
  range_list(0, stanzas.size).map(i => tidied_stanza(stanzas, i, folding_of(stanzas, style)))
}

pub spec fn line_text(line: Line) -> [u8] {
  match line {
    :field(name, value) => if value.size == 0 { name + ":" } else { name + ": " + value }
    :comment(text) | :continuation(text) => text
    :blank | :unreadable => ""
  }
}

pub spec fn field_lines(field: Field) -> [Line] {
  [Line.field(field.name, field.value)] + field.rest
}

pub spec fn stanza_lines(stanza: Stanza) -> [Line] {
  comment_lines(stanza.comments) + stanza.fields.flat_map(field_lines)
}

pub spec fn file_lines(stanzas: [Stanza]) -> [Line] {
  last = stanzas.last() else return []
  if stanzas.size == 1 { return stanza_lines(last) }
  file_lines(stanzas[..stanzas.size - 1]) + [Line.blank] + stanza_lines(last)
}

pub spec fn written(lines: [Line]) -> [u8] { lines.flat_map(line => line_text(line) + "\n") }

pub spec fn tidied(text: [u8], style: Style) -> [u8] {
  written(file_lines(tidied_stanzas(format.read(text), style)))
}
