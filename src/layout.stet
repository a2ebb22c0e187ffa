// How a tidied copy is laid out, written for the claims. Like format.stet, it isn't built.
import ./format

// ## Groups

pub spec fn is_word(token: [u8]) -> Bool { token.size > 0 and not format.word_ends.has(token[0]) }

// There's one space between two tokens, except just inside a bracket.
pub spec fn gap(left: [u8], right: [u8]) -> [u8] {
  is_tight = left == "("
    or (left is "[" | "<" and is_word(right))
    or (is_word(left) and right is ")" | "]" | ">")
  if is_tight { "" } else { " " }
}

pub spec fn spaced(tokens: [[u8]]) -> [u8] {
  last = tokens.last() else return ""
  if tokens.size == 1 { return last }
  spaced(tokens[..tokens.size - 1]) + gap(tokens[tokens.size - 2], last) + last
}

// ## Lists

// Groups are sorted by their bytes, with substitution variables last.
pub spec fn sort_key(group: format.Group) -> (Bool, [u8]) {
  text = spaced(group.tokens)
  (text.starts_with("$\{"), text)
}

pub spec fn comes_before(a: format.Group, b: format.Group) -> Bool { sort_key(a) < sort_key(b) }

// The positions of the first `count` groups, in the order that they're written in. This is an
// insertion sort, so groups that tie keep their order.
pub spec fn order(groups: [format.Group], count: Int) -> [Int] {
  require 0 <= count <= groups.size
  decreases count
  claim result.size == count and every position in result { 0 <= position < count }

  if count == 0 { return [] }
  earlier = order(groups, count - 1)
  at = earlier.find_where(position => comes_before(groups[count - 1], groups[position]))
    else count - 1
  earlier[..at] + [count - 1] + earlier[at..]
}

pub spec fn sorted(list: format.DependencyList) -> format.DependencyList {
  groups = order(list.groups, list.groups.size).map(position => list.groups[position])
  format.DependencyList { ..list, groups }
}
