part of relations

proof fn spaced_in_two(left: [[u8]], right: [[u8]]) {
  require left.size > 0, right.size > 0
  claim layout.spaced(left + right)
    == layout.spaced(left) + layout.gap(left[left.size - 1], right[0]) + layout.spaced(right)

  if right.size > 1 { spaced_in_two(left, right[..right.size - 1]) }
}

proof fn spaced_words(names: [Str]) {
  require are_words(names)
  claim layout.spaced(names.map(name => name.bytes)) == names.join(" ")

  if names.size > 1 { spaced_words(names[..names.size - 1]) }
}

proof fn spaced_brackets(before: [[u8]], open: [u8], names: [Str], close: [u8]) {
  require before.size > 0 and before[before.size - 1] is not "(" | "[" | "<"
  require open is "[" | "<", close is "]" | ">", names.size > 0, are_words(names)
  claim layout.spaced(before + bracketed(open, names, close))
    == layout.spaced(before) + " " + open + names.join(" ") + close

  inside = names.map(name => name.bytes)
  spaced_words(names)
  spaced_in_two(before + [open], inside)
}

proof fn spaced_limit(package: [u8], limit: VersionLimit) {
  require layout.is_word(package), layout.is_word(limit.version)
  claim layout.spaced([package] + limit.spelling())
    == package + " (" + limit.operator.symbol + " " + limit.version + ")"
}

proof fn ends_of_relation(relation: Relation) {
  require relation.is_well_formed()

  spec spelled = relation.spelling()
  claim spelled.size > 0 and spelled[spelled.size - 1] is not "(" | "[" | "<"
}

pub proof fn spaced_alternatives(alternatives: [Relation], parts: [Text]) {
  require parts.size == alternatives.size
  require every i, relation in alternatives {
    relation.is_well_formed() and parts[i] == layout.spaced(relation.spelling())
  }

  claim parts.join(" | ") == layout.spaced(spelling(alternatives))

  if alternatives.size > 1 {
    earlier = alternatives[..alternatives.size - 1]
    last = alternatives[alternatives.size - 1]
    spaced_alternatives(earlier, parts[..parts.size - 1])
    ends_of_relation(earlier[earlier.size - 1])
    spaced_in_two(spelling(earlier) + ["|".bytes], last.spelling())
  }
}
