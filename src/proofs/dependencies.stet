part of dependencies

spec fn comes_before(a: Group, b: Group, kind: ListKind) -> Bool {
  layout.comes_before(a.meaning(), b.meaning(), kind)
}

proof fn stable_sort_follows_layout(groups: [Group], unsorted: [Group], kind: ListKind) {
  require groups.sorted((a, b) => comes_before(a, b, kind))
  require keeps_ties(groups, unsorted, (a, b) => comes_before(a, b, kind))

  spec meanings = unsorted.map(group => group.meaning())
  spec positions = layout.order(meanings, meanings.size, kind)
  claim groups.map(group => group.meaning()) == positions.map(position => meanings[position])

  sorting.order_has_each_once(meanings, meanings.size, kind)
  sorting.order_is_sorted_and_stable(meanings, meanings.size, kind)
  expected = positions.map(position => unsorted[position])
  keeps_ties_by_indexes(expected, unsorted, positions, (a, b) => comes_before(a, b, kind))
  stable_sorts_agree(groups, expected, unsorted, (a, b) => comes_before(a, b, kind))
}
