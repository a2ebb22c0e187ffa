part of dependencies

spec fn comes_before(a: Group, b: Group) -> Bool { layout.comes_before(a.meaning(), b.meaning()) }

proof fn stable_sort_follows_layout(groups: [Group], unsorted: [Group]) {
  require groups.sorted(comes_before), keeps_ties(groups, unsorted, comes_before)

  spec meanings = unsorted.map(group => group.meaning())
  spec positions = layout.order(meanings, meanings.size)
  claim groups.map(group => group.meaning()) == positions.map(position => meanings[position])

  sorting.order_has_each_once(meanings, meanings.size)
  sorting.order_is_sorted_and_stable(meanings, meanings.size)
  expected = positions.map(position => unsorted[position])
  keeps_ties_by_indexes(expected, unsorted, positions, comes_before)
  stable_sorts_agree(groups, expected, unsorted, comes_before)
}
