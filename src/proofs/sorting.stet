// What layout.order does to a list.
import ../format { DependencyList, Group }
import ../layout { comes_before, order }

pub proof fn order_has_each_once(groups: [Group], count: Int) {
  require 0 <= count <= groups.size
  claim every position in 0..count { order(groups, count).count_of(position) == 1 }

  if count > 0 { order_has_each_once(groups, count - 1) }
}

pub proof fn order_is_sorted_and_stable(groups: [Group], count: Int) {
  require 0 <= count <= groups.size

  spec positions = order(groups, count)
  claim every j in 0..count {
    every i in 0..j {
      comes_before(groups[positions[i]], groups[positions[j]])
        or (positions[i] < positions[j]
          and not comes_before(groups[positions[j]], groups[positions[i]]))
    }
  }

  if count > 0 { order_is_sorted_and_stable(groups, count - 1) }
}

pub proof fn sorting_only_reorders(list: DependencyList) {
  claim is_permutation(layout.sorted(list).groups, list.groups)
  claim layout.sorted(list).groups.sorted(comes_before)

  positions = order(list.groups, list.groups.size)
  order_has_each_once(list.groups, list.groups.size)
  order_is_sorted_and_stable(list.groups, list.groups.size)
  keeps_ties_by_indexes(layout.sorted(list).groups, list.groups, positions, comes_before)
}
