// What layout.order does to a list.
import ../fields { ListKind }
import ../format { DependencyList, Group, entries_for }
import ../layout { comes_before, order }

pub proof fn order_has_each_once(groups: [Group], count: Int, kind: ListKind) {
  require 0 <= count <= groups.size
  claim every position in 0..count { order(groups, count, kind).count_of(position) == 1 }

  if count > 0 { order_has_each_once(groups, count - 1, kind) }
}

pub proof fn order_is_sorted_and_stable(groups: [Group], count: Int, kind: ListKind) {
  require 0 <= count <= groups.size

  spec positions = order(groups, count, kind)
  claim every j in 0..count {
    every i in 0..j {
      comes_before(groups[positions[i]], groups[positions[j]], kind)
        or (positions[i] < positions[j]
          and not comes_before(groups[positions[j]], groups[positions[i]], kind))
    }
  }

  if count > 0 { order_is_sorted_and_stable(groups, count - 1, kind) }
}

pub proof fn sorting_only_reorders(list: DependencyList, kind: ListKind) {
  claim is_permutation(layout.sorted(list, kind).groups, list.groups)
  claim layout.is_sorted(layout.sorted(list, kind).groups, kind)

  positions = order(list.groups, list.groups.size, kind)
  order_has_each_once(list.groups, list.groups.size, kind)
  order_is_sorted_and_stable(list.groups, list.groups.size, kind)
  keeps_ties_by_indexes(
    layout.sorted(list, kind).groups,
    list.groups,
    positions,
    (a, b) => comes_before(a, b, kind),
  )
}

// The first `count` groups, in the order that they're written in.
pub spec fn in_order(groups: [Group], count: Int, kind: ListKind) -> [Group] {
  require 0 <= count <= groups.size

  order(groups, count, kind).map(position => groups[position])
}

// Where a group goes among those that are in order already.
pub spec fn place(groups: [Group], new: Group, kind: ListKind) -> Int {
  groups.find_where(group => comes_before(new, group, kind)) else groups.size
}

pub spec fn inserted(groups: [Group], new: Group, kind: ListKind) -> [Group] {
  groups[..place(groups, new, kind)] + [new] + groups[place(groups, new, kind)..]
}

pub proof fn last_is_inserted(groups: [Group], count: Int, kind: ListKind) {
  require 0 < count <= groups.size

  spec earlier = in_order(groups, count - 1, kind)
  claim in_order(groups, count, kind) == inserted(earlier, groups[count - 1], kind)
  claim layout.is_sorted(earlier, kind)

  order_is_sorted_and_stable(groups, count - 1, kind)
}

proof fn goes_after_its_package(groups: [Group], new: Group, kind: ListKind, package: [u8]) {
  require layout.is_sorted(groups, kind), kind != :choices
  claim entries_for(package, inserted(groups, new, kind)) == entries_for(package, groups + [new])

  at = place(groups, new, kind)
  prove entries_for(package, groups)
    == entries_for(package, groups[..at]) + entries_for(package, groups[at..])
  if new.package_name() == package {
    prove every group in groups[at..] { comes_before(new, group, kind) }
    prove entries_for(package, groups[at..]) == []
  }
}

pub proof fn one_package_stays_in_order(
  groups: [Group],
  count: Int,
  kind: ListKind,
  package: [u8],
) {
  require 0 <= count <= groups.size, kind != :choices
  claim entries_for(package, in_order(groups, count, kind)) == entries_for(package, groups[..count])

  if count > 0 {
    one_package_stays_in_order(groups, count - 1, kind, package)
    last_is_inserted(groups, count, kind)
    goes_after_its_package(in_order(groups, count - 1, kind), groups[count - 1], kind, package)
  }
}
