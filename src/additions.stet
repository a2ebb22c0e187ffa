// What it means to add a group to a file, or a line to its copy, written for the promise
// added_group_adds_one_line. Like format.stet, it isn't built.
import ./format { Field, Line, Stanza, read_list }

pub spec fn uncommented(lines: [Line]) -> [Line] { lines.filter(line => line is not :comment(_)) }

// Says whether leaving out one item makes the lists equal.
pub spec fn has_one_more<T: Exact>(more: [T], fewer: [T]) -> Bool {
  any at in 0..more.size { more[..at] + more[at + 1..] == fewer }
}

pub spec fn gains_a_line(after: [Line], before: [Line]) -> Bool {
  has_one_more(uncommented(after), uncommented(before))
}

// The new group may be anywhere, and the list's comments may differ in any way.
pub spec fn gains_a_group(after: Field, before: Field) -> Bool {
  after.name == before.name
    and format.list_kind(before.name) is not none
    and has_one_more(
      read_list(after).groups.map(group => group.tokens),
      read_list(before).groups.map(group => group.tokens),
    )
}

// Says whether the files differ only in field j of stanza i.
pub spec fn differ_only_at(after: [Stanza], before: [Stanza], i: Int, j: Int) -> Bool {
  after.size == before.size
    and 0 <= i < before.size
    and (every k in 0..before.size { k == i or after[k] == before[k] })
    and after[i].comments == before[i].comments
    and after[i].fields.size == before[i].fields.size
    and 0 <= j < before[i].fields.size
    and every k in 0..before[i].fields.size { k == j or after[i].fields[k] == before[i].fields[k] }
}

// This is false if a list is quoted in one of the files, and not in the other.
pub spec fn same_lists_are_tidied(after: [Stanza], before: [Stanza]) -> Bool {
  every i, stanza in before {
    every field in stanza.fields {
      format.is_tidied_list(after, i, field.name) == format.is_tidied_list(before, i, field.name)
    }
  }
}
