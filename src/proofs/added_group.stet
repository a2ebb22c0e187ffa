// A tall list that gains a group gains one line, and so does its file.
import ../format { DependencyList, Field, Group, Line, Stanza, read_list }
import ../layout { comment_lines, field_lines, file_lines, stanza_lines }
import ../promises { differ_only_at, gains_a_group, gains_a_line, has_one_more, uncommented }
import ./sorting

// A group's sort key is all that its line depends on.
type SortKey = (Bool, List<u8>)

spec fn line_of(key: SortKey) -> Line { :continuation(" " + key.1 + ",") }
spec fn keys(groups: [Group]) -> [SortKey] { groups.map(group => layout.sort_key(group)) }
spec fn is_less(a: SortKey, b: SortKey) -> Bool { a < b }

proof fn each_group_has_a_line(groups: [Group], count: Int) {
  require 0 <= count <= groups.size
  claim uncommented(layout.folded(groups, count, true)) == keys(groups)[..count].map(line_of)

  if count > 0 {
    each_group_has_a_line(groups, count - 1)
    prove uncommented(comment_lines(groups[count - 1].comments)) == []
  }
}

proof fn tall_lines(name: [u8], list: DependencyList) {
  claim uncommented(field_lines(layout.list_field(name, list, :tall)))
    == [Line.field(name, "")] + keys(list.groups).map(line_of)

  each_group_has_a_line(list.groups, list.groups.size)
  prove uncommented(comment_lines(list.comments_below)) == []
}

proof fn keys_are_sorted(list: DependencyList) {
  claim is_permutation(keys(layout.sorted(list).groups), keys(list.groups))
  claim keys(layout.sorted(list).groups).sorted(is_less)

  sorting.sorting_only_reorders(list)
  permutation_map(layout.sorted(list).groups, list.groups, group => layout.sort_key(group))
}

proof fn sorting_keeps_one_more(
  more: [SortKey],
  fewer: [SortKey],
  sorted_more: [SortKey],
  sorted_fewer: [SortKey],
) {
  require has_one_more(more, fewer)
  require is_permutation(sorted_more, more), sorted_more.sorted(is_less)
  require is_permutation(sorted_fewer, fewer), sorted_fewer.sorted(is_less)
  claim has_one_more(sorted_more, sorted_fewer)

  if range_list(0, more.size).first_where(at => more[..at] + more[at + 1..] == fewer) is some(at) {
    if sorted_more.find(more[at]) is some(place) {
      rest = sorted_more[..place] + sorted_more[place + 1..]

      // Without the new key, both are the same keys in order, and there's only one such order.
      permutation_sorted(rest, sorted_fewer, is_less)
    }
  }
}

proof fn map_keeps_one_more<T: Exact, U: Exact>(more: [T], fewer: [T], f: fn(T) -> U) {
  require has_one_more(more, fewer)
  claim has_one_more(more.map(f), fewer.map(f))
}

proof fn joining_keeps_one_more(above: [Line], more: [Line], fewer: [Line], below: [Line]) {
  require has_one_more(more, fewer)
  claim has_one_more(above + more + below, above + fewer + below)

  if range_list(0, more.size).first_where(at => more[..at] + more[at + 1..] == fewer) is some(at) {
    all = above + more + below
    prove all[..above.size + at] + all[above.size + at + 1..] == above + fewer + below
  }
}

proof fn field_gains_a_line(after: Field, before: Field) {
  require gains_a_group(after, before)
  claim gains_a_line(
    field_lines(layout.tidied_field(after, :tall)),
    field_lines(layout.tidied_field(before, :tall)),
  )

  more = read_list(after)
  fewer = read_list(before)
  map_keeps_one_more(
    more.groups.map(group => group.tokens),
    fewer.groups.map(group => group.tokens),
    tokens => layout.sort_key(Group { tokens }),
  )

  more_keys = keys(layout.sorted(more).groups)
  fewer_keys = keys(layout.sorted(fewer).groups)
  keys_are_sorted(more)
  keys_are_sorted(fewer)
  sorting_keeps_one_more(keys(more.groups), keys(fewer.groups), more_keys, fewer_keys)
  map_keeps_one_more(more_keys, fewer_keys, line_of)

  tall_lines(after.name, layout.sorted(more))
  tall_lines(before.name, layout.sorted(fewer))
  first = Line.field(before.name, "")
  joining_keeps_one_more([first], more_keys.map(line_of), fewer_keys.map(line_of), [])
}

proof fn other_lines_stay(above: [Line], after: [Line], before: [Line], below: [Line]) {
  require gains_a_line(after, before)
  claim gains_a_line(above + after + below, above + before + below)

  joining_keeps_one_more(
    uncommented(above),
    uncommented(after),
    uncommented(before),
    uncommented(below),
  )
}

proof fn stanza_in_three(stanza: Stanza, j: Int) {
  require 0 <= j < stanza.fields.size
  claim stanza_lines(stanza)
    == comment_lines(stanza.comments)
      + stanza.fields[..j].flat_map(field_lines)
      + field_lines(stanza.fields[j])
      + stanza.fields[j + 1..].flat_map(field_lines)

  flat_map_join(stanza.fields[..j], [stanza.fields[j]], field_lines)
}

proof fn file_gains_a_line(after: [Stanza], before: [Stanza], i: Int, j: Int) {
  require differ_only_at(after, before, i, j)
  require gains_a_line(field_lines(after[i].fields[j]), field_lines(before[i].fields[j]))
  claim gains_a_line(file_lines(after), file_lines(before))

  last = before.size - 1
  if i < last {
    file_gains_a_line(after[..last], before[..last], i, j)
    other_lines_stay(
      [],
      file_lines(after[..last]),
      file_lines(before[..last]),
      [Line.blank] + stanza_lines(before[last]),
    )
  } else {
    fields = before[i].fields
    stanza_in_three(after[i], j)
    stanza_in_three(before[i], j)
    other_lines_stay(
      comment_lines(before[i].comments) + fields[..j].flat_map(field_lines),
      field_lines(after[i].fields[j]),
      field_lines(fields[j]),
      fields[j + 1..].flat_map(field_lines),
    )

    if i > 0 {
      other_lines_stay(
        file_lines(before[..last]) + [Line.blank],
        stanza_lines(after[i]),
        stanza_lines(before[i]),
        [],
      )
    }
  }
}

proof fn kind_of_file_stays(after: [Stanza], before: [Stanza], i: Int, j: Int) {
  require differ_only_at(after, before, i, j), after[i].fields[j].name == before[i].fields[j].name
  claim layout.is_binary_control(after) == layout.is_binary_control(before)
}

pub proof fn copy_gains_a_line(after: [Stanza], before: [Stanza], i: Int, j: Int) {
  require differ_only_at(after, before, i, j), not layout.is_binary_control(before)
  require gains_a_group(after[i].fields[j], before[i].fields[j])
  claim gains_a_line(
    file_lines(layout.tidied_stanzas(after, :tall)),
    file_lines(layout.tidied_stanzas(before, :tall)),
  )

  kind_of_file_stays(after, before, i, j)
  field_gains_a_line(after[i].fields[j], before[i].fields[j])
  file_gains_a_line(layout.tidied_stanzas(after, :tall), layout.tidied_stanzas(before, :tall), i, j)
}
