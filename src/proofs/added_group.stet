// A tall list that gains a group gains one line, and so does its file.
import ../additions {
  differ_only_at, gains_a_group, gains_a_line, has_one_more, same_lists_are_tidied, uncommented,
}
import ../fields { ListKind }
import ../format { DependencyList, Field, Group, Line, Stanza, read_list }
import ../layout { comment_lines, field_lines, file_lines, stanza_lines }
import ./sorting { in_order, inserted, place }

// A group's place and its line depend only on its tokens.
spec fn bare(groups: [Group]) -> [Group] { groups.map(group => Group { tokens: group.tokens }) }

spec fn line_of(group: Group) -> Line { :continuation(" " + layout.spaced(group.tokens) + ",") }

proof fn each_group_has_a_line(groups: [Group], count: Int) {
  require 0 <= count <= groups.size
  claim uncommented(layout.folded(groups, count, true)) == bare(groups)[..count].map(line_of)

  if count > 0 {
    each_group_has_a_line(groups, count - 1)
    prove uncommented(comment_lines(groups[count - 1].comments)) == []
  }
}

proof fn tall_lines(name: [u8], list: DependencyList) {
  claim uncommented(field_lines(layout.list_field(name, list, :tall)))
    == [Line.field(name, "")] + bare(list.groups).map(line_of)

  each_group_has_a_line(list.groups, list.groups.size)
  prove uncommented(comment_lines(list.comments_below)) == []
}

proof fn comments_dont_count(groups: [Group], count: Int, kind: ListKind) {
  require 0 <= count <= groups.size
  claim layout.order(bare(groups), count, kind) == layout.order(groups, count, kind)

  if count > 0 { comments_dont_count(groups, count - 1, kind) }
}

proof fn later_groups_dont_count(a: [Group], b: [Group], count: Int, kind: ListKind) {
  require 0 <= count <= a.size, count <= b.size, a[..count] == b[..count]
  claim in_order(a, count, kind) == in_order(b, count, kind)

  if count > 0 {
    later_groups_dont_count(a, b, count - 1, kind)
    sorting.last_is_inserted(a, count, kind)
    sorting.last_is_inserted(b, count, kind)
  }
}

proof fn inserting_keeps_one_more(more: [Group], fewer: [Group], new: Group, kind: ListKind) {
  require has_one_more(more, fewer), layout.is_sorted(more, kind)
  claim has_one_more(inserted(more, new, kind), inserted(fewer, new, kind))

  if range_list(0, more.size).first_where(at => more[..at] + more[at + 1..] == fewer) is some(at) {
    all = inserted(more, new, kind)
    if place(more, new, kind) <= at {
      prove place(fewer, new, kind) == place(more, new, kind)
      prove all[..at + 1] + all[at + 2..] == inserted(fewer, new, kind)
    } else {
      // The extra group stays where it is, and the new one goes below it.
      prove all[..at] + all[at + 1..] == inserted(fewer, new, kind)
    }
  }
}

// The added group is at `at`. From there on, the same groups are inserted into both lists.
proof fn order_keeps_one_more(more: [Group], fewer: [Group], at: Int, count: Int, kind: ListKind) {
  require 0 <= at <= count < more.size, more[..at] + more[at + 1..] == fewer
  decreases count
  claim has_one_more(in_order(more, count + 1, kind), in_order(fewer, count, kind))

  earlier = in_order(more, count, kind)
  sorting.last_is_inserted(more, count + 1, kind)
  if count == at {
    later_groups_dont_count(more, fewer, count, kind)
    all = inserted(earlier, more[at], kind)
    new_place = place(earlier, more[at], kind)
    prove all[..new_place] + all[new_place + 1..] == earlier
  } else {
    order_keeps_one_more(more, fewer, at, count - 1, kind)
    sorting.last_is_inserted(fewer, count, kind)
    inserting_keeps_one_more(earlier, in_order(fewer, count - 1, kind), more[count], kind)
  }
}

proof fn sorting_keeps_one_more(more: DependencyList, fewer: DependencyList, kind: ListKind) {
  require has_one_more(bare(more.groups), bare(fewer.groups))
  claim has_one_more(
    bare(layout.sorted(more, kind).groups),
    bare(layout.sorted(fewer, kind).groups),
  )

  a = bare(more.groups)
  b = bare(fewer.groups)
  comments_dont_count(more.groups, a.size, kind)
  comments_dont_count(fewer.groups, b.size, kind)  // So both can be sorted without their comments.
  prove bare(layout.sorted(more, kind).groups) == in_order(a, a.size, kind)
  prove bare(layout.sorted(fewer, kind).groups) == in_order(b, b.size, kind)
  if range_list(0, a.size).first_where(at => a[..at] + a[at + 1..] == b) is some(at) {
    order_keeps_one_more(a, b, at, b.size, kind)
  }
}

proof fn map_keeps_one_more<T: Exact, U: Exact>(more: [T], fewer: [T], f: fn(T) -> U) {
  require has_one_more(more, fewer)
  claim has_one_more(more.map(f), fewer.map(f))
}

proof fn joining_keeps_one_more(above: [Line], more: [Line], fewer: [Line], below: [Line]) {
  require has_one_more(more, fewer)
  claim has_one_more(above + more + below, above + fewer + below)

  if range_list(0, more.size).first_where(at => more[..at] + more[at + 1..] == fewer) is some(at) {
    all = above + more + below
    prove all[..above.size + at] + all[above.size + at + 1..] == above + fewer + below
  }
}

proof fn field_gains_a_line(after: Field, before: Field) {
  require gains_a_group(after, before)
  claim gains_a_line(
    field_lines(layout.tidied_list(after, :tall)),
    field_lines(layout.tidied_list(before, :tall)),
  )

  more = read_list(after)
  fewer = read_list(before)

  if format.list_kind(before.name) is some(kind) {
    more_groups = bare(layout.sorted(more, kind).groups)
    fewer_groups = bare(layout.sorted(fewer, kind).groups)
    sorting_keeps_one_more(more, fewer, kind)
    map_keeps_one_more(more_groups, fewer_groups, line_of)

    tall_lines(after.name, layout.sorted(more, kind))
    tall_lines(before.name, layout.sorted(fewer, kind))
    first = Line.field(before.name, "")
    joining_keeps_one_more([first], more_groups.map(line_of), fewer_groups.map(line_of), [])
  }
}

proof fn other_lines_stay(above: [Line], after: [Line], before: [Line], below: [Line]) {
  require gains_a_line(after, before)
  claim gains_a_line(above + after + below, above + before + below)

  joining_keeps_one_more(
    uncommented(above),
    uncommented(after),
    uncommented(before),
    uncommented(below),
  )
}

proof fn stanza_in_three(stanza: Stanza, j: Int) {
  require 0 <= j < stanza.fields.size
  claim stanza_lines(stanza)
    == comment_lines(stanza.comments)
      + stanza.fields[..j].flat_map(field_lines)
      + field_lines(stanza.fields[j])
      + stanza.fields[j + 1..].flat_map(field_lines)
}

proof fn file_gains_a_line(after: [Stanza], before: [Stanza], i: Int, j: Int) {
  require differ_only_at(after, before, i, j)
  require gains_a_line(field_lines(after[i].fields[j]), field_lines(before[i].fields[j]))
  claim gains_a_line(file_lines(after), file_lines(before))

  last = before.size - 1
  if i < last {
    file_gains_a_line(after[..last], before[..last], i, j)
    other_lines_stay(
      [],
      file_lines(after[..last]),
      file_lines(before[..last]),
      [Line.blank] + stanza_lines(before[last]),
    )
  } else {
    fields = before[i].fields
    stanza_in_three(after[i], j)
    stanza_in_three(before[i], j)
    other_lines_stay(
      comment_lines(before[i].comments) + fields[..j].flat_map(field_lines),
      field_lines(after[i].fields[j]),
      field_lines(fields[j]),
      fields[j + 1..].flat_map(field_lines),
    )

    if i > 0 {
      other_lines_stay(
        file_lines(before[..last]) + [Line.blank],
        stanza_lines(after[i]),
        stanza_lines(before[i]),
        [],
      )
    }
  }
}

proof fn kind_of_file_stays(after: [Stanza], before: [Stanza], i: Int, j: Int) {
  require differ_only_at(after, before, i, j), after[i].fields[j].name == before[i].fields[j].name
  claim layout.is_binary_control(after) == layout.is_binary_control(before)
}

pub proof fn copy_gains_a_line(after: [Stanza], before: [Stanza], i: Int, j: Int) {
  require differ_only_at(after, before, i, j), not layout.is_binary_control(before)
  require gains_a_group(after[i].fields[j], before[i].fields[j])
  require format.is_tidied_list(before, i, before[i].fields[j].name)
  require same_lists_are_tidied(after, before)
  claim gains_a_line(
    file_lines(layout.tidied_stanzas(after, :tall)),
    file_lines(layout.tidied_stanzas(before, :tall)),
  )

  kind_of_file_stays(after, before, i, j)
  field_gains_a_line(after[i].fields[j], before[i].fields[j])
  file_gains_a_line(layout.tidied_stanzas(after, :tall), layout.tidied_stanzas(before, :tall), i, j)
}
