// Reads, sorts and writes a whole dependency list.
part proofs/dependencies

import ./fields { ListKind }
import ./format
import ./grammar
import ./layout
import ./problems { Problem }
import ./proofs/sorting
import ./relations { Relation }
import ./stanzas { Field }
import ./tokens { Token }
import ./words

const max_width = 79

// How a file's lists are broken into lines. A tall list has a line and a comma for every group.
pub type Folding = one_line | if_too_wide | tall

pub data DependencyList {
  groups: List<Group>,
  comments_below: List<Str>,  // Those that no dependency follows.
}

// What lies between two commas. Any one of its alternatives will do, and the first is preferred.
pub data Group {
  comments: List<Str>,  // Those just above the group, or in the middle of it.
  alternatives: List<Relation>,
} where not alternatives.is_empty()

spec fn texts(comments: [Str]) -> [[u8]] { comments.map(comment => comment.bytes) }

pub spec fn Group.meaning(self) -> format.Group {
  format.Group { comments: texts(@comments), tokens: relations.spelling(@alternatives) }
}

pub spec fn DependencyList.meaning(self) -> format.DependencyList {
  format.DependencyList {
    groups: @groups.map(group => group.meaning()),
    comments_below: texts(@comments_below),
  }
}

pub spec fn Group.is_well_formed(self) -> Bool {
  every relation in @alternatives { relation.is_well_formed() }
}

pub spec fn DependencyList.is_well_formed(self) -> Bool {
  every group in @groups { group.is_well_formed() }
}

// A group that hasn't been parsed yet.
type Entry { comments: List<Str> = [], tokens: List<Token> = [] }
type FinishedEntry = Entry where not it.tokens.is_empty()

type Splitter {
  finished: List<FinishedEntry> = [],
  current: Entry = Entry {},
  comments: List<Str> = [],
}

spec fn Entry.meaning(self) -> format.Group {
  format.Group { comments: texts(@comments), tokens: tokens.spellings(@tokens) }
}

spec fn Splitter.meaning(self) -> format.ListSoFar {
  format.ListSoFar {
    finished: @finished.map(entry => entry.meaning()),
    current: @current.meaning(),
    comments: texts(@comments),
  }
}

fn Splitter.add_line(edit self, text: Str, line: Int) {
  from text
  claim @meaning() == (old self).meaning().with_tokens(format.read_tokens(text))

  for index, token in tokens.split(text, line) {
    invariant @meaning() == (old self).meaning().with_tokens(format.read_tokens(text)[..index])

    if token.text == "," {
      @finish_entry()
    } else {
      @current.comments.append(replace(edit @comments, []))
      @current.tokens.push(token)
    }
  }
}

// As in dpkg, a comma with nothing before it is ignored.
fn Splitter.finish_entry(edit self) {
  claim @meaning() == (old self).meaning().with_token(",")

  if not @current.tokens.is_empty() { @finished.push(replace(edit @current, Entry {})) }
}

// A group that has a mistake is left out of the result, and the mistake is added to `found`.
pub fn parse(field: Field, kind: ListKind, edit found: List<Problem>) -> DependencyList {
  from field
  claim (old found).is_prefix_of(found)
  claim (found.size == old found.size)
    == grammar.are_valid_groups(format.read_list(field.meaning()).groups, kind)
  claim if found.size == old found.size { result.meaning() == format.read_list(field.meaning()) }
  claim result.is_well_formed()

  var splitter = Splitter {}
  splitter.add_line(field.value, field.line)
  spec start = splitter.meaning()
  for index, extra in field.rest {
    invariant splitter.meaning() == start.with_lines(field.meaning().rest[..index])

    match extra {
      :comment(text) => splitter.comments.push(text)
      :continuation(text) => splitter.add_line(text, field.line + 1 + index)
    }
  }

  splitter.finish_entry()

  var groups = List<Group>()
  for index, entry in splitter.finished {
    invariant (found.size == old found.size)
      == grammar.are_valid_groups(splitter.meaning().finished[..index], kind)
    invariant if found.size == old found.size {
      groups.map(group => group.meaning()) == splitter.meaning().finished[..index]
    }

    alternatives = relations.parse_alternatives(entry.tokens, kind) catch problem {
      found.push(problem)
      continue
    }

    groups.push(Group { comments: entry.comments, alternatives })
  }

  DependencyList { groups, comments_below: splitter.comments }
}

fn Group.text(self) -> Text {
  claim if @is_well_formed() { result == layout.spaced(@meaning().tokens) }

  parts = @alternatives.map(relation => relation.text())
  proof if @is_well_formed() { relations.spaced_alternatives(@alternatives, parts) }
  parts.join(" | ")
}

// Substitution variables go last, as is the custom. Where there can be no alternatives, dpkg merges
// the entries for one package from left to right, so those have to tie, and keep their order.
fn Group.sort_key(self, kind: ListKind) -> (Bool, Text) {
  claim if @is_well_formed() { result == layout.sort_key(@meaning(), kind) }

  text: Text = if kind.allows_alternatives {
    @text()
  } else {
    words.package_name(@alternatives[0].package)
  }

  (words.starts_with_variable(text), text)
}

pub fn DependencyList.sort(edit self, kind: ListKind) {
  // Groups only move as wholes, so none is lost, repeated, split or reordered inside.
  claim is_permutation(@groups, old @groups)
  claim @comments_below == old @comments_below
  claim if (old self).is_well_formed() {
    @is_well_formed() and @meaning() == layout.sorted((old self).meaning(), kind)
  }

  spec unsorted = @groups
  @groups.sort_by(group => group.sort_key(kind))
  proof if every group in unsorted { group.is_well_formed() } {
    stable_sort_follows_layout(@groups, unsorted, kind)
  }
}

// A list that has comments among its groups was folded already, so it stays folded in any file.
pub fn DependencyList.lines(self, name: Str, folding: Folding) -> List<Text> {
  claim if @is_well_formed() {
    stanzas.spells(result, layout.field_lines(layout.list_field(name, @meaning(), folding)))
  }

  one_line = stanzas.first_line(name, @groups.map(group => group.text()).join(", "))
  has_comments = @groups.any(group => not group.comments.is_empty())
  is_tall = folding == :tall
  must_fold = is_tall or has_comments or (folding == :if_too_wide and one_line.size > max_width)

  var output: List<Text> = if must_fold { @folded_lines(name, is_tall) } else { [one_line] }
  for comment in @comments_below { output.push(comment) }
  output
}

// The last group only gets a comma on request, since dpkg-deb refuses one there.
fn DependencyList.folded_lines(self, name: Str, has_last_comma: Bool) -> List<Text> {
  spec first = format.Line.field(name.bytes, "")
  claim if @is_well_formed() {
    stanzas.spells(result, [first] + layout.folded(@meaning().groups, @groups.size, has_last_comma))
  }

  var output: List<Text> = [stanzas.first_line(name, "")]
  for index, group in @groups {
    for comment in group.comments { output.push(comment) }
    comma = if has_last_comma or index < @groups.size - 1 { "," } else { "" }
    output.push(" {group.text()}{comma}")
  }

  output
}
