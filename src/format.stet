// What a control file means, written for the claims. None of this is built into the program, and
// it's kept apart from the code on purpose, so that a slip there doesn't change what's claimed.
import ./fields { ListKind }

// ## Fields

pub spec fn lower_case(name: [u8]) -> [u8] { name.map(byte => byte.lower_ascii()) }

const destinations = ascii_set("sbc")

// The name that decides a field's rules. That's "vcs-git" for both Vcs-Git and XS-Vcs-Git.
spec fn base_name(name: [u8]) -> [u8] {
  lower = lower_case(name)
  if not lower.starts_with("x") { return lower }
  rest = lower[1..].trim_start_chars(destinations)
  if rest.starts_with("-") and not lower.starts_with("x-") { rest[1..] } else { lower }
}

pub spec fn is_user_defined(name: [u8]) -> Bool {
  lower = lower_case(name)
  lower.starts_with("x") and lower[1..].trim_start_chars(destinations).starts_with("-")
}

// Returns none if the field isn't a dependency list.
pub spec fn list_kind(name: [u8]) -> ListKind? {
  match base_name(name) {
    "build-depends" | "build-depends-arch" | "build-depends-indep" | "depends" | "pre-depends"
      | "recommends" | "suggests" => :choices
    "breaks" | "build-conflicts" | "build-conflicts-arch" | "build-conflicts-indep" | "conflicts"
      | "enhances" | "replaces" => :packages
    "built-using" | "provides" | "static-built-using" => :exact_packages
    else => none
  }
}

spec fn is_known_one_line(name: [u8]) -> Bool {
  base_name(name) is "architecture" | "changed-by" | "closes" | "date" | "distribution"
    | "essential" | "format" | "homepage" | "installed-size" | "maintainer" | "multi-arch"
    | "package" | "package-type" | "priority" | "protected" | "rules-requires-root" | "section"
    | "source" | "standards-version" | "testsuite" | "urgency" | "vcs-arch" | "vcs-browser"
    | "vcs-bzr" | "vcs-cvs" | "vcs-darcs" | "vcs-git" | "vcs-hg" | "vcs-mtn" | "vcs-svn" | "version"
}

// A field has to fit on one line unless something here says otherwise (Policy 5.1).
pub spec fn may_continue(name: [u8]) -> Bool {
  list_kind(name) is not none
    or base_name(name) is "binary" | "binary-only-changes" | "build-tainted-by" | "changes"
      | "checksums-md5" | "checksums-sha1" | "checksums-sha256" | "conffiles" | "description"
      | "dgit" | "environment" | "files" | "installed-build-depends" | "package-list" | "tag"
      | "uploaders"
    or (is_user_defined(name) and not is_known_one_line(name))
}

// ## Lines

pub const spaces = ascii_set(" \t")

pub spec type Line =
  | blank
  | comment(List<u8>)
  | field(name: List<u8>, value: List<u8>)
  | continuation(List<u8>)
  | unreadable

pub spec fn is_field_name(name: [u8]) -> Bool {
  name.size > 0
    and name[0] is not '-' | '#'
    and not name.starts_with("$\{")
    and every byte in name { '!' <= byte <= '~' and byte != ':' }
}

pub spec fn read_line(text: [u8]) -> Line {
  if every byte in text { spaces.has(byte) } { return :blank }
  if text[0] == '#' { return :comment(text) }
  if spaces.has(text[0]) { return :continuation(text) }

  (name, some(value)) = text.cut(':') else return :unreadable
  if value.starts_with("//") { return :unreadable }  // It's a URL.
  if is_field_name(name) { :field(name, value.trim_chars(spaces)) } else { :unreadable }
}

pub spec fn without_byte_order_mark(text: [u8]) -> [u8] {
  if text.starts_with("\u{feff}") { text[3..] } else { text }
}

pub spec fn read_lines(text: [u8]) -> [Line] {
  without_byte_order_mark(text).line_list().map(read_line)
}

// It's UTF-8, and has a carriage return only before a line feed.
pub spec fn is_well_encoded(text: [u8]) -> Bool {
  is_utf8(text) and every at, byte in text { byte != '\r' or text.get(at + 1) == '\n' }
}

pub spec fn is_readable(text: [u8]) -> Bool {
  is_well_encoded(text) and every line in read_lines(text) { line is not :unreadable }
}

// The last line that's neither a comment nor a continuation. A file starts as if after a blank.
pub spec fn last_owner(above: [Line]) -> Line {
  last = above.last() else return :blank
  if last is :comment(_) | :continuation(_) { last_owner(above[..above.size - 1]) } else { last }
}

// Says whether a continuation line may come next. Below an unreadable line we can't tell.
pub spec fn may_be_continued(above: [Line]) -> Bool {
  match last_owner(above) {
    :blank => false
    :field(name, _) => may_continue(name)
    else => true
  }
}

pub spec fn is_white_space(text: [u8]) -> Bool {
  every byte in text { byte is ' ' | '\t' | 0x0b | 0x0c }
}

// dpkg takes such a line for the end of a stanza, and Policy doesn't.
pub spec fn is_false_blank(text: [u8]) -> Bool {
  is_white_space(text) and (text.has(0x0b) or text.has(0x0c))
}

// Says whether this is an indented line that continues a one-line field, or no field, or is a false
// blank.
pub spec fn is_forbidden(lines: [Line], index: Int) -> Bool {
  some(:continuation(text)) = lines.get(index) else return false
  is_false_blank(text) or not may_be_continued(lines[..index])
}

// ## Stanzas

// `rest` has the field's comments and continuation lines, each of them whole.
pub spec data Field { name: List<u8>, value: List<u8>, rest: List<Line> }

// The comments are those above the first field. A block of only comments is a stanza too.
pub spec data Stanza { comments: List<List<u8>> = [], fields: List<Field> = [] }

pub spec fn Field.is_continued(self) -> Bool {
  any line in @rest { line is :continuation(_) }
}

pub spec fn Stanza.has_field(self, lower_name: [u8]) -> Bool {
  any field in @fields { lower_case(field.name) == lower_name }
}

pub spec fn Stanza.is_empty(self) -> Bool { @comments.size == 0 and @fields.size == 0 }

pub spec fn Stanza.with_line(self, line: Line) -> Stanza {
  if line is :field(name, value) {
    return Stanza { ..self, fields: @fields + [Field { name, value, rest: [] }] }
  }

  if @fields.last() is some(last) {
    return Stanza {
      ..self,
      fields: @fields[..@fields.size - 1] + [Field { ..last, rest: last.rest + [line] }],
    }
  }

  if line is :comment(text) { Stanza { ..self, comments: @comments + [text] } } else { self }
}

pub spec data StanzasSoFar { finished: List<Stanza> = [], current: Stanza = Stanza {} }

pub spec fn StanzasSoFar.all(self) -> [Stanza] {
  if @current.is_empty() { @finished } else { @finished + [@current] }
}

pub spec fn stanzas_so_far(lines: [Line]) -> StanzasSoFar {
  last = lines.last() else return StanzasSoFar {}
  above = stanzas_so_far(lines[..lines.size - 1])
  if last is :blank { return StanzasSoFar { finished: above.all() } }
  StanzasSoFar { ..above, current: above.current.with_line(last) }
}

pub spec fn read_stanzas(lines: [Line]) -> [Stanza] { stanzas_so_far(lines).all() }

pub spec fn read(text: [u8]) -> [Stanza] { read_stanzas(read_lines(text)) }

// A file's first stanza is the first that has a field.
pub spec fn find_first_stanza(stanzas: [Stanza]) -> Int? {
  stanzas.find_where(stanza => stanza.fields.size > 0)
}

pub spec fn first_stanza_has(stanzas: [Stanza], lower_name: [u8]) -> Bool {
  find_first_stanza(stanzas) is some(i) and stanzas[i].has_field(lower_name)
}

pub spec fn Stanza.has_repeated_field(self) -> Bool {
  any j in 0..@fields.size {
    any i in 0..j { lower_case(@fields[i].name) == lower_case(@fields[j].name) }
  }
}

// ## Quotes
// dpkg replaces ${S:Build-Depends} by that field of the first stanza, with its line breaks.

// A quote only matters if it's of a list that would be tidied, so the code and the lemmas only
// follow the quotes of such names. These have no space or punctuation, which tidying could change.
pub spec fn could_name_a_list(name: [u8]) -> Bool {
  every byte in name { byte is 'a'..='z' | 'A'..='Z' | '-' }
}

pub spec fn starts_with_quote(text: [u8], name: [u8]) -> Bool {
  end = 4 + name.size
  text.size > end
    and text[..4] == "$\{S:"
    and lower_case(text[4..end]) == lower_case(name)
    and text[end] == '}'
}

pub spec fn has_quote(text: [u8], name: [u8]) -> Bool {
  any at in 0..text.size { starts_with_quote(text[at..], name) }
}

pub spec fn Field.quotes(self, name: [u8]) -> Bool {
  has_quote(@value, name)
    or any line in @rest { line is :continuation(text) and has_quote(text, name) }
}

pub spec fn Stanza.quotes(self, name: [u8]) -> Bool {
  any field in @fields { field.quotes(name) }
}

// Says whether the file quotes the field of this name in stanza i.
pub spec fn is_quoted(stanzas: [Stanza], i: Int, name: [u8]) -> Bool {
  find_first_stanza(stanzas) == i and any stanza in stanzas { stanza.quotes(name) }
}

// ## Dependency lists

// Says whether the field of this name in stanza i is a list that's tidied. A list is only checked
// if dpkg copies its lines into a built file, as it does for XB-Depends and for one that's quoted.
pub spec fn is_tidied_list(stanzas: [Stanza], i: Int, name: [u8]) -> Bool {
  claim if result { could_name_a_list(name) }

  is_copied = is_user_defined(name) or is_quoted(stanzas, i, name)
  list_kind(name) is not none and not is_copied
}

pub const word_ends = ascii_set(" \t,|()[]<>=")

// The size of the word or the punctuation that a text starts with.
pub spec fn token_size(text: [u8]) -> Int {
  require text.size > 0
  claim 1 <= result <= text.size

  if not word_ends.has(text[0]) { return text.find_in_or_end(word_ends) }
  if text.size >= 2 and text[..2] is "<<" | "<=" | ">=" | ">>" | "><" { 2 } else { 1 }
}

pub spec fn read_tokens(text: [u8]) -> [[u8]] {
  decreases text.size

  if text.size == 0 { return [] }
  if spaces.has(text[0]) { return read_tokens(text[1..]) }
  [text[..token_size(text)]] + read_tokens(text[token_size(text)..])
}

// What lies between two commas, with the comments that are just above it or in the middle of it.
pub spec data Group { comments: List<List<u8>> = [], tokens: List<List<u8>> = [] }

// Says whether a variable is still open at the end of this part of a word.
pub spec fn ends_in_variable(text: [u8]) -> Bool {
  last = text.last() else return false
  last == '{' or (last != '}' and ends_in_variable(text[..text.size - 1]))
}

// A qualifier starts at a colon that's in no variable.
pub spec fn without_qualifier(word: [u8]) -> [u8] {
  end = range_list(0, word.size)
    .find_where(at => word[at] == ':' and not ends_in_variable(word[..at]))
  word[..end else word.size]
}

// The name of the group's first package.
pub spec fn Group.package_name(self) -> [u8] { without_qualifier(@tokens.first() else "") }

pub spec fn entries_for(package: [u8], groups: [Group]) -> [Group] {
  groups.filter(group => group.package_name() == package)
}

pub spec data DependencyList { groups: List<Group>, comments_below: List<List<u8>> }

// `comments` are those that no token has followed yet.
pub spec data ListSoFar {
  finished: List<Group> = [],
  current: Group = Group {},
  comments: List<List<u8>> = [],
}

pub spec fn ListSoFar.with_token(self, token: [u8]) -> ListSoFar {
  if token != "," {
    current = Group { comments: @current.comments + @comments, tokens: @current.tokens + [token] }
    return ListSoFar { ..self, current, comments: [] }
  }

  if @current.tokens.size == 0 { return self }
  ListSoFar { ..self, finished: @finished + [@current], current: Group {} }
}

pub spec fn ListSoFar.with_tokens(self, tokens: [[u8]]) -> ListSoFar {
  last = tokens.last() else return self
  @with_tokens(tokens[..tokens.size - 1]).with_token(last)
}

pub spec fn ListSoFar.with_lines(self, lines: [Line]) -> ListSoFar {
  last = lines.last() else return self
  above = @with_lines(lines[..lines.size - 1])
  match last {
    :comment(text) => ListSoFar { ..above, comments: above.comments + [text] }
    :continuation(text) => above.with_tokens(read_tokens(text))
    else => above
  }
}

pub spec fn read_list(field: Field) -> DependencyList {
  end = ListSoFar {}.with_tokens(read_tokens(field.value)).with_lines(field.rest).with_token(",")
  DependencyList { groups: end.finished, comments_below: end.comments }
}
