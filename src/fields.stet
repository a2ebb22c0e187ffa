// What each field may hold, according to Policy chapters 5 and 7.

pub table Kind | may_continue: Bool {
  simple       | false
  folded       | true  // Line breaks mean nothing.
  multiline    | true  // Line breaks matter.
  relationship | true  // A dependency list, which is folded.
  user_defined | true  // It could be any of those, so its lines have to be left alone.
}

// Tag, Conffiles and the two fields of a .buildinfo come from dpkg and not from Policy.
fn known_kind(lower_name: Str) -> Kind? {
  match lower_name {
    "source" | "package" | "version" | "architecture" | "maintainer" | "changed-by" | "section"
      | "priority" | "essential" | "protected" | "multi-arch" | "standards-version" | "homepage"
      | "installed-size" | "package-type" | "rules-requires-root" | "testsuite" | "format" | "date"
      | "distribution" | "urgency" | "closes" | "vcs-browser" | "vcs-arch" | "vcs-bzr" | "vcs-cvs"
      | "vcs-darcs" | "vcs-git" | "vcs-hg" | "vcs-mtn" | "vcs-svn" => :simple
    "uploaders" | "binary" | "dgit" | "tag" | "installed-build-depends" => :folded
    "description" | "changes" | "files" | "checksums-md5" | "checksums-sha1" | "checksums-sha256"
      | "package-list" | "conffiles" | "environment" => :multiline
    "depends" | "pre-depends" | "recommends" | "suggests" | "enhances" | "breaks" | "conflicts"
      | "replaces" | "provides" | "built-using" | "static-built-using" | "build-depends"
      | "build-depends-arch" | "build-depends-indep" | "build-conflicts" | "build-conflicts-arch"
      | "build-conflicts-indep" => :relationship
    else => none
  }
}

const destinations = ascii_set("sbc")

pub fn kind_of(name: Str) -> Kind {
  lower_name = name.lower_ascii()
  if known_kind(lower_name) is some(kind) { return kind }

  after_x = lower_name.strip_prefix("x") else return :simple
  base_name = after_x.trim_start_chars(destinations).strip_prefix("-") else return :simple

  // dpkg copies XS-Vcs-Git into a built file as Vcs-Git, so it has to obey that field's rules. A
  // field that starts with just X- is never copied.
  is_copied = not after_x.starts_with("-")
  if is_copied and known_kind(base_name) is some(kind) { kind } else { :user_defined }
}

test "a field's kind doesn't depend on its capitals" {
  expect kind_of(each("Depends", "DEPENDS", "build-Depends-indep")) == :relationship
  expect kind_of(each("Description", "description")) == :multiline
}

test "an unknown field is simple, unless it's user-defined" {
  expect kind_of(each("Depend", "Description-md5", "Xen-Version", "X", "XS")) == :simple
  expect kind_of(each("X-Note", "xs-note", "XBCS-Note", "X-Version", "X-Depends")) == :user_defined
}

test "a user-defined field that becomes a known one follows its rules" {
  expect kind_of(each("XS-Vcs-Git", "XC-Package-Type")) == :simple
  expect kind_of("XB-Depends") == :relationship
}
