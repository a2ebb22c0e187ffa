// What each field may hold, according to Policy chapters 5 and 7.
import ./format

pub type Kind =
  | simple                  // It has to fit on one line.
  | folded                  // Line breaks mean nothing.
  | multiline               // Line breaks matter.
  | relationship(ListKind)  // A dependency list, which is folded.
  | user_defined            // It could be any of those, so its lines have to be left alone.

pub table ListKind | allows_alternatives: Bool | allows_version_ranges: Bool {
  choices          | true                      | true
  packages         | false                     | true
  exact_packages   | false                     | false
}

pub fn Kind.may_continue(self) -> Bool {
  match self {
    :simple => false
    :folded | :multiline | :relationship(_) | :user_defined => true
  }
}

// Tag, Conffiles and the fields of a .buildinfo come from dpkg and not from Policy.
fn known_kind(lower_name: Str) -> Kind? {
  match lower_name {
    "source" | "package" | "version" | "architecture" | "maintainer" | "changed-by" | "section"
      | "priority" | "essential" | "protected" | "multi-arch" | "standards-version" | "homepage"
      | "installed-size" | "package-type" | "rules-requires-root" | "testsuite" | "format" | "date"
      | "distribution" | "urgency" | "closes" | "vcs-browser" | "vcs-arch" | "vcs-bzr" | "vcs-cvs"
      | "vcs-darcs" | "vcs-git" | "vcs-hg" | "vcs-mtn" | "vcs-svn" => :simple
    "uploaders" | "binary" | "dgit" | "tag" | "installed-build-depends" | "build-tainted-by" =>
      :folded
    "description" | "changes" | "files" | "checksums-md5" | "checksums-sha1" | "checksums-sha256"
      | "package-list" | "conffiles" | "environment" | "binary-only-changes" => :multiline
    "depends" | "pre-depends" | "recommends" | "suggests" | "build-depends" | "build-depends-arch"
      | "build-depends-indep" => :relationship(:choices)
    "enhances" | "breaks" | "conflicts" | "replaces" | "build-conflicts" | "build-conflicts-arch"
      | "build-conflicts-indep" => :relationship(:packages)
    "provides" | "built-using" | "static-built-using" => :relationship(:exact_packages)
    else => none
  }
}

const destinations = ascii_set("sbc")

pub fn kind_of(name: Str) -> Kind {
  // This table agrees with the one that the claims use.
  claim (result != :simple) == format.may_continue(name)
  claim format.list_kind(name) == if result is :relationship(kind) { some(kind) } else { none }

  lower_name = name.lower_ascii()
  if known_kind(lower_name) is some(kind) { return kind }

  after_x = lower_name.strip_prefix("x") else return :simple
  base_name = after_x.trim_start_chars(destinations).strip_prefix("-") else return :simple

  // dpkg copies XS-Vcs-Git into a built file as Vcs-Git, so it has to obey that field's rules. A
  // field that starts with just X- is never copied.
  if after_x.starts_with("-") { return :user_defined }
  known_kind(base_name) else :user_defined
}

// Tells a list such as XB-Depends from one such as Depends. No list's own name starts with an X.
pub fn is_user_defined_list(name: Str) -> Bool {
  claim if format.list_kind(name) is not none { result == format.is_user_defined(name) }

  name.get(0) is some('x' | 'X')
}

test "a field's kind doesn't depend on its capitals" {
  expect kind_of(each("Depends", "DEPENDS", "build-Depends-indep")) == :relationship(:choices)
  expect kind_of(each("Description", "description")) == :multiline
}

test "an unknown field is simple, unless it's user-defined" {
  expect kind_of(each("Depend", "Description-md5", "Xen-Version", "X", "XS")) == :simple
  expect kind_of(each("X-Note", "xs-note", "XBCS-Note", "X-Version", "X-Depends")) == :user_defined
}

test "a user-defined field that becomes a known one follows its rules" {
  expect kind_of(each("XS-Vcs-Git", "XC-Package-Type")) == :simple
  expect kind_of("XB-Depends") == :relationship(:choices)
}
