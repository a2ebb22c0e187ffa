// What a control file means, written for the claims. None of this is built into the program, and
// it's kept apart from the code on purpose, so that a slip there doesn't change what's claimed.
import ./fields { ListKind }

// ## Fields

spec fn lower_case(name: [u8]) -> [u8] { name.map(byte => byte.lower_ascii()) }

const destinations = ascii_set("sbc")

// The name that decides a field's rules. That's "vcs-git" for both Vcs-Git and XS-Vcs-Git.
spec fn base_name(name: [u8]) -> [u8] {
  lower = lower_case(name)
  if not lower.starts_with("x") { return lower }
  rest = lower[1..].trim_start_chars(destinations)
  if rest.starts_with("-") and not lower.starts_with("x-") { rest[1..] } else { lower }
}

spec fn is_user_defined(name: [u8]) -> Bool {
  lower = lower_case(name)
  lower.starts_with("x") and lower[1..].trim_start_chars(destinations).starts_with("-")
}

// Returns none if the field isn't a dependency list.
pub spec fn list_kind(name: [u8]) -> ListKind? {
  match base_name(name) {
    "build-depends" | "build-depends-arch" | "build-depends-indep" | "depends" | "pre-depends"
      | "recommends" | "suggests" => :choices
    "breaks" | "build-conflicts" | "build-conflicts-arch" | "build-conflicts-indep" | "conflicts"
      | "enhances" | "replaces" => :packages
    "built-using" | "provides" | "static-built-using" => :exact_packages
    else => none
  }
}

spec fn is_known_one_line(name: [u8]) -> Bool {
  base_name(name) is "architecture" | "changed-by" | "closes" | "date" | "distribution"
    | "essential" | "format" | "homepage" | "installed-size" | "maintainer" | "multi-arch"
    | "package" | "package-type" | "priority" | "protected" | "rules-requires-root" | "section"
    | "source" | "standards-version" | "testsuite" | "urgency" | "vcs-arch" | "vcs-browser"
    | "vcs-bzr" | "vcs-cvs" | "vcs-darcs" | "vcs-git" | "vcs-hg" | "vcs-mtn" | "vcs-svn" | "version"
}

// A field has to fit on one line unless something here says otherwise (Policy 5.1).
pub spec fn may_continue(name: [u8]) -> Bool {
  list_kind(name) is not none
    or base_name(name) is "binary" | "changes" | "checksums-md5" | "checksums-sha1"
      | "checksums-sha256" | "conffiles" | "description" | "dgit" | "environment" | "files"
      | "installed-build-depends" | "package-list" | "tag" | "uploaders"
    or (is_user_defined(name) and not is_known_one_line(name))
}
