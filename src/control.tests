fn problems_in(input: [u8]) -> List<Problem> {
  _ = tidy(input) catch rejected { return rejected.problems }
  []
}

// Also checks that the result is left alone by a second run.
fn tidied(input: Str, style: Style = :compact) -> Text {
  once = tidy(input, style)
  expect tidy(once, style) == once
  once
}

// ## Stanzas, fields and comments

test "stanzas are set apart by one empty line" {
  expect tidy("\n\nA: 1\nB: 2\n\n \t\n\nA: 3\n \nA: 4\n\n") == "A: 1\nB: 2\n\nA: 3\n\nA: 4\n"
}

test "a field's name keeps its spelling, and one space follows the colon" {
  expect tidy("pacKage:\t foo \nSection:a  b\nEmpty:  ") == "pacKage: foo\nSection: a  b\nEmpty:\n"
}

test "a byte order mark is dropped, and CR LF becomes LF" {
  expect tidy("\u{feff}A: 1\r\n\r\nDescription: 2\r\n 3\r\n") == "A: 1\n\nDescription: 2\n 3\n"
}

test "comments outside a list stay where they are" {
  text = "# alone\n\n# above\nA: 1\n#between \nDescription: x\n a\n# inside\n b\n# below\n\n# end\n"
  expect tidy(text) == text
}

test "a description keeps its lines, indentation and trailing spaces" {
  text = "Description: é, b|a\n one  two \n .\n   * item\n\ttab\n # no comment\n Depends: z, a\n"
  expect tidy(text) == text
}

test "folded, multiline and user-defined fields keep their continuation lines" {
  name = each(
    "Uploaders",
    "Binary",
    "Dgit",
    "Tag",
    "Description",
    "Changes",
    "Files",
    "Checksums-Md5",
    "Checksums-Sha1",
    "Checksums-Sha256",
    "Package-List",
    "Conffiles",
    "Environment",
    "Installed-Build-Depends",
    "Build-Tainted-By",
    "Binary-Only-Changes",
    "X-Note",
    "XB-Note",
  )
  text = "{name}: z,\n   b,  a \n\tc\n"
  expect tidy(text) == text
}

test "a form feed beside other text is kept" {
  text = "Description: \u{c}\n \u{c}a\n#\u{c}\n"
  expect tidied(text) == text
}

test "one run tidies a file's line ends, blank lines, spacing and lists together" {
  input = "\u{feff}\r\nSource:\tss \r\n \t\r\n\r\nPackage: pp\r\nDepends: ,zz|aa,,bb,bb,\r\n"
    + "Description:d\r\n two  spaces \r\n .\r\n\t* b, a\r\n\r\n"
  expect tidied(input)
    == "Source: ss\n\nPackage: pp\nDepends: bb, bb, zz | aa\n"
      + "Description: d\n two  spaces \n .\n\t* b, a\n"
}

// ## Lines that are reported

test "a file needs a field" {
  expect problems_in(each("", "\n \n", "# a\n")) == [Problem { line: 1, reason: :no_fields }]
}

test "a field may appear once in a stanza, however it's capitalized" {
  expect problems_in("A: 1\nB: 2\na: 3\nA:\n\nA: 4\n") == [
    Problem { line: 3, reason: :duplicate_field("a", 1) },
    Problem { line: 4, reason: :duplicate_field("A", 1) },
  ]
  expect problems_in("Package: pp\nDepends: aa\nDEPENDS: bb\n")
    == [Problem { line: 3, reason: :duplicate_field("DEPENDS", 2) }]
}

const one_line_names = """
  Source Package Version Architecture Maintainer Changed-By Section Priority Essential Protected
  Multi-Arch Standards-Version Homepage Installed-Size Package-Type Rules-Requires-Root Testsuite
  Format Date Distribution Urgency Closes Vcs-Browser Vcs-Arch Vcs-Bzr Vcs-Cvs Vcs-Darcs Vcs-Git
  Vcs-Hg Vcs-Mtn Vcs-Svn
  """

test "every continuation of a one-line field is reported, even past a comment" {
  name = each(each(one_line_names.words().list()), "VERSION", "XS-Vcs-Git", "Other")
  value = each("", " a")
  expect problems_in("{name}:{value}\n b\n# c\n\t.\nDescription: d\n e\n") == [
    Problem { line: 2, reason: :must_be_one_line(name) },
    Problem { line: 4, reason: :must_be_one_line(name) },
  ]
}

// An unknown name has to fit on one line too, so only a prefix shows that a name is known.
test "a one-line field is still one after XS-, XB- or XC-, but not after X-" {
  name = each(one_line_names.words().list())
  copied = "{each("XS-", "XB-", "xc-", "XSBC-")}{name}"
  expect problems_in("{copied}: a\n b\n")
    == [Problem { line: 2, reason: :must_be_one_line(copied) }]
  expect problems_in("X-{name}: a\n b\n") == []
}

test "a huge name isn't repeated in full for each continuation line" {
  expect problems_in("{"A".repeat(100_000)}: a\n b\n")
    == [Problem { line: 2, reason: :must_be_one_line("A".repeat(80)) }]
}

test "a continuation line needs a field above it" {
  above = each("# a\n# b\n", "Description: a\n\n", "Description: a\n \n", "\n# b\n")
  expect problems_in("{above} c\n") == [Problem { line: 3, reason: :nothing_to_continue }]
}

test "a mistake doesn't hide a forbidden continuation line" {
  expect problems_in(concat(["Package: a\nPackage: ", [u8(0xff)], "\n b\noops\n c\n"])) == [
    Problem { line: 2, reason: :not_utf8 },
    Problem { line: 2, reason: :duplicate_field("Package", 1) },
    Problem { line: 3, reason: :must_be_one_line("Package") },
    Problem { line: 4, reason: :missing_colon },
  ]
}

test "a variable or a URL that has lost its indentation is reported" {
  expect problems_in("Source: ss\n\nPackage: pp\nDepends: zz,\n$\{misc:Depends},\nDescription: d\n")
      .map(problem => problem.line)
    == [5]
  expect problems_in("Package: pp\nDescription: d\n See\nhttps://example.org/x\n")
      .map(problem => problem.line)
    == [4]
}

// dpkg takes such a false blank for the stanza's end, and refuses the next line.
test "a line of only white space is reported if it has a form feed or a vertical tab" {
  input = "Package: a\nDescription: x\n y\n {each("\u{c}", "\u{b}")}\n z\n"
  expect problems_in(input).map(problem => problem.line) == [4]
}

test "a false blank is reported wherever it is, whether or not it's indented" {
  above = each("", "Package: a", "Description: a", "X-Note: a", "# c")
  line = each("\u{c}", "\u{b} ", " \u{c}", "\t\u{b}\u{c} \r")
  expect problems_in("A: b\n{above}\n{line}\nB: c\n") == [Problem { line: 3, reason: :false_blank }]
}

test "an indented false blank doesn't hide a forbidden continuation line below it" {
  expect problems_in("Package: pp\n \u{c}\n more\n") == [
    Problem { line: 2, reason: :false_blank },
    Problem { line: 3, reason: :must_be_one_line("Package") },
  ]
}

test "a list is still checked at an indented false blank, and below it" {
  expect problems_in("Depends: a,\n \u{c}\n , b c\n") == [
    Problem { line: 2, reason: :false_blank },
    Problem { line: 2, reason: :unexpected("a package name", "\u{c}") },
    Problem { line: 3, reason: :unexpected("',' or '|'", "c") },
  ]
}

test "the lines below an unindented false blank belong to no field, and aren't reported" {
  expect problems_in("{each("Package", "Depends")}: a\n\u{c}\n b\n")
    == [Problem { line: 2, reason: :false_blank }]
}

// ## What a list may hold

test "each broken dependency is reported on its own line" {
  expect problems_in("Package: p\nDepends: a |,\n# c\n ok, b\n c, d (>= x)\nSuggests: |\n") == [
    Problem { line: 2, reason: :entry_cut_short("a package name") },
    Problem { line: 5, reason: :unexpected("',' or '|'", "c") },
    Problem { line: 5, reason: :unexpected("a version", "x") },
    Problem { line: 6, reason: :unexpected("a package name", "|") },
  ]
}

// dpkg reads this as one profile, named "nocheck><!nodoc", so a space would change its meaning.
test "two lists of profiles that touch are reported, and not pulled apart" {
  problems = problems_in("Build-Depends: a,\n b <!nocheck><!nodoc>\n")
  expect problems.map(problem => problem.line) == [2]
}

test "a list of dependencies, recommendations or suggestions may have alternatives" {
  name = each(
    "Depends",
    "Pre-Depends",
    "Recommends",
    "Suggests",
    "Build-Depends",
    "Build-Depends-Arch",
    "Build-Depends-Indep",
  )
  expect tidy("{name}: c, a (>= 1)\n | b\n") == "{name}: a (>= 1) | b, c\n"
}

test "a list such as Conflicts or Provides may not have alternatives" {
  name = each(
    "Enhances",
    "Breaks",
    "Conflicts",
    "Replaces",
    "Provides",
    "Built-Using",
    "Static-Built-Using",
    "Build-Conflicts",
    "Build-Conflicts-Arch",
    "Build-Conflicts-Indep",
  )
  expect problems_in("{name}: a (= 1)\n | b\n")
    == [Problem { line: 2, reason: :alternatives_not_allowed }]
}

test "a forbidden alternative is reported on its own line of the list" {
  expect problems_in("Package: pp\nConflicts: aa,\n bb | cc\n")
    == [Problem { line: 3, reason: :alternatives_not_allowed }]
}

test "what's provided or built in can only have an exact version" {
  name = each("Provides", "Built-Using", "Static-Built-Using")
  expect problems_in("{name}: a, b (= 1),\n c (>= 1)\nBreaks: d (<< 1)\n")
    == [Problem { line: 2, reason: :range_not_allowed }]
}

test "a list of conflicts or the like can have a range of versions" {
  name = each(
    "Enhances",
    "Breaks",
    "Conflicts",
    "Replaces",
    "Build-Conflicts",
    "Build-Conflicts-Arch",
    "Build-Conflicts-Indep",
  )
  expect tidy("{name}: b (<< 2),\n a\n") == "{name}: a, b (<< 2)\n"
}

// ## Sorting and spacing

test "groups are sorted, and the alternatives within them aren't" {
  expect tidied("Depends: z|a ,m(>=1),\n b |\n\ty  | c") == "Depends: b | y | c, m (>= 1), z | a\n"
}

test "variables go last, and repeats are kept" {
  expect tidied(`Depends: ${shlibs:Depends}, a-b, ${misc:Depends}, a (>= 2), a, a (<< 3), a`)
    == `Depends: a, a, a (<< 3), a (>= 2), a-b, ${misc:Depends}, ${shlibs:Depends}` + "\n"
}

test "spare commas are dropped" {
  expect tidied("Depends:\n , b,,\n , a,\nSuggests: ,\n") == "Depends: a, b\nSuggests:\n"
}

// dpkg merges the entries for one package from left to right, so their order decides what's built.
test "in a list with no alternatives, the entries for one package keep their order" {
  list = each(
    "Conflicts: foo:i386, foo (<< 2)\n",
    "Breaks: foo:any, foo (<< 2)\n",
    "Replaces: foo:i386, foo (<< 2)\n",
    "Build-Conflicts: foo <stage1>, foo (<< 2)\n",
    "Provides: foo (= 2), foo (= 1), foo\n",
  )
  expect tidied(list) == list
}

test "a list with no alternatives is sorted by name alone, and any other by all of its bytes" {
  input = """
    Source: ss
    Homepage:https://example.org/x
    Build-Conflicts: foo <stage1>, bar, foo (<< 2)

    Package: pp
    Depends: python3:any, foo (>= 1), python3-six, foo (<< 2)
    Conflicts: foo:i386, foo (<< 2)
    Provides: foo (= 2), foo (= 1), baz, foo

    """
  expect tidied(input) == """
    Source: ss
    Homepage: https://example.org/x
    Build-Conflicts: bar, foo <stage1>, foo (<< 2)

    Package: pp
    Depends: foo (<< 2), foo (>= 1), python3-six, python3:any
    Conflicts: foo:i386, foo (<< 2)
    Provides: baz, foo (= 2), foo (= 1), foo

    """
}

test "a tall list with no alternatives is sorted by name too, with variables last" {
  input = """
    Source: ss

    Package: pp
    Breaks: $\{x:Z}, foo-data, foo:any,
    # too old
     foo(<<2), $\{x:A}, bar
    Replaces: foo:i386, foo (<< 2)

    """
  expect tidied(input, :tall) == """
    Source: ss

    Package: pp
    Breaks:
     bar,
     foo:any,
    # too old
     foo (<< 2),
     foo-data,
     $\{x:A},
     $\{x:Z},
    Replaces:
     foo:i386,
     foo (<< 2),

    """
}

test "a colon inside a variable is part of the name, and one after it isn't" {
  expect tidied(`Breaks: ${x:Z}:any, l${x:Z}, ${x:Z}, l${x:A}-b, l${x:A}:any, l${x:A}, ${x:A}`)
    == `Breaks: l${x:A}:any, l${x:A}, l${x:A}-b, l${x:Z}, ${x:A}, ${x:Z}:any, ${x:Z}` + "\n"
}

// ## Comments in a list

test "a comment moves with the dependency below it" {
  expect tidied(each("Depends: z,\n# why\n y,\n x\n", "Depends: z\n# why\n , y\n , x\n"))
    == "Depends:\n x,\n# why\n y,\n z\n"
}

test "a comment among alternatives goes above them all" {
  expect tidied("Depends: z |\n# why\n y, a\n") == "Depends:\n a,\n# why\n z | y\n"
}

test "a comment that no dependency follows stays below the list" {
  expect tidied("Depends: b, a\n# c\n ,\n# d\nX: y\n") == "Depends: a, b\n# c\n# d\nX: y\n"
}

test "a tall list's comments go where any list's do" {
  expect tidied("Source: s\nBuild-Depends: z,\n# why\n y |\n# or\n x\n# below\n", :tall)
    == "Source: s\nBuild-Depends:\n# why\n# or\n y | x,\n z,\n# below\n"
}

// ## Folding

test "a list in a debian/control is folded when it's wider than 79 columns" {
  long = "z".repeat(63)
  expect "Depends: b | a, {long}".size == 79
  expect tidied("# c\n\nSource: s\n\nDepends: {long},\n b|a")
    == "# c\n\nSource: s\n\nDepends: b | a, {long}\n"
  expect tidied("# c\n\nSource: s\n\nDepends: {long}z, b|a")
    == "# c\n\nSource: s\n\nDepends:\n b | a,\n {long}z\n"
}

test "a list's name counts towards its width, and its old line breaks don't" {
  (b, c) = ("b".repeat(32), "c".repeat(32))
  expect tidied("Source: ss\n\nPackage: pp\nDepends: {c},\n {b},aa\nSuggests: {c},{b},aa\n")
    == "Source: ss\n\nPackage: pp\nDepends: aa, {b}, {c}\nSuggests:\n aa,\n {b},\n {c}\n"
}

// dpkg-deb refuses a list that starts on the line below its name.
test "outside a debian/control, a wide list goes on one line" {
  long = "z".repeat(80)
  above = each("Package: p\n", "Package: p\nSource: s\n", "Format: 1.0\nSource: s\n", "")
  expect tidied("{above}Depends: {long}, a\n# c\n") == "{above}Depends: a, {long}\n# c\n"
  expect tidied("{above}Depends: {long},\n a") == "{above}Depends: a, {long}\n"
}

test "a tall list has a line and a comma for each group, however short it is" {
  above = each("Source: s\n\nPackage: p\n", "# c\n\nSource: s\n", "Format: 1.0\nSource: s\n", "")
  expect tidied("{above}Depends: libc6(>=2.36),foo|bar\nSuggests: a\n", :tall)
    == "{above}Depends:\n foo | bar,\n libc6 (>= 2.36),\nSuggests:\n a,\n"
}

test "an empty list is just its name, even if it's tall" {
  expect tidied("Source: s\nBuild-Depends:{each("", " ,", "\n ,,")}\n# c\n", :tall)
    == "Source: s\nBuild-Depends:\n# c\n"
}

// dpkg-deb refuses both the empty first line and the last comma.
test "a binary package's lists are never tall" {
  above = each("Package: p\n", "Source: s\nPACKAGE: p\n", "# c\n\nPackage: p\n")
  expect tidied("{above}Depends:\n z,\n a,\n", :tall) == "{above}Depends: a, z\n"
  expect tidied("Depends: z, a\nPackage: p\n", :tall) == "Depends: a, z\nPackage: p\n"
}

// ## Lists that dpkg copies, which are only checked

test "a list such as XB-Depends is left as it's written" {
  name = each("XB-Depends", "xs-build-depends", "XBC-Breaks")
  list = each("{"z".repeat(80)},a", "z,\n# why\n a")
  text = "Source: s\n\nPackage: p\n{name}: {list}\n"
  expect tidied(text) == text
}

test "a list such as XB-Depends is never made tall" {
  expect tidied("Source: s\n\nPackage: p\nXB-Depends: z,a\nBreaks: b\n", :tall)
    == "Source: s\n\nPackage: p\nXB-Depends: z,a\nBreaks:\n b,\n"
}

test "a list such as XB-Breaks is still checked" {
  expect problems_in("XB-Breaks: a,\n b | c\n")
    == [Problem { line: 2, reason: :alternatives_not_allowed }]
}

test "a list that another field quotes is left as it's written" {
  input = """
    Source: ss
    Build-Depends:   bb,aa
    Build-Depends-Indep: dd,cc

    Package: pp
    XB-Depends: $\{S:Build-Depends}
    Suggests: zz, yy

    """
  expect tidied(input, :tall) == """
    Source: ss
    Build-Depends: bb,aa
    Build-Depends-Indep:
     cc,
     dd,

    Package: pp
    XB-Depends: $\{S:Build-Depends}
    Suggests:
     yy,
     zz,

    """
}

test "a quoted list is still checked" {
  input = "Source: ss\nBuild-Depends: aa bb\n\nPackage: pp\nDepends: $\{S:Build-Depends}, cc\n"
  expect problems_in(input) == [Problem { line: 2, reason: :unexpected("',' or '|'", "bb") }]
}

test "a description can quote a wide list, and a comment can't" {
  wide =
    "zlib1g-dev,libxml2-dev, libssl-dev (>= 3.0), libcurl4-openssl-dev, debhelper-compat (= 13)"
  package = """
    Package: pp
    Description: d
    # Not $\{S:Build-Conflicts}.
     Built with $\{S:Build-Depends}.

    """
  expect tidied("Source: ss\nbuild-depends: {wide}\nBuild-Conflicts: zz,yy\n\n{package}")
    == "Source: ss\nbuild-depends: {wide}\nBuild-Conflicts: yy, zz\n\n{package}"
}

test "a list is quoted by any line of any value, in any capitals and in either style" {
  quote = each(`${S:Breaks}`, `${S:bREAKS}`, `é$${S:${S:Breaks}}`, `${S:Depends}${S:Breaks}`)
  other = each("X-Note: {quote}", "\nOther: a {quote} b", "\nDescription: d\n# c\n # {quote}")
  text = "# top\n\n{each("Source", "Package")}: s\nBreaks: z,a\n{other}\n"
  expect tidied(text, each(Style.all)) == text
}

test "a list can quote itself, or be quoted by a list that's tidied" {
  expect tidied("Breaks: $\{S:Breaks},a\n") == "Breaks: $\{S:Breaks},a\n"
  expect tidied("Depends: z|$\{S:Breaks},a\nBreaks: z,a\n")
    == "Depends: a, z | $\{S:Breaks}\nBreaks: z,a\n"
}

test "a variable that only resembles a quote doesn't stop a list from being tidied" {
  other =
    each(`${s:Breaks}`, `${F:Breaks}`, `{S:Breaks}`, `${S:Breaks`, `${S: Breaks}`, `${S:Breaks2}`)
  expect tidied("Breaks: z,a\nX-Note: {other}\n") == "Breaks: a, z\nX-Note: {other}\n"
}

test "only the first stanza's lists can be quoted" {
  expect tidied("Breaks: z,a\n\nBreaks: z,a\nX-Note: $\{S:Breaks}\n")
    == "Breaks: z,a\n\nBreaks: a, z\nX-Note: $\{S:Breaks}\n"
}

test "a list that's named by a small s, or isn't in the first stanza, is still made tall" {
  description = "Description: d\n $\{s:Build-Depends} and $\{S:Breaks}\n"
  input = "Source: ss\nBuild-Depends: zz,aa\n\nPackage: pp\nBreaks: zz,aa\nXB-Depends:  zz,aa\n"
  expect tidied(input + description, :tall)
    == "Source: ss\nBuild-Depends:\n aa,\n zz,\n\n"
      + "Package: pp\nBreaks:\n aa,\n zz,\nXB-Depends: zz,aa\n{description}"
}
