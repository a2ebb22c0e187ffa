# controlfmt

Checks a Debian control file, and prints either a copy with its dependency lists tidied or the
mistakes with their line numbers. It never changes the file.

    stet build                    # writes tmp/main
    tmp/main example/control      # prints what's in example/control.tidy

With no file, or with `-`, it reads standard input:

    $ printf 'Depends: zsh|bash,libc6(>=2.36),\n' | tmp/main
    Depends: libc6 (>= 2.36), zsh | bash

    $ printf 'Package: a\n b\nDepends: c d\n' | tmp/main
    <stdin>:2: Package must fit on one line, so it can't be continued
    <stdin>:3: expected ',' or '|', but found 'd'

It exits with 0 for a copy, 1 for mistakes, and 2 for a wrong command line or a failed read or
write. To replace a file, write the copy under another name and then move it, since `> control`
would empty the file before it's read.

## What it tidies
- Dependency lists are sorted by their bytes, with `${variables}` last. A group of alternatives is
  sorted as a whole and keeps its order. Spacing is evened out, and spare commas are dropped.
- A list goes on one line if that fits in 79 columns, and otherwise gets a line for each group.
  Outside a debian/control it goes on one line however wide it is, as Policy asks.
- A comment in a list moves with the group below it, and that list gets a line for each group.
- A list such as `XB-Depends` is checked but not tidied, since dpkg copies its lines into a built
  file.
- One space follows a field's colon, and one empty line separates stanzas. Stanzas and fields keep
  their order, and the continuation lines of all other fields are copied exactly.

## What it checks
It reports bad UTF-8, lines that aren't fields, bad field names, repeated fields and forbidden
continuation lines. In dependency lists it checks package names, `:any` and other qualifiers,
versions, `[architectures]` and `<profiles>`.

| Fields | Continuation lines | Other rules |
|-|-|-|
| Depends, Pre-Depends, Recommends, Suggests, Build-Depends (-Arch, -Indep) | refolded | |
| Enhances, Breaks, Conflicts, Replaces, Build-Conflicts (-Arch, -Indep) | refolded | no alternatives |
| Provides, Built-Using, Static-Built-Using | refolded | no alternatives, and only `=` |
| Description, Changes, Files, Checksums-Md5 (-Sha1, -Sha256), Package-List, Conffiles, Environment, Binary-Only-Changes | kept | |
| Uploaders, Binary, Dgit, Tag, Installed-Build-Depends, Build-Tainted-By, user-defined `X-` and `X[SBC]-` fields | kept | |
| Any other | reported | |

## What's left out
- Which fields a stanza needs, and the values of fields that aren't dependency lists.
- The differences between kinds of control file. Comments, empty fields, variables, restrictions and
  folded lists are accepted in all of them, though Policy keeps them for debian/control.
- Whether a package, an architecture or a profile exists, and whether dependencies are redundant.
- Signed files, which are refused, and other formats that look alike, such as debian/copyright and
  debian/tests/control.
- A variable that stands for punctuation, as in `foo ${version-limit}`, or that's inside another
  variable. Both are reported.

## What's proved, and what's tested
Proved, for every input that fits in memory (it holds the whole file):
- **A forbidden continuation line is always reported.** The file is refused, and the line is named,
  if it follows a one-line field or no field. Which fields those are is proved against a second
  list. Below a line that can't be read, only that line is sure to be named.
- **Tidying never changes meaning.** The copy has the same stanzas and fields in the same order. A
  dependency list has the same groups, each with its comments and with its alternatives in their
  order. Every other field has the same value, but for the spaces around it, and the same lines
  below it byte for byte, so a description keeps its lines and indentation. No comment is lost.
- **Formatting the copy again changes nothing,** and a copy is never refused.
- Every list that's tidied is sorted, and is spaced and folded as described above. So outside a
  debian/control it's on one line, unless it has a comment.
- A file is accepted just when it has a field and passes the checks above. Which words count as a
  package name, a version, an architecture or a profile is only tested, since the claims ask the
  code.
- An accepted file's whole copy goes to standard output, and nothing else does, unless writing
  fails, which exits with 2. A refused file gets no copy, exits with 1, and has a line printed for
  each mistake that was found, in the order of their lines. There's always at least one.
- No file is changed, no input makes it panic, and tidying always ends.

The proofs stop at these, which are only tested:
- That *all* of a refused file's other mistakes are found, and on the right lines: bad bytes,
  repeated fields and broken dependencies.
- How each mistake is printed: its words, and that the number shown is the line that was found.
- That the claims read the format as Debian does, and so that dpkg accepts a copy. They go by
  `src/format.stet` for what a file means, `src/grammar.stet` for which are valid, and
  `src/layout.stet` for what a copy looks like.
- Parsing the command line, and the time and memory that a large file takes.

The tests use examples, a model on generated files of every kind, and damaged files, whose meaning a
separate reader compares before and after. Scripts check that dpkg's own parser reads the same
meaning before and after, that dpkg-deb builds the same package, that the files which dpkg writes
for a sample package are accepted, and that large files work. No rule is left to a check at run
time.

To read the claims, start with `tidy` in `src/control.stet`, `src/promises.stet` and
`src/main.stet`. The lemmas are in `src/proofs/`. A change to a rule or to the layout has to be made
both in the code and in whichever of the three files above describes it.
