# controlfmt

Checks a Debian control file, and prints either a copy with its dependency lists tidied or the
mistakes with their line numbers. It never changes the file.

    stet build                    # writes tmp/main
    tmp/main example/control      # prints what's in example/control.tidy

With no file, or with `-`, it reads standard input:

    $ printf 'Depends: zsh|bash,libc6(>=2.36),\n' | tmp/main
    Depends: libc6 (>= 2.36), zsh | bash

    $ printf 'Package: a\n b\nDepends: c d\n' | tmp/main
    <stdin>:2: Package must fit on one line, so it can't be continued
    <stdin>:3: expected ',' or '|', but found 'd'

It exits with 0 for a copy, 1 for mistakes, and 2 for a wrong command line or a failed read or
write. To replace a file, write the copy under another name and then move it, since `> control`
would empty the file before it's read.

## What it tidies
- Dependency lists are sorted by their bytes, with `${variables}` last. A group of alternatives is
  sorted as a whole and keeps its order. Spacing is evened out, and spare commas are dropped.
- A list goes on one line if that fits in 79 columns, and otherwise gets a line for each group.
  Outside a debian/control, a list that was on one line stays on one, as Policy asks.
- A comment in a list moves with the group below it, and that list gets a line for each group.
- One space follows a field's colon, and one empty line separates stanzas. Stanzas and fields keep
  their order, and the continuation lines of all other fields are copied exactly.

## What it checks
It reports bad UTF-8, lines that aren't fields, bad field names, repeated fields and forbidden
continuation lines. In dependency lists it checks package names, `:any` and other qualifiers,
versions, `[architectures]` and `<profiles>`.

| Fields | Continuation lines | Other rules |
|-|-|-|
| Depends, Pre-Depends, Recommends, Suggests, Build-Depends (-Arch, -Indep) | refolded | |
| Enhances, Breaks, Conflicts, Replaces, Build-Conflicts (-Arch, -Indep) | refolded | no alternatives |
| Provides, Built-Using, Static-Built-Using | refolded | no alternatives, and only `=` |
| Description, Changes, Files, Checksums-Md5 (-Sha1, -Sha256), Package-List, Conffiles, Environment | kept | |
| Uploaders, Binary, Dgit, Tag, Installed-Build-Depends, user-defined `X-` and `X[SBC]-` fields | kept | |
| Any other | reported | |

## What's left out
- Which fields a stanza needs, and the values of fields that aren't dependency lists.
- The differences between kinds of control file. Comments, empty fields, variables, restrictions and
  folded lists are accepted in all of them, though Policy keeps them for debian/control.
- Whether a package, an architecture or a profile exists, and whether dependencies are redundant.
- Signed files, which are refused, and other formats that look alike, such as debian/copyright and
  debian/tests/control.
- A variable that stands for punctuation, as in `foo ${version-limit}`, which is reported.

## What's proved, and what's tested
Proved, for every input:
- A file is refused, and the line is named, if a continuation line follows a one-line field or no
  field. Which fields those are, and recognizing fields, comments and blank lines, are only tested.
- Sorting moves whole groups, and never loses, repeats or alters one. Parsing the groups and
  writing them out are only tested.
- The lines below a description's first are written just as they were collected. Collecting them
  and joining the output are only tested.
- A copy is printed only for a file that was accepted, and mistakes only for one that wasn't.
- No input makes it panic, though one can be too large for memory. It holds the whole file.

Only tested: the rest, including that formatting again changes nothing and that no stanza, field or
comment is lost. The tests use examples, a model on generated files, and damaged files. One script
checks that dpkg's own parser reads the same meaning before and after, and another runs large files.
