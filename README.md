# controlfmt

controlfmt is a command for people who maintain Debian packages. It checks a control file, such as
debian/control, and gives you either a tidied copy or the file's mistakes with their line numbers.

Tidying sorts the dependency lists, evens out their spacing and folds the long ones. Alternatives,
as in `mawk | gawk`, stay together in your order of preference, and descriptions keep their lines.

It's proved that tidying keeps what a file says, that tidying a copy changes nothing, and that a
forbidden continuation line is always reported. That dpkg builds the same package from the copy is
only tested. [What's proved, and what's tested](#whats-proved-and-whats-tested) has the full lists,
and [Limits](#limits) says what to watch for.

## Check, preview and rewrite a package
Run these commands from the top of a checkout. The first builds the program as tmp/main, and the
others make an untidy package to try it on.

    stet build
    mkdir -p tmp/hello/debian
    cp example/control tmp/hello/debian/control

`--check` names each file that tidying would change, and exits with 3 if there is one.

    $ tmp/main --check tmp/hello
    tmp/hello/debian/control

`--diff` previews the changes. You can save what it prints, and apply that with `patch -p1`.

    $ tmp/main --diff tmp/hello
    --- a/tmp/hello/debian/control
    +++ b/tmp/hello/debian/control
    @@ -1,13 +1,14 @@
     Source: hello
    -Maintainer:   Ann Example <ann@example.org>
    -Build-Depends: texinfo <!nodoc>, debhelper-compat(=13),
    +Maintainer: Ann Example <ann@example.org>
    +Build-Depends:
    + debhelper-compat (= 13),
     # Only Linux has this.
    -  libselinux1-dev[linux-any]
    + libselinux1-dev [linux-any],
    + texinfo <!nodoc>

     Package: hello
     Architecture: any
    -Depends: ${shlibs:Depends},mawk|gawk,
    -   libc6(>=2.36),
    +Depends: libc6 (>= 2.36), mawk | gawk, ${shlibs:Depends}
     Description: prints a greeting
      It can greet:
      .

`--write` makes those changes, and names each file that it replaces. It's the only option that ever
changes a file. The check then prints nothing, and exits with 0.

    $ tmp/main --write tmp/hello
    tmp/hello/debian/control
    $ tmp/main --check tmp/hello

Each of the three takes any number of files and folders, and searches a folder for packages. So in
CI, with the program installed as `controlfmt`, the step `controlfmt --check .` fails unless it
finds a package and all that it finds are valid and tidy.

With none of the three, the program prints the copy of one file, as `tmp/main example/control` does.
Don't redirect that to the same file, since the shell would empty it before it's read. With no file,
or with `-`, it reads standard input. A file that has mistakes gets messages and no copy.

    $ printf 'Depends: zsh|bash,libc6(>=2.36),\n' | tmp/main
    Depends: libc6 (>= 2.36), zsh | bash

    $ printf 'Package: a\n b\nDepends: c d\n' | tmp/main
    <stdin>:2: Package must fit on one line, so it can't be continued
    <stdin>:3: expected ',' or '|', but found 'd'

## What's proved, and what's tested
These are proved for every file that fits in memory, in both the usual style and that of `--tall`,
which gives each dependency a line. A *group* is what lies between two commas of a list.

About a file and its copy:
- **A forbidden continuation line is always reported.** If an indented line follows a one-line
  field, or no field, the file is refused and that line is among its mistakes. Below a line that
  can't be read at all, only the unreadable line is sure to be named.
- An unindented line that isn't a field or a comment is always reported, as `${misc:Depends},` is.
  So is a line of only white space that has a form feed or a vertical tab.
- **Tidying never changes what the file says.** Stanzas and fields keep their order, and no comment
  is lost. A dependency list has the same groups, each with its comments and with its alternatives
  in their order. Any other field keeps its value and the lines below it, so a description keeps
  its lines and indentation. The spaces around a value may change, and CR LF becomes LF.
- In a list that allows no alternatives, **the entries for one package keep their order.**
- **A list in the first stanza keeps its value and its lines if a field quotes it,** as
  `${S:Build-Depends}` does.
- **Formatting the copy again in the same style changes nothing,** and a copy is never refused.
- **Adding a group to a tall list adds one line to the copy,** and changes no other, comments aside.
  That doesn't cover a group that changes which lists are quoted.
- Lists are sorted, spaced and folded as described below. A binary package's control file gets the
  same copy with `--tall` as without.
- A file is accepted if it has a field and passes the checks below, and is refused otherwise.

About the command:
- With no option, or just `--tall`, an accepted file's whole copy is all that goes to standard
  output. If printing fails, it exits with 2. A refused file gets no copy and exits with 1. Each
  mistake that was found is printed, in the order of the lines, and there's always at least one.
- If printing the help fails, it exits with 2.
- **Only `--write` changes a file,** and only by replacing it with its copy. A tidy file, or one
  with mistakes, is never written.
- **The options agree on which files are untidy.** Each untidy file gets its name printed, its diff
  printed, or is replaced, unless reading, writing or printing fails.
- Every file that was found is handled, whatever becomes of the others, and the exit code is the
  first in the table below that applies to any of them.
- No input makes it panic, and tidying always ends.

**It isn't proved that dpkg builds the same package from a copy.** The proofs go by this project's
own account of the format, and only tests compare that with dpkg.

These too are only tested:
- Which words count as a package name, a version, an architecture or a profile.
- That *all* of a refused file's bad bytes, repeated fields and broken dependencies are found, on
  the right lines, and that `--tall` finds the same ones.
- The text of each message, including the file name and line number that it shows.
- That `--check`, `--diff` and `--write` print every mistake that was found, and put nothing on
  standard output but the untidy files' names or diffs.
- Which files a path stands for, in what order and under what names, and how a name is printed.
- That a replacement is all or nothing, keeps permissions and links, and leaves no other file.
- That `patch` applies a diff. The diff library proves that its hunks lead to the copy.
- Parsing the command line, and the time and memory that a large file takes.

The tests use examples, a model on generated files of every kind, and damaged files, whose meaning a
separate reader compares before and after. Scripts check that dpkg's own parser reads the same
meaning before and after, that it merges short lists of one package's entries in the same way, that
dpkg-deb builds the same package, and that large files work, all in both styles, and that the files
which dpkg writes for a sample package are accepted. The options are compared with a model on
generated trees, and `--write` meets a simulated kill, power loss, failing disk, editor or second
run at each of its file operations. A script applies diffs with the real `patch`. No rule is left to
a check at run time.

## What it tidies
- Dependency lists are sorted by their bytes, with `${variables}` last. A group of alternatives is
  sorted as a whole and keeps its order. Spacing is evened out, and spare commas are dropped.
- A list that allows no alternatives, such as Conflicts, is sorted by the package's name alone,
  without its qualifier, version, architectures or profiles. A colon inside a variable is part of
  the name. The entries for one package keep their order, since dpkg merges them from left to right.
- Unless it's tall, a list goes on one line if that fits in 79 columns, and otherwise gets a line
  for each group. Outside a debian/control it goes on one line however wide it is, as Policy asks.
- A comment in a list moves with the group below it, and that list gets a line for each group.
- A list such as `XB-Depends` is checked but not tidied, since dpkg copies its lines into a built
  file.
- So is a list in the first stanza, if any line of any field's value quotes it as `${S:NAME}`, with
  NAME in any capitals. That holds in both styles, with no message, even where tidying would do no
  harm. A quote in a comment doesn't count.
- One space follows a field's colon, and one empty line separates stanzas. Stanzas and fields keep
  their order, and the continuation lines of all other fields are copied exactly.

### One dependency to a line
With `--tall`, a list's name stands alone, and each group follows on its own line and ends in a
comma, however short the list is. So a commit that adds a dependency shows one line.

    $ printf 'Depends: libc6(>=2.36), foo|bar\n' | tmp/main --tall
    Depends:
     foo | bar,
     libc6 (>= 2.36),

An empty list is still just its name. The order, the spacing, the comments and the mistakes are the
same as without it. Give it alone, or before or after one of `--check`, `--diff` and `--write`,
which then go by the tall copy, as in `controlfmt --check --tall .`

dpkg-deb refuses a tall list, so `--tall` makes no difference to the lists that it would read. Those
are the lists that are only checked, and all of those in a binary package's control file, such as
DEBIAN/control, which is any file whose first stanza has a Package. There's no message about them,
and `--check --tall` doesn't ask for them to be tall. The option applies to any other file, even a
.dsc, though Policy only lets a debian/control fold its lists.

## What it checks
It reports bad UTF-8, lines that aren't fields, bad field names, repeated fields and forbidden
continuation lines. In dependency lists it checks package names, `:any` and other qualifiers,
versions, `[architectures]` and `<profiles>`.

An unindented line isn't a field if it begins with `${`, or if its first colon is followed directly
by `//`. The message suggests indenting it. `Homepage:https://example.org/x` is a field.

A *false blank*, which is a line of only white space that has a form feed or a vertical tab, is
reported. A line of only spaces and tabs separates stanzas, with no warning, even below a
description.

| Fields | Continuation lines | Other rules |
|-|-|-|
| Depends, Pre-Depends, Recommends, Suggests, Build-Depends (-Arch, -Indep) | refolded | |
| Enhances, Breaks, Conflicts, Replaces, Build-Conflicts (-Arch, -Indep) | refolded | no alternatives |
| Provides, Built-Using, Static-Built-Using | refolded | no alternatives, and only `=` |
| Description, Changes, Files, Checksums-Md5 (-Sha1, -Sha256), Package-List, Conffiles, Environment, Binary-Only-Changes | kept | |
| Uploaders, Binary, Dgit, Tag, Installed-Build-Depends, Build-Tainted-By, user-defined `X-` and `X[SBC]-` fields | kept | |
| Any other | reported | |

## Files and folders
With no option, or just `--tall`, the program takes one file at most, and no folder. The rest of
this section is about `--check`, `--diff` and `--write`.

A file is *untidy* if it's accepted and its copy differs from it in any byte. A tidy file prints
nothing.

| Option | For each untidy file |
|-|-|
| `--check` | Prints its name on a line. |
| `--diff` | Prints a unified diff, headed `--- a/NAME` and `+++ b/NAME`, with three lines of context. |
| `--write` | Replaces it with its copy, and then prints its name. |

### Paths
Paths are handled in the order given.
- A folder that has a debian/control stands for that file alone, since any deeper ones are
  upstream's test data.
- Any other folder stands for whatever its subfolders stand for, in byte order of their names. The
  search skips folders whose names begin with a dot, and follows no symbolic link.
- A folder that you name and that yields no file is a failure.
- A file's name, in messages too, is the path as given, joined by one slash to what was found below
  it, with any leading `./` dropped. So `.` gives `debian/control`. A file that comes up again is
  handled only the first time, even under another name.
- With no path, or `-`, `--check` and `--diff` read standard input, named `<stdin>`. For `--write`
  either is a wrong command line, and nothing is written.

Each file stands alone. One with mistakes gets its messages on standard error, and isn't changed. A
file that can't be read or written, or a folder that can't be searched, gets a message that names
it. Either way, the rest are still handled.

A name that has a line feed is listed in quotes, as git does it. In a diff's header, a name that has
a space is followed by a tab, and one that has a control character or ends in a space is quoted, so
that `patch` can read it.

### Writing
A file holds either its old bytes or its whole copy, even if the disk fills or the run is killed.
The copy is written beside it and renamed, so you need to be allowed to write both the file and its
folder.
- A tidy file isn't written at all, so it keeps its modification time.
- A rewritten file keeps its permissions, apart from the set-ID and sticky bits. If it was someone
  else's, it becomes yours, unless you're root.
- A symbolic link that you name is followed, and stays a link.
- A run that ends by itself leaves no other file behind. A killed one may leave a hidden file, which
  the next rewrite of that file removes.

## Exit codes
The program exits with the first of these codes that applies.

| Code | When |
|-|-|
| 2 | The command line is wrong, a read, write or search failed, or a named folder yields no file. |
| 1 | A file has mistakes. |
| 3 | `--check` or `--diff` found an untidy file. |
| 0 | Otherwise. |

## Limits
### What a copy may change
If a file builds a package or a source package, its copy builds the same one, in either style,
within these limits:
- The order of a list's groups may differ.
- Where two groups offer the same alternatives in different orders, as in
  `postfix | exim4, exim4 | postfix`, dpkg keeps one, and sorting may change which. The same goes
  for two spellings of one dependency, as in `foo (>= 1), foo (>= 0:1)`.
- What a variable stands for isn't seen, nor is a quote in another file.

A comment that heads several dependencies moves with only the first of them, so the others may end
up below another comment.

### What isn't checked
- It doesn't check which fields a stanza needs, or the values of fields that aren't dependency
  lists.
- It doesn't check whether a package, an architecture or a profile exists, or whether dependencies
  are redundant.
- Every kind of control file gets the same checks. Comments, empty fields, variables, restrictions
  and folded lists are accepted in all of them, though Policy keeps them for debian/control, and
  dpkg-deb may refuse them.
- A line that has lost its indentation passes if its first word has a colon, unless it begins with a
  variable or is a URL. An unindented `python3:any,` or `libfoo${abi:Version},` is read as a field,
  as dpkg reads it.

### What isn't supported
- Signed files are refused.
- Other formats that look alike, such as debian/copyright and debian/tests/control, aren't covered.
- A variable is reported if it's inside another, or if it stands for punctuation, as in
  `foo ${version-limit}`, which can't be told from a missing comma.

### Searching, patching and writing
- A folder whose debian or debian/control is a symbolic link isn't a package. The search goes on
  below it, where it may find upstream's test data.
- `patch -p1` can't apply the diff for an absolute path, even one below the current folder. It only
  takes names below that folder, and refuses one that has `..` in it.
- A diff for a symbolic link that you name keeps the link's name, which `patch` refuses too. Use
  `--write`, or name the file that the link leads to.
- `--write` refuses a group-writable file whose group you're not in. It says why, and leaves the
  file alone.

## Working on it
`stet test --fix` runs the tests. A change has to pass `stet prove --thorough`, and then
`stet test --thorough --scripts`. NOTES.md lists the rules that must always hold.

In the code, start with `tidy` in `src/control.stet`, which turns a file into its copy or its
mistakes. `src/plans.stet` decides which lists it tidies, and how they're folded. The command around
it is in `src/main.stet` and `src/batch.stet`.

To read the claims, start with `src/promises.stet`, and then those on `tidy` and on the command. The
lemmas are in `src/proofs/`. The claims go by `src/format.stet` for what a file means,
`src/grammar.stet` for which files are valid, and `src/layout.stet` for what a copy looks like.
Those three are kept apart from the code on purpose, so a change to a rule or to the layout has to
be made both in the code and in whichever of them describes it.

The examples in `src/control.tests` and `src/main.tests` are grouped by subject. The tests on
generated input are in `src/model.tests`, `src/bad_lines.tests`, `src/damaged_files.tests` and
`src/trees.tests`. The scripts in `test/` run the built program.
