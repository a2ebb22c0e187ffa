# Reviews

## 2027-01-06, of 172122c
Two bugs, both on rare input, and both against rule 7 in NOTES.md: "If my file builds a package, its
copy builds the same one." To see them, put the input in this debian/control, beside any changelog,
and run `dpkg-gencontrol` and `dpkg-deb --build debian/tmp` before and after. This was dpkg 1.21.22.

    Source: ss
    Maintainer: A <a@b.c>
    Build-Depends: aa, bb

    Package: pp
    Architecture: any
    Description: d

### Bug 1: after sorting, a package conflicts with versions that it allowed
- **Input:** add `Conflicts: foo:i386, foo (<< 2)`, and run `controlfmt --write .`
- **Right answer:** a copy that builds a package with both entries, as the file does, so that the
  native foo 2 can be installed beside it. Tidying never changes meaning (SPEC.md, rule 7).
- **What it did:** wrote `Conflicts: foo (<< 2), foo:i386`, with no message, and exited with 0. The
  package built from that has `Conflicts: foo`, which rules out every version. dpkg gives no warning
  either. The same happens with `--tall`, and to `Breaks: foo:any, foo (<< 2)`.
- Milder: `Depends: postfix | exim4, exim4 | postfix` builds `exim4 | postfix`, and its copy builds
  `postfix | exim4`, so the other package is preferred.

### Bug 2: folding a list breaks a field that quotes it by `${S:Build-Depends}`
- **Input:** add `XB-Depends: ${S:Build-Depends}`, and run `controlfmt --write --tall .`
- **Right answer:** a copy that builds a package with `Depends: aa, bb`, as the file does (rule 7).
- **What it did:** exited with 0, with no message, and dpkg-deb then refuses the package: "'Depends'
  field, missing package name". With `Depends: ${S:Build-Depends} | cc` and `Build-Depends: aa`,
  it's dpkg-gencontrol that fails.
- With the description line ` Built with ${S:Build-Depends}.` the build succeeds, but the one line
  `Built with aa, bb.` becomes three: `Built with`, `aa,` and `bb,.`
- Without `--tall`, the XB-Depends and the description go wrong too, if Build-Depends is on one line
  of over 79 columns. The usual `Depends: ${S:Build-Depends}, cc` is fine.

### Known gaps that could hurt a user, for the owner to decide
README.md or NOTES.md names each of these, so none is counted as a bug.
- **A last dependency that has lost its indentation passes, if it has a colon,** as the very common
  `${misc:Depends},` does. `--write` turns it into `${misc: Depends},`, which is still broken once
  it's indented again, and `--check` then exits with 0. The package is built without the dependency,
  before and after, with only a warning from dpkg. `python3:any,` is treated likewise.
- **A line of only spaces below a description splits the stanza.** In a DEBIAN/control with
  `Description: d`, ` one`, a line of one space, and `Depends: zz`, dpkg-deb points at that line.
  `--write` exits with 0 and makes it an empty line, so Depends is in a stanza of its own, and
  dpkg-deb now complains of "several package info entries".
- **A package whose debian is a link is skipped with no message,** as the owner has settled. If the
  tree has another package, `--check` exits with 0 though the skipped one is untidy, and `--write`
  rewrites upstream's tests/data/debian/control below it.
- **`--check --tall` passes lists that aren't tall** if the first stanza has a Package (the first
  open question in NOTES.md). That includes a debian/control that has lost the empty line between
  its Source and Package stanzas, for which nothing is reported.

### What was tried, and held
- 400 generated debian/control files with odd spacing, comments, variables and restrictions, in both
  styles, built by dpkg before and after. That found bug 1. Each copy was piped in again, and each
  file, whole or cut short, was compared with what `--diff` and `patch` make of it.
- Large files: 100,000 stanzas with LF and CR LF, lists of 300,000 groups (reversed, shuffled and
  repeated), 200,000 alternatives, 500,000 mistakes, and a real dpkg status file. Each took under a
  second, also with `--diff` and `--tall`, as did checking a tree of 20,000 packages.
- `--write` killed 50 times, run four at once, past a file size limit, and on a file that was being
  edited. No bytes were lost. Owners, extended attributes, hard links and 255-byte names.
- Paths: nested packages, links (named, dangling and looping), `..`, odd characters, the same file
  twice, and folders too deep to name. Wrong options, and closed standard streams.

## 2027-01-06, a second look, of 68cf3ea
The code is as it was for the review above, so both of its bugs are still open. No new kind of bug
was found. But bug 1 reaches further than it says, so a fix for just its inputs would leave these.
They're rare too, go in the same debian/control, and were built with dpkg 1.21.22. Each time,
`controlfmt --write .` exited with 0 and no message, and dpkg gave no warning about the list.

### Bug 1, with a build profile: the source package conflicts with every version
- **Input:** add `Build-Conflicts: foo <stage1>, foo (<< 2)` to the first stanza, and run
  `dpkg-source --build .` before and after.
- **Right answer:** a copy that builds the same .dsc (rule 7). The file's has
  `Build-Conflicts: foo <stage1>`, so an ordinary build may have foo 2 installed.
- **What it did:** wrote `Build-Conflicts: foo (<< 2), foo <stage1>`, whose .dsc has
  `Build-Conflicts: foo`. That rules out every foo in every build. The same happens with `--tall`,
  with `<!nocheck>`, and to Build-Conflicts-Indep.

### Bug 1, with no qualifier or profile: a package stops providing a version
- **Input:** add `Provides: foo (= 2), foo (= 1), foo` to the second stanza.
- **Right answer:** a copy that builds `Provides: foo, foo (= 1)`, as the file does (rule 7).
- **What it did:** wrote `Provides: foo, foo (= 1), foo (= 2)`, which builds `Provides: foo`. That
  no longer satisfies another package's `Depends: foo (= 1)`.

Replaces has the first review's form of it: the copy of `Replaces: foo:i386, foo (<< 2)` builds
`Replaces: foo`, so the package may overwrite the files of any foo.

### More gaps that could hurt a user, for the owner to decide
None is counted as a bug, since each follows from a rule in README.md or ends in an error.
- **A URL that ends a description and has lost its indentation passes, and is altered.** `--write`
  turns `https://example.org/x` into `https: //example.org/x`, and `--check` then exits with 0.
  dpkg drops the line with a warning, before and after. README.md gives this limit only for
  dependencies.
- **A comment that heads several dependencies ends up over the wrong ones.** The lines `# Tools`,
  `z`, `y`, `# Tests`, `b`, `a` of a list become `a`, `# Tests`, `b`, `y`, `# Tools`, `z`. No
  comment is lost, but y now reads as a test dependency, and a doesn't.
- **`patch -p1` can't apply a diff for an absolute path,** even one below the current folder, as in
  `controlfmt --diff "$PWD/team"`. Nor can it for a linked folder that leads out of the current one.
  Either way it says that it can't find the file.
- **`--write` refuses my own file if its mode is 664 and I'm not in its group.** It says why, exits
  with 2 and leaves the file alone. With mode 644 it's rewritten, and gets my group. README.md only
  asks that I may write the file and its folder, and doesn't mention groups.

### What was tried, and held
- 30,000 generated lists of two or three groups that name the same packages, with versions,
  architectures and profiles, put through dpkg's own simplifier before and after. That found the
  cases above. No Depends or Build-Depends changed in what satisfies it. Tall Built-Using lists,
  and tall lists whose variables are empty, build as before.
- Refused permissions, with root's capabilities dropped: unreadable and read-only files and folders
  among good ones. Each was named, the rest were handled, and the exit code was 2. Access lists are
  kept, and a folder's default one isn't picked up.
- `--write` on locked files, beside an editor's backups, and stopped by SIGINT, SIGTERM and SIGHUP.
  No bytes were lost, and the next run removed the hidden file.
- Slow, non-blocking pipes on all three streams, and several pipes as paths. An empty path, `/./`
  before a link, names that differ only in bytes that aren't UTF-8, and a package 900 folders deep.
  `git apply` takes the diffs too.
- Other large shapes: 500,000 fields in a stanza, as many comments, variables or profiles in a list,
  one huge group among 50,000 small ones, and a description of 2,000,000 lines. Each took under a
  second and 240 MB, with `--tall` and with `--diff`.
