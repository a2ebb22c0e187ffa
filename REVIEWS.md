# Reviews

## 2027-01-06, of 172122c
Two bugs, both on rare input, and both against rule 7 in NOTES.md: "If my file builds a package, its
copy builds the same one." To see them, put the input in this debian/control, beside any changelog,
and run `dpkg-gencontrol` and `dpkg-deb --build debian/tmp` before and after. This was dpkg 1.21.22.

    Source: ss
    Maintainer: A <a@b.c>
    Build-Depends: aa, bb

    Package: pp
    Architecture: any
    Description: d

### Bug 1: after sorting, a package conflicts with versions that it allowed
- **Input:** add `Conflicts: foo:i386, foo (<< 2)`, and run `controlfmt --write .`
- **Right answer:** a copy that builds a package with both entries, as the file does, so that the
  native foo 2 can be installed beside it. Tidying never changes meaning (SPEC.md, rule 7).
- **What it did:** wrote `Conflicts: foo (<< 2), foo:i386`, with no message, and exited with 0. The
  package built from that has `Conflicts: foo`, which rules out every version. dpkg gives no warning
  either. The same happens with `--tall`, and to `Breaks: foo:any, foo (<< 2)`.
- Milder: `Depends: postfix | exim4, exim4 | postfix` builds `exim4 | postfix`, and its copy builds
  `postfix | exim4`, so the other package is preferred.

### Bug 2: folding a list breaks a field that quotes it by `${S:Build-Depends}`
- **Input:** add `XB-Depends: ${S:Build-Depends}`, and run `controlfmt --write --tall .`
- **Right answer:** a copy that builds a package with `Depends: aa, bb`, as the file does (rule 7).
- **What it did:** exited with 0, with no message, and dpkg-deb then refuses the package: "'Depends'
  field, missing package name". With `Depends: ${S:Build-Depends} | cc` and `Build-Depends: aa`,
  it's dpkg-gencontrol that fails.
- With the description line ` Built with ${S:Build-Depends}.` the build succeeds, but the one line
  `Built with aa, bb.` becomes three: `Built with`, `aa,` and `bb,.`
- Without `--tall`, the XB-Depends and the description go wrong too, if Build-Depends is on one line
  of over 79 columns. The usual `Depends: ${S:Build-Depends}, cc` is fine.

### Known gaps that could hurt a user, for the owner to decide
README.md or NOTES.md names each of these, so none is counted as a bug.
- **A last dependency that has lost its indentation passes, if it has a colon,** as the very common
  `${misc:Depends},` does. `--write` turns it into `${misc: Depends},`, which is still broken once
  it's indented again, and `--check` then exits with 0. The package is built without the dependency,
  before and after, with only a warning from dpkg. `python3:any,` is treated likewise.
- **A line of only spaces below a description splits the stanza.** In a DEBIAN/control with
  `Description: d`, ` one`, a line of one space, and `Depends: zz`, dpkg-deb points at that line.
  `--write` exits with 0 and makes it an empty line, so Depends is in a stanza of its own, and
  dpkg-deb now complains of "several package info entries".
- **A package whose debian is a link is skipped with no message,** as the owner has settled. If the
  tree has another package, `--check` exits with 0 though the skipped one is untidy, and `--write`
  rewrites upstream's tests/data/debian/control below it.
- **`--check --tall` passes lists that aren't tall** if the first stanza has a Package (the first
  open question in NOTES.md). That includes a debian/control that has lost the empty line between
  its Source and Package stanzas, for which nothing is reported.

### What was tried, and held
- 400 generated debian/control files with odd spacing, comments, variables and restrictions, in both
  styles, built by dpkg before and after. That found bug 1. Each copy was piped in again, and each
  file, whole or cut short, was compared with what `--diff` and `patch` make of it.
- Large files: 100,000 stanzas with LF and CR LF, lists of 300,000 groups (reversed, shuffled and
  repeated), 200,000 alternatives, 500,000 mistakes, and a real dpkg status file. Each took under a
  second, also with `--diff` and `--tall`, as did checking a tree of 20,000 packages.
- `--write` killed 50 times, run four at once, past a file size limit, and on a file that was being
  edited. No bytes were lost. Owners, extended attributes, hard links and 255-byte names.
- Paths: nested packages, links (named, dangling and looping), `..`, odd characters, the same file
  twice, and folders too deep to name. Wrong options, and closed standard streams.
