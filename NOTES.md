# Notes

## Rules that must always hold
1. A continuation line where none is allowed is always reported, with its line number.
2. No dependency is lost, added or altered, and alternatives stay together in the order I wrote them.
   In a list that allows no alternatives, the entries for one package keep their order too.
3. A description keeps its lines and their indentation.
4. Every stanza and field stays, in its order, and no comment is lost.
5. Formatting the output again changes nothing.
6. For each file I get a tidied copy or errors, never both. Only `--write` ever changes a file.
7. If my file builds a package or a source package, its copy builds the same one, in either style,
   within these limits:
   - The order of a list's groups may differ.
   - Where two groups offer the same alternatives in different orders, as in
     `postfix | exim4, exim4 | postfix`, dpkg keeps one, and sorting may change which. The same goes
     for two spellings of one dependency, as in `foo (>= 1), foo (>= 0:1)`.
   - What a variable stands for isn't seen, nor is a quote in another file.
8. After `--write`, every file holds its old bytes or exactly the copy that the plain command prints
   for it, even if the disk fills or the run is killed.
9. `--check` names just the files that `--write` would replace, and applying `--diff` gives the same
   bytes. After a `--write` that exits with 0, `--check` on the same paths exits with 0.
   With `--tall`, rules 5, 8 and 9 hold of the tall copy, when each command is given it.
10. Comments aside, adding a group to a list that `--tall` lays out adds one line to the copy, and
    changes no other, unless the group quotes a list, as by `${S:Build-Depends}`.

## Other rules that a user would notice
- `--tall` gives no message where it leaves a list alone, and `--check --tall` passes that list.
- `--tall` applies to a .dsc, as to any file whose first stanza has no Package.
- A dependency list may be folded in any kind of control file, though Policy 7.1 allows it only in a
  debian/control.
- A field that we don't know can't be continued, unless it's user-defined (`X-`, `XS-` and so on).
  So a folded XS-Go-Import-Path is accepted, and the Go-Import-Path in its .dsc is refused.
- A line of only spaces and tabs separates stanzas, with no warning, even below a description.
- A line that's reported for its form feed or vertical tab doesn't end its stanza, so the indented
  lines below it aren't reported as having no field.
- Comments, variables and restrictions pass in every kind of file, even where dpkg-deb refuses them.
- `foo ${version-limit}` is reported, since it can't be told from a missing comma.
- CR LF becomes LF, and a byte order mark is dropped. Any other carriage return is reported.
- A continuation of a line that can't be read isn't reported, since its field isn't known.
- A file with no fields is reported, at line 1.
- A space between a field's name and its colon is reported.
- Field names are matched whatever their capitals, and keep their spelling.
- `XS-`, `XB-` or `XC-` before a known field's name gets that field's checks. A plain `X-` doesn't.
- A file counts as a debian/control if its first stanza has a Source, and no Package or Format.
- A file counts as a binary package's if its first stanza has a Package, even if it lacks other
  fields that dpkg-deb needs, or has more stanzas.
- The first stanza is the first that has a field. Its lists can be quoted in any kind of file, and
  only by a capital S, as in dpkg: `${s:Build-Depends}` isn't a quote.
- In a dependency, a package name may have capitals or be one character long, as dpkg allows.
- A version has to start with a digit or a variable.
- The obsolete operators `<` and `>` are reported and not rewritten, since they're often a slip.
- `<a><b>` is reported and not given its space, since dpkg reads it as one profile.
- Architectures in one pair of brackets are all negated, or none is.
- Only the first mistake between two commas is reported.
- A repeated dependency is kept, and only a tall list has a comma after its last group.
- A comment in the middle of a group goes above it. One that no group follows stays below the list.
- The message for a forbidden continuation line quotes at most 80 bytes of the field's name.
- The message for an unknown option suggests any that it resembles, which may be `--tall`.
- Two names are the same file if they have the same real path. Hard links count as separate files,
  and `--write` parts them.
- Only a regular file counts as a folder's debian/control. A folder whose debian or debian/control
  is a symbolic link isn't a package, and the search goes on below it.
- A diff for a symbolic link that I name keeps the link's name, though `patch` refuses it.
- `--write` leaves a file alone, and fails for it, if it was edited after it was read. An edit in
  the instant between that check and the rename is lost.
- If output can't be printed, that's a failure for each file that had some, and `--write` goes on.
  A closed pipe ends the run with 141, as it does with no option.
