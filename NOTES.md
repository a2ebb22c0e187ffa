# Notes

## Rules that must always hold
1. A continuation line where none is allowed is always reported, with its line number.
2. No dependency is lost, added or altered, and alternatives stay together in the order I wrote them.
   In a list that allows no alternatives, the entries for one package keep their order too.
3. A description keeps its lines and their indentation.
4. Every stanza and field stays, in its order, and no comment is lost.
5. Formatting the output again in the same style changes nothing.
6. For each file I get a tidied copy or errors, never both. Only `--write` ever changes a file.
7. If my file builds a package or a source package, its copy builds the same one, in either style,
   within these limits:
   - The order of a list's groups may differ.
   - Where two groups offer the same alternatives in different orders, as in
     `postfix | exim4, exim4 | postfix`, dpkg keeps one, and sorting may change which. The same goes
     for two spellings of one dependency, as in `foo (>= 1), foo (>= 0:1)`.
   - What a variable stands for isn't seen, nor is a quote in another file.
8. After `--write`, every file holds its old bytes or exactly the copy that the plain command prints
   for it, even if the disk fills or the run is killed.
9. `--check` names just the files that `--write` would replace, and applying `--diff` gives the same
   bytes. After a `--write` that exits with 0, `--check` on the same paths exits with 0.
   With `--tall`, rules 8 and 9 hold of the tall copy, when each command is given it.
10. Comments aside, adding a group to a list that `--tall` lays out adds one line to the copy, and
    changes no other, unless the group quotes a list, as by `${S:Build-Depends}`.

## Other rules that a user would notice
### Files and stanzas
- CR LF becomes LF, and a byte order mark is dropped. Any other carriage return is reported.
- A file with no fields is reported, at line 1.
- The first stanza is the first that has a field, and it alone decides the kind of file. With a
  Package it's a binary package's, even if it lacks other fields or more stanzas follow. With a
  Source, and no Package or Format, it's a debian/control.
- A list can be quoted in any kind of file, but only by a capital S, as in dpkg:
  `${s:Build-Depends}` isn't a quote.

### Lines and fields
- Field names are matched whatever their capitals, and keep their spelling.
- A space between a field's name and its colon is reported.
- `XS-`, `XB-` or `XC-` before a known field's name gets that field's checks, and a plain `X-`
  doesn't. An unknown name can only be continued after one of these, so a folded XS-Go-Import-Path
  is accepted, and the Go-Import-Path in its .dsc is refused.
- Neither a false blank nor a line that can't be read ends its stanza. An indented false blank stays
  in its field. Below the others the field isn't known, so a continuation isn't reported.

### Dependencies
- A package name may have capitals or be one character long, as dpkg allows.
- A version has to start with a digit or a variable.
- The obsolete operators `<` and `>` are reported and not rewritten, since they're often a slip.
- `<a><b>` is reported and not given its space, since dpkg reads it as one profile.
- Architectures in one pair of brackets are all negated, or none is.
- A repeated dependency is kept.
- A comment in the middle of a group goes above it. One that no group follows stays below the list.

### Messages
- Only the first mistake between two commas is reported.
- The message for a forbidden continuation line shows at most 80 bytes of the field's name.
- The message for an unknown option suggests any that it resembles.

### Paths, writing and output
- Two names are the same file if they have the same real path. Hard links count as separate files,
  and `--write` parts them.
- Only a regular file counts as a folder's debian/control.
- `--write` leaves a file alone, and fails for it, if it was edited after it was read. An edit in
  the instant between that check and the rename is lost.
- If output can't be printed, that's a failure for each file that had some, and `--write` goes on.
  A closed pipe ends the run with 141.
