# Notes

## Open questions
- **May a dependency list be folded in any kind of control file?** Policy 7.1 allows it only in a
  source package's debian/control, but SPEC.md lets the field decide, and dpkg reads most foldings
  anywhere. So it's never reported, and outside a debian/control the copy has it on one line.
- **May a field that we don't know be continued?** Policy 5.1 makes one line the default, so that's
  reported. The exception is a user-defined field (`X-`, `XS-`, `XBC-` and so on), whose definition
  we can't see. Its lines are kept as they are. But dpkg drops the prefix when it copies one, so a
  folded XS-Go-Import-Path is accepted, and the Go-Import-Path in its .dsc is refused.
- **Should a line of only spaces and tabs be reported?** It separates stanzas, as Policy 5.1 allows
  and dpkg-source does. So one that's left below a description moves the fields under it to a new
  stanza, with no warning. dpkg-deb reports it.
- **Should what only a debian/control may hold be reported elsewhere?** Comments, variables and
  restrictions pass in every kind of file, so dpkg-deb may refuse a DEBIAN/control that we accept.
- **Should `foo ${version-limit}` be accepted?** dpkg builds it if the variable holds `(>= 1)`. It's
  reported, since it can't be told from a missing comma.

## Rules that must always hold
1. A continuation line where none is allowed is always reported, with its line number.
2. No dependency is lost, added or altered, and alternatives stay together in the order I wrote them.
3. A description keeps its lines and their indentation.
4. Every stanza and field stays, in its order, and no comment is lost.
5. Formatting the output again changes nothing.
6. I get a tidied copy or errors, never both, and my file is never touched.
7. If my file builds a package, its copy builds the same one.

## Other rules that a user would notice
- CR LF becomes LF, and a byte order mark is dropped. Any other carriage return is reported.
- A continuation of a line that can't be read isn't reported, since its field isn't known.
- A file with no fields is reported, at line 1.
- A space between a field's name and its colon is reported.
- Field names are matched whatever their capitals, and keep their spelling.
- `XS-`, `XB-` or `XC-` before a known field's name gets that field's checks. A plain `X-` doesn't.
- A file counts as a debian/control if its first stanza has a Source, and no Package or Format.
- In a dependency, a package name may have capitals or be one character long, as dpkg allows.
- A version has to start with a digit or a variable.
- The obsolete operators `<` and `>` are reported and not rewritten, since they're often a slip.
- `<a><b>` is reported and not given its space, since dpkg reads it as one profile.
- Architectures in one pair of brackets are all negated, or none is.
- Only the first mistake between two commas is reported.
- A repeated dependency is kept, and a folded list has no comma after its last group.
- A comment in the middle of a group goes above it. One that no group follows stays below the list.
- The message for a forbidden continuation line quotes at most 80 bytes of the field's name.
