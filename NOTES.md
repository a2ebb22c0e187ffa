# Notes

## Open questions
- **May a dependency list be folded in any kind of control file?** Policy 7.1 allows it only in a
  source package's debian/control, but SPEC.md lets the field decide, and dpkg reads it anywhere. So
  it's never reported. The tidier won't be the first to fold a list outside a debian/control.
- **May a field that we don't know be continued?** Policy 5.1 makes one line the default, so that's
  reported. The exception is a user-defined field (`X-`, `XS-`, `XBC-` and so on), whose definition
  we can't see. Its lines are kept as they are.

## Rules that must always hold
1. A continuation line where none is allowed is always reported, with its line number.
2. No dependency is lost, added or altered, and alternatives stay together in the order I wrote them.
3. A description keeps its lines and their indentation.
4. Every stanza and field stays, in its order, and no comment is lost.
5. Formatting the output again changes nothing.
6. I get a tidied copy or errors, never both, and my file is never touched.
