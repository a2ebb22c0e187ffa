# controlfmt

Checks a Debian control file and tidies its dependency lists. SPEC.md is the brief.
