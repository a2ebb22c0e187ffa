Source: hello
Maintainer:   Ann Example <ann@example.org>
Build-Depends: texinfo <!nodoc>, debhelper-compat(=13),
# Only Linux has this.
  libselinux1-dev[linux-any]

Package: hello
Architecture: any
Depends: ${shlibs:Depends},mawk|gawk,
   libc6(>=2.36),
Description: prints a greeting
 It can greet:
 .
   * the world,  or
   * anyone else
