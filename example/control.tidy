Source: hello
Maintainer: Ann Example <ann@example.org>
Build-Depends:
 debhelper-compat (= 13),
# Only Linux has this.
 libselinux1-dev [linux-any],
 texinfo <!nodoc>

Package: hello
Architecture: any
Depends: libc6 (>= 2.36), mawk | gawk, ${shlibs:Depends}
Description: prints a greeting
 It can greet:
 .
   * the world,  or
   * anyone else
