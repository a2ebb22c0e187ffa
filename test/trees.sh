#!/bin/sh
# Runs the built program, $PROGRAM, on real trees of packages. It starts in an empty folder.
set -eu

if ! command -v patch > /dev/null; then
  echo "patch isn't installed" > "$SKIP_FILE"
  exit 0
fi

# Runs the program with its output in `out` and `err`, and fails unless it exits with the given code.
exits() {
  wanted=$1
  shift
  code=0
  "$PROGRAM" "$@" > out 2> err || code=$?
  test "$code" = "$wanted" || { echo "$*: exit $code, and not $wanted"; cat err; exit 1; }
}

# Makes a package in old/, and puts the plain command's copy of it in copies/.
package() {
  mkdir -p "old/$1/debian" "copies/$1/debian"
  printf "$2" > "old/$1/debian/control"
  "$PROGRAM" "old/$1/debian/control" > "copies/$1/debian/control"
}

untidy='Source: s\nBuild-Depends: z,b\n'
for name in plain 'a space' ' leading' 'quote"\' '-dash' 'é' "$(printf 'tab\tbed')" \
  "$(printf 'line\nfeed')" "$(printf 'return\rhere')" "$(printf 'latin\351')"; do
  package "$name" "$untidy"
done
package crlf 'Source: s\r\nSection: x\r\n'
package mixed 'Source: s\nSection: x\r\nPriority: y\n'
package mark '\357\273\277Source: s\n'
package unended 'Source: s\nSection: x'
package blanks '\n\nSource: s\n \t\n\nPackage: p\n\n'
package zero 'Source: s\nDescription: \000\nDepends: z,b\n'
package hunks 'Depends: z,b\nA: 1\nB: 2\nC: 3\nD: 4\nE: 5\nF: 6\nG: 7\nBreaks: z,b\n'
package tidy 'Source: s\n'

# patch turns each file into its copy, whatever its name and its line ends.
cp -R old tree
exits 3 --diff ./tree/
patch -p1 --batch --silent --fuzz=0 < out
diff -r copies tree
exits 0 --check tree

printf "$untidy" > 'ends in a space '
exits 3 --diff 'ends in a space '
patch -p1 --batch --silent < out
cmp 'ends in a space ' copies/plain/debian/control

# A name is printed as its own bytes, and always on one line.
exits 3 --check old
test "$(wc -l < out)" = 17
LC_ALL=C grep -qxF "$(printf 'old/latin\351/debian/control')" out
