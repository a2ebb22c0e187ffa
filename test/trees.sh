#!/bin/sh
# Runs the built program, $PROGRAM, on real trees of packages. It starts in an empty folder.
set -eu

if ! command -v patch > /dev/null; then
  echo "patch isn't installed" > "$SKIP_FILE"
  exit 0
fi

# Runs the program with its output in `out` and `err`, and fails unless it exits with the given code.
exits() {
  wanted=$1
  shift
  code=0
  "$PROGRAM" "$@" > out 2> err || code=$?
  test "$code" = "$wanted" || { echo "$*: exit $code, and not $wanted"; cat err; exit 1; }
}

# Makes a package in old/, and puts the plain command's copy of it in copies/.
package() {
  mkdir -p "old/$1/debian" "copies/$1/debian"
  printf "$2" > "old/$1/debian/control"
  "$PROGRAM" "old/$1/debian/control" > "copies/$1/debian/control"
}

untidy='Source: s\nBuild-Depends: z,b\n'
for name in plain 'a space' ' leading' 'quote"\' '-dash' 'é' "$(printf 'tab\tbed')" \
  "$(printf 'line\nfeed')" "$(printf 'return\rhere')" "$(printf 'latin\351')"; do
  package "$name" "$untidy"
done
package crlf 'Source: s\r\nSection: x\r\n'
package mixed 'Source: s\nSection: x\r\nPriority: y\n'
package mark '\357\273\277Source: s\n'
package unended 'Source: s\nSection: x'
package blanks '\n\nSource: s\n \t\n\nPackage: p\n\n'
package zero 'Source: s\nDescription: \000\nDepends: z,b\n'
package hunks 'Depends: z,b\nA: 1\nB: 2\nC: 3\nD: 4\nE: 5\nF: 6\nG: 7\nBreaks: z,b\n'
package tidy 'Source: s\n'

# patch turns each file into its copy, whatever its name and its line ends.
cp -R old tree
exits 3 --diff ./tree/
patch -p1 --batch --silent --fuzz=0 < out
diff -r copies tree
exits 0 --check tree

printf "$untidy" > 'ends in a space '
exits 3 --diff 'ends in a space '
patch -p1 --batch --silent < out
cmp 'ends in a space ' copies/plain/debian/control

# A name is printed as its own bytes, and always on one line.
exits 3 --check old
test "$(wc -l < out)" = 17
LC_ALL=C grep -qxF "$(printf 'old/latin\351/debian/control')" out

# --write replaces just the files that --check names, with the same bytes, and leaves no other file.
rm -r tree
cp -R old tree
chmod 640 tree/plain/debian/control
chmod 755 tree/crlf/debian/control
touch -t 200101010000 tree/tidy/debian/control
touch -t 200201010000 stamp
exits 3 --check tree
mv out checked
exits 0 --write tree
cmp checked out
diff -r copies tree
exits 0 --check tree
test "$(stat -c %a tree/plain/debian/control tree/crlf/debian/control | xargs)" = '640 755'
test tree/tidy/debian/control -ot stamp

# A link that's named stays a link, even if it leads out of a folder that's named too.
printf "$untidy" > target
ln -s ../target tree/link
exits 0 --write tree tree/link
test -L tree/link
cmp target copies/plain/debian/control

# A write that stops partway leaves the old file, and no other, and the next file is still written.
mkdir limited
{ echo 'Depends: z,b'; seq -f 'F%g: x' 10000; } > limited/large
cp limited/large large
printf "$untidy" > limited/small
(trap '' XFSZ; ulimit -f 8; exits 2 --write limited/large limited/small)
grep -q '^controlfmt: "limited/large": ' err
cmp large limited/large
cmp limited/small copies/plain/debian/control
test "$(ls -A limited | xargs)" = 'large small'

# A team's tree of 2,000 packages.
seq -f 'team/p%04g/debian' 2000 | xargs mkdir -p
seq -f 'team/p%04g/debian/control' 2000 > listed
while read -r name; do printf "$untidy" > "$name"; done < listed
exits 3 --check team
cmp listed out
exits 0 --write team
cmp listed out
exits 0 --check team

# With --tall, patch and --write give each of them the same tall copy.
cp -R team patched
exits 3 --diff --tall patched
patch -p1 --batch --silent --fuzz=0 < out
exits 0 --write --tall team
cmp listed out
diff -r patched team
printf 'Source: s\nBuild-Depends:\n b,\n z,\n' | cmp - team/p2000/debian/control
exits 0 --check --tall team

# A diff of 100,000 stanzas.
seq -f 'Package: p%g|Depends: z,b|' 100000 | tr '|' '\n' > many
"$PROGRAM" many > many.tidy
exits 3 --diff many
patch -p1 --batch --silent --fuzz=0 < out
cmp many.tidy many
