#!/bin/sh
# Runs the built program, $PROGRAM, on the example, on large files, and with an output that's full
# or closed. It starts in an empty folder.
set -eu

example=$(dirname "$0")/../example

"$PROGRAM" "$example/control" > out
diff "$example/control.tidy" out
"$PROGRAM" < out > again
cmp out again

# 100,000 stanzas, which is more than Debian has packages.
stanzas() {
  awk -v list="$1" 'BEGIN {
    for (i = 0; i < 100000; i++)
      printf "%sPackage: p%d\nDepends: %s\nDescription: d\n  text\n", i ? "\n" : "", i, list
  }'
}
stanzas 'z|y,a(>=1)' > many
"$PROGRAM" many > out
stanzas 'a (>= 1), z | y' | cmp - out

# One list of 300,000 dependencies, in reverse order.
{ echo 'Source: s'; echo 'Depends:'; seq -f ' p%06g,' 300000 -1 1; } > long
"$PROGRAM" long > out
{ echo 'Source: s'; echo 'Depends:'; seq -f ' p%06g,' 1 299999; echo ' p300000'; } | cmp - out
"$PROGRAM" --tall long > out
{ echo 'Source: s'; echo 'Depends:'; seq -f ' p%06g,' 1 300000; } | cmp - out

# The same list is left alone if it's quoted, after 300,000 other quotes and as many unfinished ones.
{
  cat long
  echo 'Description: d'
  seq 300000 | tr 0-9 a-j | sed 's/.*/ ${S:&}/'
  printf ' '
  yes '${S:a' | head -n 300000 | tr -d '\n'
  echo '${S:Depends}'
} > quoted
"$PROGRAM" --tall quoted > out
cmp quoted out

# 100,000 mistakes are all reported, and there's no copy.
{ echo 'Package: p'; seq -f ' %g' 100000; } > wrong
code=0
"$PROGRAM" wrong > out 2> err || code=$?
test "$code" = 1
test ! -s out
seq -f "wrong:%g: Package must fit on one line, so it can't be continued" 2 100001 | cmp - err

# Whatever the command prints, losing it is a failure, with a message.
check_lost_output() {
  cp "$example/control" untidy
  code=0
  "$PROGRAM" "$@" 2> err || code=$?
  test "$code" = 2
  case $1 in --check | --diff | --write) place=', at untidy' ;; *) place= ;; esac
  grep -q "^controlfmt: the output is incomplete$place: " err
}
for option in --check --diff --write --tall '' --help -h; do
  if [ -w /dev/full ]; then check_lost_output $option untidy > /dev/full; fi
  check_lost_output $option untidy >&-
done
