#!/bin/sh
# Runs the built program, $PROGRAM, on rules that are long, wide and tangled.
set -eu

n=100000

# Expands r0@x.test by the rules that an awk program prints, and checks the exit code.
expand() {
  { echo 'domain x.test'; awk -v n=$n "BEGIN { $2 }"; } > rules
  code=0
  "$PROGRAM" rules r0@x.test > out || code=$?
  [ "$code" = "$1" ] || { echo "expected exit code $1, but got $code"; exit 1; }
}

expect_count() {
  count=$(grep -o -- "$2" out | wc -l)
  [ "$count" -eq "$1" ] || { echo "expected $1 of '$2', but got $count"; exit 1; }
}

echo 'a long chain'
expand 0 'for (i = 0; i < n; i++) print "alias r" i "@x.test -> r" i + 1 "+tag@x.test"
  print "mailbox r" n "@x.test"'
printf 'r0@x.test\n  mailbox r%s@x.test\n' $n | diff - out

echo 'a long loop'
expand 1 'for (i = 0; i < n; i++) print "alias r" i "@x.test -> r" (i + 1) % n "@x.test"'
expect_count 1 loop
expect_count $n ' -> '

echo 'a wide list that has everyone twice'
expand 0 'printf "alias r0@x.test ->"
  for (i = 0; i < n; i++) printf " m%d@far.test, M%d@far.test", i, i'
expect_count $n 'remote m'
expect_count $n remote

echo 'a circle on which everyone keeps a copy'
expand 0 'for (i = 0; i < n; i++) {
  print "mailbox r" i "@x.test"
  print "forward r" i "@x.test -> r" i "@x.test, r" (i + 1) % n "@x.test"
}'
expect_count $n mailbox

echo 'a chain in which every rule also leads back to the first'
expand 1 'for (i = 0; i < n; i++) print "alias r" i "@x.test -> r" (i + 1) % n "@x.test, r0@x.test"'
expect_count 1 loop

echo 'a wide list on which every other name is retired, beside a catchall'
expand 0 'print "catchall x.test -> caught@far.test"
  for (i = 0; i < n; i++) print (i % 2 ? "retired" : "mailbox") " m" i "@x.test"
  printf "alias r0@x.test ->"
  for (i = 0; i < n; i++) printf " m%d+tag@x.test", i'
expect_count $((n / 2)) 'mailbox m[0-9]*[02468]@'
expect_count $((n / 2 + 1)) @

echo 'a long chain that leads only to retired names'
expand 1 'for (i = 0; i < n; i++) {
  print "retired m" i "@x.test"
  print "alias r" i "@x.test -> m" i "@x.test" (i + 1 < n ? ", r" i + 1 "@x.test" : "")
}'
expect_count $n 'unknown m'

echo 'a long chain in which every rule meets a forward and a catchall with many retired targets'
expand 1 'print "retired cy@x.test\nmailbox bob@x.test"
  printf "forward bob@x.test ->"
  for (i = 0; i < n; i++) printf " cy+%d@x.test", i
  printf " bob@far.test\ncatchall x.test ->"
  for (i = 0; i < n; i++) printf " cy+%d@x.test", i
  for (i = 0; i < n; i++) printf "\nalias r%d@x.test -> r%d@x.test, bob@x.test, u%d@x.test", i, i + 1, i'
expect_count $((n + 1)) unknown
expect_count 1 'remote bob@far.test'
