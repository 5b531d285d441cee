#!/bin/sh
# Runs the built program, $PROGRAM, on messages with many recipients and many destinations.
set -eu

# Takes an exit code, and awk programs that print the rules, the recipients and the expected plan.
# Each plan takes a second or two, so the time limit only stops one that's far from linear.
plan() {
  { echo 'domain x.test'; awk "BEGIN { $2 }"; } > rules
  code=0
  timeout 60 "$PROGRAM" --message rules $(awk "BEGIN { $3 }") > out || code=$?
  [ "$code" = "$1" ] || { echo "expected exit code $1, but got $code"; exit 1; }
  awk "BEGIN { $4 }" | cmp - out
}

echo '10,000 recipients, each given twice, with a mailbox each and one in common'
plan 0 'print "mailbox log@x.test"
  for (i = 0; i < 10000; i++) {
    print "mailbox m" i "@x.test"
    print "forward m" i "@x.test -> log+" i "@x.test, m" i "@x.test"
  }' \
  'for (i = 0; i < 10000; i++) print "m" i "@x.test M" i "@x.test"' \
  'print "mailbox log@x.test"
  for (i = 0; i < 10000; i++) print "  for m" i "@x.test tag " i
  for (i = 0; i < 10000; i++) print "mailbox m" i "@x.test\n  for m" i "@x.test"'

echo '10,000 recipients that all fail'
plan 1 '' \
  'for (i = 0; i < 10000; i++) print "m" i "@x.test"' \
  'for (i = 0; i < 10000; i++) print "failed m" i "@x.test\n  unknown m" i "@x.test"'

echo 'ten recipients that each lead to 100,000 mailboxes'
plan 0 'for (i = 0; i < 100000; i++) print "mailbox m" i "@x.test"
  printf "alias all@x.test ->"
  for (i = 0; i < 100000; i++) printf " m%d@x.test", i' \
  'for (r = 0; r < 10; r++) print "all+" r "@x.test"' \
  'for (i = 0; i < 100000; i++) {
    print "mailbox m" i "@x.test"
    for (r = 0; r < 10; r++) print "  for all+" r "@x.test tag " r
  }'

echo 'a tag that is carried down a long chain'
plan 0 'for (i = 0; i < 100000; i++) print "alias r" i "@x.test -> r" i + 1 "@x.test"
  print "mailbox r100000@x.test"' \
  'print "r0+far@x.test"' \
  'print "mailbox r100000@x.test\n  for r0+far@x.test tag far"'

echo '10,000 retired recipients, and a list that still names them all'
plan 1 'print "mailbox ann@x.test"
  for (i = 0; i < 10000; i++) print "retired m" i "@x.test"
  printf "alias all@x.test ->"
  for (i = 0; i < 10000; i++) printf " m%d+old@x.test", i
  print " ann@x.test"' \
  'for (i = 0; i < 10000; i++) print "m" i "@x.test"
  print "all+news@x.test"' \
  'print "mailbox ann@x.test\n  for all+news@x.test tag news"
  for (i = 0; i < 10000; i++) print "failed m" i "@x.test\n  unknown m" i "@x.test"'
