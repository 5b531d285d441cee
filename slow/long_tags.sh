#!/bin/sh
# Compares the command's peak memory for long tags and short ones. Peaks depend on the machine, so
# this is run by hand, and needs GNU time:  stet build && slow/long_tags.sh tmp/main
set -eu

program=$1
folder=$(mktemp -d)
trap 'rm -r "$folder"' EXIT

awk 'BEGIN {
  print "domain x.test"
  for (i = 0; i < 10000; i++) print "mailbox m" i "@x.test"
  printf "alias all@x.test ->"
  for (i = 0; i < 10000; i++) printf " m%d@x.test", i
}' > "$folder/rules"

# Takes a number of recipients and the size of their tags, and prints the peak in KB.
peak() {
  recipients=$(awk "BEGIN { for (r = 0; r < $1; r++) printf \"all+%0$2d@x.test \", r }")
  lines=$(env time -f %M -o "$folder/peak" "$program" --message "$folder/rules" $recipients | wc -l)
  [ "$lines" -eq $((10000 * ($1 + 1))) ] || { echo "the plan has $lines lines" >&2; exit 1; }
  cat "$folder/peak"
}

for count in 100 300; do
  short=$(peak $count 3)
  long=$(peak $count 230)
  echo "$count recipients: $short KB with short tags, and $long KB with long ones"
  [ "$long" -le $((2 * short)) ]
done
