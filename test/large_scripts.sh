#!/bin/sh
set -eu

# Runs the built program on sale.txt, which has to pass its audit with this many of one answer.
rehearse() {
  count=$1
  answer=$2
  shift 2
  "$PROGRAM" --script sale.txt "$@" > story
  grep -q '^Audit passed' story
  told=$(grep -c ": $answer\$" story)
  [ "$told" = "$count" ] || { echo "$told of $count answers were '$answer'"; exit 1; }
}

# Prints a line so many times, with a count from 1 in place of each &.
repeat() { seq "$1" | sed "s/.*/$2/"; }

repeat 200000 'S& add & sled 255' > sale.txt
rehearse 200000 fast

# While a backup is down: many fast updates, one shopper's long queue, and a crowd that waits.
{ echo 'down backup 0'; repeat 20000 'Ann add & sled 1'; } > sale.txt
rehearse 20000 fast
{ echo 'down backup 0'; repeat 100000 'Ann add 1 sled 255'; echo 'Ann read 1'; } > sale.txt
rehearse 1 'sled x25500000'
{ echo 'down backup 0'; repeat 2000 'S& clear 1'; } > sale.txt
rehearse 1999 'slow, after a conflict'

{ echo 'down backup 0'; repeat 100 'Ann add & sled 1'; repeat 500 crash; } > sale.txt
rehearse 100 fast --witnesses 200 --backups 200
