#!/bin/sh
set -eu

# Runs the built program on sale.txt, which has to pass its audit with this many of one answer.
rehearse() {
  count=$1
  answer=$2
  shift 2
  "$PROGRAM" --script sale.txt "$@" > story
  grep -q '^Audit passed' story
  told=$(grep -c ": $answer\$" story)
  [ "$told" = "$count" ] || { echo "$told of $count answers were '$answer'"; exit 1; }
}

# Prints a line so many times, with a count from 1 in place of each &.
repeat() { seq "$1" | sed "s/.*/$2/"; }

repeat 200000 'S& add & sled 255' > sale.txt
rehearse 200000 fast

# While a backup is down: many fast updates, one shopper's long queue, and a crowd that waits.
{ echo 'down backup 0'; repeat 20000 'Ann add & sled 1'; } > sale.txt
rehearse 20000 fast
{ echo 'down backup 0'; repeat 100000 'Ann add 1 sled 255'; echo 'Ann read 1'; } > sale.txt
rehearse 1 'sled x25500000'
{ echo 'down backup 0'; repeat 2000 'S& clear 1'; } > sale.txt
rehearse 1999 'slow, after a conflict'
{ echo 'down backup 0'; repeat 1000 'S& add 7 sled 1\nR& read 7'; } > sale.txt
rehearse 1000 'sled x[0-9]*'

{ echo 'down backup 0'; repeat 100 'Ann add & sled 1'; repeat 500 crash; } > sale.txt
rehearse 100 fast --witnesses 200 --backups 200

# Many carts are blocked and freed in turn.
repeat 1000 'cut S& primary\nS& clear &\ncut S& witness 0\nfree &\nAnn add & sled 1' > sale.txt
rehearse 1000 'Cart [0-9]* was freed at 1 witness\.' --witnesses 1

# After a long log, a fast update that a backup lacks is kept however often its cart is freed.
{
  repeat 100000 'Ann add & sled 1'
  printf 'down backup 2\nAnn clear 1\n'
  repeat 100000 'free 1'
  printf 'down backup 0\ndown backup 1\ncrash\nup backup 2\n'
} > sale.txt
rehearse 100000 'Cart 1 was freed at 0 witnesses\.'
grep -q '^  cart 1 (clear, acknowledged early): empty$' story
