#!/bin/sh
# Guards that the built program finishes a very long script, gives the right answers and passes its
# audit. script_times.sh guards how long a script takes.
set -eu
. "$(dirname "$0")/helpers.sh"

# expect_answers COUNT PATTERN [OPTION...] rehearses sale.txt, which has to pass its audit with that
# many such answers. It leaves the story in the file `story`, and removes sale.txt.
expect_answers() {
  count=$1
  answer=$2
  shift 2
  "$PROGRAM" --script sale.txt "$@" > story
  rm sale.txt
  grep -q '^Audit passed' story
  told=$(grep -c ": $answer\$" story)
  [ "$told" = "$count" ] || { echo "$told of $count answers were '$answer'"; exit 1; }
}

# Many shoppers update their own carts, with no faults.
repeat 200000 'S& add & sled 255' > sale.txt
expect_answers 200000 fast

# While a backup is down, updates of different carts stay fast.
{ echo 'down backup 0'; repeat 20000 'Ann add & sled 1'; } > sale.txt
expect_answers 20000 fast

# While a backup is down, one shopper's requests form a long queue, and each takes effect once.
{ echo 'down backup 0'; repeat 100000 'Ann add 1 sled 255'; echo 'Ann read 1'; } > sale.txt
expect_answers 1 'sled x25500000'

# While a backup is down, a crowd updates one cart, and all but the first wait.
{ echo 'down backup 0'; repeat 2000 'S& clear 1'; } > sale.txt
expect_answers 1999 'slow, after a conflict'

# While a backup is down, a crowd takes turns to update and read one cart.
{ echo 'down backup 0'; repeat 1000 'S& add 7 sled 1\nR& read 7'; } > sale.txt
expect_answers 1000 'sled x[0-9]*'

# Fast updates survive many crashes of a very large cluster.
{ echo 'down backup 0'; repeat 100 'Ann add & sled 1'; repeat 500 crash; } > sale.txt
expect_answers 100 fast --witnesses 200 --backups 200

# Many carts are blocked and freed in turn.
repeat 1000 'cut S& primary\nS& clear &\ncut S& witness 0\nfree &\nAnn add & sled 1' > sale.txt
expect_answers 1000 'Cart [0-9]* was freed at 1 witness\.' --witnesses 1

# After a long log, a fast update that a backup lacks is kept however often its cart is freed.
{
  repeat 100000 'Ann add & sled 1'
  printf 'down backup 2\nAnn clear 1\n'
  repeat 100000 'free 1'
  printf 'down backup 0\ndown backup 1\ncrash\nup backup 2\n'
} > sale.txt
expect_answers 100000 'Cart 1 was freed at 0 witnesses\.'
grep -q '^  cart 1 (clear, acknowledged early): empty$' story
