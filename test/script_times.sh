#!/bin/bash
set -eu

# Prints the milliseconds of processor time that a script takes. It has to pass its audit.
spent_on() {
  TIMEFORMAT='%3U %3S'
  { time "$PROGRAM" --script "$1" > story; } 2> spent || return 1
  grep -q '^Audit passed' story && awk '{ print int(($1 + $2) * 1000) }' spent
}

# sale.txt may take three times as long as quick.txt. It's stopped soon after that.
keeps_up() {
  quick=$(spent_on quick.txt)
  limit=$((3 * quick))
  spent=$(ulimit -t $((limit / 1000 + 1)); spent_on sale.txt) && [ "$spent" -le "$limit" ] && return
  echo "$1: no pass within $limit ms"
  exit 1
}

# Prints a line so many times, with a count from 1 in place of each &.
repeat() { seq "$1" | sed "s/.*/$2/"; }

{
  printf 'down backup 0\ncut Ann witness 0\nAnn add 0 sled 1\ncut Ann primary\n'
  printf 'up backup 0\ndown backup 0\n'
  repeat 50000 'Bob add & sled 1'
} > sale.txt
grep -v 'cut Ann primary' sale.txt > quick.txt
keeps_up "an offline shopper whose update was backed up"

{
  printf 'cut Ann primary\nAnn add 0 sled 1\n'
  printf 'cut Ann witness %s\n' 0 1 2
  printf 'crash\ndown backup 0\n'
  repeat 50000 'Bob add & sled 1'
} > sale.txt
grep -v crash sale.txt > quick.txt
keeps_up "an offline shopper whose update was recovered"

repeat 4000 'cut S& primary\nS& add & sled 1' > quick.txt
sed '4000a crash' quick.txt > sale.txt
keeps_up "a crowd that's offline through a crash"

{ echo 'down backup 0'; repeat 30000 'Bob add & sled 1\ndown witness 1\nup witness 1'; } > sale.txt
grep -v witness sale.txt > quick.txt
keeps_up "a witness that keeps coming back"
sed -i '1i cut Ann primary\nAnn clear 0\ncrash' sale.txt
keeps_up "the same, while an offline shopper resends what's backed up"

{ printf 'down backup 0\ndown witness 0\n'; repeat 1000 'S& add & sled 1'; repeat 1500 crash; } > quick.txt
for witness in 1 2; do
  sed "s/witness 0/witness $witness/" quick.txt > sale.txt
  keeps_up "many crashes while witness $witness is down"
done

# Prints some lines of every kind, about three shoppers and their own carts.
random_faults() {
  awk -v seed="$1" '
    function below(n) { return int(rand() * n) }
    function either(a, b) { return below(3) ? a : b }
    BEGIN {
      srand(seed)
      for (line = 0; line < 30; line++) {
        kind = below(10)
        shopper = below(3)
        if (kind == 0) print either("crash", "free 90000" shopper)
        else if (kind == 1) print either("down", "up"), "backup", below(3)
        else if (kind == 2) print either("down", "up"), "witness", below(3)
        else if (kind <= 4) print either("cut", "join"), "S" shopper, "primary"
        else if (kind <= 6) print either("cut", "join"), "S" shopper, "witness", below(3)
        else print "S" shopper, either("clear", "read"), "90000" shopper
      }
    }'
}

# Whatever a few shoppers have been through, they don't slow a long outage that follows.
for seed in $(seq 20); do
  {
    printf 'up witness %s\n' 0 1 2
    printf 'up backup %s\n' 0 1 2
    echo "down backup $((seed % 3))"
    repeat 20000 'Bob add & sled 1'
  } > quick.txt
  { random_faults "$seed"; cat quick.txt; } > sale.txt
  keeps_up "a long outage after the faults of seed $seed"
done

# Whichever nodes are down, a few updates that wait through many crashes take no longer than many
# that wait through a few.
for seed in $(seq 9); do
  {
    random_faults "$seed"
    echo "down backup $((seed % 3))"
    echo "down witness $((seed / 3 % 3))"
  } > faults.txt
  { cat faults.txt; repeat 400 'T& add & sled 1'; repeat 500 crash; } > quick.txt
  { cat faults.txt; repeat 20 'T& add & sled 1'; repeat 10000 crash; } > sale.txt
  keeps_up "many crashes after the faults of seed $seed"
done
