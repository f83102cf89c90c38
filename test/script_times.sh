#!/bin/bash
# Guards that offline shoppers, returning witnesses and repeated crashes don't stall a script.
#
# Times vary by machine, so each check compares two scripts. It writes sale.txt, which has the
# faults in question, and baseline.txt, which is about as much work without them.
set -eu
. "$(dirname "$0")/helpers.sh"

# Prints the milliseconds of processor time that a script takes. It has to pass its audit.
spent_on() {
  TIMEFORMAT='%3U %3S'
  { time "$PROGRAM" --script "$1" > story; } 2> spent || return 1
  grep -q '^Audit passed' story && awk '{ print int(($1 + $2) * 1000) }' spent
}

# keeps_up TITLE allows sale.txt three times as long as baseline.txt, and stops it soon after that.
# It removes both, so that no check can depend on the one before.
keeps_up() {
  baseline=$(spent_on baseline.txt)
  limit=$((3 * baseline))
  spent=$(ulimit -t $((limit / 1000 + 1)); spent_on sale.txt) && [ "$spent" -le "$limit" ] ||
    { echo "$1: no pass within $limit ms"; exit 1; }
  rm sale.txt baseline.txt
}

# long_outage BACKUP UPDATES takes a backup down, and then makes that many fast updates.
long_outage() {
  echo "down backup $1"
  repeat "$2" 'Bob add & sled 1'
}

# crashes_after SHOPPER UPDATES CRASHES has that many shoppers, whose names begin with SHOPPER,
# update their own carts. Then the primary crashes that many times.
crashes_after() {
  repeat "$2" "$1& add & sled 1"
  repeat "$3" crash
}

# random_faults SEED prints some lines of every kind, about three shoppers and their own carts.
random_faults() {
  awk -v seed="$1" '
    function below(n) { return int(rand() * n) }
    function either(a, b) { return below(3) ? a : b }
    BEGIN {
      srand(seed)
      for (line = 0; line < 30; line++) {
        kind = below(10)
        shopper = below(3)
        if (kind == 0) print either("crash", "free 90000" shopper)
        else if (kind == 1) print either("down", "up"), "backup", below(3)
        else if (kind == 2) print either("down", "up"), "witness", below(3)
        else if (kind <= 4) print either("cut", "join"), "S" shopper, "primary"
        else if (kind <= 6) print either("cut", "join"), "S" shopper, "witness", below(3)
        else print "S" shopper, either("clear", "read"), "90000" shopper
      }
    }'
}

# Ann goes offline before she hears that her update is backed up, so she keeps resending it.
ann_waits() { printf 'down backup 0\ncut Ann witness 0\nAnn add 0 sled 1\n'; }
{ ann_waits; echo 'cut Ann primary'; echo 'up backup 0'; long_outage 0 50000; } > sale.txt
{ ann_waits; echo 'up backup 0'; long_outage 0 50000; } > baseline.txt
keeps_up "an offline shopper whose update was backed up"

# Ann parks an update and goes offline, and then a crash recovers it.
ann_parks() {
  printf 'cut Ann primary\nAnn add 0 sled 1\n'
  for_each 0 2 'cut Ann witness &'
}
{ ann_parks; echo crash; long_outage 0 50000; } > sale.txt
{ ann_parks; long_outage 0 50000; } > baseline.txt
keeps_up "an offline shopper whose update was recovered"

# Shoppers update their carts while cut from the primary, which crashes after half of them.
offline_shoppers() { for_each "$1" "$2" 'cut S& primary\nS& add & sled 1'; }
{ offline_shoppers 1 2000; echo crash; offline_shoppers 2001 4000; } > sale.txt
offline_shoppers 1 4000 > baseline.txt
keeps_up "a crowd that's offline through a crash"

# A witness goes down and comes back after each update of a long outage.
flickering_outage() {
  echo 'down backup 0'
  repeat 30000 'Bob add & sled 1\ndown witness 1\nup witness 1'
}
flickering_outage > sale.txt
long_outage 0 30000 > baseline.txt
keeps_up "a witness that keeps coming back"

# Each time that the witness is down, it misses the release of an update that Ann keeps resending.
{ printf 'cut Ann primary\nAnn clear 0\ncrash\n'; flickering_outage; } > sale.txt
long_outage 0 30000 > baseline.txt
keeps_up "a witness that keeps coming back, while an offline shopper resends what's backed up"

# Updates wait through many crashes, and it doesn't matter which witness they wait for.
for witness in 1 2; do
  { echo 'down backup 0'; echo "down witness $witness"; crashes_after S 1000 1500; } > sale.txt
  { echo 'down backup 0'; echo 'down witness 0'; crashes_after S 1000 1500; } > baseline.txt
  keeps_up "many crashes while witness $witness is down"
done

# Whatever a few shoppers have been through, they don't slow a long outage that follows.
all_up() { for_each 0 2 'up witness &'; for_each 0 2 'up backup &'; }
for seed in $(seq 20); do
  { random_faults "$seed"; all_up; long_outage $((seed % 3)) 20000; } > sale.txt
  { all_up; long_outage $((seed % 3)) 20000; } > baseline.txt
  keeps_up "a long outage after the faults of seed $seed"
done

# Whichever nodes are down, a few updates that wait through many crashes keep up with many that wait
# through a few.
faults_and_outages() {
  random_faults "$1"
  echo "down backup $(($1 % 3))"
  echo "down witness $(($1 / 3 % 3))"
}
for seed in $(seq 9); do
  { faults_and_outages "$seed"; crashes_after T 20 10000; } > sale.txt
  { faults_and_outages "$seed"; crashes_after T 400 500; } > baseline.txt
  keeps_up "many crashes after the faults of seed $seed"
done
