#!/bin/sh
# Guards that the built program finishes a rush of extreme size or with extreme faults, acknowledges
# every update and passes its audit.
set -eu

# rush UPDATES [OPTION...] checks one rush, and leaves what it printed in the file `report`.
rush() {
  updates=$1
  shift
  "$PROGRAM" --updates "$updates" "$@" > report
  grep -q '^Audit passed' report
  acknowledged=$(grep -E '^(Fast|Slow)' report | cut -c29- | awk '{ n += $1 } END { print n }')
  [ "$acknowledged" = "$updates" ] || { echo "$acknowledged of $updates acknowledged: $*"; exit 1; }
}

# A long rush, in which a crash recovers a fast update.
rush 500000 --reads 100000 --shoppers 1000 --carts 100000 --crashes 10 --outages 10
grep -q '^  cart .*acknowledged early' report

# A crowd at one cart.
rush 50000 --shoppers 20000 --carts 1

# Servers that keep failing.
rush 5000 --crashes 2000 --outages 2000

# Very many servers.
rush 1000 --witnesses 200 --backups 200

# The fewest servers, through many crashes.
rush 1000 --witnesses 1 --backups 1 --crashes 50

# The worst network that's allowed.
rush 100 --reads 20 --loss 99 --repeats 100 --delays 100
