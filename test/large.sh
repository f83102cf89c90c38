#!/bin/sh
set -eu

# Runs the built program on a rush, which has to acknowledge every update and pass its audit.
rush() {
  updates=$1
  shift
  "$PROGRAM" --updates "$updates" "$@" > report
  grep -q '^Audit passed' report
  acknowledged=$(grep -E '^(Fast|Slow)' report | cut -c29- | awk '{ n += $1 } END { print n }')
  [ "$acknowledged" = "$updates" ] || { echo "$acknowledged of $updates acknowledged: $*"; exit 1; }
}

rush 500000 --reads 100000 --shoppers 1000 --carts 100000 --crashes 10 --outages 10
grep -q '^  cart .*acknowledged early' report

rush 50000 --shoppers 20000 --carts 1
rush 5000 --crashes 2000 --outages 2000
rush 1000 --witnesses 200 --backups 200
rush 1000 --witnesses 1 --backups 1 --crashes 50
rush 100 --reads 20 --loss 99 --repeats 100 --delays 100
