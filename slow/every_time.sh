#!/bin/sh
# Compares the table of service times with the formula on every roll, for every typical time. Run it
# after any change to src/service_table.stet, src/odds.stet or src/dice.stet.
set -eu
cd "$(dirname "$0")/.."
mkdir -p tmp
stet build test/every_roll.stet -o tmp/every_roll
tmp/every_roll --all
