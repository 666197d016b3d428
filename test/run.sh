#!/bin/sh
# Runs the built program, $PROGRAM, at the sample's size and at the limits.
set -eu

# The vector simulation has to print just what the plain one does.
compare() {
  "$PROGRAM" "$@" > fast
  "$PROGRAM" "$@" --plain > plain
  diff plain fast
}

# The command has to be refused soon, with no table, and with the first argument in its message.
refused() {
  message=$1
  shift
  code=0
  timeout 20 "$PROGRAM" "$@" > out 2> err || code=$?
  [ "$code" = 2 ]
  [ ! -s out ]
  grep -q -- "$message" err
}

# The README's café, and the same with a last hour in which the door is shut.
cafe="--service 1m:5,2m30s:4,5m:1 --customers 40,95,80,45,40,60,55,35,30,20"
shut="$cafe,0"

sample="$cafe --staff 1-6"
compare $sample
cat > expected <<'TABLE'
20,000 days of 10 hours, with 500.3 customers a day

Staff  Average wait  Waited over 5m
    1  4h 13m 23.4s           97.6%
    2     25m 17.5s           72.5%
    3      2m 16.5s           16.2%
    4         19.5s            0.9%
    5          4.6s           <0.1%
    6          1.3s           <0.1%
TABLE
diff expected fast

# One core gives the same table, where there's a way to ask for one.
if taskset -c 0 true 2> /dev/null; then
  taskset -c 0 "$PROGRAM" $sample | diff expected -
fi

# A busy station café, on enough days to use the table of service times. Its rushes take several
# lines of customers, and its larger plans go into play and out of it.
compare --customers 90,220,260,150,90,130,210,170,90,80,100,110,70,30 \
  --service 30s:4,1m:6,1m30s:5,2m30s:4,4m:2,6m:1 --staff 3-14 --days 10001

# Orders too slow for that table, and so many plans that nobody waits under most of them.
compare --customers 100x10 --service 10m,20m --staff 1-100 --days 100

# The longest line and the largest staff, and then the shortest orders.
compare --customers 3600x24 --service 1h --staff 1,1000 --days 17 --seed 18446744073709551615
compare --customers 3600x24 --service 1s --staff 1,2 --days 17 --too-long 0s

# Six shift plans by the hour, beside an all-day one, and then over a million days.
shifts="2,5,4,3x4,2x3/3x10/3,5,5,3,3,4,3,3,2,2/1,2,1,2,1,2,1,2,1,1/6x10/20,1,9,2x6,30"
compare $cafe --staff 3 --shifts $shifts --wage 15.50 --by-hour
"$PROGRAM" $cafe --shifts $shifts --by-hour --days 1000000 > hourly
"$PROGRAM" $cafe --shifts $shifts --days 1000000 > daily
[ "$(grep -c ', by the hour$' hourly)" = 6 ]
head -n 9 hourly | diff daily -

# The longest line under the largest rises and falls.
compare --customers 3600x24 --service 1h --shifts 1x23,1000/1000,1x23/1000x11,1,1000x12 \
  --wage 1000000 --by-hour --days 3

# Hours with no servers, and the longest line behind them.
compare $cafe --shifts 3,5,4,0x2,3x5/0x9,1/0,9,0,9,0,9,0,9,0,1 --wage 15.50 --by-hour --days 2001
compare --customers 3600x24 --service 1h --shifts 0x23,1/0x23,1000/1000x11,0x12,1 --by-hour --days 3

# A plan may end with no servers, until the first day on which that leaves someone unserved.
kiosk="--customers 40,0,0 --service 2m --shifts 1,1,0"
compare $kiosk --by-hour --days 33
refused '--shifts 1,1,0 never serves' $kiosk

# The refusal doesn't wait for the days after that one. Playing them all would take minutes.
endless="$shut --days 1000000000"
refused '--shifts 5x10,0 never serves' $endless --shifts 5x10,0
refused '--shifts 5x10,0 never serves' $endless --shifts 5x10,0 --plain
refused '--shifts 6x10,0 never serves' $endless --shifts 6x10,0/3x9,0,0

# 5x10,0 serves everyone until day 2,146.
cat > expected <<'TABLE'
2,145 days of 11 hours, with 499.6 customers a day

 Staff  Average wait  Waited over 5m  Staff hours
5x10,0          4.5s           <0.1%           50
TABLE
compare $shut --shifts 5x10,0 --days 2145
diff expected fast

refused '--staff takes' --customers 50 --service 2m --staff 0

if [ -w /dev/full ]; then
  code=0
  "$PROGRAM" $sample > /dev/full 2> err || code=$?
  [ "$code" = 1 ]
  grep -q 'output was lost' err
fi
