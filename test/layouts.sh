#!/bin/sh
# Runs the built program, $PROGRAM, on a county whose 200 scanners each read 1,000 layouts, with each
# thing that can keep a night going. No second may cost a step for each layout of each scanner.
set -eu

# Each night needs a second or two. This limit is on processor time, so a busy machine can't trip it.
ulimit -t 15

# Prints a line for each number up to $1, which goes in place of each & in $2.
repeat() { seq "$1" | sed "s/.*/$2/"; }

{
  printf 'contest Levy Yes No\nlayout rural Levy\n'
  repeat 1000 'layout p& Levy'
  repeat 200 "scanner s& 200 $(repeat 1000 'p&' | tr '\n' ' ')"
  repeat 1000 'batch & p& 200'
} > county

# Adds the lines on standard input to the county, and expects this many sheets to be counted.
check() {
  cat county - > night
  "$PROGRAM" run night > report && grep -q "^The night .*, with $2 sheets counted." report && return
  echo "$1 was too slow, or its report begins: $(head -1 report)"
  touch failed
}

printf 'scanner Slow 1 rural\nbatch 0 rural 700\n' |
  check "a slow box that no other scanner reads" "200,700 of 200,700"

printf 'scanner Slow 1 p1\nbatch 0 p1 700\nat 0s move 0 Slow\n' |
  check "a slow box that staff placed" "200,700 of 200,700"

{
  printf 'scanner Jammed 200 rural\nat 0s jam Jammed 11h\n'
  repeat 5 'batch 900& rural 200'
  repeat 200 'at 1m outage s& 10h'
} | check "boxes that wait for scanners in trouble" "201,000 of 201,000"

echo 'loss 100%' | check "a dead network" "0 of 200,000"

{
  repeat 1000 'layout q& Levy'
  for round in 1 2 3 4 5 6 7 8 9; do repeat 1000 "batch ${round}0000& q& 1"; done
  echo 'at 11h rescan 1'
} | check "layouts that no scanner reads" "200,000 of 209,000"

repeat 600 'at &m rescan &' | check "an order every minute" "200,000 of 200,000"

{
  repeat 600 'at 0s amend & 0'
  repeat 600 'at &m amend & 200'
} | check "a batch back on the shelf every minute" "200,000 of 200,000"

seq 200 | awk '{ print "at 1h recheck s" $1 " s" ($1 % 200 + 1) "\nat 1h" $1 "s outage s" $1 " 5m" }' |
  check "a power cut during a recheck" "200,000 of 200,000"

[ ! -e failed ]
