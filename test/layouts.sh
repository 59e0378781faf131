#!/bin/sh
# Nights in a county whose 200 scanners each read 1,000 layouts, with each thing that can keep a night
# going. No second may cost a step for each layout of each scanner.
. "$(dirname "$0")/helpers.sh"

{
  ballots
  repeat 1000 'layout p& Levy'
  repeat 200 "scanner s& 200 $(repeat 1000 'p&' | tr '\n' ' ')"
} > scanners
repeat 1000 'batch & p& 200' | cat scanners - > county

# Adds the lines on standard input to the county, and expects $2 sheets to be counted.
county_with() {
  cat county - > night
  run_night "$1" 15
  expect_night ".*" "$2"
}

printf 'scanner Slow 1 rural\nbatch 0 rural 700\n' |
  county_with "a slow box that no other scanner reads" "200,700 of 200,700"

printf 'scanner Slow 1 p1\nbatch 0 p1 700\nat 0s move 0 Slow\n' |
  county_with "a slow box that staff placed" "200,700 of 200,700"

{
  printf 'scanner Jammed 200 rural\nat 0s jam Jammed 11h\n'
  repeat 5 'batch 900& rural 200'
  repeat 200 'at 1m outage s& 10h'
} | county_with "boxes that wait for scanners in trouble" "201,000 of 201,000"

echo 'loss 100%' | county_with "a dead network" "0 of 200,000"

{
  repeat 1000 'layout q& Levy'
  for round in 1 2 3 4 5 6 7 8 9; do repeat 1000 "batch ${round}0000& q& 1"; done
  echo 'at 11h rescan 1'
} | county_with "layouts that no scanner reads" "200,000 of 209,000"

repeat 600 'at &m rescan &' | county_with "an order every minute" "200,000 of 200,000"

{
  repeat 600 'at 0s amend & 0'
  repeat 600 'at &m amend & 200'
} | county_with "a batch back on the shelf every minute" "200,000 of 200,000"

{
  recheck_all 200 1h
  repeat 200 'at 1h&s outage s& 5m'
} | county_with "a power cut during a recheck" "200,000 of 200,000"

{
  cat scanners
  seq 20000 | awk '{ print "batch", $1, "p" ($1 % 1000 + 1), 200 }'
  echo 'at 11h rescan 1'
} > night
run_night "twenty batches of each layout, and then nine hours' wait for an order" 15
expect_night "ended at 11:01:.." "4,000,000 of 4,000,000"
