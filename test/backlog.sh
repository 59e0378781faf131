#!/bin/sh
# Runs the built program, $PROGRAM, on nights where idle scanners can't help with a large backlog.
set -eu

# Each night needs a second or two. This limit is on processor time, so a busy machine can't trip it.
ulimit -t 20

ballots() {
  printf 'contest Levy Yes No\nlayout town Levy\nlayout rural Levy\n'
}

# Staff order a recount of a layout that only one scanner reads.
{
  ballots
  printf 'scanner Ash 600 town\nscanner Birch 60 rural\n'
  seq 4000 | awk '{ print "batch " $1 " town 100\nat 1m rescan " $1 }'
} > recount
"$PROGRAM" run recount > report || { echo "the recount didn't finish"; exit 1; }
grep -q "The night ended at .*, with 400,000 of 400,000 sheets counted." report
