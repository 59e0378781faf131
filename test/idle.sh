#!/bin/sh
# Runs the built program, $PROGRAM, on a county with 1,000 layouts, which waits nine hours for an order.
set -eu

# The night needs a second or two. This limit is on processor time, so a busy machine can't trip it.
ulimit -t 20

awk 'BEGIN {
  print "contest Levy Yes No"
  for (i = 1; i <= 1000; i++) { print "layout p" i " Levy"; all = all " p" i }
  for (i = 1; i <= 200; i++) print "scanner s" i " 200" all
  for (i = 1; i <= 20000; i++) print "batch " i " p" (i % 1000 + 1) " 200"
  print "at 11h rescan 1"
}' > night
"$PROGRAM" run night > report
grep -q "^The night ended at 11:01:.., with 4,000,000 of 4,000,000 sheets counted." report
