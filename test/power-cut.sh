#!/bin/sh
# Runs the built program, $PROGRAM, on a large recheck during which every scanner stops in turn. The
# boxes pile up at the last ones to stop, and take hours to be shared out again.
set -eu

# Each night needs some seconds. This limit is on processor time, so a busy machine can't trip it.
ulimit -t 60

for fault in outage cut jam; do
  awk -v fault="$fault" 'BEGIN {
    print "contest Levy Yes No\nlayout town Levy"
    for (i = 1; i <= 200; i++) print "scanner s" i " 200 town"
    for (i = 1; i <= 20000; i++) print "batch " i " town 200"
    for (i = 1; i <= 200; i++) {
      print "at 3h recheck s" i " s" (i % 200 + 1)
      print "at 3h5m" i "s " fault " s" i " 5m"
    }
  }' > night
  "$PROGRAM" run night > report &&
    grep -q "^The night ended at .*, with 4,000,000 of 4,000,000 sheets counted." report &&
    grep -q "A hand count of the counted boxes gives the same totals." report && continue
  echo "$fault was too slow, or its report begins: $(head -1 report)"
  exit 1
done
