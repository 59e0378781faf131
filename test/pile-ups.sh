#!/bin/sh
# Runs the built program, $PROGRAM, on every mix of a way for 12,000 boxes to be out at once with a
# trouble that then strikes 100 scanners. No move may cost a step for each box that's out, and nor
# may a second in which nothing has changed.
set -eu

# Each night needs a second or two. This limit is on processor time, so a busy machine can't trip it.
ulimit -t 10

failed=0
for order in recheck rescan; do
  for trouble in outage stall "outage for hours" "jam, with a scanner that can't help" misfeed; do
    awk -v order="$order" -v trouble="$trouble" 'BEGIN {
      print "contest Levy Yes No\nlayout town Levy\nlayout rural Levy"
      for (i = 1; i <= 100; i++) print "scanner s" i " 100 town"
      if (trouble ~ /help|hours/) print "scanner spare 100 rural"
      for (i = 1; i <= 12000; i++) print "batch " i " town 50"
      if (order == "recheck") for (i = 1; i <= 100; i++) print "at 2h recheck s" i " s" (i % 100 + 1)
      if (order == "rescan") for (i = 1; i <= 12000; i++) print "at 2h rescan " i
      split(trouble, words, /[ ,]/)
      for (i = 1; i <= 100; i++) {
        if (trouble == "misfeed") for (m = 1; m < 60; m++) print "at 2h" m "m misfeed s" i
        else print "at 2h5m" i "s " words[1] " s" i (trouble ~ /hours/ ? " 20h" : " 5m")
      }
    }' > night
    "$PROGRAM" run night --until 48h > report &&
      grep -q "^The night ended at .*, with 600,000 of 600,000 sheets counted." report && continue
    echo "$order and then $trouble was too slow, or its report begins: $(head -1 report)"
    failed=1
  done
done

exit $failed
