#!/bin/sh
# Nights on which staff send thousands of counted boxes out again, and a trouble then strikes every
# scanner in turn. No move may cost a step for each box that's out, and nor may a second in which
# nothing has changed.
. "$(dirname "$0")/helpers.sh"

# Usage: county SCANNERS SPEED BATCHES SHEETS
county() {
  ballots
  repeat "$1" "scanner s& $2 town"
  repeat "$3" "batch & town $4"
}

# Every mix of a way for 12,000 boxes to be out at once with a trouble.
cannot_help='scanner spare 100 rural'
for order in recheck rescan; do
  for trouble in outage stall "outage for hours" jam misfeed; do
    {
      county 100 100 12000 50
      case $order in
        recheck) recheck_all 100 2h ;;
        rescan) repeat 12000 'at 2h rescan &' ;;
      esac
      case $trouble in
        outage | stall) repeat 100 "at 2h5m&s $trouble s& 5m" ;;
        "outage for hours") echo "$cannot_help"; repeat 100 'at 2h5m&s outage s& 20h' ;;
        jam) echo "$cannot_help"; repeat 100 'at 2h5m&s jam s& 5m' ;;
        misfeed) for minute in $(seq 59); do repeat 100 "at 2h${minute}m misfeed s&"; done ;;
      esac
    } > night
    run_night "$order and then $trouble" 10 --until 48h
    expect_night "ended at .*" "600,000 of 600,000"
  done
done

# At full size, the boxes pile up at the last scanners to stop, and take hours to be shared out again.
for trouble in outage cut jam; do
  {
    county 200 200 20000 200
    recheck_all 200 3h
    repeat 200 "at 3h5m&s $trouble s& 5m"
  } > night
  run_night "recheck of four million sheets and then $trouble" 60
  expect_night "ended at .*" "4,000,000 of 4,000,000"
  expect_true_totals
done
