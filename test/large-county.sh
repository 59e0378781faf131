#!/bin/sh
# Nights in an invented county of four million sheets, with no orders but those that it comes with.
. "$(dirname "$0")/helpers.sh"

invented_county > night
sheets=$(recorded_sheets night)
run_night "every sheet is counted once" 30 --until 24h --ancestry
expect_night "ended at .*" "$sheets of $sheets"
expect_true_totals

echo "loss 100%" >> night
run_night "a dead network, which waits out the whole night" 30
expect_night "was stopped at 12:00:00" "0 of $sheets"
