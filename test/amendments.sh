#!/bin/sh
# Nights with thousands of amendments and sign-offs, in an invented county of four million sheets.
. "$(dirname "$0")/helpers.sh"

invented_county > county
sheets=$(recorded_sheets county)

# Of 20,000 batches, 1,000 have a wrong record, which staff correct at some point in the night.
awk '
  $1 == "batch" && $2 % 20 == 0 {
    print "batch", $2, $3, $4 + 3, "actual", $4
    print "at", $2 * 7 % 500 "m", "amend", $2, $4
    next
  }
  { print }
' county > night
run_night "wrong records are corrected" 30 --until 24h --log --ancestry
expect_night ".*" "$sheets of $sheets"
expect_true_totals
expect_lines 1000 '^  [0-9]' Amendments
expect_lines 1 '^  None\.$' "For review"

# Staff also empty 1,000 other batches once they're counted, and sign off the results that are then
# held.
awk '$1 == "batch" && $2 % 20 == 1 { print "at 10h amend", $2, 0; print "at 11h sign", $2 }' county >> night
run_night "emptied batches are signed off" 30 --until 24h --log --ancestry
expect_lines 2000 '^  [0-9]' Amendments
expect_lines 1 '^  None\.$' "For review"
expect_lines 1000 ' is signed off$'

# These mustn't be looked over every second.
awk '$1 == "batch" && $2 <= 1000 { print "at 0s amend", $2, 0; print "at 20h amend", $2, $4 }' county |
  cat county - > night
run_night "empty batches at the front of the shelf" 30 --until 24h
expect_night ".*" "$sheets of $sheets"
