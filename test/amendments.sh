#!/bin/sh
# Runs the built program, $PROGRAM, on large nights with amendments and sign-offs.
set -eu

# Each night needs a few seconds. This limit is on processor time, so a busy machine can't trip it.
ulimit -t 30

expect_text() {
  grep -qF -- "$2" "$1" || { echo "expected '$2' in $1, which begins: $(head -3 "$1")"; exit 1; }
}

expect_lines() {
  found=$(sed -n "/^$2\$/,/^\$/p" "$1" | grep -c '^  [B0-9]' || true)
  [ "$found" = "$3" ] || { echo "expected $3 lines under '$2' in $1, and found $found"; exit 1; }
}

# Of 20,000 batches, 1,000 have a wrong record, which staff correct at some point in the night.
"$PROGRAM" invent --scanners 200 --batches 20000 |
  sed -e 's/ actual .*//' -e '/misfeed/d' -e '/misread/d' > county
sheets=$(awk '$1 == "batch" { total += $4 } END { print total }' county)
awk '
  $1 == "batch" && $2 % 20 == 0 {
    print "batch", $2, $3, $4 + 3, "actual", $4
    print "at", $2 * 7 % 500 "m", "amend", $2, $4
    next
  }
  { print }
' county > corrected
"$PROGRAM" run corrected --until 24h --log --ancestry | tr -d , > report
expect_text report "with $sheets of $sheets sheets counted."
expect_text report "A hand count of the counted boxes gives the same totals."
expect_lines report Amendments 1000
expect_lines report "For review" 0

# Staff empty 1,000 other batches once they're counted, and sign off the results that are then held.
awk '$1 == "batch" && $2 % 20 == 1 { print "at 10h amend", $2, 0; print "at 11h sign", $2 }' county |
  cat corrected - > signed
"$PROGRAM" run signed --until 24h --log --ancestry | tr -d , > report
expect_lines report Amendments 2000
expect_lines report "For review" 0
[ "$(grep -c ' is signed off$' report)" = 1000 ]

# Empty batches at the front of the shelf mustn't be looked over every second.
awk '$1 == "batch" && $2 <= 1000 { print "at 0s amend", $2, 0; print "at 20h amend", $2, $4 }' county |
  cat county - > emptied
"$PROGRAM" run emptied --until 24h | tr -d , > report
expect_text report "with $sheets of $sheets sheets counted."

# Amending a part takes its batch past the largest number that a scenario can hold.
cat > extreme <<'END'
contest Levy Yes No
layout town Levy
scanner Ash 1 town
scanner Birch 1 town
batch 1 town 4294967295 actual 10
at 0s divide 1
at 1s amend 1.2 4294967295
at 2s divide 1.2
at 3s amend 1.2.2 4294967295
at 4s divide 1.2.2
END
"$PROGRAM" run extreme --log --ancestry > report
expect_text report "with 0 of 8,589,934,591 sheets counted."
expect_text report "6442450945-8589934591"
