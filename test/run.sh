#!/bin/sh
# Runs the built program, $PROGRAM, on large nights. It starts in an empty folder.
set -eu

expect_text() {
  grep -qF -- "$2" "$1" || { echo "expected '$2' in $1, which begins: $(head -3 "$1")"; exit 1; }
}

# Four million sheets. With a true intake record and no scan spoiled, each is counted exactly once.
"$PROGRAM" invent --scanners 200 --batches 20000 |
  sed -e 's/ actual .*//' -e '/misfeed/d' -e '/misread/d' > county
sheets=$(awk '$1 == "batch" { total += $4 } END { print total }' county)
"$PROGRAM" run county --until 24h --ancestry | tr -d , > report
expect_text report "The night ended"
expect_text report "with $sheets of $sheets sheets counted."
expect_text report "A hand count of the counted boxes gives the same totals."

# The same county with a dead network waits out the whole night, which must not be slow.
echo "loss 100%" >> county
"$PROGRAM" run county | tr -d , > report
expect_text report "The night was stopped at 12:00:00 with 0 of $sheets sheets counted."

# The largest numbers that a scenario can hold.
cat > extreme <<'END'
contest Levy Yes No
layout town Levy
scanner Ash 1 town
scanner Birch 1 town
batch 4294967295 town 4294967295
batch 0 town 1 actual 4294967295
delay 0s 300000000h
at 1m divide 4294967295
at 2m jam Ash 300000000h
END
"$PROGRAM" run extreme --log --ancestry --seed -9223372036854775808 > report
expect_text report "with 0 of 4,294,967,296 sheets counted."

code=0
"$PROGRAM" run missing 2> errors || code=$?
[ "$code" = 2 ]
expect_text errors "no such file or folder"
