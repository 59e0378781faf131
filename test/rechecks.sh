#!/bin/sh
# Runs the built program, $PROGRAM, on large nights with rechecks.
set -eu

# Each night needs a few seconds. This limit is on processor time, so a busy machine can't trip it.
ulimit -t 30

expect_text() {
  grep -qF -- "$2" "$1" || { echo "expected '$2' in $1, which begins: $(head -3 "$1")"; exit 1; }
}

expect_count() {
  found=$(grep -c -- "$2" "$1" || true)
  [ "$found" = "$3" ] || { echo "expected '$2' $3 times in $1, and found $found"; exit 1; }
}

# Prints a line for each number up to $1, which goes in place of each & in $2.
repeat() { seq "$1" | sed "s/.*/$2/"; }

ballots='contest Levy Yes No
layout town Levy'

# Each of 200 scanners misreads a box. Staff recheck them all, on 200 that were jammed until then.
{
  echo "$ballots"
  repeat 200 'scanner Old& 200 town'
  repeat 200 'scanner New& 200 town'
  repeat 20000 'batch & town 200'
  repeat 200 'at 0s misread Old&'
  repeat 200 'at 0s jam New& 3h'
  repeat 200 'at 4h recheck Old& New&'
} > wide
"$PROGRAM" run wide --log --ancestry > report
expect_text report "with 4,000,000 of 4,000,000 sheets counted."
expect_text report "A hand count of the counted boxes gives the same totals."
expect_count report 'on Old.*: replaced by a rescan that differs' 200
expect_count report ' Old[0-9]* counted' 0

# One scanner counts every box. A second recheck takes them all back from a slow one.
{
  echo "$ballots"
  printf 'scanner Ash 12000 town\nscanner Birch 1 town\nscanner Cedar 12000 town\n'
  repeat 8000 'batch & town 200'
  repeat 8000 'at 0s move & Ash'
  printf 'at 3h recheck Ash Birch\nat 4h recheck Ash Cedar\n'
} > deep
"$PROGRAM" run deep --log --ancestry > report
expect_text report "with 1,600,000 of 1,600,000 sheets counted."
expect_count report '^4:00:00 .* is taken back from Birch$' 8000
expect_count report ' Cedar counted$' 8000
