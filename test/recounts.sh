#!/bin/sh
# Nights on which staff send thousands of counted boxes out again, and nothing goes wrong after that.
# If something does, the night belongs in recounts-in-trouble.sh.
. "$(dirname "$0")/helpers.sh"

{
  ballots
  repeat 200 'scanner Old& 200 town'
  repeat 200 'scanner New& 200 town'
  repeat 20000 'batch & town 200'
  repeat 200 'at 0s misread Old&'
  repeat 200 'at 0s jam New& 3h'
  repeat 200 'at 4h recheck Old& New&'
} > night
run_night "200 scanners each misread a box, and are rechecked on 200 that were jammed" 30 --log --ancestry
expect_night ".*" "4,000,000 of 4,000,000"
expect_true_totals
expect_lines 200 'on Old.*: replaced by a rescan that differs'
expect_lines 0 ' Old[0-9]* counted'

{
  ballots
  printf 'scanner Ash 12000 town\nscanner Birch 1 town\nscanner Cedar 12000 town\n'
  repeat 8000 'batch & town 200'
  repeat 8000 'at 0s move & Ash'
  printf 'at 3h recheck Ash Birch\nat 4h recheck Ash Cedar\n'
} > night
run_night "a second recheck takes every box back from a slow scanner" 30 --log --ancestry
expect_night ".*" "1,600,000 of 1,600,000"
expect_lines 8000 '^4:00:00 .* is taken back from Birch$'
expect_lines 8000 ' Cedar counted$'
