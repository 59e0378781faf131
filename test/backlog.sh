#!/bin/sh
# Nights on which idle scanners can't help with a large backlog. The central node looks that over
# every second, which mustn't cost more than a step for each box and each scanner.
. "$(dirname "$0")/helpers.sh"

{
  ballots
  printf 'scanner Ash 600 town\nscanner Birch 60 rural\n'
  repeat 4000 'batch & town 100'
  repeat 4000 'at 1m rescan &'
} > night
run_night "staff send out every box of a layout that only one scanner reads" 20
expect_night "ended at .*" "400,000 of 400,000"

# The backlog is deep, at one scanner, or wide, over many. The idle scanners either lack its layout,
# or are too slow to be worth it.
for idle in "600 rural" "1 town"; do
  {
    ballots
    printf 'scanner Ash 12000 town\nscanner Birch %s\n' "$idle"
    repeat 8000 'batch & town 200'
    repeat 8000 'at 0s move & Ash'
  } > night
  run_night "a deep backlog, with an idle scanner of $idle" 20 --until 1h
  expect_night "was stopped at 1:00:00" "71.,.00 of 1,600,000"

  # Boxes that staff moved stay put, so these reach Ash by way of a jam, while Birch is jammed too.
  {
    ballots
    printf 'scanner Ash 12000 town\nscanner Birch %s\nscanner Cedar 1 town\n' "$idle"
    repeat 8000 'batch & town 200'
    repeat 8000 'at 0s move & Cedar'
    printf 'at 0s jam Birch 1m\nat 10s jam Cedar 2h\n'
  } > night
  run_night "a deep backlog of rescued boxes, with an idle scanner of $idle" 20 --until 1h
  expect_night "was stopped at 1:00:00" "71.,.00 of 1,600,000"

  {
    ballots
    repeat 4000 'scanner Busy& 10 town'
    repeat 4000 "scanner Idle& $idle"
    repeat 4000 'batch & town 200'
  } > night
  run_night "a wide backlog, with idle scanners of $idle" 20 --until 1h
  expect_night "ended at .*" "800,000 of 800,000"
done

{
  ballots
  printf 'scanner Ash 12000 town\nscanner Birch 12000 town\nscanner Cedar 1 town\n'
  repeat 4000 'batch & town 200'
  repeat 4000 'at 0s move & Birch'
  repeat 4000 'at 70m move & Cedar'
  echo 'at 70m jam Cedar 2h'
} > night
run_night "the idle scanner is fast enough, but isn't fresh for any box" 20
expect_night "ended at 2:17:.." "800,000 of 800,000"
