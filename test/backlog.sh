#!/bin/sh
# Runs the built program, $PROGRAM, on nights where idle scanners can't help with a large backlog.
# The central node looks that over every second, which mustn't cost more than a step for each box
# and each scanner.
set -eu

# Each night needs a second or two. This limit is on processor time, so a busy machine can't trip it.
ulimit -t 20

# Prints a line for each number up to $1, which goes in place of each & in $2.
repeat() { seq "$1" | sed "s/.*/$2/"; }

# Runs the county in the file $1 until $2, and expects its report to begin with $3.
failed=0
check() {
  printf 'contest Levy Yes No\nlayout town Levy\nlayout rural Levy\n' | cat - "$1" > night
  "$PROGRAM" run night --until "$2" > report && grep -q "^$3" report && return
  echo "$1 was too slow, or its report begins: $(head -1 report)"
  failed=1
}

# Staff order a recount of a layout that only one scanner reads.
{
  printf 'scanner Ash 600 town\nscanner Birch 60 rural\n'
  repeat 4000 'batch & town 100'
  repeat 4000 'at 1m rescan &'
} > recount
check recount 12h "The night ended at .*, with 400,000 of 400,000 sheets counted."

# The backlog is deep, at one scanner, or wide, over many. The idle scanners either lack its layout,
# or are too slow to be worth it.
for idle in "600 rural" "1 town"; do
  {
    printf 'scanner Ash 12000 town\nscanner Birch %s\n' "$idle"
    repeat 8000 'batch & town 200'
    repeat 8000 'at 0s move & Ash'
  } > "deep $idle"
  check "deep $idle" 1h "The night was stopped at 1:00:00, with 71.,.00 of 1,600,000 sheets"

  # Boxes that staff moved stay put, so these reach Ash by way of a jam, while Birch is jammed too.
  {
    printf 'scanner Ash 12000 town\nscanner Birch %s\nscanner Cedar 1 town\n' "$idle"
    repeat 8000 'batch & town 200'
    repeat 8000 'at 0s move & Cedar'
    printf 'at 0s jam Birch 1m\nat 10s jam Cedar 2h\n'
  } > "rescued $idle"
  check "rescued $idle" 1h "The night was stopped at 1:00:00, with 71.,.00 of 1,600,000 sheets"

  {
    repeat 4000 'scanner Busy& 10 town'
    repeat 4000 "scanner Idle& $idle"
    repeat 4000 'batch & town 200'
  } > "wide $idle"
  check "wide $idle" 1h "The night ended at .*, with 800,000 of 800,000 sheets counted."
done

# Birch is idle and fast enough, but it has read every box before.
{
  printf 'scanner Ash 12000 town\nscanner Birch 12000 town\nscanner Cedar 1 town\n'
  repeat 4000 'batch & town 200'
  repeat 4000 'at 0s move & Birch'
  repeat 4000 'at 70m move & Cedar'
  echo 'at 70m jam Cedar 2h'
} > reread
check reread 12h "The night ended at 2:17:.., with 800,000 of 800,000 sheets counted."

exit $failed
