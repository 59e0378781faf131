# Reviews

## 2027-01-07, at acfc156
One bug, which is about speed. I found no wrong total, lost sheet or panic.

### What I tried
- 40,000 random nights that mixed every fault and order, with up to 80% loss. A separate checker
  replayed each log against NOTES.md: what counts, fresh scanners, boxes that staff placed, which boxes a
  recheck sends and in what order, sign-offs, and the report's held lines. All ended, and all agreed.
- Malformed lines, odd names, numbers and times at their limits, odd `--seed` and `--until`, an empty
  file, a folder, a full disk, and piping the program into itself.
- Nights of up to 50,000 batches and 2,000 scanners, long ballots, and faults during large recounts.

### Bug: a power cut during a large recheck takes minutes to simulate
Each of N scanners counts 100 batches and is rechecked on the next. Five minutes later, they lose power
for five minutes each, a second apart. Save this as night.sh, and run
`sh night.sh 200 | tmp/main run -`.

    n=$1
    printf 'contest Levy Yes No\nlayout town Levy\n'
    for i in $(seq $n); do echo "scanner s$i 200 town"; done
    for i in $(seq $((n * 100))); do echo "batch $i town 200"; done
    for i in $(seq $n); do
      echo "at 3h recheck s$i s$((i % n + 1))"
      echo "at 3h5m${i}s outage s$i 5m"
    done

**The right answer** is a report within seconds. With 200 scanners, this is the county of four million
sheets that README.md says is tested for speed. It takes 1.1 s without the outages, and 0.6 s without
the rechecks if the outages come during the first count.

**The program** prints nothing for 6 minutes, and then a report that counts every sheet and agrees with
the hand count. It takes 84 s with 100 scanners, and 17 s with 50. With 200, and
`at 3h5m cut s$i 5m` in place of the outage, it takes 73 s. These times are for `stet build`.

### For the owner to decide
Each of these follows NOTES.md or the ticket, but could hurt. The first three inputs begin with:

    contest mayor ada bo
    layout town mayor
    delay 1s 1s
    scanner s1 60 town
    scanner s2 60 town

1. **A recheck can be done by the doubted scanner, and the report doesn't say so.** Add
   `batch 1 town 60`, `at 0s misread s1`, `at 4m jam s2 2m`, `at 5m misread s1` and
   `at 5m recheck s1 s2`. The box goes to s2 and, in the same second, back to s1, although s2 is ready a
   minute later. s1 repeats its misread, so six votes count as blank, with nothing for review and no
   refusal. Only the log and the ancestry show that s2 never read the box. With `at 4m misfeed s2` in
   place of the jam, s1's second misread counts too. Should such a box wait for another scanner, or be
   listed for review?
2. **A doubted scanner's delayed result escapes the recheck.** Add batches 1, 2 and 3 of 60 sheets,
   `at 2m misread s1`, `at 2m stall s1 60s` and `at 2m40s recheck s1 s2`. Batch 1 is rechecked. The
   misread of batch 3 arrives after the order and counts, with nothing for review. The ticket asks for
   this, so staff have to know to give the order again. Should the report list what still counts by a
   doubted scanner?
3. **An amendment can drop a part that nobody has scanned.** Add `batch 1 town 120`, `at 0s divide 1`
   and `at 1m amend 1 60`, as staff might type for a half. Box 1.2 is taken back with its 60 sheets
   unread. The report lists the amendment, but has nothing for review, and even the hand count agrees,
   since it covers only counted boxes. Should an emptied part be listed for review?
4. **A long stall can use gigabytes.** Take 30 contests of four candidates, scanners s0 and s1 at 300 a
   minute, and 3,000 batches of 25. With `at 3h recheck s0 s1`, `at 3h outage s0 9h` and
   `at 3h stall s1 4h`, the program used 3.6 GB, against 30 MB with a cut in place of the stall. Do
   stalls of hours matter?

## 2027-01-07, a second review, at 4558fe8
One new bug, which is also about speed. I found no wrong total, lost sheet or panic. The code hasn't
changed since the review above, so its bug and its questions are still open.

### What I tried
- 30,000 random nights, with delays of up to 30 minutes and up to 90% loss, each also stopped partway by
  `--until`. A separate checker replayed the logs for the shelf's order, rescues, halving and which
  scanner gets a box, and compared the outstanding boxes, the sheets in each contest and the ancestry.
  All ended. Three moved a box to a slower scanner, as in question 3 below, and the rest agreed.
- The same nights with their events reordered, with comments and CR LF, and on the release build. Those
  with no recheck print just what 61cf573 does, as the ticket asks. Those with a true record and no
  spoiled scan have the same totals as with no events at all.
- Counties with many layouts, 200 rechecks of a 30-contest ballot (15 s), a batch divided and amended
  again and again, and queues of the largest boxes.
- Names with unusual spaces and joiners, and a file that's linked, slow, cut short, doubled or in UTF-16.

### Bug: with many ballot layouts, a night that has nothing to do takes minutes
A county has a layout for each precinct, and every scanner reads them all. The count is over at
1:40:39, and staff rescan one box at 11h. Save this as night.sh, and run
`sh night.sh 1000 | tmp/main run -`.

    printf 'contest Levy Yes No\n'
    for i in $(seq $1); do echo "layout p$i Levy"; done
    all=$(seq -f p%g -s ' ' $1)
    for i in $(seq 200); do echo "scanner s$i 200 $all"; done
    for i in $(seq 20000); do echo "batch $i p$((i % $1 + 1)) 200"; done
    echo 'at 11h rescan 1'

**The right answer** is a report within seconds. This is the size of county that README.md says is
tested for speed, with no faults, and large counties do have a thousand layouts. It takes 0.7 s without
the last line, and 0.7 s with that line and one layout.

**The program** prints nothing for 3 to 4 minutes, and then a report that counts every sheet and agrees
with the hand count. The release build is no faster. It takes 83 s with the rescan at 6h, and 23 s with
100 layouts.

### For the owner to decide
Each of these can be read as following NOTES.md, but could hurt. The inputs begin with the same five
lines as those above.

1. **An amendment that's put right cancels a recheck, and the report doesn't say so.** Add
   `batch 1 town 60`, `at 0s misread s1`, `at 5m recheck s1 s2`, `at 5m10s amend 1 0` and
   `at 5m20s amend 1 60`. The box is taken back on its way to s2, and never goes out again. The night
   ends with s1's misread counted, and nothing refused or for review. It also happens to the back half
   of a divided box, after `amend 1 12` for `amend 1 120`. Should a refilled box resume its trip?
2. **A night that's stopped doesn't list the rechecks that it hasn't finished.** Add `batch 1 town 60`,
   `at 0s misread s1`, `at 5m speed s2 1` and `at 5m recheck s1 s2`, and run with `--until 30m`. The
   report has 60 of 60 sheets counted, and nothing outstanding or for review, while the misread counts
   and the box is at s2. Without `--log` or `--ancestry`, "was stopped" is the only sign. The same goes
   for an order at 13h, which the default `--until` never reaches. Should the report list them?
3. **A scanner can be called behind because of a box that it no longer has.** Add `scanner s3 5 town`,
   batches 1 to 4 of 600, 600, 3 and 30 sheets, and `at 1m5s move 1 s2`. A second later, box 4 goes to
   s3 "since s1 is behind", although s1 has nothing else and needs 30 s for it, and s3 needs 6 minutes.
   The box comes back 40 s later, so this costs only time. NOTES.md says that it's judged as the scanner
   reports it. Should a report from before a box was taken away still be used?
