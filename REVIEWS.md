# Reviews

## 2027-01-07, at acfc156
One bug, which is about speed. I found no wrong total, lost sheet or panic.

### What I tried
- 40,000 random nights that mixed every fault and order, with up to 80% loss. A separate checker
  replayed each log against NOTES.md: what counts, fresh scanners, boxes that staff placed, which boxes a
  recheck sends and in what order, sign-offs, and the report's held lines. All ended, and all agreed.
- Malformed lines, odd names, numbers and times at their limits, odd `--seed` and `--until`, an empty
  file, a folder, a full disk, and piping the program into itself.
- Nights of up to 50,000 batches and 2,000 scanners, long ballots, and faults during large recounts.

### Bug: a power cut during a large recheck takes minutes to simulate
Each of N scanners counts 100 batches and is rechecked on the next. Five minutes later, they lose power
for five minutes each, a second apart. Save this as night.sh, and run
`sh night.sh 200 | tmp/main run -`.

    n=$1
    printf 'contest Levy Yes No\nlayout town Levy\n'
    for i in $(seq $n); do echo "scanner s$i 200 town"; done
    for i in $(seq $((n * 100))); do echo "batch $i town 200"; done
    for i in $(seq $n); do
      echo "at 3h recheck s$i s$((i % n + 1))"
      echo "at 3h5m${i}s outage s$i 5m"
    done

**The right answer** is a report within seconds. With 200 scanners, this is the county of four million
sheets that README.md says is tested for speed. It takes 1.1 s without the outages, and 0.6 s without
the rechecks if the outages come during the first count.

**The program** prints nothing for 6 minutes, and then a report that counts every sheet and agrees with
the hand count. It takes 84 s with 100 scanners, and 17 s with 50. With 200, and
`at 3h5m cut s$i 5m` in place of the outage, it takes 73 s. These times are for `stet build`.

### For the owner to decide
Each of these follows NOTES.md or the ticket, but could hurt. The first three inputs begin with:

    contest mayor ada bo
    layout town mayor
    delay 1s 1s
    scanner s1 60 town
    scanner s2 60 town

1. **A recheck can be done by the doubted scanner, and the report doesn't say so.** Add
   `batch 1 town 60`, `at 0s misread s1`, `at 4m jam s2 2m`, `at 5m misread s1` and
   `at 5m recheck s1 s2`. The box goes to s2 and, in the same second, back to s1, although s2 is ready a
   minute later. s1 repeats its misread, so six votes count as blank, with nothing for review and no
   refusal. Only the log and the ancestry show that s2 never read the box. With `at 4m misfeed s2` in
   place of the jam, s1's second misread counts too. Should such a box wait for another scanner, or be
   listed for review?
2. **A doubted scanner's delayed result escapes the recheck.** Add batches 1, 2 and 3 of 60 sheets,
   `at 2m misread s1`, `at 2m stall s1 60s` and `at 2m40s recheck s1 s2`. Batch 1 is rechecked. The
   misread of batch 3 arrives after the order and counts, with nothing for review. The ticket asks for
   this, so staff have to know to give the order again. Should the report list what still counts by a
   doubted scanner?
3. **An amendment can drop a part that nobody has scanned.** Add `batch 1 town 120`, `at 0s divide 1`
   and `at 1m amend 1 60`, as staff might type for a half. Box 1.2 is taken back with its 60 sheets
   unread. The report lists the amendment, but has nothing for review, and even the hand count agrees,
   since it covers only counted boxes. Should an emptied part be listed for review?
4. **A long stall can use gigabytes.** Take 30 contests of four candidates, scanners s0 and s1 at 300 a
   minute, and 3,000 batches of 25. With `at 3h recheck s0 s1`, `at 3h outage s0 9h` and
   `at 3h stall s1 4h`, the program used 3.6 GB, against 30 MB with a cut in place of the stall. Do
   stalls of hours matter?
