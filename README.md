# ballots

Simulates election night in an invented county. Scanners count numbered batches of paper ballots,
and report over a network that delays, loses and repeats messages. When one jams, goes silent or
falls behind, a central node moves or divides its boxes, even though a result for them may still be
on its way. It then prints the totals, the outstanding boxes and what needs a person's review.
Staff can end a review by amending the intake record, or by signing a batch off. If they doubt a
scanner, they can have what it counted rechecked on another, and the report lists whatever still
counts on its word alone.

## Running it
Build it with `stet release`, which writes out/main.

    out/main run scenarios/stormy-night.txt
    out/main run scenarios/stormy-night.txt --until 3m
    out/main run scenarios/staff-orders.txt --log --ancestry
    out/main invent --seed 7 --scanners 6 --batches 80 | out/main run - --seed 7

- `--seed N` decides the ballots' marks and the network's luck. The same seed gives the same night.
- `--until TIME` stops a night that isn't over by then. It's 12h by default.
- `--log` prints all that happened, with a `*` beside the scenario's own events.
- `--ancestry` shows each batch's parts and scans. Batch 12 divides into 12.1 and 12.2, and so on. A
  good scan is *spare* if the box's parts, or a box that it came from, count in its place, or
  if an amendment has left the box *empty*.

It exits with 0 when it has printed a report, whatever that says, with 2 for a bad option or
scenario, and with 3 if its output couldn't be written.
[test/stormy-night.report](test/stormy-night.report) is what the first example prints. A report ends
with the simulator's own hand count, which shows mistakes that no node could see.

**A stall of hours can use gigabytes of memory,** since every message on that link is kept until it
ends. A cut of the same length doesn't.

## Scenarios
Each line is one of these, and ends with LF or CR LF. `#` starts a comment. A name is one word, and is
declared before it's used. Times look like `45s`, `10m` or `1h30m`, and count from the start of the
night. The lines that set up the night can't be given a time.

| Line | Meaning |
|-|-|
| `contest NAME CANDIDATE...` | A contest. Each sheet picks one candidate, or is blank. No candidate may be named `(blank)`. |
| `layout NAME CONTEST...` | A ballot layout, and the contests on it. |
| `scanner NAME SPEED LAYOUT...` | A scanner, its sheets a minute, and the layouts it's configured for. |
| `batch NUMBER LAYOUT SHEETS [actual SHEETS]` | A line of the intake record, and what's really in the box if that differs. |
| `delay LEAST MOST` | How long a message takes. It's 1s to 5s by default. |
| `loss PERCENT`, `repeats PERCENT` | How many messages are lost, or sent twice. None are by default. |
| `at TIME jam SCANNER LENGTH` | It stops feeding, and says so. |
| `at TIME outage SCANNER LENGTH` | It loses power. Its finished results survive. |
| `at TIME speed SCANNER SPEED` | It feeds at this speed from now on. |
| `at TIME misfeed SCANNER` | Its next scan skips a sheet. |
| `at TIME misread SCANNER` | Its next scan reads every tenth sheet as blank. |
| `at TIME cut SCANNER LENGTH` | Messages on its link are lost. |
| `at TIME stall SCANNER LENGTH` | Messages on its link are held back until the stall ends. |
| `at TIME rescan BOX`, `at TIME divide BOX`, `at TIME move BOX SCANNER` | An order from staff. |
| `at TIME amend BOX SHEETS` | Staff correct the intake record, perhaps to 0. BOX is a batch, or a part that holds its last sheet. The batch's results are judged again, and the report lists it under "Amendments". |
| `at TIME sign BATCH` | Staff have looked into a fully counted batch. Its lines move from "For review" to "Signed off", until it's amended or has a new result. |
| `at TIME recheck SCANNER OTHER` | Staff doubt SCANNER. Each box that then counts by a scan from it goes to OTHER, a different scanner, and stays there however far behind that falls. A box whose layout OTHER lacks stays as it is. A box that has since been divided goes as its parts, except empty ones. The old scans count until new results replace them, and SCANNER carries on working. The order is refused, and moves nothing, if SCANNER has no counted scans or OTHER can read none of the boxes. |

## What nobody has checked
A scanner is *doubted* once a recheck of it has been carried out. The report's section "Not rechecked"
lists each box that counts by a doubted scanner's scan, made before or after the order, as
`Box 1 counts by ticket 3 on s1.` A box is left out if a different scanner, doubted or not, has a good
scan of it or of a box that it came from, even a replaced or spare one.

An amendment can empty a box before anyone has read it. "For review" lists each empty, undivided box
for which no result has been heard, for it or for any box that it came from, as
`Box 1.2: emptied by an amendment, and never scanned.` Staff sign it off like any other line. It goes if
such a result arrives, or the box is refilled.

## How it works
Every trip of a box to a scanner has a numbered ticket, so the central node can tell a rescan from a
delayed first scan. It records every result against its box, and works out the tally from that record.
A box's label says only where its batch was divided, so an amendment can move the batch's end while
tickets are out.

A rescan should be a second opinion, so it goes to a *fresh* scanner if one is ready. That's one from
which no result has been heard, good or held, for that box or for any box that it came from.

| Part | In src/ |
|-|-|
| What counts | labels, scans, ledger, tally |
| The central node | central, amendments, doubts, freshness, orders, relief, whereabouts, watch, tickets |
| A scanner | scanner, queues |
| The simulated world | night, network, messages, paper, scenario, county |
| The command | main, parser, invent, report, history |

NOTES.md has the rules in detail.

## What's proved
These hold whatever results, statuses and orders reach the central node, in whatever order. A *good*
scan is one whose sheet count matches the intake record as it now stands.

**Results**
- Each result is filed under the box on its ticket, and changes no other box's scans. A second result
  on the same ticket is taken for a repeat, whatever it says, and changes no scan.
- Only a result or an amendment changes a box's scans. Moving or dividing the box doesn't.
- The central node confirms every result, and only once it has kept it.
- A result with the wrong sheet count is held, however far off it is. It doesn't count unless an
  amendment makes it good.
- Of a box's good scans, the one with the latest ticket replaces the others whole.

**The tally**
- Every sheet in the amended record is in exactly one box that's counted or outstanding, and the totals
  are the sum of the counted boxes' accepted scans. An empty box is neither.
- A sheet counts exactly when some good scan has read it, and it stays counted unless its batch is
  amended.
- A batch and its own subdivisions never both count. A scan of a divided box gives way to its parts
  exactly when their scans cover it, and their tickets are always later than its own.

**The list of discrepancies**, which the report divides between "For review" and "Signed off", has
every held result, and every good scan that was replaced by different votes, from a rescan of its box
or of all the box's parts. It has nothing else, and nothing twice.

**The list of boxes that were never scanned**, which the report divides in the same way, has every
empty, undivided box with no result, good or held, for it or for a box that it came from, and no other.

**Amendments and sign-offs**
- An amendment that's carried out sets its batch's size to the number given, plus any sheets that come
  before the named part. It moves no division, so sheets that are added beyond one go to the next part.
- An amendment adds, alters or loses no result, and changes no other batch's record or scans.
- A sign-off changes nothing that the totals are worked out from. Only a fully counted batch gets one.
- A batch that's signed off has had no amendment and no new result since.

**Rechecks**
- Giving the order changes nothing that the totals are worked out from.
- It moves no box whose sheets don't count by a scan from the doubted scanner.
- Each box that counts by such a scan is sent to the other scanner on a new ticket, as its parts if it
  has been divided, unless that scanner lacks its layout. Then it stays as it is.
- A scanner becomes doubted exactly when a recheck of it sends a box, and then stays so.
- The list for "Not rechecked" has every box that counts by a doubted scanner's scan, unless another
  scanner has a good scan of it or of a box that it came from, and has no other box.
- So a sheet that counts by a doubted scanner's scan is in a listed box, or in a good scan from another.

That doesn't mean that the other scanner reads them. A jam, a silence or a wrong count can send a box
on, even back to the doubted scanner. A scan is taken to come from the scanner on its ticket.

**Where boxes go**
- Every ticket is for a scanner that's configured for the box's layout.
- An empty box is never sent out, and the central node's records never have one out.
- A box that's moved or divided because its scanner is behind goes only to fresh scanners.
- When a box or its halves are sent on after a wrong count, an amendment, an order to rescan, a jam or
  a silence, each goes to a fresh scanner that's ready, if there's one with its layout.
- A box that's out on the ticket of an order to move, rescan or recheck stays there until its result
  arrives, unless its scanner is jammed or silent, or staff give another order.
- In the central node's records, a box is out on at most one ticket, and a divided box on none.
- A night doesn't end until each undivided box has a good scan, has had two wrong counts, or has a
  layout that no scanner reads. In an amended batch, it may instead be empty, or count by a scan of a
  box that it came from.
- A night doesn't end while the records have any box out, even a counted one that's being rescanned.
  `--until` can still stop it sooner.

The proofs cover the central node's records, its confirmations of results and the tally. They take a
result's ticket, sheet count and votes as given, whichever scanner sent it. They also take as given
which box an order names, whether a scanner is ready, jammed or silent, and the reason that the log
gives for a trip. Working those three out is only tested. The proofs don't say that a night ever ends,
or that the program never panics.

## What's only tested
- That the night ends. Generated nights mix jams, outages, bad networks and staff orders with wrong
  intake records, misfeeds, misreads, amendments, sign-offs and rechecks.
- That the simulated world does its part: results reach the central node, staff are told to carry and
  fetch the boxes that its records say and do so, and each scan equals a hand count unless a fault
  spoiled it. src/audit.tests checks those nights for this, and checks their tallies a sheet at a time.
- That the totals equal a hand count, on nights with a true intake record and no spoiled scan.
- When boxes are moved or divided, which of the permitted scanners gets one, that an order other than
  a recheck does what it asks and touches no other box, and how scanners and the network behave.
- Which amendments and sign-offs are refused, that an amendment moves no box that it needn't, and that
  the log shows each lapse and each result that's judged differently. src/replay.tests is a slow model
  of these.
- The order in which a recheck sends its boxes, that it sends each only once, and the reason that it
  gives for a refusal. The same model covers these.
- Reading scenarios, and that the report prints the whole tally and every discrepancy, in order and in
  the right section, with a true note on each held result. The same goes for printing "Not rechecked"
  and the boxes that were never scanned, and for signing those off.
- That the central node's shortcuts change nothing: its running total of each scanner's sheets, and
  looking for boxes to move only when something has changed.
- Speed. Scripts run a night of four million sheets, with and without thousands of amendments and
  sign-offs, rechecks of thousands of boxes, with and without faults at every scanner, backlogs of
  thousands of boxes and scanners, and counties of a thousand layouts.

## What's checked at run time
The program stops with a panic if a result names a ticket that was never issued, or if the central
node tries to divide a single sheet, to take back a divided box, to close a ticket that isn't listed at
its scanner or to rescan a box that no scanner can read. No tested night does.
