# ballots

This program simulates election night in an invented county, to show how every paper ballot can be
counted exactly once while machines and the network fail. You describe a county and its troubles in a
text file, and it prints the totals, the boxes that are still uncounted and what a person should review.

## How the count works
Ballots arrive in numbered *batches*, and the *intake record* says how many sheets each should have. A
batch waits on the *shelf* in a *box*, until a central node has staff carry it to a scanner that's
configured for its ballot layout. Every such trip has a numbered *ticket*, so the central node can tell
a rescan from a first scan that was delayed.

The scanner sends back a *result* over a network that delays, loses and repeats messages. A result is a
*good scan* if its number of sheets matches the intake record as it now stands. Otherwise it's *held*,
which means that it doesn't count and is listed for review. A box's latest good scan is its *accepted*
one. A box that still has to be counted is *outstanding*.

When a scanner jams, goes silent or falls behind, the central node moves its boxes, even though a
result for them may still be on its way. It may also divide a box into two *parts*, so that batch 12
becomes boxes 12.1 and 12.2, and so on. A late scan of the whole box counts until good scans of its parts
cover it, and they then replace it together. So the totals depend on which results have arrived, and
not on their order.

A rescan should be a second opinion, so it goes to a *fresh* scanner if one is ready. That's one from
which no result has been heard, good or held, for that box or for any box that it came from.

## A first night
Build the program with `stet release`, which writes out/main. This scenario is in
scenarios/first-night.txt. Its two scanners each feed 60 sheets a minute, and one of them jams.

    contest Levy Yes No
    layout town Levy

    scanner Ash   60 town
    scanner Birch 60 town

    batch 1 town 120
    batch 2 town 80 actual 79  # The intake record is wrong.

    at 1m jam Ash 2m

Run it from the top of the project:

    out/main run scenarios/first-night.txt

It prints this report:

    The night ended at 0:05:17, with 120 of 200 sheets counted.

    Totals
      Levy  Yes      49
            No       69
            (blank)   2

    Outstanding boxes
      2  town  80 sheets  held for review

    For review
      Box 2, ticket 2 on Birch: held, with 79 sheets in place of 80.
      Box 2, ticket 4 on Birch: held, with 79 sheets in place of 80.

    The simulator's check
      A hand count of the counted boxes gives the same totals.

When Ash jammed, box 1 moved to Birch and was counted there. Box 2 came up a sheet short twice, so both
results are held and the box is left for a person. Add `--log` to see each of those steps. If you add
the line `at 10m amend 2 79`, staff correct the record, and box 2 counts too.

## Running it
These commands run the larger samples, and a county that the program makes up.

    out/main run scenarios/stormy-night.txt
    out/main run scenarios/stormy-night.txt --until 3m
    out/main run scenarios/staff-orders.txt --log --ancestry
    out/main invent --seed 7 --scanners 6 --batches 80 | out/main run - --seed 7

- `--seed N` decides the ballots' marks and the network's luck. The same seed gives the same night.
- `--until TIME` stops a night that isn't over by then. It's 12h by default.
- `--log` prints all that happened, with a `*` beside the scenario's own events.
- `--ancestry` shows each batch's parts and scans. It calls a good scan *spare* if the box's parts, or a
  box that it came from, count in its place, or if an amendment has left the box with no sheets.

The program exits with 0 when it has printed a report, whatever that says, with 2 for a bad option or
scenario, and with 3 if its output couldn't be written.

**A stall of hours can use gigabytes of memory,** since every message on that link is kept until it
ends. A cut of the same length doesn't.

## Scenarios
Each line is one of these, and ends with LF or CR LF. `#` starts a comment. A name is one word, and is
declared before it's used. Times look like `45s`, `10m` or `1h30m`, and count from the start of the
night. The lines that set up the night can't be given a time.

| Line | Meaning |
|-|-|
| `contest NAME CANDIDATE...` | A contest. Each sheet picks one candidate, or is blank. No candidate may be named `(blank)`. |
| `layout NAME CONTEST...` | A ballot layout, and the contests on it. |
| `scanner NAME SPEED LAYOUT...` | A scanner, its sheets a minute, and the layouts it's configured for. |
| `batch NUMBER LAYOUT SHEETS [actual SHEETS]` | A line of the intake record, and what's really in the box if that differs. |
| `delay LEAST MOST` | How long a message takes. It's 1s to 5s by default. |
| `loss PERCENT`, `repeats PERCENT` | How many messages are lost, or sent twice. None are by default. |
| `at TIME jam SCANNER LENGTH` | It stops feeding, and says so. |
| `at TIME outage SCANNER LENGTH` | It loses power. Its finished results survive. |
| `at TIME speed SCANNER SPEED` | It feeds at this speed from now on. |
| `at TIME misfeed SCANNER` | Its next scan skips a sheet. |
| `at TIME misread SCANNER` | Its next scan reads every tenth sheet as blank. |
| `at TIME cut SCANNER LENGTH` | Messages on its link are lost. |
| `at TIME stall SCANNER LENGTH` | Messages on its link are held back until the stall ends. |
| `at TIME rescan BOX` | Staff have the box scanned again. |
| `at TIME divide BOX` | Staff have the box halved, and the halves scanned. |
| `at TIME move BOX SCANNER` | Staff have the box scanned on that scanner. |
| `at TIME amend BOX SHEETS` | Staff correct the intake record. |
| `at TIME sign BATCH` | Staff sign off a batch's lines for review. |
| `at TIME recheck SCANNER OTHER` | Staff have one scanner's work scanned again on another. |

The last six are *orders*. An order that can't be carried out changes nothing, and the report lists it
with the reason.

### Amendments
An amendment gives a new number of sheets, perhaps 0, to a batch or to a part that holds its batch's
last sheet. It moves only the end of the batch, and the paper stays as it is. The batch's results are
then judged again, and the log shows each one that turns from held to good, or from good to held.

A box that now begins past its batch's end is *empty*, until another amendment refills it.

### Sign-offs
Staff sign off a fully counted batch once they've looked into it. Its lines move, unchanged, from "For
review" to "Signed off", until the batch is amended or has a new result.

### Rechecks
Staff order a recheck when they doubt SCANNER. Each box that then counts by a scan from it goes to
OTHER, which has to be a different scanner, and stays there however far behind that falls. A box that
has been divided since its scan goes as its parts, except empty ones. A box whose layout OTHER lacks
stays as it is. The order is refused if SCANNER has no counted scans, or if OTHER can read none of the
boxes.

Once a recheck has been carried out, SCANNER is *doubted* for the rest of the night. It carries on
working, and its scans count until new results replace them.

## The report
The sections come in this order. Those from "Not rechecked" to "Refused orders" are printed only if
they have lines.

- **Totals** adds up the accepted scans of the boxes that count.
- **Outstanding boxes** says where each of those is, or why it's waiting.
- **For review** lists each held result, even if a rescan has since counted its sheets, and each good
  scan that a rescan replaced with different votes. It also lists each empty, undivided box that was
  *never scanned*, which means that no result has been heard for it or for any box that it came from.
  That line goes if such a result arrives, or if the box is refilled.
- **Not rechecked** lists each box that counts by a doubted scanner's scan, made before or after the
  order. A box is left out if a different scanner, doubted or not, has a good scan of it or of a box that
  it came from, even a replaced or spare one.
- **Signed off** has the lines for review of the batches that staff have signed off.
- **Amendments** and **Refused orders** list those, with their times.
- **The simulator's check** compares the totals with a hand count of the counted boxes' paper, which
  shows mistakes that no node could see.

## What's proved
These hold whatever results, statuses and orders reach the central node, in whatever order, within the
limits that the next section gives.

**Results**
- Each result is filed under the box on its ticket, and changes no other box's scans. A second result
  on the same ticket is taken for a repeat, whatever it says, and changes no scan.
- Only a result or an amendment changes a box's scans. Moving or dividing the box doesn't.
- The central node confirms every result, and only once it has kept it.
- A result with the wrong sheet count is held, however far off it is. It doesn't count unless an
  amendment makes it good.
- Of a box's good scans, the one with the latest ticket replaces the others whole.

**The tally**
- Every sheet in the amended record is in exactly one box that's counted or outstanding, and the totals
  are the sum of the counted boxes' accepted scans. An empty box is neither.
- A sheet counts exactly when it's in some good scan, and it stays counted unless its batch is
  amended.
- A batch and its own subdivisions never both count. A scan of a divided box gives way to its parts
  exactly when their scans cover it, and their tickets are always later than its own.

**The list of discrepancies**, which the report divides between "For review" and "Signed off", has
every held result, and every good scan that was replaced by different votes, from a rescan of its box
or of all the box's parts. It has nothing else, and nothing twice.

**The list of boxes that were never scanned**, which the report divides in the same way, has every
empty, undivided box with no result, good or held, for it or for a box that it came from, and no other.

**Amendments and sign-offs**
- An amendment that's carried out sets its batch's size to the number given, plus any sheets that come
  before the named part. It moves no division, so sheets that are added beyond one go to the next part.
- An amendment adds, alters or loses no result, and changes no other batch's record or scans.
- A sign-off changes nothing that the totals are worked out from. Only a fully counted batch gets one.
- A batch that's signed off has had no amendment and no new result since.

**Rechecks**
- Giving the order changes nothing that the totals are worked out from.
- It moves no box whose sheets don't count by a scan from the doubted scanner.
- Each box that counts by such a scan is sent to the other scanner on a new ticket, as its parts if it
  has been divided, unless that scanner lacks its layout. Then it stays as it is.
- A scanner becomes doubted exactly when a recheck of it sends a box, and then stays so.
- The list for "Not rechecked" has every box that counts by a doubted scanner's scan, unless another
  scanner has a good scan of it or of a box that it came from, and has no other box.
- So a sheet that counts by a doubted scanner's scan is in a listed box, or in a good scan from another.

**Where boxes go**
- Every ticket is for a scanner that's configured for the box's layout.
- An empty box is never sent out, and the central node's records never have one out.
- A box that's moved or divided because its scanner is behind goes only to fresh scanners.
- When a box or its halves are sent on after a wrong count, an amendment, an order to rescan, a jam or
  a silence, each goes to a fresh scanner that's ready, if there's one with its layout.
- A box that's out on the ticket of an order to move, rescan or recheck stays there until its result
  arrives, unless its scanner is jammed or silent, or staff give another order.
- In the central node's records, a box is out on at most one ticket, and a divided box on none.
- A night doesn't end until each undivided box has a good scan, has had two wrong counts, or has a
  layout that no scanner reads. In an amended batch, it may instead be empty, or count by a scan of a
  box that it came from.
- A night doesn't end while the records have any box out, even a counted one that's being rescanned.

## The limits of the proofs
- They cover the central node's records, its confirmations of results and the tally. They don't cover
  the scanners, the network, the staff or what's printed.
- They take a result's ticket, sheet count and votes as given, whichever scanner sent it. A scan is
  taken to come from the scanner on its ticket.
- They also take as given which box an order names, whether a scanner is ready, jammed or silent, and
  the reason that the log gives for a trip. Working those three out is only tested.
- They say that a recheck sends boxes to the other scanner, and not that it scans them. A jam, a silence
  or a wrong count can send a box on, even back to the doubted scanner.
- They say what's true when a night ends by itself, and `--until` can stop it sooner.
- They don't say that a night ever ends, or that the program never panics.

## What's only tested
Tests check the following, and no proof does.
- That the night ends. Generated nights mix jams, outages, bad networks and staff orders with wrong
  intake records, misfeeds, misreads, amendments, sign-offs and rechecks.
- That the simulated world does its part: results reach the central node, staff are told to carry and
  fetch the boxes that its records say and do so, and each scan equals a hand count unless a fault
  spoiled it. src/audit.tests checks those nights for this, and checks their tallies a sheet at a time.
- That the totals equal a hand count, on nights with a true intake record and no spoiled scan.
- When boxes are moved or divided, which of the permitted scanners gets one, that an order other than
  a recheck does what it asks and touches no other box, and how scanners and the network behave.
- Which amendments and sign-offs are refused, that an amendment moves no box that it needn't, and that
  the log shows each lapse and each result that's judged differently. src/replay.tests is a slow model
  of these.
- The order in which a recheck sends its boxes, that it sends each only once, and the reason that it
  gives for a refusal. The same model covers these.
- Reading scenarios, and that the report prints the whole tally and every discrepancy, in order and in
  the right section, with a true note on each held result. The same goes for printing "Not rechecked"
  and the boxes that were never scanned, and for signing those off.
- That the central node's shortcuts change nothing. It keeps a running total of each scanner's sheets,
  and looks for boxes to move only when something has changed.
- Speed. Scripts run a night of four million sheets, with and without thousands of amendments and
  sign-offs, rechecks of thousands of boxes, with and without faults at every scanner, backlogs of
  thousands of boxes and scanners, and counties of a thousand layouts.

## What's checked at run time
The program stops with a panic if a result names a ticket that was never issued, or if the central
node tries to divide a single sheet, to take back a divided box, to close a ticket that isn't listed at
its scanner or to rescan a box that no scanner can read. No tested night does.

## Working on the code
A change has to pass `stet prove --thorough` and `stet test --thorough --scripts`. NOTES.md has the
rules that must always hold, and the finer ones that this page leaves out.

| Part | In src/ |
|-|-|
| What counts | labels, scans, ledger, tally |
| The central node | central, and its parts: orders, amendments, rechecks, rescue, relief, freshness, whereabouts |
| What the central node keeps track of | tickets, shelf, station, watch, survey |
| A scanner | scanner |
| The simulated world | night, network, messages, paper, scenario, county |
| The command | main, parser, invent, report, history |
| A search of long queues | queues |

A file's tests are beside it, in a .tests file of the same name. Those in src/end_to_end/ run the
command on one small night each, and compare all that it prints. src/audit.tests and src/replay.tests
are slow, plain models that check generated nights. They, and the spec functions in claims, repeat the
code's rules on purpose, so don't merge them with it.

The scripts in test/ run the built program, and limit each night's processor time.

| A night belongs in | If it has |
|-|-|
| large-county.sh | an invented county of four million sheets |
| amendments.sh | thousands of amendments or sign-offs |
| backlog.sh | thousands of boxes waiting at scanners, while others are idle |
| layouts.sh | a thousand layouts |
| recounts.sh | thousands of counted boxes that are sent out again |
| recounts-in-trouble.sh | such a recount, and then a trouble at every scanner |
| odd-inputs.sh | numbers at their limits, or an input that can't be read |
