# Notes
README.md explains the words that are used here, and gives the main rules.

## Rules that must always hold
1. No sheet counts twice, and none goes missing: each sheet in the intake record, as it's been amended,
   is in the tally or in an outstanding box. A batch and its own subdivisions never both count.
2. An accepted rescan replaces the earlier scan whole, whichever result arrives first.
3. A result with the wrong sheet count never counts, and is held for review. That's judged by the
   record as it now stands, whenever the result was heard.
4. Only an amendment takes a counted sheet out of the tally.
5. A batch only goes to a scanner that's configured for its ballot layout.
6. Once the jams and outages are over, every box is counted, unless it's empty, it's held for review or
   no scanner can read it.
7. A box is never moved for speed to a scanner that isn't fresh for it, nor away from where staff's
   order to move, rescan or recheck sent it.
8. A sign-off never changes the totals, and never covers a result or an amendment that came after it.
9. Giving an order to recheck changes no total, and moves no box whose sheets don't count by a scan from
   the doubted scanner. Each of that scanner's scans counts until new results replace it.
10. A doubted scanner's scan never counts without either another scanner's good scan of those sheets
    or a line under "Not rechecked".
11. An empty, undivided box whose paper no scanner has reported on is always for review or signed off.

## Other rules

### The simulated world
- A scanner reports only whole boxes, and starts its box again after a jam or an outage. It sends its
  status every 15 s, and repeats a result every 20 s until it's confirmed.
- A cut or a stall affects the messages that would arrive during it, whenever they were sent.
- Staff take a box back at once, and need 30 s to deliver one. They never lose a box, and the central
  node never fails.
- When a batch's real size isn't the recorded one, the difference ends up in its last parts. Its other
  parts can still count.
- The night ends when the scenario's last event has begun, no box is out or can be sent, and every
  result is confirmed. If it's stopped first, its report leaves out the orders that it never reached.
- A scenario's numbers have to fit in 32 bits, though amending a part can make its batch larger than
  that. Of two `delay`, `loss` or `repeats` lines, the later applies to the whole night.

### Where boxes go
- Ready scanners are topped up to two boxes from the shelf, in the order of the intake record.
- A scanner is silent after 90 s with no newer status. Each time it comes back, it's given 90 s more.
- A jammed or silent scanner's boxes go to the least busy ready scanners that have their layout, or stay
  if there's none. Such a rescan carries on even if the delayed result turns up.
- A scanner is behind if a fresh, idle one would finish one of its boxes at least a minute sooner, and
  the fastest of those then takes that box. That's judged by what's really in the box, as its scanner
  last reported it, even if a box ahead of it has been taken away since.
- A box that's moved for a jam, a silence or speed is halved if it has at least 100 sheets and two
  scanners can take it. Where fresh scanners are chosen, both have to be fresh. The front half gets the
  odd sheet, and boxes are never put back together.
- A wrong count is sent for a rescan, to another ready scanner if there is one, and may then be moved
  like any other box. After a box's second wrong count, only a staff order sends it out again. If that
  count comes late, while the box is out on another ticket, that trip carries on and may still be moved.
- Where a fresh scanner is wanted and no ready one with the layout is fresh, all are chosen from, even a
  doubted one. The scanner that has a box is fresh until it reports on it, so an order to rescan may
  restart the box there. The shelf, and an order to move, divide or recheck, ignore which are fresh.

### Orders to rescan, move, divide and recheck
- An order to rescan or move a divided box applies to all of its parts that aren't empty. Moving a box
  that's already counted rescans it.
- Only the ticket of an order to move, rescan or recheck keeps a box at a scanner that's behind. If a
  jam or a silence takes the box back, its next ticket is an ordinary one, as an order to divide's are.
- A recheck moves its boxes in the order of the intake record, and a box's parts in the order of their
  sheets. One that's out is taken back first, even from the scanner that it's going to. One whose layout
  the other scanner lacks isn't taken back, and has no line in the log.
- Held, replaced and spare scans, and results that are still to arrive, aren't rechecked. A recheck is
  refused with "it has no counted scans", or with "that scanner isn't configured for its layout" if the
  other scanner can read none of the boxes.

### Amendments and sign-offs
- An amendment that leaves the size the same is refused. So is any order for an empty part, even an
  amendment, with "it's empty", so staff refill it by amending its batch. An empty *batch* can be amended
  and signed off, and other orders for it are refused.
- A box that's emptied is taken back if it's out, and needs no scan to cover it. If it's refilled, it
  doesn't resume that trip, even a recheck's, but one that was on the shelf has its old place there.
- After an amendment, any other box that's out carries on, and one on the shelf keeps its place. The rest
  of the batch's outstanding boxes are sent out as after a wrong count, in the order of their sheets,
  unless two of a box's results are now wrong. A part isn't outstanding while a box that it came from
  counts in its place, so the night can end without a scan of it.
- Whether a box is large enough to halve, where it's halved and how busy it makes a scanner all go by the
  amended record.
- A batch can be signed off only if it has lines for review, and even while a rescan is out. A result for
  any of its boxes, even an empty one, ends the sign-off, unless it's a repeat.

### The report and the log
- The central node checks only the number of sheets. So it accepts a misread, or a misfeed that cancels
  out a surplus sheet, even if another scan found more sheets in that box.
- When all of a box counts by another scan, its held result says so. If that result found a surplus, it
  says that those sheets are unaccounted for. An empty box's held results have neither note.
- The lines for boxes that were never scanned follow their batch's other lines, in the order of the
  sheets.
- The lines under "Not rechecked" go in the order of the intake record, and a batch's parts in the order
  of their sheets. They move no box, and a sign-off neither needs nor moves them.
- The log's "accepted" only means that a scan is its own box's latest good one. It may still be spare,
  as an empty box's latest scan of no sheets is.
