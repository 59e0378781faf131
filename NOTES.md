# Notes

## Open questions
None.

## Rules that must always hold
1. No sheet counts twice, and none goes missing: each sheet in the intake record, as it's been amended,
   is in the tally or in an outstanding box.
2. A batch and its own subdivisions never both count.
3. An accepted rescan replaces the earlier scan whole, whichever result arrives first.
4. A result with the wrong sheet count never counts, and is held for review. That's judged by the
   record as it now stands, whenever the result was heard.
5. A batch only goes to a scanner that's configured for its ballot layout.
6. Once the jams and outages are over, every box is counted, unless it's empty, it's held for review or
   no scanner can read it.
7. A box is never moved for speed to a scanner that isn't fresh for it, nor away from where staff's
   order to move, rescan or recheck sent it. A scanner is *fresh* for a box if the central node has
   heard no result from it, good or held, for that box or for any box that it came from.
8. Only an amendment takes a counted sheet out of the tally.
9. A sign-off never changes the totals, and never covers a result or an amendment that came after it.
10. Giving an order to recheck changes no total. Each of the doubted scanner's scans counts until new
    results replace it.
11. A recheck moves no box whose sheets don't count by a scan from the doubted scanner.
12. A doubted scanner's scan never counts without either another scanner's good scan of those sheets
    or a line under "Not rechecked". A scanner is *doubted*, for the rest of the night, once a recheck
    of it has been carried out.
13. An empty, undivided box whose paper no scanner has reported on is always for review or signed off.

## Other rules
- A late scan of a whole box counts until every part has a good scan, and then the parts replace it
  together. So the tally depends on which results have arrived, and not on their order.
- A rescan that reads other votes counts at once, and the scan that it replaced is listed for review.
- A good scan counts even if another scan found more sheets in that box.
- A held result stays on the list for review even after a rescan has counted its sheets, until an
  amendment makes it good or staff sign its batch off.
- A scanner reports only whole boxes. After a jam or an outage, it starts its box again.
- A scanner sends its status every 15 s, and repeats a result every 20 s until it's confirmed.
- A scanner is silent after 90 s with no newer status. Each time it comes back, it's given 90 s more.
- Ready scanners are topped up to two boxes from the shelf, in the order of the intake record.
- After a wrong count, an amendment, an order to rescan, a jam or a silence, only fresh scanners are
  chosen from, if one is ready and has the box's layout. Otherwise all are. An order to move, divide or
  recheck, and the shelf, take no notice of which are fresh.
- The scanner that has a box is fresh until it reports on it, so an order to rescan may restart the box
  there.
- A jammed or silent scanner's boxes go to the least busy ready scanners that have their layout. If
  there's none, they stay.
- A scanner is behind if a fresh, idle one would finish one of its boxes at least a minute sooner, and
  the fastest of those then takes that box. That's judged by what's really in the box, as its scanner
  last reported it, even if a box ahead of it has been taken away since.
- A box that's moved for either reason is halved if it has at least 100 sheets and two scanners can
  take it. Where fresh scanners are chosen, both have to be fresh. The front half gets the odd sheet,
  and boxes are never put back together.
- Staff take a box back at once, and need 30 s to deliver one. They never lose a box, and the central
  node never fails.
- A rescan carries on even if the delayed result that it was meant to stand in for turns up.
- A wrong count is sent for a rescan, to another ready scanner if there is one, and may then be moved
  like any other box. After a box's second wrong count, only a staff order sends it out again. If that
  count comes late, while the box is out on another ticket, that trip carries on and may still be moved.
- When all of a box counts by another scan, its held result says so. If that result found a surplus,
  it says that those sheets are unaccounted for.
- The log's "accepted" only means that a scan is its own box's latest good one. It may still be spare.
- When a batch's real size isn't the recorded one, the difference ends up in its last parts. Its other
  parts can still count.
- The central node checks only the number of sheets. So it accepts a misread, or a misfeed that
  cancels out a surplus sheet, and the simulator's hand count shows the difference.
- An order to rescan or move a divided box applies to all of its parts that aren't empty. Moving a box
  that's already counted rescans it. An order that can't be carried out changes nothing, and is listed
  in the report.
- A box that's out on the ticket of an order to move, rescan or recheck is neither moved nor divided
  because its scanner is behind. A jam, a silence or another order still takes it back, and its next
  ticket is an ordinary one unless that too comes from such an order. The tickets of an order to divide
  are ordinary.
- A recheck moves each box that counts by a scan from the doubted scanner, as an order to move would: in
  the order of the intake record, and a divided box's parts in the order of their sheets. A box that's
  out is taken back first, even from the scanner that it's going to.
- A box whose layout the other scanner lacks stays as it is, even if it's out, with no line in the log.
  If that's true of them all, the recheck is refused with "that scanner isn't configured for its layout".
- The doubted scanner's held, replaced and spare scans, and its results that are still to arrive, send
  nothing. If no box counts by a scan from it, the recheck is refused with "it has no counted scans".
- A doubted scanner carries on working. A rechecked box can even go back to it after a jam, a silence
  or a wrong count, if no fresh scanner is ready.
- "Not rechecked" comes straight after "For review", if it has lines. They go in the order of the intake
  record, and a batch's parts in the order of their sheets. They move no box, and a sign-off neither
  needs nor moves them.
- An amendment names a batch, or a part that holds its batch's last recorded sheet, and changes the
  batch's size by the difference. It's refused for any other part, or if the size is the same.
- An amendment moves only the batch's end. Boxes stay divided at the same sheets, so sheets that are
  added beyond a division go to the next part, even if the amendment named this one. The paper doesn't
  change, so a scanner finds in each box what was there before.
- A box that begins past its batch's end is *empty*, until an amendment refills it. It's taken back if
  it's out, is never sent out, counted or outstanding, and needs no scan to cover it. Its latest scan of
  no sheets is spare, and its held results have no closing note.
- The line for an empty box that was never scanned follows its batch's other lines, in the order of the
  sheets. A held result counts as a report on its paper.
- Any order for an empty part is refused with "it's empty", even an amendment. Staff refill it by
  amending its batch. An empty *batch* can be amended and signed off, and other orders for it are refused.
- After an amendment, any other box that's out carries on, and one on the shelf keeps its place. The rest
  of the batch's outstanding boxes are sent out as after a wrong count, in the order of their sheets,
  unless two of a box's results are now wrong.
- An amendment doesn't send out a part that has no good scan while a box that it came from counts in its
  place, since that part isn't outstanding. So the night can end without a scan of it.
- A box that's emptied during a recheck, and then refilled, doesn't resume that trip.
- A batch that's emptied on the shelf, and then refilled, has its old place there.
- Whether a box is large enough to halve, where it's halved and how busy it makes a scanner all go by the
  amended record.
- The log shows each result that an amendment turns from held to good, or from good to held.
- Staff can sign off a batch that has no outstanding box and has lines for review, even while a rescan is
  out. Its lines move, unchanged, to "Signed off". The sign-off lapses when the batch is amended, or when
  a result that isn't a repeat arrives for any of its boxes, even an empty one.
- A cut or a stall affects the messages that would arrive during it, whenever they were sent.
- The night ends when the scenario's last event has begun, no box is out or can be sent, and every
  result is confirmed.
- A night that's stopped says nothing of the orders that it never reached.
- A scenario's numbers have to fit in 32 bits, though amending a part can make its batch larger than
  that. Of two `delay`, `loss` or `repeats` lines, the later applies to the whole night.
