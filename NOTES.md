# Notes

## Open questions
- **Should an order to rescan send a box back to the scanner that has it now?** That scanner is still
  fresh if it hasn't reported on the box. So if it's the only fresh one that's ready, the box starts
  again there, and stays even if that scanner is behind. The alternative is to send it to another
  scanner that has read it before. Staff can get that today with an order to move.

## Rules that must always hold
1. No sheet counts twice, and none goes missing: each is in the tally or in an outstanding box.
2. A batch and its own subdivisions never both count.
3. An accepted rescan replaces the earlier scan whole, whichever result arrives first.
4. A result with the wrong sheet count never counts, and is held for review.
5. A batch only goes to a scanner that's configured for its ballot layout.
6. Once the jams and outages are over, every box is counted, unless it's held for review or no
   scanner can read it.
7. A box is never moved for speed to a scanner that isn't fresh for it, nor away from where staff's
   order to move or rescan sent it. A scanner is *fresh* for a box if the central node has heard no
   result from it, good or held, for that box or for any box that it came from.

## Other rules
- A late scan of a whole box counts until every part has a good scan, and then the parts replace it
  together. So the tally depends on which results have arrived, and not on their order.
- A rescan that reads other votes counts at once, and the scan that it replaced is listed for review.
- A good scan counts even if another scan found more sheets in that box.
- Nothing ends a review. A held result stays on the list even after a rescan has counted its sheets,
  and nobody can accept it or amend the intake record.
- A scanner reports only whole boxes. After a jam or an outage, it starts its box again.
- A scanner sends its status every 15 s, and repeats a result every 20 s until it's confirmed.
- A scanner is silent after 90 s with no newer status. Each time it comes back, it's given 90 s more.
- Ready scanners are topped up to two boxes from the shelf, in the order of the intake record.
- After a wrong count, an order to rescan, a jam or a silence, only fresh scanners are chosen from, if
  one is ready and has the box's layout. Otherwise all are. An order to move or divide, and the shelf,
  take no notice of which are fresh.
- A jammed or silent scanner's boxes go to the least busy ready scanners that have their layout. If
  there's none, they stay.
- A scanner is behind if a fresh, idle one would finish one of its boxes at least a minute sooner, and
  the fastest of those then takes that box. That's judged by what's really in the box, as its scanner
  reports it.
- A box that's moved for either reason is halved if it has at least 100 sheets and two scanners can
  take it. Where fresh scanners are chosen, both have to be fresh. The front half gets the odd sheet,
  and boxes are never put back together.
- Staff take a box back at once, and need 30 s to deliver one. They never lose a box, and the central
  node never fails.
- A rescan carries on even if the delayed result that it was meant to stand in for turns up.
- A wrong count is sent for a rescan, to another ready scanner if there is one, and may then be moved
  like any other box. After a box's second wrong count, only a staff order sends it out again. If that
  count comes late, while the box is out on another ticket, that trip carries on and may still be moved.
- When all of a box counts by another scan, its held result says so. If that result found a surplus,
  it says that those sheets are unaccounted for.
- The log's "accepted" only means that a scan is its own box's latest good one. It may still be spare.
- When a batch's real size isn't the recorded one, the difference ends up in its last parts. Its other
  parts can still count.
- The central node checks only the number of sheets. So it accepts a misread, or a misfeed that
  cancels out a surplus sheet, and the simulator's hand count shows the difference.
- An order to rescan or move a divided box applies to all of its parts. Moving a box that's already
  counted rescans it. An order that can't be carried out changes nothing, and is listed in the report.
- A box that's out on the ticket of an order to move or rescan is neither moved nor divided because
  its scanner is behind. A jam, a silence or another order still takes it back, and its next ticket is
  an ordinary one unless that too comes from such an order. The tickets of an order to divide are
  ordinary.
- A cut or a stall affects the messages that would arrive during it, whenever they were sent.
- The night ends when the scenario's last event has begun, no box is out or can be sent, and every
  result is confirmed.
- A scenario's numbers have to fit in 32 bits. Of two `delay`, `loss` or `repeats` lines, the later
  applies to the whole night.
