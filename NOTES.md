# Notes

## Open questions
- **Which counts, a late scan of a whole box or the scans of its parts?** The spec only says never
  both. Here the whole scan counts until every part has a good scan, and then the parts replace it
  together. So the tally depends on which results have arrived, and not on their order.
- **What ends a review?** The spec doesn't say, so nothing in the program does. A held result stays
  on the list even after a rescan has counted its sheets, and nobody can accept it or amend the
  intake record.
- **Should a rescan that reads different votes count at once?** Here it does, since the spec holds
  only wrong sheet counts, and the scan that it replaced is listed for review.
- **May a rescan go back to the scanner that made the first scan?** Here it may. It's sent to another
  one, but if that one is slower and so counts as behind, the first takes the box back. So both of a
  box's wrong counts can come from one machine, and a staff order to rescan or move a box can be undone
  within a minute. The alternative is to leave such a box where it was sent while that scanner works,
  which makes some nights longer.
- **Should a good scan count when another scan found more sheets in that box?** Here it does, since
  its count matches the intake record. But a misfeed that cancels out a surplus looks just like that,
  and leaves a ballot out. The review list says how many sheets are unaccounted for. The alternative
  is to keep the whole box out of the tally until a person has looked.

## Rules that must always hold
1. No sheet counts twice, and none goes missing: each is in the tally or in an outstanding box.
2. A batch and its own subdivisions never both count.
3. An accepted rescan replaces the earlier scan whole, whichever result arrives first.
4. A result with the wrong sheet count never counts, and is held for review.
5. A batch only goes to a scanner that's configured for its ballot layout.
6. Once the jams and outages are over, every box is counted, unless it's held for review or no
   scanner can read it.

## Other rules
- A scanner reports only whole boxes. After a jam or an outage, it starts its box again.
- A scanner sends its status every 15 s, and repeats a result every 20 s until it's confirmed.
- A scanner is silent after 90 s with no newer status. Each time it comes back, it's given 90 s more.
- Ready scanners are topped up to two boxes from the shelf, in the order of the intake record.
- A jammed or silent scanner's boxes go to the least busy ready scanners that have their layout. If
  there's none, they stay.
- A scanner is behind if an idle one would finish one of its boxes at least a minute sooner, and the
  fastest idle one then takes that box. That's judged by what's really in the box, as its scanner
  reports it.
- A box that's moved for either reason is halved if it has at least 100 sheets and two scanners can
  take it. The front half gets the odd sheet, and boxes are never put back together.
- Staff take a box back at once, and need 30 s to deliver one. They never lose a box, and the central
  node never fails.
- A rescan carries on even if the delayed result that it was meant to stand in for turns up.
- A wrong count is sent for a rescan, to another ready scanner if there is one, and may then be moved
  like any other box. After a box's second wrong count, only a staff order sends it out again. If that
  count comes late, while the box is out on another ticket, that trip carries on and may still be moved.
- When all of a box counts by another scan, its held result says so. If that result found a surplus,
  it says that those sheets are unaccounted for.
- The log's "accepted" only means that a scan is its own box's latest good one. It may still be spare.
- When a batch's real size isn't the recorded one, the difference ends up in its last parts. Its other
  parts can still count.
- The central node checks only the number of sheets. So it accepts a misread, or a misfeed that
  cancels out a surplus sheet, and the simulator's hand count shows the difference.
- An order to rescan or move a divided box applies to all of its parts, and the central node may
  later move them again. Moving a box that's already counted rescans it. An order that can't be carried
  out changes nothing, and is listed in the report.
- A cut or a stall affects the messages that would arrive during it, whenever they were sent.
- The night ends when the scenario's last event has begun, no box is out or can be sent, and every
  result is confirmed.
- A scenario's numbers have to fit in 32 bits. Of two `delay`, `loss` or `repeats` lines, the later
  applies to the whole night.
