# Notes

## Open questions
- **Which counts, a late scan of a whole box or the scans of its parts?** The spec only says never
  both. Here the whole scan counts until every part has a good scan, and then the parts replace it
  together. So the tally depends on which results have arrived, and not on their order.
- **What ends a review?** The spec doesn't say, so nothing in the program does. A held result stays
  on the list even after a rescan has counted its sheets, and nobody can accept it or amend the
  intake record.

## Rules that must always hold
1. No sheet counts twice, and none goes missing: each is in the tally or in an outstanding box.
2. A batch and its own subdivisions never both count.
3. An accepted rescan replaces the earlier scan whole, whichever result arrives first.
4. A result with the wrong sheet count never counts, and is held for review.
5. A batch only goes to a scanner that's configured for its ballot layout.
6. Once the jams and outages are over, every box is counted, unless it's held for review or no
   scanner can read it.
