// What the ledger adds up to: the totals, the boxes still outstanding and the discrepancies.
import ./ledger { BoxId, Ledger }
import ./scans { Choice, Scan, Votes, add_votes, votes_for }

pub data Tally { counted: List<BoxId>, outstanding: List<BoxId>, votes: Votes }

pub fn Tally.of(book: Ledger) -> Tally {
  // Every sheet in the intake record is counted once or is outstanding, and never both.
  claim every batch: Int {
    every sheet: u32 {
      book.times_listed(result.counted, batch, sheet)
          + book.times_listed(result.outstanding, batch, sheet)
        == if ledger.has_sheet(book.intake, batch, sheet) { 1 } else { 0 }
    }
  }

  // A sheet counts if any good scan has read it, and not otherwise.
  claim every batch: Int {
    every sheet: u32 {
      book.times_listed(result.counted, batch, sheet)
        == if book.has_read(batch, sheet) { 1 } else { 0 }
    }
  }

  // A scan of a whole box stops counting once the scans of its parts cover it.
  claim every id in result.counted { not book.has_given_way(id) }

  // A batch and its own subdivisions never both count.
  claim every whole in result.counted {
    every part in result.counted { not book.is_subdivision(part, whole) }
  }

  // A box counts only by a scan with the right number of sheets, and none with one is outstanding.
  claim every id in result.counted {
    book.boxes[id].scans.accepted is some(scan) and scan.sheets == book.boxes[id].label.sheets()
  }

  claim every id in result.outstanding { book.boxes[id].scans.accepted is none }

  // The totals are the votes in those scans, and nothing else.
  claim every choice: Choice {
    votes_for(result.votes, choice) == result.counted.sum(id => accepted_votes(book, id, choice))
  }

  standing = book.standing()
  var counted = List<BoxId>(), outstanding = List<BoxId>()
  for at, id in standing {
    invariant every box in counted {
      standing.has(box) and book.boxes[box].scans.accepted is not none
    }

    invariant every box in outstanding {
      standing.has(box) and book.boxes[box].scans.accepted is none
    }

    invariant every batch: Int {
      every sheet: u32 {
        book.times_listed(counted, batch, sheet) + book.times_listed(outstanding, batch, sheet)
          == book.times_listed(standing[..at], batch, sheet)
      }
    }

    if book.is_scanned(id) { counted.push(id) } else { outstanding.push(id) }
  }

  Tally { counted, outstanding, votes: add_up(book, counted) }
}

fn add_up(book: Ledger, boxes: [BoxId]) -> Votes {
  claim every choice: Choice {
    votes_for(result, choice) == boxes.sum(id => accepted_votes(book, id, choice))
  }

  var total = Votes()
  for id in boxes {
    scan = book.boxes[id].scans.accepted else panic("only scanned boxes are added up")
    add_votes(edit total, scan.votes)
  }

  total
}

spec fn accepted_votes(book: Ledger, id: BoxId, choice: Choice) -> Int {
  box = book.boxes.get(Int(id)) else return 0
  scan = box.scans.accepted else return 0
  scan.votes.get(choice) else 0
}

pub type Problem =
  | wrong_count                     // The scan disagrees with the intake record.
  | different_votes(latest: Votes)  // Its count was right, but its rescan read these votes.

pub data Discrepancy { box: BoxId, scan: Scan, problem: Problem }

// Lists the results that a person should look at, by batch and then by ticket.
pub fn discrepancies(book: Ledger) -> List<Discrepancy> {
  // Every held result is listed.
  claim every at, entry in book.boxes {
    every scan in entry.scans.held { lists_as_held(result, at, scan.ticket) }
  }

  var found = List<Discrepancy>()
  for box: BoxId, entry in book.boxes {
    for scan in entry.scans.held { found.push(Discrepancy { box, scan, problem: :wrong_count }) }

    accepted = entry.scans.accepted else continue
    latest = add_up(book, book.standing_for(box))
    for scan in entry.scans.replaced + [accepted] {
      if scan.votes != latest {
        found.push(Discrepancy { box, scan, problem: :different_votes(latest) })
      }
    }
  }

  found.sort_by(item => (book.boxes[item.box].label.batch, item.scan.ticket))
  found
}

spec fn lists_as_held(found: [Discrepancy], box: Int, ticket: Int) -> Bool {
  any item in found {
    Int(item.box) == box and item.scan.ticket == ticket and item.problem is :wrong_count
  }
}
