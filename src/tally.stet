// What the ledger adds up to: the totals, the boxes still outstanding and the discrepancies.
import ./ledger { BoxId, Ledger }
import ./scans { Choice, Scan, Votes, add_votes, are_same_votes, votes_for }

pub data Tally { counted: List<BoxId>, outstanding: List<BoxId>, votes: Votes }

pub fn Tally.of(book: Ledger) -> Tally {
  // Every sheet in the amended record is counted once or is outstanding, and never both.
  claim every batch: Int {
    every sheet: Size {
      book.times_listed(result.counted, batch, sheet)
          + book.times_listed(result.outstanding, batch, sheet)
        == if book.has_sheet(batch, sheet) { 1 } else { 0 }
    }
  }

  // A sheet counts if it's in any good scan, and not otherwise.
  claim every batch: Int {
    every sheet: Size {
      book.times_listed(result.counted, batch, sheet)
        == if book.is_in_good_scan(batch, sheet) { 1 } else { 0 }
    }
  }

  // A scan of a whole box stops counting once the scans of its parts cover it.
  claim every id in result.counted { not book.has_given_way(id) }

  // A batch and its own subdivisions never both count.
  claim every whole in result.counted {
    every part in result.counted { not book.is_subdivision(part, whole) }
  }

  // A box counts only by a scan with the right number of sheets, and none with one is outstanding.
  claim every id in result.counted {
    book.boxes[id].scans.accepted is some(scan) and scan.sheets == book.boxes[id].sheets()
  }

  claim every id in result.outstanding { book.boxes[id].scans.accepted is none }

  // An empty box is neither counted nor outstanding.
  claim every id in result.counted + result.outstanding { not book.boxes[id].is_empty() }

  // What's outstanding is a box that really holds paper, and not one that's been divided.
  claim every id in result.outstanding { book.boxes[id].parts is none }

  // The totals are the votes in those scans, and nothing else.
  claim every choice: Choice {
    votes_for(result.votes, choice) == result.counted.sum(id => book.accepted_votes(id, choice))
  }

  standing = book.standing()
  var counted = List<BoxId>(), outstanding = List<BoxId>()
  for at, id in standing {
    invariant every box in counted {
      standing.has(box) and book.boxes[box].scans.accepted is not none
    }

    invariant every box in outstanding {
      standing.has(box) and book.boxes[box].scans.accepted is none
    }

    invariant every batch: Int {
      every sheet: Size {
        book.times_listed(counted, batch, sheet) + book.times_listed(outstanding, batch, sheet)
          == book.times_listed(standing[..at], batch, sheet)
      }
    }

    if book.has_good_scan(id) { counted.push(id) } else { outstanding.push(id) }
  }

  Tally { counted, outstanding, votes: add_up(book, counted) }
}

fn add_up(book: Ledger, boxes: [BoxId]) -> Votes {
  claim every choice: Choice {
    votes_for(result, choice) == boxes.sum(id => book.accepted_votes(id, choice))
  }

  var total = Votes()
  for id in boxes {
    scan = book.boxes[id].scans.accepted else panic("only boxes with a good scan are added up")
    add_votes(edit total, scan.votes)
  }

  total
}

pub type Problem =
  | wrong_count                     // The scan disagrees with the intake record.
  | different_votes(latest: Votes)  // Its count was right, but its rescan read these votes.

pub data Discrepancy { box: BoxId, scan: Scan, problem: Problem }

// Lists the results that a person should look at, by batch and then by ticket.
pub fn discrepancies(book: Ledger) -> List<Discrepancy> {
  // Every held result is listed.
  claim every at, entry in book.boxes {
    every scan in entry.scans.held { lists_as_held(result, at, scan.ticket) }
  }

  // So is every good scan whose votes differ from the latest ones for its box.
  claim every box: BoxId, _ in book.boxes { lists_differing_scans(result, book, box) }

  // Nothing else is, and nothing is listed twice.
  claim every item in result { is_real(book, item) }
  claim every box: Int {
    every ticket: Int { times_reviewed(result, box, ticket) <= 1 }
  }

  var found = List<Discrepancy>()
  for box: BoxId, _ in book.boxes {
    invariant every item in found { Int(item.box) < Int(box) }

    found.append(discrepancies_in(book, box))
  }

  found.sort_by(item => (book.boxes[item.box].label.batch, item.scan.ticket))
  found
}

// Lists the boxes whose paper an amendment took out of the count before any scanner had reported on
// it, by batch and then in the order of their sheets.
pub fn emptied_unscanned(book: Ledger) -> List<BoxId> {
  claim every id: BoxId, box in book.boxes {
    result.has(id) == (box.is_empty() and box.parts is none and has_no_result_in_lineage(book, id))
  }

  List
    .filled_by(book.boxes.size, at => BoxId(at))
    .filter(id => is_emptied_unscanned(book, id))
    .sorted_by(id => (book.boxes[id].label.batch, book.boxes[id].label.first))
}

// No result has been heard for this box, or for any box that it came from.
spec fn has_no_result_in_lineage(book: Ledger, id: BoxId) -> Bool {
  every at, box in book.boxes {
    if book.is_in_lineage(at, id) { box.scans.good().is_empty() and box.scans.held.is_empty() }
  }
}

fn is_emptied_unscanned(book: Ledger, id: BoxId) -> Bool {
  claim result
    == (book.boxes[id].is_empty()
      and book.boxes[id].parts is none
      and has_no_result_in_lineage(book, id))

  book.boxes[id].is_empty()
    and book.boxes[id].parts is none
    and book.lineage(id).all(box => book.boxes[box].scans.has_no_results())
}

// Says whether this box, or any that came from it, has something that a person should look at.
pub fn needs_review(book: Ledger, id: BoxId) -> Bool {
  claim terminates
  decreases book.boxes.size - Int(id)

  if not discrepancies_in(book, id).is_empty() or is_emptied_unscanned(book, id) { return true }
  (front, back) = book.boxes[id].parts else return false
  needs_review(book, front) or needs_review(book, back)
}

fn discrepancies_in(book: Ledger, box: BoxId) -> List<Discrepancy> {
  claim every scan in book.boxes[box].scans.held { lists_as_held(result, Int(box), scan.ticket) }
  claim lists_differing_scans(result, book, box)
  claim every item in result { item.box == box and is_real(book, item) }
  claim every ticket: Int { times_reviewed(result, Int(box), ticket) <= 1 }

  entry = book.boxes[box]
  var found = entry.scans.held.map(scan => Discrepancy { box, scan, problem: :wrong_count })
  accepted = entry.scans.accepted else return found
  latest = add_up_standing(book, box)
  good = entry.scans.replaced + [accepted]
  for at, scan in good {
    invariant every ticket: Int {
      times_reviewed(found, Int(box), ticket)
        <= scans.times_in(entry.scans.held, ticket) + scans.times_in(good[..at], ticket)
    }

    if not are_same_votes(scan.votes, latest) {
      found.push(Discrepancy { box, scan, problem: :different_votes(latest) })
    }
  }

  found
}

fn add_up_standing(book: Ledger, box: BoxId) -> Votes {
  proved require book.has_cover(box)
  claim agrees(book, box, result)

  add_up(book, book.standing_for(box))
}

spec fn lists_as_held(found: [Discrepancy], box: Int, ticket: Int) -> Bool {
  any item in found {
    Int(item.box) == box and item.scan.ticket == ticket and item.problem is :wrong_count
  }
}

spec fn lists_differing_scans(found: [Discrepancy], book: Ledger, box: BoxId) -> Bool {
  entry = book.boxes.get(Int(box)) else return false
  every scan in entry.scans.good() {
    agrees(book, box, scan.votes) or any item in found {
      item.box == box and item.scan.ticket == scan.ticket and item.problem is :different_votes(_)
    }
  }
}

spec fn times_reviewed(found: [Discrepancy], box: Int, ticket: Int) -> Int {
  found.count(item => Int(item.box) == box and item.scan.ticket == ticket)
}

spec fn agrees(book: Ledger, id: BoxId, votes: Votes) -> Bool {
  every choice: Choice { votes_for(votes, choice) == book.latest_votes(id, choice) }
}

spec fn is_real(book: Ledger, item: Discrepancy) -> Bool {
  entry = book.boxes.get(Int(item.box)) else return false
  match item.problem {
    :wrong_count => entry.scans.held.has(item.scan)
    :different_votes(latest) => entry.scans.good().has(item.scan)
      and agrees(book, item.box, latest)
      and not agrees(book, item.box, item.scan.votes)
  }
}
