part of central

// Staff doubt a scanner, and have the boxes that it counted sent to another.

// The ledger isn't told of the doubt, so each scan counts until new results replace it.
fn Central.recheck(edit self, doubted: ScannerId, other: ScannerId) {
  claim identical(@book, old @book) and @has_pinned_new_tickets(old self, true)
  claim @has_rechecked(old self, Tally.of(old @book).counted, doubted, other)
  claim succeeds == (@register.issued.size > old @register.issued.size)
  claim every scanner: ScannerId {
    @doubted.has(scanner) == ((old @doubted).has(scanner) or (succeeds and scanner == doubted))
  }

  boxes = @boxes_counted_by(doubted)
  if boxes.is_empty() { fail Refusal.no_counted_scans }
  readable = boxes.filter(box => @register.is_configured_for(other, @book.boxes[box].label.layout))
  if readable.is_empty() { fail Refusal.wrong_layout }
  @move_all(readable, other)
  @doubted.add(doubted)
}

// Returns the undivided boxes whose sheets count by this scanner's scans, in the record's order.
fn Central.boxes_counted_by(self, scanner: ScannerId) -> List<BoxId> {
  claim every box: BoxId {
    result.has(box) == @counts_by(scanner, box, Tally.of(@book).counted)
  }

  counted = Tally.of(@book).counted
  var boxes = List<BoxId>()
  for done, whole in counted {
    invariant every box: BoxId { boxes.has(box) == @counts_by(scanner, box, counted[..done]) }

    if @accepted_scanner(whole) == scanner { boxes.append(@book.undivided_parts(whole)) }
  }

  boxes
}

// Each box whose sheets count by a scan from `doubted` has gone to `other`, if that can read it.
// Every other box is where it was.
spec fn Central.has_rechecked(
  self,
  before: Central,
  counted: [BoxId],
  doubted: ScannerId,
  other: ScannerId,
) -> Bool {
  every box: BoxId, _ in before.book.boxes {
    if before.counts_by(doubted, box, counted) and before.may_send(box, other) {
      @has_sent(box, other, before)
    } else {
      @places.get(box) == before.places.get(box)
    }
  }
}

// This box holds the paper of a counted box, whose accepted scan was made on this scanner's ticket.
spec fn Central.counts_by(self, scanner: ScannerId, box: BoxId, counted: [BoxId]) -> Bool {
  any whole in counted {
    @book.is_undivided_part(box, whole)
      and @book.boxes[whole].scans.accepted is some(scan)
      and @register.issued.get(scan.ticket - 1) is some(ticket)
      and ticket.scanner == scanner
  }
}

// Returns the boxes that count on a doubted scanner's word alone, in the order of the record.
//
// A recheck doesn't promise that another scanner scans a box, and the doubted one carries on
// working. So this is worked out from the scans, and not from where boxes went.
pub fn Central.not_rechecked(self) -> List<BoxId> {
  claim every box: BoxId {
    result.has(box) == (Tally.of(@book).counted.has(box) and @lacks_second_scan(box))
  }

  // No sheet counts by a doubted scanner's scan, unlisted, unless it's in another's good scan too.
  claim every box in Tally.of(@book).counted {
    if @counter_of(box) is some(scanner) and @doubted.has(scanner) and not result.has(box) {
      every sheet: Size {
        batch = @book.boxes[box].label.batch
        if @book.boxes[box].holds(batch, sheet) {
          any entry in @book.boxes {
            entry.holds(batch, sheet) and @any_good_scan_from_other(entry, scanner)
          }
        }
      }
    }
  }

  Tally.of(@book).counted.filter(box => @is_not_rechecked(box))
}

// A doubted scanner made the box's accepted scan, and no other has a good scan of it or of a box
// that it came from.
spec fn Central.lacks_second_scan(self, box: BoxId) -> Bool {
  @counter_of(box) is some(scanner) and @doubted.has(scanner) and every at, entry in @book.boxes {
    not (@book.is_in_lineage(at, box) and @any_good_scan_from_other(entry, scanner))
  }
}

spec fn Central.counter_of(self, box: BoxId) -> ScannerId? {
  scan = try (try @book.boxes.get(Int(box))).scans.accepted
  (try @register.issued.get(scan.ticket - 1)).scanner
}

spec fn Central.any_good_scan_from_other(self, entry: ledger.Entry, scanner: ScannerId) -> Bool {
  any scan in entry.scans.good() {
    @register.issued.get(scan.ticket - 1) is some(ticket) and ticket.scanner != scanner
  }
}

fn Central.is_not_rechecked(self, box: BoxId) -> Bool {
  claim result == @lacks_second_scan(box)

  scanner = @accepted_scanner(box) else return false
  @doubted.has(scanner) and not @book.lineage(box).any(id => @has_good_scan_from_other(id, scanner))
}

fn Central.has_good_scan_from_other(self, box: BoxId, scanner: ScannerId) -> Bool {
  claim result == @any_good_scan_from_other(@book.boxes[box], scanner)

  scans = @book.boxes[box].scans
  accepted = scans.accepted else return false
  @register.ticket(accepted.ticket).scanner != scanner
    or scans.replaced.any(scan => @register.ticket(scan.ticket).scanner != scanner)
}
