part of central

// A recheck doesn't promise that another scanner scans a box, and the doubted one carries on
// working. So what's still in doubt is worked out from the scans, and not from where boxes went.

// Returns the boxes that count on a doubted scanner's word alone, in the order of the record.
pub fn Central.not_rechecked(self) -> List<BoxId> {
  claim every box: BoxId {
    result.has(box) == (Tally.of(@book).counted.has(box) and @lacks_second_scan(box))
  }

  // No sheet counts by a doubted scanner's scan, unlisted, unless it's in another's good scan too.
  claim every box in Tally.of(@book).counted {
    if @counter_of(box) is some(scanner) and @doubted.has(scanner) and not result.has(box) {
      every sheet: Size {
        batch = @book.boxes[box].label.batch
        if @book.boxes[box].holds(batch, sheet) {
          any entry in @book.boxes {
            entry.holds(batch, sheet) and @any_good_scan_from_other(entry, scanner)
          }
        }
      }
    }
  }

  Tally.of(@book).counted.filter(box => @is_not_rechecked(box))
}

// A doubted scanner made the box's accepted scan, and no other has a good scan of it or of a box
// that it came from.
spec fn Central.lacks_second_scan(self, box: BoxId) -> Bool {
  @counter_of(box) is some(scanner) and @doubted.has(scanner) and every at, entry in @book.boxes {
    not (@book.is_in_lineage(at, box) and @any_good_scan_from_other(entry, scanner))
  }
}

spec fn Central.counter_of(self, box: BoxId) -> ScannerId? {
  scan = try (try @book.boxes.get(Int(box))).scans.accepted
  (try @register.issued.get(scan.ticket - 1)).scanner
}

spec fn Central.any_good_scan_from_other(self, entry: ledger.Entry, scanner: ScannerId) -> Bool {
  any scan in entry.scans.good() {
    @register.issued.get(scan.ticket - 1) is some(ticket) and ticket.scanner != scanner
  }
}

fn Central.is_not_rechecked(self, box: BoxId) -> Bool {
  claim result == @lacks_second_scan(box)

  scanner = @accepted_scanner(box) else return false
  @doubted.has(scanner) and not @book.lineage(box).any(id => @has_good_scan_from_other(id, scanner))
}

fn Central.has_good_scan_from_other(self, box: BoxId, scanner: ScannerId) -> Bool {
  claim result == @any_good_scan_from_other(@book.boxes[box], scanner)

  scans = @book.boxes[box].scans
  accepted = scans.accepted else return false
  @register.ticket(accepted.ticket).scanner != scanner
    or scans.replaced.any(scan => @register.ticket(scan.ticket).scanner != scanner)
}
