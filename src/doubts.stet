part of central

// A recheck doesn't promise that another scanner reads a box, and the doubted one carries on
// working. So what's still in doubt is worked out from the scans, and not from where boxes went.

// Returns the boxes that count on a doubted scanner's word alone, in the order of the record.
pub fn Central.not_rechecked(self) -> List<BoxId> {
  Tally.of(@book).counted.filter(box => @is_in_doubt(box))
}

fn Central.is_in_doubt(self, box: BoxId) -> Bool {
  scanner = @accepted_scanner(box) else return false
  @doubted.has(scanner) and not @book.lineage(box).any(id => @has_other_good_scan(id, scanner))
}

fn Central.has_other_good_scan(self, box: BoxId, scanner: ScannerId) -> Bool {
  scans = @book.boxes[box].scans
  accepted = scans.accepted else return false
  @register.ticket(accepted.ticket).scanner != scanner
    or scans.replaced.any(scan => @register.ticket(scan.ticket).scanner != scanner)
}
