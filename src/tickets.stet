// A box goes to a scanner only under a ticket, and only this module can make one.
import ./county { ScannerId, ScannerSetup }
import ./labels { Label }
import ./ledger { BoxId, Ledger }

pub type Ticket {
  pub readonly number: Int,
  pub readonly box: BoxId,
  pub readonly label: Label,
  pub readonly scanner: ScannerId,
}

pub type Register { pub readonly scanners: List<ScannerSetup>, issued: List<Ticket> = [] }
  // Every ticket is for a scanner that's configured for the box's layout.
  claim every ticket in @issued {
    Int(ticket.scanner) < @scanners.size
      and @scanners[Int(ticket.scanner)].layouts.has(ticket.label.layout)
  }
  // Tickets are numbered from 1, in the order they were issued.
  claim every at, ticket in @issued { ticket.number == at + 1 }

pub fn Register.new(scanners: [ScannerSetup]) -> Register { Register { scanners: copy scanners } }

pub fn Register.can_scan(self, scanner: ScannerId, layout: Str) -> Bool {
  @scanners[Int(scanner)].layouts.any(configured => configured == layout)
}

pub fn Register.issue(edit self, book: Ledger, box: BoxId, scanner: ScannerId) -> Ticket {
  require Int(scanner) < @scanners.size
  require @can_scan(scanner, book.boxes[box].label.layout)
  claim result.box == box and result.label == book.boxes[box].label and result.scanner == scanner
  claim @issued == old @issued + [result]

  ticket = Ticket { number: @issued.size + 1, box, label: book.boxes[box].label, scanner }
  @issued.push(ticket)
  ticket
}

pub fn Register.ticket(self, number: Int) -> read Ticket {
  claim result.number == number

  @issued[number - 1]
}

pub fn Register.has_scanner_for(self, layout: Str) -> Bool {
  @scanners.any(scanner => scanner.layouts.any(configured => configured == layout))
}

pub fn Register.name_of(self, scanner: ScannerId) -> Str { @scanners[Int(scanner)].name }
