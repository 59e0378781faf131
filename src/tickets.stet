// A box goes to a scanner only under a ticket, and only this module can make one.
import ./county { ScannerId, ScannerSetup }
import ./labels { Label }
import ./ledger { BoxId, Ledger }

pub type Ticket {
  pub readonly number: Int,
  pub readonly box: BoxId,
  pub readonly label: Label,
  pub readonly scanner: ScannerId,
  pub readonly is_pinned: Bool,  // Its box stays at that scanner, however far behind it falls.
}

pub type Register {
  pub readonly scanners: List<ScannerSetup>,
  pub readonly issued: List<Ticket> = [],
  by_layout: Map<Text, List<ScannerId>>,  // since each scanner may have thousands of layouts
}
  // Every ticket is for a scanner that's configured for the box's layout.
  claim every ticket in @issued {
    is_configured(@scanners, ticket.scanner, ticket.label.layout)
  }
  // Tickets are numbered from 1, in the order they were issued.
  claim every at, ticket in @issued { ticket.number == at + 1 }
  claim is_index_of(@by_layout, @scanners)

spec fn is_index_of(by_layout: Map<Text, List<ScannerId>>, scanners: [ScannerSetup]) -> Bool {
  every layout: Text {
    every id: ScannerId {
      (by_layout.get(layout) is some(ids) and ids.has(id)) == is_configured(scanners, id, layout)
    }
  }
}

pub spec fn is_configured(scanners: [ScannerSetup], scanner: ScannerId, layout: Str) -> Bool {
  scanners.get(Int(scanner)) is some(setup)
    and any configured in setup.layouts { configured == layout }
}

pub spec fn may_carry(
  scanners: [ScannerSetup],
  book: Ledger,
  box: BoxId,
  scanner: ScannerId,
) -> Bool {
  book.boxes.get(Int(box)) is some(entry) and is_configured(scanners, scanner, entry.label.layout)
}

pub fn Register.new(scanners: [ScannerSetup]) -> Register {
  claim result.scanners == scanners and result.issued.is_empty()

  var by_layout = Map<Text, List<ScannerId>>()
  for at, scanner in scanners {
    for done, name in scanner.layouts {
      invariant every layout: Text {
        every id: ScannerId {
          (by_layout.get(layout) is some(ids) and ids.has(id))
            == (is_configured(scanners[..at], id, layout)
              or (Int(id) == at and scanner.layouts[..done].has(layout)))
        }
      }

      by_layout.get_or_insert(name, []).push(ScannerId(at))
    }
  }

  Register { scanners: copy scanners, by_layout }
}

// Returns the scanners that are configured for a layout, in the order that they were declared.
pub fn Register.scanners_for(self, layout: Str) -> [ScannerId] {
  claim every id: ScannerId { result.has(id) == is_configured(@scanners, id, layout) }

  @by_layout.get(layout) else return []
}

pub fn Register.is_configured_for(self, scanner: ScannerId, layout: Str) -> Bool {
  claim result == is_configured(@scanners, scanner, layout)

  @scanners_for(layout).has(scanner)
}

pub fn Register.issue(
  edit self,
  book: Ledger,
  box: BoxId,
  scanner: ScannerId,
  is_pinned: Bool,
) -> Ticket {
  proved require may_carry(@scanners, book, box, scanner)
  claim @scanners == old @scanners
  claim result.box == box and result.label == book.boxes[box].label and result.scanner == scanner
  claim result.is_pinned == is_pinned
  claim @issued == old @issued + [result]

  ticket = Ticket {
    number: @issued.size + 1,
    box,
    label: book.boxes[box].label,
    scanner,
    is_pinned,
  }

  @issued.push(ticket)
  ticket
}

pub fn Register.ticket(self, number: Int) -> read Ticket {
  claim result.number == number and result == @issued[number - 1]

  @issued[number - 1]
}

pub fn Register.has_scanner_for(self, layout: Str) -> Bool { not @scanners_for(layout).is_empty() }

pub fn Register.name_of(self, scanner: ScannerId) -> Str { @scanners[Int(scanner)].name }
