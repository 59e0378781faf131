part of central

// `places` says where each box's paper is. The shelf and the scanners' open tickets list the same
// boxes by place. These say, for claims, that they all agree and that no box is forgotten.

// A box's place says that it's divided just when the ledger does.
spec fn places_match_ledger(places: [Place], book: Ledger) -> Bool {
  places.size == book.boxes.size
    and every at, place in places { (place is :divided) == (book.boxes[at].parts is not none) }
}

// A box that's out isn't empty. It has an open ticket at its scanner, and that ticket's result is
// still to come.
spec fn trips_are_open(
  places: [Place],
  stations: [Station],
  issued: [Ticket],
  book: Ledger,
) -> Bool {
  every at, place in places {
    if place is :out(number) {
      issued.get(number - 1) is some(ticket)
        and Int(ticket.box) == at
        and stations.get(Int(ticket.scanner)) is some(station)
        and station.open_tickets.items().has(number)
        and book.boxes.get(at) is some(box)
        and not box.is_empty()
        and not box.scans.has(number)
    }
  }
}

// Each open ticket is the one that its box is out on, so no box is out twice.
spec fn open_tickets_are_out(places: [Place], stations: [Station], issued: [Ticket]) -> Bool {
  every at, station in stations {
    every number in station.open_tickets {
      issued.get(number - 1) is some(ticket)
        and Int(ticket.scanner) == at
        and places.get(Int(ticket.box)) == :out(number)
        and station.open_tickets.items().count_of(number) == 1
    }
  }
}

// Only a whole batch's place can be the shelf, and it's there, under its layout, unless it's empty.
spec fn shelf_matches_places(places: [Place], shelf: Shelf, book: Ledger) -> Bool {
  (every at, place in places {
    if place is :shelf {
      at < book.intake.size and any box: BoxId { Int(box) == at }
    }
  })
    and every box: BoxId {
      every layout: Text {
        shelf.has(box, layout)
          == (places.get(Int(box)) == :shelf
            and book.boxes.get(Int(box)) is some(entry)
            and not entry.is_empty()
            and entry.label.layout == layout)
      }
    }
}

// A stray box is off the shelf and at no scanner, though it has no good scan, and is neither
// excused nor left for a person.
pub spec fn Central.is_stray(self, at: Int) -> Bool {
  @places.items.get(at) == :returned
    and @book.boxes.get(at) is some(box)
    and box.scans.accepted is none
    and box.scans.held.size < 2
    and not is_excused(@book, at)
}

// An amendment has left this box empty, or with its sheets counted by a box that it came from.
spec fn is_excused(book: Ledger, at: Int) -> Bool {
  book.boxes.get(at) is some(box)
    and book.records.get(box.label.batch) is some(record)
    and record.times_amended > 0
    and (box.is_empty() or book.any_good_scan_in_lineage(at))
}

pub spec fn Central.has_no_strays(self) -> Bool {
  every at in 0..@book.boxes.size { not @is_stray(at) }
}

// Each box that holds paper has a good scan, has had two wrong counts, is excused by an amendment,
// or can't be read by any scanner.
pub spec fn Central.has_dealt_with_every_box(self) -> Bool {
  every at, box in @book.boxes {
    box.parts is not none
      or box.scans.accepted is not none
      or box.scans.held.size >= 2
      or is_excused(@book, at)
      or every scanner in @register.scanners { not scanner.layouts.has(box.label.layout) }
  }
}

// Not even a counted box is out, since its rescan could still change the totals.
pub spec fn Central.has_no_box_out(self) -> Bool {
  every place in @places.items { place is not :out(_) }
}

spec fn Central.has_nothing_for(self, scanner: Int) -> Bool {
  @stations.items.get(scanner) is some(station)
    and station.open_tickets.is_empty()
    and @register.scanners.get(scanner) is some(setup)
    and every at, box in @book.boxes {
      not (@places.items.get(at) == :shelf
        and not box.is_empty()
        and setup.layouts.has(box.label.layout))
    }
}

spec fn Central.has_no_new_strays(self, before: Central) -> Bool {
  every at in 0..@book.boxes.size {
    if @is_stray(at) { before.is_stray(at) }
  }
}

// Each pinned box at a ready scanner is still out on the same ticket, unless its result has come.
spec fn Central.has_left_pinned_boxes(self, before: Central) -> Bool {
  every ticket in before.register.issued {
    if ticket.is_pinned and before.is_open(ticket) and @is_ready(ticket.scanner) {
      @is_open(ticket) or @has_heard(ticket, ticket.box)
    }
  }
}

// The box is out at this scanner, on a ticket that's been issued since `before`.
spec fn Central.has_sent(self, box: BoxId, scanner: ScannerId, before: Central) -> Bool {
  @places.get(box) is some(:out(number))
    and number > before.register.issued.size
    and @register.issued.get(number - 1) is some(ticket)
    and ticket.scanner == scanner
}

spec fn Central.has_moved_only(self, box: BoxId, before: Central) -> Bool {
  every at, place in before.places.items { at == Int(box) or @places.items.get(at) == place }
}

spec fn Central.has_moved_only_batch(self, batch: Int, before: Central) -> Bool {
  every at, box in before.book.boxes {
    box.label.batch == batch or @places.items.get(at) == before.places.items.get(at)
  }
}

spec fn Central.has_nothing_out_past(self, batch: Int, last: Int) -> Bool {
  every at, box in @book.boxes {
    if box.label.batch == batch and box.label.first > last {
      @places.items.get(at) is not some(:out(_))
    }
  }
}

spec fn Central.has_taken_back(self, box: BoxId, before: Central) -> Bool {
  @places.get(box) == :returned and @has_moved_only(box, before) and identical(@book, before.book)
}

spec fn Central.is_waiting_for(self, box: BoxId, scanner: ScannerId) -> Bool {
  @places.get(box) == :shelf
    and @book.boxes.get(Int(box)) is some(entry)
    and not entry.is_empty()
    and @may_send(box, scanner)
}

spec fn Central.are_open(self, numbers: [Int]) -> Bool {
  every number in numbers {
    @register.issued.get(number - 1) is some(ticket)
      and @is_open(ticket)
      and numbers.count_of(number) == 1
  }
}

spec fn Central.is_open(self, ticket: Ticket) -> Bool {
  @register.issued.get(ticket.number - 1) == ticket
    and @places.items.get(Int(ticket.box)) == :out(ticket.number)
}
