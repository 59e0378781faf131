part of central

// A scanner that misreads a box may well do so again, so a rescan should be a second opinion. A
// scanner is fresh for a box if no result has been heard from it, good or held, for that box or for
// any box that it came from.

spec fn Central.is_fresh(self, scanner: ScannerId, box: BoxId) -> Bool {
  every ticket in @register.issued { not (ticket.scanner == scanner and @has_heard(ticket, box)) }
}

// The ticket was for this box or one that it came from, and its result has arrived.
spec fn Central.has_heard(self, ticket: Ticket, box: BoxId) -> Bool {
  @book.is_in_lineage(Int(ticket.box), box)
    and @book.boxes.get(Int(ticket.box)) is some(entry)
    and entry.scans.has(ticket.number)
}

// The same scanners are ready for `box`, and fresh for it, as were for `was`.
spec fn Central.has_same_choices(self, box: BoxId, before: Central, was: BoxId) -> Bool {
  every scanner: ScannerId {
    @is_fresh(scanner, box) == before.is_fresh(scanner, was)
      and @is_ready(scanner) == before.is_ready(scanner)
      and @may_send(box, scanner) == before.may_send(was, scanner)
  }
}

// What has to be true of a scanner for a box to be sent there for this reason.
spec fn Central.suits(self, scanner: ScannerId, box: BoxId, reason: Reason) -> Bool {
  match reason {
    :taken_from_behind(_) => @is_fresh(scanner, box)
    :wrong_count | :amended | :ordered(:rescan) | :taken_from_trouble(_, _) => @is_second_opinion(
      scanner, box,
    ) or every other: ScannerId { not @is_second_opinion(other, box) }
    :ordered(:move(named)) => scanner == named
    :ordered(:divide) | :next_on_shelf => true
  }
}

spec fn Central.is_second_opinion(self, scanner: ScannerId, box: BoxId) -> Bool {
  @is_ready(scanner) and @may_send(box, scanner) and @is_fresh(scanner, box)
}

spec fn Central.is_ready(self, scanner: ScannerId) -> Bool {
  @stations.items.get(Int(scanner)) is some(station) and station.watch.health is :ready
}

fn Central.not_fresh_for(self, box: BoxId) -> Set<ScannerId> {
  claim every scanner: ScannerId { result.has(scanner) == not @is_fresh(scanner, box) }

  var not_fresh = Set<ScannerId>()
  lineage = @book.lineage(box)
  for at, id in lineage {
    invariant every scanner in not_fresh { not @is_fresh(scanner, box) }
    invariant every ticket in @register.issued {
      if lineage[..at].has(ticket.box) and @has_heard(ticket, box) { not_fresh.has(ticket.scanner) }
    }

    numbers = @book.boxes[id].scans.tickets()
    for done, number in numbers {
      invariant every scanner in not_fresh { not @is_fresh(scanner, box) }
      invariant every ticket in @register.issued {
        if (lineage[..at].has(ticket.box) and @has_heard(ticket, box))
            or numbers[..done].has(ticket.number) {
          not_fresh.has(ticket.scanner)
        }
      }

      prove @has_heard(@register.issued[number - 1], box)
      not_fresh.add(@register.ticket(number).scanner)
    }
  }

  not_fresh
}

// Keeps the scanners that are ready and fresh. If there's none, it keeps them all, so that the box
// still gets counted.
fn Central.prefer_fresh(self, box: BoxId, scanners: [ScannerId]) -> List<ScannerId> {
  claim every id in result { scanners.has(id) }
  claim if any id in scanners { @is_ready(id) and @is_fresh(id, box) } {
    every id in result { @is_ready(id) and @is_fresh(id, box) }
  }

  not_fresh = @not_fresh_for(box)
  fresh = scanners.filter(id => @health(id) is :ready and not not_fresh.has(id))
  if fresh.is_empty() { copy scanners } else { fresh }
}

// Returns the first two scanners that are fresh, without a search of what may be thousands.
fn Central.first_two_fresh(self, box: BoxId, scanners: [ScannerId]) -> List<ScannerId> {
  claim every id in result { scanners.has(id) and @is_fresh(id, box) }

  not_fresh = @not_fresh_for(box)
  var fresh = List<ScannerId>()
  for id in scanners {
    if not not_fresh.has(id) { fresh.push(id) }
    if fresh.size == 2 { break }
  }

  fresh
}
