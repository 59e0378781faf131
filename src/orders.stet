part of central

// Staff can have the central node rescan, move or divide a box, wherever it is. Such a box doesn't
// wait on the shelf, but goes straight to a scanner. They can also sign off a batch's
// discrepancies. Their other two orders are carried out in amendments.stet and rechecks.stet.

pub type Task = rescan | move(ScannerId) | divide | amend(sheets: u32) | sign
pub type Order = for_box(name: Text, Task) | recheck(doubted: ScannerId, other: ScannerId)

pub table Refusal   | message: Str {
  no_such_box       | "there's no such box"
  no_scanner        | "no scanner is configured for its layout"
  wrong_layout      | "that scanner isn't configured for its layout"
  already_divided   | "it's already divided"
  single_sheet      | "it has only one sheet"
  empty             | "it's empty"
  not_at_end        | "it doesn't hold its batch's last sheet"
  same_size         | "that's already its size"
  not_counted       | "it isn't fully counted"
  nothing_to_review | "it has nothing to review"
  no_counted_scans  | "it has no counted scans"
}

pub fn Central.take_order(edit self, order: Order) -> List<Action> {
  claim confirms_only_kept(result, @book)

  // Only an amendment changes the intake record or any box's scans, and only `sign` signs off.
  claim order is :for_box(_, :amend(_)) or @book.has_same_scans_as(old @book)
  claim order is :for_box(_, :sign) or @book.has_nothing_new_signed_off(old @book)

  // A sign-off changes nothing that the tally is worked out from, and sends no box anywhere.
  claim if order is :for_box(_, :sign) {
    @book.differs_only_in_sign_offs(old @book) and @register.issued == old @register.issued
  }

  // A recheck changes nothing that the tally is worked out from, and moves just the doubted boxes.
  claim if order is :recheck(doubted, other) {
    identical(@book, old @book)
      and @has_rechecked(old self, Tally.of(old @book).counted, doubted, other)
  }

  // A scanner becomes doubted just when a recheck of it sends a box.
  claim every scanner: ScannerId {
    @doubted.has(scanner)
      == ((old @doubted).has(scanner)
        or (order is :recheck(doubted, _)
          and doubted == scanner
          and @register.issued.size > old @register.issued.size))
  }

  // The tickets of an order to move, rescan or recheck are pinned, and those of any other aren't.
  claim @has_pinned_new_tickets(old self, order is :for_box(_, :move(_) | :rescan) | :recheck(_, _))

  {
    match order {
      :for_box(name, task) => @obey(name, task)
      :recheck(doubted, other) => @recheck(doubted, other)
    }
  } catch refusal {
    @actions.push(:refuse(order, refusal))
  }

  replace(edit @actions, [])
}

// Each ticket that's been issued since `before` is pinned, or else none is.
spec fn Central.has_pinned_new_tickets(self, before: Central, is_pinned: Bool) -> Bool {
  every at, ticket in @register.issued {
    at < before.register.issued.size or ticket.is_pinned == is_pinned
  }
}

// Each task makes all of its refusals before its first change.
fn Central.obey(edit self, name: Str, task: Task) {
  claim @has_pinned_new_tickets(old self, task is :move(_) | :rescan)

  box = @book.find(name) else fail Refusal.no_such_box
  match task {
    :rescan => @rescan(box)
    :move(scanner) => @move(box, scanner)
    :divide => @divide_and_send(box)
    :amend(sheets) => @amend(box, sheets)
    :sign => @sign_off(@book.boxes[box].label.batch)
  }
}

fn Central.rescan(edit self, box: BoxId) {
  claim @has_pinned_new_tickets(old self, true)

  @check_can_go_out(box)
  for part in @book.undivided_parts(box) {
    avoid = @last_scanner(part)
    @recall(part)
    @send_to_best(part, :ordered(:rescan), avoid)
  }
}

fn Central.move(edit self, box: BoxId, scanner: ScannerId) {
  claim @has_pinned_new_tickets(old self, true)
  claim succeeds
    == (not (old self).book.boxes[box].is_empty() and (old self).may_send(box, scanner))
  claim if fails { identical(self, old self) }

  @check_can_go_out(box)
  if not @register.is_configured_for(scanner, @book.boxes[box].label.layout) {
    fail Refusal.wrong_layout
  }

  @move_all(@book.undivided_parts(box), scanner)
}

fn Central.divide_and_send(edit self, box: BoxId) {
  claim @has_pinned_new_tickets(old self, false)

  @check_can_go_out(box)
  if @places[box] is :divided { fail Refusal.already_divided }
  if @book.boxes[box].sheets() < 2 { fail Refusal.single_sheet }

  @recall(box)
  (front, back) = @divide(box)
  @send_to_best(front, :ordered(:divide))
  @send_to_best(back, :ordered(:divide), avoid: @last_scanner(front))
}

fn Central.check_can_go_out(self, box: BoxId) {
  if @book.boxes[box].is_empty() { fail Refusal.empty }
  if not @register.has_scanner_for(@book.boxes[box].label.layout) { fail Refusal.no_scanner }
}

// Sends each of these undivided boxes to a scanner, from wherever it is.
fn Central.move_all(edit self, boxes: [BoxId], scanner: ScannerId) {
  proved require every box in boxes {
    @book.boxes.get(Int(box)) is some(entry) and not entry.is_empty() and @may_send(box, scanner)
  }

  claim identical(@book, old @book) and @has_pinned_new_tickets(old self, true)
  claim every box: BoxId, _ in @book.boxes {
    if boxes.has(box) {
      @has_sent(box, scanner, old self)
    } else {
      @places.get(box) == (old self).places.get(box)
    }
  }

  for done, box in boxes {
    invariant identical(@book, old @book) and @has_pinned_new_tickets(old self, true)
    invariant every id: BoxId, _ in @book.boxes {
      if boxes[..done].has(id) {
        @has_sent(id, scanner, old self)
      } else {
        @places.get(id) == (old self).places.get(id)
      }
    }

    @recall(box)
    @send(box, scanner, :ordered(:move(scanner)))
  }
}

fn Central.sign_off(edit self, batch: Size) {
  proved require batch < @book.records.size
  claim if fails { identical(self, old self) }
  claim if succeeds { @book.is_signed_off_from(old @book, batch) }

  whole = BoxId(batch)
  if not @book.is_covered(whole) { fail Refusal.not_counted }
  if @book.signed_off.has(batch) or not needs_review(@book, whole) {
    fail Refusal.nothing_to_review
  }

  @book.sign_off(batch)
  @actions.push(:sign_off(batch))
}

// Returns the scanner that has the box, or else the one that made its accepted scan.
fn Central.last_scanner(self, box: BoxId) -> ScannerId? {
  :out(number) = @places[box] else return @accepted_scanner(box)
  @register.ticket(number).scanner
}

fn Central.accepted_scanner(self, box: BoxId) -> ScannerId? {
  @register.ticket(try @book.boxes[box].scans.accepted?.ticket).scanner
}
