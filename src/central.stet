// The rules that the central node follows. It knows only the county's setup and what scanners
// report, and it acts only by the actions that it returns.
part amendments, freshness, orders, rechecks, relief, rescue, whereabouts

import ./county { County, Positive, ScannerId, ScannerSetup }
import ./ledger { BoxId, Ledger }
import ./messages { Forecast, Report, time_to_scan }
import ./scans { Reversal, Scan, Verdict }
import ./shelf { Shelf }
import ./station { Station }
import ./survey { Outlook, Survey }
import ./tally { Tally, needs_review }
import ./tickets { Register, Ticket }
import ./watch { Health, Watch }

// A scanner is given one box to scan and one to start next.
const boxes_per_scanner = 2

// One wrong count may be a misfeed. After this many, the box is left for a person.
const max_wrong_counts = 2

// A box of fewer sheets is moved whole.
const min_sheets_to_divide = 100

// How long staff take to bring a box to a scanner.
pub const carry_time = 30s

pub type Reason =
  | next_on_shelf
  | wrong_count
  | amended
  | taken_from_trouble(ScannerId, Health)
  | taken_from_behind(ScannerId)
  | ordered(Trip)

// The trips that staff can order. A recheck's are moves.
pub type Trip = rescan | move(ScannerId) | divide

pub type Action =
  | deliver(Ticket, Reason)  // Staff carry a box to a scanner.
  | fetch(Ticket)            // Staff take it back, whether or not it was scanned.
  | divide(BoxId)
  | notice(ScannerId, Health)
  | refuse(Order, Refusal)
  | confirm(Ticket, sheets: Int, Verdict)  // A scanner is told that its result has arrived.
  | amend(batch: Size, was: Size, sheets: Size)
  | rejudge(Ticket, sheets: Int, Verdict)  // An amendment has made a result good, or held.
  | sign_off(batch: Size)
  | lapse(batch: Size)  // Its sign-off no longer holds.

pub type Place =
  | shelf  // It hasn't been sent anywhere yet.
  | out(ticket: Int)
  | returned
  | divided

pub type Central {
  pub readonly book: Ledger,
  pub readonly register: Register,
  pub readonly places: SideTable<BoxId, Place>,
  shelf: Shelf,  // an index of the boxes whose place is the shelf, except empty ones
  stations: SideTable<ScannerId, Station>,
  doubted: Set<ScannerId> = Set(),  // A recheck of each has been carried out.
  outlooks: List<Outlook> = [],  // by scanner, as of the last search for boxes to relieve them of
  actions: List<Action> = [],
}
  // Staff and scanners go by a ticket's label, and its result is filed under the box with that
  // label.
  claim every ticket in @register.issued {
    Int(ticket.box) < @book.boxes.size and @book.boxes[ticket.box].label == ticket.label
  }
  // No box has a scan of another box's paper.
  claim every at, box in @book.boxes {
    every number: Int {
      if box.scans.has(number) {
        1 <= number <= @register.issued.size and Int(@register.issued[number - 1].box) == at
      }
    }
  }
  // A part's tickets are all later than those of a box that it came from, which is why its scans
  // may replace that box's.
  claim every whole in @register.issued {
    every part in @register.issued {
      if Int(whole.box) < Int(part.box) and ledger.share_a_sheet(whole.label, part.label) {
        whole.number < part.number
      }
    }
  }
  // A scanner forgets a result once it's confirmed, so that's only done for one that's been kept.
  claim confirms_only_kept(@actions, @book)
  // Its records of where each box is agree with each other.
  claim @stations.items.size == @register.scanners.size
  claim places_match_ledger(@places.items, @book)
  claim trips_are_open(@places.items, @stations.items, @register.issued, @book)
  claim open_tickets_are_out(@places.items, @stations.items, @register.issued)
  claim shelf_matches_places(@places.items, @shelf, @book)
  claim @shelf.is_stocked_for(@register.scanners)
  // No box is taken back and then forgotten. The exceptions are the steps that take one back
  // or judge its results again, so their callers have to send it on.
  claim every method except [
    divide,
    withdraw,
    close,
    recall,
    take_from_shelf,
    take_back_past,
    correct_record,
  ] { @has_no_new_strays(old self) }
  // Only an order takes a pinned box from a ready scanner. The last two exceptions are the steps
  // that take any box back, so their callers answer for it.
  claim every method except [
    take_order,
    obey,
    rescan,
    move,
    divide_and_send,
    recheck,
    move_all,
    amend,
    take_back_past,
    recall,
    withdraw,
    close,
  ] { @has_left_pinned_boxes(old self) }
  // Only a recheck casts a doubt, and nothing lifts one.
  claim every method except [take_order, recheck] { identical(@doubted, old @doubted) }
  // Only a result or an amendment changes any box's scans.
  claim every method except [receive, record, take_order, obey, amend, correct_record] {
    @book.has_same_scans_as(old @book)
  }
  // A sheet that has been counted stays counted, unless its batch is amended.
  claim every method { @book.has_kept_counted_sheets(old @book) }
  // A sign-off never covers a result or an amendment that came after it.
  claim every method except [take_order, obey, sign_off] {
    @book.has_nothing_new_signed_off(old @book)
  }
  // A ticket is never altered, so a late result still finds its box.
  claim every method {
    @register.scanners == old @register.scanners
      and (old @register.issued).is_prefix_of(@register.issued)
  }

spec fn confirms_only_kept(actions: [Action], book: Ledger) -> Bool {
  every action in actions {
    if action is :confirm(ticket, _, _) {
      book.boxes.get(Int(ticket.box)) is some(box) and box.scans.has(ticket.number)
    }
  }
}

pub fn Central.new(setup: County) -> Central {
  claim result.book.intake == setup.intake and result.register.scanners == setup.scanners
  claim result.register.issued.is_empty() and result.has_no_strays()

  book = Ledger.new(setup.intake)
  register = Register.new(setup.scanners)
  var shelf = Shelf.new(register)
  for id: BoxId, box in book.boxes {
    invariant shelf.is_stocked_for(register.scanners)
    invariant every other: BoxId {
      every layout: Text {
        shelf.has(other, layout)
          == (Int(other) < Int(id) and book.boxes[other].label.layout == layout)
      }
    }

    shelf.put(id, box.label.layout, register)
  }

  Central {
    book,
    register,
    places: SideTable.filled(book.boxes, Place.shelf),
    shelf,
    stations: SideTable.filled_by(setup.scanners, scanner => Station.new(scanner.speed)),
  }
}

pub fn Central.receive(edit self, now: Duration, from: ScannerId, report: Report) -> List<Action> {
  claim confirms_only_kept(result, @book)
  claim match report {
    :status(_) => identical(@book, old @book)
    :scanned(scan) => @has_filed(scan, old self) and @confirms(result, scan, old @book)
  }

  match report {
    :status(status) => @update_watch(from, (edit watch) => watch.hear(now, status))
    :scanned(scan) => @record(scan)
  }

  replace(edit @actions, [])
}

pub fn Central.tick(edit self, now: Duration) -> List<Action> {
  claim confirms_only_kept(result, @book)

  for scanner in @scanners() {
    @update_watch(scanner, (edit watch) => watch.check_for_silence(now))
  }

  @rescue_boxes()
  @fill_from_shelf()
  @relieve_slow_scanners(now)
  replace(edit @actions, [])
}

// Says whether there's nothing left that a scanner could do.
pub fn Central.is_finished(self) -> Bool {
  claim if result and @has_no_strays() { @has_dealt_with_every_box() }
  claim if result { @has_no_box_out() }

  scanners = @scanners()
  is_done = scanners.all(id => @stations[id].open_tickets.is_empty() and @next_on_shelf(id) is none)
  prove if is_done {
    every at, id in scanners { Int(id) == at and @has_nothing_for(at) }
  }

  is_done
}

pub fn Central.health(self, scanner: ScannerId) -> Health { @stations[scanner].watch.health }

fn Central.update_watch(edit self, scanner: ScannerId, update: fn(edit Watch)) {
  before = @health(scanner)
  @stations[scanner].update_watch(update)
  if @health(scanner) != before { @actions.push(:notice(scanner, @health(scanner))) }
}

// A result is recorded whether or not its ticket is still open. The ledger decides what counts.
fn Central.record(edit self, scan: Scan) {
  claim @has_filed(scan, old self) and @confirms(@actions, scan, old @book)

  ticket = copy @register.ticket(scan.ticket)
  was_open = @places[ticket.box] == :out(ticket.number)
  if was_open { @close(ticket) }

  batch = ticket.label.batch
  was_signed_off = @book.signed_off.has(batch)
  verdict = @book.record(ticket.box, scan)
  @actions.push(:confirm(ticket, scan.sheets, verdict))
  if was_signed_off and not @book.signed_off.has(batch) { @actions.push(:lapse(batch)) }
  if was_open and verdict is :held and @book.boxes[ticket.box].scans.held.size < max_wrong_counts {
    @send_to_best(ticket.box, :wrong_count, avoid: ticket.scanner)
  }
}

// The result is recorded under its ticket's box, and nothing else in the ledger has changed.
spec fn Central.has_filed(self, scan: Scan, before: Central) -> Bool {
  ticket = before.register.issued.get(scan.ticket - 1) else return false
  @book.differs_only_in_scans_of(ticket.box, before.book)
    and scans.is_recorded(scan, before.book.boxes[ticket.box].scans, @book.boxes[ticket.box].scans)
}

// A scanner repeats its result until it's confirmed, so even a repeat has to be.
spec fn Central.confirms(self, actions: [Action], scan: Scan, before: Ledger) -> Bool {
  any action in actions {
    action is :confirm(ticket, sheets, verdict)
      and @register.issued.get(scan.ticket - 1) == ticket
      and sheets == scan.sheets
      and before.boxes.get(Int(ticket.box)) is some(box)
      and scans.is_verdict_on(scan, box.scans, verdict)
  }
}

// Moves a box to the first of the takers, or divides a large one between the first two.
fn Central.hand_over(edit self, ticket: Ticket, takers: [ScannerId], reason: Reason) {
  proved require every taker in takers { @may_send(ticket.box, taker) }
  proved require every taker in takers { @suits(taker, ticket.box, reason) }
  proved require @is_open(ticket) and not (ticket.is_pinned and @is_ready(ticket.scanner))
  claim @has_moved_only(ticket.box, old self)

  first = takers.first() else return
  @withdraw(ticket)
  if takers.get(1) is some(second) and @book.boxes[ticket.box].sheets() >= min_sheets_to_divide {
    (front, back) = @divide(ticket.box)
    @send(front, first, reason)
    @send(back, second, reason)
  } else {
    @send(ticket.box, first, reason)
  }
}

// Every scanner gets its first box before any gets a second.
fn Central.fill_from_shelf(edit self) {
  for boxes in 1..=boxes_per_scanner {
    for scanner in @scanners() {
      if @health(scanner) is not :ready or @stations[scanner].open_tickets.size >= boxes {
        continue
      }

      box = @next_on_shelf(scanner) else continue
      @take_from_shelf(box)
      @send(box, scanner, :next_on_shelf)
    }
  }
}

fn Central.take_from_shelf(edit self, box: BoxId) {
  proved require @places.get(box) == :shelf
  claim @has_taken_back(box, old self)

  @shelf.remove(box, @book.boxes[box].label.layout, @register)
  @places[box] = :returned
}

fn Central.next_on_shelf(self, scanner: ScannerId) -> BoxId? {
  claim if result is some(next) { @is_waiting_for(next, scanner) }
  claim every box: BoxId {
    if @is_waiting_for(box, scanner) { result is some(next) and next <= box }
  }

  @shelf.next_for(scanner)
}

// Returns the best two of these scanners: the ready and least busy, and of equals, the earlier.
fn Central.best_two(self, scanners: [ScannerId], avoid: ScannerId? = none) -> List<ScannerId> {
  claim result.size == min(scanners.size, 2) and every id in result { scanners.has(id) }

  ranks = scanners.map(id => (@health(id) is not :ready, id == avoid, @stations[id].workload()))
  var best = List<Size>()
  for at, rank in ranks {
    invariant best.size == min(at, 2)

    if best.size == 2 and rank >= ranks[best[1]] { continue }
    best.insert(best.count(other => ranks[other] <= rank), at)
    best.truncate(2)
  }

  best.map(at => scanners[at])
}

fn Central.scanners(self) -> List<ScannerId> {
  claim result.size == @stations.items.size and every at, scanner in result { Int(scanner) == at }

  List.filled_by(@stations.items.size, at => ScannerId(at))
}

fn Central.send_to_best(edit self, box: BoxId, reason: Reason, avoid: ScannerId? = none) {
  proved require @places.get(box) == :returned
  proved require not @book.boxes[box].is_empty()
  proved require reason is :wrong_count | :amended | :ordered(:rescan | :divide)
  claim @places[box] is :out(_) and @has_moved_only(box, old self)

  var scanners = copy @register.scanners_for(@book.boxes[box].label.layout)
  if reason is not :ordered(:divide) { scanners = @prefer_fresh(box, scanners) }
  scanner = @best_two(scanners, avoid).first()
    else panic("a box leaves the shelf only if some scanner is configured for it")
  @send(box, scanner, reason)
}

spec fn Central.may_send(self, box: BoxId, scanner: ScannerId) -> Bool {
  tickets.may_carry(@register.scanners, @book, box, scanner)
}

fn Central.send(edit self, box: BoxId, scanner: ScannerId, reason: Reason) {
  proved require @may_send(box, scanner) and @suits(scanner, box, reason)

  // The paper can only be in one place, and an empty box is never sent out.
  proved require @places.get(box) == :returned and not @book.boxes[box].is_empty()
  claim @places[box] is :out(_) and @has_moved_only(box, old self)
  claim every other: BoxId { @has_same_choices(other, old self, other) }

  // Staff may know something about a machine that the central node doesn't.
  is_pinned = reason is :ordered(:move(_) | :rescan)
  ticket = @register.issue(@book, box, scanner, is_pinned)
  @places[box] = :out(ticket.number)
  @stations[scanner].open(ticket.number, @book.boxes[box].sheets())
  @actions.push(:deliver(ticket, reason))
}

fn Central.divide(edit self, box: BoxId) -> (BoxId, BoxId) {
  proved require @places.get(box) == :returned
  claim @places[box] is :divided and @has_moved_only(box, old self)
  claim Int(result.0) == old @book.boxes.size and Int(result.1) == Int(result.0) + 1
  claim @book.boxes.size == old @book.boxes.size + 2
  claim not @book.boxes[result.0].is_empty() and not @book.boxes[result.1].is_empty()
  claim @places[result.0] is :returned and @places[result.1] is :returned
  claim @has_same_choices(result.0, old self, box) and @has_same_choices(result.1, old self, box)

  parts = @book.divide(box)
  @places[box] = :divided
  @places.items.grow_to(@book.boxes.size, :returned)
  @actions.push(:divide(box))
  parts
}

// Takes back an undivided box, wherever it is.
fn Central.recall(edit self, box: BoxId) {
  claim @has_taken_back(box, old self)

  match @places[box] {
    :shelf => @take_from_shelf(box)
    :out(number) => @withdraw(copy @register.ticket(number))
    :returned => {}
    :divided => panic("a divided box has no paper of its own")
  }
}

fn Central.withdraw(edit self, ticket: Ticket) {
  proved require @is_open(ticket)
  claim @has_same_choices(ticket.box, old self, ticket.box)

  @close(ticket)
  @actions.push(:fetch(ticket))
}

fn Central.close(edit self, ticket: Ticket) {
  proved require @is_open(ticket)

  @places[ticket.box] = :returned
  @stations[ticket.scanner].close(ticket.number, @book.boxes[ticket.box].sheets())
}
