import ./county { Positive }
import ./messages { Status }
import ./samples { ash, birch, cedar }
import ./station { call_for_rescue }

fn central_with(batches: [(Str, Positive)]) -> Central { Central.new(samples.county_with(batches)) }

// Puts actions in a few words each, as in "#1 12 to Ash".
fn describe(actions: [Action]) -> Text {
  names = samples.county_with([]).scanners.map(setup => copy setup.name)
  actions
    .map(action => match action {
      :deliver(ticket, _) => "#{ticket.number} {ticket.label.name} to {names[Int(ticket.scanner)]}"
      :fetch(ticket) => "fetch #{ticket.number}"
      :divide(_) => "divide"
      :notice(scanner, health) => "{names[Int(scanner)]} {health.name}"
      :refuse(_, refusal) => "{refusal.name}"
      :confirm(ticket, _, verdict) => "#{ticket.number} {verdict.name}"
      :amend(_, was, sheets) => "{was} to {sheets}"
      :rejudge(ticket, _, verdict) => "#{ticket.number} now {verdict.name}"
      :sign_off(_) => "signed off"
      :lapse(_) => "lapse"
    })
    .join(", ")
}

fn Central.plan(edit self, now: Duration = 0s) -> Text { describe(@tick(now)) }

fn Central.hear_result(edit self, ticket: Int, sheets: Int) -> Text {
  describe(@receive(0s, @register.ticket(ticket).scanner, :scanned(Scan {
    ticket,
    sheets,
    votes: Map(),
  })))
}

fn Central.hear_status(edit self, now: Duration, from: ScannerId, is_jammed: Bool = false) -> Text {
  status = Status { sequence: now.seconds(), is_jammed, speed: 60, forecasts: Map() }
  describe(@receive(now, from, :status(status)))
}

test "each scanner gets two boxes, and another when it finishes one" {
  var central = central_with([("town", 10); 7])
  expect central.plan()
    == "#1 1 to Ash, #2 2 to Birch, #3 3 to Cedar, #4 4 to Ash, #5 5 to Birch, #6 6 to Cedar"
  expect central.plan() == ""
  expect central.hear_result(2, 10) == "#2 accepted"
  expect central.plan() == "#7 7 to Birch"
  expect central.hear_result(2, 10) == "#2 repeated"
}

test "a batch waits for a scanner that has its layout, even if others are idle" {
  var central = central_with([("overseas", 10), ("rural", 10), ("rural", 10), ("rural", 10)])
  expect central.plan() == "#1 2 to Ash, #2 3 to Ash"
  expect central.hear_result(1, 10) == "#1 accepted"
  expect central.plan() == "#3 4 to Ash"
  expect central.hear_result(2, 10) == "#2 accepted" and not central.is_finished()
  expect central.hear_result(3, 10) == "#3 accepted" and central.is_finished()
  expect central.places[BoxId(0)] == :shelf
}

test "a wrong count is rescanned once, on another scanner" {
  var central = central_with([("town", 10)])
  _ = central.plan()
  expect central.hear_result(1, 9) == "#1 held, #2 1 to Birch"
  expect central.hear_result(1, 9) == "#1 repeated"
  expect central.hear_result(2, 9) == "#2 held"
  expect central.is_finished()
}

test "if no other scanner has the layout, the same one rescans it" {
  var central = central_with([("rural", 10)])
  _ = central.plan()
  expect central.hear_result(1, 11) == "#1 held, #2 1 to Ash"
  expect central.hear_result(2, 10) == "#2 accepted"
}

test "a jammed scanner's large box is divided, and a small one is moved whole" {
  var central = central_with([("town", 100), ("town", 70), ("town", 10), ("town", 99)])
  _ = central.plan()
  expect central.hear_status(5s, ash, is_jammed: true) == "Ash jammed"
  expect central.plan(5s)
    == "fetch #1, divide, #5 1.1 to Cedar, #6 1.2 to Birch, fetch #4, #7 4 to Cedar"
}

test "a box that only the jammed scanner can read waits for it" {
  var central = central_with([("rural", 200); 3])
  _ = central.plan()
  _ = central.hear_status(5s, ash, is_jammed: true)
  _ = central.hear_result(1, 200)
  expect central.plan(5s) == ""
  expect central.hear_status(20s, ash) == "Ash ready"
  expect central.plan(20s) == "#3 3 to Ash"
}

test "a silent scanner's box is moved, and its late result is still recorded" {
  var central = central_with([("town", 200)])
  _ = central.plan()
  _ = central.hear_status(80s, cedar)
  expect central.plan(90s) == "Ash silent, Birch silent, fetch #1, #2 1 to Cedar"
  expect central.hear_result(1, 200) == "#1 accepted" and not central.is_finished()
  expect central.hear_result(2, 200) == "#2 replaces" and central.is_finished()
}

test "a late wrong count doesn't order a rescan of a box that has moved on" {
  var central = central_with([("town", 10)])
  _ = central.plan()
  _ = central.hear_status(5s, ash, is_jammed: true)
  expect central.plan(5s) == "fetch #1, #2 1 to Birch"
  expect central.hear_result(1, 9) == "#1 held"
  expect central.places[BoxId(0)] == :out(2)
}

test "a late result for a divided box is filed under that box, however far off its count is" {
  var central = central_with([("town", 100)])
  _ = central.plan()
  _ = central.hear_status(5s, ash, is_jammed: true)
  expect central.plan(5s) == "fetch #1, divide, #2 1.1 to Birch, #3 1.2 to Cedar"
  sheets = each(0, 50, 121, 4_294_967_295)
  expect central.hear_result(1, sheets) == "#1 held"
  expect central.book.boxes.map(box => box.scans.held.map(scan => scan.sheets))
    == [[sheets], [], []]
}

fn Central.hear_forecast(edit self, from: ScannerId, ticket: Int, time_left: Duration) {
  sheets = u32(@book.boxes[@register.ticket(ticket).box].sheets())
  forecasts = Map.of_pairs([(ticket, Forecast { sheets, time_left })])
  sequence = @stations[from].watch.latest.sequence + 1
  _ = @receive(0s, from, :status(Status { sequence, is_jammed: false, speed: 10, forecasts }))
}

test "idle scanners share a slow one's box, if that saves a minute" {
  var central = central_with([("town", 120)])
  _ = central.plan()
  central.hear_forecast(ash, 1, 220s)
  (now, expected) = each((10s, "fetch #1, divide, #2 1.1 to Birch, #3 1.2 to Cedar"), (11s, ""))
  expect central.plan(now) == expected
}

test "the fastest idle scanner takes a slow one's box" {
  var central = central_with([("town", 60)])
  _ = central.plan()
  central.hear_forecast(ash, 1, 1h)
  faster = Status { sequence: 1, is_jammed: false, speed: 90, forecasts: Map() }
  _ = central.receive(0s, cedar, :status(faster))
  expect central.plan() == "fetch #1, #2 1 to Cedar"
}

test "a slow scanner keeps a box that the others can't read, or are too busy for" {
  var central = if each(true, false) {
    central_with([("rural", 120)])
  } else {
    central_with([("town", 120); 3])
  }

  _ = central.plan()
  central.hear_forecast(ash, 1, 1h)
  expect central.plan() == ""
}

fn Central.order(edit self, box: Str, task: Task) -> Text {
  describe(@take_order(:for_box(box, task)))
}

test "a counted box is rescanned on another scanner" {
  var central = central_with([("town", 10)])
  _ = central.plan()
  _ = central.hear_result(1, 10)
  expect central.order("1", :rescan) == "#2 1 to Birch"
  expect central.hear_result(2, 10) == "#2 replaces"
}

test "an order takes a box off the shelf, and applies to all of its parts" {
  var central = central_with([("town", 10)])
  expect central.order("1", :divide) == "divide, #1 1.1 to Ash, #2 1.2 to Birch"
  expect central.plan() == ""
  expect central.order("1", :move(cedar)) == "fetch #1, #3 1.1 to Cedar, fetch #2, #4 1.2 to Cedar"
  expect central.order("1.2", :rescan) == "fetch #4, #5 1.2 to Ash"
}

test "an order that can't be carried out changes nothing" {
  var central = central_with([("rural", 2), ("overseas", 10)])
  _ = central.order("1", :divide)
  places = copy central.places.items
  expect central.order("1.1", :move(birch)) == "wrong_layout"
  expect central.order("1", :divide) == "already_divided"
  expect central.order("1.1", :divide) == "single_sheet"
  expect central.order("2.1", :rescan) == "no_such_box"
  expect central.order("2", each(Task.rescan, Task.divide, Task.move(ash))) == "no_scanner"
  expect central.places.items == places
}

test "a rescan avoids the scanner that has the box, and halves go to different scanners" {
  var central = central_with([("town", 10), ("town", 50), ("town", 60)])
  _ = central.plan()
  if each(true, false) {
    expect central.order("1", :rescan) == "fetch #1, #4 1 to Birch"
  } else {
    expect central.order("1", :divide) == "fetch #1, divide, #4 1.1 to Ash, #5 1.2 to Birch"
  }
}

// Ash has reported on batch 1, which is out again at Birch.
fn rescan_at_birch(sheets: Positive) -> Central {
  var central = central_with([("town", sheets)])
  _ = central.plan()
  expect central.hear_result(1, Int(sheets) - 1) == "#1 held, #2 1 to Birch"
  central
}

test "with one fresh scanner a box goes whole, and with none it's halved as usual" {
  var central = rescan_at_birch(100)
  _ = central.hear_status(5s, birch, is_jammed: true)
  expect central.plan(5s) == "fetch #2, #3 1 to Cedar"
  _ = central.hear_status(6s, birch)
  _ = central.hear_result(2, 100)
  _ = central.hear_status(7s, cedar, is_jammed: true)
  expect central.plan(7s) == "fetch #3, divide, #4 1.1 to Ash, #5 1.2 to Birch"
}

test "a slow rescan goes to a fresh scanner that's idle, or else stays" {
  var central = rescan_at_birch(100)
  (is_jammed, expected) = each((false, "fetch #2, #3 1 to Cedar"), (true, ""))
  _ = central.hear_status(1s, cedar, is_jammed)
  central.hear_forecast(birch, 2, 1h)
  expect central.plan(1s) == expected
}

test "a slow rescan stays if the fresh scanner wouldn't save a minute" {
  var central = rescan_at_birch(60)
  faster = Status { sequence: 1, is_jammed: false, speed: 600, forecasts: Map() }
  _ = central.receive(0s, ash, :status(faster))
  (time_left, expected) = each((150s, "fetch #2, #3 1 to Cedar"), (149s, ""))
  central.hear_forecast(birch, 2, time_left)
  expect central.plan() == expected
}

test "a fresh scanner is chosen though it's busy, but not if it's jammed" {
  var central = central_with([("town", 10), ("town", 60), ("town", 50)])
  _ = central.plan()
  expect central.hear_result(1, 9) == "#1 held, #4 1 to Cedar"
  _ = central.hear_result(4, 10)
  (is_jammed, expected) = each((false, "#5 1 to Birch"), (true, "#5 1 to Ash"))
  _ = central.hear_status(5s, birch, is_jammed)
  expect central.order("1", :rescan) == expected
}

test "a result for a box tells against its parts, but not against its other half" {
  var central = central_with([("town", 8)])
  _ = central.plan()
  _ = central.hear_result(1, 8)
  expect central.order("1", :divide) == "divide, #2 1.1 to Ash, #3 1.2 to Birch"
  expect central.order("1.1", :divide) == "fetch #2, divide, #4 1.1.1 to Ash, #5 1.1.2 to Cedar"
  for (ticket, sheets) in [(3, 4), (4, 2), (5, 2)] { _ = central.hear_result(ticket, sheets) }
  expect central.order("1.1.2", :rescan) == "#6 1.1.2 to Birch"
}

test "an order to rescan leaves a box with the only fresh scanner" {
  var central = rescan_at_birch(10)
  _ = central.hear_status(5s, cedar, is_jammed: true)
  expect central.order("1", :rescan) == "fetch #2, #3 1 to Birch"
}

test "an order to move goes to the scanner that it names, fresh or not" {
  var central = rescan_at_birch(10)
  expect central.order("1", :move(ash)) == "fetch #2, #3 1 to Ash"
}

test "a slow scanner keeps a box that staff moved or had rescanned, but not one that they divided" {
  var central = central_with([("town", 200)])
  (task, expected) =
    each((Task.move(ash), ""), (Task.rescan, ""), (Task.divide, "fetch #1, #3 1.1 to Cedar"))
  _ = central.order("1", task)
  central.hear_forecast(ash, 1, 1h)
  expect central.plan() == expected
}

test "a box that staff moved is taken from a scanner in trouble, and is then an ordinary one" {
  var central = central_with([("town", 10)])
  _ = central.order("1", :move(ash))
  if each(true, false) {
    _ = central.hear_status(1s, ash, is_jammed: true)
    expect central.plan(1s) == "fetch #1, #2 1 to Birch"
  } else {
    for scanner in [birch, cedar] { _ = central.hear_status(1s, scanner) }
    expect central.plan(90s) == "Ash silent, fetch #1, #2 1 to Birch"
  }

  central.hear_forecast(birch, 2, 1h)
  expect central.plan(2s) == "fetch #2, #3 1 to Cedar"
}

test "a slow scanner gives up the ordinary box that's ahead of one that staff moved there" {
  var central = central_with([("town", 10), ("town", 10)])
  _ = central.plan()
  expect central.order("2", :move(ash)) == "fetch #2, #3 2 to Ash"
  forecast = Forecast { sheets: 10, time_left: 1h }
  forecasts = Map.of_pairs([(1, forecast), (3, forecast)])
  _ = central.receive(0s, ash, :status(Status {
    sequence: 1,
    is_jammed: false,
    speed: 1,
    forecasts,
  }))

  expect central.plan() == "fetch #1, #4 1 to Birch"
}

test "an amendment sends out a box that it leaves outstanding, unless two results are wrong" {
  var central = central_with([("town", 10)])
  _ = central.plan()
  _ = central.hear_result(1, 10)
  expect central.order("1", :amend(9)) == "10 to 9, #1 now held, #2 1 to Birch"
  expect not central.register.ticket(2).is_pinned
  expect central.order("1", :amend(8)) == "9 to 8"
  expect central.hear_result(2, 10) == "#2 held"
  expect central.order("1", :amend(7)) == "8 to 7" and central.is_finished()
  expect central.order("1", :amend(10)) == "7 to 10, #1 now outdated, #2 now accepted"
}

test "with no fresh scanner, an amended box avoids the one that miscounted it" {
  var central = central_with([("town", 10)])
  _ = central.order("1", :move(birch))
  _ = central.hear_result(1, 10)
  _ = central.order("1", :divide)
  _ = central.hear_result(2, 5)
  _ = central.hear_result(3, 5)
  _ = central.hear_status(1s, cedar, is_jammed: true)
  _ = central.order("1.2", :divide)
  expect central.order("1.2.2", :move(ash)) == "fetch #5, #6 1.2.2 to Ash"
  _ = central.hear_result(4, 3)
  _ = central.hear_result(6, 2)
  expect central.order("1.2.2", :amend(3))
    == "10 to 11, #1 now held, #3 now held, #6 now held, #7 1.2.2 to Birch"
}

test "an empty part is taken back, left out of orders, and sent out again once it's refilled" {
  var central = central_with([("town", 10)])
  _ = central.order("1", :divide)
  expect central.order("1.2", :amend(0)) == "fetch #2, 10 to 5"
  expect central.order("1.2", each(Task.rescan, Task.divide, Task.move(ash), Task.amend(5)))
    == "empty"
  expect central.order("1", :move(cedar)) == "fetch #1, #3 1.1 to Cedar"
  expect central.hear_result(3, 5) == "#3 accepted" and central.is_finished()
  expect central.hear_result(2, 5) == "#2 held"
  expect central.order("1.1", :amend(7)) == "5 to 7, #4 1.2 to Ash"
}

test "a part isn't sent out while a box that it came from counts in its place" {
  var central = central_with([("town", 10)])
  _ = central.plan()
  _ = central.order("1", :divide)
  for (ticket, sheets) in [(1, 11), (2, 5), (3, 5)] { _ = central.hear_result(ticket, sheets) }
  expect central.order("1", :amend(11)) == "10 to 11, #1 now accepted, #3 now held"
  expect central.is_finished()
  expect central.order("1", :amend(12)) == "11 to 12, #1 now held, #4 1.2 to Cedar"
}

test "an amended batch keeps its place on the shelf, but isn't sent while it's empty" {
  var central = central_with([("rural", 10); 5])
  expect central.order("1", :amend(0)) == "10 to 0"
  expect central.order("1", each(Task.rescan, Task.divide, Task.move(ash))) == "empty"
  for sheets in [0, 20] { _ = central.order("4", :amend(u32(sheets))) }
  _ = central.order("3", :amend(20))
  expect central.plan() == "#1 2 to Ash, #2 3 to Ash"
  expect central.order("1", :amend(10)) == "0 to 10"
  _ = central.hear_result(1, 10)
  _ = central.hear_result(2, 20)
  expect central.plan() == "#3 1 to Ash, #4 4 to Ash"
}

test "a batch that no scanner reads can be amended, and stays on the shelf" {
  var central = central_with([("overseas", 10)])
  expect central.order("1", :amend(0)) == "10 to 0" and central.is_finished()
  expect central.order("1", :amend(5)) == "0 to 5" and central.is_finished()
  expect central.places[BoxId(0)] == :shelf
}

test "a box that's out is halved, or isn't, by its amended size" {
  (recorded, amended, expected) = each(
    (100, 99, "fetch #1, #2 1 to Birch"),
    (99, 100, "fetch #1, divide, #2 1.1 to Birch, #3 1.2 to Cedar"),
  )
  var central = central_with([("town", u32(recorded))])
  _ = central.plan()
  _ = central.order("1", :amend(u32(amended)))
  _ = central.hear_status(5s, ash, is_jammed: true)
  expect central.plan(5s) == expected
}

test "an amendment has to change the size of a box at the end of its batch" {
  var central = central_with([("town", 10)])
  _ = central.order("1", :divide)
  expect central.order("1.1.1", :amend(1)) == "no_such_box"
  expect central.order("1.1", :amend(each(4, 5))) == "not_at_end"
  expect central.order("1.2", :amend(5)) == "same_size"
  expect central.order("1", :amend(10)) == "same_size"
  expect central.order("1.2", :amend(4_294_967_295)) == "10 to 4294967300"
}

test "a batch is signed off only if it's fully counted, and has lines for review" {
  var central = central_with([("town", 10), ("town", 10)])
  _ = central.order("1", :divide)
  _ = central.plan()
  expect central.order("2", :sign) == "not_counted"
  _ = central.hear_result(1, 5)
  expect central.hear_result(2, 4) == "#2 held, #4 1.2 to Ash"
  _ = central.hear_result(3, 10)
  expect central.order("1", :sign) == "not_counted"
  _ = central.hear_result(4, 5)
  expect central.order("2", :sign) == "nothing_to_review"
  expect central.order("1", :sign) == "signed off"
  expect central.order("1", :sign) == "nothing_to_review"
}

test "an empty batch can be signed off" {
  var central = rescan_at_birch(10)
  expect central.order("1", :amend(0)) == "fetch #2, 10 to 0"
  expect central.order("1", :sign) == "signed off"
  expect central.hear_result(2, 10) == "#2 held, lapse"
}

test "a sign-off lapses only for an amendment or a new result in its own batch" {
  var central = central_with([("town", 10), ("town", 10)])
  _ = central.plan()
  _ = central.hear_result(1, 9)
  _ = central.hear_result(3, 10)
  expect central.order("1", :sign) == "signed off"
  expect central.hear_result(3, 10) == "#3 repeated"
  expect central.hear_result(2, 10) == "#2 accepted"
  expect central.order("2", :amend(0)) == "10 to 0, #2 now held"
  expect central.order("1", :amend(10)) == "same_size"
  expect central.order("1", :divide) == "divide, #4 1.1 to Ash, #5 1.2 to Birch"
  expect central.book.signed_off.has(0)
  if each(true, false) {
    expect central.hear_result(5, 5) == "#5 accepted, lapse"
  } else {
    expect central.order("1", :amend(9)) == "10 to 9, lapse, #1 now accepted, #3 now held"
  }

  expect central.order("1", :sign) == "signed off"
}

fn Central.order_recheck(edit self, doubted: ScannerId, other: ScannerId) -> Text {
  describe(@take_order(:recheck(doubted, other)))
}

// Has staff send a box to a scanner, which then reports the recorded number of sheets.
fn Central.count_on(edit self, box: Str, scanner: ScannerId) {
  _ = @order(box, :move(scanner))
  ticket = copy @register.ticket(@register.issued.size)
  _ = @hear_result(ticket.number, @book.boxes[ticket.box].sheets())
}

test "a recheck sends a scanner's counted boxes in the order of the record, and no others" {
  var central = central_with([("town", 10); 4])
  _ = central.order("1", :divide)
  for box in ["3", "1.2", "1.1"] { central.count_on(box, ash) }
  central.count_on("2", cedar)
  before = Tally.of(central.book)
  expect central.order_recheck(ash, birch) == "#7 1.1 to Birch, #8 1.2 to Birch, #9 3 to Birch"
  expect Tally.of(central.book) == before
  expect central.plan() == "#10 4 to Ash"
}

test "a recheck takes back a counted box that's out, wherever it is" {
  var central = central_with([("town", 10)])
  central.count_on("1", ash)
  _ = central.order("1", :move(each(ash, birch, cedar)))
  expect central.order_recheck(ash, birch) == "fetch #2, #3 1 to Birch"
  expect central.order_recheck(ash, cedar) == "fetch #3, #4 1 to Cedar"
}

test "a recheck sends all the parts of a box that counts, even one with a spare scan" {
  var central = central_with([("town", 8)])
  central.count_on("1", ash)
  _ = central.order("1", :divide)
  _ = central.order("1.1", :divide)
  central.count_on("1.2", cedar)
  expect central.order_recheck(cedar, birch) == "no_counted_scans"
  expect central.order_recheck(ash, birch)
    == "fetch #4, #7 1.1.1 to Birch, fetch #5, #8 1.1.2 to Birch, #9 1.2 to Birch"
}

test "a recheck leaves out an empty part" {
  var central = central_with([("town", 10)])
  _ = central.plan()
  _ = central.order("1", :divide)
  _ = central.hear_result(1, 4)
  expect central.order("1", :amend(4)) == "fetch #3, 10 to 4, #1 now accepted"
  expect central.order_recheck(ash, cedar) == "fetch #2, #4 1.1 to Cedar"
}

type Fate = awaited | held | replaced | replaced_by_parts | emptied

test "a recheck is refused if none of the scanner's scans counts" {
  var central = central_with([("town", 10)])
  _ = central.plan()
  match each(Fate.all) {
    :awaited => {}
    :held => _ = central.hear_result(1, 9)
    :replaced => for scanner in [ash, cedar] { central.count_on("1", scanner) }
    :replaced_by_parts => {
      _ = central.hear_result(1, 10)
      _ = central.order("1", :divide)
      for part in ["1.1", "1.2"] { central.count_on(part, cedar) }
    }
    :emptied => {
      _ = central.order("1", :amend(0))
      expect central.hear_result(1, 0) == "#1 accepted"
    }
  }

  places = copy central.places.items
  expect central.order_recheck(ash, birch) == "no_counted_scans"
  expect central.places.items == places
}

test "a recheck leaves a box where it is if the other scanner lacks its layout" {
  var central = central_with([("town", 10), ("rural", 10)])
  for box in ["1", "2"] { central.count_on(box, ash) }
  expect central.order("2", :rescan) == "#3 2 to Ash"
  expect central.order_recheck(ash, birch) == "#4 1 to Birch"
  expect central.places[BoxId(1)] == :out(3)

  // It's refused once that's the only box left.
  _ = central.hear_result(4, 10)
  places = copy central.places.items
  expect central.order_recheck(ash, cedar) == "wrong_layout"
  expect central.places.items == places
}

test "a rechecked box stays at a slow scanner, but not at a jammed one" {
  var central = central_with([("town", 10)])
  central.count_on("1", ash)
  _ = central.order_recheck(ash, birch)
  central.hear_forecast(birch, 2, 1h)
  expect central.plan() == ""
  _ = central.hear_status(5s, birch, is_jammed: true)
  expect central.plan(5s) == "fetch #2, #3 1 to Cedar"
}

test "a doubted scan counts while its recheck is held, and a sign-off lasts until that result" {
  var central = rescan_at_birch(10)
  _ = central.hear_result(2, 10)
  _ = central.order("1", :sign)
  before = Tally.of(central.book)
  expect central.order_recheck(birch, ash) == "#3 1 to Ash"
  expect central.hear_result(3, 9) == "#3 held, lapse"
  expect Tally.of(central.book) == before
}

fn Central.names_not_rechecked(self) -> Text {
  @not_rechecked().map(id => copy @book.boxes[id].label.name).join(" ")
}

test "a refused recheck casts no doubt" {
  var central = central_with([("rural", 10)])
  expect central.order_recheck(ash, birch) == "no_counted_scans"
  central.count_on("1", ash)
  expect central.order_recheck(ash, birch) == "wrong_layout"
  expect central.names_not_rechecked() == ""
}

test "another scanner's good scan of a box clears its parts, but one of a part doesn't clear it" {
  var central = central_with([("town", 8), ("town", 8)])
  central.count_on("1", birch)
  central.count_on("2", ash)
  for box in ["1", "2"] { _ = central.order(box, :divide) }
  for part in ["1.1", "1.2"] { central.count_on(part, ash) }
  _ = central.order_recheck(ash, cedar)
  central.count_on("2.1", cedar)
  expect central.names_not_rechecked() == "2"
  central.count_on("2.2", ash)
  expect central.names_not_rechecked() == "2.2"
}

test "another scanner's scan clears a box only while the record makes it good" {
  var central = rescan_at_birch(10)
  _ = central.hear_result(2, 10)
  _ = central.order_recheck(birch, cedar)
  expect central.names_not_rechecked() == "1"
  _ = central.hear_result(3, 10)
  central.count_on("1", birch)
  expect central.names_not_rechecked() == ""
  _ = central.order("1", :amend(8))
  central.count_on("1", birch)
  expect central.names_not_rechecked() == "1"
}

type Which = Int where 0 <= it <= 8
type Chore = rescan | move | divide | finish
type Chores = List<(Which, Chore)> where it.size <= 12

fn sheets_of(box: ledger.Entry) -> List<Int> {
  List.filled_by(box.sheets(), at => box.label.first + at)
}

test "an order sends out each sheet of its box once, counted or not, and no others" (
  chores: Chores,
) {
  var central = central_with([("town", 8)])
  _ = central.order("1", :divide)
  for (which, chore) in chores {
    box = BoxId(which % central.book.boxes.size)
    entry = copy central.book.boxes[box]
    task: Task = match chore {
      :rescan => :rescan
      :move => :move(cedar)
      :divide if central.places[box] is not :divided and entry.sheets() >= 2 => :divide
      :divide => continue
      :finish => {
        if central.places[box] is :out(ticket) { _ = central.hear_result(ticket, entry.sheets()) }
        continue
      }
    }

    var sent = List<Int>()
    for action in central.take_order(:for_box(entry.label.name, task)) {
      :deliver(ticket, _) = action else continue
      if task is :move(scanner) { expect ticket.scanner == scanner }
      sent.append(sheets_of(central.book.boxes[ticket.box]))
    }

    expect sent == sheets_of(entry)
  }
}

type Box = Int where 0 <= it <= 11
type Scanner = Int where 0 <= it <= 2
type Pace = Int where 0 <= it <= 3

type News =
  | status(Scanner, speed: Pace, delay: Pace)
  | jam(Scanner)
  | result(Box, short_by: Scanner)
  | rescan(Box)
  | move(Box, Scanner)
  | divide(Box)
  | amend(Box, Pace)
  | wait(Pace)

type Story = List<News> where 30 <= it.size <= 60

fn Central.hear_news(edit self, now: Duration, news: News) {
  names = @book.boxes.map(box => copy box.label.name)
  match news {
    :status(at, speed, delay) => {
      station = @stations.items[at]
      var forecasts = Map<Int, Forecast>()
      for number in station.open_tickets {
        forecasts[number] = Forecast { sheets: 60, time_left: [1m, 3m, 10m, 2h][delay] }
      }

      sequence = station.watch.latest.sequence + 1
      status = Status { sequence, is_jammed: false, speed: u32([1, 10, 60, 60][speed]), forecasts }
      _ = @receive(now, ScannerId(at), :status(status))
    }
    :jam(at) => {
      latest = @stations.items[at].watch.latest
      status = Status { ..latest, sequence: latest.sequence + 1, is_jammed: true }
      _ = @receive(now, ScannerId(at), :status(status))
    }
    :result(which, short_by) => if @places.items[which % names.size] is :out(number) {
      _ = @hear_result(number, @book.boxes[which % names.size].sheets() - short_by / 2)
    }
    :rescan(which) => _ = @order(names[which % names.size], :rescan)
    :move(which, at) => _ = @order(names[which % names.size], :move(ScannerId(at)))
    :divide(which) => _ = @order(names[which % names.size], :divide)
    :amend(which, size) => _ = @order(names[which % 4], :amend(u32([0, 10, 60, 200][size])))
    :wait(_) => {}
  }
}

test "what the central node remembers to save time never changes what it does" (story: Story) {
  var central = central_with([("town", 200), ("rural", 60), ("town", 60), ("town", 10)]), now = 0s
  for news in story {
    central.hear_news(now, news)
    if news is :wait(pace) { now += [0s, 1s, 15s, 90s][pace] }
    if news is :rescan(_) | :move(_, _) { continue }

    for id in central.scanners() {
      out = central.register.issued.filter(
        ticket => ticket.scanner == id and central.places[ticket.box] == :out(ticket.number)
      )
      expect central.stations[id].sheets
        == out.sum(ticket => central.book.boxes[ticket.box].sheets())
    }

    var forgetful = Central { ..central, outlooks: [] }
    for edit station in forgetful.stations.items { call_for_rescue(edit station) }
    expect central.plan(now) == forgetful.plan(now)
  }
}

type Loads = List<Pace> where it.size == 3

test "the best two scanners are those that a sort would put first" (
  loads: Loads,
  jammed: Pace,
  avoided: Pace,
) {
  var central = central_with([("town", 10); 9])
  for at, load in loads {
    for box in 0..load {
      _ = central.order("{3 * at + box + 1}", :move(ScannerId(at)))
    }
  }

  if jammed < 3 {
    _ = central.hear_status(1s, ScannerId(jammed), is_jammed: true)
  }

  avoid = central.scanners().get(avoided)
  sorted = central.scanners().sorted_by(id => (Int(id) == jammed, id == avoid, loads[Int(id)]))
  expect central.best_two(central.scanners(), avoid) == sorted[..2]
}
