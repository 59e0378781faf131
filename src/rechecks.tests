import ./samples { ash, birch, cedar }

fn Central.order_recheck(edit self, doubted: ScannerId, other: ScannerId) -> Text {
  describe(@take_order(:recheck(doubted, other)))
}

// Has staff send a box to a scanner, which then reports the recorded number of sheets.
fn Central.count_on(edit self, box: Str, scanner: ScannerId) {
  _ = @order(box, :move(scanner))
  ticket = copy @register.ticket(@register.issued.size)
  _ = @hear_result(ticket.number, @book.boxes[ticket.box].sheets())
}

fn Central.names_not_rechecked(self) -> Text {
  @not_rechecked().map(id => copy @book.boxes[id].label.name).join(" ")
}

test "a recheck sends a scanner's counted boxes in the order of the record, and no others" {
  var central = central_with([("town", 10); 4])
  _ = central.order("1", :divide)
  for box in ["3", "1.2", "1.1"] { central.count_on(box, ash) }
  central.count_on("2", cedar)
  before = Tally.of(central.book)
  expect central.order_recheck(ash, birch) == "#7 1.1 to Birch, #8 1.2 to Birch, #9 3 to Birch"
  expect Tally.of(central.book) == before
  expect central.plan() == "#10 4 to Ash"
}

test "a recheck takes back a counted box that's out, wherever it is" {
  var central = central_with([("town", 10)])
  central.count_on("1", ash)
  _ = central.order("1", :move(each(ash, birch, cedar)))
  expect central.order_recheck(ash, birch) == "fetch #2, #3 1 to Birch"
  expect central.order_recheck(ash, cedar) == "fetch #3, #4 1 to Cedar"
}

test "a recheck sends all the parts of a box that counts, even one with a spare scan" {
  var central = central_with([("town", 8)])
  central.count_on("1", ash)
  _ = central.order("1", :divide)
  _ = central.order("1.1", :divide)
  central.count_on("1.2", cedar)
  expect central.order_recheck(cedar, birch) == "no_counted_scans"
  expect central.order_recheck(ash, birch)
    == "fetch #4, #7 1.1.1 to Birch, fetch #5, #8 1.1.2 to Birch, #9 1.2 to Birch"
}

test "a recheck leaves out an empty part" {
  var central = central_with([("town", 10)])
  _ = central.plan()
  _ = central.order("1", :divide)
  _ = central.hear_result(1, 4)
  expect central.order("1", :amend(4)) == "fetch #3, 10 to 4, #1 now accepted"
  expect central.order_recheck(ash, cedar) == "fetch #2, #4 1.1 to Cedar"
}

type Fate = awaited | held | replaced | replaced_by_parts | emptied

test "a recheck is refused if none of the scanner's scans counts" {
  var central = central_with([("town", 10)])
  _ = central.plan()
  match each(Fate.all) {
    :awaited => {}
    :held => _ = central.hear_result(1, 9)
    :replaced => for scanner in [ash, cedar] { central.count_on("1", scanner) }
    :replaced_by_parts => {
      _ = central.hear_result(1, 10)
      _ = central.order("1", :divide)
      for part in ["1.1", "1.2"] { central.count_on(part, cedar) }
    }
    :emptied => {
      _ = central.order("1", :amend(0))
      expect central.hear_result(1, 0) == "#1 accepted"
    }
  }

  places = copy central.places.items
  expect central.order_recheck(ash, birch) == "no_counted_scans"
  expect central.places.items == places
}

test "a recheck leaves a box where it is if the other scanner lacks its layout" {
  var central = central_with([("town", 10), ("rural", 10)])
  for box in ["1", "2"] { central.count_on(box, ash) }
  expect central.order("2", :rescan) == "#3 2 to Ash"
  expect central.order_recheck(ash, birch) == "#4 1 to Birch"
  expect central.places[BoxId(1)] == :out(3)

  // It's refused once that's the only box left.
  _ = central.hear_result(4, 10)
  places = copy central.places.items
  expect central.order_recheck(ash, cedar) == "wrong_layout"
  expect central.places.items == places
}

test "a rechecked box stays at a slow scanner, but not at a jammed one" {
  var central = central_with([("town", 10)])
  central.count_on("1", ash)
  _ = central.order_recheck(ash, birch)
  central.hear_forecast(birch, 2, 1h)
  expect central.plan() == ""
  _ = central.hear_status(5s, birch, is_jammed: true)
  expect central.plan(5s) == "fetch #2, #3 1 to Cedar"
}

test "a doubted scan counts while its recheck is held, and a sign-off lasts until that result" {
  var central = rescan_at_birch(10)
  _ = central.hear_result(2, 10)
  _ = central.order("1", :sign)
  before = Tally.of(central.book)
  expect central.order_recheck(birch, ash) == "#3 1 to Ash"
  expect central.hear_result(3, 9) == "#3 held, lapse"
  expect Tally.of(central.book) == before
}

test "a refused recheck casts no doubt" {
  var central = central_with([("rural", 10)])
  expect central.order_recheck(ash, birch) == "no_counted_scans"
  central.count_on("1", ash)
  expect central.order_recheck(ash, birch) == "wrong_layout"
  expect central.names_not_rechecked() == ""
}

test "another scanner's good scan of a box clears its parts, but one of a part doesn't clear it" {
  var central = central_with([("town", 8), ("town", 8)])
  central.count_on("1", birch)
  central.count_on("2", ash)
  for box in ["1", "2"] { _ = central.order(box, :divide) }
  for part in ["1.1", "1.2"] { central.count_on(part, ash) }
  _ = central.order_recheck(ash, cedar)
  central.count_on("2.1", cedar)
  expect central.names_not_rechecked() == "2"
  central.count_on("2.2", ash)
  expect central.names_not_rechecked() == "2.2"
}

test "another scanner's scan clears a box only while the record makes it good" {
  var central = rescan_at_birch(10)
  _ = central.hear_result(2, 10)
  _ = central.order_recheck(birch, cedar)
  expect central.names_not_rechecked() == "1"
  _ = central.hear_result(3, 10)
  central.count_on("1", birch)
  expect central.names_not_rechecked() == ""
  _ = central.order("1", :amend(8))
  central.count_on("1", birch)
  expect central.names_not_rechecked() == "1"
}
