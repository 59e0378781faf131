import ./samples { ash, birch, cedar }

test "a counted box is rescanned on another scanner" {
  var central = central_with([("town", 10)])
  _ = central.plan()
  _ = central.hear_result(1, 10)
  expect central.order("1", :rescan) == "#2 1 to Birch"
  expect central.hear_result(2, 10) == "#2 replaces"
}

test "an order takes a box off the shelf, and applies to all of its parts" {
  var central = central_with([("town", 10)])
  expect central.order("1", :divide) == "divide, #1 1.1 to Ash, #2 1.2 to Birch"
  expect central.plan() == ""
  expect central.order("1", :move(cedar)) == "fetch #1, #3 1.1 to Cedar, fetch #2, #4 1.2 to Cedar"
  expect central.order("1.2", :rescan) == "fetch #4, #5 1.2 to Ash"
}

test "an order that can't be carried out changes nothing" {
  var central = central_with([("rural", 2), ("overseas", 10)])
  _ = central.order("1", :divide)
  places = copy central.places.items
  expect central.order("1.1", :move(birch)) == "wrong_layout"
  expect central.order("1", :divide) == "already_divided"
  expect central.order("1.1", :divide) == "single_sheet"
  expect central.order("2.1", :rescan) == "no_such_box"
  expect central.order("2", each(Task.rescan, Task.divide, Task.move(ash))) == "no_scanner"
  expect central.places.items == places
}

test "a rescan avoids the scanner that has the box, and halves go to different scanners" {
  var central = central_with([("town", 10), ("town", 50), ("town", 60)])
  _ = central.plan()
  if each(true, false) {
    expect central.order("1", :rescan) == "fetch #1, #4 1 to Birch"
  } else {
    expect central.order("1", :divide) == "fetch #1, divide, #4 1.1 to Ash, #5 1.2 to Birch"
  }
}

type Which = Int where 0 <= it <= 8
type Chore = rescan | move | divide | finish
type Chores = List<(Which, Chore)> where it.size <= 12

fn sheets_of(box: ledger.Entry) -> List<Int> {
  List.filled_by(box.sheets(), at => box.label.first + at)
}

test "an order sends out each sheet of its box once, counted or not, and no others" (
  chores: Chores,
) {
  var central = central_with([("town", 8)])
  _ = central.order("1", :divide)
  for (which, chore) in chores {
    box = BoxId(which % central.book.boxes.size)
    entry = copy central.book.boxes[box]
    task: Task = match chore {
      :rescan => :rescan
      :move => :move(cedar)
      :divide if central.places[box] is not :divided and entry.sheets() >= 2 => :divide
      :divide => continue
      :finish => {
        if central.places[box] is :out(ticket) { _ = central.hear_result(ticket, entry.sheets()) }
        continue
      }
    }

    var sent = List<Int>()
    for action in central.take_order(:for_box(entry.label.name, task)) {
      :deliver(ticket, _) = action else continue
      if task is :move(scanner) { expect ticket.scanner == scanner }
      sent.append(sheets_of(central.book.boxes[ticket.box]))
    }

    expect sent == sheets_of(entry)
  }
}

test "a batch is signed off only if it's fully counted, and has lines for review" {
  var central = central_with([("town", 10), ("town", 10)])
  _ = central.order("1", :divide)
  _ = central.plan()
  expect central.order("2", :sign) == "not_counted"
  _ = central.hear_result(1, 5)
  expect central.hear_result(2, 4) == "#2 held, #4 1.2 to Ash"
  _ = central.hear_result(3, 10)
  expect central.order("1", :sign) == "not_counted"
  _ = central.hear_result(4, 5)
  expect central.order("2", :sign) == "nothing_to_review"
  expect central.order("1", :sign) == "signed off"
  expect central.order("1", :sign) == "nothing_to_review"
}

test "an empty batch can be signed off" {
  var central = rescan_at_birch(10)
  expect central.order("1", :amend(0)) == "fetch #2, 10 to 0"
  expect central.order("1", :sign) == "signed off"
  expect central.hear_result(2, 10) == "#2 held, lapse"
}

test "a sign-off lapses only for an amendment or a new result in its own batch" {
  var central = central_with([("town", 10), ("town", 10)])
  _ = central.plan()
  _ = central.hear_result(1, 9)
  _ = central.hear_result(3, 10)
  expect central.order("1", :sign) == "signed off"
  expect central.hear_result(3, 10) == "#3 repeated"
  expect central.hear_result(2, 10) == "#2 accepted"
  expect central.order("2", :amend(0)) == "10 to 0, #2 now held"
  expect central.order("1", :amend(10)) == "same_size"
  expect central.order("1", :divide) == "divide, #4 1.1 to Ash, #5 1.2 to Birch"
  expect central.book.signed_off.has(0)
  if each(true, false) {
    expect central.hear_result(5, 5) == "#5 accepted, lapse"
  } else {
    expect central.order("1", :amend(9)) == "10 to 9, lapse, #1 now accepted, #3 now held"
  }

  expect central.order("1", :sign) == "signed off"
}
