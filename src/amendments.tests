import ./samples { ash, birch, cedar }

test "an amendment sends out a box that it leaves outstanding, unless two results are wrong" {
  var central = central_with([("town", 10)])
  _ = central.plan()
  _ = central.hear_result(1, 10)
  expect central.order("1", :amend(9)) == "10 to 9, #1 now held, #2 1 to Birch"
  expect not central.register.ticket(2).is_pinned
  expect central.order("1", :amend(8)) == "9 to 8"
  expect central.hear_result(2, 10) == "#2 held"
  expect central.order("1", :amend(7)) == "8 to 7" and central.is_finished()
  expect central.order("1", :amend(10)) == "7 to 10, #1 now outdated, #2 now accepted"
}

test "with no fresh scanner, an amended box avoids the one that miscounted it" {
  var central = central_with([("town", 10)])
  _ = central.order("1", :move(birch))
  _ = central.hear_result(1, 10)
  _ = central.order("1", :divide)
  _ = central.hear_result(2, 5)
  _ = central.hear_result(3, 5)
  _ = central.hear_status(1s, cedar, is_jammed: true)
  _ = central.order("1.2", :divide)
  expect central.order("1.2.2", :move(ash)) == "fetch #5, #6 1.2.2 to Ash"
  _ = central.hear_result(4, 3)
  _ = central.hear_result(6, 2)
  expect central.order("1.2.2", :amend(3))
    == "10 to 11, #1 now held, #3 now held, #6 now held, #7 1.2.2 to Birch"
}

test "an empty part is taken back, left out of orders, and sent out again once it's refilled" {
  var central = central_with([("town", 10)])
  _ = central.order("1", :divide)
  expect central.order("1.2", :amend(0)) == "fetch #2, 10 to 5"
  expect central.order("1.2", each(Task.rescan, Task.divide, Task.move(ash), Task.amend(5)))
    == "empty"
  expect central.order("1", :move(cedar)) == "fetch #1, #3 1.1 to Cedar"
  expect central.hear_result(3, 5) == "#3 accepted" and central.is_finished()
  expect central.hear_result(2, 5) == "#2 held"
  expect central.order("1.1", :amend(7)) == "5 to 7, #4 1.2 to Ash"
}

test "a part isn't sent out while a box that it came from counts in its place" {
  var central = central_with([("town", 10)])
  _ = central.plan()
  _ = central.order("1", :divide)
  for (ticket, sheets) in [(1, 11), (2, 5), (3, 5)] { _ = central.hear_result(ticket, sheets) }
  expect central.order("1", :amend(11)) == "10 to 11, #1 now accepted, #3 now held"
  expect central.is_finished()
  expect central.order("1", :amend(12)) == "11 to 12, #1 now held, #4 1.2 to Cedar"
}

test "an amended batch keeps its place on the shelf, but isn't sent while it's empty" {
  var central = central_with([("rural", 10); 5])
  expect central.order("1", :amend(0)) == "10 to 0"
  expect central.order("1", each(Task.rescan, Task.divide, Task.move(ash))) == "empty"
  for sheets in [0, 20] { _ = central.order("4", :amend(u32(sheets))) }
  _ = central.order("3", :amend(20))
  expect central.plan() == "#1 2 to Ash, #2 3 to Ash"
  expect central.order("1", :amend(10)) == "0 to 10"
  _ = central.hear_result(1, 10)
  _ = central.hear_result(2, 20)
  expect central.plan() == "#3 1 to Ash, #4 4 to Ash"
}

test "a batch that no scanner reads can be amended, and stays on the shelf" {
  var central = central_with([("overseas", 10)])
  expect central.order("1", :amend(0)) == "10 to 0" and central.is_finished()
  expect central.order("1", :amend(5)) == "0 to 5" and central.is_finished()
  expect central.places[BoxId(0)] == :shelf
}

test "a box that's out is halved, or isn't, by its amended size" {
  (recorded, amended, expected) = each(
    (100, 99, "fetch #1, #2 1 to Birch"),
    (99, 100, "fetch #1, divide, #2 1.1 to Birch, #3 1.2 to Cedar"),
  )
  var central = central_with([("town", u32(recorded))])
  _ = central.plan()
  _ = central.order("1", :amend(u32(amended)))
  _ = central.hear_status(5s, ash, is_jammed: true)
  expect central.plan(5s) == expected
}

test "an amendment has to change the size of a box at the end of its batch" {
  var central = central_with([("town", 10)])
  _ = central.order("1", :divide)
  expect central.order("1.1.1", :amend(1)) == "no_such_box"
  expect central.order("1.1", :amend(each(4, 5))) == "not_at_end"
  expect central.order("1.2", :amend(5)) == "same_size"
  expect central.order("1", :amend(10)) == "same_size"
  expect central.order("1.2", :amend(4_294_967_295)) == "10 to 4294967300"
}
