import ./messages { Status }
import ./samples { ash, birch, cedar }

test "with one fresh scanner a box goes whole, and with none it's halved as usual" {
  var central = rescan_at_birch(100)
  _ = central.hear_status(5s, birch, is_jammed: true)
  expect central.plan(5s) == "fetch #2, #3 1 to Cedar"
  _ = central.hear_status(6s, birch)
  _ = central.hear_result(2, 100)
  _ = central.hear_status(7s, cedar, is_jammed: true)
  expect central.plan(7s) == "fetch #3, divide, #4 1.1 to Ash, #5 1.2 to Birch"
}

test "a slow rescan goes to a fresh scanner that's idle, or else stays" {
  var central = rescan_at_birch(100)
  (is_jammed, expected) = each((false, "fetch #2, #3 1 to Cedar"), (true, ""))
  _ = central.hear_status(1s, cedar, is_jammed)
  central.hear_forecast(birch, 2, 1h)
  expect central.plan(1s) == expected
}

test "a slow rescan stays if the fresh scanner wouldn't save a minute" {
  var central = rescan_at_birch(60)
  faster = Status { sequence: 1, is_jammed: false, speed: 600, forecasts: Map() }
  _ = central.receive(0s, ash, :status(faster))
  (time_left, expected) = each((150s, "fetch #2, #3 1 to Cedar"), (149s, ""))
  central.hear_forecast(birch, 2, time_left)
  expect central.plan() == expected
}

test "a fresh scanner is chosen though it's busy, but not if it's jammed" {
  var central = central_with([("town", 10), ("town", 60), ("town", 50)])
  _ = central.plan()
  expect central.hear_result(1, 9) == "#1 held, #4 1 to Cedar"
  _ = central.hear_result(4, 10)
  (is_jammed, expected) = each((false, "#5 1 to Birch"), (true, "#5 1 to Ash"))
  _ = central.hear_status(5s, birch, is_jammed)
  expect central.order("1", :rescan) == expected
}

test "a result for a box tells against its parts, but not against its other half" {
  var central = central_with([("town", 8)])
  _ = central.plan()
  _ = central.hear_result(1, 8)
  expect central.order("1", :divide) == "divide, #2 1.1 to Ash, #3 1.2 to Birch"
  expect central.order("1.1", :divide) == "fetch #2, divide, #4 1.1.1 to Ash, #5 1.1.2 to Cedar"
  for (ticket, sheets) in [(3, 4), (4, 2), (5, 2)] { _ = central.hear_result(ticket, sheets) }
  expect central.order("1.1.2", :rescan) == "#6 1.1.2 to Birch"
}

test "an order to rescan leaves a box with the only fresh scanner" {
  var central = rescan_at_birch(10)
  _ = central.hear_status(5s, cedar, is_jammed: true)
  expect central.order("1", :rescan) == "fetch #2, #3 1 to Birch"
}

test "an order to move goes to the scanner that it names, fresh or not" {
  var central = rescan_at_birch(10)
  expect central.order("1", :move(ash)) == "fetch #2, #3 1 to Ash"
}
