import ./messages { Status }
import ./samples { ash, cedar }

test "idle scanners share a slow one's box, if that saves a minute" {
  var central = central_with([("town", 120)])
  _ = central.plan()
  central.hear_forecast(ash, 1, 220s)
  (now, expected) = each((10s, "fetch #1, divide, #2 1.1 to Birch, #3 1.2 to Cedar"), (11s, ""))
  expect central.plan(now) == expected
}

test "the fastest idle scanner takes a slow one's box" {
  var central = central_with([("town", 60)])
  _ = central.plan()
  central.hear_forecast(ash, 1, 1h)
  faster = Status { sequence: 1, is_jammed: false, speed: 90, forecasts: Map() }
  _ = central.receive(0s, cedar, :status(faster))
  expect central.plan() == "fetch #1, #2 1 to Cedar"
}

test "a slow scanner keeps a box that the others can't read, or are too busy for" {
  var central = if each(true, false) {
    central_with([("rural", 120)])
  } else {
    central_with([("town", 120); 3])
  }

  _ = central.plan()
  central.hear_forecast(ash, 1, 1h)
  expect central.plan() == ""
}

test "a slow scanner keeps a box that staff moved or had rescanned, but not one that they divided" {
  var central = central_with([("town", 200)])
  (task, expected) =
    each((Task.move(ash), ""), (Task.rescan, ""), (Task.divide, "fetch #1, #3 1.1 to Cedar"))
  _ = central.order("1", task)
  central.hear_forecast(ash, 1, 1h)
  expect central.plan() == expected
}

test "a slow scanner gives up the ordinary box that's ahead of one that staff moved there" {
  var central = central_with([("town", 10), ("town", 10)])
  _ = central.plan()
  expect central.order("2", :move(ash)) == "fetch #2, #3 2 to Ash"
  forecast = Forecast { sheets: 10, time_left: 1h }
  forecasts = Map.of_pairs([(1, forecast), (3, forecast)])
  _ = central.receive(0s, ash, :status(Status {
    sequence: 1,
    is_jammed: false,
    speed: 1,
    forecasts,
  }))

  expect central.plan() == "fetch #1, #4 1 to Birch"
}
