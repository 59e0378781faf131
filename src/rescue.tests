import ./samples { ash, birch, cedar }

test "a jammed scanner's large box is divided, and a small one is moved whole" {
  var central = central_with([("town", 100), ("town", 70), ("town", 10), ("town", 99)])
  _ = central.plan()
  expect central.hear_status(5s, ash, is_jammed: true) == "Ash jammed"
  expect central.plan(5s)
    == "fetch #1, divide, #5 1.1 to Cedar, #6 1.2 to Birch, fetch #4, #7 4 to Cedar"
}

test "a box that only the jammed scanner can read waits for it" {
  var central = central_with([("rural", 200); 3])
  _ = central.plan()
  _ = central.hear_status(5s, ash, is_jammed: true)
  _ = central.hear_result(1, 200)
  expect central.plan(5s) == ""
  expect central.hear_status(20s, ash) == "Ash ready"
  expect central.plan(20s) == "#3 3 to Ash"
}

test "a silent scanner's box is moved, and its late result is still recorded" {
  var central = central_with([("town", 200)])
  _ = central.plan()
  _ = central.hear_status(80s, cedar)
  expect central.plan(90s) == "Ash silent, Birch silent, fetch #1, #2 1 to Cedar"
  expect central.hear_result(1, 200) == "#1 accepted" and not central.is_finished()
  expect central.hear_result(2, 200) == "#2 replaces" and central.is_finished()
}

test "a box that staff moved is taken from a scanner in trouble, and is then an ordinary one" {
  var central = central_with([("town", 10)])
  _ = central.order("1", :move(ash))
  if each(true, false) {
    _ = central.hear_status(1s, ash, is_jammed: true)
    expect central.plan(1s) == "fetch #1, #2 1 to Birch"
  } else {
    for scanner in [birch, cedar] { _ = central.hear_status(1s, scanner) }
    expect central.plan(90s) == "Ash silent, fetch #1, #2 1 to Birch"
  }

  central.hear_forecast(birch, 2, 1h)
  expect central.plan(2s) == "fetch #2, #3 1 to Cedar"
}
