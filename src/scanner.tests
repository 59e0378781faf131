import ./samples { town_stack }

// It scans a sheet a second. Ticket 1 has 10 sheets, and ticket 2 has 5.
fn loaded_scanner() -> Scanner {
  var scanner = Scanner.new(60)
  scanner.load(1, town_stack(10))
  scanner.load(2, town_stack(5))
  scanner
}

// Returns each result that's sent in these seconds, with its time.
fn Scanner.run(edit self, first: Int, last: Int) -> List<(Int, Scan)> {
  var sent = List<(Int, Scan)>()
  for second in first..=last {
    for report in @tick(1s * second) {
      if report is :scanned(scan) { sent.push((second, scan)) }
    }
  }

  sent
}

fn good_scan(ticket: Int, sheets: Positive) -> Scan {
  Scan { ticket, sheets, votes: town_stack(sheets).count_by_hand() }
}

test "boxes are scanned in order, and a result is repeated until it's confirmed" {
  var scanner = loaded_scanner()
  expect scanner.run(1, 20) == [(10, good_scan(1, 10)), (15, good_scan(2, 5))]
  scanner.confirm(20s, 2)
  expect scanner.run(21, 60) == [(30, good_scan(1, 10)), (50, good_scan(1, 10))]
  scanner.confirm(60s, 1)
  expect scanner.run(61, 120) == [] and not scanner.has_unconfirmed_results()
}

test "after a jam or an outage the box starts again" {
  var scanner = loaded_scanner()
  expect scanner.run(1, 8) == []
  scanner.suffer(9s, each(Fault.jam(12s), Fault.outage(12s)))
  expect scanner.run(9, 30) == [(30, good_scan(1, 10))]
}

test "a short jam or outage doesn't end a longer one" {
  var scanner = loaded_scanner()
  (long, short) = each((Fault.jam(20s), Fault.jam(1s)), (Fault.outage(20s), Fault.outage(1s)))
  scanner.suffer(1s, long)
  scanner.suffer(2s, short)
  expect scanner.run(2, 30) == [(30, good_scan(1, 10))]
}

test "a result survives an outage, during which nothing is sent or heard" {
  var scanner = loaded_scanner()
  _ = scanner.run(1, 10)
  scanner.suffer(11s, :outage(50s))
  scanner.confirm(12s, 1)
  expect scanner.tick(60s) == []
  expect scanner.run(61, 61) == [(61, good_scan(1, 10))]
}

test "a box that's taken from the feeder leaves nothing behind" {
  var scanner = loaded_scanner()
  _ = scanner.run(1, 8)
  scanner.unload(1)
  expect scanner.run(9, 30) == [(13, good_scan(2, 5))]
}

test "a misfeed changes one scan's count, and a misread only its votes" {
  var scanner = loaded_scanner()
  fault = each(Fault.misfeed, Fault.misread)
  scanner.suffer(0s, fault)
  [(_, spoiled), (_, next)] = scanner.run(1, 20) else panic("both boxes are scanned")
  expect spoiled.sheets == if fault is :misfeed { 9 } else { 10 }
  expect spoiled.votes != good_scan(1, 10).votes and next == good_scan(2, 5)
}

test "a status tells of a jam, and forecasts each box at the present speed" {
  var scanner = loaded_scanner()
  scanner.suffer(0s, :speed(30))
  scanner.suffer(0s, :jam(1m))
  forecasts = Map.of_pairs([
    (1, Forecast { sheets: 10, time_left: 20s }),
    (2, Forecast { sheets: 5, time_left: 30s }),
  ])
  expect scanner.tick(0s)
    == [:status(Status { sequence: 1, is_jammed: true, speed: 30, forecasts })]
}
