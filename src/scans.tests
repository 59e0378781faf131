// A scan in which every sheet is for one candidate.
fn scan_for(candidate: Int, ticket: Int, sheets: Int) -> Scan {
  Scan { ticket, sheets, votes: Map.of_pairs([(Choice { contest: 0, candidate }, sheets)]) }
}

test "a rescan replaces the earlier scan whole" {
  var scans = Scans.new(10)
  expect scans.record(scan_for(0, 1, 10)) == :accepted
  expect scans.record(scan_for(1, 2, 10)) == :replaces
  expect scans.accepted == scan_for(1, 2, 10)
  expect scans.replaced == [scan_for(0, 1, 10)]
}

test "a delayed first scan doesn't undo its rescan" {
  var scans = Scans.new(10)
  expect scans.record(scan_for(1, 2, 10)) == :accepted
  expect scans.record(scan_for(0, 1, 10)) == :outdated
  expect scans.accepted == scan_for(1, 2, 10)
}

test "a rescan with too few or too many sheets is held, and the earlier scan stands" {
  var scans = Scans.new(10)
  rescan = scan_for(1, 2, each(0, 9, 11))
  _ = scans.record(scan_for(0, 1, 10))
  expect scans.record(rescan) == :held
  expect scans.record(rescan) == :repeated
  expect scans.held == [rescan] and scans.accepted == scan_for(0, 1, 10)
}

test "an amendment judges every result again, and names those that it judges differently" {
  var scans = Scans.new(10)
  for (ticket, sheets) in [(4, 11), (1, 10), (2, 11), (3, 9)] {
    _ = scans.record(scan_for(0, ticket, sheets))
  }

  expect scans.amend(10) == []
  expect scans.amend(11).map(changed => (changed.ticket, changed.verdict.name)).sorted()
    == [(1, "held"), (2, "outdated"), (4, "accepted")]
  expect scans.accepted == scan_for(0, 4, 11) and scans.replaced == [scan_for(0, 2, 11)]
  expect scans.held.map(scan => scan.ticket).sorted() == [1, 3]
  expect scans.record(scan_for(0, 1, 10)) == :repeated
}

type TicketNumber = Int where 1 <= it <= 6

test "the latest good scan stands, however results are ordered or repeated" (
  arrivals: List<TicketNumber>,
) {
  var scans = Scans.new(10)
  for ticket in arrivals {
    _ = scans.record(scan_for(ticket, ticket, if ticket % 3 == 0 { 9 } else { 10 }))
  }

  expect scans.accepted?.ticket == arrivals.filter(ticket => ticket % 3 != 0).max()
  expect scans.held.size == [3, 6].count(ticket => arrivals.has(ticket))
}
