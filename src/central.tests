import ./county { Positive }
import ./samples

fn central_with(batches: [(Str, Positive)]) -> Central { Central.new(samples.county_with(batches)) }

// Puts actions in a few words each, as in "#1 12 to Ash".
fn describe(actions: [Action]) -> Text {
  names = samples.county_with([]).scanners.map(setup => copy setup.name)
  actions
    .map(action => match action {
      :deliver(ticket, _) => "#{ticket.number} {ticket.label.name} to {names[Int(ticket.scanner)]}"
      :confirm(ticket, _, verdict) => "#{ticket.number} {verdict.name}"
    })
    .join(", ")
}

fn Central.plan(edit self) -> Text { describe(@tick()) }

fn Central.hear_result(edit self, ticket: Int, sheets: Int) -> Text {
  describe(@receive(:scanned(Scan { ticket, sheets, votes: Map() })))
}

test "each scanner gets two boxes, and another when it finishes one" {
  var central = central_with([("town", 10); 7])
  expect central.plan()
    == "#1 1 to Ash, #2 2 to Birch, #3 3 to Cedar, #4 4 to Ash, #5 5 to Birch, #6 6 to Cedar"
  expect central.plan() == ""
  expect central.hear_result(2, 10) == "#2 accepted"
  expect central.plan() == "#7 7 to Birch"
  expect central.hear_result(2, 10) == "#2 repeated"
}

test "a batch waits for a scanner that has its layout, even if others are idle" {
  var central = central_with([("overseas", 10), ("rural", 10), ("rural", 10), ("rural", 10)])
  expect central.plan() == "#1 2 to Ash, #2 3 to Ash"
  expect central.hear_result(1, 10) == "#1 accepted"
  expect central.plan() == "#3 4 to Ash"
  expect central.hear_result(2, 10) == "#2 accepted" and not central.is_finished()
  expect central.hear_result(3, 10) == "#3 accepted" and central.is_finished()
  expect central.places[BoxId(0)] == :shelf
}

test "a wrong count is rescanned once, on another scanner" {
  var central = central_with([("town", 10)])
  _ = central.plan()
  expect central.hear_result(1, 9) == "#1 held, #2 1 to Birch"
  expect central.hear_result(1, 9) == "#1 repeated"
  expect central.hear_result(2, 9) == "#2 held"
  expect central.is_finished()
}

test "if no other scanner has the layout, the same one rescans it" {
  var central = central_with([("rural", 10)])
  _ = central.plan()
  expect central.hear_result(1, 11) == "#1 held, #2 1 to Ash"
  expect central.hear_result(2, 10) == "#2 accepted"
}
