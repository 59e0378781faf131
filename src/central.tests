// The tests of each part of the central node are beside that part, and share the helpers here.
import ./county { Positive }
import ./messages { Status }
import ./samples { ash, birch, cedar }
import ./station { call_for_rescue }

fn central_with(batches: [(Str, Positive)]) -> Central { Central.new(samples.county_with(batches)) }

// Puts actions in a few words each, as in "#1 12 to Ash".
fn describe(actions: [Action]) -> Text {
  names = samples.county_with([]).scanners.map(setup => copy setup.name)
  actions
    .map(action => match action {
      :deliver(ticket, _) => "#{ticket.number} {ticket.label.name} to {names[Int(ticket.scanner)]}"
      :fetch(ticket) => "fetch #{ticket.number}"
      :divide(_) => "divide"
      :notice(scanner, health) => "{names[Int(scanner)]} {health.name}"
      :refuse(_, refusal) => "{refusal.name}"
      :confirm(ticket, _, verdict) => "#{ticket.number} {verdict.name}"
      :amend(_, was, sheets) => "{was} to {sheets}"
      :rejudge(ticket, _, verdict) => "#{ticket.number} now {verdict.name}"
      :sign_off(_) => "signed off"
      :lapse(_) => "lapse"
    })
    .join(", ")
}

fn Central.plan(edit self, now: Duration = 0s) -> Text { describe(@tick(now)) }

fn Central.hear_result(edit self, ticket: Int, sheets: Int) -> Text {
  describe(@receive(0s, @register.ticket(ticket).scanner, :scanned(Scan {
    ticket,
    sheets,
    votes: Map(),
  })))
}

fn Central.hear_status(edit self, now: Duration, from: ScannerId, is_jammed: Bool = false) -> Text {
  status = Status { sequence: now.seconds(), is_jammed, speed: 60, forecasts: Map() }
  describe(@receive(now, from, :status(status)))
}

fn Central.hear_forecast(edit self, from: ScannerId, ticket: Int, time_left: Duration) {
  sheets = u32(@book.boxes[@register.ticket(ticket).box].sheets())
  forecasts = Map.of_pairs([(ticket, Forecast { sheets, time_left })])
  sequence = @stations[from].watch.latest.sequence + 1
  _ = @receive(0s, from, :status(Status { sequence, is_jammed: false, speed: 10, forecasts }))
}

fn Central.order(edit self, box: Str, task: Task) -> Text {
  describe(@take_order(:for_box(box, task)))
}

// Ash has reported on batch 1, which is out again at Birch.
fn rescan_at_birch(sheets: Positive) -> Central {
  var central = central_with([("town", sheets)])
  _ = central.plan()
  expect central.hear_result(1, Int(sheets) - 1) == "#1 held, #2 1 to Birch"
  central
}

test "each scanner gets two boxes, and another when it finishes one" {
  var central = central_with([("town", 10); 7])
  expect central.plan()
    == "#1 1 to Ash, #2 2 to Birch, #3 3 to Cedar, #4 4 to Ash, #5 5 to Birch, #6 6 to Cedar"
  expect central.plan() == ""
  expect central.hear_result(2, 10) == "#2 accepted"
  expect central.plan() == "#7 7 to Birch"
  expect central.hear_result(2, 10) == "#2 repeated"
}

test "a batch waits for a scanner that has its layout, even if others are idle" {
  var central = central_with([("overseas", 10), ("rural", 10), ("rural", 10), ("rural", 10)])
  expect central.plan() == "#1 2 to Ash, #2 3 to Ash"
  expect central.hear_result(1, 10) == "#1 accepted"
  expect central.plan() == "#3 4 to Ash"
  expect central.hear_result(2, 10) == "#2 accepted" and not central.is_finished()
  expect central.hear_result(3, 10) == "#3 accepted" and central.is_finished()
  expect central.places[BoxId(0)] == :shelf
}

test "a wrong count is rescanned once, on another scanner" {
  var central = central_with([("town", 10)])
  _ = central.plan()
  expect central.hear_result(1, 9) == "#1 held, #2 1 to Birch"
  expect central.hear_result(1, 9) == "#1 repeated"
  expect central.hear_result(2, 9) == "#2 held"
  expect central.is_finished()
}

test "if no other scanner has the layout, the same one rescans it" {
  var central = central_with([("rural", 10)])
  _ = central.plan()
  expect central.hear_result(1, 11) == "#1 held, #2 1 to Ash"
  expect central.hear_result(2, 10) == "#2 accepted"
}

test "a late wrong count doesn't order a rescan of a box that has moved on" {
  var central = central_with([("town", 10)])
  _ = central.plan()
  _ = central.hear_status(5s, ash, is_jammed: true)
  expect central.plan(5s) == "fetch #1, #2 1 to Birch"
  expect central.hear_result(1, 9) == "#1 held"
  expect central.places[BoxId(0)] == :out(2)
}

test "a late result for a divided box is filed under that box, however far off its count is" {
  var central = central_with([("town", 100)])
  _ = central.plan()
  _ = central.hear_status(5s, ash, is_jammed: true)
  expect central.plan(5s) == "fetch #1, divide, #2 1.1 to Birch, #3 1.2 to Cedar"
  sheets = each(0, 50, 121, 4_294_967_295)
  expect central.hear_result(1, sheets) == "#1 held"
  expect central.book.boxes.map(box => box.scans.held.map(scan => scan.sheets))
    == [[sheets], [], []]
}

type ScannerPosition = Int where 0 <= it <= 2
type BoxPosition = Int where 0 <= it <= 11  // It wraps around, if there are fewer boxes.

// Each chooses from a list of that many values, so that some can be likelier than others.
type OneOfThree = Int where 0 <= it <= 2
type OneOfFour = Int where 0 <= it <= 3

type News =
  | status(ScannerPosition, speed: OneOfFour, delay: OneOfFour)
  | jam(ScannerPosition)
  | result(BoxPosition, shortfall: OneOfThree)
  | rescan(BoxPosition)
  | move(BoxPosition, ScannerPosition)
  | divide(BoxPosition)
  | amend(BoxPosition, size: OneOfFour)
  | wait(length: OneOfFour)

type Story = List<News> where 30 <= it.size <= 60

fn Central.hear_news(edit self, now: Duration, news: News) {
  names = @book.boxes.map(box => copy box.label.name)
  match news {
    :status(at, speed, delay) => {
      station = @stations.items[at]
      var forecasts = Map<Int, Forecast>()
      for number in station.open_tickets {
        forecasts[number] = Forecast { sheets: 60, time_left: [1m, 3m, 10m, 2h][delay] }
      }

      sequence = station.watch.latest.sequence + 1
      status = Status { sequence, is_jammed: false, speed: u32([1, 10, 60, 60][speed]), forecasts }
      _ = @receive(now, ScannerId(at), :status(status))
    }
    :jam(at) => {
      latest = @stations.items[at].watch.latest
      status = Status { ..latest, sequence: latest.sequence + 1, is_jammed: true }
      _ = @receive(now, ScannerId(at), :status(status))
    }
    :result(which, shortfall) => if @places.items[which % names.size] is :out(number) {
      _ = @hear_result(number, @book.boxes[which % names.size].sheets() - [0, 0, 1][shortfall])
    }
    :rescan(which) => _ = @order(names[which % names.size], :rescan)
    :move(which, at) => _ = @order(names[which % names.size], :move(ScannerId(at)))
    :divide(which) => _ = @order(names[which % names.size], :divide)
    :amend(which, size) => _ = @order(names[which % 4], :amend(u32([0, 10, 60, 200][size])))
    :wait(_) => {}
  }
}

test "what the central node remembers to save time never changes what it does" (story: Story) {
  var central = central_with([("town", 200), ("rural", 60), ("town", 60), ("town", 10)]), now = 0s
  for news in story {
    central.hear_news(now, news)
    if news is :wait(length) { now += [0s, 1s, 15s, 90s][length] }
    if news is :rescan(_) | :move(_, _) { continue }

    for id in central.scanners() {
      out = central.register.issued.filter(
        ticket => ticket.scanner == id and central.places[ticket.box] == :out(ticket.number)
      )
      expect central.stations[id].sheets
        == out.sum(ticket => central.book.boxes[ticket.box].sheets())
    }

    var forgetful = Central { ..central, outlooks: [] }
    for edit station in forgetful.stations.items { call_for_rescue(edit station) }
    expect central.plan(now) == forgetful.plan(now)
  }
}

type BoxCount = Int where 0 <= it <= 3
type Loads = List<BoxCount> where it.size == 3
type ScannerOrNone = Int where 0 <= it <= 3  // There's no scanner at 3.

test "the best two scanners are those that a sort would put first" (
  loads: Loads,
  jammed: ScannerOrNone,
  avoided: ScannerOrNone,
) {
  var central = central_with([("town", 10); 9])
  for at, load in loads {
    for box in 0..load {
      _ = central.order("{3 * at + box + 1}", :move(ScannerId(at)))
    }
  }

  if jammed < 3 {
    _ = central.hear_status(1s, ScannerId(jammed), is_jammed: true)
  }

  avoid = central.scanners().get(avoided)
  sorted = central.scanners().sorted_by(id => (Int(id) == jammed, id == avoid, loads[Int(id)]))
  expect central.best_two(central.scanners(), avoid) == sorted[..2]
}
