fn one_batch(sheets: county.Positive) -> Ledger {
  Ledger.new([Batch { number: 12, layout: "town", sheets }])
}

fn Ledger.scan(edit self, id: BoxId, ticket: Int, missed: Int = 0) {
  _ = @record(id, Scan { ticket, sheets: @boxes[id].sheets() - missed, votes: Map() })
}

// Names the boxes that stand, with a question mark after each that's outstanding.
fn Ledger.summary(self) -> Text {
  @standing().map(id => @boxes[id].label.name + if @has_good_scan(id) { "" } else { "?" }).join(" ")
}

const whole = BoxId(0)

test "the parts of an unscanned batch count as they come in" {
  var ledger = one_batch(10)
  expect ledger.summary() == "12?"
  (front, back) = ledger.divide(whole)
  expect ledger.summary() == "12.1? 12.2?"
  ledger.scan(back, 3)
  expect ledger.summary() == "12.1? 12.2"
  ledger.scan(front, 2)
  expect ledger.summary() == "12.1 12.2"
}

test "a late scan of the whole batch counts alone, until the parts cover it" {
  var ledger = one_batch(10)
  (front, back) = ledger.divide(whole)
  (third, fourth) = ledger.divide(back)
  ledger.scan(front, 2)
  ledger.scan(whole, 1)
  expect ledger.summary() == "12"
  ledger.scan(third, 4)
  ledger.scan(fourth, 5, missed: 1)
  expect ledger.summary() == "12"
  ledger.scan(fourth, 6)
  expect ledger.summary() == "12.1 12.2.1 12.2.2"
}

test "a scan of the whole batch that comes after its parts changes nothing" {
  var ledger = one_batch(2)
  (front, back) = ledger.divide(whole)
  ledger.scan(front, 2)
  ledger.scan(back, 3)
  ledger.scan(whole, 1)
  expect ledger.summary() == "12.1 12.2"
}

test "an empty intake has nothing outstanding" { expect Ledger.new([]).summary() == "" }

fn Ledger.sizes(self) -> List<Size> { @boxes.map(box => box.sheets()) }

test "an amendment moves only the end of its batch" {
  var ledger =
    Ledger.new([12, 13].map(number => Batch { number: u32(number), layout: "town", sheets: 10 }))
  (front, _) = ledger.divide(whole)
  _ = ledger.amend(0, 13)
  expect ledger.sizes() == [13, 10, 5, 8]
  _ = ledger.amend(0, 4)
  expect ledger.sizes() == [4, 10, 4, 0] and ledger.summary() == "12.1? 13?"

  // It's halved by its amended size, and its back half still ends where it did.
  _ = ledger.divide(front)
  _ = ledger.amend(0, 10)
  expect ledger.sizes() == [10, 10, 5, 5, 2, 3]
  _ = ledger.amend(0, 0)
  expect ledger.sizes() == [0, 10, 0, 0, 0, 0] and ledger.summary() == "13?"
}

test "an empty part needs no scan to cover it, until it's refilled" {
  var ledger = one_batch(10)
  (front, _) = ledger.divide(whole)
  ledger.scan(whole, 1, missed: 5)
  _ = ledger.amend(0, 5)
  expect ledger.summary() == "12"
  ledger.scan(front, 2)
  expect ledger.summary() == "12.1"
  _ = ledger.amend(0, 6)
  expect ledger.summary() == "12.1 12.2?"
}

type Sheets = Int where 0 <= it <= 6
type Results = List<(u8, Sheets)> where it.size <= 12

test "it doesn't matter whether a result comes before an amendment or after" (
  results: Results,
  sizes: [Sheets; 2],
) {
  var late = one_batch(4)
  (_, back) = late.divide(whole)
  _ = late.divide(back)
  var early = copy late
  _ = early.amend(0, sizes[1])
  for ticket, (pick, sheets) in results {
    if ticket == results.size / 2 { _ = late.amend(0, sizes[0]) }
    scan = Scan { ticket, sheets, votes: Map() }
    _ = early.record(BoxId(Int(pick) % 5), scan)
    _ = late.record(BoxId(Int(pick) % 5), scan)
  }

  _ = late.amend(0, sizes[1])
  expect late.summary() == early.summary()
  for at, box in late.boxes {
    other = early.boxes[at].scans
    expect box.scans.accepted == other.accepted
    expect box.scans.held.sorted_by(scan => scan.ticket) == other.held
    expect box.scans.replaced.sorted_by(scan => scan.ticket) == other.replaced
  }
}

type Step = divide(u8) | scan(u8) | misfeed(u8)

test "a counted sheet stays counted, and the order of results doesn't matter" (steps: List<Step>) {
  var ledger = one_batch(9), unscanned = one_batch(9), counted = Set<Int>()
  var results = List<(BoxId, Int, Int)>()
  for ticket, step in steps {
    match step {
      :divide(pick) => {
        id = BoxId(Int(pick) % ledger.boxes.size)
        if ledger.boxes[id].parts is none and ledger.boxes[id].sheets() >= 2 {
          expect ledger.divide(id) == unscanned.divide(id)
        }
      }
      :scan(pick) | :misfeed(pick) => {
        id = BoxId(Int(pick) % ledger.boxes.size)
        missed = if step is :misfeed(_) { 1 } else { 0 }
        ledger.scan(id, ticket, missed)
        results.push((id, ticket, missed))
      }
    }

    var now_counted = Set<Int>()
    for id in ledger.standing().filter(id => ledger.has_good_scan(id)) {
      box = ledger.boxes[id]
      for at in 0..box.sheets() { expect now_counted.add(box.label.first + at) }
    }

    expect now_counted.has_all(counted)
    counted = now_counted
  }

  for (id, ticket, missed) in results.reversed() { unscanned.scan(id, ticket, missed) }
  expect unscanned.summary() == ledger.summary()
}

test "a count is held however far off it is, and only under its own box" {
  var ledger = one_batch(100)
  (front, back) = ledger.divide(whole)
  scan = Scan { ticket: 2, sheets: each(0, 49, 51, 71, 100, 4_294_967_295), votes: Map() }
  expect ledger.record(back, scan) == :held
  expect [whole, front, back].map(id => copy ledger.boxes[id].scans.held) == [[], [], [scan]]
  expect ledger.summary() == "12.1? 12.2?"
}
