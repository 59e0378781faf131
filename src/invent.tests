// Invented nights have every kind of trouble, so they also test the whole program's rules.
import ./labels { Label }
import ./night { Night, simulate_night }
import ./parser
import ./scenario { Scenario }
import ./tally { Tally, discrepancies }

type Scanners = u32 where 1 <= it <= 10
type Batches = u32 where 1 <= it <= 14
type Minutes = Int where 0 <= it <= 30

// A result that has reached the central node.
data Heard { ticket: Int, label: Label, is_good: Bool }

fn results_heard(night: Night) -> List<Heard> {
  var heard = List<Heard>()
  for entry in night.journal {
    :acted(:confirm(ticket, sheets, _)) = entry.happening else continue
    is_good = sheets == Int(ticket.label.last) - ticket.label.first + 1
    heard.push_unique(Heard { ticket: ticket.number, label: ticket.label, is_good })
  }

  heard
}

fn is_read_by(result: Heard, batch: Int, sheet: u32) -> Bool {
  result.label.batch == batch and result.label.first <= sheet <= result.label.last
}

// Checks the rules a sheet at a time, from the results that were heard and not from the ancestry.
fn check_rules(night: Night) {
  book = night.central.book
  heard = results_heard(night)
  good = heard.filter(result => result.is_good)
  tickets = Tally.of(book).counted.filter_map(id => book.boxes[id].scans.accepted?.ticket)
  counted = heard.filter(result => tickets.has(result.ticket))

  // A sheet counts once if any good scan has read it, and otherwise not at all.
  for at, batch in night.setup.intake {
    for sheet in 1..=batch.sheets {
      expect counted.count(result => is_read_by(result, at, sheet))
        == if good.any(result => is_read_by(result, at, sheet)) { 1 } else { 0 }
    }
  }

  // No scan counts once later ones have read all of its sheets.
  for result in counted {
    expect result.is_good
    expect any sheet in result.label.first..=result.label.last {
      not good.any(
        later => later.ticket > result.ticket and is_read_by(later, result.label.batch, sheet)
      )
    }
  }

  held = discrepancies(book)
    .filter(found => found.problem is :wrong_count)
    .map(found => found.scan.ticket)
  expect held.sorted()
    == heard.filter(result => not result.is_good).map(result => result.ticket).sorted()
}

fn invented(seed: Int, scanners: Positive, batches: Positive) -> Scenario {
  parser.parse(invent(seed, scanners, batches))
}

test "the rules hold partway through an invented night" (
  seed: Int,
  scanners: Scanners,
  batches: Batches,
  minutes: Minutes,
) {
  check_rules(simulate_night(invented(seed, scanners, batches), seed, 1m * minutes))
}

test "an invented night ends with every box counted or held twice" (
  seed: Int,
  scanners: Scanners,
  batches: Batches,
) {
  night = simulate_night(invented(seed, scanners, batches), seed, 12h)
  check_rules(night)
  expect night.is_over()
  book = night.central.book
  expect Tally.of(book).outstanding.all(id => book.boxes[id].scans.held.size >= 2)
}
