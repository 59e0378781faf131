// Invented nights have larger counties than night.tests has, so they're audited too.
import ./audit
import ./parser
import ./scenario { Scenario }
import ./tally { Tally }

type Scanners = u32 where 1 <= it <= 10
type Batches = u32 where 1 <= it <= 14
type Minutes = Int where 0 <= it <= 30

fn invented(seed: Int, scanners: Positive, batches: Positive) -> Scenario {
  parser.parse(invent(seed, scanners, batches))
}

test "the rules hold partway through an invented night" (
  seed: Int,
  scanners: Scanners,
  batches: Batches,
  minutes: Minutes,
) {
  _ = audit.checked_night(invented(seed, scanners, batches), seed, 1m * minutes)
}

test "an invented night ends with every box counted or held twice" (
  seed: Int,
  scanners: Scanners,
  batches: Batches,
) {
  night = audit.checked_night(invented(seed, scanners, batches), seed, 12h)
  expect night.is_over()
  book = night.central.book
  expect Tally.of(book).outstanding.all(id => book.boxes[id].scans.held.size >= 2)
}
