import ./audit
import ./county { Positive }
import ./network { Conditions }
import ./samples { ash, birch, cedar }
import ./tally { Tally, discrepancies }

fn scenario_with(batches: [(Str, Positive)], script: [(Duration, Event)]) -> Scenario {
  Scenario {
    setup: samples.county_with(batches),
    actual_sheets: batches.map(((_, sheets)) => u32(sheets)),
    script: script.map(((at, event)) => Scripted { at, event }),
  }
}

fn Night.counted(self) -> Text {
  book = @central.book
  Tally.of(book).counted.map(id => copy book.boxes[id].label.name).join(" ")
}

// The right totals, which are worked out from whole batches, with no regard to what the nodes did.
fn Night.true_votes(self) -> Votes {
  @count_by_hand(List.filled_by(@setup.intake.size, at => BoxId(at)))
}

fn Night.is_exact(self) -> Bool {
  @is_over() and Tally.of(@central.book).votes == @true_votes()
}

test "a quiet night counts every batch whole" {
  night = simulate_night(scenario_with([("town", 120), ("rural", 30), ("town", 1)], []), 1, 1h)
  expect night.counted() == "1 2 3" and night.is_exact()
}

test "a delayed result counts until the halves of its batch replace it" {
  // Ash finishes at 2:30, but its link is stalled until 3:00, and at 2:45 it's given up for silent.
  scenario = scenario_with([("town", 120)], [(80s, :link_fault(ash, :stall(100s)))])
  expect simulate_night(scenario, 1, 179s).counted() == ""
  expect simulate_night(scenario, 1, 180s).counted() == "1"
  night = simulate_night(scenario, 1, 1h)
  expect night.counted() == "1.1 1.2" and night.is_exact()
}

test "a batch that's short of sheets is never counted" {
  scenario = Scenario { ..scenario_with([("town", 20), ("town", 20)], []), actual_sheets: [19, 20] }
  night = simulate_night(scenario, 1, 1h)
  expect night.is_over() and night.counted() == "2"
  expect discrepancies(night.central.book).map(found => found.scan.sheets) == [19, 19]
}

test "a batch with a large surplus is held, and isn't passed from scanner to scanner" {
  (recorded, actual) = each((1, 116), (40, 200))
  scenario = Scenario {
    ..scenario_with([("town", u32(recorded))], []),
    actual_sheets: [u32(actual)],
  }

  night = simulate_night(scenario, 1, 1h)
  expect night.is_over() and night.central.register.issued.size == 2
  expect discrepancies(night.central.book).map(found => found.scan.sheets) == [actual, actual]
}

test "a box that's called back on its way never reaches that scanner" {
  scenario = scenario_with([("town", 10)], [(10s, :order(:for_box("1", :move(cedar))))])
  night = simulate_night(scenario, 1, 1h)
  scans = night.central.book.boxes[BoxId(0)].scans
  expect night.is_exact() and scans.accepted?.ticket == 2 and scans.replaced == []
}

test "events happen at their times, in whatever order they're written" {
  jam: Event = :scanner_fault(ash, :jam(1s))
  night = simulate_night(scenario_with([], [(50s, jam), (5s, jam), (20s, jam)]), 1, 1h)
  expect night.journal.filter(entry => entry.happening is :scripted(_)).map(entry => entry.at)
    == [5s, 20s, 50s]
}

test "nothing is counted over a network that loses everything" {
  scenario = Scenario { ..scenario_with([("town", 20)], []), conditions: Conditions { loss: 100 } }
  night = simulate_night(scenario, 1, 10m)
  expect not night.is_over() and night.now == 10m and night.counted() == ""
}

test "the count ends even if delays are far longer than the central node's patience" (seed: Int) {
  conditions = Conditions { min_delay: 0s, max_delay: 10m, loss: 70 }
  scenario = Scenario { ..scenario_with([("town", 400), ("town", 90)], []), conditions }
  expect simulate_night(scenario, seed, 6h).is_exact()
}

type Which = Int where 0 <= it <= 2
type Seconds = Int where 0 <= it <= 600
type Trouble = jam | outage | cut | stall | slow | rescan | move | divide | recheck
type Troubles = List<(Seconds, Which, Trouble, Seconds)> where it.size <= 12
type Rate = u32 where it <= 60

fn event_for(scanner: ScannerId, trouble: Trouble, amount: Seconds) -> Event {
  box = ["1", "2", "3", "5", "1.1", "1.2", "2.2", "1.2.1"][amount % 8]
  match trouble {
    :jam => :scanner_fault(scanner, :jam(1s * amount))
    :outage => :scanner_fault(scanner, :outage(1s * amount))
    :cut => :link_fault(scanner, :cut(1s * amount))
    :stall => :link_fault(scanner, :stall(1s * amount))
    :slow => :scanner_fault(scanner, :speed(u32(10 + amount / 10)))
    :rescan => :order(:for_box(box, :rescan))
    :move => :order(:for_box(box, :move(scanner)))
    :divide => :order(:for_box(box, :divide))
    :recheck => :order(:recheck(scanner, ScannerId((Int(scanner) + 1 + amount % 2) % 3)))
  }
}

test "whatever stops and whatever is lost, every sheet is counted once" (
  seed: Int,
  troubles: Troubles,
  loss: Rate,
  repeats: Rate,
  max_delay: Seconds,
) {
  script = troubles.map(
    ((at, which, trouble, amount)) => (
      1s * at,
      event_for([ash, birch, cedar][which], trouble, amount),
    )
  )
  scenario = Scenario {
    ..scenario_with(
      [("town", 230), ("rural", 110), ("town", 101), ("town", 40), ("town", 1)],
      script,
    ),
    conditions: Conditions { min_delay: 0s, max_delay: 1s * max_delay, loss, repeats },
  }

  night = audit.checked_night(scenario, seed, 12h)
  expect night.is_exact() and discrepancies(night.central.book) == []
  for entry in night.journal {
    if entry.happening is :acted(:deliver(ticket, _)) {
      expect ticket.label.batch != 1 or ticket.scanner == ash
    }
  }
}

// The nights above have only true counts. These add wrong intake records, misfeeds and misreads.
type Mishap = trouble(Trouble) | misfeed | misread
type Mishaps = List<(Seconds, Which, Mishap, Seconds)> where 8 <= it.size <= 24
type Sheets = u32 where it <= 500
type Truth = as_recorded | one_short | one_over | really(Sheets)

fn mishap_at(scanner: ScannerId, mishap: Mishap, amount: Seconds) -> Event {
  match mishap {
    :trouble(trouble) => event_for(scanner, trouble, amount)
    :misfeed => :scanner_fault(scanner, :misfeed)
    :misread => :scanner_fault(scanner, :misread)
  }
}

fn misrecord(edit scenario: Scenario, truths: [Truth; 5]) {
  for at, edit actual in scenario.actual_sheets {
    match truths[at] {
      :as_recorded => {}
      :one_short => actual -= 1
      :one_over => actual += 1
      :really(sheets) => actual = sheets
    }
  }
}

fn miscounted_night(truths: [Truth; 5], mishaps: Mishaps, conditions: Conditions) -> Scenario {
  script = mishaps.map(
    ((at, which, mishap, amount)) => (
      1s * at,
      mishap_at([ash, birch, cedar][which], mishap, amount),
    )
  )
  var scenario = scenario_with(
    [("town", 130), ("rural", 40), ("town", 101), ("overseas", 9), ("town", 1)],
    script,
  )
  scenario.conditions = conditions
  misrecord(edit scenario, truths)
  scenario
}

test "the rules hold when staff orders meet wrong counts and misreads" (
  seed: Int,
  truths: [Truth; 5],
  mishaps: Mishaps,
  loss: Rate,
  repeats: Rate,
  max_delay: Seconds,
  partway: Seconds,
) {
  conditions = Conditions { min_delay: 0s, max_delay: 1s * max_delay, loss, repeats }
  scenario = miscounted_night(truths, mishaps, conditions)
  _ = audit.checked_night(scenario, seed, 1s * partway)
  night = audit.checked_night(scenario, seed, 12h)
  expect night.is_over()
}

type Target = Int where 0 <= it <= 1
type Half = Int where 0 <= it <= 6
type Amount = as_found | nudged(Which) | halved | emptied | grown
type Chore = mishap(Mishap) | divide | amend(Amount) | amend_part(Half, Amount) | sign | recheck
type Chores = List<(Seconds, Target, Which, Chore)> where 12 <= it.size <= 30

// Chooses sizes that are likely to match a scan, or to end a batch at one of its divisions.
fn size_near(found: u32, size: Amount) -> u32 {
  match size {
    :as_found => found
    :nudged(by) => u32(max(Int(found) + by - 1, 0))
    :halved => (found + 1) / 2
    :emptied => 0
    :grown => found + 100
  }
}

test "the rules hold when amendments, sign-offs and rechecks meet every other trouble" (
  seed: Int,
  truths: [Truth; 5],
  chores: Chores,
  loss: Rate,
  repeats: Rate,
  max_delay: Rate,
  partway: Seconds,
) {
  var scenario = scenario_with([("town", 104), ("town", 8), ("rural", 5)], [])
  scenario.conditions = Conditions { min_delay: 0s, max_delay: 1s * max_delay, loss, repeats }
  misrecord(edit scenario, truths)
  var now = 0s
  for (wait, batch, which, chore) in chores {
    now += 1s * (wait % 150)
    whole = "{batch + 1}"
    actual = scenario.actual_sheets[batch]
    event: Event = match chore {
      :mishap(mishap) => mishap_at([ash, birch, cedar][which], mishap, wait)
      :divide => :order(:for_box(whole + ["", ".1", ".2"][which], :divide))
      :amend(size) => :order(:for_box(whole, :amend(size_near(actual, size))))
      :amend_part(half, size) => :order(
        :for_box(
          whole + [".1", ".2", ".2", ".1.2", ".2.1", ".2.2", ".2.2"][half],
          :amend(size_near(actual / 2, size)),
        )
      )
      :sign => :order(:for_box(whole, :sign))
      :recheck => event_for([ash, birch, cedar][which], :recheck, wait)
    }

    scenario.script.push(Scripted { at: now, event })
  }

  _ = audit.checked_night(scenario, seed, 1s * partway)
  night = audit.checked_night(scenario, seed, 12h)
  expect night.is_over()

  // Sign-offs change nothing but the lists for review.
  scenario.script.retain(scripted => scripted.event is not :order(:for_box(_, :sign)))
  unsigned = simulate_night(scenario, seed, 12h)
  expect Tally.of(unsigned.central.book) == Tally.of(night.central.book)
}
