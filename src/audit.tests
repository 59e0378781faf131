// Checks a night against the rules in README.md and NOTES.md, by its scenario, its journal and its
// paper.
import ./central { Task }
import ./county { ScannerId }
import ./labels { Label }
import ./night { Happening, Night, simulate_night }
import ./paper { Paper }
import ./replay
import ./report { summary }
import ./scenario { Scenario }
import ./tally { Tally, discrepancies }
import ./tickets { Ticket }

pub fn checked_night(scenario: Scenario, seed: Int, until: Duration) -> Night {
  night = simulate_night(scenario, seed, until)
  sizes = replay.checked_sizes(night)
  check_tally(night, sizes)
  check_doubts(night, sizes)
  check_empty_boxes(night, sizes)
  check_trips(night, scenario)
  check_second_opinions(night, scenario)
  check_orders_stand(night, scenario)
  check_scans(night, scenario, Paper { seed, actual_sheets: scenario.actual_sheets })
  if night.is_over() { check_outstanding(night, scenario, sizes) }
  night
}

// A result that has reached the central node, judged by the batches' final sizes.
data Heard { ticket: Int, scanner: ScannerId, label: Label, last: Int, is_good: Bool }

fn results_heard(night: Night, sizes: [Int]) -> List<Heard> {
  var heard = List<Heard>()
  for entry in night.journal {
    :acted(:confirm(ticket, sheets, _)) = entry.happening else continue
    size = sizes[ticket.label.batch]
    last = min(ticket.label.cut else size, size)
    is_good = sheets == max(last - ticket.label.first + 1, 0)
    heard.push_unique(Heard {
      ticket: ticket.number,
      scanner: ticket.scanner,
      label: ticket.label,
      last,
      is_good,
    })
  }

  heard
}

fn includes_sheet(result: Heard, batch: Int, sheet: Int) -> Bool {
  result.label.batch == batch and result.label.first <= sheet <= result.last
}

// Checks the tally a sheet at a time, from the results that were heard and not from the ancestry.
fn check_tally(night: Night, sizes: [Int]) {
  book = night.central.book
  heard = results_heard(night, sizes)
  good = heard.filter(result => result.is_good)
  tickets = Tally.of(book).counted.filter_map(id => book.boxes[id].scans.accepted?.ticket)
  counted = heard.filter(result => tickets.has(result.ticket))

  // A sheet counts once if it's in any good scan, and otherwise not at all.
  for at, size in sizes {
    for sheet in 1..=size {
      expect counted.count(result => includes_sheet(result, at, sheet))
        == if good.any(result => includes_sheet(result, at, sheet)) { 1 } else { 0 }
    }
  }

  // No scan counts once later ones include all of its sheets.
  for result in counted {
    expect result.is_good
    expect any sheet in result.label.first..=result.last {
      not good.any(
        later => later.ticket > result.ticket and includes_sheet(later, result.label.batch, sheet)
      )
    }
  }

  held = discrepancies(book)
    .filter(found => found.problem is :wrong_count)
    .map(found => found.scan.ticket)
  expect held.sorted()
    == heard.filter(result => not result.is_good).map(result => result.ticket).sorted()
}

// Returns the lines of one of a report's sections, with single spaces between their words.
pub fn lines_under(report: Str, title: Str) -> List<Text> {
  rest = report.cut_text("\n{title}\n").1 else panic("the report has no section {title}")
  lines = rest.cut_text("\n\n").0.lines().map(line => line.words().list().join(" "))
  lines.filter(line => line != "None.")
}

fn doubted_scanners(night: Night) -> Set<ScannerId> {
  var doubted = Set<ScannerId>()
  for at, entry in night.journal {
    :scripted(:order(:recheck(scanner, _))) = entry.happening else continue
    if night.journal[at + 1].happening is not :acted(:refuse(_, _)) { doubted.add(scanner) }
  }

  doubted
}

// No sheet counts on a doubted scanner's word alone, unless the printed report says so.
fn check_doubts(night: Night, sizes: [Int]) {
  book = night.central.book
  doubted = doubted_scanners(night)
  good = results_heard(night, sizes).filter(result => result.is_good)
  tickets = Tally.of(book).counted.filter_map(id => book.boxes[id].scans.accepted?.ticket)
  report = summary(night)
  var expected = List<Text>()
  for result in good.sorted_by(result => (result.label.batch, result.label.first)) {
    if not tickets.has(result.ticket) or not doubted.has(result.scanner) { continue }
    name = night.setup.scanners[Int(result.scanner)].name
    line = "Box {result.label.name} counts by ticket {result.ticket} on {name}."
    others = good.filter(other => other.scanner != result.scanner)
    expect report.contains(line) or every sheet in result.label.first..=result.last {
      others.any(other => includes_sheet(other, result.label.batch, sheet))
    }

    if not others.any(other => is_within(result.label, other.label.name)) { expected.push(line) }
  }

  expect report.contains("Not rechecked") == not expected.is_empty()
  if not expected.is_empty() { expect lines_under(report, "Not rechecked") == expected }
}

// No paper leaves the count unseen, unless the printed report lists it for review or as signed off.
fn check_empty_boxes(night: Night, sizes: [Int]) {
  labels = night.central.book.boxes.map(box => copy box.label)
  heard = results_heard(night, sizes)
  unscanned = labels
    .filter(label => label.first > sizes[label.batch])
    .filter(label => not labels.any(part => part.name == "{label.name}.1"))
    .filter(label => not heard.any(result => is_within(label, result.label.name)))
    .sorted_by(label => (label.batch, label.first))

  report = summary(night)
  for (title, is_signed_off) in [("For review", false), ("Signed off", true)] {
    lines = if report.contains(title) { lines_under(report, title) } else { [] }

    // Each batch's lines about results come first.
    var expected = List<Text>()
    for at, batch in night.setup.intake {
      if night.central.book.signed_off.has(at) != is_signed_off { continue }
      expected.append(
        lines.filter(
          line => line.starts_with("Box {batch.number}, ")
            or (line.starts_with("Box {batch.number}.") and line.contains(", ticket "))
        )
      )
      for label in unscanned.filter(label => label.batch == at) {
        expected.push("Box {label.name}: emptied by an amendment, and never scanned.")
      }
    }

    expect lines == expected
  }
}

fn has_layout(scenario: Scenario, scanner: ScannerId, label: Label) -> Bool {
  scenario.setup.scanners[Int(scanner)].layouts.has(scenario.setup.intake[label.batch].layout)
}

fn ends_before(one: Label, other: Label) -> Bool { one.cut is some(last) and last < other.first }

// A sheet only goes to a scanner that can read it, and is never at two at once.
fn check_trips(night: Night, scenario: Scenario) {
  var away = List<Ticket>()
  for entry in night.journal {
    match entry.happening {
      :acted(:deliver(ticket, _)) => {
        label = ticket.label
        expect has_layout(scenario, ticket.scanner, label)
        expect away.all(
          other => other.label.batch != label.batch
            or ends_before(other.label, label)
            or ends_before(label, other.label)
        )
        away.push(ticket)
      }
      :acted(:fetch(ticket)) | :acted(:confirm(ticket, _, _)) =>
        away.retain(other => other.number != ticket.number)
      else => {}
    }
  }

  if night.is_over() { expect away.is_empty() }
}

// Goes by names, so box 12.1.2 is within itself, 12.1 and 12.
fn is_within(label: Label, box: Str) -> Bool { "{label.name}.".starts_with("{box}.") }

fn is_fresh(scanner: ScannerId, label: Label, heard: [Ticket]) -> Bool {
  not heard.any(ticket => ticket.scanner == scanner and is_within(label, ticket.label.name))
}

// What the journal has said so far: the latest order's task, and which scanners are ready.
data Situation { task: Task? = none, ready: Set<ScannerId> }

fn Situation.new(scenario: Scenario) -> Situation {
  Situation { ready: Set.of(List.filled_by(scenario.setup.scanners.size, at => ScannerId(at))) }
}

fn Situation.follow(edit self, happening: Happening) {
  match happening {
    :scripted(:order(:for_box(_, task))) => @task = task
    :scripted(:order(:recheck(_, other))) => @task = :move(other)
    :acted(:notice(scanner, :ready)) => @ready.add(scanner)
    :acted(:notice(scanner, :jammed | :silent)) => @ready.swap_remove(scanner)
    else => {}
  }
}

// A box goes to a scanner that has reported on it only if staff or the shelf send it there, or if
// it needs a scanner and no fresh one is ready.
fn check_second_opinions(night: Night, scenario: Scenario) {
  var heard = List<Ticket>(), situation = Situation.new(scenario)
  for entry in night.journal {
    situation.follow(entry.happening)
    match entry.happening {
      :acted(:confirm(ticket, _, _)) => heard.push_unique(ticket)
      :acted(:deliver(ticket, reason)) => {
        fresh = situation.ready.filter(
          id => has_layout(scenario, id, ticket.label) and is_fresh(id, ticket.label, heard)
        )
        match reason {
          :next_on_shelf => {}
          :ordered(_) if situation.task != :rescan => {}
          :taken_from_behind(_) => expect fresh.has(ticket.scanner)
          :ordered(_) | :wrong_count | :amended | :taken_from_trouble(_, _) =>
            expect fresh.has(ticket.scanner) or fresh.is_empty()
        }
      }
      else => {}
    }
  }
}

// A box that staff moved, or had rescanned or rechecked, is taken back only from a scanner in
// trouble, or by another order for it.
fn check_orders_stand(night: Night, scenario: Scenario) {
  var placed_by_staff = List<Ticket>(), situation = Situation.new(scenario)
  for at, entry in night.journal {
    situation.follow(entry.happening)
    match entry.happening {
      :acted(:deliver(ticket, :ordered(_))) if situation.task != :divide =>
        placed_by_staff.push(ticket)
      :acted(:fetch(ticket)) if placed_by_staff.has(ticket) => {
        is_ordered = scenario.script.any(
          scripted => scripted.at == entry.at
            and scripted.event is :order(:for_box(box, asked))
            and asked is not :sign
            and is_within(ticket.label, box)
        )

        // The model in replay.tests checks which boxes a recheck sends on.
        is_rechecked = scenario.script.any(
          scripted => scripted.at == entry.at and scripted.event is :order(:recheck(_, _))
        )
          and night.journal[at + 1].happening is :acted(:deliver(next, :ordered(:move(_))))
          and next.box == ticket.box
        expect is_ordered or is_rechecked or not situation.ready.has(ticket.scanner)
      }
      else => {}
    }
  }
}

// Every scan in the ledger equals a hand count of its box, but for one for each misfeed or misread.
fn check_scans(night: Night, scenario: Scenario, paper: Paper) {
  var spoiled = List<ScannerId>()
  for box in night.central.book.boxes {
    stack = paper.stack_in(scenario.setup, box.label)
    by_hand = stack.count_by_hand()
    var kept = box.scans.held + box.scans.replaced
    if box.scans.accepted is some(scan) { kept.push(scan) }
    for scan in kept {
      if scan.sheets != stack.size or scan.votes != by_hand {
        spoiled.push(night.central.register.ticket(scan.ticket).scanner)
      }
    }
  }

  for scanner: ScannerId, _ in scenario.setup.scanners {
    faults = scenario.script.count(
      scripted => scripted.event == :scanner_fault(scanner, :misfeed)
        or scripted.event == :scanner_fault(scanner, :misread)
    )
    expect spoiled.count(culprit => culprit == scanner) <= faults
  }
}

// A night only ends without a box if no scanner can read it, or its count was wrong twice.
fn check_outstanding(night: Night, scenario: Scenario, sizes: [Int]) {
  book = night.central.book
  wrong = results_heard(night, sizes).filter(result => not result.is_good)
  for id in Tally.of(book).outstanding {
    label = book.boxes[id].label
    expect wrong.count(result => result.label == label) >= 2
      or not scenario.setup.scanners.any(scanner => scanner.layouts.has(label.layout))
  }
}
