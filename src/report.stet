// The report that's printed at the end of a night.
import unicode
import ./central { Central, Order }
import ./county { County, blank_name }
import ./ledger { BoxId }
import ./night { Night }
import ./scans { Choice, Scan, Votes, votes_for }
import ./tally { Discrepancy, Tally, discrepancies, emptied_unscanned }

pub fn summary(night: Night) -> Text {
  book = night.central.book
  count = Tally.of(book)
  counted = count.counted.sum(id => book.boxes[id].sheets())
  recorded = book.records.sum(record => record.sheets)
  found = reviews(night, count)
  signed_off = found.filter(line => book.signed_off.has(line.batch)).map(line => copy line.text)
  for_review = found.filter(line => not book.signed_off.has(line.batch)).map(line => copy line.text)
  state = if night.is_over() { "ended" } else { "was stopped" }

  "The night {state} at {clock(night.now)}, with {counted.with_commas()} of {sheets(recorded)} counted.\n"
    + section("Totals", totals(night.setup, count.votes))
    + section("Outstanding boxes", outstanding(night.central, count))
    + section("For review", for_review)
    + section_if_any("Not rechecked", not_rechecked(night.central))
    + section_if_any("Signed off", signed_off)
    + section_if_any("Amendments", amendments(night))
    + section_if_any("Refused orders", refused_orders(night))
    + section("The simulator's check", hand_check(night, count))
}

// Writes the time since the night began.
pub fn clock(time: Duration) -> Text {
  seconds = time.seconds()
  "{seconds / 3600}:{(seconds / 60 % 60).zero_pad(2)}:{(seconds % 60).zero_pad(2)}"
}

pub fn sheets(count: Int) -> Text { count.with_noun("sheet", "sheets") }

pub fn section(title: Str, lines: [Text]) -> Text {
  var text = "\n{title}\n"
  for line in lines { text.add("  {line}\n") }
  if lines.is_empty() { text.add("  None.\n") }
  text
}

fn section_if_any(title: Str, lines: [Text]) -> Text {
  if lines.is_empty() { "" } else { section(title, lines) }
}

pub fn aligned(rows: [List<Text>], alignments: [unicode.Align] = []) -> List<Text> {
  unicode.format_table(rows, alignments).lines().map(line => copy line)
}

data Line { choice: Choice, contest: Text, candidate: Text }

fn ballot_lines(setup: County) -> List<Line> {
  var lines = List<Line>()
  for at, contest in setup.contests {
    for candidate, name in contest.candidates {
      lines.push(Line {
        choice: Choice { contest: at, candidate },
        contest: contest.name,
        candidate: name,
      })
    }

    lines.push(Line {
      choice: Choice { contest: at, candidate: none },
      contest: contest.name,
      candidate: blank_name,
    })
  }

  lines
}

fn totals(setup: County, votes: Votes) -> List<Text> {
  var rows = List<List<Text>>()
  for line in ballot_lines(setup) {
    heading = if line.choice.candidate == 0 { line.contest[..] } else { "" }
    rows.push([heading, line.candidate, votes_for(votes, line.choice).with_commas()])
  }

  aligned(rows, [:left, :left, :right])
}

fn outstanding(center: Central, count: Tally) -> List<Text> {
  var rows = List<List<Text>>()
  for id in count.outstanding {
    box = center.book.boxes[id]
    rows.push([box.label.name, box.label.layout, sheets(box.sheets()), whereabouts(center, id)])
  }

  aligned(rows, [:left, :left, :right])
}

fn whereabouts(center: Central, id: BoxId) -> Text {
  match center.places[id] {
    :shelf if center.register.has_scanner_for(center.book.boxes[id].label.layout) =>
      "waiting for a scanner"
    :shelf => "no scanner is configured for its layout"
    :out(number) => {
      scanner = center.register.ticket(number).scanner
      trouble = if center.health(scanner) is :ready {
        ""
      } else {
        ", which is {center.health(scanner).name}"
      }

      "sent to {center.register.name_of(scanner)}{trouble}"
    }
    :returned => "held for review"
    :divided => panic("a divided box stands only if it's counted")
  }
}

data Review { batch: Size, text: Text }

// Returns the lines for review, signed off or not, by batch.
fn reviews(night: Night, count: Tally) -> List<Review> {
  book = night.central.book
  uncounted = count.outstanding.map(id => copy book.boxes[id].label).group_by(label => label.batch)
  var lines = discrepancies(book).map(found => {
    label = book.boxes[found.box].label
    has_uncounted =
      uncounted.get(label.batch) is some(parts) and parts.any(part => label.spans(part.first))
    Review { batch: label.batch, text: "Box {label.name}, {finding(night, found, has_uncounted)}" }
  })

  for id in emptied_unscanned(book) {
    label = book.boxes[id].label
    text = "Box {label.name}: emptied by an amendment, and never scanned."
    lines.push(Review { batch: label.batch, text })
  }

  // The sort is stable, so a batch's results stay ahead of its empty boxes.
  lines.sort_by(line => line.batch)
  lines
}

fn finding(night: Night, found: Discrepancy, has_uncounted: Bool) -> Text {
  expected = night.central.book.boxes[found.box].sheets()
  source = source_of(night.central, found.scan)
  match found.problem {
    :wrong_count => {
      surplus = found.scan.sheets - expected
      note = if has_uncounted or expected == 0 {
        ""
      } else if surplus > 0 {
        " Another scan counts in its place, which leaves {sheets(surplus)} unaccounted for."
      } else {
        " Its sheets count by another scan."
      }

      "{source}: held, with {sheets(found.scan.sheets)} in place of {expected.with_commas()}.{note}"
    }
    :different_votes(latest) => "{source}: replaced by a rescan that differs: {differences(night.setup, found.scan.votes, latest)}."
  }
}

fn source_of(center: Central, scan: Scan) -> Text {
  "ticket {scan.ticket} on {center.register.name_of(center.register.ticket(scan.ticket).scanner)}"
}

fn not_rechecked(center: Central) -> List<Text> {
  center.not_rechecked().map(id => {
    box = center.book.boxes[id]
    scan = box.scans.accepted else panic("a box counts only by an accepted scan")
    "Box {box.label.name} counts by {source_of(center, scan)}."
  })
}

fn amendments(night: Night) -> List<Text> {
  var lines = List<Text>()
  for entry in night.journal {
    :acted(:amend(batch, was, size)) = entry.happening else continue
    number = night.setup.intake[batch].number
    lines.push("{clock(entry.at)} batch {number}: {sheets(size)} in place of {was.with_commas()}")
  }

  lines
}

fn refused_orders(night: Night) -> List<Text> {
  var lines = List<Text>()
  for entry in night.journal {
    :acted(:refuse(order, refusal)) = entry.happening else continue
    lines.push("{clock(entry.at)} {describe_order(night.central, order)}: {refusal.message}")
  }

  lines
}

pub fn describe_order(center: Central, order: Order) -> Text {
  match order {
    :for_box(box, :rescan) => "rescan box {box}"
    :for_box(box, :move(scanner)) => "move box {box} to {center.register.name_of(scanner)}"
    :for_box(box, :divide) => "divide box {box}"
    :for_box(box, :amend(count)) => "amend box {box} to {sheets(count)}"
    :for_box(box, :sign) => "sign off batch {box}"
    :recheck(doubted, other) =>
      "recheck {center.register.name_of(doubted)} on {center.register.name_of(other)}"
  }
}

// The central node can't make this check, since it never sees the paper.
fn hand_check(night: Night, count: Tally) -> List<Text> {
  by_hand = night.count_by_hand(count.counted)
  if by_hand == count.votes {
    return ["A hand count of the counted boxes gives the same totals."]
  }

  ["A hand count of the counted boxes differs: {differences(night.setup, count.votes, by_hand)}."]
}

// Lists what has to be added to `before` to get `after`.
fn differences(setup: County, before: Votes, after: Votes) -> Text {
  var changes = List<Text>()
  for line in ballot_lines(setup) {
    change = votes_for(after, line.choice) - votes_for(before, line.choice)
    if change == 0 { continue }
    changes.push(
      "{line.contest} {line.candidate} {if change > 0 { "+" } else { "" }}{change.with_commas()}"
    )
  }

  changes.join(", ")
}
