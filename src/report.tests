// The proofs stop at the tally. These tests check that the report prints all of it, and truly.
import ./audit { lines_under }
import ./invent { invent }
import ./night { simulate_night }
import ./parser

type Minutes = Int where 0 <= it <= 30

test "the report has every total, outstanding box and discrepancy" (seed: Int, minutes: Minutes) {
  // Every third batch is a sheet short, so that there's plenty to review.
  var scenario = parser.parse(invent(seed, 4, 14))
  for at in 0..14 by 3 { scenario.actual_sheets[at] -= 1 }
  night = simulate_night(scenario, seed, 1m * minutes)
  book = night.central.book
  count = Tally.of(book)
  report = summary(night)

  var expected = List<Text>()
  for contest, setup in scenario.setup.contests {
    for candidate, name in setup.candidates {
      heading = if candidate == 0 { "{setup.name} " } else { "" }
      votes = votes_for(count.votes, Choice { contest, candidate })
      expected.push("{heading}{name} {votes.with_commas()}")
    }

    blanks = votes_for(count.votes, Choice { contest, candidate: none })
    expected.push("(blank) {blanks.with_commas()}")
  }

  expect lines_under(report, "Totals") == expected

  outstanding = lines_under(report, "Outstanding boxes")
  expect outstanding.size == count.outstanding.size
  for at, id in count.outstanding {
    box = book.boxes[id]
    expect outstanding[at].starts_with("{box.label.name} {box.label.layout} {box.sheets()} sheet")
  }

  check_reviews(night)
}

fn check_reviews(night: Night) {
  book = night.central.book
  counted = Tally.of(book).counted.map(id => copy book.boxes[id].label)
  lines = lines_under(summary(night), "For review")
  for_review = lines.filter(line => not line.ends_with("never scanned."))
  expect for_review.size == discrepancies(book).size
  expect lines.size == for_review.size + emptied_unscanned(book).size
  for at, found in discrepancies(book) {
    label = book.boxes[found.box].label
    recorded = book.boxes[found.box].sheets()
    is_held = found.problem is :wrong_count
    var in_totals = 0
    for sheet in label.first..label.first + recorded {
      if counted.any(box => box.batch == label.batch and box.spans(sheet)) { in_totals += 1 }
    }

    expect for_review[at].starts_with("Box {label.name}, ticket {found.scan.ticket} on ")
    expect for_review[at].contains(": held, with {found.scan.sheets} sheet") == is_held

    // A reviewer is told not to worry only if the totals have every sheet that anyone knows of.
    expect for_review[at].ends_with("Its sheets count by another scan.")
      == (is_held and in_totals >= recorded > 0 and in_totals >= found.scan.sheets)
  }
}

type Actual = Int where 2 <= it <= 6
type Step = misfeed_ash | misfeed_birch | rescan | divide | divide_back_half
type Steps = List<Step> where it.size <= 8

fn event_for(step: Step) -> Str {
  match step {
    :misfeed_ash => "misfeed Ash"
    :misfeed_birch => "misfeed Birch"
    :rescan => "rescan 1"
    :divide => "divide 1"
    :divide_back_half => "divide 1.2"
  }
}

test "the review list is true when misfeeds meet a wrong intake record" (
  actual: Actual,
  steps: Steps,
) {
  var events = "batch 1 town 4 actual {actual}\n"
  for at, step in steps { events.add("at {at}m {event_for(step)}\n") }
  check_reviews(night_of(events))
}

type Recount = Int where 0 <= it <= 6
type Paperwork = step(Step) | amend(Recount)
type Papers = List<Paperwork> where it.size <= 8

test "a sign-off moves its batch's lines, unchanged and in order, and no others" (
  actual: Actual,
  papers: Papers,
) {
  var events = "batch 1 town 4 actual {actual}\nbatch 2 town 3 actual 2\n"
  for at, paper in papers {
    event = match paper {
      :step(step) => event_for(step)
      :amend(sheets) => "amend 1 {sheets}"
    }

    events.add("at {at}m {event}\n")
  }

  night = night_of(events)
  check_reviews(night)
  before = summary(night)
  after = report_of("{events}at 30m sign 1")
  lines = lines_under(before, "For review")
  own = lines.filter(line => line.starts_with("Box 1"))
  if own.is_empty() or lines_under(before, "Outstanding boxes").any(box => box.starts_with("1")) {
    expect lines_under(after, "For review") == lines and not after.contains("Signed off")
  } else {
    expect lines_under(after, "Signed off") == own
    expect lines_under(after, "For review") == lines[own.size..]
  }
}

fn night_of(events: Str, until: Duration = 1h) -> Night {
  county = "contest Levy Yes No\nlayout town Levy\nscanner Ash 60 town\nscanner Birch 60 town\n"
  simulate_night(parser.parse("{county}{events}"), 1, until)
}

fn report_of(events: Str, until: Duration = 1h) -> Text { summary(night_of(events, until)) }

test "a held scan is only said to count by another if all of its sheets do" {
  report = report_of("batch 1 town 20 actual 19\nat 5m misfeed Ash\nat 5m divide 1")
  expect lines_under(report, "Outstanding boxes") == ["1.2 town 10 sheets held for review"]
  expect lines_under(report, "For review") == [
    "Box 1, ticket 1 on Ash: held, with 19 sheets in place of 20.",
    "Box 1, ticket 2 on Birch: held, with 19 sheets in place of 20.",
    "Box 1.1, ticket 3 on Ash: held, with 9 sheets in place of 10. Its sheets count by another scan.",
    "Box 1.2, ticket 4 on Birch: held, with 9 sheets in place of 10.",
    "Box 1.2, ticket 6 on Ash: held, with 9 sheets in place of 10.",
  ]
}

test "a surplus stays unaccounted for when a misfed rescan happens to match the record" {
  report = report_of("batch 1 town 20 actual 21\nat 0s misfeed Birch")
  expect lines_under(report, "For review") == [
    "Box 1, ticket 1 on Ash: held, with 21 sheets in place of 20. Another scan counts in its place, which leaves 1 sheet unaccounted for.",
  ]
}

test "an empty box isn't outstanding, and its held results have no closing note" {
  report = report_of("batch 1 town 20\nat 0s divide 1\nat 5m amend 1.2 0")
  expect report.starts_with("The night ended at 0:05:00, with 10 of 10 sheets counted.\n")
  expect lines_under(report, "Outstanding boxes") == []
  expect lines_under(report, "For review")
    == ["Box 1.2, ticket 2 on Birch: held, with 10 sheets in place of 0."]
}

test "amendments are listed in the order that they were made" {
  report = report_of("batch 7 town 1200\nbatch 3 town 5\nat 2s amend 7 1\nat 1s amend 3 0", 2s)
  expect report.starts_with("The night was stopped at 0:00:02, with 0 of 1 sheet counted.\n")
  expect lines_under(report, "Amendments")
    == ["0:00:01 batch 3: 0 sheets in place of 5", "0:00:02 batch 7: 1 sheet in place of 1,200"]
}

test "sign-offs and amendments are listed between the lines for review and the refused orders" {
  report = report_of("batch 1 town 5\nat 5m amend 1 0\nat 6m sign 1\nat 7m sign 1")
  expect report.contains("""
    For review
      None.

    Signed off
      Box 1, ticket 1 on Ash: held, with 5 sheets in place of 0.

    Amendments
      0:05:00 batch 1: 0 sheets in place of 5

    Refused orders
      0:07:00 sign off batch 1: it has nothing to review
    """)
}

test "an amendment doesn't change the paper in a box" {
  report = report_of("batch 1 town 20\nat 0s divide 1\nat 1s amend 1 8")
  expect lines_under(report, "For review") == [
    "Box 1.1, ticket 1 on Ash: held, with 10 sheets in place of 8.",
    "Box 1.1, ticket 3 on Birch: held, with 10 sheets in place of 8.",
    "Box 1.2: emptied by an amendment, and never scanned.",
  ]
}

test "the line for a box that was never scanned goes if a result arrives, or it's refilled" {
  // Ash finishes the whole batch at 0:50, but isn't heard until 1:20.
  events = "batch 1 town 20\nat 45s stall Ash 35s\nat 1m divide 1\nat 1m1s amend 1 10\n"
  line = "Box 1.2: emptied by an amendment, and never scanned."
  expect lines_under(report_of(events, 79s), "For review") == [line]
  expect not report_of(events, 80s).contains(line)
  expect not report_of("{events}at 1m2s amend 1 11", 79s).contains(line)
}

test "an emptied batch is listed by its undivided parts, in the order of their sheets" {
  report = report_of("batch 1 town 20\nat 0s divide 1\nat 0s divide 1.1\nat 1s amend 1 0")
  expect lines_under(report, "For review") == ["1.1.1", "1.1.2", "1.2"].map(
    box => "Box {box}: emptied by an amendment, and never scanned."
  )
}

test "an outstanding box's scanner is only said to be in trouble if it is" {
  events = "batch 1 town 500\nat 0s cut Ash 1h\nat 0s cut Birch 1h"
  expect lines_under(report_of(events, 89s), "Outstanding boxes")
    == ["1 town 500 sheets sent to Ash"]
  expect lines_under(report_of(events, 90s), "Outstanding boxes")
    == ["1 town 500 sheets sent to Ash, which is silent"]
}

test "a difference names only the lines that changed" {
  setup = parser.parse("contest Levy Yes No").setup
  yes = Choice { contest: 0, candidate: 0 }
  no = Choice { contest: 0, candidate: 1 }
  blank = Choice { contest: 0, candidate: none }
  expect differences(setup, Map.of_pairs([(no, 4), (blank, 2)]), Map.of_pairs([(yes, 2), (no, 4)]))
    == "Levy Yes +2, Levy (blank) -2"
}

// Returns the name on each line of the totals, for a contest with these candidates.
fn names_in_totals(candidates: [Text]) -> List<Text> {
  night = simulate_night(parser.parse("contest Mayor {candidates.join(" ")}"), 1, 0s)
  lines_under(summary(night), "Totals")
    .map(line => copy line.trim_prefix("Mayor ").trim_suffix(" 0"))
}

test "no two lines of a contest's totals have the same name" {
  // The names come from the report, so they include any that it adds by itself.
  printed = names_in_totals(["Okafor", "Reyes"])
  candidates = [each(printed), each(printed), "Lindqvist"]
  names = names_in_totals(candidates) catch _ {
    expect Set.of(candidates) != Set.of(["Okafor", "Reyes", "Lindqvist"])
    return
  }

  expect Set.of(names).size == names.size
}
