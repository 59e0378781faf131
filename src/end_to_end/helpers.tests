// The tests in this folder run the real command on a county with one contest, and compare all that
// it prints. Each gives only the parts of the report that have something to say.
import server/scenarios { CommandResult, run_command }
import ../main { with_tool }

pub const two_scanners = "scanner s1 60 town\nscanner s2 60 town"

// A section that's left out here has to be missing from the report, or to say "None."
pub data Report {
  end: Text,         // as in "ended at 0:01:31, with 60 of 60"
  totals: [Int; 3],  // for ada, for bo and blank
  outstanding: List<Text> = [],
  for_review: List<Text> = [],
  not_rechecked: List<Text> = [],
  signed_off: List<Text> = [],
  amendments: List<Text> = [],
  refused: List<Text> = [],
  hand_count: Text = "gives the same totals",
  log: Text = "",             // The night is run with --log if this is given,
  ancestry: List<Text> = [],  // and with --ancestry if this is.
}

pub fn expect_report(lines: Str, report: Report, options: Str = "") {
  log = if report.log.is_empty() { "" } else { "--log" }
  ancestry = if report.ancestry.is_empty() { "" } else { "--ancestry" }
  expect_run(lines, "{options} {log} {ancestry}", CommandResult { stdout: printed(report) })
}

// The first of these lines is line 4 of the scenario.
pub fn expect_complaint(lines: Str, complaint: Str) {
  expect_run(lines, "", CommandResult { exit_code: 2, stderr: "ballots: {complaint}\n" })
}

fn expect_run(lines: Str, options: Str, expected: CommandResult) {
  input = "contest mayor ada bo\nlayout town mayor\ndelay 1s 1s\n{lines}\n"
  with_tool(() => {
    expect run_command("run - {options}", input: input) == expected
  })
}

// This shares nothing with report.stet, which it checks.
fn printed(report: Report) -> Text {
  width = "{report.totals.max() else 0}".size
  votes = report.totals.map(count => "{count}".pad_start(width))
  totals: List<Text> = [
    "mayor  ada      {votes[0]}",
    "       bo       {votes[1]}",
    "       (blank)  {votes[2]}",
  ]
  (if report.log.is_empty() { "" } else { "{report.log}\n\n" })
    + "The night {report.end} sheets counted.\n"
    + section("Totals", totals)
    + section("Outstanding boxes", or_none(report.outstanding))
    + section("For review", or_none(report.for_review))
    + section("Not rechecked", report.not_rechecked)
    + section("Signed off", report.signed_off)
    + section("Amendments", report.amendments)
    + section("Refused orders", report.refused)
    + section("The simulator's check", ["A hand count of the counted boxes {report.hand_count}."])
    + section("Ancestry", report.ancestry)
}

fn section(title: Str, lines: [Text]) -> Text {
  if lines.is_empty() { "" } else { "\n{title}\n  {lines.join("\n  ")}\n" }
}

fn or_none(lines: [Text]) -> List<Text> {
  if lines.is_empty() { ["None."] } else { copy lines }
}
