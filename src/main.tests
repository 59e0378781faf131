// These tests run the real main on a simulated machine.
import server/scenarios { CommandResult, run_command }

const stormy_night: [u8] = embed "../scenarios/stormy-night.txt"
const stormy_report: [u8] = embed "../test/stormy-night.report"
const staff_orders: [u8] = embed "../scenarios/staff-orders.txt"
const staff_report: [u8] = embed "../test/staff-orders.report"

const one_batch = """
  contest Levy Yes No
  layout town Levy
  scanner Ash 60 town
  batch 1 town 200

  """

pub fn with_tool(scene: fn()) {
  scenarios.run(main, autostart: false, files: [("stormy", stormy_night.utf8_lossy())], scene)
}

test "the stormy night's report" with scenarios {
  with_tool(() => {
    expect run_command("run stormy") == CommandResult { stdout: stormy_report.utf8_lossy() }
    expect run_command("run stormy --seed 2").stdout != stormy_report.utf8_lossy()
  })
}

test "the log, report and ancestry of a night with staff orders" with scenarios {
  with_tool(() => {
    expect run_command("run - --log --ancestry", input: staff_orders)
      == CommandResult { stdout: staff_report.utf8_lossy() }
  })
}

test "a night that's stopped early says where each outstanding box is" with scenarios {
  with_tool(() => {
    input = "{one_batch}batch 2 town 5\nbatch 3 town 1\nat 1m jam Ash 1h"
    output = run_command("run - --until 2m", input: input).stdout
    expect output.starts_with("The night was stopped at 0:02:00, with 0 of 206 sheets counted.\n")
    expect output.contains("""
      Outstanding boxes
        1  town  200 sheets  sent to Ash, which is jammed
        2  town    5 sheets  sent to Ash, which is jammed
        3  town     1 sheet  waiting for a scanner

      """)
  })
}

test "a misread that's never rescanned shows only in the simulator's check" with scenarios {
  with_tool(() => {
    output = run_command("run -", input: "{one_batch}at 0s misread Ash").stdout
    expect output.contains("For review\n  None.\n")
    expect output.contains("A hand count of the counted boxes differs: Levy Yes +")
  })
}

test "a refused order is reported" with scenarios {
  with_tool(() => {
    expect run_command("run -", input: "{one_batch}at 5s rescan 1.2").stdout
      .contains("Refused orders\n  0:00:05 rescan box 1.2: there's no such box\n")
  })
}

test "an invented scenario can be run, and the same seeds give the same night" with scenarios {
  with_tool(() => {
    county = run_command("invent --seed 3 --scanners 2 --batches 4").stdout
    expect county.count("\nscanner ") == 2 and county.count("\nbatch ") == 4
    first = run_command("run - --log --ancestry", input: county)
    expect first.stdout.starts_with("0:00:00 ") and first.stdout.contains("\nAncestry\n")
    expect first == run_command("run - --log --ancestry", input: county)
  })
}

test "bad input exits with 2, and prints no report" with scenarios {
  with_tool(() => {
    expect run_command("run missing")
      == CommandResult { exit_code: 2, stderr: "ballots: \"missing\": no such file or folder\n" }
    expect run_command("run -", input: "{one_batch}batch 2 city 5")
      == CommandResult { exit_code: 2, stderr: "ballots: line 5: there's no layout city\n" }
    expect run_command("run stormy --until -1s").exit_code == 2
    expect run_command("invent --scanners 0").exit_code == 2
  })
}

const two_alike = "scanner s1 60 town\nscanner s2 60 town\n"

test "a candidate can't be named (blank)" with scenarios {
  with_tool(() => {
    input = "contest mayor ada (blank)\nlayout town mayor\nscanner s1 60 town\nbatch 1 town 30\n"
    stderr = "ballots: line 1: a candidate can't be named (blank)\n"
    expect run_command("run -", input: input) == CommandResult { exit_code: 2, stderr }
  })
}

// Runs a night with one contest and two scanners, and expects all that it prints.
fn expect_report(lines: Str, stdout: Str, options: Str = "") {
  input = "contest mayor ada bo\nlayout town mayor\ndelay 1s 1s\n{two_alike}{lines}"
  with_tool(() => {
    expect run_command("run - --ancestry {options}", input: input) == CommandResult { stdout }
  })
}

const misread_and_rechecked =
  "batch 7 town 50\nbatch 2 town 60\nbatch 3 town 30\nat 0s misread s1\nat 10m recheck s1 s2"

test "a recheck sends a scanner's counted boxes to another, which corrects a misread"
    with scenarios {
  stdout = """
    0:00:00 * s1 will misread its next scan
    0:00:00   box 7 goes to s1 on ticket 1
    0:00:00   box 2 goes to s2 on ticket 2
    0:00:00   box 3 goes to s1 on ticket 3
    0:01:20   s1 reports 50 sheets in box 7 on ticket 1: accepted
    0:01:30   s2 reports 60 sheets in box 2 on ticket 2: accepted
    0:01:50   s1 reports 30 sheets in box 3 on ticket 3: accepted
    0:10:00 * staff ask to recheck s1 on s2
    0:10:00   box 7 goes to s2 on ticket 4, as staff asked
    0:10:00   box 3 goes to s2 on ticket 5, as staff asked
    0:11:20   s2 reports 50 sheets in box 7 on ticket 4: accepted in place of the earlier scan
    0:11:50   s2 reports 30 sheets in box 3 on ticket 5: accepted in place of the earlier scan

    The night ended at 0:11:51, with 140 of 140 sheets counted.

    Totals
      mayor  ada      68
             bo       68
             (blank)   4

    Outstanding boxes
      None.

    For review
      Box 7, ticket 1 on s1: replaced by a rescan that differs: mayor ada +4, mayor (blank) -4.

    The simulator's check
      A hand count of the counted boxes gives the same totals.

    Ancestry
      7  1-50  #1 s1 replaced, #4 s2 counted
      2  1-60  #2 s2 counted
      3  1-30  #3 s1 replaced, #5 s2 counted

    """
  expect_report(misread_and_rechecked, stdout, "--log")
}

test "a doubted scanner's scans count until new results replace them" with scenarios {
  stdout = """
    The night was stopped at 0:11:00, with 140 of 140 sheets counted.

    Totals
      mayor  ada      64
             bo       68
             (blank)   8

    Outstanding boxes
      None.

    For review
      None.

    Not rechecked
      Box 7 counts by ticket 1 on s1.
      Box 3 counts by ticket 3 on s1.

    The simulator's check
      A hand count of the counted boxes differs: mayor ada +4, mayor (blank) -4.

    Ancestry
      7  1-50  #1 s1 counted, #4 s2 awaited
      2  1-60  #2 s2 counted
      3  1-30  #3 s1 counted, #5 s2 awaited

    """
  expect_report(misread_and_rechecked, stdout, "--until 11m")
}

test "awaited, held and replaced scans aren't rechecked" with scenarios {
  lines = """
    batch 1 town 60
    at 0s misfeed s1
    at 5m move 1 s1
    at 8m move 1 s2
    at 1m recheck s1 s2
    at 12m recheck s1 s2
    """
  expect_report(lines, """
    The night ended at 0:12:00, with 60 of 60 sheets counted.

    Totals
      mayor  ada      26
             bo       34
             (blank)   0

    Outstanding boxes
      None.

    For review
      Box 1, ticket 1 on s1: held, with 59 sheets in place of 60. Its sheets count by another scan.

    Refused orders
      0:01:00 recheck s1 on s2: it has no counted scans
      0:12:00 recheck s1 on s2: it has no counted scans

    The simulator's check
      A hand count of the counted boxes gives the same totals.

    Ancestry
      1  1-60  #1 s1 held, #2 s2 replaced, #3 s1 replaced, #4 s2 counted

    """)
}

test "a recheck sends only the half that the scanner counted" with scenarios {
  lines = "scanner s3 60 town\nbatch 1 town 120\nat 0s divide 1\nat 5m recheck s2 s3"
  expect_report(lines, """
    The night ended at 0:06:31, with 120 of 120 sheets counted.

    Totals
      mayor  ada      49
             bo       69
             (blank)   2

    Outstanding boxes
      None.

    For review
      None.

    The simulator's check
      A hand count of the counted boxes gives the same totals.

    Ancestry
      1      1-120
        1.1  1-60    #1 s1 counted
        1.2  61-120  #2 s2 replaced, #3 s3 counted

    """)
}

test "a recheck sends the parts of a box that has been divided since its scan" with scenarios {
  lines = """
    scanner s3 60 town
    batch 1 town 60
    at 0s misread s1
    at 1m20s stall s1 30s
    at 1m40s divide 1
    at 2m recheck s1 s3
    """
  expect_report(lines, """
    The night ended at 0:03:31, with 60 of 60 sheets counted.

    Totals
      mayor  ada      26
             bo       34
             (blank)   0

    Outstanding boxes
      None.

    For review
      Box 1, ticket 1 on s1: replaced by a rescan that differs: mayor ada +2, mayor bo +4, mayor (blank) -6.

    The simulator's check
      A hand count of the counted boxes gives the same totals.

    Ancestry
      1      1-60   #1 s1 spare
        1.1  1-30   #4 s3 counted
        1.2  31-60  #5 s3 counted

    """)
}

test "a rechecked box stays at a slow scanner, and its result ends a sign-off" with scenarios {
  lines = """
    scanner s3 10 town
    scanner s4 60 town
    batch 1 town 120
    at 0s misfeed s1
    at 10m sign 1
    at 11m recheck s2 s3
    """
  expect_report(lines, """
    The night ended at 0:23:31, with 120 of 120 sheets counted.

    Totals
      mayor  ada      49
             bo       69
             (blank)   2

    Outstanding boxes
      None.

    For review
      Box 1, ticket 1 on s1: held, with 119 sheets in place of 120. Its sheets count by another scan.

    The simulator's check
      A hand count of the counted boxes gives the same totals.

    Ancestry
      1  1-120  #1 s1 held, #2 s2 replaced, #3 s3 counted

    """)
}

test "a recheck has to name two different scanners" with scenarios {
  (orders, complaint) = each(
    ("at 5m recheck s1 s1", "line 7: s1 can't be rechecked on itself"),
    ("at 5m recheck s1 s2\nat 6m recheck s1 s9", "line 8: there's no scanner s9"),
  )
  input =
    "contest mayor ada bo\nlayout town mayor\ndelay 1s 1s\n{two_alike}batch 1 town 60\n{orders}\n"
  with_tool(() => {
    expect run_command("run -", input: input)
      == CommandResult { exit_code: 2, stderr: "ballots: {complaint}\n" }
  })
}

test "a recheck on a scanner that lacks a layout is reported as refused" with scenarios {
  input = "{one_batch}layout rural Levy\nscanner Birch 60 rural\nat 5m recheck Ash Birch"
  with_tool(() => {
    expect run_command("run -", input: input).stdout.contains(
      "Refused orders\n  0:05:00 recheck Ash on Birch: that scanner isn't configured for its layout\n"
    )
  })
}

test "a box that a jam sends back to the doubted scanner is listed as not rechecked"
    with scenarios {
  lines = """
    batch 1 town 60
    at 0s misread s1
    at 4m jam s2 2m
    at 5m misread s1
    at 5m recheck s1 s2
    """
  expect_report(lines, """
    The night ended at 0:06:31, with 60 of 60 sheets counted.

    Totals
      mayor  ada      24
             bo       30
             (blank)   6

    Outstanding boxes
      None.

    For review
      None.

    Not rechecked
      Box 1 counts by ticket 3 on s1.

    The simulator's check
      A hand count of the counted boxes differs: mayor ada +2, mayor bo +4, mayor (blank) -6.

    Ancestry
      1  1-60  #1 s1 replaced, #3 s1 counted

    """)
}

test "so is a doubted scanner's result that arrives after the order" with scenarios {
  lines = """
    batch 1 town 60
    batch 2 town 60
    batch 3 town 60
    at 2m misread s1
    at 2m stall s1 60s
    at 2m40s recheck s1 s2
    """
  expect_report(lines, """
    The night ended at 0:04:11, with 180 of 180 sheets counted.

    Totals
      mayor  ada      79
             bo       93
             (blank)   8

    Outstanding boxes
      None.

    For review
      None.

    Not rechecked
      Box 3 counts by ticket 3 on s1.

    The simulator's check
      A hand count of the counted boxes differs: mayor ada +2, mayor bo +4, mayor (blank) -6.

    Ancestry
      1  1-60  #1 s1 replaced, #4 s2 counted
      2  1-60  #2 s2 counted
      3  1-60  #3 s1 counted

    """)
}

test "so is a box whose recheck an amendment ends" with scenarios {
  lines = """
    batch 1 town 60
    at 0s misread s1
    at 5m recheck s1 s2
    at 5m10s amend 1 0
    at 5m20s amend 1 60
    """
  expect_report(lines, """
    The night ended at 0:05:20, with 60 of 60 sheets counted.

    Totals
      mayor  ada      24
             bo       30
             (blank)   6

    Outstanding boxes
      None.

    For review
      None.

    Not rechecked
      Box 1 counts by ticket 1 on s1.

    Amendments
      0:05:10 batch 1: 0 sheets in place of 60
      0:05:20 batch 1: 60 sheets in place of 0

    The simulator's check
      A hand count of the counted boxes differs: mayor ada +2, mayor bo +4, mayor (blank) -6.

    Ancestry
      1  1-60  #1 s1 counted

    """)
}

test "a held result isn't a recheck, and a sign-off doesn't stand in for one" with scenarios {
  lines = """
    batch 1 town 60
    at 0s misread s1
    at 4m misfeed s2
    at 5m misread s1
    at 5m recheck s1 s2
    at 10m sign 1
    """
  expect_report(lines, """
    The night ended at 0:10:00, with 60 of 60 sheets counted.

    Totals
      mayor  ada      24
             bo       30
             (blank)   6

    Outstanding boxes
      None.

    For review
      None.

    Not rechecked
      Box 1 counts by ticket 3 on s1.

    Signed off
      Box 1, ticket 2 on s2: held, with 59 sheets in place of 60. Its sheets count by another scan.

    The simulator's check
      A hand count of the counted boxes differs: mayor ada +2, mayor bo +4, mayor (blank) -6.

    Ancestry
      1  1-60  #1 s1 replaced, #2 s2 held, #3 s1 counted

    """)
}

test "two doubted scanners can recheck each other" with scenarios {
  lines = "batch 1 town 60\nbatch 2 town 60\nat 5m recheck s1 s2\nat 5m recheck s2 s1"
  expect_report(lines, """
    The night ended at 0:06:31, with 120 of 120 sheets counted.

    Totals
      mayor  ada      52
             bo       66
             (blank)   2

    Outstanding boxes
      None.

    For review
      None.

    The simulator's check
      A hand count of the counted boxes gives the same totals.

    Ancestry
      1  1-60  #1 s1 replaced, #3 s2 counted
      2  1-60  #2 s2 replaced, #4 s1 counted

    """)
}

test "a recheck sends the boxes that the other scanner reads, and lists the rest" with scenarios {
  input = """
    contest mayor ada bo
    layout town mayor
    layout farm mayor
    delay 1s 1s
    scanner s1 60 town farm
    scanner s2 60 town
    batch 1 town 60
    batch 2 farm 40
    at 0s misread s1
    at 10m recheck s1 s2
    at 15m recheck s1 s2
    """
  stdout = """
    0:00:00 * s1 will misread its next scan
    0:00:00   box 1 goes to s1 on ticket 1
    0:00:00   box 2 goes to s1 on ticket 2
    0:01:30   s1 reports 60 sheets in box 1 on ticket 1: accepted
    0:02:10   s1 reports 40 sheets in box 2 on ticket 2: accepted
    0:10:00 * staff ask to recheck s1 on s2
    0:10:00   box 1 goes to s2 on ticket 3, as staff asked
    0:11:30   s2 reports 60 sheets in box 1 on ticket 3: accepted in place of the earlier scan
    0:15:00 * staff ask to recheck s1 on s2
    0:15:00   the order is refused: that scanner isn't configured for its layout

    The night ended at 0:15:00, with 100 of 100 sheets counted.

    Totals
      mayor  ada      44
             bo       54
             (blank)   2

    Outstanding boxes
      None.

    For review
      Box 1, ticket 1 on s1: replaced by a rescan that differs: mayor ada +2, mayor bo +4, mayor (blank) -6.

    Not rechecked
      Box 2 counts by ticket 2 on s1.

    Refused orders
      0:15:00 recheck s1 on s2: that scanner isn't configured for its layout

    The simulator's check
      A hand count of the counted boxes gives the same totals.

    Ancestry
      1  1-60  #1 s1 replaced, #3 s2 counted
      2  1-40  #2 s1 counted

    """
  with_tool(() => {
    expect run_command("run - --log --ancestry", input: input) == CommandResult { stdout }
  })
}
