// These tests run the real main on a simulated machine. Those in end_to_end/ do too, and cover the
// rules of the count.
import server/scenarios { CommandResult, run_command }

const readme: [u8] = embed "../README.md"
const first_night: [u8] = embed "../scenarios/first-night.txt"
const stormy_night: [u8] = embed "../scenarios/stormy-night.txt"
const stormy_report: [u8] = embed "../test/stormy-night.report"
const staff_orders: [u8] = embed "../scenarios/staff-orders.txt"
const staff_report: [u8] = embed "../test/staff-orders.report"

const one_batch = """
  contest Levy Yes No
  layout town Levy
  scanner Ash 60 town
  batch 1 town 200

  """

pub fn with_tool(scene: fn()) {
  scenarios.run(main, autostart: false, files: [("stormy", stormy_night.utf8_lossy())], scene)
}

fn as_code_block(text: Str) -> Text {
  text.lines().map(line => if line.is_empty() { "\n" } else { "    {line}\n" }).join("")
}

test "README.md's first night runs as it's shown" with scenarios {
  scenario = first_night.utf8_lossy()
  with_tool(() => {
    for shown in [scenario, run_command("run -", input: scenario).stdout] {
      expect readme.contains("\n\n{as_code_block(shown)}\n")
    }

    expect run_command("run -", input: "{scenario}at 10m amend 2 79").stdout
      .contains("with 199 of 199 sheets counted.")
  })
}

test "the stormy night's report" with scenarios {
  with_tool(() => {
    expect run_command("run stormy") == CommandResult { stdout: stormy_report.utf8_lossy() }
    expect run_command("run stormy --seed 2").stdout != stormy_report.utf8_lossy()
  })
}

test "the log, report and ancestry of a night with staff orders" with scenarios {
  with_tool(() => {
    expect run_command("run - --log --ancestry", input: staff_orders)
      == CommandResult { stdout: staff_report.utf8_lossy() }
  })
}

test "a night that's stopped early says where each outstanding box is" with scenarios {
  with_tool(() => {
    input = "{one_batch}batch 2 town 5\nbatch 3 town 1\nat 1m jam Ash 1h"
    output = run_command("run - --until 2m", input: input).stdout
    expect output.starts_with("The night was stopped at 0:02:00, with 0 of 206 sheets counted.\n")
    expect output.contains("""
      Outstanding boxes
        1  town  200 sheets  sent to Ash, which is jammed
        2  town    5 sheets  sent to Ash, which is jammed
        3  town     1 sheet  waiting for a scanner

      """)
  })
}

test "the report tells apart each reason that a box is still out or on the shelf" with scenarios {
  input = """
    contest mayor ada bo
    layout town mayor
    delay 1s 1s
    contest levy yes no
    layout farm levy
    scanner s1 60 town
    scanner s2 60 town
    batch 1 town 60
    batch 2 town 200
    batch 3 town 200
    batch 4 town 200
    batch 5 town 200
    batch 6 town 1
    batch 7 farm 40
    at 100s cut s2 1h
    at 170s jam s1 1h
    """
  stdout = """
    The night was stopped at 0:04:00, with 60 of 901 sheets counted.

    Totals
      mayor  ada      26
             bo       34
             (blank)   0
      levy   yes       0
             no        0
             (blank)   0

    Outstanding boxes
      2  town  200 sheets  sent to s2, which is silent
      3  town  200 sheets  sent to s1, which is jammed
      4  town  200 sheets  sent to s2, which is silent
      5  town  200 sheets  sent to s1, which is jammed
      6  town     1 sheet  waiting for a scanner
      7  farm   40 sheets  no scanner is configured for its layout

    For review
      None.

    The simulator's check
      A hand count of the counted boxes gives the same totals.

    """
  with_tool(() => {
    expect run_command("run - --until 4m", input: input) == CommandResult { stdout }
  })
}

test "a misread that's never rescanned shows only in the simulator's check" with scenarios {
  with_tool(() => {
    output = run_command("run -", input: "{one_batch}at 0s misread Ash").stdout
    expect output.contains("For review\n  None.\n")
    expect output.contains("A hand count of the counted boxes differs: Levy Yes +")
  })
}

test "a refused order is reported" with scenarios {
  with_tool(() => {
    expect run_command("run -", input: "{one_batch}at 5s rescan 1.2").stdout
      .contains("Refused orders\n  0:00:05 rescan box 1.2: there's no such box\n")
  })
}

test "a recheck on a scanner that lacks a layout is reported as refused" with scenarios {
  input = "{one_batch}layout rural Levy\nscanner Birch 60 rural\nat 5m recheck Ash Birch"
  with_tool(() => {
    expect run_command("run -", input: input).stdout.contains(
      "Refused orders\n  0:05:00 recheck Ash on Birch: that scanner isn't configured for its layout\n"
    )
  })
}

test "an invented scenario can be run, and the same seeds give the same night" with scenarios {
  with_tool(() => {
    county = run_command("invent --seed 3 --scanners 2 --batches 4").stdout
    expect county.count("\nscanner ") == 2 and county.count("\nbatch ") == 4
    first = run_command("run - --log --ancestry", input: county)
    expect first.stdout.starts_with("0:00:00 ") and first.stdout.contains("\nAncestry\n")
    expect first == run_command("run - --log --ancestry", input: county)
  })
}

test "bad input exits with 2, and prints no report" with scenarios {
  with_tool(() => {
    expect run_command("run missing")
      == CommandResult { exit_code: 2, stderr: "ballots: \"missing\": no such file or folder\n" }
    expect run_command("run -", input: "{one_batch}batch 2 city 5")
      == CommandResult { exit_code: 2, stderr: "ballots: line 5: there's no layout city\n" }
    expect run_command("run stormy --until -1s").exit_code == 2
    expect run_command("invent --scanners 0").exit_code == 2
  })
}

test "a candidate can't be named (blank)" with scenarios {
  with_tool(() => {
    input = "contest mayor ada (blank)\nlayout town mayor\nscanner s1 60 town\nbatch 1 town 30\n"
    stderr = "ballots: line 1: a candidate can't be named (blank)\n"
    expect run_command("run -", input: input) == CommandResult { exit_code: 2, stderr }
  })
}

test "a line that sets up the night can't be given a time" with scenarios {
  with_tool(() => {
    stderr = "ballots: line 5: 'batch' sets up the night, so it can't be given a time\n"
    expect run_command("run -", input: "{one_batch}at 5m batch 2 town 5")
      == CommandResult { exit_code: 2, stderr }
  })
}
