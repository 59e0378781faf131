// These tests run the real main on a simulated machine. Those in end_to_end/ do too, and cover the
// rules of the count.
import server/scenarios { CommandResult, run_command }

const stormy_night: [u8] = embed "../scenarios/stormy-night.txt"
const stormy_report: [u8] = embed "../test/stormy-night.report"
const staff_orders: [u8] = embed "../scenarios/staff-orders.txt"
const staff_report: [u8] = embed "../test/staff-orders.report"

const one_batch = """
  contest Levy Yes No
  layout town Levy
  scanner Ash 60 town
  batch 1 town 200

  """

pub fn with_tool(scene: fn()) {
  scenarios.run(main, autostart: false, files: [("stormy", stormy_night.utf8_lossy())], scene)
}

test "the stormy night's report" with scenarios {
  with_tool(() => {
    expect run_command("run stormy") == CommandResult { stdout: stormy_report.utf8_lossy() }
    expect run_command("run stormy --seed 2").stdout != stormy_report.utf8_lossy()
  })
}

test "the log, report and ancestry of a night with staff orders" with scenarios {
  with_tool(() => {
    expect run_command("run - --log --ancestry", input: staff_orders)
      == CommandResult { stdout: staff_report.utf8_lossy() }
  })
}

test "a night that's stopped early says where each outstanding box is" with scenarios {
  with_tool(() => {
    input = "{one_batch}batch 2 town 5\nbatch 3 town 1\nat 1m jam Ash 1h"
    output = run_command("run - --until 2m", input: input).stdout
    expect output.starts_with("The night was stopped at 0:02:00, with 0 of 206 sheets counted.\n")
    expect output.contains("""
      Outstanding boxes
        1  town  200 sheets  sent to Ash, which is jammed
        2  town    5 sheets  sent to Ash, which is jammed
        3  town     1 sheet  waiting for a scanner

      """)
  })
}

test "a misread that's never rescanned shows only in the simulator's check" with scenarios {
  with_tool(() => {
    output = run_command("run -", input: "{one_batch}at 0s misread Ash").stdout
    expect output.contains("For review\n  None.\n")
    expect output.contains("A hand count of the counted boxes differs: Levy Yes +")
  })
}

test "a refused order is reported" with scenarios {
  with_tool(() => {
    expect run_command("run -", input: "{one_batch}at 5s rescan 1.2").stdout
      .contains("Refused orders\n  0:00:05 rescan box 1.2: there's no such box\n")
  })
}

test "a recheck on a scanner that lacks a layout is reported as refused" with scenarios {
  input = "{one_batch}layout rural Levy\nscanner Birch 60 rural\nat 5m recheck Ash Birch"
  with_tool(() => {
    expect run_command("run -", input: input).stdout.contains(
      "Refused orders\n  0:05:00 recheck Ash on Birch: that scanner isn't configured for its layout\n"
    )
  })
}

test "an invented scenario can be run, and the same seeds give the same night" with scenarios {
  with_tool(() => {
    county = run_command("invent --seed 3 --scanners 2 --batches 4").stdout
    expect county.count("\nscanner ") == 2 and county.count("\nbatch ") == 4
    first = run_command("run - --log --ancestry", input: county)
    expect first.stdout.starts_with("0:00:00 ") and first.stdout.contains("\nAncestry\n")
    expect first == run_command("run - --log --ancestry", input: county)
  })
}

test "bad input exits with 2, and prints no report" with scenarios {
  with_tool(() => {
    expect run_command("run missing")
      == CommandResult { exit_code: 2, stderr: "ballots: \"missing\": no such file or folder\n" }
    expect run_command("run -", input: "{one_batch}batch 2 city 5")
      == CommandResult { exit_code: 2, stderr: "ballots: line 5: there's no layout city\n" }
    expect run_command("run stormy --until -1s").exit_code == 2
    expect run_command("invent --scanners 0").exit_code == 2
  })
}

test "a candidate can't be named (blank)" with scenarios {
  with_tool(() => {
    input = "contest mayor ada (blank)\nlayout town mayor\nscanner s1 60 town\nbatch 1 town 30\n"
    stderr = "ballots: line 1: a candidate can't be named (blank)\n"
    expect run_command("run -", input: input) == CommandResult { exit_code: 2, stderr }
  })
}
