import ./night { simulate_night }
import ./parser

// The scanners are Ash, Birch and Cedar, or as many of them as are given a speed.
fn night_with(speeds: [Int], lines: Str, until: Duration = 1h) -> Night {
  var county = "contest Levy Yes No\nlayout town Levy\ndelay 1s 1s\n"
  for at, speed in speeds {
    name = ["Ash", "Birch", "Cedar"][at]
    county.add("scanner {name} {speed} town\n")
  }

  simulate_night(parser.parse("{county}{lines}"), 1, until)
}

// Ash finishes at 2:30, but nobody hears of it until 3:00.
fn delayed_result(until: Duration) -> Night {
  night_with([60, 60, 120], "batch 7 town 120\nat 80s stall Ash 100s", until)
}

test "the log tells a delayed result's story" {
  expect log(delayed_result(1h)) == """
    0:00:00   box 7 goes to Ash on ticket 1
    0:01:20 * Ash's link stalls for 0:01:40
    0:02:46   Ash is silent
    0:02:46   box 7 is taken back from Ash
    0:02:46   box 7 is divided
    0:02:46   box 7.1 goes to Birch on ticket 2, since Ash is silent
    0:02:46   box 7.2 goes to Cedar on ticket 3, since Ash is silent
    0:03:00   Ash is ready
    0:03:00   Ash reports 120 sheets in box 7 on ticket 1: accepted
    0:03:00   Ash reports 120 sheets in box 7 on ticket 1: a repeat
    0:03:46   Cedar reports 60 sheets in box 7.2 on ticket 3: accepted
    0:04:16   Birch reports 60 sheets in box 7.1 on ticket 2: accepted

    """
}

test "a half is spare until the other half joins it" {
  expect ancestry(delayed_result(4m).central) == """

    Ancestry
      7      1-120   #1 Ash counted
        7.1  1-60    #2 Birch awaited
        7.2  61-120  #3 Cedar spare

    """
  expect ancestry(delayed_result(1h).central) == """

    Ancestry
      7      1-120   #1 Ash spare
        7.1  1-60    #2 Birch counted
        7.2  61-120  #3 Cedar counted

    """
}

test "the log says why a box is moved" {
  night = night_with([6, 60], "batch 7 town 40")
  expect log(night).contains("0:00:31   box 7 goes to Birch on ticket 2, since Ash is behind\n")
}

test "the log says when a first scan arrives after its rescan" {
  night = night_with([60, 60], "batch 7 town 10\nat 35s stall Ash 5m")
  expect log(night).contains(
    "0:05:35   Ash reports 10 sheets in box 7 on ticket 1: already replaced by a rescan\n"
  )
}

test "the log shows an amendment, and each result that it judges differently" {
  night = night_with([60, 60], "batch 7 town 10 actual 11\nat 5m amend 7 11\nat 6m amend 7 12")
  expect log(night).ends_with("""
    0:05:00 * staff ask to amend box 7 to 11 sheets
    0:05:00   batch 7 now has 11 sheets in place of 10
    0:05:00   Ash's result of 11 sheets in box 7 on ticket 1 is judged again: already replaced by a rescan
    0:05:00   Birch's result of 11 sheets in box 7 on ticket 2 is judged again: accepted
    0:06:00 * staff ask to amend box 7 to 12 sheets
    0:06:00   batch 7 now has 12 sheets in place of 11
    0:06:00   Ash's result of 11 sheets in box 7 on ticket 1 is judged again: held for review
    0:06:00   Birch's result of 11 sheets in box 7 on ticket 2 is judged again: held for review

    """)
}

test "the log says when a box goes out because of an amendment" {
  night = night_with([60], "delay 1s 5s\nbatch 7 town 10\nat 5m amend 7 9")
  expect log(night)
    .contains("0:05:00   box 7 goes to Ash on ticket 2, since its batch was amended\n")
}

test "the log shows each sign-off, and each lapse" {
  night = night_with([60], "batch 7 town 10\nat 0s misfeed Ash\nat 5m sign 7\nat 6m rescan 7")
  expect log(night).ends_with("""
    0:05:00 * staff ask to sign off batch 7
    0:05:00   batch 7 is signed off
    0:06:00 * staff ask to rescan box 7
    0:06:00   box 7 goes to Ash on ticket 3, as staff asked
    0:06:40   Ash reports 10 sheets in box 7 on ticket 3: accepted in place of the earlier scan
    0:06:40   the sign-off of batch 7 lapses

    """)
}
