// Which scanner a box goes to, when it's moved or divided, and when staff can't have that done.
import server/scenarios
import ./helpers { Report, expect_report, two_scanners }

const fast_and_slow = "scanner fast 200 town\nscanner slow 50 town"

test "a rescan isn't taken back by the scanner that misread the box" with scenarios {
  lines = """
    {fast_and_slow}
    batch 1 town 200
    at 0s misread fast
    at 3m misread fast
    at 3m rescan 1
    """
  expect_report(lines, Report {
    for_review: [
      "Box 1, ticket 1 on fast: replaced by a rescan that differs: mayor ada +7, mayor bo +13, mayor (blank) -20.",
    ],
    ancestry: ["1  1-200  #1 fast replaced, #2 slow counted"],
    end: "ended at 0:07:31, with 200 of 200",
    totals: [94, 101, 5],
  })
}

test "a box isn't taken back by the scanner that miscounted it" with scenarios {
  lines = "{fast_and_slow}\nbatch 1 town 200\nat 0s misfeed fast\nat 2m misfeed fast"
  expect_report(lines, Report {
    for_review: [
      "Box 1, ticket 1 on fast: held, with 199 sheets in place of 200. Its sheets count by another scan.",
    ],
    ancestry: ["1  1-200  #1 fast held, #2 slow counted"],
    end: "ended at 0:06:01, with 200 of 200",
    totals: [94, 101, 5],
  })
}

test "a slow rescan goes whole to the one fresh scanner that's faster" with scenarios {
  lines = """
    scanner fast 200 town
    scanner slow 10 town
    scanner mid 100 town
    batch 1 town 200
    at 0s misfeed fast
    """
  expect_report(lines, Report {
    for_review: [
      "Box 1, ticket 1 on fast: held, with 199 sheets in place of 200. Its sheets count by another scan.",
    ],
    ancestry: ["1  1-200  #1 fast held, #3 mid counted"],
    end: "ended at 0:04:32, with 200 of 200",
    totals: [94, 101, 5],
  })
}

test "a jammed rescan goes to a fresh scanner, or else back to the first" with scenarios {
  (third, taker) = each(("scanner s3 60 town", "s3"), ("", "s1"))
  lines = """
    {two_scanners}
    {third}
    batch 1 town 120
    at 0s misfeed s1
    at 4m jam s2 1h
    """
  expect_report(lines, Report {
    for_review: [
      "Box 1, ticket 1 on s1: held, with 119 sheets in place of 120. Its sheets count by another scan.",
    ],
    ancestry: ["1  1-120  #1 s1 held, #3 {taker} counted"],
    end: "ended at 0:06:32, with 120 of 120",
    totals: [49, 69, 2],
  })
}

test "after two wrong counts, an order to rescan finds a third scanner" with scenarios {
  lines = """
    {two_scanners}
    scanner s3 60 town
    batch 1 town 60
    at 0s misfeed s1
    at 0s misfeed s2
    at 5m rescan 1
    """
  expect_report(lines, Report {
    for_review: [
      "Box 1, ticket 1 on s1: held, with 59 sheets in place of 60. Its sheets count by another scan.",
      "Box 1, ticket 2 on s2: held, with 59 sheets in place of 60. Its sheets count by another scan.",
    ],
    ancestry: ["1  1-60  #1 s1 held, #2 s2 held, #3 s3 counted"],
    end: "ended at 0:06:31, with 60 of 60",
    totals: [26, 34, 0],
  })
}

test "a box stays at the slow scanner that staff moved it to" with scenarios {
  lines = "{fast_and_slow}\nbatch 1 town 200\nat 10s move 1 slow"
  expect_report(lines, Report {
    ancestry: ["1  1-200  #2 slow counted"],
    end: "ended at 0:04:41, with 200 of 200",
    totals: [94, 101, 5],
  })
}

test "a silent scanner's box is halved, and its late result is spare once the halves count"
    with scenarios {
  lines = "{two_scanners}\nscanner s3 60 town\nbatch 1 town 120\nat 80s stall s1 100s"
  expect_report(lines, Report {
    log: """
      0:00:00   box 1 goes to s1 on ticket 1
      0:01:20 * s1's link stalls for 0:01:40
      0:02:46   s1 is silent
      0:02:46   box 1 is taken back from s1
      0:02:46   box 1 is divided
      0:02:46   box 1.1 goes to s2 on ticket 2, since s1 is silent
      0:02:46   box 1.2 goes to s3 on ticket 3, since s1 is silent
      0:03:00   s1 is ready
      0:03:00   s1 reports 120 sheets in box 1 on ticket 1: accepted
      0:03:00   s1 reports 120 sheets in box 1 on ticket 1: a repeat
      0:04:16   s2 reports 60 sheets in box 1.1 on ticket 2: accepted
      0:04:16   s3 reports 60 sheets in box 1.2 on ticket 3: accepted
      """,
    ancestry: [
      "1      1-120   #1 s1 spare",
      "  1.1  1-60    #2 s2 counted",
      "  1.2  61-120  #3 s3 counted",
    ],
    end: "ended at 0:04:17, with 120 of 120",
    totals: [49, 69, 2],
  })
}

test "a slow scanner's box is halved between the two fastest, and can't be divided again"
    with scenarios {
  lines = """
    scanner s1 10 town
    scanner s2 60 town
    scanner s3 120 town
    batch 1 town 120
    at 1m divide 1
    """
  expect_report(lines, Report {
    log: """
      0:00:00   box 1 goes to s1 on ticket 1
      0:00:31   box 1 is taken back from s1
      0:00:31   box 1 is divided
      0:00:31   box 1.1 goes to s3 on ticket 2, since s1 is behind
      0:00:31   box 1.2 goes to s2 on ticket 3, since s1 is behind
      0:01:00 * staff ask to divide box 1
      0:01:00   the order is refused: it's already divided
      0:01:31   s3 reports 60 sheets in box 1.1 on ticket 2: accepted
      0:02:01   s2 reports 60 sheets in box 1.2 on ticket 3: accepted
      """,
    refused: ["0:01:00 divide box 1: it's already divided"],
    end: "ended at 0:02:02, with 120 of 120",
    totals: [49, 69, 2],
  })
}

test "an order is refused for a missing box, a single sheet or a layout that no scanner has"
    with scenarios {
  lines = """
    layout farm mayor
    {two_scanners}
    batch 1 town 20 actual 21
    batch 2 town 1
    batch 3 farm 5
    at 40s misfeed s2
    at 2m rescan 1.1
    at 2m divide 2
    at 2m rescan 3
    """
  expect_report(lines, Report {
    outstanding: ["3  farm  5 sheets  no scanner is configured for its layout"],
    for_review: [
      "Box 1, ticket 1 on s1: held, with 21 sheets in place of 20. Another scan counts in its place, which leaves 1 sheet unaccounted for.",
    ],
    refused: [
      "0:02:00 rescan box 1.1: there's no such box",
      "0:02:00 divide box 2: it has only one sheet",
      "0:02:00 rescan box 3: no scanner is configured for its layout",
    ],
    hand_count: "differs: mayor bo +1",
    end: "ended at 0:02:00, with 21 of 26",
    totals: [9, 12, 0],
  })
}
