// Which scanner a box goes to, and when it's moved or divided.
import server/scenarios
import ./helpers { Report, expect_report, two_scanners }

const fast_and_slow = "scanner fast 200 town\nscanner slow 50 town"

test "a rescan isn't taken back by the scanner that misread the box" with scenarios {
  lines = """
    {fast_and_slow}
    batch 1 town 200
    at 0s misread fast
    at 3m misread fast
    at 3m rescan 1
    """
  expect_report(lines, Report {
    for_review: [
      "Box 1, ticket 1 on fast: replaced by a rescan that differs: mayor ada +7, mayor bo +13, mayor (blank) -20.",
    ],
    ancestry: ["1  1-200  #1 fast replaced, #2 slow counted"],
    end: "ended at 0:07:31, with 200 of 200",
    totals: [94, 101, 5],
  })
}

test "a box isn't taken back by the scanner that miscounted it" with scenarios {
  lines = "{fast_and_slow}\nbatch 1 town 200\nat 0s misfeed fast\nat 2m misfeed fast"
  expect_report(lines, Report {
    for_review: [
      "Box 1, ticket 1 on fast: held, with 199 sheets in place of 200. Its sheets count by another scan.",
    ],
    ancestry: ["1  1-200  #1 fast held, #2 slow counted"],
    end: "ended at 0:06:01, with 200 of 200",
    totals: [94, 101, 5],
  })
}

test "a slow rescan goes whole to the one fresh scanner that's faster" with scenarios {
  lines = """
    scanner fast 200 town
    scanner slow 10 town
    scanner mid 100 town
    batch 1 town 200
    at 0s misfeed fast
    """
  expect_report(lines, Report {
    for_review: [
      "Box 1, ticket 1 on fast: held, with 199 sheets in place of 200. Its sheets count by another scan.",
    ],
    ancestry: ["1  1-200  #1 fast held, #3 mid counted"],
    end: "ended at 0:04:32, with 200 of 200",
    totals: [94, 101, 5],
  })
}

test "a jammed rescan goes to a fresh scanner, or else back to the first" with scenarios {
  (third, taker) = each(("scanner s3 60 town", "s3"), ("", "s1"))
  lines = """
    {two_scanners}
    {third}
    batch 1 town 120
    at 0s misfeed s1
    at 4m jam s2 1h
    """
  expect_report(lines, Report {
    for_review: [
      "Box 1, ticket 1 on s1: held, with 119 sheets in place of 120. Its sheets count by another scan.",
    ],
    ancestry: ["1  1-120  #1 s1 held, #3 {taker} counted"],
    end: "ended at 0:06:32, with 120 of 120",
    totals: [49, 69, 2],
  })
}

test "after two wrong counts, an order to rescan finds a third scanner" with scenarios {
  lines = """
    {two_scanners}
    scanner s3 60 town
    batch 1 town 60
    at 0s misfeed s1
    at 0s misfeed s2
    at 5m rescan 1
    """
  expect_report(lines, Report {
    for_review: [
      "Box 1, ticket 1 on s1: held, with 59 sheets in place of 60. Its sheets count by another scan.",
      "Box 1, ticket 2 on s2: held, with 59 sheets in place of 60. Its sheets count by another scan.",
    ],
    ancestry: ["1  1-60  #1 s1 held, #2 s2 held, #3 s3 counted"],
    end: "ended at 0:06:31, with 60 of 60",
    totals: [26, 34, 0],
  })
}

test "a box stays at the slow scanner that staff moved it to" with scenarios {
  lines = "{fast_and_slow}\nbatch 1 town 200\nat 10s move 1 slow"
  expect_report(lines, Report {
    ancestry: ["1  1-200  #2 slow counted"],
    end: "ended at 0:04:41, with 200 of 200",
    totals: [94, 101, 5],
  })
}
