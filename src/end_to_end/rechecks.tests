// Staff doubt a scanner, and have its work rechecked on another.
import server/scenarios
import ./helpers { Report, expect_complaint, expect_report, two_scanners }

const misread_and_rechecked = """
  {two_scanners}
  batch 7 town 50
  batch 2 town 60
  batch 3 town 30
  at 0s misread s1
  at 10m recheck s1 s2
  """

test "a recheck sends a scanner's counted boxes to another, which corrects a misread"
    with scenarios {
  expect_report(misread_and_rechecked, Report {
    log: """
      0:00:00 * s1 will misread its next scan
      0:00:00   box 7 goes to s1 on ticket 1
      0:00:00   box 2 goes to s2 on ticket 2
      0:00:00   box 3 goes to s1 on ticket 3
      0:01:20   s1 reports 50 sheets in box 7 on ticket 1: accepted
      0:01:30   s2 reports 60 sheets in box 2 on ticket 2: accepted
      0:01:50   s1 reports 30 sheets in box 3 on ticket 3: accepted
      0:10:00 * staff ask to recheck s1 on s2
      0:10:00   box 7 goes to s2 on ticket 4, as staff asked
      0:10:00   box 3 goes to s2 on ticket 5, as staff asked
      0:11:20   s2 reports 50 sheets in box 7 on ticket 4: accepted in place of the earlier scan
      0:11:50   s2 reports 30 sheets in box 3 on ticket 5: accepted in place of the earlier scan
      """,
    for_review: [
      "Box 7, ticket 1 on s1: replaced by a rescan that differs: mayor ada +4, mayor (blank) -4.",
    ],
    ancestry: [
      "7  1-50  #1 s1 replaced, #4 s2 counted",
      "2  1-60  #2 s2 counted",
      "3  1-30  #3 s1 replaced, #5 s2 counted",
    ],
    end: "ended at 0:11:51, with 140 of 140",
    totals: [68, 68, 4],
  })
}

test "a doubted scanner's scans count until new results replace them" with scenarios {
  expect_report(
    misread_and_rechecked,
    Report {
      not_rechecked: ["Box 7 counts by ticket 1 on s1.", "Box 3 counts by ticket 3 on s1."],
      ancestry: [
        "7  1-50  #1 s1 counted, #4 s2 awaited",
        "2  1-60  #2 s2 counted",
        "3  1-30  #3 s1 counted, #5 s2 awaited",
      ],
      hand_count: "differs: mayor ada +4, mayor (blank) -4",
      end: "was stopped at 0:11:00, with 140 of 140",
      totals: [64, 68, 8],
    },
    "--until 11m",
  )
}

test "awaited, held and replaced scans aren't rechecked" with scenarios {
  lines = """
    {two_scanners}
    batch 1 town 60
    at 0s misfeed s1
    at 5m move 1 s1
    at 8m move 1 s2
    at 1m recheck s1 s2
    at 12m recheck s1 s2
    """
  expect_report(lines, Report {
    for_review: [
      "Box 1, ticket 1 on s1: held, with 59 sheets in place of 60. Its sheets count by another scan.",
    ],
    refused: [
      "0:01:00 recheck s1 on s2: it has no counted scans",
      "0:12:00 recheck s1 on s2: it has no counted scans",
    ],
    ancestry: ["1  1-60  #1 s1 held, #2 s2 replaced, #3 s1 replaced, #4 s2 counted"],
    end: "ended at 0:12:00, with 60 of 60",
    totals: [26, 34, 0],
  })
}

test "a recheck sends only the half that the scanner counted" with scenarios {
  lines = """
    {two_scanners}
    scanner s3 60 town
    batch 1 town 120
    at 0s divide 1
    at 5m recheck s2 s3
    """
  expect_report(lines, Report {
    ancestry: [
      "1      1-120",
      "  1.1  1-60    #1 s1 counted",
      "  1.2  61-120  #2 s2 replaced, #3 s3 counted",
    ],
    end: "ended at 0:06:31, with 120 of 120",
    totals: [49, 69, 2],
  })
}

test "a recheck sends the parts of a box that has been divided since its scan" with scenarios {
  lines = """
    {two_scanners}
    scanner s3 60 town
    batch 1 town 60
    at 0s misread s1
    at 1m20s stall s1 30s
    at 1m40s divide 1
    at 2m recheck s1 s3
    """
  expect_report(lines, Report {
    for_review: [
      "Box 1, ticket 1 on s1: replaced by a rescan that differs: mayor ada +2, mayor bo +4, mayor (blank) -6.",
    ],
    ancestry: [
      "1      1-60   #1 s1 spare",
      "  1.1  1-30   #4 s3 counted",
      "  1.2  31-60  #5 s3 counted",
    ],
    end: "ended at 0:03:31, with 60 of 60",
    totals: [26, 34, 0],
  })
}

test "a recheck sends the boxes that the other scanner reads, and lists the rest" with scenarios {
  lines = """
    layout farm mayor
    scanner s1 60 town farm
    scanner s2 60 town
    batch 1 town 60
    batch 2 farm 40
    at 0s misread s1
    at 10m recheck s1 s2
    at 15m recheck s1 s2
    """
  expect_report(lines, Report {
    log: """
      0:00:00 * s1 will misread its next scan
      0:00:00   box 1 goes to s1 on ticket 1
      0:00:00   box 2 goes to s1 on ticket 2
      0:01:30   s1 reports 60 sheets in box 1 on ticket 1: accepted
      0:02:10   s1 reports 40 sheets in box 2 on ticket 2: accepted
      0:10:00 * staff ask to recheck s1 on s2
      0:10:00   box 1 goes to s2 on ticket 3, as staff asked
      0:11:30   s2 reports 60 sheets in box 1 on ticket 3: accepted in place of the earlier scan
      0:15:00 * staff ask to recheck s1 on s2
      0:15:00   the order is refused: that scanner isn't configured for its layout
      """,
    for_review: [
      "Box 1, ticket 1 on s1: replaced by a rescan that differs: mayor ada +2, mayor bo +4, mayor (blank) -6.",
    ],
    not_rechecked: ["Box 2 counts by ticket 2 on s1."],
    refused: ["0:15:00 recheck s1 on s2: that scanner isn't configured for its layout"],
    ancestry: ["1  1-60  #1 s1 replaced, #3 s2 counted", "2  1-40  #2 s1 counted"],
    end: "ended at 0:15:00, with 100 of 100",
    totals: [44, 54, 2],
  })
}

test "a rechecked box stays at a slow scanner, and its result ends a sign-off" with scenarios {
  lines = """
    {two_scanners}
    scanner s3 10 town
    scanner s4 60 town
    batch 1 town 120
    at 0s misfeed s1
    at 10m sign 1
    at 11m recheck s2 s3
    """
  expect_report(lines, Report {
    for_review: [
      "Box 1, ticket 1 on s1: held, with 119 sheets in place of 120. Its sheets count by another scan.",
    ],
    ancestry: ["1  1-120  #1 s1 held, #2 s2 replaced, #3 s3 counted"],
    end: "ended at 0:23:31, with 120 of 120",
    totals: [49, 69, 2],
  })
}

test "two doubted scanners can recheck each other" with scenarios {
  lines = """
    {two_scanners}
    batch 1 town 60
    batch 2 town 60
    at 5m recheck s1 s2
    at 5m recheck s2 s1
    """
  expect_report(lines, Report {
    ancestry: ["1  1-60  #1 s1 replaced, #3 s2 counted", "2  1-60  #2 s2 replaced, #4 s1 counted"],
    end: "ended at 0:06:31, with 120 of 120",
    totals: [52, 66, 2],
  })
}

test "a recheck has to name two different scanners" with scenarios {
  (orders, complaint) = each(
    ("at 5m recheck s1 s1", "line 7: s1 can't be rechecked on itself"),
    ("at 5m recheck s1 s2\nat 6m recheck s1 s9", "line 8: there's no scanner s9"),
  )
  expect_complaint("{two_scanners}\nbatch 1 town 60\n{orders}", complaint)
}

test "a box that a jam sends back to the doubted scanner is listed as not rechecked"
    with scenarios {
  lines = """
    {two_scanners}
    batch 1 town 60
    at 0s misread s1
    at 4m jam s2 2m
    at 5m misread s1
    at 5m recheck s1 s2
    """
  expect_report(lines, Report {
    not_rechecked: ["Box 1 counts by ticket 3 on s1."],
    ancestry: ["1  1-60  #1 s1 replaced, #3 s1 counted"],
    hand_count: "differs: mayor ada +2, mayor bo +4, mayor (blank) -6",
    end: "ended at 0:06:31, with 60 of 60",
    totals: [24, 30, 6],
  })
}

test "a doubted scanner's result that arrives after the order is listed as not rechecked"
    with scenarios {
  lines = """
    {two_scanners}
    batch 1 town 60
    batch 2 town 60
    batch 3 town 60
    at 2m misread s1
    at 2m stall s1 60s
    at 2m40s recheck s1 s2
    """
  expect_report(lines, Report {
    not_rechecked: ["Box 3 counts by ticket 3 on s1."],
    ancestry: [
      "1  1-60  #1 s1 replaced, #4 s2 counted",
      "2  1-60  #2 s2 counted",
      "3  1-60  #3 s1 counted",
    ],
    hand_count: "differs: mayor ada +2, mayor bo +4, mayor (blank) -6",
    end: "ended at 0:04:11, with 180 of 180",
    totals: [79, 93, 8],
  })
}

test "a box whose recheck an amendment ends is listed as not rechecked" with scenarios {
  lines = """
    {two_scanners}
    batch 1 town 60
    at 0s misread s1
    at 5m recheck s1 s2
    at 5m10s amend 1 0
    at 5m20s amend 1 60
    """
  expect_report(lines, Report {
    not_rechecked: ["Box 1 counts by ticket 1 on s1."],
    amendments: [
      "0:05:10 batch 1: 0 sheets in place of 60",
      "0:05:20 batch 1: 60 sheets in place of 0",
    ],
    ancestry: ["1  1-60  #1 s1 counted"],
    hand_count: "differs: mayor ada +2, mayor bo +4, mayor (blank) -6",
    end: "ended at 0:05:20, with 60 of 60",
    totals: [24, 30, 6],
  })
}

test "a held result isn't a recheck, and a sign-off doesn't stand in for one" with scenarios {
  lines = """
    {two_scanners}
    batch 1 town 60
    at 0s misread s1
    at 4m misfeed s2
    at 5m misread s1
    at 5m recheck s1 s2
    at 10m sign 1
    """
  expect_report(lines, Report {
    not_rechecked: ["Box 1 counts by ticket 3 on s1."],
    signed_off: [
      "Box 1, ticket 2 on s2: held, with 59 sheets in place of 60. Its sheets count by another scan.",
    ],
    ancestry: ["1  1-60  #1 s1 replaced, #2 s2 held, #3 s1 counted"],
    hand_count: "differs: mayor ada +2, mayor bo +4, mayor (blank) -6",
    end: "ended at 0:10:00, with 60 of 60",
    totals: [24, 30, 6],
  })
}
