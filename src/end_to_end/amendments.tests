// Staff amend the intake record, and sign batches off.
import server/scenarios
import ./helpers { Report, expect_complaint, expect_report, two_scanners }

test "an amendment holds a counted result, and the box is rescanned" with scenarios {
  lines = "{two_scanners}\nbatch 1 town 60 actual 61\nat 0s misfeed s1\nat 5m amend 1 61"
  expect_report(lines, Report {
    for_review: [
      "Box 1, ticket 1 on s1: held, with 60 sheets in place of 61. Its sheets count by another scan.",
    ],
    amendments: ["0:05:00 batch 1: 61 sheets in place of 60"],
    ancestry: ["1  1-61  #1 s1 held, #2 s2 counted"],
    end: "ended at 0:06:32, with 61 of 61",
    totals: [26, 35, 0],
  })
}

test "a result that's heard after an amendment is judged by it" with scenarios {
  lines = "{two_scanners}\nbatch 1 town 60 actual 61\nat 1m20s stall s1 40s\nat 1m50s amend 1 61"
  expect_report(lines, Report {
    amendments: ["0:01:50 batch 1: 61 sheets in place of 60"],
    ancestry: ["1  1-61  #1 s1 counted"],
    end: "ended at 0:02:01, with 61 of 61",
    totals: [26, 35, 0],
  })
}

test "only the last part of a batch can be amended" with scenarios {
  lines = """
    {two_scanners}
    batch 1 town 120 actual 125
    at 10s divide 1
    at 9m amend 1.1 59
    at 10m amend 1.2 65
    """
  expect_report(lines, Report {
    amendments: ["0:10:00 batch 1: 125 sheets in place of 120"],
    refused: ["0:09:00 amend box 1.1 to 59 sheets: it doesn't hold its batch's last sheet"],
    ancestry: [
      "1      1-125",
      "  1.1  1-60    #2 s1 counted",
      "  1.2  61-125  #3 s2 replaced, #4 s1 counted",
    ],
    end: "ended at 0:10:00, with 125 of 125",
    totals: [54, 69, 2],
  })
}

test "a box can't be amended to fewer than no sheets" with scenarios {
  expect_complaint(
    "{two_scanners}\nbatch 1 town 60\nat 5m amend 1 -3",
    "line 7: '-3' isn't a whole number from 0 to 4,294,967,295",
  )
}

test "a part that's past the amended end is empty" with scenarios {
  lines = """
    {two_scanners}
    batch 1 town 120 actual 50
    at 10s divide 1
    at 10m amend 1 50
    at 11m rescan 1.2
    """
  expect_report(lines, Report {
    amendments: ["0:10:00 batch 1: 50 sheets in place of 120"],
    refused: ["0:11:00 rescan box 1.2: it's empty"],
    ancestry: [
      "1      1-50",
      "  1.1  1-50   #2 s1 replaced, #5 s2 counted",
      "  1.2  empty  #3 s2 replaced, #4 s1 spare",
    ],
    end: "ended at 0:11:00, with 50 of 50",
    totals: [22, 28, 0],
  })
}

test "a part that's emptied and never scanned is listed for review" with scenarios {
  lines = "{two_scanners}\nbatch 1 town 120\nat 0s divide 1\nat 1m amend 1 60"
  expect_report(lines, Report {
    for_review: ["Box 1.2: emptied by an amendment, and never scanned."],
    amendments: ["0:01:00 batch 1: 60 sheets in place of 120"],
    ancestry: ["1      1-60", "  1.1  1-60   #1 s1 counted", "  1.2  empty"],
    end: "ended at 0:01:31, with 60 of 60",
    totals: [26, 34, 0],
  })
}

test "a batch that's emptied on the shelf and then refilled has its old place there"
    with scenarios {
  lines = """
    layout farm mayor
    scanner s1 60 town farm
    batch 1 farm 10
    batch 2 town 10
    batch 3 town 10
    batch 4 farm 10
    batch 5 town 10
    batch 6 farm 10
    at 0s amend 1 0
    at 10s amend 1 10
    at 20s move 6 s1
    """
  expect_report(lines, Report {
    log: """
      0:00:00 * staff ask to amend box 1 to 0 sheets
      0:00:00   batch 1 now has 0 sheets in place of 10
      0:00:00   box 2 goes to s1 on ticket 1
      0:00:00   box 3 goes to s1 on ticket 2
      0:00:10 * staff ask to amend box 1 to 10 sheets
      0:00:10   batch 1 now has 10 sheets in place of 0
      0:00:20 * staff ask to move box 6 to s1
      0:00:20   box 6 goes to s1 on ticket 3, as staff asked
      0:00:40   s1 reports 10 sheets in box 2 on ticket 1: accepted
      0:00:50   s1 reports 10 sheets in box 3 on ticket 2: accepted
      0:00:50   box 1 goes to s1 on ticket 4
      0:01:00   s1 reports 10 sheets in box 6 on ticket 3: accepted
      0:01:00   box 4 goes to s1 on ticket 5
      0:01:30   s1 reports 10 sheets in box 1 on ticket 4: accepted
      0:01:30   box 5 goes to s1 on ticket 6
      0:01:40   s1 reports 10 sheets in box 4 on ticket 5: accepted
      0:02:10   s1 reports 10 sheets in box 5 on ticket 6: accepted
      """,
    amendments: [
      "0:00:00 batch 1: 0 sheets in place of 10",
      "0:00:10 batch 1: 10 sheets in place of 0",
    ],
    end: "ended at 0:02:11, with 60 of 60",
    totals: [32, 27, 1],
  })
}

test "a box that's out makes its scanner as busy as its amended size says" with scenarios {
  lines = """
    {two_scanners}
    scanner s3 60 town
    batch 1 town 60
    batch 2 town 40 actual 90
    batch 3 town 80
    at 10s amend 2 90
    at 20s jam s1 1h
    """
  expect_report(lines, Report {
    log: """
      0:00:00   box 1 goes to s1 on ticket 1
      0:00:00   box 2 goes to s2 on ticket 2
      0:00:00   box 3 goes to s3 on ticket 3
      0:00:10 * staff ask to amend box 2 to 90 sheets
      0:00:10   batch 2 now has 90 sheets in place of 40
      0:00:20 * s1 jams for 1:00:00
      0:00:31   s1 is jammed
      0:00:31   box 1 is taken back from s1
      0:00:31   box 1 goes to s3 on ticket 4, since s1 is jammed
      0:01:50   s3 reports 80 sheets in box 3 on ticket 3: accepted
      0:02:00   s2 reports 90 sheets in box 2 on ticket 2: accepted
      0:02:50   s3 reports 60 sheets in box 1 on ticket 4: accepted
      """,
    amendments: ["0:00:10 batch 2: 90 sheets in place of 40"],
    end: "ended at 0:02:51, with 230 of 230",
    totals: [102, 122, 6],
  })
}

test "an amendment ends a review, which leaves nothing to sign off" with scenarios {
  lines = """
    {two_scanners}
    batch 1 town 60 actual 61
    at 10m amend 1 61
    at 11m amend 1 61
    at 12m sign 1
    """
  expect_report(lines, Report {
    amendments: ["0:10:00 batch 1: 61 sheets in place of 60"],
    refused: [
      "0:11:00 amend box 1 to 61 sheets: that's already its size",
      "0:12:00 sign off batch 1: it has nothing to review",
    ],
    ancestry: ["1  1-61  #1 s1 replaced, #2 s2 counted"],
    end: "ended at 0:12:00, with 61 of 61",
    totals: [26, 35, 0],
  })
}

test "a batch that's held after a wrong amendment can't be signed off" with scenarios {
  lines = "{two_scanners}\nbatch 1 town 60\nat 5m amend 1 59\nat 8m sign 1"
  expect_report(lines, Report {
    outstanding: ["1  town  59 sheets  held for review"],
    for_review: [
      "Box 1, ticket 1 on s1: held, with 60 sheets in place of 59.",
      "Box 1, ticket 2 on s2: held, with 60 sheets in place of 59.",
    ],
    amendments: ["0:05:00 batch 1: 59 sheets in place of 60"],
    refused: ["0:08:00 sign off batch 1: it isn't fully counted"],
    ancestry: ["1  1-59  #1 s1 held, #2 s2 held"],
    end: "ended at 0:08:00, with 0 of 59",
    totals: [0, 0, 0],
  })
}

test "a sign-off moves a batch's lines, until a new result comes" with scenarios {
  lines = """
    {two_scanners}
    batch 1 town 60
    batch 2 town 30
    at 0s misfeed s1
    at 0s misfeed s2
    at 10m sign 1
    at 10m sign 2
    at 11m rescan 2
    """
  expect_report(lines, Report {
    for_review: [
      "Box 2, ticket 2 on s2: held, with 29 sheets in place of 30. Its sheets count by another scan.",
    ],
    signed_off: [
      "Box 1, ticket 1 on s1: held, with 59 sheets in place of 60. Its sheets count by another scan.",
    ],
    ancestry: [
      "1  1-60  #1 s1 held, #4 s2 counted",
      "2  1-30  #2 s2 held, #3 s1 replaced, #5 s2 counted",
    ],
    end: "ended at 0:12:01, with 90 of 90",
    totals: [38, 50, 2],
  })
}

test "an amendment ends a sign-off, and undoing it doesn't bring the sign-off back" with scenarios {
  lines = """
    {two_scanners}
    batch 1 town 60
    at 0s misfeed s1
    at 5m sign 1
    at 6m amend 1 59
    at 7m amend 1 60
    """
  expect_report(lines, Report {
    log: """
      0:00:00 * s1 will skip a sheet in its next scan
      0:00:00   box 1 goes to s1 on ticket 1
      0:01:30   s1 reports 59 sheets in box 1 on ticket 1: held for review
      0:01:30   box 1 goes to s2 on ticket 2, since its count was wrong
      0:03:00   s2 reports 60 sheets in box 1 on ticket 2: accepted
      0:05:00 * staff ask to sign off batch 1
      0:05:00   batch 1 is signed off
      0:06:00 * staff ask to amend box 1 to 59 sheets
      0:06:00   batch 1 now has 59 sheets in place of 60
      0:06:00   the sign-off of batch 1 lapses
      0:06:00   s1's result of 59 sheets in box 1 on ticket 1 is judged again: accepted
      0:06:00   s2's result of 60 sheets in box 1 on ticket 2 is judged again: held for review
      0:07:00 * staff ask to amend box 1 to 60 sheets
      0:07:00   batch 1 now has 60 sheets in place of 59
      0:07:00   s1's result of 59 sheets in box 1 on ticket 1 is judged again: held for review
      0:07:00   s2's result of 60 sheets in box 1 on ticket 2 is judged again: accepted
      """,
    for_review: [
      "Box 1, ticket 1 on s1: held, with 59 sheets in place of 60. Its sheets count by another scan.",
    ],
    amendments: [
      "0:06:00 batch 1: 59 sheets in place of 60",
      "0:07:00 batch 1: 60 sheets in place of 59",
    ],
    end: "ended at 0:07:00, with 60 of 60",
    totals: [26, 34, 0],
  })
}

test "boxes that were never scanned follow their batch's other lines, and are signed off"
    with scenarios {
  lines = """
    {two_scanners}
    batch 1 town 120
    batch 2 town 40
    batch 3 town 40
    at 0s divide 1
    at 0s misfeed s1
    at 10s amend 1 60
    at 10s amend 2 0
    at 20s amend 3 0
    at 10m sign 1
    at 11m sign 3
    """
  expect_report(lines, Report {
    for_review: ["Box 2: emptied by an amendment, and never scanned."],
    signed_off: [
      "Box 1.1, ticket 1 on s1: held, with 59 sheets in place of 60. Its sheets count by another scan.",
      "Box 1.2: emptied by an amendment, and never scanned.",
      "Box 3: emptied by an amendment, and never scanned.",
    ],
    amendments: [
      "0:00:10 batch 1: 60 sheets in place of 120",
      "0:00:10 batch 2: 0 sheets in place of 40",
      "0:00:20 batch 3: 0 sheets in place of 40",
    ],
    ancestry: [
      "1      1-60",
      "  1.1  1-60   #1 s1 held, #5 s2 counted",
      "  1.2  empty",
      "2      empty",
      "3      empty",
    ],
    end: "ended at 0:11:00, with 60 of 60",
    totals: [26, 34, 0],
  })
}
