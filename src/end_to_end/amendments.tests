// Staff amend the intake record, and sign batches off.
import server/scenarios
import ./helpers { Report, expect_complaint, expect_report, two_scanners }

test "an amendment holds a counted result, and the box is rescanned" with scenarios {
  lines = "{two_scanners}\nbatch 1 town 60 actual 61\nat 0s misfeed s1\nat 5m amend 1 61"
  expect_report(lines, Report {
    for_review: [
      "Box 1, ticket 1 on s1: held, with 60 sheets in place of 61. Its sheets count by another scan.",
    ],
    amendments: ["0:05:00 batch 1: 61 sheets in place of 60"],
    ancestry: ["1  1-61  #1 s1 held, #2 s2 counted"],
    end: "ended at 0:06:32, with 61 of 61",
    totals: [26, 35, 0],
  })
}

test "a result that's heard after an amendment is judged by it" with scenarios {
  lines = "{two_scanners}\nbatch 1 town 60 actual 61\nat 1m20s stall s1 40s\nat 1m50s amend 1 61"
  expect_report(lines, Report {
    amendments: ["0:01:50 batch 1: 61 sheets in place of 60"],
    ancestry: ["1  1-61  #1 s1 counted"],
    end: "ended at 0:02:01, with 61 of 61",
    totals: [26, 35, 0],
  })
}

test "only the last part of a batch can be amended" with scenarios {
  lines = """
    {two_scanners}
    batch 1 town 120 actual 125
    at 10s divide 1
    at 9m amend 1.1 59
    at 10m amend 1.2 65
    """
  expect_report(lines, Report {
    amendments: ["0:10:00 batch 1: 125 sheets in place of 120"],
    refused: ["0:09:00 amend box 1.1 to 59 sheets: it doesn't hold its batch's last sheet"],
    ancestry: [
      "1      1-125",
      "  1.1  1-60    #2 s1 counted",
      "  1.2  61-125  #3 s2 replaced, #4 s1 counted",
    ],
    end: "ended at 0:10:00, with 125 of 125",
    totals: [54, 69, 2],
  })
}

test "a box can't be amended to fewer than no sheets" with scenarios {
  expect_complaint(
    "{two_scanners}\nbatch 1 town 60\nat 5m amend 1 -3",
    "line 7: '-3' isn't a whole number from 0 to 4,294,967,295",
  )
}

test "a part that's past the amended end is empty" with scenarios {
  lines = """
    {two_scanners}
    batch 1 town 120 actual 50
    at 10s divide 1
    at 10m amend 1 50
    at 11m rescan 1.2
    """
  expect_report(lines, Report {
    amendments: ["0:10:00 batch 1: 50 sheets in place of 120"],
    refused: ["0:11:00 rescan box 1.2: it's empty"],
    ancestry: [
      "1      1-50",
      "  1.1  1-50   #2 s1 replaced, #5 s2 counted",
      "  1.2  empty  #3 s2 replaced, #4 s1 spare",
    ],
    end: "ended at 0:11:00, with 50 of 50",
    totals: [22, 28, 0],
  })
}

test "a part that's emptied and never scanned is listed for review" with scenarios {
  lines = "{two_scanners}\nbatch 1 town 120\nat 0s divide 1\nat 1m amend 1 60"
  expect_report(lines, Report {
    for_review: ["Box 1.2: emptied by an amendment, and never scanned."],
    amendments: ["0:01:00 batch 1: 60 sheets in place of 120"],
    ancestry: ["1      1-60", "  1.1  1-60   #1 s1 counted", "  1.2  empty"],
    end: "ended at 0:01:31, with 60 of 60",
    totals: [26, 34, 0],
  })
}

test "an amendment ends a review, which leaves nothing to sign off" with scenarios {
  lines = """
    {two_scanners}
    batch 1 town 60 actual 61
    at 10m amend 1 61
    at 11m amend 1 61
    at 12m sign 1
    """
  expect_report(lines, Report {
    amendments: ["0:10:00 batch 1: 61 sheets in place of 60"],
    refused: [
      "0:11:00 amend box 1 to 61 sheets: that's already its size",
      "0:12:00 sign off batch 1: it has nothing to review",
    ],
    ancestry: ["1  1-61  #1 s1 replaced, #2 s2 counted"],
    end: "ended at 0:12:00, with 61 of 61",
    totals: [26, 35, 0],
  })
}

test "a batch that's held after a wrong amendment can't be signed off" with scenarios {
  lines = "{two_scanners}\nbatch 1 town 60\nat 5m amend 1 59\nat 8m sign 1"
  expect_report(lines, Report {
    outstanding: ["1  town  59 sheets  held for review"],
    for_review: [
      "Box 1, ticket 1 on s1: held, with 60 sheets in place of 59.",
      "Box 1, ticket 2 on s2: held, with 60 sheets in place of 59.",
    ],
    amendments: ["0:05:00 batch 1: 59 sheets in place of 60"],
    refused: ["0:08:00 sign off batch 1: it isn't fully counted"],
    ancestry: ["1  1-59  #1 s1 held, #2 s2 held"],
    end: "ended at 0:08:00, with 0 of 59",
    totals: [0, 0, 0],
  })
}

test "a sign-off moves a batch's lines, until a new result comes" with scenarios {
  lines = """
    {two_scanners}
    batch 1 town 60
    batch 2 town 30
    at 0s misfeed s1
    at 0s misfeed s2
    at 10m sign 1
    at 10m sign 2
    at 11m rescan 2
    """
  expect_report(lines, Report {
    for_review: [
      "Box 2, ticket 2 on s2: held, with 29 sheets in place of 30. Its sheets count by another scan.",
    ],
    signed_off: [
      "Box 1, ticket 1 on s1: held, with 59 sheets in place of 60. Its sheets count by another scan.",
    ],
    ancestry: [
      "1  1-60  #1 s1 held, #4 s2 counted",
      "2  1-30  #2 s2 held, #3 s1 replaced, #5 s2 counted",
    ],
    end: "ended at 0:12:01, with 90 of 90",
    totals: [38, 50, 2],
  })
}

test "boxes that were never scanned follow their batch's other lines, and are signed off"
    with scenarios {
  lines = """
    {two_scanners}
    batch 1 town 120
    batch 2 town 40
    batch 3 town 40
    at 0s divide 1
    at 0s misfeed s1
    at 10s amend 1 60
    at 10s amend 2 0
    at 20s amend 3 0
    at 10m sign 1
    at 11m sign 3
    """
  expect_report(lines, Report {
    for_review: ["Box 2: emptied by an amendment, and never scanned."],
    signed_off: [
      "Box 1.1, ticket 1 on s1: held, with 59 sheets in place of 60. Its sheets count by another scan.",
      "Box 1.2: emptied by an amendment, and never scanned.",
      "Box 3: emptied by an amendment, and never scanned.",
    ],
    amendments: [
      "0:00:10 batch 1: 60 sheets in place of 120",
      "0:00:10 batch 2: 0 sheets in place of 40",
      "0:00:20 batch 3: 0 sheets in place of 40",
    ],
    ancestry: [
      "1      1-60",
      "  1.1  1-60   #1 s1 held, #5 s2 counted",
      "  1.2  empty",
      "2      empty",
      "3      empty",
    ],
    end: "ended at 0:11:00, with 60 of 60",
    totals: [26, 34, 0],
  })
}
