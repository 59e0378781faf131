import ./samples { ash, birch }

const declarations = """
  contest Mayor Okafor Lindqvist Reyes
  contest Levy Yes No
  layout town Mayor Levy
  layout rural Levy
  layout overseas Mayor
  scanner Ash 60 town rural  # A comment.
  scanner Birch 60 town

  scanner Cedar 60 town
  batch 1 town 200

  """

const other_lines = """
  batch 2 rural 50 actual 49
  delay 2s 1m
  loss 10%
  repeats 5
  at 1h2m3s jam Ash 10m
  at 0s outage Birch 1h
  at 1m speed Ash 20
  at 1m misfeed Ash
  at 1m misread Birch
  at 2m cut Ash 5s
  at 2m stall Ash 90s
  at 3m rescan 01
  at 3m divide 2.1
  at 3m move 1.2.1 Birch
  at 4m amend 2.2 0
  at 5m sign 02
  at 6m recheck Birch Ash
  """

test "every kind of line is read" {
  script: List<(Duration, Event)> = [
    (3723s, :scanner_fault(ash, :jam(10m))),
    (0s, :scanner_fault(birch, :outage(1h))),
    (1m, :scanner_fault(ash, :speed(20))),
    (1m, :scanner_fault(ash, :misfeed)),
    (1m, :scanner_fault(birch, :misread)),
    (2m, :link_fault(ash, :cut(5s))),
    (2m, :link_fault(ash, :stall(90s))),
    (3m, :order(:for_box("1", :rescan))),
    (3m, :order(:for_box("2.1", :divide))),
    (3m, :order(:for_box("1.2.1", :move(birch)))),
    (4m, :order(:for_box("2.2", :amend(0)))),
    (5m, :order(:for_box("2", :sign))),
    (6m, :order(:recheck(birch, ash))),
  ]
  expect parse("{declarations}{other_lines}") == Scenario {
    setup: samples.county_with([("town", 200), ("rural", 50)]),
    actual_sheets: [200, 49],
    conditions: Conditions { min_delay: 2s, max_delay: 1m, loss: 10, repeats: 5 },
    script: script.map(((at, event)) => Scripted { at, event }),
  }
}

test "a file from Windows reads the same" {
  expect parse("\u{feff}{declarations.replace("\n", "\r\n")}") == parse(declarations)
}

// These are all of Unicode's ways to end a line.
const line_ends: List<Text> = [
  "\n",
  "\r\n",
  "\r",
  "\u{b}",
  "\u{c}",
  "\u{85}",
  "\u{2028}",
  "\u{2029}",
]

test "however a line ends, the next one is read or the file is refused" {
  first = each("", "# A comment", "contest Sheriff Ames", "batch 3 town 5  # A comment")
  end = each(line_ends)
  second = "batch 2 town 50"
  scenario = parse("{declarations}{first}{end}{second}") catch e {
    expect e.line == 11 and not end.ends_with("\n")
    return
  }

  expect scenario == parse("{declarations}{first}\n{second}")
}

test "a batch after a lone carriage return isn't lost in the comment before it" {
  expect complaint("# Late arrivals\rbatch 2 town 50")
    == "11: this has a line break that isn't LF or CR LF"
}

fn complaint(line: Str) -> Text {
  _ = parse("{declarations}{line}") catch e { return "{e.line}: {e.reason}" }
  "no complaint"
}

test complaint {
  "batch 01 town 5"            => "11: there's already a batch 1"
  "batch 2 city 5"             => "11: there's no layout city"
  "batch 2 town 0"             => "11: '0' isn't a whole number from 1 to 4,294,967,295"
  "batch 2 town 4294967296"    => "11: '4294967296' isn't a whole number from 1 to 4,294,967,295"
  "batch 2 town"               => "11: expected: batch NUMBER LAYOUT SHEETS [actual SHEETS]"
  "contest Levy For Against"   => "11: there's already a contest Levy"
  "contest Sheriff"            => "11: expected: contest NAME CANDIDATE..."
  "contest Sheriff Ames\u{1b}" => "11: this has a control character"
  "layout city Mayor Mayor"    => "11: Mayor is listed twice"
  "layout city Sheriff"        => "11: there's no contest Sheriff"
  "layout town Levy"           => "11: there's already a layout town"
  "scanner Ash 60 town"        => "11: there's already a scanner Ash"
  "delay 5s 4s"                => "11: the least delay is above the most"
  "loss 101"                   => "11: '101' isn't a whole number from 0 to 100"
  "at 5 misfeed Ash"           => "11: '5' isn't a time such as 45s, 10m or 1h30m"
  "at 5s1m misfeed Ash"        => "11: '5s1m' isn't a time such as 45s, 10m or 1h30m"
  "at 5m jam Elm 1m"           => "11: there's no scanner Elm"
  "jam Ash 1m"                 => "11: expected: at TIME jam SCANNER LENGTH"
  "at 5m rescan 2.1"           => "11: there's no batch 2"
  "at 5m divide 1.3"           => "11: '1.3' isn't a box such as 12, 12.1 or 12.2.1"
  "at 5m amend 1"              => "11: expected: at TIME amend BOX SHEETS"
  "at 5m amend 2 10"           => "11: there's no batch 2"
  "at 5m amend 1 4294967296"   => "11: '4294967296' isn't a whole number from 0 to 4,294,967,295"
  "at 5m sign 1 2"             => "11: expected: at TIME sign BATCH"
  "at 5m sign 2"               => "11: there's no batch 2"
  "at 5m sign 1.2"             => "11: '1.2' is a part, and only a whole batch can be signed off"
  "at 5m recheck Ash"          => "11: expected: at TIME recheck SCANNER OTHER"
  "at 5m recheck Ash on Birch" => "11: expected: at TIME recheck SCANNER OTHER"
  "recheck Ash Birch"          => "11: expected: at TIME recheck SCANNER OTHER"
  "at 5m recheck Elm Ash"      => "11: there's no scanner Elm"
  "at 5m recheck Elm Elm"      => "11: there's no scanner Elm"
  "at 5m recheck Ash Ash"      => "11: Ash can't be rechecked on itself"
  "at 5m batch 2 town 20"      => "11: 'batch' sets up the night, so it can't be given a time"
  "at 5m flood Ash"            => "11: unknown word 'flood'"
}

test "every kind of line that needs no time says that it can't be given one" {
  line = each("{declarations}{other_lines}".lines().map(text => copy text))
  keyword = line.words().first() else return
  if keyword == "at" { return }
  expect complaint("at 5m {each(line, keyword)}")
    == "11: '{keyword}' sets up the night, so it can't be given a time"
}

test "bytes that aren't text are refused" {
  expect parse(['\n', 0xff]) fails BadScenario { line: 2, reason: "this isn't UTF-8" }
}
