// Reads a scenario file, which README.md describes. A name has to be declared before it's used.
import ./central { Order }
import ./county { Batch, Contest, Positive, ScannerId, ScannerSetup, blank_name }
import ./network { Conditions, Percent }
import ./scenario { Event, Scenario, Scripted }

pub data BadScenario { line: Int, reason: Text }

data BadLine { reason: Text }

type Parser { scenario: Scenario = Scenario {}, batch_numbers: Set<u32> = Set() }

pub fn parse(input: [u8]) -> Scenario {
  var parser = Parser {}, line = 0
  for bytes in input.split('\n') {
    line += 1
    parser.read_line(bytes) catch e { fail BadScenario { line, reason: e.reason } }
  }

  parser.scenario
}

fn refuse(reason: Str) -> never { fail BadLine { reason } }

fn Parser.read_line(edit self, bytes: [u8]) {
  text = bytes.utf8() else refuse("this isn't UTF-8")

  // An editor would show what follows as a line of its own, which a comment here would swallow.
  if text.trim().char_list().any(char => is_line_break(char)) {
    refuse("this has a line break that isn't LF or CR LF")
  }

  words = text.trim_prefix("\u{feff}").cut('#').0.words().list()

  // Names are printed in the report, where a control character could forge a line.
  if words.any(word => word.char_list().any(char => char.is_unsafe_to_print())) {
    refuse("this has a control character")
  }

  match words {
    [] => {}
    ["contest", name, _, ..] => @add_contest(name, words[2..])
    ["layout", name, _, ..] => @add_layout(name, words[2..])
    ["scanner", name, speed, _, ..] => @add_scanner(name, speed, words[3..])
    ["batch", number, layout, sheets] => @add_batch(number, layout, sheets, actual: sheets)
    ["batch", number, layout, sheets, "actual", actual] =>
      @add_batch(number, layout, sheets, actual)
    ["delay", least, most] => @set_delay(duration(least), duration(most))
    ["loss", rate] => @scenario.conditions.loss = percent(rate)
    ["repeats", rate] => @scenario.conditions.repeats = percent(rate)
    ["at", time, _, ..] =>
      @scenario.script.push(Scripted { at: duration(time), event: @event(words[2..]) })
    else => refuse(usage(words[0]))
  }
}

fn is_line_break(char: Char) -> Bool {
  char is '\r' | '\u{b}' | '\u{c}' | '\u{85}' | '\u{2028}' | '\u{2029}'
}

fn Parser.event(self, words: [Str]) -> Event {
  match words {
    ["jam", scanner, length] => :scanner_fault(@scanner(scanner), :jam(duration(length)))
    ["outage", scanner, length] => :scanner_fault(@scanner(scanner), :outage(duration(length)))
    ["speed", scanner, speed] => :scanner_fault(@scanner(scanner), :speed(positive(speed)))
    ["misfeed", scanner] => :scanner_fault(@scanner(scanner), :misfeed)
    ["misread", scanner] => :scanner_fault(@scanner(scanner), :misread)
    ["cut", scanner, length] => :link_fault(@scanner(scanner), :cut(duration(length)))
    ["stall", scanner, length] => :link_fault(@scanner(scanner), :stall(duration(length)))
    ["rescan", box] => :order(:for_box(@box_name(box), :rescan))
    ["divide", box] => :order(:for_box(@box_name(box), :divide))
    ["move", box, scanner] => :order(:for_box(@box_name(box), :move(@scanner(scanner))))
    ["amend", box, sheets] => :order(:for_box(@box_name(box), :amend(whole_number(sheets, 0))))
    ["sign", batch] => :order(:for_box(@batch_name(batch), :sign))
    ["recheck", doubted, other] => {
      order = Order.recheck(@scanner(doubted), @scanner(other))
      if doubted == other { refuse("{doubted} can't be rechecked on itself") }
      :order(order)
    }
    ["contest" | "layout" | "scanner" | "batch" | "delay" | "loss" | "repeats", ..] =>
      refuse("'{words[0]}' sets up the night, so it can't be given a time")
    else => refuse(usage(words[0]))
  }
}

fn usage(keyword: Str) -> Text {
  match keyword {
    "contest" => "expected: contest NAME CANDIDATE..."
    "layout" => "expected: layout NAME CONTEST..."
    "scanner" => "expected: scanner NAME SPEED LAYOUT..."
    "batch" => "expected: batch NUMBER LAYOUT SHEETS [actual SHEETS]"
    "delay" => "expected: delay LEAST MOST"
    "loss" | "repeats" => "expected: {keyword} PERCENT"
    "at" => "expected: at TIME EVENT"
    "jam" | "outage" | "cut" | "stall" => "expected: at TIME {keyword} SCANNER LENGTH"
    "speed" => "expected: at TIME speed SCANNER SPEED"
    "misfeed" | "misread" => "expected: at TIME {keyword} SCANNER"
    "rescan" | "divide" => "expected: at TIME {keyword} BOX"
    "move" => "expected: at TIME move BOX SCANNER"
    "amend" => "expected: at TIME amend BOX SHEETS"
    "sign" => "expected: at TIME sign BATCH"
    "recheck" => "expected: at TIME recheck SCANNER OTHER"
    else => "unknown word '{keyword}'"
  }
}

fn Parser.add_contest(edit self, name: Str, candidates: [Str]) {
  require candidates.size >= 1

  edit contests = @scenario.setup.contests
  if contests.any(contest => contest.name == name) { refuse("there's already a contest {name}") }
  if candidates.has(blank_name) { refuse("a candidate can't be named {blank_name}") }
  contests.push(Contest { name, candidates: distinct_names(candidates) })
}

fn Parser.add_layout(edit self, name: Str, contests: [Str]) {
  edit setup = @scenario.setup
  if setup.layouts.has(name) { refuse("there's already a layout {name}") }
  positions = distinct_names(contests).map(
    wanted => setup.contests.find_where(contest => contest.name == wanted)
      else refuse("there's no contest {wanted}")
  )
  setup.layouts[name] = positions
}

fn Parser.add_scanner(edit self, name: Str, speed: Str, layouts: [Str]) {
  for layout in layouts { @check_layout(layout) }
  edit scanners = @scenario.setup.scanners
  if scanners.any(scanner => scanner.name == name) { refuse("there's already a scanner {name}") }
  scanners.push(ScannerSetup { name, speed: positive(speed), layouts: distinct_names(layouts) })
}

fn Parser.add_batch(edit self, number: Str, layout: Str, sheets: Str, actual: Str) {
  @check_layout(layout)
  batch = Batch { number: whole_number(number, 0), layout, sheets: positive(sheets) }
  if not @batch_numbers.add(batch.number) { refuse("there's already a batch {batch.number}") }
  @scenario.actual_sheets.push(whole_number(actual, 0))
  @scenario.setup.intake.push(batch)
}

fn Parser.set_delay(edit self, min_delay: Duration, max_delay: Duration) {
  if min_delay > max_delay { refuse("the least delay is above the most") }
  @scenario.conditions = Conditions { ..@scenario.conditions, min_delay, max_delay }
}

fn Parser.check_layout(self, name: Str) {
  if not @scenario.setup.layouts.has(name) { refuse("there's no layout {name}") }
}

fn Parser.scanner(self, name: Str) -> ScannerId {
  at = @scenario.setup.scanners.find_where(scanner => scanner.name == name)
  ScannerId(at else refuse("there's no scanner {name}"))
}

// Whether a part of a batch exists isn't known until the order is given.
fn Parser.box_name(self, word: Str) -> Text {
  pieces = word.split('.').list()
  number = whole_number(pieces[0], 0)
  if not @batch_numbers.has(number) { refuse("there's no batch {number}") }

  var name = "{number}"
  for half in pieces[1..] {
    if half is not "1" | "2" { refuse("'{word}' isn't a box such as 12, 12.1 or 12.2.1") }
    name.add(".{half}")
  }

  name
}

fn Parser.batch_name(self, word: Str) -> Text {
  name = @box_name(word)
  if name.has('.') {
    refuse("'{word}' is a part, and only a whole batch can be signed off")
  }

  name
}

fn distinct_names(names: [Str]) -> List<Text> {
  var seen = Set<Text>()
  for name in names {
    if not seen.add(name) { refuse("{name} is listed twice") }
  }

  seen.keys()
}

fn whole_number(word: Str, least: u32, most: u32 = u32.max_value()) -> u32 {
  if word.parse_digits(10) is some(number) and least <= number <= most { return u32(number) }
  refuse("'{word}' isn't a whole number from {least} to {Int(most).with_commas()}")
}

fn positive(word: Str) -> Positive { whole_number(word, 1) }

fn percent(word: Str) -> Percent { whole_number(word.trim_suffix("%"), 0, 100) }

fn duration(word: Str) -> Duration {
  parse_duration(word) else refuse("'{word}' isn't a time such as 45s, 10m or 1h30m")
}

fn parse_duration(word: Str) -> Duration? {
  var rest = word, seconds = 0
  for (unit, length) in [("h", 3600), ("m", 60), ("s", 1)] {
    (digits, some(after)) = rest.cut_text(unit) else continue
    seconds += Int(try u32.of(try digits.parse_digits(10))) * length
    rest = after
  }

  if not rest.is_empty() { return none }
  Duration.checked_from_micros(try seconds.checked_mul(1_000_000))
}
