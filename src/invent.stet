// Makes up a county and its troubles, as the text of a scenario file.
import random
import ./county { Positive }

const ballots = """
  contest Commissioner Okafor Lindqvist Reyes
  contest Mayor Abara Whitlock
  contest Levy Yes No

  layout town Commissioner Mayor Levy
  layout valley Commissioner Levy
  layout hills Commissioner

  """

const layouts: List<Text> = ["town", "valley", "hills"]
const trees: List<Text> = ["Ash", "Birch", "Cedar", "Elm", "Fir", "Hazel", "Larch", "Maple"]

// About how long a batch keeps a scanner busy, so that the troubles fall within the count.
const seconds_per_batch = 180

pub fn invent(seed: Int, scanners: Positive, batches: Positive) -> Text {
  var rng = random.new(seed), text = "# An invented county, from seed {seed}.\n{ballots}\n"

  // The first scanner reads every layout, and each other one lacks one of them.
  for at in 0..scanners {
    lacking = if at == 0 { none } else { rng.choice(layouts) }
    configured = layouts.filter(layout => layout != lacking).join(" ")
    text.add("scanner {scanner_name(at)} {10 * rng.between(5, 12)} {configured}\n")
  }

  text.add("\n")
  for number in 1..=batches {
    sheets = rng.between(40, 400)
    actual = if rng.below(25) == 0 { " actual {sheets + [-2, -1, 1][rng.below(3)]}" } else { "" }
    text.add("batch {number} {layouts[rng.below(layouts.size)]} {sheets}{actual}\n")
  }

  text.add("\ndelay 1s {rng.between(5, 40)}s\nloss {rng.below(20)}%\nrepeats {rng.below(10)}%\n\n")
  length = Int(batches).ceil_div(scanners) * seconds_per_batch
  times = List.filled_by(2 + batches / 3, _ => rng.below(length)).sorted()
  for time in times {
    text.add("at {time / 60}m{time % 60}s {invent_event(edit rng, scanners, batches)}\n")
  }

  text
}

fn invent_event(edit rng: random.Rng, scanners: Positive, batches: Positive) -> Text {
  scanner = scanner_name(rng.below(scanners))
  minutes = rng.between(2, 8)
  match rng.below(12) {
    0..=2 => "jam {scanner} {minutes}m"
    3 => "outage {scanner} {minutes}m"
    4 => "cut {scanner} {minutes}m"
    5 | 6 => "stall {scanner} {minutes}m"
    7 => "speed {scanner} {10 * rng.between(2, 12)}"
    8 | 9 => "misfeed {scanner}"
    10 => "misread {scanner}"
    else => "rescan {rng.between(1, batches)}"
  }
}

fn scanner_name(at: Size) -> Text {
  round = at / trees.size
  trees[at % trees.size] + if round == 0 { "" } else { "{round + 1}" }
}
