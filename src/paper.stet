// The simulated ballots. Only scanners read them, so the central node knows only what they
// report. A sheet's marks follow from the seed and its place in its batch, and so aren't stored.
import random
import ./county { County }
import ./labels { Label }
import ./scans { Choice, Votes }

const blank_percent = 3

pub data Paper {
  seed: Int,
  actual_sheets: List<u32>,  // What each batch really has, which the intake record may get wrong.
}

// The sheets that are really in one box.
pub type Stack {
  batch_seed: i128,
  sheets_before: u32,
  pub readonly size: u32,
  contests: List<PrintedContest>,
}

data PrintedContest { contest: Int, candidates: Int }

// Staff divide a batch by counting from the top, so any shortage or surplus ends up at the bottom.
pub fn Paper.stack_in(self, setup: County, label: Label) -> Stack {
  batch = setup.intake[label.batch]
  actual = @actual_sheets[label.batch]
  sheets_before = u32(min(label.first - 1, Int(actual)))
  Stack {
    batch_seed: (i128(@seed) << 32) + batch.number,
    sheets_before,
    size: u32(label.sheets(actual)),
    contests: setup.layouts[label.layout].map(contest => PrintedContest {
      contest,
      candidates: setup.contests[contest].candidates.size,
    }),
  }
}

// Returns a sheet's choice in each of its contests. Sheet 0 is on top.
pub fn Stack.marks(self, sheet: u32) -> List<Choice> {
  require sheet < @size

  var rng = random.stream(@batch_seed, Int(@sheets_before) + sheet)
  @contests.map(printed => Choice {
    contest: printed.contest,
    candidate: if rng.below(100) < blank_percent { none } else { rng.below(printed.candidates) },
  })
}

pub fn Stack.count_by_hand(self) -> Votes {
  var votes = Votes()
  for sheet in 0..@size {
    for choice in @marks(sheet) { votes.increment(choice) }
  }

  votes
}
