import ./ledger { BoxId, Ledger }
import ./samples

type Recorded = u32 where 2 <= it <= 40
type Actual = u32 where it <= 50

fn Stack.all_marks(self) -> List<List<Choice>> {
  List.filled_by(@size, sheet => @marks(u32(sheet)))
}

test "dividing a box keeps its paper, whatever the intake record says" (
  seed: Int,
  recorded: Recorded,
  actual: Actual,
) {
  setup = samples.county_with([("town", recorded)])
  paper = Paper { seed, actual_sheets: [actual] }
  whole = Ledger.new(setup.intake).boxes[BoxId(0)].label
  (front, back) = whole.halves(recorded)

  expect paper.stack_in(setup, whole).size == actual
  expect paper.stack_in(setup, whole).all_marks()
    == paper.stack_in(setup, front).all_marks() + paper.stack_in(setup, back).all_marks()
}

test "each sheet has one choice in each contest, and every choice gets some" {
  votes = samples.town_stack(500).count_by_hand()
  expect votes.size == 7
  for contest in 0..2 {
    expect votes.entry_list()
        .filter(entry => entry.key.contest == contest)
        .sum(entry => entry.value)
      == 500
  }
}
