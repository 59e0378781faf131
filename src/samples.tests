// A small county that several modules' tests share.
import ./county { Batch, Contest, County, Positive, ScannerId, ScannerSetup }
import ./ledger { BoxId, Ledger }
import ./paper { Paper, Stack }

pub const ash = ScannerId(0)
pub const birch = ScannerId(1)
pub const cedar = ScannerId(2)

// The batches are numbered from 1. Only Ash reads the rural layout, and nothing reads overseas.
pub fn county_with(batches: [(Str, Positive)]) -> County {
  var intake = List<Batch>()
  for at, (layout, sheets) in batches { intake.push(Batch { number: u32(at + 1), layout, sheets }) }

  County {
    contests: [
      Contest { name: "Mayor", candidates: ["Okafor", "Lindqvist", "Reyes"] },
      Contest { name: "Levy", candidates: ["Yes", "No"] },
    ],
    layouts: Map.of_pairs([("town", [0, 1]), ("rural", [1]), ("overseas", [0])]),
    scanners: [
      ScannerSetup { name: "Ash", speed: 60, layouts: ["town", "rural"] },
      ScannerSetup { name: "Birch", speed: 60, layouts: ["town"] },
      ScannerSetup { name: "Cedar", speed: 60, layouts: ["town"] },
    ],
    intake,
  }
}

pub fn town_stack(sheets: Positive) -> Stack {
  setup = county_with([("town", sheets)])
  Paper { seed: 1, actual_sheets: [sheets] }.stack_in(
    setup,
    Ledger.new(setup.intake).boxes[BoxId(0)].label,
  )
}
