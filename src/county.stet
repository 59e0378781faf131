// What's fixed before the night begins: the ballots, the scanners and the intake record.

pub type Positive = u32 where it >= 1

// What the totals call a contest's blank ballots, so no candidate may have this name.
pub const blank_name = "(blank)"

pub data Contest { name: Text, candidates: List<Text> } where candidates.size >= 1

pub data ScannerSetup {
  name: Text,
  speed: Positive,  // in sheets a minute
  layouts: List<Text>,
}

// A line of the intake record.
pub data Batch { number: u32, layout: Text, sheets: Positive }

pub data County {
  contests: List<Contest> = [],
  layouts: Map<Text, List<Int>> = Map(),  // Each lists its contests by their positions.
  scanners: List<ScannerSetup> = [],
  intake: List<Batch> = [],
}

pub type ScannerId = index of County.scanners
