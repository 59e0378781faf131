// Lets a test of the central node force a search that it would have skipped.
pub fn call_for_rescue(edit station: Station) { station.calls_for_rescue = true }
