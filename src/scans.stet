// The results that have come in for one box, and which of them stands. Any scan that's been heard
// of is a result. It's a good scan if its sheet count matches the intake record, and is held if
// not.

// A line of the totals: a candidate in a contest, or with none, that contest's blank ballots.
pub data Choice { contest: Int, candidate: Int? }

// A choice that nobody made may be left out.
pub type Votes = Map<Choice, Int>

// One pass of a box through a scanner. Each pass is ordered by a numbered ticket, so a higher
// ticket means a later scan, whenever its result arrives.
pub data Scan { ticket: Int, sheets: Int, votes: Votes }

pub type Verdict =
  | accepted  // It's the box's first good scan.
  | replaces  // It takes the place of an earlier scan.
  | outdated  // A later scan is already accepted.
  | held      // Its sheet count is wrong.
  | repeated  // The network had delivered it before.

// A result that was held and is now good, or the other way around.
pub data Reversal { ticket: Int, sheets: Int, verdict: Verdict }

pub type Scans {
  pub readonly expected_sheets: Size,
  pub readonly accepted: Scan? = none,
  pub readonly replaced: List<Scan> = [],
  pub readonly held: List<Scan> = [],
}
  // The accepted scan has the right sheet count, and is the latest one that does.
  claim if @accepted is some(scan) { scan.sheets == @expected_sheets }
  claim every earlier in @replaced { @accepted is some(scan) and earlier.ticket < scan.ticket }
  claim every earlier in @replaced { earlier.sheets == @expected_sheets }
  claim every scan in @held { scan.sheets != @expected_sheets }
  // No result is kept twice.
  claim every ticket: Int {
    times_in(@held, ticket) + times_in(@replaced, ticket)
      <= if @accepted?.ticket == ticket { 0 } else { 1 }
  }

pub spec fn times_in(scans: [Scan], ticket: Int) -> Int {
  scans.count(scan => scan.ticket == ticket)
}

pub fn Scans.new(expected_sheets: Size) -> Scans { Scans { expected_sheets } }

pub fn Scans.has_no_results(self) -> Bool {
  @accepted is none and @replaced.is_empty() and @held.is_empty()
}

// The scans that had the right sheet count.
pub spec fn Scans.good(self) -> [Scan] {
  if @accepted is some(scan) { @replaced + [scan] } else { @replaced }
}

pub fn Scans.has(self, ticket: Int) -> Bool {
  // `record` drops a result if this is true, so it must be true only of one that's been kept.
  claim result
    == ((@accepted is some(kept) and kept.ticket == ticket)
      or any scan in @replaced + @held { scan.ticket == ticket })

  @accepted?.ticket == ticket
    or @replaced.any(scan => scan.ticket == ticket)
    or @held.any(scan => scan.ticket == ticket)
}

// Returns the ticket of every result, good or held.
pub fn Scans.tickets(self) -> List<Int> {
  claim every ticket: Int { result.has(ticket) == @has(ticket) }

  var tickets = @held.map(scan => scan.ticket) + @replaced.map(scan => scan.ticket)
  if @accepted is some(scan) { tickets.push(scan.ticket) }
  tickets
}

pub fn Scans.record(edit self, scan: Scan) -> Verdict {
  claim is_recorded(scan, old self, self)
  claim is_verdict_on(scan, old self, result)

  // No result is lost.
  claim @has(scan.ticket)
  claim every ticket: Int {
    if (old self).has(ticket) { @has(ticket) }
  }

  if @has(scan.ticket) { return :repeated }
  if scan.sheets != @expected_sheets {
    @held.push(scan)
    return :held
  }

  if @accepted is some(later) and later.ticket > scan.ticket {
    @replaced.push(scan)
    return :outdated
  }

  earlier = replace(edit @accepted, scan) else return :accepted
  @replaced.push(earlier)
  :replaces
}

// Judges every result afresh, against a corrected sheet count.
pub fn Scans.amend(edit self, expected_sheets: Size) -> List<Reversal> {
  claim @expected_sheets == expected_sheets and @has_same_results_as(old self)
  claim if expected_sheets == old @expected_sheets { identical(self, old self) }

  was = @expected_sheets
  if expected_sheets == was { return [] }
  var results = @held + @replaced
  if @accepted is some(scan) { results.push(scan) }
  prove every ticket: Int {
    @has(ticket) == any scan in results { scan.ticket == ticket }
  }

  self = Scans.judged(results, expected_sheets)
  prove every scan in @good() + @held { results.has(scan) and (old self).has(scan.ticket) }
  prove every scan in results { (@good() + @held).has(scan) and @has(scan.ticket) }
  prove every ticket: Int {
    @has(ticket) == any scan in @good() + @held { scan.ticket == ticket }
  }

  var reversals = @held.filter(scan => scan.sheets == was).map(scan => reversal(scan, :held))
  reversals.append(@replaced.map(scan => reversal(scan, :outdated)))
  if @accepted is some(scan) { reversals.push(reversal(scan, :accepted)) }
  reversals
}

fn Scans.judged(results: [Scan], expected_sheets: Size) -> Scans {
  proved require every ticket: Int { times_in(results, ticket) <= 1 }
  claim result.expected_sheets == expected_sheets
  claim every scan: Scan { (result.good() + result.held).has(scan) == results.has(scan) }

  held = results.filter(scan => scan.sheets != expected_sheets)
  var good = results.filter(scan => scan.sheets == expected_sheets).sorted_by(scan => scan.ticket)
  prove every ticket: Int { times_in(held, ticket) + times_in(good, ticket) <= 1 } by {
    counts_split(results, expected_sheets, ticket)
  }

  accepted = good.pop()
  prove if accepted is some(last) { times_in(good, last.ticket) == 0 }
  Scans { expected_sheets, accepted, replaced: good, held }
}

proof fn counts_split(scans: [Scan], sheets: Int, ticket: Int) {
  claim times_in(scans.filter(scan => scan.sheets == sheets), ticket)
      + times_in(scans.filter(scan => scan.sheets != sheets), ticket)
    == times_in(scans, ticket)
}

fn reversal(scan: Scan, verdict: Verdict) -> Reversal {
  Reversal { ticket: scan.ticket, sheets: scan.sheets, verdict }
}

// No result has been added, changed or lost, though some may be judged differently.
pub spec fn Scans.has_same_results_as(self, before: Scans) -> Bool {
  (every ticket: Int { @has(ticket) == before.has(ticket) }) and every scan: Scan {
    (@good() + @held).has(scan) == (before.good() + before.held).has(scan)
  }
}

// All that a result does to its box's scans. Each function that passes a result on claims this.
pub spec fn is_recorded(scan: Scan, before: Scans, after: Scans) -> Bool {
  // One that comes again changes nothing.
  if before.has(scan.ticket) { return identical(after, before) }
  if after.expected_sheets != before.expected_sheets { return false }

  // A wrong sheet count is held, and leaves the good scans as they were.
  if scan.sheets != before.expected_sheets {
    return identical(after.held, before.held + [scan])
      and identical(after.accepted, before.accepted)
      and identical(after.replaced, before.replaced)
  }

  // Of two good scans, the later one stands whole, and the earlier one is set aside.
  identical(after.held, before.held)
    and after.accepted is some(standing)
    and match before.accepted {
      none => identical(standing, scan) and identical(after.replaced, before.replaced)
      some(other) if other.ticket > scan.ticket =>
        identical(standing, other) and identical(after.replaced, before.replaced + [scan])
      some(other) =>
        identical(standing, scan) and identical(after.replaced, before.replaced + [other])
    }
}

// The verdict goes in the log, and decides whether the box is rescanned.
pub spec fn is_verdict_on(scan: Scan, before: Scans, verdict: Verdict) -> Bool {
  is_new = not before.has(scan.ticket)
  is_good = is_new and scan.sheets == before.expected_sheets
  match verdict {
    :repeated => not is_new
    :held => is_new and not is_good
    :accepted => is_good and before.accepted is none
    :replaces => is_good and before.accepted is some(other) and other.ticket < scan.ticket
    :outdated => is_good and before.accepted is some(other) and other.ticket > scan.ticket
  }
}

pub fn votes_for(votes: Votes, choice: Choice) -> Int { votes.get(choice) else 0 }

pub fn are_same_votes(one: Votes, other: Votes) -> Bool {
  claim result == every choice: Choice { votes_for(one, choice) == votes_for(other, choice) }

  one.all((choice, count) => votes_for(other, choice) == count)
    and other.all((choice, count) => votes_for(one, choice) == count)
}

pub fn add_votes(edit total: Votes, more: Votes) {
  claim every choice: Choice {
    votes_for(total, choice) == votes_for(old total, choice) + votes_for(more, choice)
  }

  for choice, count in more { total.get_or_insert(choice, 0) += count }
}
