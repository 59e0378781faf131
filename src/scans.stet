// The results that have come in for one box, and which of them stands.

// A line of the totals: a candidate in a contest, or with none, that contest's blank ballots.
pub data Choice { contest: Int, candidate: Int? }

// A choice that nobody made is left out.
pub type Votes = Map<Choice, Int>

// One pass of a box through a scanner. Each pass is ordered by a numbered ticket, so a higher
// ticket means a later scan, whenever its result arrives.
pub data Scan { ticket: Int, sheets: Int, votes: Votes }

pub type Verdict =
  | accepted  // It's the box's first good scan.
  | replaces  // It takes the place of an earlier scan.
  | outdated  // A later scan is already accepted.
  | held      // Its sheet count is wrong.
  | repeated  // The network had delivered it before.

pub type Scans {
  pub readonly expected_sheets: Int,
  pub readonly accepted: Scan? = none,
  pub readonly replaced: List<Scan> = [],
  pub readonly held: List<Scan> = [],
}
  // The accepted scan has the right sheet count, and is the latest one that does.
  claim if @accepted is some(scan) { scan.sheets == @expected_sheets }
  claim every earlier in @replaced { @accepted is some(scan) and earlier.ticket < scan.ticket }
  claim every scan in @held { scan.sheets != @expected_sheets }

pub fn Scans.new(expected_sheets: Int) -> Scans { Scans { expected_sheets } }

pub fn Scans.has(self, ticket: Int) -> Bool {
  // `record` drops a result if this is true, so it must be true only of one that's been kept.
  claim result
    == ((@accepted is some(kept) and kept.ticket == ticket)
      or any scan in @replaced + @held { scan.ticket == ticket })

  @accepted?.ticket == ticket
    or @replaced.any(scan => scan.ticket == ticket)
    or @held.any(scan => scan.ticket == ticket)
}

pub fn Scans.record(edit self, scan: Scan) -> Verdict {
  claim @expected_sheets == old @expected_sheets

  // No result is lost, and one that comes again changes nothing.
  claim @has(scan.ticket)
  claim every ticket: Int {
    if (old self).has(ticket) { @has(ticket) }
  }

  claim if (old self).has(scan.ticket) { identical(self, old self) }

  // A wrong sheet count is held, and leaves the accepted scan as it was.
  claim if not (old self).has(scan.ticket) and scan.sheets != @expected_sheets {
    identical(@held, old @held + [scan]) and identical(@accepted, old @accepted)
  }

  // Of two good scans, the later one stands whole, and nothing of the earlier one is mixed in.
  claim if not (old self).has(scan.ticket) and scan.sheets == @expected_sheets {
    if old @accepted is some(other) and other.ticket > scan.ticket {
      identical(@accepted, old @accepted)
    } else {
      @accepted is some(now) and identical(now, scan)
    }
  }

  if @has(scan.ticket) { return :repeated }
  if scan.sheets != @expected_sheets {
    @held.push(scan)
    return :held
  }

  if @accepted is some(later) and later.ticket > scan.ticket {
    @replaced.push(scan)
    return :outdated
  }

  earlier = replace(edit @accepted, scan) else return :accepted
  @replaced.push(earlier)
  :replaces
}

pub fn votes_for(votes: Votes, choice: Choice) -> Int { votes.get(choice) else 0 }

pub fn add_votes(edit total: Votes, more: Votes) {
  claim every choice: Choice {
    votes_for(total, choice) == votes_for(old total, choice) + votes_for(more, choice)
  }

  for choice, count in more { total.get_or_insert(choice, 0) += count }
}
