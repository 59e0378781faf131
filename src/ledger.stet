// The central record of every box: where it came from, what it was divided into, and its scans.
// The tally is worked out from this record whenever it's wanted, so there's no running total that a
// late result could leave wrong.
import ./county { Batch }
import ./labels { Label }
import ./scans { Choice, Reversal, Scan, Scans, Verdict }

pub type BoxId = index of Ledger.boxes

// A box keeps its entry after it's divided, since a result for it may still be on the network.
pub data Entry { label: Label, scans: Scans, parts: (BoxId, BoxId)? = none }

// How many sheets the intake record gives this box.
pub fn Entry.sheets(self) -> Size { @scans.expected_sheets }

// An amendment has left this box past the end of its batch.
pub fn Entry.is_empty(self) -> Bool { @sheets() == 0 }

pub spec fn Entry.holds(self, batch: Int, sheet: Size) -> Bool {
  @label.batch == batch and @label.first <= sheet < @label.first + @sheets()
}

// What the intake record now says of a batch.
pub data Record { sheets: Size, times_amended: Size = 0 }

pub type Ledger {
  pub readonly intake: List<Batch>,  // as it came in
  pub readonly records: List<Record>,
  pub readonly boxes: List<Entry>,
  pub readonly signed_off: Set<Size> = Set(),  // the batches whose discrepancies staff have settled
}
  // The first boxes are the batches as they came in.
  claim @intake.size == @records.size <= @boxes.size
  claim every at, batch in @intake { is_whole_batch(@boxes[at].label, at, batch) }
  // A box is expected to have the sheets that the intake record now gives it.
  claim every at, batch in @intake {
    @records[at].times_amended > 0 or @records[at].sheets == batch.sheets
  }
  claim every box in @boxes {
    @records.get(box.label.batch) is some(record)
      and box.sheets() == box.label.sheets(record.sheets)
  }
  // A divided box's parts come after it, and share out its sheets.
  claim every at, box in @boxes {
    if box.parts is some((front, back)) {
      at < Int(front) < @boxes.size
        and at < Int(back) < @boxes.size
        and labels.is_divided_into(box.label, @boxes[front].label, @boxes[back].label)
    }
  }
  // No box is an orphan. Each lies in a batch that came in, and two boxes share a sheet
  // only if the later one came from the earlier.
  claim every at, box in @boxes { box.label.batch <= at }
  claim every at, box in @boxes {
    every later_at, later in @boxes {
      if at < later_at and share_a_sheet(box.label, later.label) {
        box.parts is some((front, back))
          and ((Int(front) <= later_at and is_within(later.label, @boxes[front].label))
            or (Int(back) <= later_at and is_within(later.label, @boxes[back].label)))
      }
    }
  }
  // A sheet that has been counted stays counted, unless its batch is amended.
  claim every method { @has_kept_counted_sheets(old self) }
  // A sign-off never covers a result or an amendment that came after it.
  claim every method except [sign_off] { @has_nothing_new_signed_off(old self) }

pub spec fn share_a_sheet(one: Label, other: Label) -> Bool {
  one.batch == other.batch and (one.spans(other.first) or other.spans(one.first))
}

spec fn is_whole_batch(label: Label, at: Int, batch: Batch) -> Bool {
  label.batch == at and label.layout == batch.layout and label.first == 1 and label.cut is none
}

fn Entry.new(label: Label, batch_size: Size) -> Entry {
  Entry { label, scans: Scans.new(label.sheets(batch_size)) }
}

pub fn Ledger.new(intake: [Batch]) -> Ledger {
  claim result.intake == intake and result.boxes.size == intake.size
  claim every box in result.boxes {
    box.parts is none and box.scans.has_no_results() and not box.is_empty()
  }

  claim every record in result.records { record.times_amended == 0 }
  claim result.signed_off.is_empty()

  var boxes = List<Entry>()
  for at, batch in intake {
    label = Label { name: "{batch.number}", batch: at, layout: batch.layout, first: 1 }
    boxes.push(Entry.new(label, batch.sheets))
  }

  Ledger {
    intake: copy intake,
    records: intake.map(batch => Record { sheets: batch.sheets }),
    boxes,
  }
}

pub fn Ledger.divide(edit self, id: BoxId) -> (BoxId, BoxId) {
  require @boxes[id].parts is none and @boxes[id].sheets() >= 2

  // It adds two unscanned parts.
  claim Int(result.0) == old @boxes.size and Int(result.1) == old @boxes.size + 1
  claim @boxes.size == old @boxes.size + 2 and @boxes[id].parts == result
  claim every part in @boxes[old @boxes.size..] {
    part.parts is none and part.scans.has_no_results() and not part.is_empty()
  }

  // Every box keeps its label and its scans, and no other is divided.
  claim @intake == old @intake and @records == old @records
  claim every at, was in old @boxes {
    @boxes[at].label == was.label
      and identical(@boxes[at].scans, was.scans)
      and (at == Int(id) or @boxes[at].parts == was.parts)
  }

  parts = (BoxId(@boxes.size), BoxId(@boxes.size + 1))
  batch_size = @records[@boxes[id].label.batch].sheets
  (front, back) = @boxes[id].label.halves(batch_size)
  @boxes.push(Entry.new(front, batch_size))
  @boxes.push(Entry.new(back, batch_size))
  @boxes[id].parts = parts
  parts
}

pub fn Ledger.record(edit self, id: BoxId, scan: Scan) -> Verdict {
  claim scans.is_recorded(scan, old @boxes[id].scans, @boxes[id].scans)
  claim scans.is_verdict_on(scan, old @boxes[id].scans, result)
  claim @differs_only_in_scans_of(id, old self)

  // A sign-off lapses only for a new result in its own batch.
  claim every batch in old @signed_off {
    @signed_off.has(batch) == (batch != @boxes[id].label.batch or result is :repeated)
  }

  verdict = @boxes[id].scans.record(scan)
  if verdict is not :repeated { @signed_off.swap_remove(@boxes[id].label.batch) }
  verdict
}

// Moves the end of a batch, and returns the results that are now judged differently, by ticket.
pub fn Ledger.amend(edit self, batch: Size, sheets: Size) -> List<Reversal> {
  claim @is_amended_from(old self, batch, sheets)
  claim every other in old @signed_off { @signed_off.has(other) == (other != batch) }

  @signed_off.swap_remove(batch)
  @records[batch] = Record { sheets, times_amended: @records[batch].times_amended + 1 }
  var reversals = List<Reversal>()
  for edit box in @boxes {
    if box.label.batch == batch { reversals.append(box.scans.amend(box.label.sheets(sheets))) }
  }

  reversals.sort_by(reversal => reversal.ticket)
  reversals
}

// The batch has its new size. Its boxes are divided as they were and have the same results, and no
// other batch has changed.
pub spec fn Ledger.is_amended_from(self, before: Ledger, batch: Int, sheets: Int) -> Bool {
  @intake == before.intake
    and @boxes.size == before.boxes.size
    and (every at, was in before.records {
      if at == batch {
        @records[at].sheets == sheets and @records[at].times_amended == was.times_amended + 1
      } else {
        @records[at] == was
      }
    })
    and every at, was in before.boxes {
      @boxes[at].label == was.label
        and @boxes[at].parts == was.parts
        and @boxes[at].scans.has_same_results_as(was.scans)
        and (was.label.batch == batch or identical(@boxes[at].scans, was.scans))
    }
}

pub fn Ledger.sign_off(edit self, batch: Size) {
  proved require batch < @records.size and @has_cover(BoxId(batch))
  claim @is_signed_off_from(old self, batch)

  @signed_off.add(batch)
}

// This batch has been signed off, and nothing else has changed.
pub spec fn Ledger.is_signed_off_from(self, before: Ledger, batch: Size) -> Bool {
  @differs_only_in_sign_offs(before) and every other: Size {
    @signed_off.has(other) == (other == batch or before.signed_off.has(other))
  }
}

pub spec fn Ledger.differs_only_in_sign_offs(self, before: Ledger) -> Bool {
  identical(self, Ledger { ..before, signed_off: @signed_off })
}

// Each batch that's signed off already was, and hasn't been amended or had a result since.
pub spec fn Ledger.has_nothing_new_signed_off(self, before: Ledger) -> Bool {
  (every batch in @signed_off {
    before.signed_off.has(batch) and @records.get(batch) == before.records.get(batch)
  })
    and every at, box in @boxes {
      if @signed_off.has(box.label.batch) {
        if before.boxes.get(at) is some(was) {
          identical(box.scans, was.scans)
        } else {
          box.scans.has_no_results()
        }
      }
    }
}

pub spec fn Ledger.differs_only_in_scans_of(self, id: BoxId, before: Ledger) -> Bool {
  @intake == before.intake
    and @records == before.records
    and @boxes.size == before.boxes.size
    and every at, was in before.boxes {
      @boxes[at].label == was.label
        and @boxes[at].parts == was.parts
        and (at == Int(id) or identical(@boxes[at].scans, was.scans))
    }
}

// Boxes may have been divided since `before`, but nothing has been amended, and no scan has been
// added, changed or lost.
pub spec fn Ledger.has_same_scans_as(self, before: Ledger) -> Bool {
  @intake == before.intake
    and @records == before.records
    and @boxes.size >= before.boxes.size
    and every at, box in @boxes {
      if at < before.boxes.size {
        box.label == before.boxes[at].label and identical(box.scans, before.boxes[at].scans)
      } else {
        box.scans.has_no_results()
      }
    }
}

pub fn Ledger.find(self, name: Str) -> BoxId? {
  BoxId(try @boxes.find_where(box => box.label.name == name))
}

// Returns the undivided boxes that now hold this one's recorded sheets, in their order.
pub fn Ledger.undivided_parts(self, id: BoxId) -> List<BoxId> {
  claim terminates
  decreases @boxes.size - Int(id)
  claim every part in result {
    Int(part) < @boxes.size
      and @boxes[part].label.layout == @boxes[id].label.layout
      and not @boxes[part].is_empty()
      and @boxes[part].label.batch == @boxes[id].label.batch
  }

  claim every part: BoxId { result.has(part) == @is_undivided_part(part, id) }
  claim every at, box in @boxes {
    if at >= Int(id)
        and is_within(box.label, @boxes[id].label)
        and box.parts is none
        and not box.is_empty() {
      any part in result { Int(part) == at }
    }
  }

  if @boxes[id].is_empty() { return [] }
  (front, back) = @boxes[id].parts else return [id]
  @undivided_parts(front) + @undivided_parts(back)
}

// `part` is `whole` or came from it, and is neither divided nor empty.
pub spec fn Ledger.is_undivided_part(self, part: BoxId, whole: BoxId) -> Bool {
  Int(whole) <= Int(part)
    and @boxes.get(Int(whole)) is some(outer)
    and @boxes.get(Int(part)) is some(inner)
    and is_within(inner.label, outer.label)
    and inner.parts is none
    and not inner.is_empty()
}

// Returns the boxes that this one came from, starting with its batch, and then the box itself.
pub fn Ledger.lineage(self, id: BoxId) -> List<BoxId> {
  claim every box: BoxId { result.has(box) == @is_in_lineage(Int(box), id) }

  label = @boxes[id].label
  var at = BoxId(label.batch), boxes = List<BoxId>()
  while at != id and @boxes[at].parts is some((front, back)) {
    invariant @is_in_lineage(Int(at), id)
    invariant every box: BoxId {
      boxes.has(box) == (Int(box) < Int(at) and @is_in_lineage(Int(box), id))
    }

    boxes.push(at)
    at = if @boxes[front].label.spans(label.first) { front } else { back }
  }

  boxes.push(id)
  boxes
}

// Two boxes share a sheet only if the later one came from the earlier.
pub spec fn Ledger.is_in_lineage(self, at: Int, id: BoxId) -> Bool {
  at <= Int(id)
    and @boxes.get(at) is some(earlier)
    and @boxes.get(Int(id)) is some(box)
    and share_a_sheet(earlier.label, box.label)
}

pub fn Ledger.has_good_scan(self, id: BoxId) -> Bool { @boxes[id].scans.accepted is not none }

// Says whether this box, or one that it came from, has a good scan. Its sheets then count.
pub fn Ledger.has_good_scan_in_lineage(self, id: BoxId) -> Bool {
  claim result == @any_good_scan_in_lineage(Int(id))

  @lineage(id).any(box => @has_good_scan(box))
}

// What `has_good_scan_in_lineage` means, for claims.
pub spec fn Ledger.any_good_scan_in_lineage(self, at: Int) -> Bool {
  @boxes.get(at) is some(box) and any earlier_at, earlier in @boxes {
    earlier_at <= at
      and share_a_sheet(earlier.label, box.label)
      and earlier.scans.accepted is not none
  }
}

// Says whether the scans of this box, or of its parts, cover all of its sheets. An empty box needs
// none.
pub fn Ledger.is_covered(self, id: BoxId) -> Bool {
  claim result == @has_cover(id)
  claim terminates
  decreases @boxes.size - Int(id)

  @has_good_scan(id)
    or @boxes[id].is_empty()
    or (@boxes[id].parts is some((front, back)) and @is_covered(front) and @is_covered(back))
}

// Returns the boxes that stand for this one in the tally, in the order of their sheets. Each is
// counted if it has an accepted scan, and is outstanding if not.
//
// Boxes are never put back together, so scans of the parts are always later than a scan of the
// whole. They replace it only once they cover it, and then all at once.
pub fn Ledger.standing_for(self, id: BoxId) -> List<BoxId> {
  claim terminates
  decreases @boxes.size - Int(id)
  spec whole = @boxes[id]

  claim every box in result {
    Int(id) <= Int(box) < @boxes.size and not @boxes[box].is_empty()
  }

  // Each sheet of the box is in exactly one of them, and they hold no other sheets.
  claim every batch: Int {
    every sheet: Size {
      @times_listed(result, batch, sheet) == if whole.holds(batch, sheet) { 1 } else { 0 }
    }
  }

  // A scan of the whole stands until its parts cover it, and no longer. Either way, a box that's
  // covered has no sheet left outstanding.
  claim result.has(id)
    == if @boxes[id].parts is some((front, back)) {
      @has_good_scan(id) and not (@has_cover(front) and @has_cover(back))
    } else {
      not whole.is_empty()
    }

  claim @has_cover(id) == result.all(box => @has_good_scan(box))
  claim every box in result { not @has_given_way(box) }
  claim every box in result { @has_good_scan(box) or @boxes[box].parts is none }
  claim if @has_cover(id) {
    every choice: Choice {
      result.sum(box => @accepted_votes(box, choice)) == @latest_votes(id, choice)
    }
  }

  // A box is outstanding only if none of its sheets is in a good scan of this box or its parts.
  claim every box in result {
    is_within(@boxes[box].label, whole.label)
      and (@has_good_scan(box) or @overlaps_no_good_scan(box, from: Int(id)))
  }

  if @boxes[id].is_empty() { return [] }
  (front, back) = @boxes[id].parts else return [id]
  if @has_good_scan(id) and not (@is_covered(front) and @is_covered(back)) { return [id] }

  @standing_for(front) + @standing_for(back)
}

// Returns the boxes that stand for the whole intake, in its order.
pub fn Ledger.standing(self) -> List<BoxId> {
  claim every box in result { Int(box) < @boxes.size and not @boxes[box].is_empty() }

  // Every sheet in the intake record is in exactly one of these boxes, and they hold no others.
  claim every batch: Int {
    every sheet: Size {
      @times_listed(result, batch, sheet) == if @has_sheet(batch, sheet) { 1 } else { 0 }
    }
  }

  // A box and its own subdivisions are never both among them.
  claim every whole in result {
    every part in result { not @is_subdivision(part, whole) }
  }

  // None has been replaced by its parts, and none is outstanding while any of it is in a good
  // scan.
  claim every box in result { not @has_given_way(box) }
  claim every box in result { @has_good_scan(box) or @boxes[box].parts is none }
  claim every box in result { @has_good_scan(box) or @overlaps_no_good_scan(box, from: 0) }

  var boxes = List<BoxId>()
  for next in 0..@intake.size {
    invariant every batch: Int {
      every sheet: Size {
        @times_listed(boxes, batch, sheet)
          == if batch < next and @has_sheet(batch, sheet) { 1 } else { 0 }
      }
    }

    boxes.append(@standing_for(BoxId(next)))
  }

  prove every whole in boxes {
    every part in boxes { not @is_subdivision(part, whole) }
  } by {
    subdivision_repeats_a_sheet(self, boxes, part, whole)
  }

  boxes
}

// The intake record, as it now stands, has this sheet.
pub spec fn Ledger.has_sheet(self, batch: Int, sheet: Size) -> Bool {
  @records.get(batch) is some(record) and 1 <= sheet <= record.sheets
}

// How many of these boxes hold this sheet of this batch.
pub spec fn Ledger.times_listed(self, ids: [BoxId], batch: Int, sheet: Size) -> Int {
  ids.count(id => @boxes.get(Int(id)) is some(box) and box.holds(batch, sheet))
}

// Says whether any box's good scan includes this sheet, with no regard to the ancestry.
pub spec fn Ledger.is_in_good_scan(self, batch: Int, sheet: Size) -> Bool {
  any box in @boxes { box.scans.accepted is not none and box.holds(batch, sheet) }
}

// Each batch has been amended since `before`, or else has no sheet that's no longer in a good scan.
pub spec fn Ledger.has_kept_counted_sheets(self, before: Ledger) -> Bool {
  every batch, was in before.records {
    @records.get(batch) is some(record)
      and record.times_amended >= was.times_amended
      and if record.times_amended == was.times_amended {
        every sheet: Size {
          if before.is_in_good_scan(batch, sheet) { @is_in_good_scan(batch, sheet) }
        }
      }
  }
}

// Says whether none of this box's sheets is in a good scan of a box at `from` or later.
pub spec fn Ledger.overlaps_no_good_scan(self, id: BoxId, from: Int) -> Bool {
  @boxes.get(Int(id)) is some(box) and every at, other in @boxes {
    if at >= from and share_a_sheet(box.label, other.label) { other.scans.accepted is none }
  }
}

// Says whether the scans of this box's parts cover it, and so take the place of its own.
pub spec fn Ledger.has_given_way(self, id: BoxId) -> Bool {
  @boxes.get(Int(id)) is some(box)
    and box.parts is some((front, back))
    and @has_cover(front)
    and @has_cover(back)
}

pub spec fn Ledger.accepted_votes(self, id: BoxId, choice: Choice) -> Int {
  box = @boxes.get(Int(id)) else return 0
  scan = box.scans.accepted else return 0
  scan.votes.get(choice) else 0
}

// The votes that the latest scans found in a covered box: its parts' if they cover it, or its own.
pub spec fn Ledger.latest_votes(self, id: BoxId, choice: Choice) -> Int {
  decreases max(@boxes.size - Int(id), 0)

  box = @boxes.get(Int(id)) else return 0
  if box.is_empty() { return 0 }
  if box.parts is some((front, back)) and @has_given_way(id) {
    @latest_votes(front, choice) + @latest_votes(back, choice)
  } else {
    @accepted_votes(id, choice)
  }
}

// What `is_covered` means, for claims.
pub spec fn Ledger.has_cover(self, id: BoxId) -> Bool {
  decreases max(@boxes.size - Int(id), 0)

  box = @boxes.get(Int(id)) else return false
  box.scans.accepted is not none
    or box.is_empty()
    or (box.parts is some((front, back)) and @has_cover(front) and @has_cover(back))
}

// Says whether `part` came from `whole`, by one division or by several.
pub spec fn Ledger.is_subdivision(self, part: BoxId, whole: BoxId) -> Bool {
  decreases max(@boxes.size - Int(whole), 0)
  claim if result {
    Int(part) < @boxes.size
      and Int(whole) < Int(part)
      and is_within(@boxes[part].label, @boxes[whole].label)
  }

  box = @boxes.get(Int(whole)) else return false
  (front, back) = box.parts else return false
  part == front or part == back or @is_subdivision(part, front) or @is_subdivision(part, back)
}

spec fn is_within(part: Label, whole: Label) -> Bool {
  part.batch == whole.batch
    and whole.first <= part.first
    and if whole.cut is some(last) { part.cut is some(cut) and cut <= last }
}

proof fn subdivision_repeats_a_sheet(ledger: Ledger, ids: [BoxId], part: BoxId, whole: BoxId) {
  claim if ids.has(part)
      and ids.has(whole)
      and ledger.is_subdivision(part, whole)
      and not ledger.boxes[part].is_empty() {
    ledger.times_listed(ids, ledger.boxes[part].label.batch, ledger.boxes[part].label.first) >= 2
  }
}
