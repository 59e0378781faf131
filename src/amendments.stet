part of central

// Staff have counted a box by hand, and correct the intake record. The paper stays as it is.

fn Central.amend(edit self, box: BoxId, sheets: u32) {
  claim if fails { identical(self, old self) }
  claim @has_pinned_new_tickets(old self, false)
  claim if succeeds {
    @book.is_amended_from(
      old @book,
      old @book.boxes[box].label.batch,
      old @book.boxes[box].label.first - 1 + sheets,
    )
  }

  label = copy @book.boxes[box].label
  was = @book.records[label.batch].sheets
  size = label.first - 1 + sheets

  // An empty batch can be amended, since nothing else could refill it.
  if box != BoxId(label.batch) {
    if @book.boxes[box].is_empty() { fail Refusal.empty }
    if not label.spans(was) { fail Refusal.not_at_end }
  }

  if size == was { fail Refusal.same_size }

  @take_back_past(label.batch, size)
  was_signed_off = @book.signed_off.has(label.batch)
  reversals = @correct_record(label.batch, size)
  @log_amendment(label.batch, was, was_signed_off, reversals)
  @recount_stations()
  @send_outstanding(label.batch)
}

// Takes back each of a batch's boxes that's out, and begins past this sheet.
fn Central.take_back_past(edit self, batch: Size, last: Size) {
  proved require batch < @book.records.size
  claim identical(@book, old @book) and identical(@register, old @register)
  claim @has_nothing_out_past(batch, last) and @has_moved_only_batch(batch, old self)

  parts = @book.undivided_parts(BoxId(batch))
  for done, part in parts {
    // Taking a box back changes no record, and moves no box of another batch.
    invariant identical(@book, old @book) and @has_moved_only_batch(batch, old self)
    invariant every earlier in parts[..done] {
      @book.boxes[earlier].label.first <= last or @places[earlier] is not :out(_)
    }

    if @places[part] is :out(number) and @book.boxes[part].label.first > last {
      @withdraw(copy @register.ticket(number))
    }
  }
}

// Returns the results that are now judged differently.
fn Central.correct_record(edit self, batch: Size, sheets: Size) -> List<Reversal> {
  proved require batch < @book.records.size
  proved require @has_nothing_out_past(batch, sheets)
  claim @book.is_amended_from(old @book, batch, sheets) and @places.items == old @places.items

  reversals = @book.amend(batch, sheets)

  // Of this batch's boxes, only the whole can be on the shelf, so the others there keep their
  // sizes.
  prove every at, box in @book.boxes {
    if @places.items[at] is :shelf and at != batch { box.sheets() == old @book.boxes[at].sheets() }
  }

  // A batch that hasn't been sent anywhere waits its turn on the shelf, except while it's empty.
  whole = BoxId(batch)
  if @places[whole] is :shelf {
    layout = @book.boxes[whole].label.layout
    if sheets > 0 {
      @shelf.put(whole, layout, @register)
    } else {
      @shelf.remove(whole, layout, @register)
    }
  }

  reversals
}

fn Central.log_amendment(
  edit self,
  batch: Size,
  was: Size,
  was_signed_off: Bool,
  reversals: [Reversal],
) {
  @actions.push(:amend(batch, was, @book.records[batch].sheets))
  if was_signed_off { @actions.push(:lapse(batch)) }
  for reversal in reversals {
    @actions.push(:rejudge(@register.ticket(reversal.ticket), reversal.sheets, reversal.verdict))
  }
}

// A box that's out carries on, at its new size.
fn Central.recount_stations(edit self) {
  for edit station in @stations.items {
    station.recount(number => @book.boxes[@register.ticket(number).box].sheets())
  }
}

// Treats each box that an amendment has left outstanding as if its count had just come in wrong.
fn Central.send_outstanding(edit self, batch: Size) {
  proved require @book.records.get(batch) is some(record) and record.times_amended > 0
  claim identical(@book, old @book) and @has_pinned_new_tickets(old self, false)
  claim every at, box in @book.boxes { box.label.batch != batch or not @is_stray(at) }

  parts = @book.undivided_parts(BoxId(batch))
  prove every at, box in @book.boxes {
    if box.label.batch == batch and @is_stray(at) {
      any part in parts { Int(part) == at }
    }
  }

  for done, part in parts {
    invariant identical(@book, old @book) and @has_pinned_new_tickets(old self, false)
    invariant @has_no_new_strays(old self)
    invariant every earlier in parts[..done] { not @is_stray(Int(earlier)) }

    if @places[part] is not :returned or @book.has_good_scan_in_lineage(part) { continue }
    held = @book.boxes[part].scans.held
    if held.size >= max_wrong_counts { continue }

    miscounter = held.first().map(scan => @register.ticket(scan.ticket).scanner)
    @send_to_best(part, :amended, avoid: miscounter)
  }
}
