part of central

// Staff have counted a box by hand, and correct the intake record. The paper stays as it is.

fn Central.amend(edit self, box: BoxId, sheets: u32) {
  claim if fails { identical(self, old self) }
  claim if succeeds {
    @book.is_amended_from(
      old @book,
      old @book.boxes[box].label.batch,
      old @book.boxes[box].label.first - 1 + sheets,
    )
  }

  label = copy @book.boxes[box].label
  whole = BoxId(label.batch)
  was = @book.records[label.batch].sheets
  size = label.first - 1 + sheets

  // An empty batch can be amended, since nothing else could refill it.
  if box != whole {
    if @book.boxes[box].is_empty() { fail Refusal.empty }
    if not label.spans(was) { fail Refusal.not_at_end }
  }

  if size == was { fail Refusal.same_size }

  for part in @book.undivided_parts(whole) {
    if @places[part] is :out(number) and @book.boxes[part].label.first > size {
      @withdraw(copy @register.ticket(number))
    }
  }

  @correct_record(label.batch, size)
  for part in @book.undivided_parts(whole) { @send_if_outstanding(part) }
}

fn Central.correct_record(edit self, batch: Size, sheets: Size) {
  proved require batch < @book.records.size
  proved require every at, box in @book.boxes {
    if box.label.batch == batch and box.label.first > sheets { @places.items[at] is not :out(_) }
  }

  claim @book.is_amended_from(old @book, batch, sheets) and @places.items == old @places.items

  @actions.push(:amend(batch, @book.records[batch].sheets, sheets))
  if @book.signed_off.has(batch) { @actions.push(:lapse(batch)) }
  for reversal in @book.amend(batch, sheets) {
    @actions.push(:rejudge(@register.ticket(reversal.ticket), reversal.sheets, reversal.verdict))
  }

  // A batch that hasn't been sent anywhere waits its turn on the shelf, except while it's empty.
  whole = BoxId(batch)
  if @places[whole] is :shelf {
    edit shelf = @shelves[@book.boxes[whole].label.layout]
    shelf.retain(waiting => waiting != whole)
    if sheets > 0 { shelf.insert(shelf.count(waiting => waiting < whole), whole) }
  }
}

// Treats a box that an amendment has left outstanding as if its count had just come in wrong.
fn Central.send_if_outstanding(edit self, box: BoxId) {
  proved require @book.boxes.get(Int(box)) is some(entry) and not entry.is_empty()
  claim @has_moved_only(box, old self) and identical(@book, old @book)

  if @places[box] is not :returned or @book.is_read(box) { return }
  held = @book.boxes[box].scans.held
  if held.size >= max_wrong_counts { return }

  miscounter = held.first().map(scan => @register.ticket(scan.ticket).scanner)
  @send_to_best(box, :amended, avoid: miscounter)
}
