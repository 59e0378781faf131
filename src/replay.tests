// A slow model of amendments, sign-offs and rechecks. It follows a night's journal, and never asks
// the ledger.
import ./central { Action, Order, Refusal, Task }
import ./county { ScannerId, ScannerSetup }
import ./labels { Label }
import ./night { Night }
import ./tickets { Ticket }

data Result { ticket: Ticket, sheets: Int }

type Model {
  scanners: List<ScannerSetup>,
  sizes: List<Int>,
  boxes: Map<Text, Label>,
  sent: Set<Text> = Set(),  // the boxes that have left the shelf
  away: List<Ticket> = [],
  results: List<Result> = [],
  signed_off: Set<Int> = Set(),
}

// Checks what each amendment, sign-off, recheck and result did, and returns the batches' final
// sizes.
pub fn checked_sizes(night: Night) -> List<Int> {
  var model = Model {
    scanners: night.setup.scanners,
    sizes: night.setup.intake.map(batch => Int(batch.sheets)),
    boxes: Map(),
  }

  for at, batch in night.setup.intake {
    name = "{batch.number}"
    model.boxes[name] = Label { name, batch: at, layout: batch.layout, first: 1 }
  }

  var expected = Deque<Text>(), rechecker: ScannerId? = none
  for at, entry in night.journal {
    match entry.happening {
      :scripted(:order(order)) => {
        expect expected.is_empty()
        is_refused = night.journal.get(at + 1)?.happening is some(:acted(:refuse(_, _)))
        expected = Deque.of(model.obey(order, is_refused))
        rechecker = if order is :recheck(_, other) { other } else { none }
      }
      :scripted(_) => {}
      :acted(action) => {
        if rechecker is some(other) and action is :deliver(ticket, :ordered(_)) {
          expect ticket.scanner == other and not expected.is_empty()
        }

        // These have to be just the ones that the model expects. Other actions may have other
        // causes.
        is_modeled = action is :amend(_, _, _)
          | :rejudge(_, _, _)
          | :sign_off(_)
          | :lapse(_)
          | :deliver(_, :amended)
        if is_modeled or not expected.is_empty() { expect expected.pop_front() == describe(action) }
        expected = Deque.of(expected.into_list() + model.follow(action))
      }
    }
  }

  expect expected.is_empty()
  expect night.central.book.signed_off.keys().map(batch => Int(batch)).sorted()
    == model.signed_off.keys().sorted()
  model.sizes
}

fn describe(action: Action) -> Text {
  match action {
    :deliver(ticket, _) => "send {ticket.label.name}"
    :fetch(ticket) => "fetch {ticket.label.name}"
    :refuse(_, refusal) => refused(refusal)
    :amend(batch, was, sheets) => "amend {batch} from {was} to {sheets}"
    :rejudge(ticket, _, verdict) => "#{ticket.number} good: {verdict is not :held}"
    :sign_off(batch) => "sign {batch}"
    :lapse(batch) => "lapse {batch}"
    :divide(_) | :notice(_, _) | :confirm(_, _, _) => "something else"
  }
}

fn refused(refusal: Refusal) -> Text { "refuse {refusal.name}" }

// Takes note of an action, and returns any that have to come next.
fn Model.follow(edit self, action: Action) -> List<Text> {
  match action {
    :deliver(ticket, _) => {
      expect not @sheets_in(ticket.label).is_empty()
      @boxes[ticket.label.name] = ticket.label
      @sent.add(ticket.label.name)
      @away.push(ticket)
    }
    :fetch(ticket) => @away.retain(other => other != ticket)
    :confirm(ticket, sheets, _) if not @results.any(result => result.ticket == ticket) => {
      @away.retain(other => other != ticket)
      @results.push(Result { ticket, sheets })
      return @lapse(ticket.label.batch)
    }
    else => {}
  }

  []
}

// Returns the actions that an order has to begin with.
fn Model.obey(edit self, order: Order, is_refused: Bool) -> List<Text> {
  match order {
    :for_box(box, task) => @obey_for(box, task, is_refused)
    :recheck(doubted, other) => @recheck(doubted, other)
  }
}

fn Model.obey_for(edit self, box: Str, task: Task, is_refused: Bool) -> List<Text> {
  label = copy (@boxes.get(box) else return [refused(:no_such_box)])
  match task {
    :amend(sheets) => @amend(label, sheets)
    :sign => @sign(label, is_refused)
    else => if @sheets_in(label).is_empty() { [refused(:empty)] } else { [] }
  }
}

fn Model.amend(edit self, named: Label, sheets: Int) -> List<Text> {
  batch = named.batch
  recorded = @sheets_in(named)
  if named.name.has('.') {
    if recorded.is_empty() { return [refused(:empty)] }
    if not recorded.has(@sizes[batch]) { return [refused(:not_at_end)] }
  }

  if sheets == recorded.size { return [refused(:same_size)] }

  before = copy self
  @sizes[batch] += sheets - recorded.size
  parts = @boxes.values()
    .filter(label => label.batch == batch and not @boxes.has("{label.name}.1"))
    .sorted_by(label => label.first)

  var actions = parts
    .filter(label => @is_away(label) and @sheets_in(label).is_empty())
    .map(label => "fetch {label.name}")
  actions.push("amend {batch} from {before.sizes[batch]} to {@sizes[batch]}")
  actions.append(@lapse(batch))
  for result in @results.sorted_by(result => result.ticket.number) {
    if @is_good(result) == before.is_good(result) { continue }
    actions.push("#{result.ticket.number} good: {@is_good(result)}")
  }

  for label in parts {
    if @is_away(label) or not @sent.has(label.name) or @is_counted(label) { continue }
    wrong = @results.count(result => result.ticket.label == label and not @is_good(result))
    if wrong < 2 { actions.push("send {label.name}") }
  }

  actions
}

fn Model.sign(edit self, whole: Label, is_refused: Bool) -> List<Text> {
  if not @is_counted(whole) { return [refused(:not_counted)] }

  // The journal has no votes, so the model can't tell whether two good scans differ.
  results = @results.filter(result => result.ticket.label.batch == whole.batch)
  has_lines = results.any(result => not @is_good(result))
    or (results.size >= 2 and not is_refused)
    or @boxes.any((_, label) => label.batch == whole.batch and @is_emptied_unscanned(label))
  if not has_lines or not @signed_off.add(whole.batch) { return [refused(:nothing_to_review)] }
  ["sign {whole.batch}"]
}

fn Model.recheck(self, doubted: ScannerId, other: ScannerId) -> List<Text> {
  parts = @boxes.values()
    .filter(label => not @boxes.has("{label.name}.1"))
    .filter(label => @counter_of(label.batch, label.first) == doubted)
    .sorted_by(label => (label.batch, label.first))
  if parts.is_empty() { return [refused(:no_counted_scans)] }

  var actions = List<Text>()
  for label in parts {
    if not @scanners[Int(other)].layouts.has(label.layout) { continue }
    if @is_away(label) { actions.push("fetch {label.name}") }
    actions.push("send {label.name}")
  }

  if actions.is_empty() { [refused(:wrong_layout)] } else { actions }
}

// A sheet counts by the earliest of its good scans that later ones haven't wholly scanned again.
fn Model.counter_of(self, batch: Int, sheet: Int) -> ScannerId? {
  good = @results
    .filter(result => result.ticket.label.batch == batch and @is_good(result))
    .map(result => copy result.ticket)
    .sorted_by(ticket => ticket.number)
  for at, ticket in good {
    sheets = Set.of(@sheets_in(ticket.label))
    if not sheets.has(sheet) { continue }
    scanned_again = Set.of(good[at + 1..].flat_map(later => @sheets_in(later.label)))
    if not scanned_again.has_all(sheets) { return ticket.scanner }
  }

  none
}

fn Model.lapse(edit self, batch: Int) -> List<Text> {
  if not @signed_off.has(batch) { return [] }
  @signed_off.swap_remove(batch)
  ["lapse {batch}"]
}

fn Model.sheets_in(self, label: Label) -> List<Int> {
  List
    .filled_by(@sizes[label.batch], at => at + 1)
    .filter(sheet => label.first <= sheet <= (label.cut else sheet))
}

fn Model.is_good(self, result: Result) -> Bool {
  result.sheets == @sheets_in(result.ticket.label).size
}

fn Model.is_emptied_unscanned(self, label: Label) -> Bool {
  @sheets_in(label).is_empty()
    and not @boxes.has("{label.name}.1")
    and not @results.any(result => "{label.name}.".starts_with("{result.ticket.label.name}."))
}

fn Model.is_away(self, label: Label) -> Bool { @away.any(ticket => ticket.label == label) }

fn Model.is_counted(self, label: Label) -> Bool {
  counted = @results
    .filter(result => result.ticket.label.batch == label.batch and @is_good(result))
    .flat_map(result => @sheets_in(result.ticket.label))
  Set.of(counted).has_all(Set.of(@sheets_in(label)))
}
