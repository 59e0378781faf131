// How the tally came about: the night's log, and what became of each batch.
import ./central { Action, Central, Reason }
import ./ledger { BoxId }
import ./night { Night }
import ./report { aligned, clock, describe_order, section, sheets }
import ./scans { Verdict }
import ./scenario { Event }
import ./tally { Tally }

pub fn log(night: Night) -> Text {
  var text = ""
  for entry in night.journal {
    line = match entry.happening {
      :scripted(event) => "* {describe_event(night.central, event)}"
      :acted(action) => "  {describe_action(night.central, action)}"
    }

    text.add("{clock(entry.at)} {line}\n")
  }

  text
}

fn describe_event(center: Central, event: Event) -> Text {
  match event {
    :scanner_fault(scanner, fault) => {
      name = center.register.name_of(scanner)
      match fault {
        :jam(length) => "{name} jams for {clock(length)}"
        :outage(length) => "{name} loses power for {clock(length)}"
        :speed(speed) => "{name} now feeds {sheets(speed)} a minute"
        :misfeed => "{name} will skip a sheet in its next scan"
        :misread => "{name} will misread its next scan"
      }
    }
    :link_fault(scanner, :cut(length)) =>
      "{center.register.name_of(scanner)}'s link is cut for {clock(length)}"
    :link_fault(scanner, :stall(length)) =>
      "{center.register.name_of(scanner)}'s link stalls for {clock(length)}"
    :order(order) => "staff ask to {describe_order(center, order)}"
  }
}

fn describe_action(center: Central, action: Action) -> Text {
  register = center.register
  match action {
    :deliver(ticket, reason) => "box {ticket.label.name} goes to {register.name_of(ticket.scanner)} on ticket {ticket.number}{why(center, reason)}"
    :fetch(ticket) =>
      "box {ticket.label.name} is taken back from {register.name_of(ticket.scanner)}"
    :divide(box) => "box {center.book.boxes[box].label.name} is divided"
    :notice(scanner, health) => "{register.name_of(scanner)} is {health.name}"
    :refuse(_, refusal) => "the order is refused: {refusal.message}"
    :confirm(ticket, count, verdict) => "{register.name_of(ticket.scanner)} reports {sheets(count)} in box {ticket.label.name} on ticket {ticket.number}: {outcome(verdict)}"
    :amend(batch, was, size) => "batch {center.book.intake[batch].number} now has {sheets(size)} in place of {was.with_commas()}"
    :rejudge(ticket, count, verdict) => "{register.name_of(ticket.scanner)}'s result of {sheets(count)} in box {ticket.label.name} on ticket {ticket.number} is judged again: {outcome(verdict)}"
    :sign_off(batch) => "batch {center.book.intake[batch].number} is signed off"
    :lapse(batch) => "the sign-off of batch {center.book.intake[batch].number} lapses"
  }
}

fn outcome(verdict: Verdict) -> Str {
  match verdict {
    :accepted => "accepted"
    :replaces => "accepted in place of the earlier scan"
    :outdated => "already replaced by a rescan"
    :held => "held for review"
    :repeated => "a repeat"
  }
}

fn why(center: Central, reason: Reason) -> Text {
  match reason {
    :next_on_shelf => ""
    :ordered(_) => ", as staff asked"
    :wrong_count => ", since its count was wrong"
    :amended => ", since its batch was amended"
    :taken_from_trouble(scanner, health) =>
      ", since {center.register.name_of(scanner)} is {health.name}"
    :taken_from_behind(scanner) => ", since {center.register.name_of(scanner)} is behind"
  }
}

// Shows each batch with its parts below it, and what became of each scan.
pub fn ancestry(center: Central) -> Text {
  counted = Set.of(Tally.of(center.book).counted)
  var rows = List<List<Text>>()
  for at in 0..center.book.intake.size { add_family(edit rows, center, counted, BoxId(at), 0) }
  section("Ancestry", aligned(rows))
}

fn add_family(
  edit rows: List<List<Text>>,
  center: Central,
  counted: Set<BoxId>,
  id: BoxId,
  depth: Int,
) {
  claim terminates
  decreases center.book.boxes.size - Int(id)

  box = center.book.boxes[id]
  var fates = box.scans.held.map(scan => (scan.ticket, "held"))
  for scan in box.scans.replaced { fates.push((scan.ticket, "replaced")) }
  if box.scans.accepted is some(scan) {
    // A good scan is spare if the box is empty, or if its parts or a box that it came from count.
    fates.push((scan.ticket, if counted.has(id) { "counted" } else { "spare" }))
  }

  if center.places[id] is :out(ticket) { fates.push((ticket, "awaited")) }
  scans = fates.sorted().map(
    ((
      ticket,
      fate,
    )) => "#{ticket} {center.register.name_of(center.register.ticket(ticket).scanner)} {fate}"
  )
  rows.push([
    "  ".repeat(depth) + box.label.name,
    if box.is_empty() { "empty" } else { "{box.label.first}-{box.label.first + box.sheets() - 1}" },
    scans.join(", "),
  ])

  (front, back) = box.parts else return
  add_family(edit rows, center, counted, front, depth + 1)
  add_family(edit rows, center, counted, back, depth + 1)
}
