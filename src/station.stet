// What the central node knows of one scanner: what it last said, and which boxes are out there.
import ./county { Positive }
import ./messages { time_to_scan }
import ./queues { find_from_ends }
import ./watch { Watch }

pub type Station {
  pub readonly watch: Watch,
  pub readonly open_tickets: Deque<Int> = Deque(),  // oldest first
  pub readonly sheets: Int = 0,  // a running total for those tickets' boxes, by the record

  // A search for boxes to rescue leaves only those that no ready scanner can read. So another is
  // needed just when a scanner's health changes, or one that's in trouble is sent a box. Both set
  // this, and neither can happen outside this module.
  pub readonly calls_for_rescue: Bool = false,
}

pub fn Station.new(speed: Positive) -> Station { Station { watch: Watch.new(speed) } }

pub fn Station.speed(self) -> Positive { @watch.latest.speed }

pub fn Station.workload(self) -> Duration { time_to_scan(@sheets, @speed()) }

pub fn Station.update_watch(edit self, update: fn(edit Watch)) {
  before = @watch.health
  update(edit @watch)
  if @watch.health != before { @calls_for_rescue = true }
}

pub fn Station.open(edit self, ticket: Int, sheets: Size) {
  @open_tickets.push_back(ticket)
  @sheets += sheets
  if @watch.health is not :ready { @calls_for_rescue = true }
}

pub fn Station.answer_call_for_rescue(edit self) { @calls_for_rescue = false }

pub fn Station.close(edit self, ticket: Int, sheets: Size) {
  claim every number: Int {
    @open_tickets.items().count_of(number)
      == (old @open_tickets).items().count_of(number) - if number == ticket { 1 } else { 0 }
  }

  at = find_from_ends(@open_tickets, number => number == ticket)
    else panic("an open ticket is listed at its scanner")
  @open_tickets.remove(at)
  @sheets -= sheets
}

// Has to be called when the size of a box that's out may have changed.
pub fn Station.recount(edit self, sheets_on: fn(Int) -> Size) {
  @sheets = @open_tickets.map(ticket => Int(sheets_on(ticket))).sum()
}
