// Runs a scenario a second at a time. This is the world around the nodes: it passes their messages
// through the network, and plays the staff who carry boxes.
import ./central { Action, Central, carry_time }
import ./county { County, ScannerId }
import ./ledger { BoxId }
import ./messages { Packet }
import ./network { Network }
import ./paper { Paper }
import ./scanner { Scanner }
import ./scans { Votes, add_votes }
import ./scenario { Event, Scenario, Scripted }
import ./tickets { Ticket }

pub type Happening = scripted(Event) | acted(Action)
pub data JournalEntry { at: Duration, happening: Happening }

data Carried { arrives_at: Duration, ticket: Ticket }

pub type Night {
  pub readonly setup: County,
  pub readonly central: Central,
  pub readonly now: Duration = 0s,
  pub readonly journal: List<JournalEntry> = [],
  scanners: SideTable<ScannerId, Scanner>,
  network: Network,
  paper: Paper,
  script: Deque<Scripted>,
  carried: Deque<Carried> = Deque(),
  on_the_way: Set<Int> = Set(),  // the tickets in `carried` that haven't been called back
}
  claim @central.book.intake == @setup.intake and @central.register.scanners == @setup.scanners
  claim @central.has_no_strays()
  claim every method { identical(@setup, old @setup) }
  claim every method { @central.book.has_kept_counted_sheets(old @central.book) }

// Runs until the count is over, or through the second `until` if that comes first.
pub fn simulate_night(scenario: Scenario, seed: Int, until: Duration) -> Night {
  claim identical(result.setup, scenario.setup)

  var night = Night.new(scenario, seed)
  loop {
    night.run_one_second()
    if night.is_over() or night.now + 1s > until { return night }
    night.now += 1s
  }
}

fn Night.new(scenario: Scenario, seed: Int) -> Night {
  setup = scenario.setup
  Night {
    setup,
    central: Central.new(setup),
    scanners: SideTable.filled_by(setup.scanners, scanner => Scanner.new(scanner.speed)),
    network: Network.new(scenario.conditions, setup.scanners.size, seed),
    paper: Paper { seed, actual_sheets: scenario.actual_sheets },
    script: Deque.of(scenario.script.sorted_by(scripted => scripted.at)),
  }
}

// Once every result is confirmed, whatever is still on the network can't change the tally.
pub fn Night.is_over(self) -> Bool {
  claim if result {
    @central.has_dealt_with_every_box() and @central.has_no_box_out()
  }

  @script.is_empty()
    and @central.is_finished()
    and not @scanners.items.any(scanner => scanner.has_unconfirmed_results())
}

// Counts the paper that's really in these boxes.
pub fn Night.count_by_hand(self, boxes: [BoxId]) -> Votes {
  var votes = Votes()
  for id in boxes {
    add_votes(edit votes, @paper.stack_in(@setup, @central.book.boxes[id].label).count_by_hand())
  }

  votes
}

fn Night.run_one_second(edit self) {
  while @script.first() is some(next) and next.at <= @now { @play(@script.remove(0).event) }
  while @carried.first() is some(next) and next.arrives_at <= @now {
    ticket = @carried.remove(0).ticket
    if not @on_the_way.swap_remove(ticket.number) { continue }
    @scanners[ticket.scanner].load(ticket.number, @paper.stack_in(@setup, ticket.label))
  }

  for link: ScannerId, _ in @setup.scanners {
    for report in @scanners[link].tick(@now) {
      @network.send(@now, Packet { link, message: :report(report) })
    }
  }

  while @network.receive(@now) is some(packet) {
    match packet.message {
      :report(report) => @carry_out(@central.receive(@now, packet.link, report))
      :received(ticket) => @scanners[packet.link].confirm(@now, ticket)
    }
  }

  @carry_out(@central.tick(@now))
}

fn Night.play(edit self, event: Event) {
  @journal.push(JournalEntry { at: @now, happening: :scripted(event) })
  match event {
    :scanner_fault(scanner, fault) => @scanners[scanner].suffer(@now, fault)
    :link_fault(scanner, fault) => @network.suffer(@now, scanner, fault)
    :order(order) => @carry_out(@central.take_order(order))
  }
}

fn Night.carry_out(edit self, take actions: List<Action>) {
  for action in actions {
    @journal.push(JournalEntry { at: @now, happening: :acted(action) })
    match action {
      :deliver(ticket, _) => {
        @carried.push_back(Carried { arrives_at: @now + carry_time, ticket })
        @on_the_way.add(ticket.number)
      }
      :fetch(ticket) => if not @on_the_way.swap_remove(ticket.number) {
        @scanners[ticket.scanner].unload(ticket.number)
      }
      :confirm(ticket, _, _) =>
        @network.send(@now, Packet { link: ticket.scanner, message: :received(ticket.number) })
      // A label is all that it takes to find a part's paper.
      :divide(_)
        | :notice(_, _)
        | :refuse(_, _)
        | :amend(_, _, _)
        | :rejudge(_, _, _)
        | :sign_off(_)
        | :lapse(_) => {}
    }
  }
}
