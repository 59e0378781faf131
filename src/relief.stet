part of central

// Only a fresh scanner with nothing else to do takes a box from a working one.

// A scanner has fallen behind if an idle one would finish one of its boxes this much sooner.
const min_time_saved = 1m

fn Central.relieve_slow_scanners(edit self, now: Duration) {
  var survey = Survey.new(@stations.items, @outlooks)
  for scanner in @scanners() {
    if survey.is_worth_a_look(scanner) and @health(scanner) is :ready {
      @relieve(scanner, now, edit survey)
    }
  }

  @outlooks = survey.outlooks
}

fn Central.relieve(edit self, from: ScannerId, now: Duration, edit survey: Survey) {
  proved require survey.lists_only_configured(@register.scanners)
  claim survey.lists_only_configured(@register.scanners)

  // The last box goes first, since taking an earlier one would spoil the forecasts after it.
  for at in reverse 0..@stations[from].open_tickets.size {
    invariant survey.lists_only_configured(@register.scanners)

    number = @stations[from].open_tickets[at]
    if @register.ticket(number).is_pinned { continue }
    idle = survey.idle_for(@register.ticket(number).label.layout, @register)
    takers = @choose_takers(@register.ticket(number), idle, now)
    if takers.is_empty() { continue }

    @hand_over(copy @register.ticket(number), takers, :taken_from_behind(from))
    for id in takers { survey.update(id, @stations[id]) }
    if not survey.is_worth_a_look(from) { return }
  }
}

// Returns the fastest two fresh scanners that would finish a box enough sooner, if there are any.
fn Central.choose_takers(
  self,
  ticket: Ticket,
  fastest_first: [ScannerId],
  now: Duration,
) -> List<ScannerId> {
  claim every id in result { fastest_first.has(id) and @is_fresh(id, ticket.box) }

  // Most boxes stop here, which saves looking up their ancestry.
  fastest = fastest_first.first() else return []
  forecast = @stations[ticket.scanner].watch.forecast(now, ticket.number) else return []
  if not is_worth_moving(forecast, @stations[fastest].speed()) { return [] }

  // If these two aren't worth it, no slower one is.
  @first_two_fresh(ticket.box, fastest_first)
    .filter(id => is_worth_moving(forecast, @stations[id].speed()))
}

// Both times have to be for the same number of sheets. Going by the record, a box with a large
// surplus would look quicker on any other scanner, and so would never stay long enough to be
// scanned.
fn is_worth_moving(forecast: Forecast, new_speed: Positive) -> Bool {
  carry_time + time_to_scan(forecast.sheets, new_speed) + min_time_saved <= forecast.time_left
}
