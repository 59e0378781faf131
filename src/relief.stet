part of central

// Only a fresh scanner with nothing else to do takes a box from a working one.
//
// Time only makes a move less worthwhile, and no scanner becomes fresh again. So a box that has
// been passed over needn't be looked at until its own scanner's outlook changes, or an idle one's
// does. That matters when a large backlog lasts for hours.

type Outlook = idle(speed: Positive) | occupied(latest_status: Int)

fn Central.outlook(self, scanner: ScannerId) -> Outlook {
  latest = @stations[scanner].watch.latest
  if @is_idle(scanner) { :idle(latest.speed) } else { :occupied(latest.sequence) }
}

fn Central.is_idle(self, scanner: ScannerId) -> Bool {
  @health(scanner) is :ready and @stations[scanner].open_tickets.is_empty()
}

fn Central.relieve_slow_scanners(edit self, now: Duration) {
  before = replace(edit @outlooks, @scanners().map(id => @outlook(id)))
  has_news = @scanners().map(id => before.get(Int(id)) != @outlooks[Int(id)])
  var idle = @scanners().filter(id => @is_idle(id))
  var newly_idle = idle.filter(id => has_news[Int(id)])
  if idle.is_empty() { return }

  // A layout's idle scanners are looked up only when a box needs them.
  var by_layout = Map<Text, List<ScannerId>>()
  for from in @scanners() {
    if @health(from) is not :ready { continue }

    // The last box goes first, since taking an earlier one would spoil the forecasts after it.
    for at in reverse 0..@stations[from].open_tickets.size {
      invariant are_configured(by_layout, @register.scanners)

      if newly_idle.is_empty() and not has_news[Int(from)] { break }
      number = @stations[from].open_tickets[at]
      if @register.ticket(number).is_pinned { continue }
      layout = @register.ticket(number).label.layout
      fastest_first = by_layout.get_or_insert_by(layout, () => @idle_scanners(layout))

      // Most boxes stop here, which saves looking up their ancestry.
      fastest = fastest_first.first() else continue
      forecast = @stations[from].watch.forecast(now, number) else continue
      if not is_worth_moving(forecast, @stations[fastest].speed()) { continue }

      // A box goes to two scanners at most. If these aren't worth it, no slower one is.
      takers = @first_two_fresh(@register.ticket(number).box, fastest_first)
        .filter(id => is_worth_moving(forecast, @stations[id].speed()))
      if takers.is_empty() { continue }
      prove every id in fastest_first { @may_send(@register.issued[number - 1].box, id) }
      prove every id in takers {
        fastest_first.has(id) and @is_fresh(id, @register.issued[number - 1].box)
      }

      @hand_over(copy @register.ticket(number), takers, :taken_from_behind(from))

      // A taker isn't offered the remaining boxes, so it has to count as news when it's next idle.
      for id in takers { @outlooks[Int(id)] = @outlook(id) }
      idle.retain(id => @is_idle(id))
      if idle.is_empty() { return }
      newly_idle.retain(id => @is_idle(id))
      for _, edit scanners in by_layout { scanners.retain(id => @is_idle(id)) }
    }
  }
}

// Returns the scanners with this layout that have been idle since the search began, fastest first.
fn Central.idle_scanners(self, layout: Str) -> List<ScannerId> {
  claim every id in result { tickets.is_configured(@register.scanners, id, layout) }

  @register.scanners_for(layout)
    .filter(id => @outlooks[Int(id)] is :idle(_))
    .sorted_by(id => -Int(@stations[id].speed()))
}

spec fn are_configured(by_layout: Map<Text, List<ScannerId>>, setups: [ScannerSetup]) -> Bool {
  every layout, scanners in by_layout {
    every scanner in scanners { tickets.is_configured(setups, scanner, layout) }
  }
}

// Both times have to be for the same number of sheets. Going by the record, a box with a large
// surplus would look quicker on any other scanner, and so would never stay long enough to be
// scanned.
fn is_worth_moving(forecast: Forecast, new_speed: Positive) -> Bool {
  carry_time + time_to_scan(forecast.sheets, new_speed) + min_time_saved <= forecast.time_left
}
