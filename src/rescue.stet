part of central

// A box stays at a jammed or silent scanner only while no ready one can read it.
fn Central.rescue_boxes(edit self) {
  if not @stations.items.any(station => station.calls_for_rescue) { return }
  for edit station in @stations.items { station.answer_call_for_rescue() }

  // Thousands of boxes may be stranded, so each such layout is only searched for once.
  var stranded_layouts = Set<Text>()
  for from in @scanners() {
    if @health(from) is :ready { continue }
    numbers = @stations[from].open_tickets.into_list()
    for at, number in numbers {
      invariant @are_open(numbers[at..])

      if stranded_layouts.has(@register.ticket(number).label.layout) { continue }
      ticket = copy @register.ticket(number)
      ready = @register.scanners_for(@book.boxes[ticket.box].label.layout)
        .filter(id => @health(id) is :ready)
      prove every id: ScannerId {
        ready.has(id) == (@is_ready(id) and @may_send(ticket.box, id))
      }

      if ready.is_empty() { stranded_layouts.add(ticket.label.layout) }
      takers = @best_two(@prefer_fresh(ticket.box, ready))
      @hand_over(ticket, takers, :taken_from_trouble(from, @health(from)))
    }
  }
}
