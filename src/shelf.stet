// The boxes that are waiting for their first scanner. A county may have thousands of layouts, and
// each scanner is offered a box every second, so the shelf keeps track of which layouts are worth a
// look. Only this module can edit either record.
import ./county { ScannerId, ScannerSetup }
import ./ledger { BoxId }
import ./queues { find_from_ends }
import ./tickets { Register }

pub type Shelf {
  queues: Map<Text, Deque<BoxId>> = Map(),   // by layout
  stocked: SideTable<ScannerId, Set<Text>>,  // each scanner's layouts that have a box waiting
}
  // Boxes wait in the order of the intake record, and none is there twice.
  claim every _, queue in @queues { is_rising(queue.items()) }

spec fn is_rising(boxes: [BoxId]) -> Bool {
  every later in 0..boxes.size {
    every earlier in 0..later { Int(boxes[earlier]) < Int(boxes[later]) }
  }
}

pub spec fn Shelf.has(self, box: BoxId, layout: Text) -> Bool {
  @queues.get(layout) is some(queue) and queue.items().has(box)
}

pub spec fn Shelf.has_stock(self, scanner: ScannerId, layout: Text) -> Bool {
  @stocked.get(scanner) is some(layouts) and layouts.has(layout)
}

// Each of these scanners is stocked with just those of its layouts that have a box waiting.
pub spec fn Shelf.is_stocked_for(self, scanners: [ScannerSetup]) -> Bool {
  @stocked.items.size == scanners.size and every id: ScannerId {
    every layout: Text {
      @has_stock(id, layout)
        == (tickets.is_configured(scanners, id, layout)
          and @queues.get(layout) is some(queue)
          and not queue.is_empty())
    }
  }
}

// Whether this box is waiting is as given, and no other has come or gone.
pub spec fn Shelf.differs_only_in(
  self,
  before: Shelf,
  box: BoxId,
  layout: Str,
  is_waiting: Bool,
) -> Bool {
  every id: BoxId {
    every name: Text {
      @has(id, name) == if id == box and name == layout { is_waiting } else { before.has(id, name) }
    }
  }
}

pub fn Shelf.new(register: Register) -> Shelf {
  claim result.is_stocked_for(register.scanners)
  claim every box: BoxId {
    every layout: Text { not result.has(box, layout) }
  }

  Shelf { stocked: SideTable.filled(register.scanners, Set<Text>()) }
}

// Puts a box in its place, unless it's there already.
pub fn Shelf.put(edit self, box: BoxId, layout: Str, register: Register) {
  proved require @is_stocked_for(register.scanners)
  claim @is_stocked_for(register.scanners) and @differs_only_in(old self, box, layout, true)

  edit queue = @queues.get_or_insert(layout, Deque())
  var at = queue.size
  while at > 0 and queue[at - 1] >= box { at -= 1 }

  if queue.get(at) == box { return }
  queue.insert(at, box)
  if queue.size == 1 { @restock(layout, register, is_stocked: true) }
}

// Takes a box away, if it's there.
pub fn Shelf.remove(edit self, box: BoxId, layout: Str, register: Register) {
  proved require @is_stocked_for(register.scanners)
  claim @is_stocked_for(register.scanners) and @differs_only_in(old self, box, layout, false)

  edit queue = @queues.get(layout) else return
  at = find_from_ends(queue, waiting => waiting == box) else return
  queue.remove(at)
  if queue.is_empty() { @restock(layout, register, is_stocked: false) }
}

// Returns the earliest box in the intake record that this scanner can read.
pub fn Shelf.next_for(self, scanner: ScannerId) -> BoxId? {
  claim if result is some(next) {
    any layout: Text { @has_stock(scanner, layout) and @has(next, layout) }
  }

  claim every box: BoxId {
    every layout: Text {
      if @has_stock(scanner, layout) and @has(box, layout) { result is some(next) and next <= box }
    }
  }

  @stocked[scanner].filter_map(layout => (try @queues.get(layout)).first()).min()
}

fn Shelf.restock(edit self, layout: Str, register: Register, is_stocked: Bool) {
  claim identical(@queues, old @queues) and @stocked.items.size == old @stocked.items.size
  claim every id: ScannerId {
    every other: Text {
      @has_stock(id, other)
        == if other == layout and tickets.is_configured(register.scanners, id, layout) {
          is_stocked
        } else {
          (old self).has_stock(id, other)
        }
    }
  }

  scanners = register.scanners_for(layout)
  for done, scanner in scanners {
    invariant every id: ScannerId {
      every other: Text {
        @has_stock(id, other)
          == if other == layout and scanners[..done].has(id) {
            is_stocked
          } else {
            (old self).has_stock(id, other)
          }
      }
    }

    if is_stocked { @stocked[scanner].add(layout) } else { @stocked[scanner].swap_remove(layout) }
  }
}
