part of central

// A scanner that misreads a box may well do so again, so a rescan should be a second opinion. A
// scanner is fresh for a box if no result has been heard from it, good or held, for that box or for
// any box that it came from.

// Returns the scanners that aren't fresh for a box.
fn Central.readers_of(self, box: BoxId) -> Set<ScannerId> {
  var readers = Set<ScannerId>()
  for id in @book.lineage(box) {
    for number in @book.boxes[id].scans.tickets() { readers.add(@register.ticket(number).scanner) }
  }

  readers
}

// Keeps the scanners that are ready and fresh. If there's none, it keeps them all, so that the box
// still gets counted.
fn Central.prefer_fresh(self, box: BoxId, scanners: [ScannerId]) -> List<ScannerId> {
  readers = @readers_of(box)
  fresh = scanners.filter(id => @health(id) is :ready and not readers.has(id))
  if fresh.is_empty() { copy scanners } else { fresh }
}

// Returns the first two scanners that are fresh, without a search of what may be thousands.
fn Central.first_two_fresh(self, box: BoxId, scanners: [ScannerId]) -> List<ScannerId> {
  readers = @readers_of(box)
  var fresh = List<ScannerId>()
  for id in scanners {
    if not readers.has(id) { fresh.push(id) }
    if fresh.size == 2 { break }
  }

  fresh
}
