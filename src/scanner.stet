// The rules that each scanner follows. It scans its boxes in the order they came, reports a box
// only when it has scanned all of it, and repeats each result until the central node has it.
import ./county { Positive }
import ./messages { Forecast, Report, Status, time_to_scan }
import ./paper { Stack }
import ./queues { find_from_ends }
import ./scans { Choice, Scan, Votes }

const status_interval = 15s
const retry_interval = 20s
const misread_spacing = 10

pub type Fault =
  | jam(Duration)     // It stops feeding, and says so.
  | outage(Duration)  // It loses power, and so says nothing.
  | speed(Positive)   // It feeds this many sheets a minute from now on.
  | misfeed           // Its next scan skips a sheet.
  | misread           // Its next scan reads every tenth sheet as blank.

data Loaded { ticket: Int, stack: Stack }
data Unconfirmed { scan: Scan, send_at: Duration }

pub type Scanner {
  speed: Positive,
  tray: Deque<Loaded> = Deque(),  // The first box is the one in the feeder.
  progress: Int = 0,              // through the first box, in sixtieths of a sheet
  memory_card: List<Unconfirmed> = [],
  statuses_sent: Int = 0,
  next_status_at: Duration = 0s,
  jammed_until: Duration = 0s,
  off_until: Duration = 0s,
  will_misfeed: Bool = false,
  will_misread: Bool = false,
}

pub fn Scanner.new(speed: Positive) -> Scanner { Scanner { speed } }

pub fn Scanner.has_unconfirmed_results(self) -> Bool { not @memory_card.is_empty() }

pub fn Scanner.load(edit self, ticket: Int, take stack: Stack) {
  @tray.push_back(Loaded { ticket, stack })
}

// Staff take a box away, if it's still in the tray. A result that's already on the memory card is
// sent all the same.
pub fn Scanner.unload(edit self, ticket: Int) {
  at = find_from_ends(@tray, box => box.ticket == ticket) else return
  @tray.remove(at)
  if at == 0 { @progress = 0 }
}

pub fn Scanner.confirm(edit self, now: Duration, ticket: Int) {
  if now >= @off_until { @memory_card.retain(saved => saved.scan.ticket != ticket) }
}

// A jam or an outage spoils the scan that's under way, so that box starts again from its top.
pub fn Scanner.suffer(edit self, now: Duration, fault: Fault) {
  match fault {
    :jam(length) => (@jammed_until, @progress) = (max(@jammed_until, now + length), 0)
    :outage(length) => (@off_until, @progress) = (max(@off_until, now + length), 0)
    :speed(speed) => @speed = speed
    :misfeed => @will_misfeed = true
    :misread => @will_misread = true
  }
}

// Works for one second, and returns what to send to the central node.
pub fn Scanner.tick(edit self, now: Duration) -> List<Report> {
  if now < @off_until { return [] }
  is_jammed = now < @jammed_until
  if not is_jammed { @feed(now) }

  var reports = List<Report>()
  for edit saved in @memory_card {
    if now < saved.send_at { continue }
    reports.push(:scanned(saved.scan))
    saved.send_at = now + retry_interval
  }

  if now >= @next_status_at {
    @statuses_sent += 1
    @next_status_at = now + status_interval
    reports.push(:status(Status {
      sequence: @statuses_sent,
      is_jammed,
      speed: @speed,
      forecasts: @forecasts(),
    }))
  }

  reports
}

fn Scanner.feed(edit self, now: Duration) {
  if @tray.is_empty() { return }
  @progress += @speed
  if @progress / 60 < @tray[0].stack.size { return }

  box = @tray.remove(0)
  @memory_card.push(Unconfirmed { scan: read_box(box, @will_misfeed, @will_misread), send_at: now })
  (@progress, @will_misfeed, @will_misread) = (0, false, false)
}

fn read_box(box: Loaded, misfeeds: Bool, misreads: Bool) -> Scan {
  var scan = Scan { ticket: box.ticket, sheets: 0, votes: Votes() }
  for sheet in 0..box.stack.size {
    if misfeeds and sheet == 0 { continue }
    scan.sheets += 1
    looks_blank = misreads and sheet % misread_spacing == 0
    for choice in box.stack.marks(sheet) {
      scan.votes.increment(if looks_blank { Choice { ..choice, candidate: none } } else { choice })
    }
  }

  scan
}

fn Scanner.forecasts(self) -> Map<Int, Forecast> {
  var forecasts = Map<Int, Forecast>(), sheets_left = -(@progress / 60)
  forecasts.reserve(@tray.size)
  for box in @tray {
    sheets_left += box.stack.size
    forecasts[box.ticket] = Forecast {
      sheets: box.stack.size,
      time_left: time_to_scan(sheets_left, @speed),
    }
  }

  forecasts
}
