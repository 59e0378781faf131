// What the central node believes about one scanner. It may be wrong, since a delayed network looks
// just like a dead scanner. That can waste a scan, but the ledger keeps it out of the tally.
import ./county { Positive }
import ./messages { Forecast, Status }

const first_patience = 90s

pub type Health = ready | jammed | silent

pub type Watch {
  pub readonly latest: Status,
  pub readonly health: Health = :ready,
  heard_at: Duration = 0s,
  patience: Duration = first_patience,
}

// A scanner is taken to be ready when the night begins.
pub fn Watch.new(speed: Positive) -> Watch {
  Watch { latest: Status { sequence: 0, is_jammed: false, speed, forecasts: Map() } }
}

pub fn Watch.hear(edit self, now: Duration, take status: Status) {
  if status.sequence <= @latest.sequence { return }

  // On a bad network, a fixed patience could move a box to and fro without it ever being finished.
  if @health is :silent { @patience += first_patience }
  @health = if status.is_jammed { :jammed } else { :ready }
  (@latest, @heard_at) = (status, now)
}

pub fn Watch.check_for_silence(edit self, now: Duration) {
  if now - @heard_at >= @patience { @health = :silent }
}

// Returns none for a box that the scanner didn't hold at its last status.
pub fn Watch.forecast(self, now: Duration, ticket: Int) -> Forecast? {
  forecast = try @latest.forecasts.get(ticket)
  Forecast { ..forecast, time_left: forecast.time_left - (now - @heard_at) }
}
