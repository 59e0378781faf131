// What scanners and the central node say to each other. Any message may be lost, repeated or
// overtaken.
import ./county { Positive, ScannerId }
import ./scans { Scan }

// How long a scanner expects to need before it has finished a box that it holds.
pub data Forecast {
  sheets: u32,  // The size of box that the forecast is for, which may not be the recorded one.
  time_left: Duration,
}

pub data Status {
  sequence: Int,  // It counts up from 1, so that an old status can't pass for news.
  is_jammed: Bool,
  speed: Positive,
  forecasts: Map<Int, Forecast>,  // by ticket
}

pub type Report = status(Status) | scanned(Scan)

pub type Message =
  | report(Report)         // from a scanner
  | received(ticket: Int)  // to a scanner, which can then stop sending that result

// Every message travels on the link between one scanner and the central node.
pub data Packet { link: ScannerId, message: Message }

pub fn time_to_scan(sheets: Int, speed: Positive) -> Duration { 1s * (sheets * 60).ceil_div(speed) }
