// What one search for boxes to take from slow scanners knows: which scanners are idle, and whose
// boxes are worth a look.
//
// Time only makes a move less worthwhile, and no scanner becomes fresh again. So a box that has
// been passed over needn't be looked at until its own scanner's outlook changes, or an idle one's
// does. That matters when a large backlog lasts for hours.
import ./county { Positive, ScannerId, ScannerSetup }
import ./station { Station }
import ./tickets { Register }

pub type Outlook = idle(speed: Positive) | occupied(latest_status: Int)

// A scanner that falls idle during the search counts as idle only in the next one.
pub type Survey {
  pub readonly outlooks: List<Outlook>,  // by scanner
  has_news: List<Bool>,                  // Its outlook isn't the one that the last search left.
  idle_count: Int = 0,
  newly_idle_count: Int = 0,
  by_layout: Map<Text, List<ScannerId>> = Map(),  // for the layouts that have been asked about
}

fn outlook_of(station: Station) -> Outlook {
  if station.watch.health is :ready and station.open_tickets.is_empty() {
    :idle(station.speed())
  } else {
    :occupied(station.watch.latest.sequence)
  }
}

pub spec fn Survey.lists_only_configured(self, scanners: [ScannerSetup]) -> Bool {
  every layout, idle in @by_layout {
    every scanner in idle { tickets.is_configured(scanners, scanner, layout) }
  }
}

pub fn Survey.new(stations: [Station], last_outlooks: [Outlook]) -> Survey {
  var survey = Survey {
    outlooks: stations.map(station => outlook_of(station)),
    has_news: List.filled(stations.size, false),
  }

  for at, outlook in survey.outlooks {
    survey.has_news[at] = last_outlooks.get(at) != outlook
    if outlook is not :idle(_) { continue }
    survey.idle_count += 1
    if survey.has_news[at] { survey.newly_idle_count += 1 }
  }

  survey
}

pub fn Survey.is_worth_a_look(self, scanner: ScannerId) -> Bool {
  @newly_idle_count > 0 or (@idle_count > 0 and @has_news[Int(scanner)])
}

// Returns the idle scanners that are configured for a layout, fastest first.
pub fn Survey.idle_for(edit self, layout: Str, register: Register) -> edit [ScannerId] {
  @by_layout.get_or_insert_by(layout, () => fastest_idle(@outlooks, register.scanners_for(layout)))
}

fn fastest_idle(outlooks: [Outlook], scanners: [ScannerId]) -> List<ScannerId> {
  claim every id in result { scanners.has(id) }

  scanners
    .filter(id => outlooks[Int(id)] is :idle(_))
    .sorted_by(id => if outlooks[Int(id)] is :idle(speed) { -Int(speed) } else { 0 })
}

// Looks again at an idle scanner that may have been given a box. If it has, it isn't offered the
// remaining boxes, so its outlook has to change for it to be news when it's next idle.
pub fn Survey.update(edit self, scanner: ScannerId, station: Station) {
  outlook = outlook_of(station)
  if outlook is :idle(_) { return }

  @outlooks[Int(scanner)] = outlook
  @idle_count -= 1
  if @has_news[Int(scanner)] { @newly_idle_count -= 1 }
  for _, edit idle in @by_layout { idle.retain(other => other != scanner) }
}
