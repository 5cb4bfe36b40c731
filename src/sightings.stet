// Decides which findings `a` acknowledges: those that were open when the scanner's tile was last in
// view before the key was pressed. Any newer ones stay open.
//
// A key that's typed while the wall is busy is read only after the next frame has been painted. So
// a finding counts as seen once its frame is painted, and then the keys that were waiting are
// handled. That takes two ticks of a timer, since the keys are handled right after the first.
import extra/term_ui as ui
import ./wall { Wall }

// How many entries were in each scanner's history when its tile showed a finding.
type HistorySizes = Map<Text, Size>

pub type Sightings {
  drawn: HistorySizes = Map(),
  painted: HistorySizes = Map(),
  seen: HistorySizes = Map(),
}

pub fn Sightings.new() -> Sightings { Sightings {} }

// The view calls this each time that it runs, with the scanners whose tiles staff can see. It runs
// several times for each frame that's painted, and only the last counts.
pub fn Sightings.follow(edit self, wall: Wall, in_view: [Text]) {
  // An empty roster has no grid, so the last one that was drawn still stands.
  if not wall.roster.is_empty() { @drawn = showing_findings(wall, in_view) }
  if @needs_tick() and ui.every("sightings", 1ms) { @tick() }
}

fn showing_findings(wall: Wall, in_view: [Text]) -> HistorySizes {
  var sizes = HistorySizes()
  for id in in_view {
    tested = wall.stations[id].scanner
    if tested.open_findings() > 0 { sizes[id] = tested.history.size }
  }

  sizes
}

fn Sightings.needs_tick(self) -> Bool {
  @drawn != @painted or @painted.any((id, entries) => @entries_seen(id) != entries)
}

fn Sightings.tick(edit self) {
  for id, entries in @painted { @seen[id] = entries }
  @painted = @drawn
}

// `a` acknowledges the findings among this many of the first entries in the scanner's history.
pub fn Sightings.entries_seen(self, id: Str) -> Size { @seen.get(id) else 0 }
