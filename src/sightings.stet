// Tracks which findings staff could have seen on the tiles before they pressed a key.
//
// A key that's typed while the wall is busy is read only after the next frame has been painted. So
// a finding counts as seen once its frame is painted, and then the keys that were waiting are
// handled. That takes two ticks of a timer, since the keys are handled right after the first.

// How many entries were in each scanner's history when its tile showed a finding.
pub type Marks = Map<Text, Size>

pub type Sightings { drawn: Marks = Map(), painted: Marks = Map(), seen: Marks = Map() }

pub fn Sightings.new() -> Sightings { Sightings {} }

// The view draws several times for each frame that's painted, and only the last counts.
pub fn Sightings.draw(edit self, take marks: Marks) { @drawn = marks }

pub fn Sightings.needs_tick(self) -> Bool {
  @drawn != @painted or @painted.any((id, entries) => @entries_seen(id) != entries)
}

pub fn Sightings.tick(edit self) {
  for id, entries in @painted { @seen[id] = entries }
  @painted = @drawn
}

pub fn Sightings.entries_seen(self, id: Str) -> Size { @seen.get(id) else 0 }
