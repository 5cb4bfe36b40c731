// Compares a scanner that shows MISMATCH with the others on its deck. Nothing here is saved, so the
// answer follows the tiles.
import ./results { Difference }
import ./station { Station }
import ./wall { Wall }

// `others` show MISMATCH with the same totals, and are in the roster's order. `passed` is how many
// on the deck show PASSED.
pub data SameMistake { others: List<Text>, passed: Size }

pub fn same_mistake(wall: Wall, id: Str) -> SameMistake? {
  own = wall.stations[id]
  wrong = try wrong_totals(own)
  peers = wall.roster.keys().filter(peer => peer != id and wall.stations[peer].deck == own.deck)
  others = peers.filter(
    peer => wrong_totals(wall.stations[peer]) is some(theirs) and are_same(wrong, theirs)
  )
  if others.is_empty() { return none }
  SameMistake { others, passed: peers.count(peer => wall.stations[peer].status() is :passed) }
}

fn wrong_totals(station: Station) -> [Difference]? {
  if station.status() is :mismatch { station.scanner.current_differences() } else { none }
}

// On one deck, two runs have the same totals if they're wrong in the same ways. Totals that aren't
// on the ballot are listed in the order of their rows, which mustn't matter.
fn are_same(one: [Difference], other: [Difference]) -> Bool {
  one == other or (one.size == other.size and Set.of(one) == Set.of(other))
}
