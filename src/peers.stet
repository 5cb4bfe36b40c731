// Compares a scanner that shows MISMATCH with the others on its deck. Nothing here is saved, so the
// answer follows the tiles.
import ./results { Difference }
import ./station { Station }
import ./totals { Totals }
import ./wall { Wall }

// `others` show MISMATCH with the same totals, and are in the roster's order. `passed` is how many
// on the deck show PASSED.
pub data SameMistake { others: List<Text>, passed: Size }

pub fn same_mistake(wall: Wall, id: Str) -> SameMistake? {
  claim every peer: Text {
    (result is some(found) and found.others.has(peer))
      == (peer != id
        and is_on_same_deck(wall, peer, id)
        and have_same_errors(wall.stations[id], wall.stations[peer]))
  }

  claim if result is some(found) {
    found.others.size > 0
      and found.passed == wall.roster.keys()
        .count(peer => is_on_same_deck(wall, peer, id) and wall.stations[peer].status() is :passed)
  }

  own = wall.stations[id]
  peers = wall.roster.keys().filter(peer => wall.stations[peer].deck == own.deck)
  prove every peer: Text { peers.has(peer) == is_on_same_deck(wall, peer, id) }
  others = peers.filter(peer => peer != id and shows_same_errors(own, wall.stations[peer]))

  if others.is_empty() { return none }
  SameMistake { others, passed: peers.count(peer => wall.stations[peer].status() is :passed) }
}

fn shows_same_errors(one: Station, other: Station) -> Bool {
  claim result == have_same_errors(one, other)

  wrong_totals(one) is some(first)
    and wrong_totals(other) is some(second)
    and are_same(first, second)
}

fn wrong_totals(station: Station) -> [Difference]? {
  if station.status() is :mismatch { station.scanner.current_differences() } else { none }
}

// On one deck, two runs have the same totals if they're wrong in the same ways. Totals that aren't
// on the ballot are listed in the order of their rows, which mustn't matter.
fn are_same(one: [Difference], other: [Difference]) -> Bool {
  claim result == are_alike(one, other)

  one == other or (one.size == other.size and Set.of(one) == Set.of(other))
}

spec fn is_on_same_deck(wall: Wall, peer: Text, id: Str) -> Bool {
  wall.roster.has(peer)
    and wall.stations.get(peer) is some(theirs)
    and wall.stations.get(id) is some(own)
    and theirs.deck == own.deck
}

spec fn have_same_errors(one: Station, other: Station) -> Bool {
  one.status() is :mismatch
    and other.status() is :mismatch
    and one.scanner.current_differences() is some(first)
    and other.scanner.current_differences() is some(second)
    and are_alike(first, second)
}

spec fn are_alike(one: [Difference], other: [Difference]) -> Bool {
  one.size == other.size
    and (every wrong in one { other.has(wrong) })
    and every wrong in other { one.has(wrong) }
}

// Two results that are wrong in the same ways, by one deck, have the same totals.
pub proof fn alike_only_if_same_totals(
  expected: Totals,
  one: [Difference],
  one_reported: Totals,
  other: [Difference],
  other_reported: Totals,
) {
  require results.lists_differences(one, expected, one_reported)
  require results.lists_differences(other, expected, other_reported)
  claim if are_alike(one, other) { one_reported == other_reported }
}
