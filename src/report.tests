import zone { Zone }
import ./record_layout
import ./samples { look_with }
import ./wall { Wall }

// A value is generated only if it meets its type's rules, which are all that wall.json is held to.
test "any history that wall.json can hold can be put in words" (saved: Scanner) {
  var wall = Wall.new(Map.of_pairs([("N1", saved)]))
  wall.follow(look_with([]), Moment.epoch(), () => true)
  station = wall.stations["N1"]
  expect not summary("N1", station).is_empty()
  expect record_layout.details("N1", station, Zone.new_utc()).size > saved.history.size
}
