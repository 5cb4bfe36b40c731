import ./samples {
  look_with, north_ballot, north_result, run_file, settled, south_result, swapped_result,
}
import ./station { Status }
import ./watch { Content }

const now = Moment.epoch()

fn all_correct() -> Look {
  look_with([("N1", north_result), ("N2", north_result), ("S1", south_result)])
}

fn all_correct_but(path: Str, content: Content) -> Look {
  var look = all_correct()
  look.definitions[path] = content
  look
}

fn after(looks: [Look]) -> Wall {
  var wall = Wall.new(Map())
  for look in looks { wall.follow(look, now, () => true) }
  wall
}

fn Wall.statuses(self) -> List<Status> { @roster.map((id, _) => @stations[id].status()) }

test "each scanner is judged by its own deck" {
  expect after([all_correct()]).statuses() == [:passed, :passed, :passed]
  expect after([look_with([("N1", swapped_result()), ("S1", north_result)])]).statuses()
    == [:mismatch, :untested, :mismatch]
}

test "a file is judged once, however often it's seen" {
  expect after([all_correct(), all_correct()]).stations["N1"].scanner.history.size == 1
}

test "a result file that's changed is judged again, and one that's removed isn't" {
  expect after([all_correct(), look_with([("N1", swapped_result())])]).statuses()
    == [:mismatch, :passed, :passed]
}

test "a changed ballot withdraws just the passes that depended on it, even if the totals are the same" {
  reordered = north_ballot.replace("Ada\nMayor,1,Ben", "Ben\nMayor,1,Ada")
  changed = all_correct_but("ballots/north.csv", settled(each(reordered, "nonsense")))
  expect after([all_correct(), changed, all_correct()]).statuses()
    == [:withdrawn, :withdrawn, :passed]
}

test "so does a changed deck, or a move to another one" {
  edited = all_correct_but("decks/south.csv", settled("sheet,ballot,Mayor\nA,south,Ada"))
  expect after([all_correct(), edited]).statuses() == [:passed, :passed, :withdrawn]

  moved = all_correct_but("scanners.csv", settled("scanner,deck\nN1,north\nN2,south\nS1,south"))
  expect after([all_correct(), moved]).statuses() == [:passed, :withdrawn, :passed]
}

test "a pass is hidden while its ballot can't be read" {
  away = all_correct_but("ballots/south.csv", :unreadable("gone"))
  expect after([all_correct(), away]).statuses() == [:passed, :passed, :on_hold]
  expect after([all_correct(), away, all_correct()]).statuses() == [:passed, :passed, :passed]
}

test "a change reaches a scanner that's off the roster" {
  var without = all_correct_but("scanners.csv", settled("scanner,deck\nN1,north"))
  expect after([all_correct(), without]).strays == ["results/N2.run1.csv", "results/S1.run1.csv"]

  without.definitions["ballots/south.csv"] = settled("changed")
  expect after([all_correct(), without, all_correct()]).statuses() == [:passed, :passed, :withdrawn]
  expect after([all_correct(), without, without]).strays == ["results/N2.run1.csv"]
}

test "a broken roster puts everything on hold" {
  broken = all_correct_but("scanners.csv", settled("nonsense"))
  expect after([all_correct(), broken]).statuses() == [:on_hold, :on_hold, :on_hold]
}

test "a later pass waits for an earlier run, and doesn't hide its finding" {
  var arriving = look_with([("N1", swapped_result())])
  arriving.results.push(run_file("N1", 2, settled(north_result)))
  arrived = copy arriving
  arriving.results[0] = run_file("N1", 1, :changing)
  expect after([arriving]).stations["N1"].status() == :reading

  station = after([arriving, arrived]).stations["N1"]
  expect station.status() == :passed and station.scanner.open_findings() == 1
}

test "once a wrong run has taken the pass, saving the passing run again doesn't bring it back" {
  var look = look_with([])
  look.results = [run_file("N1", 2, settled(north_result))]
  passing = copy look
  look.results = [
    run_file("N1", 1, settled(swapped_result())),
    run_file("N1", 2, settled("{north_result}\n")),
  ]

  expect after([passing, look]).stations["N1"].status() == :ordered

  look.results.push(run_file("N1", 3, settled(north_result)))
  station = after([passing, look]).stations["N1"]
  expect station.status() == :passed and station.scanner.open_findings() == 1
}

// The sentences of this scanner's first verdict.
fn Wall.explanations(self, id: Str) -> List<Text> {
  :judged(_, _, :mismatch(found)) = @stations[id].scanner.history[0].event else {
    panic("{id} should have a mismatch")
  }

  found.explanations
}

test "each deck on the roster whose totals were reported is named, and no other" {
  var look = look_with([("N1", south_result), ("N2", "{south_result}\nCouncil,Cy,0")])
  for name in ["spare", "unused"] {
    look.definitions["decks/{name}.csv"] = look.definitions["decks/south.csv"]
  }

  look.definitions["scanners.csv"] =
    settled("scanner,deck\nN1,north\nN2,north\nS1,south\nS2,south\nS3,spare")
  wall = after([look])
  expect wall.statuses() == [:mismatch, :mismatch, :untested, :untested, :untested]
  expect wall.explanations("N1")
    == ["These are the totals of deck south.", "These are the totals of deck spare."]
  expect wall.explanations("N2") == []
}

test "a deck that isn't valid and settled explains nothing, and holds no other deck's scanner" {
  var look = look_with([("N1", south_result), ("N2", north_result)])
  usual = copy look
  look.definitions[each("decks/south.csv", "ballots/south.csv")] =
    each(Content.changing, Content.unreadable("gone"), settled("nonsense"))
  wall = after([look_with([]), look])
  expect wall.statuses()[..2] == [:mismatch, :passed] and wall.explanations("N1") == []
  expect after([look, usual]).stations["N1"].scanner == wall.stations["N1"].scanner
}
