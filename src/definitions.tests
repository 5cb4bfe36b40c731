import ./samples { sample_files }

fn files_with(path: Str, text: Str) -> Files {
  var files = sample_files()
  files[path] = samples.settled(text)
  files
}

fn roster_refusal(lines: Str) -> Text {
  _ = read_roster(files_with("scanners.csv", "scanner,deck\n{lines}")) catch e {
    return e.describe()
  }

  "accepted"
}

fn plan_refusal(path: Str, text: Str) -> Text {
  _ = read_plan(files_with(path, text), "north") catch e { return e.describe() }
  "accepted"
}

test "the roster keeps its order" {
  expect read_roster(sample_files()).map((id, name) => "{id} {name}")
    == ["N1 north", "N2 north", "S1 south"]
}

test roster_refusal {
  "A,"               => "scanners.csv: line 2: a scanner and a deck are both needed"
  "../A,north"       => "scanners.csv: line 2: a scanner's name can only have letters, digits, - and _"
  "A,north\na,south" => "scanners.csv: line 3: a is listed twice"
}

test "a plan depends on its deck and on just the ballots that it uses" {
  expect read_plan(sample_files(), "north").basis.keys() == ["decks/north.csv", "ballots/north.csv"]

  mixed = files_with("decks/mixed.csv", "sheet,ballot,Mayor,Council\n1,south,,\n2,north,,")
  expect read_plan(mixed, "mixed").basis.keys()
    == ["decks/mixed.csv", "ballots/south.csv", "ballots/north.csv"]
}

test plan_refusal {
  "decks/north.csv", "sheet,ballot"                 => "decks/north.csv: it has no sheets"
  "decks/north.csv", "sheet,ballot\n1,west"         => "ballots/west.csv is missing"
  "ballots/north.csv", "contest,vote_for,candidate" => "ballots/north.csv: it has no contests"
  "ballots/south.csv", "nonsense"                   => "accepted"
}
