// A small election that the other tests share, and their helpers.
import io
import ./ballot
import ./deck { Deck }
import ./running_wall { RunningWall }
import ./station { Status }
import ./totals { Expected }
import ./watch { Content, File, Files, Look, NamedRun, ResultFile }

pub const north_ballot = """
  contest,vote_for,candidate
  Mayor,1,Ada
  Mayor,1,Ben
  Council,2,Cy
  Council,2,Di
  Council,2,Ed
  """

pub const south_ballot = """
  contest,vote_for,candidate
  Mayor,1,Ben
  Mayor,1,Ada
  """

pub const north_deck = """
  sheet,ballot,Mayor,Council
  1,north,Ada,Cy;Di
  2,north,Ada,Cy
  3,north,Ben,Cy;Di;Ed
  4,north,Ada;Ben,
  5,north,,
  """

pub fn parse_deck(text: Str) -> Deck {
  deck.parse(text, name => ballot.parse(match name {
    "north" => north_ballot
    "south" => south_ballot
    else => "contest,vote_for,candidate\nMayor,1,Ada\nMayor,1,Zed"
  }))
}

// What a scanner that works reports for north_deck.
pub const north_result = """
  contest,choice,count
  ,(sheets),5
  Mayor,Ada,2
  Mayor,Ben,1
  Mayor,(blank),1
  Mayor,(overvote),1
  Council,Cy,2
  Council,Di,1
  Council,Ed,0
  Council,(blank),2
  Council,(overvote),1
  """

pub fn north_expected() -> Expected { Expected.new(parse_deck(north_deck)) }

// Makes a folder in which N1 and N2 take the north deck, and S1 a deck of the south ballot.
pub fn make_warehouse() -> io.Folder {
  folder = io.Folder.open_or_create("warehouse")
  for name in ["ballots", "decks", "results"] { folder.make_folders(name) }
  for (path, text) in warehouse_files { folder.save(path, text) }
  folder
}

// N1 has passed, and N2 has two candidates swapped.
pub fn tested_warehouse() -> io.Folder {
  folder = make_warehouse()
  folder.save("results/N1.run1.csv", north_result)
  folder.save("results/N2.run1.csv", swapped_result())
  _ = running_wall.open("warehouse")
  folder
}

// N1 and N2 both have this result, and a record of it.
pub fn recorded(folder: io.Folder, result: Str) -> RunningWall {
  for id in ["N1", "N2"] { folder.save("results/{id}.run1.csv", result) }
  var running = running_wall.open("warehouse")
  for id in ["N1", "N2"] { running.save_record(id) }
  running
}

pub const warehouse_files: [(Str, Str); 5] = [
  ("scanners.csv", "scanner,deck\nN1,north\nN2,north\nS1,south\n"),
  ("ballots/north.csv", north_ballot),
  ("ballots/south.csv", south_ballot),
  ("decks/north.csv", north_deck),
  ("decks/south.csv", "sheet,ballot,Mayor\n1,south,Ada\n"),
]

// A file's text stands in for its digest.
pub fn settled(text: Str) -> Content {
  :settled(Frozen.of(File { bytes: copy text.bytes, digest: text }))
}

pub fn sample_files() -> Files {
  Map.of(warehouse_files, ((path, text)) => (Text(path), settled(text)))
}

pub fn swapped_result() -> Text {
  north_result.replace("Ada,2", "Ada,1").replace("Ben,1", "Ben,2")
}

pub const south_result = """
  contest,choice,count
  ,(sheets),1
  Mayor,Ada,1
  Mayor,Ben,0
  Mayor,(blank),0
  Mayor,(overvote),0
  """

// The sample's scanners.
pub table Machine | id: Str | ballot: Str {
  first           | "N1"    | "north"
  second          | "N2"    | "north"
  third           | "S1"    | "south"
}

pub fn result_text(machine: Machine, is_correct: Bool) -> Text {
  correct = if machine.ballot == "north" { north_result } else { south_result }
  if is_correct { correct } else { correct.replace("Mayor,(blank),", "Mayor,(blank),9") }
}

pub fn run_file(id: Str, number: Size, take content: Content) -> ResultFile {
  ResultFile {
    ..ResultFile.new("{id}.run{number}.csv"),
    run: NamedRun { scanner: id, number, content },
  }
}

// A look at the sample warehouse, in which these scanners have each had one run.
pub fn look_with(results: [(Str, Str)]) -> Look {
  Look {
    definitions: sample_files(),
    results: results.map(((id, text)) => run_file(id, 1, settled(text))),
  }
}

// A file counts only once two looks have agreed on it.
pub fn settle(edit running: RunningWall) {
  running.refresh()
  running.refresh()
}

pub fn status(running: RunningWall, id: Str) -> Status { running.wall.stations[id].status() }

pub fn statuses(running: RunningWall) -> List<Status> {
  Machine.all.map(machine => status(running, machine.id))
}

// The same ballot in other bytes, which is enough to withdraw a pass.
pub fn revised(ballot_text: Str) -> Text { "{ballot_text}\n" }

pub fn change_ballot(folder: io.Folder, name: Str) {
  path = "ballots/{name}.csv"
  folder.save(path, revised(folder.read_text(path)))
}

// The words of a screen or a record, with one space between them.
pub fn flattened(text: Str) -> Text { text.words().list().join(" ") }

// The same without the panels' sides, so that a sentence that wraps is whole again.
pub fn unboxed(screen: Str) -> Text { flattened(screen.replace("│", " ")) }

// The lines of a scanner's record that give its result.
pub fn results_in(folder: io.Folder, id: Str) -> List<Text> {
  lines = folder.read_text("records/{id}.txt").lines().map(line => Text(line))
  lines.filter(line => line.starts_with("Result:"))
}

// The first line of each entry in a record's history.
pub fn history_entries(record: Str) -> List<Text> {
  record.lines().filter(line => line.contains(" UTC  ")).map(line => Text(line))
}

// Every name in the folder, with its contents if it's a file.
pub fn snapshot(folder: io.Folder) -> List<(Text, Text?)> {
  folder.walk("", _ => true).map(entry => {
    (entry.name, if entry.stat.kind is :file { some(folder.read_text(entry.name)) } else { none })
  })
}

// More entries than any history has, for staff who have seen every finding.
pub const all_entries: Size = 1 << 56
