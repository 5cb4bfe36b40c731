// What a start does with the records, and when it's refused for their sake.
import file_details
import io
import system { FakeDisk }
import ./running_wall { Refusal }
import ./samples {
  change_ballot, make_warehouse, north_ballot, north_result, recorded, results_in, settle, snapshot,
  swapped_result,
}

with Fs, Disk, FileInfo, FileControl = FakeDisk.new()

// What can happen to the folder.
table Upset       | path: Str           | text: Str? {
  history_removed | "wall.json"         | none
  history_emptied | "wall.json"         | `{"scanners":{}}`
  n1_leaves       | "scanners.csv"      | "scanner,deck\nN2,north"
  both_listed     | "scanners.csv"      | "scanner,deck\nN1,north\nN2,north"
  roster_broken   | "scanners.csv"      | "nonsense"
  ballot_removed  | "ballots/north.csv" | none
  ballot_broken   | "ballots/north.csv" | "nonsense"
  ballot_mended   | "ballots/north.csv" | north_ballot
}

type Upsets = List<Upset> where it.size <= 4
type Nights = List<Upsets> where it.size <= 4

fn Upset.happen(self, folder: io.Folder) {
  if @text is some(text) { folder.save(@path, text) } else { folder.remove(@path) }
}

fn expect_refusal(folder: io.Folder, reason: Refusal = :missing_history) {
  before = snapshot(folder)
  refusal: Refusal? = {
    _ = running_wall.open("warehouse")
    none
  } catch Refusal(e) {
    some(e)
  }

  expect refusal == some(reason)
  expect snapshot(folder) == before
}

// Bringing the records up to date

test "a change while the wall was off reaches the records when it starts" {
  folder = make_warehouse()
  _ = recorded(folder, north_result)
  change_ballot(folder, "north")
  _ = running_wall.open("warehouse")
  expect results_in(folder, "N1") == ["Result:  NOT PASSED (withdrawn)"]
}

test "a restart by itself changes nothing in a record" (upsets: Upsets, is_correct: Bool) {
  folder = make_warehouse()
  var running = recorded(folder, if is_correct { Text(north_result) } else { swapped_result() })
  for upset in upsets {
    upset.happen(folder)
    settle(edit running)
  }

  before = ["N1", "N2"].map(id => folder.read_text("records/{id}.txt"))
  _ = take running
  _ = running_wall.open("warehouse")
  expect ["N1", "N2"].map(id => folder.read_text("records/{id}.txt")) == before
}

test "the record of a scanner that has left the roster still names its deck after a restart" {
  folder = make_warehouse()
  _ = recorded(folder, north_result)
  folder.save("scanners.csv", "scanner,deck\nN2,north")
  _ = running_wall.open("warehouse")
  expect folder.read_text("records/N1.txt").contains("Deck:    north\n")
}

test "a record loses its pass if the wall no longer knows its scanner" {
  folder = make_warehouse()
  _ = recorded(folder, north_result)
  earlier = folder.read_text("records/N1.txt")
  Upset.history_emptied.happen(folder)
  folder.remove("records/N2.txt")
  folder.save("scanners.csv", "scanner,deck\nN2,north")
  _ = running_wall.open("warehouse")
  expect folder.read_text("records/N1.txt")
    == earlier.replace("Result:  PASSED", "Result:  NOT PASSED (unknown to the wall)")
}

fn is_history_empty(folder: io.Folder) -> Bool { not folder.read("wall.json").contains("N1") }

test "whatever the wall starts with, a record passes only with its tile, and no other file changes" (
  nights: Nights,
) {
  folder = make_warehouse()
  _ = recorded(folder, north_result)
  signed = folder.read_text("records/N1.txt")
  folder.save("records/N1-signed.txt", signed)
  folder.make_folders("records/old.txt")
  var backup = ""
  for night in nights {
    if not is_history_empty(folder) { backup = folder.read_text("wall.json") }
    for upset in night { upset.happen(folder) }
    listed = ["N1", "N2"].map(id => Text(id)).filter(id => folder.read("scanners.csv").contains(id))
    if not folder.exists("wall.json") {
      expect_refusal(folder)
      folder.save("wall.json", backup)
    } else if is_history_empty(folder) and not listed.is_empty() {
      expect_refusal(folder, :old_history(listed))
      folder.save("wall.json", backup)
    }

    running = running_wall.open("warehouse")
    for id in ["N1", "N2"] {
      shows_pass = running.wall.stations.get(id) is some(station) and station.status() is :passed
      expect (results_in(folder, id) == ["Result:  PASSED"]) == shows_pass
    }

    expect running.save_failure is none and folder.read_text("records/N1-signed.txt") == signed
  }
}

// A wall.json that's lost

// What may be in records/ when wall.json has gone.
table Leftover          | is_record: Bool {
  intact                | true
  emptied               | true
  of_unlisted_scanner   | true
  with_note_on_top      | true
  warehouse_record      | true
  notes                 | false
  empty_notes           | false
  subfolder             | false
  warehouse_record_link | true
  record_link           | true
  other_link            | false
}

fn Leftover.put(self, folder: io.Folder, record: Str) {
  match self {
    :intact => folder.save("records/N1.txt", record)
    :emptied => folder.save("records/N2.txt", "")
    :of_unlisted_scanner => folder.save("records/X1.txt", record.replace("N1", "X1"))
    :with_note_on_top => folder.save("records/X2.txt", "Sold.\r\n{record.replace("N1", "X2")}")
    :warehouse_record => folder.save("records/warehouse.csv", "scanner,deck,status,run,findings\n")
    :notes => folder.save("records/notes.txt", "Print these on Friday.")
    :empty_notes => folder.save("records/todo.txt", "")
    :subfolder => folder.make_folders("records/S1.txt")
    :warehouse_record_link => link_to_nowhere("warehouse.csv")
    :record_link => link_to_nowhere("N2.txt")
    :other_link => link_to_nowhere("rota.txt")
  }
}

fn link_to_nowhere(name: Str) {
  io.remove("warehouse/records/{name}")
  file_details.make_symlink("nowhere", "warehouse/records/{name}")
}

type Leftovers = List<Leftover> where it.size <= 3

test "without its history, the wall starts only if there's no record to lose" (
  leftovers: Leftovers,
  keeps_results: Bool,
) {
  folder = make_warehouse()
  _ = recorded(folder, north_result)
  record = folder.read_text("records/N1.txt")
  for path in ["wall.json", "records/N1.txt", "records/N2.txt"] { folder.remove(path) }
  if not keeps_results { folder.remove_tree("results") }

  // A file can't be saved over a link, so the links come last.
  for leftover in leftovers.sorted_by(leftover => Int(leftover)) { leftover.put(folder, record) }

  if leftovers.any(leftover => leftover.is_record) { return expect_refusal(folder) }
  running = running_wall.open("warehouse")
  expect (running.wall.stations["N1"].status() is :passed) == keeps_results
}

// A wall.json that's behind the records

// What can happen between two starts. S1 isn't listed at first.
type Happening =
  | run(is_correct: Bool)
  | order
  | acknowledge
  | change_ballot
  | save_record
  | list_s1
  | back_up

type Machine = n1 | n2 | s1
type Happenings = List<(Machine, Happening)> where it.size <= 8

// What a program that staff opened a record in may have done to it.
type Handling = untouched | annotated | given_crlf

fn Handling.of(self, record: Str) -> Text {
  match self {
    :untouched => record
    :annotated => "Sold.\n{record}Seen at the dock\n  2027-01-07 by Kim\nHistory\n"
    :given_crlf => record.replace("\n", "\r\n")
  }
}

fn entries_in(folder: io.Folder, id: Str) -> List<Text> {
  samples.history_entries(folder.read_text("records/{id}.txt"))
}

test "on any earlier wall.json, a restart keeps each record's history or refuses" (
  happenings: Happenings,
  handling: Handling,
) {
  folder = make_warehouse()
  Upset.both_listed.happen(folder)
  var running = recorded(folder, north_result), backup = folder.read("wall.json")
  var backed_up = running.wall.stations.map((id, station) => (id, station.scanner.history.size))
  for at, (machine, happening) in happenings {
    id = machine.name.upper_ascii()
    is_known = running.wall.stations.has(id)
    match happening {
      :run(is_correct) => folder.save(
        "results/{id}.run{at + 2}.csv",
        if is_correct { Text(north_result) } else { swapped_result() },
      )
      :order => if is_known { _ = running.order_run(id) }
      :acknowledge => if is_known { _ = running.acknowledge(id, samples.all_entries) }
      :change_ballot => change_ballot(folder, "north")
      :save_record => if is_known { running.save_record(id) }
      :list_s1 => folder.save("scanners.csv", "scanner,deck\nN1,north\nN2,north\nS1,south")
      :back_up => {
        backup = folder.read("wall.json")
        backed_up =
          running.wall.stations.map((name, station) => (name, station.scanner.history.size))
      }
    }

    settle(edit running)
  }

  ids = running.wall.roster.keys().filter(id => running.records.has(id))
  _ = take running
  folder.save("wall.json", backup)
  entries = Map.of(ids, id => (id, entries_in(folder, id)))
  for id in ids {
    folder.save("records/{id}.txt", handling.of(folder.read_text("records/{id}.txt")))
  }

  before = snapshot(folder)
  has_started = {
    _ = running_wall.open("warehouse")
    true
  } catch _ {
    false
  }

  for id, earlier in entries {
    expect entries_in(folder, id).first_items(earlier.size) == earlier
  }

  expect has_started == ids.all(id => entries[id].size <= (Map.of_pairs(backed_up).get(id) else 0))
  if not has_started { expect snapshot(folder) == before }
}

test "a result file can't write an entry into the record, and so keep the wall from starting" {
  folder = make_warehouse()
  entry = "2027-01-07 12:00:00 UTC  A fresh run was ordered"
  _ = recorded(folder, "{north_result}\n{each(entry, "\"x\nHistory\n  {entry}\"")},x,1")
  expect running_wall.open("warehouse").wall.stations["N1"].status() == :mismatch
}

test "the wall doesn't start if it may not look up the names in records/" {
  folder = make_warehouse()
  running_wall.open("warehouse").save_warehouse_record()
  file_details.set_metadata(folder.subfolder("records"), mode: 0x124)
  expect running_wall.open("warehouse") fails io.Error { reason: :denied, .. }
}

test "a record that can't be read may be ahead of wall.json, so the wall doesn't start" {
  folder = make_warehouse()
  _ = recorded(folder, north_result)
  Fs.denied.push("warehouse/records/N1.txt")
  expect running_wall.open("warehouse") fails io.Error { reason: :denied, .. }
}
