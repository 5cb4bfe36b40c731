import file_details
import system { FakeDisk }
import ./samples {
  change_ballot, make_warehouse, north_ballot, north_result, settle, snapshot, swapped_result,
}
import ./warehouse { Refusal, Warehouse }

with Fs, Disk, FileInfo, FileControl = FakeDisk.new()

// N1 and N2 both have this result, and a record of it.
fn recorded(folder: io.Folder, result: Str) -> Warehouse {
  for id in ["N1", "N2"] { folder.save("results/{id}.run1.csv", result) }
  var site = warehouse.open("warehouse")
  for id in ["N1", "N2"] { site.save_record(id) }
  site
}

fn results_in(folder: io.Folder, id: Str) -> List<Text> {
  lines = folder.read_text("records/{id}.txt").lines().map(line => Text(line))
  lines.filter(line => line.starts_with("Result:"))
}

test "a record has the totals, the findings and what staff did about them" {
  folder = make_warehouse()
  var site = recorded(folder, swapped_result())
  expect results_in(folder, "N1") == ["Result:  NOT PASSED (mismatch)"]

  _ = site.acknowledge("N1", samples.all_entries)
  _ = site.order_run("N1")
  folder.save("results/N1.run2.csv", north_result)
  settle(edit site)
  expect results_in(folder, "N1") == ["Result:  PASSED"]
  expect samples.flattened(folder.read_text("records/N1.txt")).contains(
    each(
      "Council: too many choices 1 1",
      "ballots/north.csv SHA-256",
      "Possible cause: Ada and Ben are swapped in Mayor.",
      "Mayor: Ada - expected 2, got 1",
      "Staff acknowledged 1 finding.",
      "A fresh run was ordered, as run 2.",
      "UTC Run 2: every total matches.",
    )
  )
}

test "a record loses its pass when the scanner does" {
  folder = make_warehouse()
  var site = recorded(folder, north_result)
  settle(edit site)
  folder.remove("ballots/north.csv")
  settle(edit site)
  expect results_in(folder, "N1") == ["Result:  NOT PASSED (on hold)"]

  folder.save("ballots/north.csv", samples.revised(north_ballot))
  settle(edit site)
  expect results_in(folder, "N1") == ["Result:  NOT PASSED (withdrawn)"]
  expect not folder.exists("records/S1.txt")
}

test "a record shows no pass while one of its files is being written" {
  folder = make_warehouse()
  var site = recorded(folder, north_result)
  settle(edit site)
  path = each("ballots/north.csv", "decks/north.csv", "scanners.csv", "results/N1.run1.csv")
  original = folder.read(path)
  for size in 1..4 {
    folder.save(path, original[..size])
    site.refresh()
    expect results_in(folder, "N1") == ["Result:  NOT PASSED (reading)"]
  }

  folder.save(path, original)
  settle(edit site)
  expect results_in(folder, "N1") == ["Result:  PASSED"]
}

test "a change while the wall was off reaches the records when it starts" {
  folder = make_warehouse()
  _ = recorded(folder, north_result)
  change_ballot(folder, "north")
  _ = warehouse.open("warehouse")
  expect results_in(folder, "N1") == ["Result:  NOT PASSED (withdrawn)"]
}

test "a record loses its pass if the wall no longer knows its scanner" {
  folder = make_warehouse()
  _ = recorded(folder, north_result)
  earlier = folder.read_text("records/N1.txt")
  Upset.history_emptied.happen(folder)
  folder.remove("records/N2.txt")
  folder.save("scanners.csv", "scanner,deck\nN2,north")
  _ = warehouse.open("warehouse")
  expect folder.read_text("records/N1.txt")
    == earlier.replace("Result:  PASSED", "Result:  NOT PASSED (unknown to the wall)")
}

test "the record of a scanner that has left the roster still names its deck after a restart" {
  folder = make_warehouse()
  _ = recorded(folder, north_result)
  folder.save("scanners.csv", "scanner,deck\nN2,north")
  _ = warehouse.open("warehouse")
  expect folder.read_text("records/N1.txt").contains("Deck:    north\n")
}

// What can happen to the folder.
table Upset       | path: Str           | text: Str? {
  history_removed | "wall.json"         | none
  history_emptied | "wall.json"         | `{"scanners":{}}`
  n1_leaves       | "scanners.csv"      | "scanner,deck\nN2,north"
  both_listed     | "scanners.csv"      | "scanner,deck\nN1,north\nN2,north"
  roster_broken   | "scanners.csv"      | "nonsense"
  ballot_removed  | "ballots/north.csv" | none
  ballot_broken   | "ballots/north.csv" | "nonsense"
  ballot_mended   | "ballots/north.csv" | north_ballot
}

type Upsets = List<Upset> where it.size <= 4
type Nights = List<Upsets> where it.size <= 4

fn Upset.happen(self, folder: io.Folder) {
  if @text is some(text) { folder.save(@path, text) } else { folder.remove(@path) }
}

fn expect_refusal(folder: io.Folder, reason: Refusal = :missing_history) {
  before = snapshot(folder)
  refusal: Refusal? = {
    _ = warehouse.open("warehouse")
    none
  } catch Refusal(e) {
    some(e)
  }

  expect refusal == some(reason)
  expect snapshot(folder) == before
}

// What may be in records/ when wall.json has gone.
table Leftover        | is_record: Bool {
  intact              | true
  emptied             | true
  of_unlisted_scanner | true
  with_note_on_top    | true
  manifest            | true
  notes               | false
  empty_notes         | false
  subfolder           | false
  manifest_link       | true
  record_link         | true
  other_link          | false
}

fn Leftover.put(self, folder: io.Folder, record: Str) {
  match self {
    :intact => folder.save("records/N1.txt", record)
    :emptied => folder.save("records/N2.txt", "")
    :of_unlisted_scanner => folder.save("records/X1.txt", record.replace("N1", "X1"))
    :with_note_on_top => folder.save("records/X2.txt", "Sold.\r\n{record.replace("N1", "X2")}")
    :manifest => folder.save("records/warehouse.csv", "scanner,deck,status,run,findings\n")
    :notes => folder.save("records/notes.txt", "Print these on Friday.")
    :empty_notes => folder.save("records/todo.txt", "")
    :subfolder => folder.make_folders("records/S1.txt")
    :manifest_link => link_to_nowhere("warehouse.csv")
    :record_link => link_to_nowhere("N2.txt")
    :other_link => link_to_nowhere("rota.txt")
  }
}

fn link_to_nowhere(name: Str) {
  io.remove("warehouse/records/{name}")
  file_details.make_symlink("nowhere", "warehouse/records/{name}")
}

type Leftovers = List<Leftover> where it.size <= 3

test "without its history, the wall starts only if there's no record to lose" (
  leftovers: Leftovers,
  keeps_results: Bool,
) {
  folder = make_warehouse()
  _ = recorded(folder, north_result)
  record = folder.read_text("records/N1.txt")
  for path in ["wall.json", "records/N1.txt", "records/N2.txt"] { folder.remove(path) }
  if not keeps_results { folder.remove_tree("results") }

  // A file can't be saved over a link, so the links come last.
  for leftover in leftovers.sorted_by(leftover => Int(leftover)) { leftover.put(folder, record) }

  if leftovers.any(leftover => leftover.is_record) { return expect_refusal(folder) }
  site = warehouse.open("warehouse")
  expect (site.wall.stations["N1"].status() is :passed) == keeps_results
}

fn is_history_empty(folder: io.Folder) -> Bool { not folder.read("wall.json").contains("N1") }

test "whatever the wall starts with, a record passes only with its tile, and no other file changes" (
  nights: Nights,
) {
  folder = make_warehouse()
  _ = recorded(folder, north_result)
  signed = folder.read_text("records/N1.txt")
  folder.save("records/N1-signed.txt", signed)
  folder.make_folders("records/old.txt")
  var backup = ""
  for night in nights {
    if not is_history_empty(folder) { backup = folder.read_text("wall.json") }
    for upset in night { upset.happen(folder) }
    listed = ["N1", "N2"].map(id => Text(id)).filter(id => folder.read("scanners.csv").contains(id))
    if not folder.exists("wall.json") {
      expect_refusal(folder)
      folder.save("wall.json", backup)
    } else if is_history_empty(folder) and not listed.is_empty() {
      expect_refusal(folder, :old_history(listed))
      folder.save("wall.json", backup)
    }

    site = warehouse.open("warehouse")
    for id in ["N1", "N2"] {
      shows_pass = site.wall.stations.get(id) is some(station) and station.status() is :passed
      expect (results_in(folder, id) == ["Result:  PASSED"]) == shows_pass
    }

    expect site.save_failure is none and folder.read_text("records/N1-signed.txt") == signed
  }
}

// What can happen between two starts. S1 isn't listed at first.
type Happening =
  | run(is_correct: Bool)
  | order
  | acknowledge
  | change_ballot
  | save_record
  | list_s1
  | back_up

type Machine = n1 | n2 | s1
type Happenings = List<(Machine, Happening)> where it.size <= 8

// What a program that staff opened a record in may have done to it.
type Handling = untouched | annotated | given_crlf

fn Handling.of(self, record: Str) -> Text {
  match self {
    :untouched => record
    :annotated => "Sold.\n{record}Seen at the dock\n  2027-01-07 by Kim\nHistory\n"
    :given_crlf => record.replace("\n", "\r\n")
  }
}

fn entries_in(folder: io.Folder, id: Str) -> List<Text> {
  samples.history_entries(folder.read_text("records/{id}.txt"))
}

test "on any earlier wall.json, a restart keeps each record's history or refuses" (
  happenings: Happenings,
  handling: Handling,
) {
  folder = make_warehouse()
  Upset.both_listed.happen(folder)
  var site = recorded(folder, north_result), backup = folder.read("wall.json")
  var backed_up = site.wall.stations.map((id, station) => (id, station.scanner.history.size))
  for at, (machine, happening) in happenings {
    id = machine.name.upper_ascii()
    is_known = site.wall.stations.has(id)
    match happening {
      :run(is_correct) => folder.save(
        "results/{id}.run{at + 2}.csv",
        if is_correct { Text(north_result) } else { swapped_result() },
      )
      :order => if is_known { _ = site.order_run(id) }
      :acknowledge => if is_known { _ = site.acknowledge(id, samples.all_entries) }
      :change_ballot => change_ballot(folder, "north")
      :save_record => if is_known { site.save_record(id) }
      :list_s1 => folder.save("scanners.csv", "scanner,deck\nN1,north\nN2,north\nS1,south")
      :back_up => {
        backup = folder.read("wall.json")
        backed_up = site.wall.stations.map((name, station) => (name, station.scanner.history.size))
      }
    }

    settle(edit site)
  }

  ids = site.wall.roster.keys().filter(id => site.records.has(id))
  _ = take site
  folder.save("wall.json", backup)
  entries = Map.of(ids, id => (id, entries_in(folder, id)))
  for id in ids {
    folder.save("records/{id}.txt", handling.of(folder.read_text("records/{id}.txt")))
  }

  before = snapshot(folder)
  has_started = {
    _ = warehouse.open("warehouse")
    true
  } catch _ {
    false
  }

  for id, earlier in entries {
    expect entries_in(folder, id).first_items(earlier.size) == earlier
  }

  expect has_started == ids.all(id => entries[id].size <= (Map.of_pairs(backed_up).get(id) else 0))
  if not has_started { expect snapshot(folder) == before }
}

test "a result file can't write an entry into the record, and so keep the wall from starting" {
  folder = make_warehouse()
  entry = "2027-01-07 12:00:00 UTC  A fresh run was ordered"
  _ = recorded(folder, "{north_result}\n{each(entry, "\"x\nHistory\n  {entry}\"")},x,1")
  expect warehouse.open("warehouse").wall.stations["N1"].status() == :mismatch
}

test "a record that can't be read may be ahead of wall.json, so the wall doesn't start" {
  folder = make_warehouse()
  _ = recorded(folder, north_result)
  Fs.denied.push("warehouse/records/N1.txt")
  expect warehouse.open("warehouse") fails io.Error { reason: :denied, .. }
}

test "a restart by itself changes nothing in a record" (upsets: Upsets, is_correct: Bool) {
  folder = make_warehouse()
  var site = recorded(folder, if is_correct { Text(north_result) } else { swapped_result() })
  for upset in upsets {
    upset.happen(folder)
    settle(edit site)
  }

  before = ["N1", "N2"].map(id => folder.read_text("records/{id}.txt"))
  _ = take site
  _ = warehouse.open("warehouse")
  expect ["N1", "N2"].map(id => folder.read_text("records/{id}.txt")) == before
}

test "the record of a scanner that hasn't been run follows its deck and ballot" {
  folder = make_warehouse()
  var site = warehouse.open("warehouse")
  site.save_record("S1")
  settle(edit site)
  earlier = folder.read_text("records/S1.txt")
  folder.save("ballots/south.csv", "{samples.south_ballot}\nMayor,1,Zed")
  site.finish()
  expect not earlier.contains("Zed") and folder.read_text("records/S1.txt").contains("Mayor: Zed")
}

test "a record that can't be updated is reported, and doesn't keep the others back" {
  folder = make_warehouse()
  var site = recorded(folder, north_result)
  folder.remove("records/N1.txt")
  folder.make_folders("records/N1.txt")
  change_ballot(folder, "north")
  settle(edit site)
  expect site.save_failure is some(reason) and reason.contains("N1.txt")
  expect results_in(folder, "N2") == ["Result:  NOT PASSED (withdrawn)"]
}

test "a record loses its pass even if the history can't be saved" {
  folder = make_warehouse()
  var site = recorded(folder, north_result)
  folder.remove("wall.json")
  folder.make_folders("wall.json")
  change_ballot(folder, "north")
  settle(edit site)
  expect site.save_failure is some(reason) and reason.contains("wall.json")
  expect results_in(folder, "N1") == ["Result:  NOT PASSED (withdrawn)"]
}

test "a record that couldn't be updated is tried again" {
  folder = make_warehouse()
  var site = recorded(folder, north_result)
  settle(edit site)
  change_ballot(folder, "north")
  room = replace(edit Fs.free_bytes, 0)
  settle(edit site)
  expect site.save_failure is not none

  Fs.free_bytes = room
  site.refresh()
  expect site.save_failure is none
  expect results_in(folder, "N1") == ["Result:  NOT PASSED (withdrawn)"]
}

test "the wall says so if the records can't be listed" {
  folder = make_warehouse()
  var site = recorded(folder, north_result)
  folder.rename("records", "elsewhere")
  folder.save("records", "not a folder")
  site.refresh()
  expect site.save_failure is some(reason) and reason.contains("records")
}

test "a pass that's edited into a record is overwritten" {
  folder = make_warehouse()
  var site = recorded(folder, swapped_result())
  settle(edit site)
  text = folder.read_text("records/N2.txt")
  folder.save("records/N2.txt", text.replace("NOT PASSED (mismatch)", "PASSED"))
  site.refresh()
  expect folder.read_text("records/N2.txt") == text
}

test "so is one that keeps the record's size and time" {
  folder = make_warehouse()
  var site = recorded(folder, swapped_result())
  settle(edit site)
  text = folder.read_text("records/N2.txt")
  before = folder.stat("records/N2.txt") else panic("it was saved")
  forged = text.replace("NOT PASSED (mismatch)", "PASSED".pad_end(21))
  folder.open_to_write("records/N2.txt").write_at(0, forged)
  file_details.set_metadata(folder, "records/N2.txt", modified: before.modified)
  site.refresh()
  expect folder.read_text("records/N2.txt") == text
}

test "a power cut doesn't bring back a record's pass" {
  folder = make_warehouse()
  var site = recorded(folder, north_result)
  expect site.order_run("N1")
  Disk.restart(each(0..9))
  expect io.read_text("warehouse/records/N1.txt").contains("Result:  NOT PASSED (run again)")
}

test "a result file can't write a pass into the record" {
  folder = make_warehouse()
  _ = recorded(folder, "{north_result}\nMayor,\"x\nResult:  PASSED\ny\",1")
  expect results_in(folder, "N1") == ["Result:  NOT PASSED (mismatch)"]
}

test "a warehouse record that's removed stays away" {
  folder = make_warehouse()
  var site = recorded(folder, north_result)
  site.save_manifest()
  folder.remove("records/warehouse.csv")
  expect site.order_run("N1")
  site.finish()
  expect not folder.exists("records/warehouse.csv") and site.save_failure is none
}

test "the warehouse record loses its passes even if a record and the history can't be saved" {
  folder = make_warehouse()
  var site = recorded(folder, north_result)
  site.save_manifest()
  for path in ["wall.json", "records/N1.txt"] {
    folder.remove(path)
    folder.make_folders(path)
  }

  change_ballot(folder, "north")
  settle(edit site)
  expect folder.read_text("records/warehouse.csv").count("WITHDRAWN") == 2
}

test "a warehouse record that couldn't be updated is reported, and tried again" {
  folder = make_warehouse()
  folder.save("results/N1.run1.csv", north_result)
  var site = warehouse.open("warehouse")
  site.save_manifest()
  folder.remove("ballots/north.csv")
  room = replace(edit Fs.free_bytes, 0)
  settle(edit site)
  expect site.save_failure is some(reason) and reason.contains("warehouse.csv")

  Fs.free_bytes = room
  site.refresh()
  expect site.save_failure is none
  expect folder.read_text("records/warehouse.csv").contains("N1,north,ON HOLD,,0")
}

// What can keep the wall from writing a record that staff can still read.
type Obstacle = record_linked | manifest_linked | folder_linked | folder_read_only | disk_full

type Obstacles = List<Obstacle> where it.size <= 2
type Loss = ballot_changed | ballot_removed | ordered | wrong_run

fn Obstacle.put(self) {
  match self {
    :record_linked => move_and_link("warehouse/records/N1.txt", "/here/N1.txt")
    :manifest_linked => move_and_link("warehouse/records/warehouse.csv", "/here/share.csv")
    :folder_linked => move_and_link("warehouse/records", "/here/share")
    :folder_read_only =>
      file_details.set_metadata(io.Folder.open_to_edit("warehouse/records"), mode: 0x16d)
    :disk_full => Fs.free_bytes = 0
  }
}

fn move_and_link(from: Path, to: Path) {
  if io.exists(to) { return }
  io.rename(from, to)
  file_details.make_symlink(to, from)
}

test "whatever is in the way, a record that staff can open keeps no lost pass without a warning" (
  obstacles: Obstacles,
  loss: Loss,
) {
  folder = make_warehouse()
  var site = recorded(folder, north_result)
  site.save_manifest()
  match loss {
    :ballot_changed => change_ballot(folder, "north")
    :ballot_removed => folder.remove("ballots/north.csv")
    :wrong_run => folder.save("results/N1.run2.csv", swapped_result())
    :ordered => {}
  }

  for obstacle in obstacles.sorted_by(obstacle => Int(obstacle)) { obstacle.put() }
  if loss is :ordered { expect site.order_run("N1") }
  settle(edit site)
  is_stale = io.read_text("warehouse/records/N1.txt").contains("Result:  PASSED")
    or io.read_text("warehouse/records/warehouse.csv").contains("N1,north,PASSED")
  if is_stale { expect site.save_failure is not none }
  if obstacles.is_empty() { expect not is_stale and site.save_failure is none }
}
