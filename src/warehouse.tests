import file_details
import sim
import system { FakeDisk }
import ./samples {
  change_ballot, make_warehouse, north_ballot, north_result, settle, swapped_result,
}
import ./station { Status }

with Fs, Disk, FileInfo, FileControl = FakeDisk.new()

// N1 has passed, and N2 has two candidates swapped.
fn tested_warehouse() -> io.Folder {
  folder = make_warehouse()
  folder.save("results/N1.run1.csv", north_result)
  folder.save("results/N2.run1.csv", swapped_result())
  _ = open("warehouse")
  folder
}

fn saved_scanners(folder: io.Folder) -> Map<Text, Scanner> {
  (load(folder) else panic("wall.json is missing")).saved.scanners
}

fn Warehouse.status(self, id: Str) -> Status { @wall.stations[id].status() }

test "passes and findings outlive the wall, and even their result files" {
  folder = tested_warehouse()
  folder.remove("results/N2.run1.csv")
  site = open("warehouse")
  expect site.status("N1") == :passed and site.wall.stations["N1"].scanner.history.size == 1
  expect site.status("N2") == :mismatch and site.wall.stations["N2"].scanner.open_findings() == 1
}

test "a ballot that's changed while the wall is off withdraws the pass for good" {
  folder = tested_warehouse()
  change_ballot(folder, "north")
  folder.save("results/N1.run2.csv", north_result)
  expect open("warehouse").status("N1") == :withdrawn

  folder.save("ballots/north.csv", north_ballot)
  expect open("warehouse").status("N1") == :withdrawn

  folder.save("results/N1.run3.csv", north_result)
  expect open("warehouse").status("N1") == :passed
}

test "a save that fails is tried again" {
  folder = tested_warehouse()
  var site = open("warehouse")
  folder.save("results/N2.run2.csv", north_result)
  room = Fs.free_bytes
  Fs.free_bytes = 0
  settle(edit site)
  expect site.status("N2") == :passed and site.save_failure is not none

  Fs.free_bytes = room
  site.refresh()
  expect site.save_failure is none and saved_scanners(folder)["N2"].standing == :passed
}

test "what wasn't saved is named without the folder's path" {
  folder = tested_warehouse()
  var site = open(each<Path>("warehouse", "warehouse/", "./warehouse", "/here/warehouse"))
  folder.make_folders("records/N1.txt")
  site.refresh()
  expect site.save_failure is some(reason) and reason.starts_with("records/N1.txt: ")
}

test "a history that shows a pass with no run behind it is damaged" {
  folder = tested_warehouse()
  edited = folder.read_text("wall.json").replace(`"standing":"mismatch"`, `"standing":"passed"`)
  folder.save("wall.json", edited)
  expect open("warehouse") fails Refusal.damaged_history(_)
}

test "so is one with a wrong total that has no counts" {
  folder = tested_warehouse()
  edited = folder.read_text("wall.json")
    .replace(`"expected":2,"reported":1`, `"expected":null,"reported":null`)
  folder.save("wall.json", edited)
  expect open("warehouse") fails Refusal.damaged_history(_)
}

test "a history that can't be read isn't taken for an empty one" {
  folder = make_warehouse()
  folder.make_folders("wall.json")
  expect open("warehouse") fails io.Error { .. }
}

test "a history reads back the same, even with the largest numbers and odd names" {
  folder = tested_warehouse()
  largest = 1 << 56
  odd_row = "Mayor,\"\\ \"\" \x00\x1b\n é 🗳\",{largest}"
  folder.save("results/N2.run{largest}.csv", "{north_result}\n{odd_row}")
  folder.save("results/S1.run1.csv", [0xff, 0xfe])
  var site = open("warehouse")
  expect site.status("N2") == :mismatch and site.wall.stations["N2"].scanner.last_run == largest
  expect site.acknowledge("S1", samples.all_entries) == 1 and site.order_run("N2")
  change_ballot(folder, "north")
  settle(edit site)
  expect site.wall.stations.all((id, station) => saved_scanners(folder)[id] == station.scanner)
}

test "whatever the disk does, an order and an acknowledgment last unless the wall says not" {
  folder = tested_warehouse()
  var site = open("warehouse")
  folder.save("results/N1.run2.csv", north_result)
  var is_ordered = false
  simulate(() => {
    is_ordered = site.order_run("N1") catch _ { false }
    _ = site.acknowledge("N2", samples.all_entries)
  })

  is_saved = site.save_failure is none
  _ = take site
  Disk.restart(Sim.below(9))
  restarted = open("warehouse")
  expect restarted.wall.stations["N2"].scanner.history[0].event is :judged(1, _, :mismatch(_))
  if is_saved {
    expect restarted.status("N1") == if is_ordered { Status.ordered } else { :passed }
    expect restarted.wall.stations["N2"].scanner.open_findings() == 0
  }
}

test "an order lasts even if an older wall.json is put back while the wall runs" {
  folder = tested_warehouse()
  backup = folder.read("wall.json")
  var site = open("warehouse")
  expect site.order_run("N1")
  folder.save("wall.json", backup)
  site.finish()
  expect site.save_failure is none
  _ = take site
  expect open("warehouse").status("N1") == :ordered
}

test "no pass is shown from a folder that has been replaced by a copy" {
  _ = tested_warehouse()
  var site = open("warehouse")
  io.rename("warehouse", "backup")
  change_ballot(make_warehouse(), "north")
  settle(edit site)
  expect site.status("N1") == :on_hold
}

// What's at the wall's path once its folder has been moved away.
type StandIn = nothing | file | other_folder | link_to_other_folder

type Use = look | order | acknowledge | save_record | save_manifest | finish

test "while its path leads elsewhere, the wall vouches for nothing, and then it carries on" (
  stand_in: StandIn,
  uses_while_away: List<Use>,
) {
  folder = tested_warehouse()
  var site = open("warehouse")
  io.rename("warehouse", "moved")
  match stand_in {
    :nothing => {}
    :file => io.save("warehouse", "")
    :other_folder => _ = make_warehouse()
    :link_to_other_folder => {
      _ = make_warehouse()
      io.rename("warehouse", "other")
      file_details.make_symlink("other", "warehouse")
    }
  }

  for use in uses_while_away.first_items(8) {
    match use {
      :look | :finish => {
        if use is :look { site.refresh() } else { site.finish() }
        expect site.status("N1") == :on_hold and site.save_failure is not none
      }
      :order => expect site.order_run("N1") fails _
      :save_record => expect site.save_record("N1") fails _
      :save_manifest => expect site.save_manifest() fails _
      :acknowledge => {
        _ = site.acknowledge("N2", samples.all_entries)
        expect site.save_failure is not none
      }
    }
  }

  if stand_in is not :nothing { io.rename("warehouse", "stand-in") }
  io.rename("moved", "warehouse")
  settle(edit site)
  expect site.status("N1") == :passed and site.save_failure is none
  expect saved_scanners(folder)["N2"] == site.wall.stations["N2"].scanner
}

test "only one wall at a time can have the folder" {
  _ = make_warehouse()
  _first = open("warehouse")
  expect open("warehouse") fails Refusal.in_use
}

test "an acknowledgment and an order are each saved at once" {
  folder = tested_warehouse()
  var site = open("warehouse")
  expect site.acknowledge("N2", samples.all_entries) == 1
    and saved_scanners(folder)["N2"].open_findings() == 0
  expect site.order_run("N1") and saved_scanners(folder)["N1"].standing == :ordered
}

test "a finding that wasn't seen is still open after a restart" {
  folder = tested_warehouse()
  folder.save("results/N2.run2.csv", swapped_result())
  var site = open("warehouse")
  expect site.acknowledge("N2", 1) == 1
  _ = take site
  expect open("warehouse").wall.stations["N2"].scanner.open_finding_positions() == [1]
}

test "an order sets aside a result that hasn't been judged, whether or not the wall has seen it" {
  folder = tested_warehouse()
  var site = open("warehouse")
  (id, run, result) = each(("N2", 2, north_result), ("S1", 1, samples.south_result))
  folder.save("results/{id}.run{run}.csv", result)
  if each(false, true) { site.refresh() }
  expect site.order_run(id)
  settle(edit site)
  expect site.status(id) == :ordered

  folder.save("results/{id}.run{run + 1}.csv", result)
  settle(edit site)
  expect site.status(id) == :passed
}

test "an order sets aside a result that's waiting for its ballot, even after an earlier order" {
  folder = tested_warehouse()
  var site = open("warehouse")
  if each(false, true) { expect site.order_run("N2") }
  folder.remove("ballots/north.csv")
  folder.save("results/N2.run2.csv", north_result)
  settle(edit site)
  expect site.order_run("N2")

  folder.save("ballots/north.csv", north_ballot)
  settle(edit site)
  expect site.status("N2") == :ordered
  _ = take site
  expect open("warehouse").status("N2") == :ordered
}

table Machine | id: Str | ballot: Str {
  first       | "N1"    | "north"
  second      | "N2"    | "north"
  third       | "S1"    | "south"
}

type Step =
  | run(Machine, is_correct: Bool)
  | change_ballot_of(Machine)
  | order(Machine)
  | acknowledge(Machine)
  | restart

type Day = List<Step> where it.size <= 20

// What the rules say about one machine. `last_result` is none if no run counts.
data Model { runs: Int = 0, last_result: Bool? = none, findings: Int = 0 }

fn result_text(machine: Machine, is_correct: Bool) -> Text {
  correct = if machine.ballot == "north" { north_result } else { samples.south_result }
  if is_correct { correct } else { correct.replace("Mayor,(blank),", "Mayor,(blank),9") }
}

// A second change puts back the first ballot.
fn toggle_ballot(folder: io.Folder, name: Str) {
  text = folder.read_text("ballots/{name}.csv")
  folder.save(
    "ballots/{name}.csv",
    if text.ends_with("\n") { Text(text.trim()) } else { samples.revised(text) },
  )
}

fn take_step(edit site: Warehouse, folder: io.Folder, edit models: [Model], step: Step) {
  match step {
    :run(machine, is_correct) => {
      edit model = models[Int(machine)]
      model.runs += 1
      folder.save("results/{machine.id}.run{model.runs}.csv", result_text(machine, is_correct))
      model.last_result = is_correct
      if not is_correct { model.findings += 1 }
    }
    :change_ballot_of(machine) => {
      toggle_ballot(folder, machine.ballot)
      for other in Machine.all {
        edit model = models[Int(other)]
        if other.ballot == machine.ballot and model.last_result.take() is not none {
          model.findings += 1
        }
      }
    }
    :order(machine) => {
      _ = site.order_run(machine.id)
      models[Int(machine)].last_result = none
    }
    :acknowledge(machine) => {
      _ = site.acknowledge(machine.id, samples.all_entries)
      models[Int(machine)].findings = 0
    }
    :restart => {}
  }
}

test "through any day, the wall and its records agree with a plain model" (day: Day) {
  folder = make_warehouse()
  var site = open("warehouse"), models = [Model {}; 3]
  for machine in Machine.all { site.save_record(machine.id) }
  for step in day {
    if step is :restart {
      _ = take site
      site = open("warehouse")
    }

    take_step(edit site, folder, edit models, step)
    settle(edit site)
    for machine in Machine.all {
      model = models[Int(machine)]
      has_passed = model.last_result == some(true)
      expect (site.status(machine.id) == :passed) == has_passed
      expect site.wall.stations[machine.id].scanner.open_findings() == model.findings
      expect folder.read_text("records/{machine.id}.txt").contains("Result:  PASSED") == has_passed
    }
  }
}

// This wall has time for just one result at each look.
fn busy_wall() -> Warehouse { open("warehouse", judging_time: 0s) }

fn Warehouse.statuses(self) -> List<Status> { ["N1", "N2", "S1"].map(id => @status(id)) }

test "results that there's no time for show READING, and are judged later, even after a restart" {
  folder = tested_warehouse()
  var site = busy_wall()
  for id in ["N1", "N2", "S1"] { folder.save("results/{id}.run2.csv", swapped_result()) }
  settle(edit site)
  expect site.statuses() == [:mismatch, :reading, :reading]
  if each(false, true) {
    _ = take site
    site = busy_wall()
  } else {
    site.refresh()
  }

  expect site.statuses() == [:mismatch, :mismatch, :reading]
  site.refresh()
  expect site.statuses() == [:mismatch, :mismatch, :mismatch]
}

test "a withdrawal doesn't wait for the results ahead of it" {
  folder = tested_warehouse()
  folder.save("results/S1.run1.csv", samples.south_result)
  var site = busy_wall()
  site.save_manifest()
  for run in 2..9 { folder.save("results/N1.run{run}.csv", swapped_result()) }
  settle(edit site)
  change_ballot(folder, "south")
  settle(edit site)
  expect site.statuses() == [:reading, :mismatch, :withdrawn]
  expect not folder.read_text("records/warehouse.csv").contains("PASSED")
}

test "a wrong result that's waiting is judged even if its file is removed or overwritten" {
  folder = tested_warehouse()
  var site = busy_wall()
  for run in 2..6 { folder.save("results/N1.run{run}.csv", swapped_result()) }
  folder.save("results/N2.run2.csv", swapped_result())
  settle(edit site)
  if each(false, true) {
    folder.remove("results/N2.run2.csv")
  } else {
    folder.save("results/N2.run2.csv", north_result)
  }

  for _ in 0..6 { site.refresh() }
  expect site.wall.stations["N2"].scanner.history[1].event is :judged(2, _, :mismatch(_))
}

test "an order sets aside a waiting result whose file has gone" {
  folder = tested_warehouse()
  var site = busy_wall()
  for id in ["N1", "N2"] { folder.save("results/{id}.run2.csv", north_result) }
  settle(edit site)
  folder.remove("results/N2.run2.csv")
  expect site.order_run("N2")
  settle(edit site)
  expect site.status("N2") == :ordered
  expect site.wall.stations["N2"].scanner.history.last()?.event is some(:uncounted(2, _, :exact, _))
}

type RunNumber = Int where 1 <= it <= 3

// The file is removed if `is_correct` is none.
data Delivery { machine: Machine, run: RunNumber, is_correct: Bool? }

type Batch = List<Delivery> where it.size <= 6
type Batches = List<Batch> where it.size <= 4

// Every verdict so far, by scanner and run, and whether it was a match.
fn Warehouse.verdicts(self) -> Map<(Text, Int), List<Bool>> {
  var found = Map<(Text, Int), List<Bool>>()
  for id, station in @wall.stations {
    for entry in station.scanner.history {
      :judged(run, _, outcome) | :uncounted(run, _, outcome, _) = entry.event else continue
      found.get_or_insert((id, run), []).push(outcome is :exact)
    }
  }

  found
}

test "however far behind the wall is, every result that settles gets one verdict" (
  batches: Batches,
) {
  folder = make_warehouse()
  var site = busy_wall(), files = Map<(Text, Int), Bool>(), wanted = Map<(Text, Int), List<Bool>>()
  for batch in batches {
    for Delivery { machine, run, is_correct } in batch {
      path = "results/{machine.id}.run{run}.csv"
      if is_correct is some(matches) {
        folder.save(path, result_text(machine, matches))
        files[(machine.id, run)] = matches
      } else {
        folder.remove(path)
        _ = files.swap_remove((machine.id, run))
      }
    }

    for key, matches in files {
      edit versions = wanted.get_or_insert(key, [])
      if versions.last() != some(matches) { versions.push(matches) }
    }

    settle(edit site)
    judged = site.verdicts()
    for (id, run), versions in wanted {
      if judged.get((id, run)) != some(versions) { expect site.status(id) == :reading }
    }
  }

  for _ in 0..wanted.values().sum(versions => versions.size) { site.refresh() }
  expect site.verdicts() == wanted and not site.statuses().has(:reading)
}

// The parts of a file's name. `is_like` says that it could be that part of one of N1's results.
table Owner  | part: Str | is_like: Bool {
  own        | "N1"      | true
  lower_case | "n1"      | true
  longer     | "N11"     | false
  shorter    | "N"       | false
  hidden     | ".N1"     | false
}

table Middle | part: Str                  | is_like: Bool {
  usual      | ".run2"                    | true
  capitals   | ".RUN2"                    | true
  padded     | ".run02"                   | true
  bare       | ".run"                     | true
  copied     | ".run2 (1)"                | true
  dotted     | ".run2.csv"                | true
  huge       | ".run99999999999999999999" | true
  no_dot     | "run2"                     | false
  other_word | ".old.run2"                | false
}

table Ending | part: Str  | is_like: Bool {
  usual      | ".csv"     | true
  capitals   | ".Csv"     | true
  temporary  | ".csv.tmp" | false
  text       | ".txt"     | false
}

test "every file that's named like a scanner's result is judged or holds it, and no other does" {
  (owner, middle, ending) = (each(Owner.all), each(Middle.all), each(Ending.all))
  name = "{owner.part}{middle.part}{ending.part}"
  folder = tested_warehouse()
  folder.save("results/{name}", swapped_result())
  var site = open("warehouse")
  if name == "N1.run2.csv" {
    expect site.status("N1") == :mismatch
    return
  }

  is_like = owner.is_like and middle.is_like and ending.is_like
  expect site.statuses() == [if is_like { :on_hold } else { :passed }, :mismatch, :untested]
  expect site.wall.strays.has("results/{name}") == (not is_like and owner is not :hidden)
  if site.wall.stations["N1"].setup is :held(hold) { expect hold.describe().contains(name) }

  folder.remove("results/{name}")
  site.refresh()
  expect site.status("N1") == :passed and site.wall.stations["N1"].scanner.history.size == 1
}

test "a misnamed result keeps the scanner's other runs waiting, but not a withdrawal" {
  folder = tested_warehouse()
  folder.save("results/N1.run02.csv", swapped_result())
  folder.save("results/N1.run3.csv", north_result)
  var site = open("warehouse")
  expect site.wall.stations["N1"].scanner.history.size == 1

  for deck in ["south", "north"] {
    folder.save("scanners.csv", "scanner,deck\nN1,{deck}")
    settle(edit site)
  }

  folder.remove("results/N1.run02.csv")
  settle(edit site)
  expect site.status("N1") == :withdrawn
}
