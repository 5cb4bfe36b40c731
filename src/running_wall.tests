import file_details
import sim
import system { FakeDisk }
import ./samples {
  change_ballot, make_warehouse, north_ballot, north_result, settle, status, swapped_result,
  tested_warehouse,
}
import ./station { Status }

with Fs, Disk, FileInfo, FileControl = FakeDisk.new()

fn saved_scanners(folder: io.Folder) -> Map<Text, Scanner> {
  (load(folder) else panic("wall.json is missing")).saved.scanners
}

// What survives a restart

test "passes and findings outlive the wall, and even their result files" {
  folder = tested_warehouse()
  folder.remove("results/N2.run1.csv")
  running = open("warehouse")
  expect status(running, "N1") == :passed and running.wall.stations["N1"].scanner.history.size == 1
  expect status(running, "N2") == :mismatch
    and running.wall.stations["N2"].scanner.open_findings() == 1
}

test "a ballot that's changed while the wall is off withdraws the pass for good" {
  folder = tested_warehouse()
  change_ballot(folder, "north")
  folder.save("results/N1.run2.csv", north_result)
  expect status(open("warehouse"), "N1") == :withdrawn

  folder.save("ballots/north.csv", north_ballot)
  expect status(open("warehouse"), "N1") == :withdrawn

  folder.save("results/N1.run3.csv", north_result)
  expect status(open("warehouse"), "N1") == :passed
}

test "a finding that wasn't seen is still open after a restart" {
  folder = tested_warehouse()
  folder.save("results/N2.run2.csv", swapped_result())
  var running = open("warehouse")
  expect running.acknowledge("N2", 1) == 1
  _ = take running
  expect open("warehouse").wall.stations["N2"].scanner.open_finding_positions() == [1]
}

test "a history reads back the same, even with the largest numbers and odd names" {
  folder = tested_warehouse()
  largest = 1 << 56
  odd_row = "Mayor,\"\\ \"\" \x00\x1b\n é 🗳\",{largest}"
  folder.save("results/N2.run{largest}.csv", "{north_result}\n{odd_row}")
  folder.save("results/S1.run1.csv", [0xff, 0xfe])
  var running = open("warehouse")
  expect status(running, "N2") == :mismatch
    and running.wall.stations["N2"].scanner.last_run == largest
  expect running.acknowledge("S1", samples.all_entries) == 1 and running.order_run("N2")
  change_ballot(folder, "north")
  settle(edit running)
  expect running.wall.stations.all((id, station) => saved_scanners(folder)[id] == station.scanner)
}

test "wall.json calls a bad file unreadable" {
  folder = make_warehouse()
  folder.save("results/N1.run1.csv", "garbled")
  _ = open("warehouse")
  expect folder.read_text("wall.json").contains(each(`"standing":"unreadable"`, `{"unreadable":"`))
  expect saved_scanners(folder)["N1"].standing == :bad_file
}

// A wall.json that can't be used

test "a history that shows a pass with no run behind it is damaged" {
  folder = tested_warehouse()
  edited = folder.read_text("wall.json").replace(`"standing":"mismatch"`, `"standing":"passed"`)
  folder.save("wall.json", edited)
  expect open("warehouse") fails Refusal.damaged_history(_)
}

test "so is one with a wrong total that has no counts" {
  folder = tested_warehouse()
  edited = folder.read_text("wall.json")
    .replace(`"expected":2,"reported":1`, `"expected":null,"reported":null`)
  folder.save("wall.json", edited)
  expect open("warehouse") fails Refusal.damaged_history(_)
}

test "a history that can't be read isn't taken for an empty one" {
  folder = make_warehouse()
  folder.make_folders("wall.json")
  expect open("warehouse") fails io.Error { .. }
}

// Saving

test "an acknowledgment and an order are each saved at once" {
  folder = tested_warehouse()
  var running = open("warehouse")
  expect running.acknowledge("N2", samples.all_entries) == 1
    and saved_scanners(folder)["N2"].open_findings() == 0
  expect running.order_run("N1") and saved_scanners(folder)["N1"].standing == :ordered
}

test "a save that fails is tried again" {
  folder = tested_warehouse()
  var running = open("warehouse")
  folder.save("results/N2.run2.csv", north_result)
  room = Fs.free_bytes
  Fs.free_bytes = 0
  settle(edit running)
  expect status(running, "N2") == :passed and running.save_failure is not none

  Fs.free_bytes = room
  running.refresh()
  expect running.save_failure is none and saved_scanners(folder)["N2"].standing == :passed
}

test "what wasn't saved is named without the folder's path" {
  folder = tested_warehouse()
  var running = open(each<Path>("warehouse", "warehouse/", "./warehouse", "/here/warehouse"))
  folder.make_folders("records/N1.txt")
  running.refresh()
  expect running.save_failure is some(reason) and reason.starts_with("records/N1.txt: ")
}

test "whatever the disk does, an order and an acknowledgment last unless the wall says not" {
  folder = tested_warehouse()
  var running = open("warehouse")
  folder.save("results/N1.run2.csv", north_result)
  var is_ordered = false
  simulate(() => {
    is_ordered = running.order_run("N1") catch _ { false }
    _ = running.acknowledge("N2", samples.all_entries)
  })

  is_saved = running.save_failure is none
  _ = take running
  Disk.restart(Sim.below(9))
  restarted = open("warehouse")
  expect restarted.wall.stations["N2"].scanner.history[0].event is :judged(1, _, :mismatch(_))
  if is_saved {
    expect status(restarted, "N1") == if is_ordered { Status.ordered } else { :passed }
    expect restarted.wall.stations["N2"].scanner.open_findings() == 0
  }
}

test "an order lasts even if an older wall.json is put back while the wall runs" {
  folder = tested_warehouse()
  backup = folder.read("wall.json")
  var running = open("warehouse")
  expect running.order_run("N1")
  folder.save("wall.json", backup)
  running.finish()
  expect running.save_failure is none
  _ = take running
  expect status(open("warehouse"), "N1") == :ordered
}

// Orders

test "an order sets aside a result that hasn't been judged, whether or not the wall has seen it" {
  folder = tested_warehouse()
  var running = open("warehouse")
  (id, run, result) = each(("N2", 2, north_result), ("S1", 1, samples.south_result))
  folder.save("results/{id}.run{run}.csv", result)
  if each(false, true) { running.refresh() }
  expect running.order_run(id)
  settle(edit running)
  expect status(running, id) == :ordered

  folder.save("results/{id}.run{run + 1}.csv", result)
  settle(edit running)
  expect status(running, id) == :passed
}

test "an order sets aside a result that's waiting for its ballot, even after an earlier order" {
  folder = tested_warehouse()
  var running = open("warehouse")
  if each(false, true) { expect running.order_run("N2") }
  folder.remove("ballots/north.csv")
  folder.save("results/N2.run2.csv", north_result)
  settle(edit running)
  expect running.order_run("N2")

  folder.save("ballots/north.csv", north_ballot)
  settle(edit running)
  expect status(running, "N2") == :ordered
  _ = take running
  expect status(open("warehouse"), "N2") == :ordered
}

// Holding the folder

test "only one wall at a time can have the folder" {
  _ = make_warehouse()
  _first = open("warehouse")
  expect open("warehouse") fails Refusal.in_use
}

test "no pass is shown from a folder that has been replaced by a copy" {
  _ = tested_warehouse()
  var running = open("warehouse")
  io.rename("warehouse", "backup")
  change_ballot(make_warehouse(), "north")
  settle(edit running)
  expect status(running, "N1") == :on_hold
}

// What's at the wall's path once its folder has been moved away.
type StandIn = nothing | file | other_folder | link_to_other_folder

type Use = look | order | acknowledge | save_record | save_warehouse_record | finish

test "while its path leads elsewhere, the wall vouches for nothing, and then it carries on" (
  stand_in: StandIn,
  uses_while_away: List<Use>,
) {
  folder = tested_warehouse()
  var running = open("warehouse")
  io.rename("warehouse", "moved")
  match stand_in {
    :nothing => {}
    :file => io.save("warehouse", "")
    :other_folder => _ = make_warehouse()
    :link_to_other_folder => {
      _ = make_warehouse()
      io.rename("warehouse", "other")
      file_details.make_symlink("other", "warehouse")
    }
  }

  for use in uses_while_away.first_items(8) {
    match use {
      :look | :finish => {
        if use is :look { running.refresh() } else { running.finish() }
        expect status(running, "N1") == :on_hold and running.save_failure is not none
      }
      :order => expect running.order_run("N1") fails _
      :save_record => expect running.save_record("N1") fails _
      :save_warehouse_record => expect running.save_warehouse_record() fails _
      :acknowledge => {
        _ = running.acknowledge("N2", samples.all_entries)
        expect running.save_failure is not none
      }
    }
  }

  if stand_in is not :nothing { io.rename("warehouse", "stand-in") }
  io.rename("moved", "warehouse")
  settle(edit running)
  expect status(running, "N1") == :passed and running.save_failure is none
  expect saved_scanners(folder)["N2"] == running.wall.stations["N2"].scanner
}
