import file_details
import system { FakeDisk }
import ./running_wall
import ./samples {
  change_ballot, make_warehouse, north_ballot, north_result, recorded, results_in, settle,
  swapped_result,
}

with Fs, Disk, FileInfo, FileControl = FakeDisk.new()

// What a record says

test "a record has the totals, the findings and what staff did about them" {
  folder = make_warehouse()
  var running = recorded(folder, swapped_result())
  expect results_in(folder, "N1") == ["Result:  NOT PASSED (mismatch)"]

  _ = running.acknowledge("N1", samples.all_entries)
  _ = running.order_run("N1")
  folder.save("results/N1.run2.csv", north_result)
  settle(edit running)
  expect results_in(folder, "N1") == ["Result:  PASSED"]
  expect samples.flattened(folder.read_text("records/N1.txt")).contains(
    each(
      "Council: too many choices 1 1",
      "ballots/north.csv SHA-256",
      "Possible cause: Ada and Ben are swapped in Mayor.",
      "Mayor: Ada - expected 2, got 1",
      "Staff acknowledged 1 finding.",
      "A fresh run was ordered, as run 2.",
      "UTC Run 2: every total matches.",
    )
  )
}

test "a result file can't write a pass into the record" {
  folder = make_warehouse()
  _ = recorded(folder, "{north_result}\nMayor,\"x\nResult:  PASSED\ny\",1")
  expect results_in(folder, "N1") == ["Result:  NOT PASSED (mismatch)"]
}

// Keeping the records up to date

test "a record loses its pass when the scanner does" {
  folder = make_warehouse()
  var running = recorded(folder, north_result)
  settle(edit running)
  folder.remove("ballots/north.csv")
  settle(edit running)
  expect results_in(folder, "N1") == ["Result:  NOT PASSED (on hold)"]

  folder.save("ballots/north.csv", samples.revised(north_ballot))
  settle(edit running)
  expect results_in(folder, "N1") == ["Result:  NOT PASSED (withdrawn)"]
  expect not folder.exists("records/S1.txt")
}

test "a record shows no pass while one of its files is being written" {
  folder = make_warehouse()
  var running = recorded(folder, north_result)
  settle(edit running)
  path = each("ballots/north.csv", "decks/north.csv", "scanners.csv", "results/N1.run1.csv")
  original = folder.read(path)
  for size in 1..4 {
    folder.save(path, original[..size])
    running.refresh()
    expect results_in(folder, "N1") == ["Result:  NOT PASSED (reading)"]
  }

  folder.save(path, original)
  settle(edit running)
  expect results_in(folder, "N1") == ["Result:  PASSED"]
}

test "the record of a scanner that hasn't been run follows its deck and ballot" {
  folder = make_warehouse()
  var running = running_wall.open("warehouse")
  running.save_record("S1")
  settle(edit running)
  earlier = folder.read_text("records/S1.txt")
  folder.save("ballots/south.csv", "{samples.south_ballot}\nMayor,1,Zed")
  running.finish()
  expect not earlier.contains("Zed") and folder.read_text("records/S1.txt").contains("Mayor: Zed")
}

test "a pass that's edited into a record is overwritten" {
  folder = make_warehouse()
  var running = recorded(folder, swapped_result())
  settle(edit running)
  text = folder.read_text("records/N2.txt")
  folder.save("records/N2.txt", text.replace("NOT PASSED (mismatch)", "PASSED"))
  running.refresh()
  expect folder.read_text("records/N2.txt") == text
}

test "so is one that keeps the record's size and time" {
  folder = make_warehouse()
  var running = recorded(folder, swapped_result())
  settle(edit running)
  text = folder.read_text("records/N2.txt")
  before = folder.stat("records/N2.txt") else panic("it was saved")
  forged = text.replace("NOT PASSED (mismatch)", "PASSED".pad_end(21))
  folder.open_to_write("records/N2.txt").write_at(0, forged)
  file_details.set_metadata(folder, "records/N2.txt", modified: before.modified)
  running.refresh()
  expect folder.read_text("records/N2.txt") == text
}

test "a power cut doesn't bring back a record's pass" {
  folder = make_warehouse()
  var running = recorded(folder, north_result)
  expect running.order_run("N1")
  Disk.restart(each(0..9))
  expect io.read_text("warehouse/records/N1.txt").contains("Result:  NOT PASSED (run again)")
}

test "a warehouse record that's removed stays away" {
  folder = make_warehouse()
  var running = recorded(folder, north_result)
  running.save_warehouse_record()
  folder.remove("records/warehouse.csv")
  expect running.order_run("N1")
  running.finish()
  expect not folder.exists("records/warehouse.csv") and running.save_failure is none
}

// When a record can't be written

test "a record that can't be updated is reported, and doesn't keep the others back" {
  folder = make_warehouse()
  var running = recorded(folder, north_result)
  folder.remove("records/N1.txt")
  folder.make_folders("records/N1.txt")
  change_ballot(folder, "north")
  settle(edit running)
  expect running.save_failure is some(reason) and reason.contains("N1.txt")
  expect results_in(folder, "N2") == ["Result:  NOT PASSED (withdrawn)"]
}

test "a record loses its pass even if the history can't be saved" {
  folder = make_warehouse()
  var running = recorded(folder, north_result)
  folder.remove("wall.json")
  folder.make_folders("wall.json")
  change_ballot(folder, "north")
  settle(edit running)
  expect running.save_failure is some(reason) and reason.contains("wall.json")
  expect results_in(folder, "N1") == ["Result:  NOT PASSED (withdrawn)"]
}

test "a record that couldn't be updated is tried again" {
  folder = make_warehouse()
  var running = recorded(folder, north_result)
  settle(edit running)
  change_ballot(folder, "north")
  room = replace(edit Fs.free_bytes, 0)
  settle(edit running)
  expect running.save_failure is not none

  Fs.free_bytes = room
  running.refresh()
  expect running.save_failure is none
  expect results_in(folder, "N1") == ["Result:  NOT PASSED (withdrawn)"]
}

test "the wall says so if the records can't be listed" {
  folder = make_warehouse()
  var running = recorded(folder, north_result)
  folder.rename("records", "elsewhere")
  folder.save("records", "not a folder")
  running.refresh()
  expect running.save_failure is some(reason) and reason.contains("records")
}

test "the warehouse record loses its passes even if a record and the history can't be saved" {
  folder = make_warehouse()
  var running = recorded(folder, north_result)
  running.save_warehouse_record()
  for path in ["wall.json", "records/N1.txt"] {
    folder.remove(path)
    folder.make_folders(path)
  }

  change_ballot(folder, "north")
  settle(edit running)
  expect folder.read_text("records/warehouse.csv").count("WITHDRAWN") == 2
}

test "a warehouse record that couldn't be updated is reported, and tried again" {
  folder = make_warehouse()
  folder.save("results/N1.run1.csv", north_result)
  var running = running_wall.open("warehouse")
  running.save_warehouse_record()
  folder.remove("ballots/north.csv")
  room = replace(edit Fs.free_bytes, 0)
  settle(edit running)
  expect running.save_failure is some(reason) and reason.contains("warehouse.csv")

  Fs.free_bytes = room
  running.refresh()
  expect running.save_failure is none
  expect folder.read_text("records/warehouse.csv").contains("N1,north,ON HOLD,,0")
}

// What can keep the wall from writing a record that staff can still read.
type Obstacle =
  | record_linked
  | warehouse_record_linked
  | folder_linked
  | folder_read_only
  | disk_full

type Obstacles = List<Obstacle> where it.size <= 2
type Loss = ballot_changed | ballot_removed | ordered | wrong_run

fn Obstacle.put(self) {
  match self {
    :record_linked => move_and_link("warehouse/records/N1.txt", "/here/N1.txt")
    :warehouse_record_linked => move_and_link("warehouse/records/warehouse.csv", "/here/share.csv")
    :folder_linked => move_and_link("warehouse/records", "/here/share")
    :folder_read_only =>
      file_details.set_metadata(io.Folder.open_to_edit("warehouse/records"), mode: 0x16d)
    :disk_full => Fs.free_bytes = 0
  }
}

fn move_and_link(from: Path, to: Path) {
  if io.exists(to) { return }
  io.rename(from, to)
  file_details.make_symlink(to, from)
}

test "whatever is in the way, a record that staff can open keeps no lost pass without a warning" (
  obstacles: Obstacles,
  loss: Loss,
) {
  folder = make_warehouse()
  var running = recorded(folder, north_result)
  running.save_warehouse_record()
  match loss {
    :ballot_changed => change_ballot(folder, "north")
    :ballot_removed => folder.remove("ballots/north.csv")
    :wrong_run => folder.save("results/N1.run2.csv", swapped_result())
    :ordered => {}
  }

  for obstacle in obstacles.sorted_by(obstacle => Int(obstacle)) { obstacle.put() }
  if loss is :ordered { expect running.order_run("N1") }
  settle(edit running)
  is_stale = io.read_text("warehouse/records/N1.txt").contains("Result:  PASSED")
    or io.read_text("warehouse/records/warehouse.csv").contains("N1,north,PASSED")
  if is_stale { expect running.save_failure is not none }
  if obstacles.is_empty() { expect not is_stale and running.save_failure is none }
}
