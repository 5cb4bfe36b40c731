import system { FakeDisk }
import ./samples { make_warehouse, north_ballot, north_result, swapped_result }
import ./station { Status }

with Fs, Disk, FileInfo, FileControl = FakeDisk.new()

// N1 has passed, and N2 has two candidates swapped.
fn tested_warehouse() -> io.Folder {
  folder = make_warehouse()
  folder.save("results/N1.run1.csv", north_result)
  folder.save("results/N2.run1.csv", swapped_result())
  _ = open("warehouse")
  folder
}

fn Warehouse.status(self, id: Str) -> Status { @wall.stations[id].status() }

fn Warehouse.settle(edit self) {
  @refresh()
  @refresh()
}

test "passes and findings outlive the wall, and even their result files" {
  folder = tested_warehouse()
  folder.remove("results/N2.run1.csv")
  site = open("warehouse")
  expect site.status("N1") == :passed and site.wall.stations["N1"].scanner.history.size == 1
  expect site.status("N2") == :mismatch and site.wall.stations["N2"].scanner.open_findings() == 1
}

test "a ballot that's changed while the wall is off withdraws the pass for good" {
  folder = tested_warehouse()
  folder.save("ballots/north.csv", "{north_ballot}\n")
  folder.save("results/N1.run2.csv", north_result)
  expect open("warehouse").status("N1") == :withdrawn

  folder.save("ballots/north.csv", north_ballot)
  expect open("warehouse").status("N1") == :withdrawn

  folder.save("results/N1.run3.csv", north_result)
  expect open("warehouse").status("N1") == :passed
}

test "a save that fails is tried again" {
  folder = tested_warehouse()
  var site = open("warehouse")
  folder.save("results/N2.run2.csv", north_result)
  room = Fs.free_bytes
  Fs.free_bytes = 0
  site.settle()
  expect site.status("N2") == :passed and site.save_failure is not none

  Fs.free_bytes = room
  site.refresh()
  expect site.save_failure is none and load(folder).scanners["N2"].standing == :passed
}

test "only one wall at a time can have the folder" {
  _ = make_warehouse()
  _first = open("warehouse")
  expect open("warehouse") fails Refusal.in_use
}

test "an acknowledgment and an order are each saved at once" {
  folder = tested_warehouse()
  var site = open("warehouse")
  expect site.acknowledge("N2") == 1 and load(folder).scanners["N2"].open_findings() == 0
  expect site.order_run("N1") and load(folder).scanners["N1"].standing == :ordered
}
