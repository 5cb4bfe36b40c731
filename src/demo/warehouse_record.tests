// The one record for the whole warehouse, which `w` saves.
import file_details
import io
import system { FakeDisk }
import ../running_wall
import ../samples { settle }
import ./rig {
  folder, warehouse_record_with, quit, record, saved_warehouse_record, start, start_fresh,
  ward_1_right,
}

with Fs, Disk, FileInfo, FileControl = FakeDisk.new()

const rows_after_change: [Str; 4] = [
  "S-06,ward-2,WITHDRAWN,,1",
  "S-07,ward-2,OUTDATED,,2",
  "S-08,ward-2,OUTDATED,,2",
  "S-09,early-voting,WITHDRAWN,,1",
]

test "w saves one record for the whole warehouse, and nothing else" {
  var demo = start_fresh()
  settle(edit demo.running)
  expect not folder().exists("records/warehouse.csv")

  history = folder().read("wall.json")
  expect demo.press("S-01", "w").contains("Saved records/warehouse.csv: 4 of 10 passed.")
  settle(edit demo.running)
  expect saved_warehouse_record() == warehouse_record_with([])
  expect not demo.press("S-01").contains("R│") and folder().read("wall.json") == history
  expect folder().list_names("records") == ["warehouse.csv"]
}

test "w replaces the warehouse record, from the details too" {
  var demo = start_fresh()
  _ = demo.press("S-01", "w")
  demo.receive("S-05.run1", ward_1_right)
  shown = demo.press("S-02", "\rw")
  expect shown.contains("Scanner: S-02") and shown.contains("warehouse.csv: 5 of 10 passed.")
  expect saved_warehouse_record() == warehouse_record_with(["S-05,ward-1,PASSED,1,0"])
}

test "the warehouse record has the run that counts, and the findings that are open" {
  var demo = start_fresh()
  _ = demo.press("S-02", "a")
  _ = demo.press("S-04", "r")
  demo.receive("S-05.run1", "hello\n")
  for run in [3, 2] {
    demo.receive("S-07.run{run}", folder().read_text("results/S-06.run1.csv"))
  }

  _ = demo.press("S-01", "w")
  expect saved_warehouse_record() == warehouse_record_with([
    "S-02,ward-1,MISMATCH,1,0",
    "S-04,ward-1,RUN AGAIN,,1",
    "S-05,ward-1,BAD FILE,1,1",
    "S-07,ward-2,PASSED,3,1",
  ])
}

test "the warehouse record has no run that a change has set aside" {
  var demo = start_fresh()
  demo.change_ballot("ward-2")
  expect demo.press("S-01", "w").contains("warehouse.csv: 2 of 10 passed.")
  expect saved_warehouse_record() == warehouse_record_with(rows_after_change)
}

test "the warehouse record follows the roster, and leaves a scanner named warehouse alone" {
  var demo = start_fresh()
  demo.write("scanners.csv", "scanner,deck\nS-06,ward-2\nS-02,ward-1\nwarehouse,ward-1\n")
  _ = demo.press("warehouse", "s")
  own = record("warehouse")
  expect demo.press("warehouse", "w").contains("warehouse.csv: 1 of 3 passed.")
  settle(edit demo.running)
  expect record("warehouse") == own
    and saved_warehouse_record().lines() == [
      "scanner,deck,status,run,findings",
      "S-06,ward-2,PASSED,1,0",
      "S-02,ward-1,MISMATCH,1,1",
      "warehouse,ward-1,NOT RUN,,0",
    ]
}

test "the warehouse record loses a pass when the scanner does, without another w" {
  var demo = start_fresh()
  _ = demo.press("S-01", "w")
  if each(false, true) {
    quit(demo)
    demo = start()
  }

  demo.change_ballot("ward-2")
  expect saved_warehouse_record() == warehouse_record_with(rows_after_change)
}

test "if the warehouse record can't be written, the wall says so and carries on" {
  var demo = start_fresh()
  folder().make_folders("records/warehouse.csv")
  expect demo.press("S-01", "w").contains("The warehouse record was NOT saved")
  demo.receive("S-05.run1", ward_1_right)
  expect demo.tile("S-05") == (:passed, 0) and demo.running.save_failure is none

  folder().remove("records/warehouse.csv")
  _ = demo.press("S-01", "w")
  expect saved_warehouse_record() == warehouse_record_with(["S-05,ward-1,PASSED,1,0"])
}

test "a warehouse record that's a link is reported and left alone, and counts as a record" {
  var demo = start_fresh()
  _ = demo.press("S-01", "w")
  io.rename("demo/records/warehouse.csv", "share.csv")
  file_details.make_symlink("../../share.csv", "demo/records/warehouse.csv")
  demo.change_ballot("ward-1")
  expect demo.press("S-01").contains("Not saved: records/warehouse.csv")
  expect demo.press("S-01", "w").contains("The warehouse record was NOT saved")
  demo.running.finish()
  expect demo.running.save_failure is not none
  expect folder().stat("records/warehouse.csv")?.kind == some(:link)
  expect io.read_text("share.csv") == warehouse_record_with([])

  _ = take demo
  folder().remove("wall.json")
  expect start() fails running_wall.Refusal.missing_history
  folder().rename("records/warehouse.csv", "records/S-01.txt")
  expect start() fails running_wall.Refusal.missing_history
}

test "losing wall.json can't turn the warehouse record's withdrawals back into passes" {
  var demo = start_fresh()
  demo.change_ballot("ward-2")
  _ = demo.press("S-01", "w")
  quit(demo)
  folder().remove("wall.json")
  expect start() fails running_wall.Refusal.missing_history
  expect saved_warehouse_record() == warehouse_record_with(rows_after_change)
}
