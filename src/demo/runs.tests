// Which of a scanner's runs counts, and what becomes of the others.
import system { FakeDisk }
import ../samples { settle }
import ./rig { folder, quit, record, sheet_4_missed, start, start_fresh, ward_1_right }

with Fs, Disk, FileInfo, FileControl = FakeDisk.new()

test "files that are found together are judged in order of number" {
  quit(start_fresh())
  folder().save("results/S-01.run1.csv", sheet_4_missed)
  folder().save("results/S-01.run2.csv", ward_1_right)
  var demo = start()
  expect demo.tile("S-01") == (:passed, 1)
  expect demo.press("S-01").contains("Run 2: every total matches.")
  expect demo.press("S-01").contains("Earlier: Run 1: 4 totals are wrong.")
}

test "a matching run with a lower number only goes into the history" {
  var demo = start_fresh()
  demo.receive("S-05.run11", ward_1_right)
  demo.receive("S-05.run2", ward_1_right)
  expect demo.tile("S-05") == (:passed, 0)
  expect demo.press("S-05").contains("Run 11: every total matches.")
  expect demo.details("S-05").contains("Run 2 (doesn't count): every total matches.")
}

test "a failed run can't hide behind a pass with a higher number" {
  var demo = start_fresh()
  demo.receive("S-05.run11", ward_1_right)
  demo.running.save_record("S-05")
  demo.receive("S-05.run2", sheet_4_missed)
  expect demo.tile("S-05") == (:ordered, 1)
  expect record("S-05").contains("Result:  NOT PASSED (run again)")
  for text in [demo.press("S-05"), record("S-05")] {
    expect text.contains("Run 2 (doesn't count): 4 totals are wrong. The pass is lost.")
    expect text.contains("Possible cause: Sheet 4 was missed.")
    expect text.contains("Mayor: Ben Ruiz - expected 2, got 1")
  }

  _ = demo.press("S-05", "a")
  quit(demo)
  demo = start()
  expect demo.tile("S-05") == (:ordered, 0) and demo.details("S-05").count("Run 2") == 1
  expect demo.press("S-05").contains(each("The pass is lost.", "Waiting for results/S-05.run12"))

  demo.receive("S-05.run3", ward_1_right)
  expect demo.tile("S-05") == (:ordered, 0)
  demo.receive("S-05.run12", ward_1_right)
  expect demo.tile("S-05") == (:passed, 0)
}

test "a wrong result that overwrites an older run takes the pass" {
  var demo = start_fresh()
  demo.receive("S-01.run2", ward_1_right)
  demo.receive("S-01.run1", sheet_4_missed)
  expect demo.tile("S-01") == (:ordered, 1)
  expect demo.press("S-01").contains("Waiting for results/S-01.run3.csv.")
  expect demo.details("S-01").contains("Run 1: every total matches.")
  expect demo.details("S-01").contains("Run 1 (doesn't count): 4 totals are wrong.")
}

test "a wrong run gives a finding even if an order sets it aside first" {
  var demo = start_fresh()
  folder().save("results/S-01.run2.csv", sheet_4_missed)
  _ = demo.press("S-01", "ry")
  settle(edit demo.running)
  expect demo.tile("S-01") == (:ordered, 1)
  expect demo.press("S-01").contains("Run 2 (doesn't count): 4 totals are wrong.")
  expect demo.press("S-01").contains("Waiting for results/S-01.run3.csv.")

  demo.receive("S-01.run3", ward_1_right)
  expect demo.tile("S-01") == (:passed, 1)
}
