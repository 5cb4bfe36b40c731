// Files that are misnamed, or have rows of empty cells.
import system { FakeDisk }
import ../samples { settle }
import ./rig {
  folder, warehouse_record_with, mixed_right, saved_warehouse_record, sheet_4_missed, start_fresh,
  ward_1_right, ward_2_right,
}

with Fs, Disk, FileInfo, FileControl = FakeDisk.new()

test "a result under a slightly wrong name holds its scanner, until it's renamed or removed" {
  var demo = start_fresh()
  _ = demo.press("S-01", "w")
  misnamed = [
    ("S-01", "results/S-01.run02.csv", sheet_4_missed),
    ("S-03", "results/S-03.run2.CSV", sheet_4_missed),
    ("S-06", "results/s-06.run1 (1).csv", ward_2_right),
  ]

  for (_, path, text) in misnamed { folder().save(path, text) }
  settle(edit demo.running)
  for (id, path, _) in misnamed {
    shown = demo.press(id)
    expect demo.tile(id) == (:on_hold, 0)
      and shown.contains(path)
      and not shown.contains("Ignoring")
  }

  expect saved_warehouse_record().lines()[1] == "S-01,ward-1,ON HOLD,,0"

  folder().rename("results/S-01.run02.csv", "results/S-01.run2.csv")
  for (_, path, _) in misnamed[1..] { folder().remove(path) }
  settle(edit demo.running)
  expect demo.causes("S-01") == ["Sheet 4 was missed."]
  expect saved_warehouse_record() == warehouse_record_with(["S-01,ward-1,MISMATCH,2,1"])
}

test "a result whose scanner's name has the wrong case holds it, and its other runs wait" {
  var demo = start_fresh()
  demo.receive("s-01.run2", sheet_4_missed)
  demo.receive("S-01.run3", sheet_4_missed)
  shown = demo.press("S-01")
  expect demo.tile("S-01") == (:on_hold, 0)
  expect shown.contains("results/s-01.run2.csv isn't named") and not shown.contains("Ignoring")

  folder().remove("results/s-01.run2.csv")
  settle(edit demo.running)
  expect demo.tile("S-01") == (:mismatch, 1) and demo.causes("S-01") == ["Sheet 4 was missed."]
  expect demo.press("S-01").contains("Run 3: 4 totals are wrong.")
}

test "a hold names the first misnamed file, which is ignored once its scanner isn't listed" {
  var demo = start_fresh()
  for name in ["S-01.run02", "S-01.run03"] { demo.receive(name, ward_1_right) }
  expect demo.press("S-01").contains("S-01.run02.csv") and not demo.press("S-01").contains("run03")

  folder().rename("decks/ward-1.csv", "away.csv")
  settle(edit demo.running)
  shown = demo.press("S-01")
  expect shown.contains("decks/ward-1.csv is missing") and not shown.contains("run02")

  folder().rename("away.csv", "decks/ward-1.csv")
  demo.write("scanners.csv", folder().read_text("scanners.csv").replace("S-01,ward-1\n", ""))
  expect demo.press("S-02").contains("Ignoring results/S-01.run02.csv and 2 more")
}

test "any other misnamed file is only pointed out" {
  var demo = start_fresh()
  _ = demo.press("S-01", "w")
  for name in ["README.txt", "S-01.run2.csv.tmp", "S-011.run02.csv", "S-11.run1.csv"] {
    folder().save("results/{name}", sheet_4_missed)
  }

  settle(edit demo.running)
  expect saved_warehouse_record() == warehouse_record_with([])
  expect demo.press("S-01").contains("Ignoring results/README.txt and 3 more: not SCANNER.runN.csv")
}

test "rows of empty cells spoil no file, and still count as lines" {
  var demo = start_fresh()
  demo.receive("S-05.run1", ",,\n{ward_1_right}   \n")
  demo.receive("S-10.run1", "{mixed_right},\n")
  _ = demo.press("S-01", "w")
  tiles = warehouse_record_with(["S-05,ward-1,PASSED,1,0", "S-10,early-voting,PASSED,1,0"])
  expect saved_warehouse_record() == tiles

  demo.write("scanners.csv", ",,,\n{folder().read_text("scanners.csv")}")
  expect saved_warehouse_record() == tiles

  demo.receive("S-05.run2", ",\ncontest,choice,count\nMayor,Ada Okafor\n")
  expect demo.tile("S-05") == (:bad_file, 1) and demo.press("S-05").contains("line 3: ")
}

test "adding a row of empty cells to a ballot or a deck is still a change" {
  var demo = start_fresh()
  path = each("ballots/ward-1.csv", "decks/ward-1.csv")
  demo.write(path, ",\n{folder().read_text(path)} , \n")
  expect demo.tile("S-01") == (:withdrawn, 1)
}
