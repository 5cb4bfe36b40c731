// Starting on a wall.json that's lost, behind the records or from an earlier version.
import io
import system { FakeDisk }
import tasks
import ../running_wall
import ../samples { history_entries }
import ../station { Status }
import ./rig { copy_demo, folder, quit, record, sheet_4_missed, start, start_fresh, ward_1_right }

with Fs, Disk, FileInfo, FileControl = FakeDisk.new()

test "removing wall.json doesn't bring back a withdrawn pass" {
  var demo = start_fresh()
  demo.running.save_record("S-01")
  samples.change_ballot(folder(), "ward-1")
  quit(demo)
  withdrawn = record("S-01")
  folder().remove("wall.json")
  expect start() fails running_wall.Refusal.missing_history
  expect record("S-01") == withdrawn and withdrawn.contains("NOT PASSED (withdrawn)")
  expect not folder().exists("wall.json")

  for name in ["records", "results"] { io.rename("demo/{name}", "old-{name}") }
  expect start().running.wall.stations.map((_, station) => station.status())
    == List.filled(10, Status.untested)
}

test "an older wall.json can't undo an order that's in a record" {
  var demo = start_fresh()
  _ = demo.press("S-03", "s")
  earlier = folder().read("wall.json")
  _ = demo.press("S-03", "ry")
  quit(demo)
  later = folder().read("wall.json")
  folder().save("wall.json", earlier)
  before = samples.snapshot(folder())
  expect start() fails running_wall.Refusal.old_history(["S-03"])
  expect samples.snapshot(folder()) == before

  folder().save("wall.json", later)
  expect start().tile("S-03") == (:ordered, 0)

  folder().save("wall.json", earlier)
  io.rename("demo/records/S-03.txt", "S-03.txt")
  expect start().tile("S-03") == (:passed, 0)
}

test "a scanner that wall.json lacks stops the start if it's listed, and starts afresh if it joins later" {
  quit(start_fresh())
  (earlier, roster) = (folder().read("wall.json"), folder().read_text("scanners.csv"))
  folder().save("scanners.csv", "{roster}S-11,ward-1\n")
  folder().save("results/S-11.run1.csv", ward_1_right)
  var demo = start()
  demo.running.save_record("S-11")
  quit(demo)
  first = record("S-11")
  folder().save("wall.json", earlier)
  expect start() fails running_wall.Refusal.old_history(["S-11"])

  folder().save("scanners.csv", roster)
  demo = start()
  expect record("S-11")
    == first.replace("Result:  PASSED", "Result:  NOT PASSED (unknown to the wall)")

  _ = tasks.sleep(1m)
  demo.write("scanners.csv", "{roster}S-11,ward-1\n")
  [entry] = history_entries(record("S-11")) else panic("it should have one entry")
  expect record("S-11").contains("Result:  PASSED")
    and entry.ends_with("Run 1: every total matches.")
  expect not first.contains(entry)
}

test "a line that staff add to a record isn't an entry in its history" {
  var demo = start_fresh()
  _ = demo.press("S-03", "s")
  quit(demo)
  folder().save("records/S-03.txt", "{record("S-03")}Seen at the dock\n")
  samples.change_ballot(folder(), "ward-1")
  expect start().tile("S-03") == (:withdrawn, 1)
  expect not record("S-03").contains("dock")
  expect record("S-03")
    .contains(each("NOT PASSED", "Run 1: every total matches.", "The pass is withdrawn"))
}

// An earlier version of the wall saved this. It judged only the runs that count.
const earlier_history = """
  \{"scanners":\{"S-05":\{"standing":"passed","basis":\{
  "decks/ward-1.csv":"8e164c887c961571638253bf19dc71431ee5abdda067af43bde633856f454ede",
  "ballots/ward-1.csv":"a09a1b305d44294527f0f09bce2247a07870d77357b56222bbf35aa2a974b566"},
  "last_run":11,"last_digest":"75ae7c495e61dc867c1e6bb4c1d929901aa41e3f142f45a5dfdacd8e3162deb0",
  "history":[\{"time":"2027-01-07T12:15:06.735866Z","event":\{"judged":
  [11,"75ae7c495e61dc867c1e6bb4c1d929901aa41e3f142f45a5dfdacd8e3162deb0","exact"]}}]}}}
  """

test "an older wall.json opens, and the files that it lacks are judged" {
  copy_demo()
  folder().save("wall.json", earlier_history)
  folder().save("results/S-05.run11.csv", ward_1_right)
  expect start().tile("S-05") == (:passed, 0)

  folder().save("wall.json", earlier_history)
  folder().save("results/S-05.run2.csv", sheet_4_missed)
  var demo = start()
  expect demo.tile("S-05") == (:ordered, 1) and demo.details("S-05").count("Run 11") == 1
}

// An earlier version of the wall saved this. It didn't look for misread marks.
const unexplained_history = """
  \{"scanners":\{"S-05":\{"standing":"mismatch","basis":\{
  "decks/ward-1.csv":"8e164c887c961571638253bf19dc71431ee5abdda067af43bde633856f454ede",
  "ballots/ward-1.csv":"a09a1b305d44294527f0f09bce2247a07870d77357b56222bbf35aa2a974b566"},
  "last_run":1,"last_digest":"17ba7ee593a792b2561f2f6fbb9a8ec38d04221b3d718a34059d8691f30c1c8f",
  "history":[\{"time":"2027-01-07T13:38:06.192963Z","event":\{"judged":
  [1,"17ba7ee593a792b2561f2f6fbb9a8ec38d04221b3d718a34059d8691f30c1c8f",\{"mismatch":\{
  "differences":[\{"total":\{"contest":["Council",\{"candidate":"Eli Novak"}]},
  "expected":3,"reported":2}],"explanations":[]}}]}}]}}}
  """

test "the verdicts in an older wall.json aren't explained again" {
  reported = ward_1_right.replace("Eli Novak,3", "Eli Novak,2")
  copy_demo()
  folder().save("wall.json", unexplained_history)
  folder().save("results/S-05.run1.csv", reported)
  var demo = start()
  expect demo.tile("S-05") == (:mismatch, 1) and demo.causes("S-05") == []

  demo.receive("S-05.run2", reported)
  expect demo.causes("S-05").size == 1 and demo.details("S-05").count("No simple explanation") == 1
}
