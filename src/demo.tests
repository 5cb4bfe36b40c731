// What staff would see with a copy of demo/.
import file_details
import io
import system { FakeDisk }
import ./demo/rig {
  Demo, copy_demo, folder, manifest_with, mixed_right, quit, record, saved_manifest, sheet_4_missed,
  start, start_fresh, unexplained, ward_1_right, ward_2_right,
}
import ./samples { settle }
import ./station { Status }
import ./warehouse

with Fs, Disk, FileInfo, FileControl = FakeDisk.new()

test "a failed run can't hide behind a pass with a higher number" {
  var demo = start_fresh()
  demo.receive("S-05.run11", ward_1_right)
  demo.site.save_record("S-05")
  demo.receive("S-05.run2", sheet_4_missed)
  expect demo.tile("S-05") == (:ordered, 1)
  expect record("S-05").contains("Result:  NOT PASSED (run again)")
  for text in [demo.press("S-05"), record("S-05")] {
    expect text.contains("Run 2 (doesn't count): 4 totals are wrong. The pass is lost.")
    expect text.contains("Possible cause: Sheet 4 was missed.")
    expect text.contains("Mayor: Ben Ruiz - expected 2, got 1")
  }

  _ = demo.press("S-05", "a")
  quit(demo)
  demo = start()
  expect demo.tile("S-05") == (:ordered, 0) and demo.details("S-05").count("Run 2") == 1
  expect demo.press("S-05").contains(each("The pass is lost.", "Waiting for results/S-05.run12"))

  demo.receive("S-05.run3", ward_1_right)
  expect demo.tile("S-05") == (:ordered, 0)
  demo.receive("S-05.run12", ward_1_right)
  expect demo.tile("S-05") == (:passed, 0)
}

test "a matching run with a lower number only goes into the history" {
  var demo = start_fresh()
  demo.receive("S-05.run11", ward_1_right)
  demo.receive("S-05.run2", ward_1_right)
  expect demo.tile("S-05") == (:passed, 0)
  expect demo.press("S-05").contains("Run 11: every total matches.")
  expect demo.details("S-05").contains("Run 2 (doesn't count): every total matches.")
}

test "a wrong result that overwrites an older run takes the pass" {
  var demo = start_fresh()
  demo.receive("S-01.run2", ward_1_right)
  demo.receive("S-01.run1", sheet_4_missed)
  expect demo.tile("S-01") == (:ordered, 1)
  expect demo.press("S-01").contains("Waiting for results/S-01.run3.csv.")
  expect demo.details("S-01").contains("Run 1: every total matches.")
  expect demo.details("S-01").contains("Run 1 (doesn't count): 4 totals are wrong.")
}

test "files that are found together are judged in order of number" {
  quit(start_fresh())
  folder().save("results/S-01.run1.csv", sheet_4_missed)
  folder().save("results/S-01.run2.csv", ward_1_right)
  var demo = start()
  expect demo.tile("S-01") == (:passed, 1)
  expect demo.press("S-01").contains("Run 2: every total matches.")
  expect demo.press("S-01").contains("Earlier: Run 1: 4 totals are wrong.")
}

test "a wrong run gives a finding even if an order sets it aside first" {
  var demo = start_fresh()
  folder().save("results/S-01.run2.csv", sheet_4_missed)
  _ = demo.press("S-01", "ry")
  settle(edit demo.site)
  expect demo.tile("S-01") == (:ordered, 1)
  expect demo.press("S-01").contains("Run 2 (doesn't count): 4 totals are wrong.")
  expect demo.press("S-01").contains("Waiting for results/S-01.run3.csv.")

  demo.receive("S-01.run3", ward_1_right)
  expect demo.tile("S-01") == (:passed, 1)
}

// This was saved by a wall that didn't yet judge the runs that don't count.
const earlier_history = """
  \{"scanners":\{"S-05":\{"standing":"passed","basis":\{
  "decks/ward-1.csv":"8e164c887c961571638253bf19dc71431ee5abdda067af43bde633856f454ede",
  "ballots/ward-1.csv":"a09a1b305d44294527f0f09bce2247a07870d77357b56222bbf35aa2a974b566"},
  "last_run":11,"last_digest":"75ae7c495e61dc867c1e6bb4c1d929901aa41e3f142f45a5dfdacd8e3162deb0",
  "history":[\{"time":"2027-01-07T12:15:06.735866Z","event":\{"judged":
  [11,"75ae7c495e61dc867c1e6bb4c1d929901aa41e3f142f45a5dfdacd8e3162deb0","exact"]}}]}}}
  """

test "an older wall.json opens, and the files that it lacks are judged" {
  copy_demo()
  folder().save("wall.json", earlier_history)
  folder().save("results/S-05.run11.csv", ward_1_right)
  expect start().tile("S-05") == (:passed, 0)

  folder().save("wall.json", earlier_history)
  folder().save("results/S-05.run2.csv", sheet_4_missed)
  var demo = start()
  expect demo.tile("S-05") == (:ordered, 1) and demo.details("S-05").count("Run 11") == 1
}

test "removing wall.json doesn't bring back a withdrawn pass" {
  var demo = start_fresh()
  demo.site.save_record("S-01")
  samples.change_ballot(folder(), "ward-1")
  quit(demo)
  withdrawn = record("S-01")
  folder().remove("wall.json")
  expect start() fails warehouse.Refusal.missing_history
  expect record("S-01") == withdrawn and withdrawn.contains("NOT PASSED (withdrawn)")
  expect not folder().exists("wall.json")

  for name in ["records", "results"] { io.rename("demo/{name}", "old-{name}") }
  expect start().site.wall.stations.map((_, station) => station.status())
    == List.filled(10, Status.untested)
}

test "a swap on one ballot of a mixed deck is named with that ballot" {
  (reported, causes): (Text, List<Text>) = each(
    (
      mixed_right.replace("Ada Okafor,4", "Ada Okafor,2").replace("Cora Lind,1", "Cora Lind,3"),
      ["Ada Okafor and Cora Lind are swapped in Mayor on ballot ward-1 alone."],
    ),
    (
      mixed_right.replace("Yes,5", "Yes,6").replace("No,4", "No,3"),
      [
        "Yes and No are swapped in Library levy on ballot ward-2 alone.",
        "Library levy was misread on one of sheets 3, 5, 9, 11, as Yes instead of No.",
      ],
    ),
  )

  var demo = start_fresh()
  demo.receive("S-10.run1", reported)
  expect demo.tile("S-10") == (:mismatch, 1) and demo.causes("S-10") == causes
}

// Yes and No then tie on ward-2.
fn start_with_sheet_11_blank() -> Demo {
  copy_demo()
  stack = folder().read_text("decks/early-voting.csv")
  folder().save(
    "decks/early-voting.csv",
    stack.replace("11,ward-2,Ada Okafor,,No", "11,ward-2,Ada Okafor,,"),
  )
  start()
}

fn levy_result(yes: Int, no: Int) -> Text {
  mixed_right
    .replace("Yes,5", "Yes,{yes}")
    .replace("No,4", "No,{no}")
    .replace("levy,(blank),2", "levy,(blank),3")
}

test "every swap that fits is named, including the one on all ballots" {
  var demo = start_with_sheet_11_blank()
  demo.receive("S-10.run1", levy_result(3, 5))
  expect demo.tile("S-10") == (:mismatch, 1)
  expect demo.causes("S-10") == [
    "Yes and No are swapped in Library levy on all ballots.",
    "Yes and No are swapped in Library levy on ballot ward-1 alone.",
  ]
}

test "a tie on one ballot is warned about beside one in the whole deck, and doesn't stop a pass" {
  var demo = start_with_sheet_11_blank()
  warnings: List<Text> = [
    "A swap wouldn't show in Mayor: Ada Okafor, Ben Ruiz each expect 4.",
    "A swap wouldn't show in Library levy on ballot ward-2 alone: Yes, No each expect 1.",
  ]

  details = demo.details("S-10")
  expect warnings.all(line => details.contains(line)) and details.count("A swap wouldn't") == 2

  demo.receive("S-10.run1", levy_result(5, 3))
  expect demo.tile("S-10") == (:passed, 0)
    and warnings.all(line => demo.press("S-10").contains(line))
}

// A copy of `result` in which these rows have other counts.
fn changed(result: Str, rows: [Str]) -> Text {
  result.lines()
    .map(
      line => Text(rows.first_where(row => row.cut_last(',').0 == line.cut_last(',').0) else line)
    )
    .join("\n")
}

// The causes that a fresh wall gives if S-05 reports S-01's totals with these changes.
fn causes_for(rows: [Str]) -> List<Text> {
  io.remove_tree("demo")
  var demo = start_fresh()
  demo.receive("S-05.run1", changed(ward_1_right, rows))
  expect demo.tile("S-05") == (:mismatch, 1)
  demo.causes("S-05")
}

test "a contest that was misread on one sheet is named, after any swap" {
  expect causes_for(["Mayor,Ben Ruiz,1", "Mayor,(blank),2"])
    == ["Mayor was misread on one of sheets 4, 5, as a blank instead of Ben Ruiz."]
  expect causes_for(["Council,Eli Novak,2"])
    == ["Council was misread on one of sheets 1, 3, 5, and lost a vote for Eli Novak."]
  expect causes_for(["Mayor,Ada Okafor,2", "Mayor,Ben Ruiz,3"]) == [
    "Ada Okafor and Ben Ruiz are swapped in Mayor.",
    "Mayor was misread on one of sheets 1, 2, 3, as Ben Ruiz instead of Ada Okafor.",
  ]
}

test "the demo's own mismatches have just the causes that they always had" {
  var demo = start_fresh()
  expect demo.causes("S-02") == ["Sheet 4 was missed."]
  expect demo.causes("S-07") == ["Cora Lind and Ada Okafor are swapped in Mayor."]
  expect demo.causes("S-08") == ["One of sheets 1, 2 was counted twice."]
  expect demo.causes("S-04") == [] and demo.press("S-04").contains("No simple explanation")
}

test "an oval that's never or always read is named" {
  expect causes_for([
    "Library levy,Yes,0",
    "Library levy,No,3",
    "Library levy,(blank),5",
    "Library levy,(overvote),0",
  ]) == ["In Library levy, Yes is never read."]

  expect causes_for([
    "Mayor,Ada Okafor,0",
    "Mayor,Ben Ruiz,0",
    "Mayor,Cora Lind,2",
    "Mayor,(blank),0",
    "Mayor,(overvote),6",
  ]) == ["In Mayor, Cora Lind is always read."]

  expect causes_for(["Mayor,Cora Lind,0", "Mayor,(blank),2"]) == [
    "Mayor was misread on sheet 6, as a blank instead of Cora Lind.",
    "In Mayor, Cora Lind is never read.",
  ]
}

test "in a mixed deck, an oval is named with the ballots on which it's never read" {
  var demo = start_fresh()
  demo.receive("S-10.run1", changed(mixed_right, ["Mayor,Ben Ruiz,2", "Mayor,(blank),4"]))
  expect demo.tile("S-10") == (:mismatch, 1)
  expect demo.causes("S-10") == ["In Mayor, Ben Ruiz is never read on ballot ward-2 alone."]

  demo.receive("S-10.run2", changed(mixed_right, [
    "Mayor,Ada Okafor,5",
    "Mayor,Ben Ruiz,0",
    "Mayor,(blank),6",
    "Mayor,(overvote),1",
  ]))
  expect demo.causes("S-10") == ["In Mayor, Ben Ruiz is never read on all ballots."]
}

test "every vote-for that the contest could have been counted with is named" {
  expect causes_for([
    "Council,Dev Shah,2",
    "Council,Eli Novak,0",
    "Council,Fay Chen,0",
    "Council,(overvote),5",
  ]) == ["Council was counted as vote-for 1."]

  expect causes_for(["Mayor,Ada Okafor,4", "Mayor,Ben Ruiz,3", "Mayor,(overvote),0"])
    == ["Mayor was counted as vote-for 2 or 3."]
}

test "another deck explains a mismatch, and the verdict outlasts that deck" {
  var demo = start_fresh()
  demo.receive("S-05.run1", ward_2_right)
  demo.site.save_record("S-05")
  saved = record("S-05")
  cause = "These are the totals of deck ward-2."
  expect demo.tile("S-05") == (:mismatch, 1) and demo.causes("S-05") == [cause]

  demo.change_ballot("ward-2")
  folder().remove("decks/ward-2.csv")
  settle(edit demo.site)
  if each(false, true) {
    quit(demo)
    demo = start()
  }

  expect demo.tile("S-05") == (:mismatch, 1) and demo.causes("S-05") == [cause]
  expect record("S-05") == saved and saved.contains(cause)
  expect demo.tile("S-01") == (:passed, 0)

  demo.receive("S-05.run2", ward_2_right)
  expect demo.tile("S-05") == (:mismatch, 2) and demo.causes("S-05") == []
}

test "a run that doesn't count gets the same explanations" {
  (reported, cause) = each(
    (Text(ward_2_right), "These are the totals of deck ward-2."),
    (
      changed(ward_1_right, ["Council,Eli Novak,2"]),
      "Council was misread on one of sheets 1, 3, 5",
    ),
  )

  var demo = start_fresh()
  demo.receive("S-05.run2", ward_1_right)
  demo.receive("S-05.run1", reported)
  expect demo.press("S-05").contains(each("Run 1 (doesn't count)", cause))
}

test "two feeding slips are named, earliest sheets first" {
  var demo = start_fresh()
  demo.receive("S-06.run2", changed(ward_2_right, [
    ",(sheets),6",
    "Mayor,Ben Ruiz,1",
    "Mayor,Cora Lind,2",
    "Library levy,Yes,1",
    "Library levy,No,3",
  ]))
  expect demo.tile("S-06") == (:mismatch, 1) and not demo.press("S-06").contains("slips fit")
  expect demo.causes("S-06")
    == ["Sheet 5 and one of sheets 1, 2 were missed.", "Sheets 3 and 4 were missed."]
}

test "two feeding slips are offered only if nothing else fits" {
  expect causes_for([
    "Mayor,Ada Okafor,4",
    "Mayor,(blank),0",
    "Council,Dev Shah,6",
    "Council,Eli Novak,4",
    "Council,(blank),0",
    "Library levy,Yes,5",
    "Library levy,(blank),0",
  ]) == ["Sheet 8 was missed and sheet 1 was counted twice."]

  expect causes_for(["Library levy,Yes,3", "Library levy,No,3"])
    == ["Library levy was misread on one of sheets 1, 2, 4, 6, as No instead of Yes."]
}

// Each way of marking Council is on two sheets, one for Ada and Yes and one for Ben and No.
test "after five pairs of slips, the screen and the record say how many more there are" {
  councils = [
    "Dev Shah", "Eli Novak", "Fay Chen", "", "Dev Shah;Eli Novak", "Dev Shah;Fay Chen",
    "Eli Novak;Fay Chen",
  ]
  (kinds, more) = each((5, none), (6, some("1 more way.")), (7, some("2 more ways.")))
  var stack = "sheet,ballot,Mayor,Council,Library levy\n"
  for at, council in councils[..kinds] {
    stack.add("a{at},ward-1,Ada Okafor,{council},Yes\nb{at},ward-1,Ben Ruiz,{council},No\n")
  }

  copy_demo()
  folder().save("decks/ward-1.csv", stack)
  var demo = start()
  rows = ["Dev Shah", "Eli Novak", "Fay Chen"].map(name => "Council,{name},{stack.count(name)}")
  demo.receive(
    "S-05.run1",
    """
      contest,choice,count
      ,(sheets),{2 * kinds}
      Mayor,Ada Okafor,{kinds + 1}
      Mayor,Ben Ruiz,{kinds - 1}
      Mayor,Cora Lind,0
      Mayor,(blank),0
      Mayor,(overvote),0
      {rows.join("\n")}
      Council,(blank),2
      Council,(overvote),0
      Library levy,Yes,{kinds + 1}
      Library levy,No,{kinds - 1}
      Library levy,(blank),0
      Library levy,(overvote),0
      """,
  )

  demo.site.save_record("S-05")
  quit(demo)
  demo = start()
  expect demo.causes("S-05")
    == [0, 1, 2, 3, 4].map(at => "Sheet b{at} was missed and sheet a{at} was counted twice.")
  for text in [demo.press("S-05"), record("S-05")] {
    expect if more is some(words) {
      text.contains("Two feeding slips fit in {words}")
    } else {
      not text.contains("slips fit")
    }
  }
}

// This was saved by a wall that knew nothing of misread marks.
const unexplained_history = """
  \{"scanners":\{"S-05":\{"standing":"mismatch","basis":\{
  "decks/ward-1.csv":"8e164c887c961571638253bf19dc71431ee5abdda067af43bde633856f454ede",
  "ballots/ward-1.csv":"a09a1b305d44294527f0f09bce2247a07870d77357b56222bbf35aa2a974b566"},
  "last_run":1,"last_digest":"17ba7ee593a792b2561f2f6fbb9a8ec38d04221b3d718a34059d8691f30c1c8f",
  "history":[\{"time":"2027-01-07T13:38:06.192963Z","event":\{"judged":
  [1,"17ba7ee593a792b2561f2f6fbb9a8ec38d04221b3d718a34059d8691f30c1c8f",\{"mismatch":\{
  "differences":[\{"total":\{"contest":["Council",\{"candidate":"Eli Novak"}]},
  "expected":3,"reported":2}],"explanations":[]}}]}}]}}}
  """

test "the verdicts in an older wall.json aren't explained again" {
  reported = ward_1_right.replace("Eli Novak,3", "Eli Novak,2")
  copy_demo()
  folder().save("wall.json", unexplained_history)
  folder().save("results/S-05.run1.csv", reported)
  var demo = start()
  expect demo.tile("S-05") == (:mismatch, 1) and demo.causes("S-05") == []

  demo.receive("S-05.run2", reported)
  expect demo.causes("S-05").size == 1 and demo.details("S-05").count("No simple explanation") == 1
}

fn reversed_rows(result: Str) -> Text {
  lines = result.lines()
  "{lines[0]}\n{lines[1..].reversed().join("\n")}"
}

// The lines of the note about the same mistake.
fn Demo.note(edit self, id: Str) -> List<Text> {
  @press(id)
    .lines()
    .filter(line => line.contains("the same totals") or line.contains("on this deck"))
    .map(line => samples.unboxed(line))
}

test "scanners with the same mistake name each other, for as long as their tiles show it" {
  var demo = start_fresh()
  demo.site.save_record("S-04")
  saved = record("S-04")
  demo.receive("S-05.run1", reversed_rows(unexplained))
  for keys in ["", "a"] {
    _ = demo.press("S-05", keys)
    for (id, other) in [("S-04", "S-05"), ("S-05", "S-04")] {
      expect demo.note(id) == [
        "Run 1 has the same totals as 1 other scanner: {other}",
        "2 on this deck have passed. Check the stack and the ballot.",
      ]
    }
  }

  expect demo.press("S-04").cut_text("Check the stack").1 is some(below)
    and below.contains("Yes - expected 4")
  expect demo.note("S-02") == [] and demo.tile("S-04") == (:mismatch, 1)
  expect record("S-04") == saved and not demo.details("S-04").contains("same totals")

  _ = demo.press("S-05", "r")
  expect demo.note("S-04") == [] and demo.note("S-05") == []
}

test "the note counts all the others, and names the first five on the roster" {
  var demo = start_fresh()
  ids = ["G", "F", "E", "D", "C", "B", "A"]
  folder()
    .save("scanners.csv", "scanner,deck\nS-01,ward-1\n{ids.map(id => "{id},ward-1\n").join("")}")
  for id in ids.reversed() { demo.receive("{id}.run1", unexplained) }
  expect demo.note("F") == [
    "Run 1 has the same totals as 6 other scanners: G, E, D, C, B, …",
    "1 on this deck has passed. Check the stack and the ballot.",
  ]
}

test "the note is about the run that counts, even under a finding for one that doesn't" {
  var demo = start_fresh()
  demo.receive("S-05.run2", unexplained)
  demo.receive("S-05.run1", sheet_4_missed)
  expect demo.press("S-05").contains("Run 1 (doesn't count)") and demo.note("S-02") == []
  expect demo.note("S-05")[0] == "Run 2 has the same totals as 1 other scanner: S-04"
}

test "w saves one record for the whole warehouse, and nothing else" {
  var demo = start_fresh()
  settle(edit demo.site)
  expect not folder().exists("records/warehouse.csv")

  history = folder().read("wall.json")
  expect demo.press("S-01", "w").contains("Saved records/warehouse.csv: 4 of 10 passed.")
  settle(edit demo.site)
  expect saved_manifest() == manifest_with([])
  expect not demo.press("S-01").contains("R│") and folder().read("wall.json") == history
  expect folder().list_names("records") == ["warehouse.csv"]
}

test "w replaces the warehouse record, from the details too" {
  var demo = start_fresh()
  _ = demo.press("S-01", "w")
  demo.receive("S-05.run1", ward_1_right)
  shown = demo.press("S-02", "\rw")
  expect shown.contains("Scanner: S-02") and shown.contains("warehouse.csv: 5 of 10 passed.")
  expect saved_manifest() == manifest_with(["S-05,ward-1,PASSED,1,0"])
}

test "the warehouse record has the run that counts, and the findings that are open" {
  var demo = start_fresh()
  _ = demo.press("S-02", "a")
  _ = demo.press("S-04", "r")
  demo.receive("S-05.run1", "hello\n")
  for run in [3, 2] {
    demo.receive("S-07.run{run}", folder().read_text("results/S-06.run1.csv"))
  }

  _ = demo.press("S-01", "w")
  expect saved_manifest() == manifest_with([
    "S-02,ward-1,MISMATCH,1,0",
    "S-04,ward-1,RUN AGAIN,,1",
    "S-05,ward-1,BAD FILE,1,1",
    "S-07,ward-2,PASSED,3,1",
  ])
}

const rows_after_change: [Str; 4] = [
  "S-06,ward-2,WITHDRAWN,,1",
  "S-07,ward-2,OUTDATED,,2",
  "S-08,ward-2,OUTDATED,,2",
  "S-09,early-voting,WITHDRAWN,,1",
]

test "the warehouse record has no run that a change has set aside" {
  var demo = start_fresh()
  demo.change_ballot("ward-2")
  expect demo.press("S-01", "w").contains("warehouse.csv: 2 of 10 passed.")
  expect saved_manifest() == manifest_with(rows_after_change)
}

test "the warehouse record follows the roster, and leaves a scanner named warehouse alone" {
  var demo = start_fresh()
  demo.write("scanners.csv", "scanner,deck\nS-06,ward-2\nS-02,ward-1\nwarehouse,ward-1\n")
  _ = demo.press("warehouse", "s")
  own = record("warehouse")
  expect demo.press("warehouse", "w").contains("warehouse.csv: 1 of 3 passed.")
  settle(edit demo.site)
  expect record("warehouse") == own
    and saved_manifest().lines() == [
      "scanner,deck,status,run,findings",
      "S-06,ward-2,PASSED,1,0",
      "S-02,ward-1,MISMATCH,1,1",
      "warehouse,ward-1,NOT RUN,,0",
    ]
}

test "if the warehouse record can't be written, the wall says so and carries on" {
  var demo = start_fresh()
  folder().make_folders("records/warehouse.csv")
  expect demo.press("S-01", "w").contains("The warehouse record was NOT saved")
  demo.receive("S-05.run1", ward_1_right)
  expect demo.tile("S-05") == (:passed, 0) and demo.site.save_failure is none

  folder().remove("records/warehouse.csv")
  _ = demo.press("S-01", "w")
  expect saved_manifest() == manifest_with(["S-05,ward-1,PASSED,1,0"])
}

test "the warehouse record loses a pass when the scanner does, without another w" {
  var demo = start_fresh()
  _ = demo.press("S-01", "w")
  if each(false, true) {
    quit(demo)
    demo = start()
  }

  demo.change_ballot("ward-2")
  expect saved_manifest() == manifest_with(rows_after_change)
}

test "losing wall.json can't turn the warehouse record's withdrawals back into passes" {
  var demo = start_fresh()
  demo.change_ballot("ward-2")
  _ = demo.press("S-01", "w")
  quit(demo)
  folder().remove("wall.json")
  expect start() fails warehouse.Refusal.missing_history
  expect saved_manifest() == manifest_with(rows_after_change)
}

test "an older wall.json can't undo an order that's in a record" {
  var demo = start_fresh()
  _ = demo.press("S-03", "s")
  earlier = folder().read("wall.json")
  _ = demo.press("S-03", "ry")
  quit(demo)
  later = folder().read("wall.json")
  folder().save("wall.json", earlier)
  before = samples.snapshot(folder())
  expect start() fails warehouse.Refusal.old_history(["S-03"])
  expect samples.snapshot(folder()) == before

  folder().save("wall.json", later)
  expect start().tile("S-03") == (:ordered, 0)

  folder().save("wall.json", earlier)
  io.rename("demo/records/S-03.txt", "S-03.txt")
  expect start().tile("S-03") == (:passed, 0)
}

test "a line that staff add to a record isn't an entry in its history" {
  var demo = start_fresh()
  _ = demo.press("S-03", "s")
  quit(demo)
  folder().save("records/S-03.txt", "{record("S-03")}Seen at the dock\n")
  samples.change_ballot(folder(), "ward-1")
  expect start().tile("S-03") == (:withdrawn, 1)
  expect not record("S-03").contains("dock")
  expect record("S-03")
    .contains(each("NOT PASSED", "Run 1: every total matches.", "The pass is withdrawn"))
}

test "a warehouse record that's a link is reported and left alone, and counts as a record" {
  var demo = start_fresh()
  _ = demo.press("S-01", "w")
  io.rename("demo/records/warehouse.csv", "share.csv")
  file_details.make_symlink("../../share.csv", "demo/records/warehouse.csv")
  demo.change_ballot("ward-1")
  expect demo.press("S-01").contains("Not saved: records/warehouse.csv")
  expect demo.press("S-01", "w").contains("The warehouse record was NOT saved")
  demo.site.finish()
  expect demo.site.save_failure is not none
  expect folder().stat("records/warehouse.csv")?.kind == some(:link)
  expect io.read_text("share.csv") == manifest_with([])

  _ = take demo
  folder().remove("wall.json")
  expect start() fails warehouse.Refusal.missing_history
  folder().rename("records/warehouse.csv", "records/S-01.txt")
  expect start() fails warehouse.Refusal.missing_history
}

test "a result under a slightly wrong name holds its scanner, until it's renamed or removed" {
  var demo = start_fresh()
  _ = demo.press("S-01", "w")
  misnamed = [
    ("S-01", "results/S-01.run02.csv", sheet_4_missed),
    ("S-03", "results/S-03.run2.CSV", sheet_4_missed),
    ("S-06", "results/s-06.run1 (1).csv", ward_2_right),
  ]

  for (_, path, text) in misnamed { folder().save(path, text) }
  settle(edit demo.site)
  for (id, path, _) in misnamed {
    shown = demo.press(id)
    expect demo.tile(id) == (:on_hold, 0)
      and shown.contains(path)
      and not shown.contains("Ignoring")
  }

  expect saved_manifest().lines()[1] == "S-01,ward-1,ON HOLD,,0"

  folder().rename("results/S-01.run02.csv", "results/S-01.run2.csv")
  for (_, path, _) in misnamed[1..] { folder().remove(path) }
  settle(edit demo.site)
  expect demo.causes("S-01") == ["Sheet 4 was missed."]
  expect saved_manifest() == manifest_with(["S-01,ward-1,MISMATCH,2,1"])
}

test "any other misnamed file is only pointed out" {
  var demo = start_fresh()
  _ = demo.press("S-01", "w")
  for name in ["README.txt", "S-01.run2.csv.tmp", "S-011.run02.csv", "S-11.run1.csv"] {
    folder().save("results/{name}", sheet_4_missed)
  }

  settle(edit demo.site)
  expect saved_manifest() == manifest_with([])
  expect demo.press("S-01").contains("Ignoring results/README.txt and 3 more: not SCANNER.runN.csv")
}

test "rows of empty cells spoil no file, and still count as lines" {
  var demo = start_fresh()
  demo.receive("S-05.run1", ",,\n{ward_1_right}   \n")
  demo.receive("S-10.run1", "{mixed_right},\n")
  _ = demo.press("S-01", "w")
  tiles = manifest_with(["S-05,ward-1,PASSED,1,0", "S-10,early-voting,PASSED,1,0"])
  expect saved_manifest() == tiles

  demo.write("scanners.csv", ",,,\n{folder().read_text("scanners.csv")}")
  expect saved_manifest() == tiles

  demo.receive("S-05.run2", ",\ncontest,choice,count\nMayor,Ada Okafor\n")
  expect demo.tile("S-05") == (:unreadable, 1) and demo.press("S-05").contains("line 3: ")
}

test "adding a row of empty cells to a ballot or a deck is still a change" {
  var demo = start_fresh()
  path = each("ballots/ward-1.csv", "decks/ward-1.csv")
  demo.write(path, ",\n{folder().read_text(path)} , \n")
  expect demo.tile("S-01") == (:withdrawn, 1)
}
