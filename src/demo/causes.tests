// The causes that a mismatch is given, and the warnings about swaps that wouldn't show.
import io
import system { FakeDisk }
import ../samples { settle }
import ./rig {
  Demo, copy_demo, folder, mixed_right, quit, record, start, start_fresh, ward_1_right,
  ward_2_right,
}

with Fs, Disk, FileInfo, FileControl = FakeDisk.new()

// A copy of `result` in which these rows have other counts.
fn changed(result: Str, rows: [Str]) -> Text {
  result.lines()
    .map(
      line => Text(rows.first_where(row => row.cut_last(',').0 == line.cut_last(',').0) else line)
    )
    .join("\n")
}

// The causes that a fresh wall gives if S-05 reports S-01's totals with these changes.
fn causes_for(rows: [Str]) -> List<Text> {
  io.remove_tree("demo")
  var demo = start_fresh()
  demo.receive("S-05.run1", changed(ward_1_right, rows))
  expect demo.tile("S-05") == (:mismatch, 1)
  demo.causes("S-05")
}

// Yes and No then tie on ward-2.
fn start_with_sheet_11_blank() -> Demo {
  copy_demo()
  stack = folder().read_text("decks/early-voting.csv")
  folder().save(
    "decks/early-voting.csv",
    stack.replace("11,ward-2,Ada Okafor,,No", "11,ward-2,Ada Okafor,,"),
  )
  start()
}

fn levy_result(yes: Int, no: Int) -> Text {
  mixed_right
    .replace("Yes,5", "Yes,{yes}")
    .replace("No,4", "No,{no}")
    .replace("levy,(blank),2", "levy,(blank),3")
}

test "each of the demo's own mismatches has just its cause, or none" {
  var demo = start_fresh()
  expect demo.causes("S-02") == ["Sheet 4 was missed."]
  expect demo.causes("S-07") == ["Cora Lind and Ada Okafor are swapped in Mayor."]
  expect demo.causes("S-08") == ["One of sheets 1, 2 was counted twice."]
  expect demo.causes("S-04") == [] and demo.press("S-04").contains("No simple explanation")
}

test "a swap on one ballot of a mixed deck is named with that ballot" {
  (reported, causes): (Text, List<Text>) = each(
    (
      mixed_right.replace("Ada Okafor,4", "Ada Okafor,2").replace("Cora Lind,1", "Cora Lind,3"),
      ["Ada Okafor and Cora Lind are swapped in Mayor on ballot ward-1 alone."],
    ),
    (
      mixed_right.replace("Yes,5", "Yes,6").replace("No,4", "No,3"),
      [
        "Yes and No are swapped in Library levy on ballot ward-2 alone.",
        "Library levy was misread on one of sheets 3, 5, 9, 11, as Yes instead of No.",
      ],
    ),
  )

  var demo = start_fresh()
  demo.receive("S-10.run1", reported)
  expect demo.tile("S-10") == (:mismatch, 1) and demo.causes("S-10") == causes
}

test "every swap that fits is named, including the one on all ballots" {
  var demo = start_with_sheet_11_blank()
  demo.receive("S-10.run1", levy_result(3, 5))
  expect demo.tile("S-10") == (:mismatch, 1)
  expect demo.causes("S-10") == [
    "Yes and No are swapped in Library levy on all ballots.",
    "Yes and No are swapped in Library levy on ballot ward-1 alone.",
  ]
}

test "a tie on one ballot is warned about beside one in the whole deck, and doesn't stop a pass" {
  var demo = start_with_sheet_11_blank()
  warnings: List<Text> = [
    "A swap wouldn't show in Mayor: Ada Okafor, Ben Ruiz each expect 4.",
    "A swap wouldn't show in Library levy on ballot ward-2 alone: Yes, No each expect 1.",
  ]

  details = demo.details("S-10")
  expect warnings.all(line => details.contains(line)) and details.count("A swap wouldn't") == 2

  demo.receive("S-10.run1", levy_result(5, 3))
  expect demo.tile("S-10") == (:passed, 0)
    and warnings.all(line => demo.press("S-10").contains(line))
}

test "a contest that was misread on one sheet is named, after any swap" {
  expect causes_for(["Mayor,Ben Ruiz,1", "Mayor,(blank),2"])
    == ["Mayor was misread on one of sheets 4, 5, as a blank instead of Ben Ruiz."]
  expect causes_for(["Council,Eli Novak,2"])
    == ["Council was misread on one of sheets 1, 3, 5, and lost a vote for Eli Novak."]
  expect causes_for(["Mayor,Ada Okafor,2", "Mayor,Ben Ruiz,3"]) == [
    "Ada Okafor and Ben Ruiz are swapped in Mayor.",
    "Mayor was misread on one of sheets 1, 2, 3, as Ben Ruiz instead of Ada Okafor.",
  ]
}

test "an oval that's never or always read is named" {
  expect causes_for([
    "Library levy,Yes,0",
    "Library levy,No,3",
    "Library levy,(blank),5",
    "Library levy,(overvote),0",
  ]) == ["In Library levy, Yes is never read."]

  expect causes_for([
    "Mayor,Ada Okafor,0",
    "Mayor,Ben Ruiz,0",
    "Mayor,Cora Lind,2",
    "Mayor,(blank),0",
    "Mayor,(overvote),6",
  ]) == ["In Mayor, Cora Lind is always read."]

  expect causes_for(["Mayor,Cora Lind,0", "Mayor,(blank),2"]) == [
    "Mayor was misread on sheet 6, as a blank instead of Cora Lind.",
    "In Mayor, Cora Lind is never read.",
  ]
}

test "in a mixed deck, an oval is named with the ballots on which it's never read" {
  var demo = start_fresh()
  demo.receive("S-10.run1", changed(mixed_right, ["Mayor,Ben Ruiz,2", "Mayor,(blank),4"]))
  expect demo.tile("S-10") == (:mismatch, 1)
  expect demo.causes("S-10") == ["In Mayor, Ben Ruiz is never read on ballot ward-2 alone."]

  demo.receive("S-10.run2", changed(mixed_right, [
    "Mayor,Ada Okafor,5",
    "Mayor,Ben Ruiz,0",
    "Mayor,(blank),6",
    "Mayor,(overvote),1",
  ]))
  expect demo.causes("S-10") == ["In Mayor, Ben Ruiz is never read on all ballots."]
}

test "every vote-for that the contest could have been counted with is named" {
  expect causes_for([
    "Council,Dev Shah,2",
    "Council,Eli Novak,0",
    "Council,Fay Chen,0",
    "Council,(overvote),5",
  ]) == ["Council was counted as vote-for 1."]

  expect causes_for(["Mayor,Ada Okafor,4", "Mayor,Ben Ruiz,3", "Mayor,(overvote),0"])
    == ["Mayor was counted as vote-for 2 or 3."]
}

test "another deck explains a mismatch, and the verdict outlasts that deck" {
  var demo = start_fresh()
  demo.receive("S-05.run1", ward_2_right)
  demo.running.save_record("S-05")
  saved = record("S-05")
  cause = "These are the totals of deck ward-2."
  expect demo.tile("S-05") == (:mismatch, 1) and demo.causes("S-05") == [cause]

  demo.change_ballot("ward-2")
  folder().remove("decks/ward-2.csv")
  settle(edit demo.running)
  if each(false, true) {
    quit(demo)
    demo = start()
  }

  expect demo.tile("S-05") == (:mismatch, 1) and demo.causes("S-05") == [cause]
  expect record("S-05") == saved and saved.contains(cause)
  expect demo.tile("S-01") == (:passed, 0)

  demo.receive("S-05.run2", ward_2_right)
  expect demo.tile("S-05") == (:mismatch, 2) and demo.causes("S-05") == []
}

test "two feeding slips are named, earliest sheets first" {
  var demo = start_fresh()
  demo.receive("S-06.run2", changed(ward_2_right, [
    ",(sheets),6",
    "Mayor,Ben Ruiz,1",
    "Mayor,Cora Lind,2",
    "Library levy,Yes,1",
    "Library levy,No,3",
  ]))
  expect demo.tile("S-06") == (:mismatch, 1) and not demo.press("S-06").contains("slips fit")
  expect demo.causes("S-06")
    == ["Sheet 5 and one of sheets 1, 2 were missed.", "Sheets 3 and 4 were missed."]
}

test "two feeding slips are offered only if nothing else fits" {
  expect causes_for([
    "Mayor,Ada Okafor,4",
    "Mayor,(blank),0",
    "Council,Dev Shah,6",
    "Council,Eli Novak,4",
    "Council,(blank),0",
    "Library levy,Yes,5",
    "Library levy,(blank),0",
  ]) == ["Sheet 8 was missed and sheet 1 was counted twice."]

  expect causes_for(["Library levy,Yes,3", "Library levy,No,3"])
    == ["Library levy was misread on one of sheets 1, 2, 4, 6, as No instead of Yes."]
}

// Each way of marking Council is on two sheets, one for Ada and Yes and one for Ben and No.
test "after five pairs of slips, the screen and the record say how many more there are" {
  councils = [
    "Dev Shah", "Eli Novak", "Fay Chen", "", "Dev Shah;Eli Novak", "Dev Shah;Fay Chen",
    "Eli Novak;Fay Chen",
  ]
  (kinds, more) = each((5, none), (6, some("1 more way.")), (7, some("2 more ways.")))
  var stack = "sheet,ballot,Mayor,Council,Library levy\n"
  for at, council in councils[..kinds] {
    stack.add("a{at},ward-1,Ada Okafor,{council},Yes\nb{at},ward-1,Ben Ruiz,{council},No\n")
  }

  copy_demo()
  folder().save("decks/ward-1.csv", stack)
  var demo = start()
  rows = ["Dev Shah", "Eli Novak", "Fay Chen"].map(name => "Council,{name},{stack.count(name)}")
  demo.receive(
    "S-05.run1",
    """
      contest,choice,count
      ,(sheets),{2 * kinds}
      Mayor,Ada Okafor,{kinds + 1}
      Mayor,Ben Ruiz,{kinds - 1}
      Mayor,Cora Lind,0
      Mayor,(blank),0
      Mayor,(overvote),0
      {rows.join("\n")}
      Council,(blank),2
      Council,(overvote),0
      Library levy,Yes,{kinds + 1}
      Library levy,No,{kinds - 1}
      Library levy,(blank),0
      Library levy,(overvote),0
      """,
  )

  demo.running.save_record("S-05")
  quit(demo)
  demo = start()
  expect demo.causes("S-05")
    == [0, 1, 2, 3, 4].map(at => "Sheet b{at} was missed and sheet a{at} was counted twice.")
  for text in [demo.press("S-05"), record("S-05")] {
    expect if more is some(words) {
      text.contains("Two feeding slips fit in {words}")
    } else {
      not text.contains("slips fit")
    }
  }
}

test "a run that doesn't count gets the same explanations" {
  (reported, cause) = each(
    (Text(ward_2_right), "These are the totals of deck ward-2."),
    (
      changed(ward_1_right, ["Council,Eli Novak,2"]),
      "Council was misread on one of sheets 1, 3, 5",
    ),
  )

  var demo = start_fresh()
  demo.receive("S-05.run2", ward_1_right)
  demo.receive("S-05.run1", reported)
  expect demo.press("S-05").contains(each("Run 1 (doesn't count)", cause))
}
