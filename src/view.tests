// A Session runs the view with no terminal.
import io
import system { FakeDisk }
import ./samples { flattened, make_warehouse, north_result, settle, swapped_result, unboxed }

with Fs, Disk, FileInfo, FileControl = FakeDisk.new()

const right = "\x1b[C"

pub data Rig {
  folder: io.Folder,
  running: RunningWall,
  screen: Screen = Screen {},
  session: ui.Session,
}

// N1 has passed, N2 has two candidates swapped, and S1 hasn't been run.
pub fn Rig.new(size: (Int, Int) = (80, 24)) -> Rig {
  folder = make_warehouse()
  folder.save("results/N1.run1.csv", north_result)
  folder.save("results/N2.run1.csv", swapped_result())
  var rig = Rig {
    folder,
    running: running_wall.open("warehouse"),
    session: ui.Session.new(size, theme),
  }

  _ = rig.press("")
  rig
}

// Returns the text on the screen after these keys are typed.
pub fn Rig.press(edit self, keys: Str) -> Text {
  @session.send_keys(keys)
  @paints().last() else panic("it has painted")
}

pub fn Rig.paint(edit self) -> Text {
  @session
    .render((edit provider) => with ui.View = edit provider { show(edit @screen, edit @running) })
    .text()
}

// The next frame, and those of the moment that it takes staff to see it.
pub fn Rig.paints(edit self) -> List<Text> {
  List.filled_by(3, _ => {
    shown = @paint()
    @session.advance(1ms)
    shown
  })
}

pub fn Rig.write(edit self, path: Str, text: Str) -> Text {
  @folder.save(path, text)
  settle(edit @running)
  @press("")
}

// The tiles

test "the wall has a tile for each scanner, and counts them" {
  var rig = Rig.new()
  shown = rig.press("")
  expect shown.contains("1 of 3 passed") and shown.contains("1 mismatch  1 not run")
  expect unboxed(shown.lines()[3]) == "PASSED ! MISMATCH NOT RUN"
  expect rig.write("results/N2.run2.csv", north_result).contains("2 of 3 passed")
}

test "the selection stays with its scanner when the roster changes" {
  var rig = Rig.new()
  expect rig.press(right).contains("▶N2")
  expect rig.write("scanners.csv", "scanner,deck\nN2,north\nN1,north").contains("▶N2")
  expect rig.write("scanners.csv", "scanner,deck").contains("There are no scanners")
}

test "a screen of any size can be drawn" (columns: u8, rows: u8) {
  _ = Rig.new((Int(columns), Int(rows)))
}

// The panel under the tiles

test "the screen says why a scanner has no pass" {
  var rig = Rig.new()
  expect rig.write("results/N1.run2.csv", north_result.replace("Ed,0", "Ed,7"))
    .contains("No simple explanation")
  expect rig.write("results/N1.run3.csv", "").contains("Run 3: the result file can't be used")
  expect rig.write("ballots/north.csv", "").contains("ballots/north.csv: its first line must be")
  expect rig.write("ballots/north.csv", samples.north_ballot)
    .contains("Runs before run 4 don't count: ballots/north.csv changed.")
}

test "a finding stays in sight after a later pass" {
  var rig = Rig.new()
  _ = rig.write("results/N2.run2.csv", north_result)
  expect rig.press("n").contains("Earlier: Run 1: 2 totals are wrong.")
}

test "a finding stays in sight while its scanner is on hold" {
  var rig = Rig.new()
  rig.folder.remove("ballots/north.csv")
  _ = rig.write("unrelated", "")
  shown = rig.press("n")
  expect shown.contains("ON HOLD · 1 finding") and shown.contains("Earlier: Run 1: 2 totals")
}

test "a run that doesn't count leads the summary only while it's an open finding" {
  var rig = Rig.new()
  _ = rig.write("results/N2.run3.csv", swapped_result())
  _ = rig.press("na")
  expect rig.write("results/N2.run1.csv", north_result).contains("Run 3: 2 totals are wrong.")
  expect rig.write("results/N2.run2.csv", "")
    .contains("Run 2 (doesn't count): the result file can't be used")
  expect rig.press("a").contains("Run 3: 2 totals are wrong.")
}

test "a result that can't be opened puts the pass on hold, whether it's newer or older" {
  var rig = Rig.new()
  if each(false, true) { _ = rig.write("results/N1.run3.csv", north_result) }
  rig.folder.make_folders("results/N1.run2.csv")
  shown = rig.write("unrelated", "")
  expect shown.contains("N1 · deck north · ON HOLD") and shown.contains("N1.run2.csv")

  rig.folder.remove("results/N1.run2.csv")
  expect rig.write("unrelated", "").contains("N1 · deck north · PASSED")
}

test "a pass warns of a swap that its deck couldn't show" {
  var rig = Rig.new()
  _ = rig.write("decks/south.csv", "sheet,ballot,Mayor\n1,south,Ada\n2,south,Ben")
  _ = rig.write(
    "results/S1.run1.csv",
    samples.south_result.replace("),1", "),2").replace("Ben,0", "Ben,1"),
  )
  expect rig.press("{right}{right}")
    .contains("A swap wouldn't show in Mayor: Ben, Ada each expect 1.")
}

test "on a small screen, a long finding leaves room for the tiles" {
  var rig = Rig.new((60, 16))
  shown = rig.write("results/N1.run2.csv", "contest,choice,count")
  expect shown.contains("NOT RUN") and shown.contains("10 totals are wrong")
  expect shown.contains("more. Enter shows all.")
}

test "in a full panel, the list of wrong totals gives way to a note or a cause that wraps" {
  var rig = Rig.new((60, 30))
  ids = ["A", "B", "C", "D", "E", "F"].map(letter => "Hall_{letter}")
  _ = rig.write("scanners.csv", "scanner,deck\n{ids.map(id => "{id},north\n").join("")}")
  fed = north_result
    .replace("Ada,2", "Ada,1")
    .replace("Ben,1", "Ben,2")
    .replace("Cy,2", "Cy,1")
    .replace("Di,1", "Di,0")
    .replace("Council,(overvote),1", "Council,(overvote),2")
  for id in ids { _ = rig.write("results/{id}.run1.csv", fed) }
  shown = unboxed(rig.press(""))
  expect shown.contains("5 other scanners: Hall_B, Hall_C, Hall_D, Hall_E, Hall_F 0 on this deck")
  expect shown.contains("Check the stack and the ballot.")
  expect shown.contains("Sheet 1 was missed and sheet 3 was counted twice.")
  expect shown.contains("more. Enter shows all.")
}

test "a cause that names hundreds of sheets leaves room in the panel, and is whole in the details" {
  var rig = Rig.new((80, 120))
  var stack = "sheet,ballot,Mayor\n"
  for number in 1..=300 { stack.add("{number},south,Ada\n") }
  _ = rig.write("decks/south.csv", stack)
  reported = samples.south_result
    .replace("(sheets),1", "(sheets),300")
    .replace("Ada,1", "Ada,299")
    .replace("(blank),0", "(blank),1")
  ids = ["A", "B", "C", "D", "E", "F"].map(letter => "Hall_{letter}")
  _ = rig.write("scanners.csv", "scanner,deck\n{ids.map(id => "{id},south\n").join("")}")
  for id in ids { _ = rig.write("results/{id}.run1.csv", reported) }
  expect unboxed(rig.press("")).contains(
    each(
      "Hall_E, Hall_F 0 on this deck",
      "Mayor was misread on one of sheets 1, 2,",
      "left blank - expected 0, got 1",
    )
  )
  expect unboxed(rig.press("\r")).contains("299, 300, as a blank instead of Ada.")
}

// The details

test "Enter shows every total beside the expected one, and Escape goes back" {
  var rig = Rig.new((80, 50))
  shown = flattened(rig.press("n\r"))
  expect shown.contains("Result: NOT PASSED (mismatch)")
  expect shown.contains("Mayor: Ada 2 1 WRONG") and shown.contains("Council: Cy 2 2 │")
  expect shown.contains("Run 1: 2 totals are wrong.")
  expect rig.press("\x1b").contains("▶N2")
}

test "the details scroll" {
  var rig = Rig.new()
  expect not rig.press("\r").contains("History") and rig.press("\x1b[F").contains("History")
}

test "the totals that are shown as reported are those of the run that counts" {
  var rig = Rig.new((80, 50))
  _ = rig.write("results/N2.run3.csv", swapped_result())
  _ = rig.write("results/N2.run2.csv", north_result)
  expect flattened(rig.press("n\r")).contains("Mayor: Ada 2 1 WRONG")
}

test "the details show no count that the scanner didn't report" {
  var rig = Rig.new((80, 50))
  _ = rig.press("\r")
  renamed = rig.write("results/N1.run2.csv", north_result.replace("Ed,0", "Eddy,0"))
  expect flattened(renamed).contains(each("Ed 0 - WRONG", "Eddy - 0 WRONG"))

  garbled = rig.write("results/N1.run3.csv", "garbled")
  expect flattened(garbled).contains("Mayor: Ada 2 - │")
}

test "a run that has stopped counting isn't shown as the reported totals" {
  var rig = Rig.new((80, 50))
  expect flattened(rig.press("\r")).contains("Mayor: Ada 2 2 │")
  withdrawn = rig.write("ballots/north.csv", samples.revised(samples.north_ballot))
  expect flattened(withdrawn).contains("Mayor: Ada 2 - │")
}

test "a result file can't add a line of its own to the screen" {
  var rig = Rig.new((80, 60))
  _ = rig.write("results/N1.run2.csv", "{north_result}\nMayor,\"x\nResult:  PASSED\ny\",1")
  shown = rig.press(each("", "\r"))
  expect shown.contains("Mayor: x") and not shown.contains("│ Result:  PASSED")
}

// The warnings

test "a misnamed result is pointed out" {
  var rig = Rig.new()
  expect rig.write("results/S1.csv", "").contains("Ignoring results/S1.csv: not")
}

test "no pass is shown while the results can't be listed" {
  var rig = Rig.new()
  rig.folder.rename("results", "elsewhere")
  rig.running.refresh()
  expect rig.press("").contains("0 of 3 passed") and rig.press("").contains("All on hold")

  rig.folder.rename("elsewhere", "results")
  expect rig.write("unrelated", "").contains("1 of 3 passed")
}

// The keys

test "at 80 columns every key is on the one help line, on the tiles and in the details" {
  var rig = Rig.new((80, 24))
  others = "a acknowledge  r rerun  s record  w warehouse  n finding  q quit"
  expect rig.press("").lines()[23] == "enter details  {others}"
  expect rig.press("\r").lines()[23] == "escape back  {others}"
}

test "n goes to the next finding, which is shown with its cause" {
  var rig = Rig.new()
  expect rig.press("").contains("Run 1: every total matches.")

  shown = rig.press("n")
  expect shown.contains("N2 · deck north · MISMATCH · 1 finding to acknowledge")
  expect shown.contains("Possible cause: Ada and Ben are swapped in Mayor.")
  expect shown.contains("Mayor: Ada - expected 2, got 1")
  expect rig.press(right).contains("Waiting for results/S1.run1.csv.")
  expect rig.press("n").contains("▶N2")
}

test "a acknowledges a finding, which doesn't make a pass" {
  var rig = Rig.new()
  shown = rig.press("na")
  expect shown.contains("Acknowledged 1 finding for N2.") and shown.contains("1 of 3 passed")
  expect shown.contains("MISMATCH") and not shown.contains("│!")
  expect rig.press("a").contains("N2 has nothing to acknowledge.")

  rig.session.advance(notice_time)
  expect not rig.press("").contains("nothing to acknowledge")
}

test "r orders a fresh run, and only a new file answers it" {
  var rig = Rig.new()
  expect rig.press("nr").contains("Waiting for results/N2.run2.csv.")
  expect rig.press("r").contains("N2 is already waiting for a run.")
  expect rig.write("results/N2.run1.csv", north_result).contains("RUN AGAIN")
  expect rig.write("results/N2.run2.csv", north_result).contains("2 of 3 passed")
}

test "r says that it ordered nothing if the results can't be listed" {
  var rig = Rig.new()
  rig.folder.rename("results", "elsewhere")
  expect rig.press("nr").contains("The run was NOT ordered")
  expect rig.running.wall.stations["N2"].scanner.standing == :mismatch
}

test "a pass is given up only after y" {
  var rig = Rig.new()
  expect rig.press("r").contains("Order a fresh run of N1?")
  expect rig.press(each("n", "\x1b")).contains("1 of 3 passed")
  expect rig.press("y").contains("1 of 3 passed")
  expect rig.press("ry").contains("0 of 3 passed")
}

test "y orders a run of the scanner that was asked about, even if the roster has changed" {
  var rig = Rig.new()
  _ = rig.press("r")
  _ = rig.write("scanners.csv", "scanner,deck\nN2,north")
  expect rig.press("y").contains("Ordered a fresh run of N1.")
  expect rig.running.wall.stations["N2"].status() == :mismatch
}

test "s saves a record and marks the tile, or says that it couldn't" {
  var rig = Rig.new()
  shown = rig.press("s")
  expect shown.contains("Saved records/N1.txt.") and shown.contains("R│")
  expect rig.folder.read_text("records/N1.txt").contains("Result:  PASSED")

  Fs.free_bytes = 0
  expect rig.press("ns").contains("The record was NOT saved")
}

test "w saves a row for each tile, including those that don't fit on the screen" {
  var rig = Rig.new()
  ids = List.filled_by(each(0, 400), at => "T{400 - at}")
  _ = rig.write("scanners.csv", "scanner,deck\n{ids.map(id => "{id},south\n").join("")}")
  expect rig.press("w").contains("Saved records/warehouse.csv: 0 of {ids.size} passed.")
  expect rig.folder.read_text("records/warehouse.csv").lines()[1..].map(line => Text(line))
    == ids.map(id => "{id},south,NOT RUN,,0")
}

test "no keys or clicks pass a scanner whose totals are wrong" (choices: List<u8>) {
  var rig = Rig.new()
  for choice in choices.first_items(40) {
    events = rig.session.active_events()
    rig.session.send_event(events[choice % events.size])
    _ = rig.press("")
    expect rig.running.wall.stations["N2"].status() is :mismatch | :ordered
    expect rig.running.wall.roster.has(rig.screen.selected)
  }
}
