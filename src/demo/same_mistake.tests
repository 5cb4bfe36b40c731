// The note about scanners on one deck that have the same wrong totals.
import system { FakeDisk }
import ../samples
import ./rig { Demo, folder, record, sheet_4_missed, start_fresh, unexplained }

with Fs, Disk, FileInfo, FileControl = FakeDisk.new()

fn reversed_rows(result: Str) -> Text {
  lines = result.lines()
  "{lines[0]}\n{lines[1..].reversed().join("\n")}"
}

// The lines of the note about the same mistake.
fn Demo.note(edit self, id: Str) -> List<Text> {
  @press(id)
    .lines()
    .filter(line => line.contains("the same totals") or line.contains("on this deck"))
    .map(line => samples.unboxed(line))
}

test "scanners with the same mistake name each other, for as long as their tiles show it" {
  var demo = start_fresh()
  demo.running.save_record("S-04")
  saved = record("S-04")
  demo.receive("S-05.run1", reversed_rows(unexplained))
  for keys in ["", "a"] {
    _ = demo.press("S-05", keys)
    for (id, other) in [("S-04", "S-05"), ("S-05", "S-04")] {
      expect demo.note(id) == [
        "Run 1 has the same totals as 1 other scanner: {other}",
        "2 on this deck have passed. Check the stack and the ballot.",
      ]
    }
  }

  expect demo.press("S-04").cut_text("Check the stack").1 is some(below)
    and below.contains("Yes - expected 4")
  expect demo.note("S-02") == [] and demo.tile("S-04") == (:mismatch, 1)
  expect record("S-04") == saved and not demo.details("S-04").contains("same totals")

  _ = demo.press("S-05", "r")
  expect demo.note("S-04") == [] and demo.note("S-05") == []
}

test "the note counts all the others, and names the first five on the roster" {
  var demo = start_fresh()
  ids = ["G", "F", "E", "D", "C", "B", "A"]
  folder()
    .save("scanners.csv", "scanner,deck\nS-01,ward-1\n{ids.map(id => "{id},ward-1\n").join("")}")
  for id in ids.reversed() { demo.receive("{id}.run1", unexplained) }
  expect demo.note("F") == [
    "Run 1 has the same totals as 6 other scanners: G, E, D, C, B, …",
    "1 on this deck has passed. Check the stack and the ballot.",
  ]
}

test "the note is about the run that counts, even under a finding for one that doesn't" {
  var demo = start_fresh()
  demo.receive("S-05.run2", unexplained)
  demo.receive("S-05.run1", sheet_4_missed)
  expect demo.press("S-05").contains("Run 1 (doesn't count)") and demo.note("S-02") == []
  expect demo.note("S-05")[0] == "Run 2 has the same totals as 1 other scanner: S-04"
}
