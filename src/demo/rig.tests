// The tests in this folder show what staff would see with a copy of demo/. These are their helpers.
import io
import extra/term_ui as ui
import ../running_wall { RunningWall }
import ../samples
import ../station { Status }
import ../view { Screen }

const demo_files = embed "../../demo/"

// What a scanner that works reports for each deck.
pub const ward_1_right: Str = embed "../../demo/results/S-01.run1.csv"
pub const ward_2_right: Str = embed "../../demo/results/S-06.run1.csv"
pub const mixed_right: Str = embed "../../demo/results/S-09.run1.csv"

// Two wrong results for the ward-1 deck.
pub const sheet_4_missed: Str = embed "../../demo/results/S-02.run1.csv"
pub const unexplained: Str = embed "../../demo/results/S-04.run1.csv"

pub fn copy_demo() {
  for name in ["ballots", "decks", "results"] { io.make_folders("demo/{name}") }
  for (path, bytes) in demo_files { folder().save(path, bytes) }
}

pub fn folder() -> io.Folder { io.Folder.open_to_edit("demo") }

pub fn record(id: Str) -> Text { folder().read_text("records/{id}.txt") }

pub fn saved_warehouse_record() -> Text { folder().read_text("records/warehouse.csv") }

const first_warehouse_record = """
  scanner,deck,status,run,findings
  S-01,ward-1,PASSED,1,0
  S-02,ward-1,MISMATCH,1,1
  S-03,ward-1,PASSED,1,0
  S-04,ward-1,MISMATCH,1,1
  S-05,ward-1,NOT RUN,,0
  S-06,ward-2,PASSED,1,0
  S-07,ward-2,MISMATCH,1,1
  S-08,ward-2,MISMATCH,1,1
  S-09,early-voting,PASSED,1,0
  S-10,early-voting,NOT RUN,,0
  """

// The warehouse record of a fresh copy, with these rows in place of their scanners' first ones.
pub fn warehouse_record_with(rows: [Str]) -> Text {
  var text = ""
  for first in first_warehouse_record.lines() {
    text.add("{rows.first_where(row => row.cut(',').0 == first.cut(',').0) else first}\n")
  }

  text
}

// The wall, running on the copy.
pub data Demo { running: RunningWall }

pub fn start() -> Demo { Demo { running: running_wall.open("demo") } }

pub fn start_fresh() -> Demo {
  copy_demo()
  start()
}

pub fn quit(take demo: Demo) { demo.running.finish() }

pub fn Demo.write(edit self, path: Str, text: Str) {
  folder().save(path, text)
  samples.settle(edit @running)
}

pub fn Demo.receive(edit self, name: Str, text: Str) { @write("results/{name}.csv", text) }

pub fn Demo.change_ballot(edit self, name: Str) {
  samples.change_ballot(folder(), name)
  samples.settle(edit @running)
}

// The tile's status, and the number of open findings.
pub fn Demo.tile(self, id: Str) -> (Status, Size) {
  station = @running.wall.stations[id]
  (station.status(), station.scanner.open_findings())
}

// A screen that keeps its state from one key to the next.
pub type Display { screen: Screen, session: ui.Session }

pub fn Display.new(selected: Str) -> Display {
  Display { screen: Screen { selected }, session: ui.Session.new((120, 80), view.theme) }
}

// Returns the text on the screen after these keys are typed.
pub fn Demo.press_on(edit self, edit display: Display, keys: Str) -> Text {
  var shown = ""

  // Staff see the screen for a moment first.
  for typed in ["", "", "", keys] {
    display.session.advance(1ms)
    display.session.send_keys(typed)
    shown = display.session
      .render((edit provider) => with ui.View = edit provider {
        view.show(edit display.screen, edit @running)
      })
      .text()
  }

  shown
}

// The same on a new screen, with this scanner selected.
pub fn Demo.press(edit self, id: Str, keys: Str = "") -> Text {
  var display = Display.new(id)
  @press_on(edit display, keys)
}

pub fn Demo.details(edit self, id: Str) -> Text { @press(id, "\r") }

// The possible causes in the panel under the tiles.
pub fn Demo.causes(edit self, id: Str) -> List<Text> {
  @press(id).lines().filter_map(line => samples.unboxed(try line.cut_text("Possible cause: ").1))
}
