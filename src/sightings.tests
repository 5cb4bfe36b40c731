import system { FakeDisk }
import ./samples { settle, swapped_result }
import ./view { Rig }

with Fs, Disk, FileInfo, FileControl = FakeDisk.new()

test "a leaves a finding open that came while it was being pressed, and says so" {
  var rig = Rig.new()
  _ = rig.press("ns")
  rig.folder.save("results/N2.run2.csv", swapped_result())
  rig.running.finish()
  _ = rig.paint()
  expect rig.press("a").contains("Acknowledged 1 finding for N2. 1 new one stays open.")
  expect rig.folder.read_text("records/N2.txt").contains(
    each("Findings to acknowledge: 1", "Staff acknowledged 1 finding, and left the newer")
  )
  expect rig.press("a").contains("Acknowledged 1 finding for N2.")
}

test "a finding that comes behind the details can be acknowledged once its tile has shown it" {
  var rig = Rig.new()
  _ = rig.press("\r")
  _ = rig.write("results/N1.run2.csv", swapped_result())
  expect rig.press("a").contains("N1 has a new finding. Look at its tile")
  _ = rig.press("\r")
  expect rig.press("\ra").contains("Acknowledged 1 finding for N1.")
}

table Move | key: Str {
  next     | "n"
  details  | "\r"
  right    | "\x1b[C"
  down     | "\x1b[B"
  home     | "\x1b[H"
  end      | "\x1b[F"
}

type Position = Int where 0 <= it < 6
type Positions = List<Position> where it.size <= 4
type Moves = List<Move> where it.size <= 2
type Rows = Int where 9 <= it <= 24

// Wrong results for these tiles are judged, and the keys are typed before the wall is done.
data Spell { results: Positions, moves: Moves, acknowledges: Bool }

type Spells = List<Spell> where it.size <= 6

// The tiles that have a "!" on a screen with two in each row. The top row may have lost its names.
fn marked_tiles(shown: Str) -> List<Int> {
  lines = shown.lines()
  var marked = List<Int>()
  for at, line in lines {
    if line.count("│") != 4 { continue }
    first =
      first_tile_in(lines[at - 1]) else ((first_tile_in(lines[at + 2]) else panic("{shown}")) - 2)
    for column, cell in line.split_text("│ │").list() {
      if cell.has('!') { marked.push(first + column) }
    }
  }

  marked
}

fn first_tile_in(border: Str) -> Int? { (try border.cut('T').1).first_bytes(1).to_int() }

test "a acknowledges just the findings that the tile had shown before the key was pressed" (
  rows: Rows,
  spells: Spells,
) {
  var rig = Rig.new((40, rows)), found = [0; 6], seen = [0; 6], acknowledged = [0; 6]
  ids = List.filled_by(6, at => "T{at}")
  for id in ["N1", "N2"] { rig.folder.remove("results/{id}.run1.csv") }
  _ = rig.write("scanners.csv", "scanner,deck\n{ids.map(id => "{id},north\n").join("")}")
  for spell in spells {
    for at in spell.results {
      found[at] += 1
      rig.folder.save("results/T{at}.run{found[at]}.csv", swapped_result())
    }

    settle(edit rig.running)
    first = rig.paint()
    rig.session.advance(1s)
    for move in spell.moves { rig.session.send_keys(move.key) }
    if spell.acknowledges { rig.session.send_keys("a") }
    frames = [first] + rig.paints()
    selected = ids.find(rig.screen.selected) else panic("a tile is selected")
    if spell.acknowledges { acknowledged[selected] = seen[selected] }
    for at in frames.flat_map(frame => marked_tiles(frame)) { seen[at] = found[at] }
    expect ids.map(id => rig.running.wall.stations[id].scanner.open_findings())
      == List.filled_by(6, at => found[at] - acknowledged[at])
  }
}
