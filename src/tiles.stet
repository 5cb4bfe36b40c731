// The grid of tiles, with one for each scanner on the roster.
import extra/term_ui as ui
import extra/tui { Color, Style }
import ./definitions { Roster }
import ./running_wall { RunningWall }
import ./station { Station, Status }

const tile_width = 15
const tile_height = 3
const grid_name = "scanners"

pub const muted = Style { dim: true }

pub table color(status: Status) -> Color {
  :passed                 => :green
  :mismatch or :bad_file  => :red
  :withdrawn or :outdated => :magenta
  :on_hold                => :yellow
  :ordered                => :cyan
  :reading or :untested   => :usual
}

fn badge(status: Status) -> Style {
  if color(status) is :usual { muted } else { Style { color: :black, background: color(status) } }
}

pub type Grid { ids: List<Text>, across: ui.GridColumns, height: Size }

// Lays the tiles out in this many of the screen's columns and rows.
pub fn Grid.new(roster: Roster, columns: Size, rows: Size) -> Grid {
  ids = roster.keys()
  width = max(tile_width, (ids.map(id => id.size).max() else 0) + 6)
  Grid {
    ids,
    across: (columns / (width + 1)).clamp(1, 1 << 16),
    // A row of tiles that had room for just its border would count as in view.
    height: if rows % tile_height == 1 { rows - 1 } else { rows },
  }
}

// Returns the scanner that's selected after any arrow key or click.
pub fn Grid.show(self, running: RunningWall, selected: Str) -> Text {
  require not @ids.is_empty()

  current = @ids.find(selected) else 0
  chosen = ui.grid(grid_name, @ids.size, current, @across, height: :fixed(@height), at => {
    id = @ids[at]
    tile(id, running.wall.stations[id], running.records.has(id), at == current)
  })

  @ids[chosen]
}

// The scanners whose tiles aren't scrolled away, once the grid has been shown.
pub fn Grid.in_view(self) -> List<Text> {
  (first_row, end_row) = ui.visible_items(grid_name)
  var ids = List<Text>()
  for at, id in @ids {
    if first_row <= at / @across < end_row { ids.push(id) }
  }

  ids
}

fn tile(id: Str, station: Station, has_record: Bool, is_selected: Bool) {
  status = station.status()
  border = if is_selected { Style { color: :cyan, bold: true } } else { muted }
  ui.panel(if is_selected { "▶{id}" } else { id }, border_style: border, () => {
    ui.row(() => {
      ui.label(if station.scanner.open_findings() > 0 { "!" } else { " " }, style: Style {
        color: :yellow,
        bold: true,
      })

      ui.row(width: :fill, style: badge(status), () => {
        ui.label(status.label, style: badge(status), align: :center, width: :fill)
      })

      ui.label(if has_record { "R" } else { " " }, style: Style { bold: true })
    })
  })
}
