// What the screen shows, and what each key does.
import printf
import extra/term_ui as ui
import extra/tui { Run, Style }
import ./layout
import ./peers
import ./record_layout
import ./report { Line, Tone }
import ./running_wall { RunningWall }
import ./sightings { Sightings }
import ./station { Status }
import ./tiles { Grid, muted }
import ./wall { Wall }

const max_summary_height = 10
const notice_time = 5s

// The selection is a name and not a position, so an edit to the roster can't move it to another
// machine.
pub data Screen {
  selected: Text = "",
  // The scanner whose pass would be given up for a fresh run.
  confirming: Text? = none,
  shows_details: Bool = false,
  notice: Text = "",
  sightings: Sightings = Sightings.new(),
}

// A tile shows that it's selected by itself, so that its color isn't lost.
pub const theme = ui.Theme { selection: Style {}, inactive_selection: Style {} }

const warning = Style { color: :yellow }
const alarm = Style { color: :white, background: :red, bold: true }

table tone_style(tone: Tone) -> Style {
  :plain   => Style {}
  :heading => Style { bold: true }
  :good    => Style { color: :green }
  :bad     => Style { color: :red, bold: true }
  :advice  => Style { color: :yellow }
}

// This runs again after every key or timer, so it changes the wall only inside a handler.
pub fn show(edit screen: Screen, edit running: RunningWall) {
  heading(running.wall)
  if not running.wall.roster.has(screen.selected) { screen.shows_details = false }
  in_view = tiles_or_details(edit screen, running)
  screen.sightings.follow(running.wall, in_view)

  id = copy screen.selected
  if running.wall.roster.has(id) { scanner_keys(edit screen, edit running, id) }

  if ui.is_pressed(:char('w'), help: "warehouse") { screen.notice = save_warehouse_record(running) }

  warnings(running.wall)
  if running.save_failure is some(reason) { ui.label("Not saved: {reason}", style: alarm) }
  if ui.is_pressed(:char('n'), help: "finding") { select_next_finding(edit screen, running.wall) }

  if ui.is_pressed(:char('q'), help: "quit") { ui.quit() }
  notice(edit screen)
  ui.key_help()
  if screen.confirming is some(asked) { confirm_order(edit screen, edit running, asked) }
}

// Returns the scanners whose tiles staff can see.
fn tiles_or_details(edit screen: Screen, running: RunningWall) -> List<Text> {
  if screen.shows_details {
    details(edit screen, running)
    return []
  }

  in_view = overview(edit screen, running)

  // The dialog may cover any of the tiles.
  if screen.confirming is none { in_view } else { [] }
}

// Returns the scanners whose tiles aren't scrolled away.
fn overview(edit screen: Screen, running: RunningWall) -> List<Text> {
  var in_view = List<Text>()
  ui.with_size((columns, rows) => {
    if running.wall.roster.is_empty() {
      ui.text("There are no scanners to show. List them in scanners.csv.")
      return ui.spacer()
    }

    summary_height = min(max_summary_height, rows / 2)
    grid = Grid.new(running.wall.roster, columns, rows - summary_height)
    screen.selected = grid.show(running, screen.selected)
    in_view = grid.in_view()
    ui.spacer()
    summary(screen.selected, running.wall, columns, summary_height)
  })

  if ui.is_pressed(:enter, help: "details") { screen.shows_details = true }
  in_view
}

fn details(edit screen: Screen, running: RunningWall) {
  id = screen.selected
  lines = record_layout.details(id, running.wall.stations[id], running.times)
  ui.panel(id, height: :fill, padding: (1, 0), () => {
    ui.scroll_list("details of {id}", lines.size, at => show_line(lines[at]))
  })

  if ui.is_pressed(:escape, help: "back") or ui.is_pressed(:enter) { screen.shows_details = false }
}

fn scanner_keys(edit screen: Screen, edit running: RunningWall, id: Str) {
  if ui.is_pressed(:char('a'), help: "acknowledge") {
    screen.notice = acknowledge(edit running, id, screen.sightings.entries_seen(id))
  }

  if ui.is_pressed(:char('r'), help: "rerun") {
    if running.wall.stations[id].scanner.standing is :passed {
      screen.confirming = id
    } else {
      order_run(edit screen, edit running, id)
    }
  }

  if ui.is_pressed(:char('s'), help: "record") { screen.notice = save_record(edit running, id) }
}

// Returns what to tell the staff.
fn acknowledge(edit running: RunningWall, id: Str, seen: Size) -> Text {
  findings = running.acknowledge(id, seen)
  done = "Acknowledged {findings.with_noun("finding", "findings")} for {id}."
  match (findings, running.wall.stations[id].scanner.open_findings()) {
    (0, 0) => "{id} has nothing to acknowledge."
    (0, _) => "{id} has a new finding. Look at its tile, and then press a."
    (_, 0) => done
    (_, unseen) => "{done} {unseen.with_noun("new one stays", "new ones stay")} open."
  }
}

// Returns what to tell the staff.
fn save_record(edit running: RunningWall, id: Str) -> Text {
  running.save_record(id) catch e { return "The record was NOT saved: {e.unquoted()}" }
  "Saved {layout.record(id)}. The wall will keep it up to date."
}

// Returns what to tell the staff.
fn save_warehouse_record(running: RunningWall) -> Text {
  running.save_warehouse_record() catch e {
    return "The warehouse record was NOT saved: {e.unquoted()}"
  }

  wall = running.wall
  passed = wall.roster.count((id, _) => wall.stations[id].status() is :passed)
  "Saved {layout.warehouse_record}: {passed} of {wall.roster.size} passed. It will be kept up to date."
}

fn confirm_order(edit screen: Screen, edit running: RunningWall, id: Str) {
  ui.dialog("order", "Order a fresh run of {id}?", gap: 1, () => {
    ui.text("It will lose its pass until the new run matches.")
    if ui.is_pressed(:char('y'), help: "order it") {
      order_run(edit screen, edit running, id)
      screen.confirming = none
    }

    if ui.is_pressed(:char('n'), help: "keep the pass") or ui.is_pressed(:escape) {
      screen.confirming = none
    }

    ui.key_help()
  })
}

fn order_run(edit screen: Screen, edit running: RunningWall, id: Str) {
  is_ordered = running.order_run(id) catch e {
    screen.notice = "The run was NOT ordered: {e.unquoted()}"
    return
  }

  screen.notice = if is_ordered {
    "Ordered a fresh run of {id}."
  } else {
    "{id} is already waiting for a run."
  }
}

fn notice(edit screen: Screen) {
  ui.label(screen.notice, style: Style { color: :cyan })

  // The timer is named after the notice, so a new one gets its full time.
  if not screen.notice.is_empty() and ui.after(screen.notice, notice_time) { screen.notice.clear() }
}

fn heading(wall: Wall) {
  statuses = wall.roster.map((id, _) => wall.stations[id].status())
  passed = statuses.count(status => status is :passed)
  ui.row(gap: 2, () => {
    ui.label("BALLOT SCANNER TEST WALL", style: Style { bold: true })
    ui.progress_bar(passed, statuses.size, style: Style { color: :green })
    ui.label("{passed} of {statuses.size} passed", style: Style { bold: true })
  })

  var runs = List<Run>()
  for status in Status.all {
    count = statuses.count(other => other == status)
    if status is :passed or count == 0 { continue }
    runs.push(Run {
      text: "{count} {status.label.lower_ascii()}  ",
      style: Style { color: tiles.color(status) },
    })
  }

  ui.row(height: :fixed(1), gap: 1, () => {
    ui.styled_text(runs, wraps: false, width: :fill)
    ui.label("! finding  R record", style: muted)
  })
}

fn select_next_finding(edit screen: Screen, wall: Wall) {
  ids = wall.roster.keys()
  current = ids.find(screen.selected) else return
  for id in ids[current + 1..] + ids[..current] {
    if wall.stations[id].scanner.open_findings() > 0 {
      screen.selected = id
      return
    }
  }
}

fn summary(id: Str, wall: Wall, width: Size, height: Size) {
  station = wall.stations[id]
  findings = station.scanner.open_findings()
  open = if findings > 0 {
    " · {findings.with_noun("finding", "findings")} to acknowledge"
  } else {
    ""
  }

  title = "{id} · deck {station.deck} · {station.status().label}{open}"
  lines = report.summary(id, station, peers.same_mistake(wall, id))
  room = height - 2            // The border takes two rows.
  columns = max(width - 4, 1)  // With the padding, it takes four columns.
  var heights = share_rows(lines, columns, room)
  if heights.size < lines.size { heights = share_rows(lines, columns, room - 1) }
  ui.panel(title, height: :fixed(height), padding: (1, 0), () => {
    for at, rows in heights { ui.column(height: :fixed(rows), () => show_line(lines[at])) }
    if heights.size < lines.size {
      ui.label("… and {lines.size - heights.size} more. Enter shows all.", style: muted)
    }
  })
}

// Returns how many rows each line gets, for as many lines as fit. One that wraps is sure of two,
// and a longer one, such as a list of hundreds of sheets, also gets any that are left over.
fn share_rows(lines: [Line], columns: Size, room: Int) -> List<Size> {
  var wanted = List<Size>(), spare = room
  for line in lines {
    rows = tui.wrap(
      [Run { text: printf.replace_control_chars(line.text), style: Style {} }],
      columns,
    ).size
    if min(rows, 2) > spare { break }
    spare -= min(rows, 2)
    wanted.push(rows)
  }

  for edit rows in wanted {
    extra = min(max(rows - 2, 0), spare)
    spare -= extra
    rows = min(rows, 2) + extra
  }

  wanted
}

// A name in a result file mustn't be able to add a line of its own.
fn show_line(line: Line) {
  ui.text(printf.replace_control_chars(line.text), style: tone_style(line.tone))
}

fn warnings(wall: Wall) {
  if wall.trouble is some(:broken(reason)) { ui.label("All on hold: {reason}", style: alarm) }
  if wall.strays is [first, ..] {
    others = if wall.strays.size > 1 { " and {wall.strays.size - 1} more" } else { "" }
    ui.label("Ignoring {first}{others}: not SCANNER.runN.csv for a listed scanner", style: warning)
  }
}
