// How a scanner's record is laid out, both to write one and to read one back. There are no ports
// here.
import printf
import unicode
import zone { Zone }
import ./layout
import ./report { Line }
import ./results { Difference }
import ./scanner { Scanner }
import ./station { Station }
import ./totals { Expected }

const title = "BALLOT SCANNER TEST RECORD"
const history_title = "History"

// Writing a record

pub fn text(id: Str, station: Station, times: Zone) -> Text {
  var written = "{title}\n\n"

  // A name in a result file mustn't be able to add a line of its own.
  for line in details(id, station, times) {
    written.add("{printf.replace_control_chars(line.text)}\n")
  }

  written + "\nChecked by: ______________________________  Date: ______________\n"
}

// Everything that's known about a scanner. The screen shows these lines too.
pub fn details(id: Str, station: Station, times: Zone) -> List<Line> {
  status = station.status()
  var lines: List<Line> = [
    scanner_line(id),
    Line { text: "Deck:    {station.deck}" },
    if status is :passed { passed_line } else { not_passed_line(status.label.lower_ascii()) },
    Line { text: "Findings to acknowledge: {station.scanner.open_findings()}" },
  ]

  match station.setup {
    :held(hold) => lines += section("On hold", [Line { text: hold.describe(), tone: :bad }])
    :ready(plan) => {
      lines += section("Totals", totals_table(plan.expected, station.scanner.current_differences()))
      lines += section("Limits of this deck", report.blind_spots(plan.ties))
      lines += section(
        "Definitions",
        plan.basis.map((path, digest) => fingerprint(path, digest)).flat_map(pair => pair),
      )
    }
  }

  lines + section(history_title, history(id, station.scanner, times))
}

fn scanner_line(id: Str) -> Line { Line { text: "Scanner: {id}", tone: :heading } }

const passed_line = Line { text: "Result:  PASSED", tone: :good }

fn not_passed_line(reason: Str) -> Line {
  Line { text: "Result:  NOT PASSED ({reason})", tone: :bad }
}

fn section(heading: Str, body: [Line]) -> List<Line> {
  if body.is_empty() { return [] }
  var lines: List<Line> = [Line { text: "" }, Line { text: heading, tone: :heading }]
  lines.extend(body)
  lines
}

fn fingerprint(path: Str, digest: Str) -> List<Line> {
  [Line { text: "  {path}" }, Line { text: "    SHA-256 {digest}" }]
}

fn totals_table(expected: Expected, differences: [Difference]?) -> List<Line> {
  wrong = Map.of(differences else [], difference => (difference.total, difference.reported))
  var cells: List<List<Text>> = [["", "Expected", "Reported", ""]]
  for total, count in expected.totals {
    cells.push(
      if wrong.get(total) is some(reported) {
        [total.label(), "{count}", count_text(reported), "WRONG"]
      } else {
        [total.label(), "{count}", if differences is none { "-" } else { "{count}" }, ""]
      }
    )
  }

  for total, reported in wrong {
    if not expected.totals.has(total) {
      cells.push([total.label(), "-", count_text(reported), "WRONG"])
    }
  }

  unicode.format_table(cells, [:left, :right, :right]).lines().map(row => {
    Line { text: "  {row}", tone: if row.ends_with("WRONG") { :bad } else { :plain } }
  })
}

fn count_text(count: Size?) -> Text {
  if count is some(number) { "{number}" } else { "-" }
}

fn history(id: Str, tested: Scanner, times: Zone) -> List<Line> {
  var lines = List<Line>()
  for entry in tested.history {
    first = report.headline(entry.event)
    time = times.format("%Y-%m-%d %H:%M:%S %Z", entry.time)
    lines.push(Line { ..first, text: "  {time}  {first.text}" })

    var below = report.particulars(entry.event)
    if entry.event is :judged(run, digest, _) | :uncounted(run, digest, _, _) {
      below += fingerprint(layout.result_file(id, run), digest)
    }

    lines += below.map(line => Line { ..line, text: "    {line.text}" })
  }

  lines
}

// Reading one back

// The title may be anywhere, since staff can add notes above it.
pub fn has_title(contents: [u8]) -> Bool { contents.contains(title) }

// The same record with its pass taken off. This is none if it shows no pass, or doesn't begin as
// this scanner's record does.
pub fn without_pass(id: Str, record: Str) -> Text? {
  is_own = record.starts_with("{title}\n\n{scanner_line(id).text}\n")
  if not is_own or not record.contains(passed_line.text) { return none }
  record.replace(passed_line.text, not_passed_line("unknown to the wall").text)
}

// How many entries of a history there are in a record, which staff may have added to. Above the
// history, a line could begin with any name from a result file.
pub fn entries_in(record: Str) -> Size {
  lines = record.lines()
  start = lines.find(history_title) else return 0
  lines[start..].count(line => begins_entry(line))
}

fn begins_entry(line: Str) -> Bool {
  // Each 0 stands for any digit.
  shape = "  0000-00-00 00:00:00 "
  line.size > shape.size
    and line.bytes[..shape.size].map(byte => if byte.is_digit() { '0' } else { byte })
      == shape.bytes
}
