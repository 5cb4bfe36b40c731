// Says in words how a scanner stands.
import unicode
import zone { Zone }
import ./explain { Tie }
import ./layout
import ./peers { SameMistake }
import ./results { Difference }
import ./scanner { Event, Scanner }
import ./station { Station }
import ./totals { Expected }
import ./verdict { Mismatch, Verdict }

const max_named_scanners = 5
const history_title = "History"

pub type Tone = plain | heading | good | bad | advice

pub data Line { text: Text, tone: Tone = :plain }

// The most important lines come first, since the wall has room for only a few.
pub fn summary(id: Str, station: Station, shared: SameMistake? = none) -> List<Line> {
  tested = station.scanner
  if station.setup is :held(hold) {
    return [Line { text: hold.describe(), tone: :bad }]
      + earlier_findings(tested, tested.history.size)
  }

  waiting = Line { text: "Waiting for {layout.result_file(id, tested.next_run())}." }
  latest = leading_entry(tested) else return [waiting]
  event = tested.history[latest].event
  var lines: List<Line> = [headline(event)]
  if not tested.standing.is_judged { lines.push(waiting) }
  if tested.standing is :passed and station.setup is :ready(plan) {
    return lines + earlier_findings(tested, latest) + blind_spots(plan.ties)
  }

  if shared is some(mistake) { lines += same_mistake(tested.last_run, mistake) }
  lines + particulars(event) + earlier_findings(tested, latest)
}

// This names the run, since the headline above it may be about one that doesn't count.
fn same_mistake(run: Size, mistake: SameMistake) -> List<Line> {
  others = mistake.others.size.with_noun("other scanner", "other scanners")
  named = mistake.others.first_items(max_named_scanners)
  rest = if named.size < mistake.others.size { ", …" } else { "" }
  passed = mistake.passed.with_noun("on this deck has", "on this deck have")
  [
    Line {
      text: "Run {run} has the same totals as {others}: {named.join(", ")}{rest}",
      tone: :advice,
    },
    Line { text: "{passed} passed. Check the stack and the ballot.", tone: :advice },
  ]
}

// The position of the latest entry that's an open finding, or that gave the scanner its standing.
fn leading_entry(tested: Scanner) -> Size? {
  deciding = tested.history.find_last_where(entry => {
    entry.event is not :acknowledged(_) | :partly_acknowledged(_, _) | :uncounted(_, _, _, false)
  })

  if tested.open_finding_positions().last() is some(open) and open > (deciding else -1) {
    return open
  }

  deciding
}

// Staff have to see a finding to acknowledge it, even if a later run has passed.
fn earlier_findings(tested: Scanner, before: Size) -> List<Line> {
  tested.open_finding_positions().filter(at => at < before).map(at => {
    Line { text: "Earlier: {headline(tested.history[at].event).text}", tone: :bad }
  })
}

pub fn scanner_line(id: Str) -> Line { Line { text: "Scanner: {id}", tone: :heading } }

pub const passed_line = Line { text: "Result:  PASSED", tone: :good }

pub fn not_passed_line(reason: Str) -> Line {
  Line { text: "Result:  NOT PASSED ({reason})", tone: :bad }
}

// Everything that's known about a scanner.
pub fn details(id: Str, station: Station, times: Zone) -> List<Line> {
  status = station.status()
  var lines: List<Line> = [
    scanner_line(id),
    Line { text: "Deck:    {station.deck}" },
    if status is :passed { passed_line } else { not_passed_line(status.label.lower_ascii()) },
    Line { text: "Findings to acknowledge: {station.scanner.open_findings()}" },
  ]

  match station.setup {
    :held(hold) => lines += section("On hold", [Line { text: hold.describe(), tone: :bad }])
    :ready(plan) => {
      lines += section("Totals", totals_table(plan.expected, station.scanner.current_differences()))
      lines += section("Limits of this deck", blind_spots(plan.ties))
      lines += section(
        "Definitions",
        plan.basis.map((path, digest) => fingerprint(path, digest)).flat_map(pair => pair),
      )
    }
  }

  lines + section(history_title, history(id, station.scanner, times))
}

fn section(title: Str, body: [Line]) -> List<Line> {
  if body.is_empty() { return [] }
  var lines: List<Line> = [Line { text: "" }, Line { text: title, tone: :heading }]
  lines.extend(body)
  lines
}

fn fingerprint(path: Str, digest: Str) -> List<Line> {
  [Line { text: "  {path}" }, Line { text: "    SHA-256 {digest}" }]
}

fn totals_table(expected: Expected, differences: [Difference]?) -> List<Line> {
  wrong = Map.of(differences else [], difference => (difference.total, difference.reported))
  var cells: List<List<Text>> = [["", "Expected", "Reported", ""]]
  for total, count in expected.totals {
    cells.push(
      if wrong.get(total) is some(reported) {
        [total.label(), "{count}", count_text(reported), "WRONG"]
      } else {
        [total.label(), "{count}", if differences is none { "-" } else { "{count}" }, ""]
      }
    )
  }

  for total, reported in wrong {
    if not expected.totals.has(total) {
      cells.push([total.label(), "-", count_text(reported), "WRONG"])
    }
  }

  unicode.format_table(cells, [:left, :right, :right]).lines().map(row => {
    Line { text: "  {row}", tone: if row.ends_with("WRONG") { :bad } else { :plain } }
  })
}

fn count_text(count: Size?) -> Text {
  if count is some(number) { "{number}" } else { "-" }
}

fn blind_spots(ties: [Tie]) -> List<Line> {
  ties.map(tie => {
    names = tie.candidates.join(", ")
    place = if tie.ballot is some(name) { " on ballot {name} alone" } else { "" }
    text = "  A swap wouldn't show in {tie.contest}{place}: {names} each expect {tie.count}."
    Line { text, tone: :advice }
  })
}

fn history(id: Str, tested: Scanner, times: Zone) -> List<Line> {
  var lines = List<Line>()
  for entry in tested.history {
    first = headline(entry.event)
    time = times.format("%Y-%m-%d %H:%M:%S %Z", entry.time)
    lines.push(Line { ..first, text: "  {time}  {first.text}" })

    var below = particulars(entry.event)
    if entry.event is :judged(run, digest, _) | :uncounted(run, digest, _, _) {
      below += fingerprint(layout.result_file(id, run), digest)
    }

    lines += below.map(line => Line { ..line, text: "    {line.text}" })
  }

  lines
}

// How many entries of a history there are in a record, which staff may have added to. Above the
// history, a line could begin with any name from a result file.
pub fn entries_in(record: Str) -> Size {
  lines = record.lines()
  start = lines.find(history_title) else return 0
  lines[start..].count(line => begins_entry(line))
}

fn begins_entry(line: Str) -> Bool {
  // Each 0 stands for any digit.
  shape = "  0000-00-00 00:00:00 "
  line.size > shape.size
    and line.bytes[..shape.size].map(byte => if byte.is_digit() { '0' } else { byte })
      == shape.bytes
}

fn headline(event: Event) -> Line {
  match event {
    :judged(run, _, outcome) => verdict_line("Run {run}", outcome)
    :uncounted(run, _, outcome, took_pass) => {
      var line = verdict_line("Run {run} (doesn't count)", outcome)
      if took_pass { line.text.add(" The pass is lost.") }
      line
    }
    :withdrawn(change) => Line {
      text: "The pass is withdrawn: {change.files.join(", ")} changed.",
      tone: :bad,
    }
    :outdated(change) => Line {
      text: "Runs before run {change.next_run} don't count: {change.files.join(", ")} changed.",
      tone: :bad,
    }
    :ordered(run) => Line { text: "A fresh run was ordered, as run {run}." }
    :acknowledged(count) => Line {
      text: "Staff acknowledged {count.with_noun("finding", "findings")}.",
    }
    :partly_acknowledged(count, _) => Line {
      text: "Staff acknowledged {count.with_noun("finding", "findings")}, and left the newer open.",
    }
  }
}

fn verdict_line(run: Str, outcome: Verdict) -> Line {
  match outcome {
    :exact => Line { text: "{run}: every total matches.", tone: :good }
    :mismatch(found) => {
      wrong = found.differences.size.with_noun("total is", "totals are")
      Line { text: "{run}: {wrong} wrong.", tone: :bad }
    }
    :unreadable(reason) => Line {
      text: "{run}: the result file can't be used: {reason}.",
      tone: :bad,
    }
  }
}

fn particulars(event: Event) -> List<Line> {
  :judged(_, _, :mismatch(found)) | :uncounted(_, _, :mismatch(found), _) = event else return []
  causes(found) + found.differences.map(difference => Line { text: "  {difference.describe()}" })
}

fn causes(found: Mismatch) -> List<Line> {
  if found.explanations.is_empty() {
    return [
      Line { text: "No simple explanation accounts for the whole difference.", tone: :advice },
    ]
  }

  var lines =
    found.explanations.map(sentence => Line { text: "Possible cause: {sentence}", tone: :advice })
  if found.left_out > 0 {
    more = found.left_out.with_noun("more way", "more ways")
    lines.push(Line { text: "Two feeding slips fit in {more}.", tone: :advice })
  }

  lines
}
