// Says in words how a scanner stands, and what has happened to it.
import ./layout
import ./peers { SameMistake }
import ./scanner { Event, Scanner }
import ./station { Station }
import ./ties { Tie }
import ./verdict { Mismatch, Verdict }

const max_named_scanners = 5

pub type Tone = plain | heading | good | bad | advice

pub data Line { text: Text, tone: Tone = :plain }

// The most important lines come first, since the wall has room for only a few.
pub fn summary(id: Str, station: Station, shared: SameMistake? = none) -> List<Line> {
  tested = station.scanner
  if station.setup is :held(hold) {
    return [Line { text: hold.describe(), tone: :bad }]
      + earlier_findings(tested, tested.history.size)
  }

  waiting = Line { text: "Waiting for {layout.result_file(id, tested.next_run())}." }
  latest = leading_entry(tested) else return [waiting]
  event = tested.history[latest].event
  var lines: List<Line> = [headline(event)]
  if not tested.standing.is_judged { lines.push(waiting) }
  if tested.standing is :passed and station.setup is :ready(plan) {
    return lines + earlier_findings(tested, latest) + blind_spots(plan.ties)
  }

  if shared is some(mistake) { lines += same_mistake(tested.last_run, mistake) }
  lines + particulars(event) + earlier_findings(tested, latest)
}

// This names the run, since the headline above it may be about one that doesn't count.
fn same_mistake(run: Size, mistake: SameMistake) -> List<Line> {
  others = mistake.others.size.with_noun("other scanner", "other scanners")
  named = mistake.others.first_items(max_named_scanners)
  rest = if named.size < mistake.others.size { ", …" } else { "" }
  passed = mistake.passed.with_noun("on this deck has", "on this deck have")
  [
    Line {
      text: "Run {run} has the same totals as {others}: {named.join(", ")}{rest}",
      tone: :advice,
    },
    Line { text: "{passed} passed. Check the stack and the ballot.", tone: :advice },
  ]
}

// The position of the latest entry that's an open finding, or that gave the scanner its standing.
fn leading_entry(tested: Scanner) -> Size? {
  deciding = tested.history.find_last_where(entry => {
    entry.event is not :acknowledged(_) | :partly_acknowledged(_, _) | :uncounted(_, _, _, false)
  })

  if tested.open_finding_positions().last() is some(open) and open > (deciding else -1) {
    return open
  }

  deciding
}

// Staff have to see a finding to acknowledge it, even if a later run has passed.
fn earlier_findings(tested: Scanner, before: Size) -> List<Line> {
  tested.open_finding_positions().filter(at => at < before).map(at => {
    Line { text: "Earlier: {headline(tested.history[at].event).text}", tone: :bad }
  })
}

pub fn blind_spots(ties: [Tie]) -> List<Line> {
  ties.map(tie => {
    names = tie.candidates.join(", ")
    place = if tie.ballot is some(name) { " on ballot {name} alone" } else { "" }
    text = "  A swap wouldn't show in {tie.contest}{place}: {names} each expect {tie.count}."
    Line { text, tone: :advice }
  })
}

pub fn headline(event: Event) -> Line {
  match event {
    :judged(run, _, outcome) => verdict_line("Run {run}", outcome)
    :uncounted(run, _, outcome, took_pass) => {
      var line = verdict_line("Run {run} (doesn't count)", outcome)
      if took_pass { line.text.add(" The pass is lost.") }
      line
    }
    :withdrawn(change) => Line {
      text: "The pass is withdrawn: {change.files.join(", ")} changed.",
      tone: :bad,
    }
    :outdated(change) => Line {
      text: "Runs before run {change.next_run} don't count: {change.files.join(", ")} changed.",
      tone: :bad,
    }
    :ordered(run) => Line { text: "A fresh run was ordered, as run {run}." }
    :acknowledged(count) => Line {
      text: "Staff acknowledged {count.with_noun("finding", "findings")}.",
    }
    :partly_acknowledged(count, _) => Line {
      text: "Staff acknowledged {count.with_noun("finding", "findings")}, and left the newer open.",
    }
  }
}

fn verdict_line(run: Str, outcome: Verdict) -> Line {
  match outcome {
    :exact => Line { text: "{run}: every total matches.", tone: :good }
    :mismatch(found) => {
      wrong = found.differences.size.with_noun("total is", "totals are")
      Line { text: "{run}: {wrong} wrong.", tone: :bad }
    }
    :bad_file(reason) => Line {
      text: "{run}: the result file can't be used: {reason}.",
      tone: :bad,
    }
  }
}

pub fn particulars(event: Event) -> List<Line> {
  :judged(_, _, :mismatch(found)) | :uncounted(_, _, :mismatch(found), _) = event else return []
  causes(found) + found.differences.map(difference => Line { text: "  {difference.describe()}" })
}

fn causes(found: Mismatch) -> List<Line> {
  if found.explanations.is_empty() {
    return [
      Line { text: "No simple explanation accounts for the whole difference.", tone: :advice },
    ]
  }

  var lines =
    found.explanations.map(sentence => Line { text: "Possible cause: {sentence}", tone: :advice })
  if found.left_out > 0 {
    more = found.left_out.with_noun("more way", "more ways")
    lines.push(Line { text: "Two feeding slips fit in {more}.", tone: :advice })
  }

  lines
}
