// Says in words how a scanner stands.
import ./layout
import ./scanner { Event, Scanner }
import ./station { Station }
import ./verdict { Mismatch }

pub type Tone = plain | heading | good | bad | advice

pub data Line { text: Text, tone: Tone = :plain }

// The most important lines come first, since the wall has room for only a few.
pub fn summary(id: Str, station: Station) -> List<Line> {
  tested = station.scanner
  if station.setup is :held(hold) {
    return [Line { text: hold.describe(), tone: :bad }]
      + earlier_findings(tested, tested.history.size)
  }

  waiting = Line { text: "Waiting for {layout.result_file(id, tested.next_run())}." }
  latest = tested.history.find_last_where(entry => entry.event is not :acknowledged(_))
    else return [waiting]
  event = tested.history[latest].event
  var lines: List<Line> = [headline(event)]
  if not tested.standing.is_judged { lines.push(waiting) }
  lines + particulars(event) + earlier_findings(tested, latest)
}

// Staff have to see a finding to acknowledge it, even if a later run has passed.
fn earlier_findings(tested: Scanner, before: Size) -> List<Line> {
  tested.open_finding_positions().filter(at => at < before).map(at => {
    Line { text: "Earlier: {headline(tested.history[at].event).text}", tone: :bad }
  })
}

fn headline(event: Event) -> Line {
  match event {
    :judged(run, _, :exact) => Line { text: "Run {run}: every total matches.", tone: :good }
    :judged(run, _, :mismatch(found)) => {
      wrong = found.differences.size.with_noun("total is", "totals are")
      Line { text: "Run {run}: {wrong} wrong.", tone: :bad }
    }
    :judged(run, _, :unreadable(reason)) => Line {
      text: "Run {run}: the result file can't be used: {reason}.",
      tone: :bad,
    }
    :withdrawn(change) => Line {
      text: "The pass is withdrawn: {change.files.join(", ")} changed.",
      tone: :bad,
    }
    :outdated(change) => Line {
      text: "Runs before run {change.next_run} don't count: {change.files.join(", ")} changed.",
      tone: :bad,
    }
    :ordered(run) => Line { text: "A fresh run was ordered, as run {run}." }
    :acknowledged(count) => Line {
      text: "Staff acknowledged {count.with_noun("finding", "findings")}.",
    }
  }
}

fn particulars(event: Event) -> List<Line> {
  :judged(_, _, :mismatch(found)) = event else return []
  causes(found) + found.differences.map(difference => Line { text: "  {difference.describe()}" })
}

fn causes(found: Mismatch) -> List<Line> {
  if found.explanations.is_empty() {
    return [
      Line { text: "No simple explanation accounts for the whole difference.", tone: :advice },
    ]
  }

  found.explanations.map(sentence => Line { text: "Possible cause: {sentence}", tone: :advice })
}
