// Gathers the possible causes of a mismatch, and puts each in a sentence.
import ./deck { Sheet }
import ./explain { Fault, Swap, would_report }
import ./totals { Expected, Totals }

// What one sentence offers. Totals can't tell apart two sheets that count alike, so those share it.
pub type Cause =
  | missed(sheets: List<Size>)
  | doubled(sheets: List<Size>)
  | stack_doubled
  | swapped(Swap)

pub spec fn Cause.names(self, fault: Fault) -> Bool {
  match fault {
    :missed(at) => self is :missed(positions) and positions.has(at)
    :doubled(at) => self is :doubled(positions) and positions.has(at)
    :stack_doubled => self is :stack_doubled
    :swapped(swap) => self == :swapped(swap)
  }
}

spec fn Cause.is_empty(self) -> Bool { self is :missed([]) | :doubled([]) }

// It names a fault, and each one that it names would give exactly the reported totals by itself.
pub spec fn Cause.accounts_for_all(self, expected: Expected, reported: Totals) -> Bool {
  not @is_empty() and every fault: Fault {
    if @names(fault) { would_report(expected, fault, reported) }
  }
}

// Every cause that accounts for the whole difference, in the order that staff see them.
pub fn diagnose(expected: Expected, reported: Totals) -> List<Cause> {
  group(explain.explanations(expected, reported))
}

fn group(faults: [Fault]) -> List<Cause> {
  claim every fault: Fault {
    faults.has(fault) == any cause in result { cause.names(fault) }
  }

  claim every cause in result { not cause.is_empty() }

  var found = List<Cause>(), missed = List<Size>(), doubled = List<Size>()
  for fault in faults {
    match fault {
      :missed(at) => missed.push(at)
      :doubled(at) => doubled.push(at)
      :stack_doubled => found.push(:stack_doubled)
      :swapped(swap) => found.push(:swapped(swap))
    }
  }

  if not missed.is_empty() { found.push(:missed(missed)) }
  if not doubled.is_empty() { found.push(:doubled(doubled)) }
  found
}

pub fn Cause.describe(self, sheets: [Sheet]) -> Text {
  match self {
    :missed(positions) => "{one_of(positions.map(at => sheets[at].label))} was missed."
    :doubled(positions) => "{one_of(positions.map(at => sheets[at].label))} was counted twice."
    :stack_doubled => "The stack was counted twice, as if the scanner wasn't cleared."
    :swapped(Swap { contest, first, second, ballot }) =>
      "{first} and {second} are swapped in {contest}{on_ballots(sheets, contest, ballot)}."
  }
}

// This is empty unless the contest is on several ballots.
fn on_ballots(sheets: [Sheet], contest: Text, ballot: Text?) -> Text {
  if ballot is some(name) { return " on ballot {name} alone" }
  if deck.ballots_sharing(sheets, contest).is_empty() { "" } else { " on all ballots" }
}

fn one_of(labels: [Text]) -> Text {
  if labels is [only] { "Sheet {only}" } else { "One of sheets {labels.join(", ")}" }
}
