// Looks for a simple mistake that would produce exactly the totals that a scanner reported.
import ./deck { Sheet }
import ./totals { Expected, Total, Totals, adds_to }

// A sheet is given by its position in the deck.
pub type Fault =
  | missed(sheet: Size)
  | doubled(sheet: Size)
  | stack_doubled
  | swapped(contest: Text, first: Text, second: Text)

// Returns the faults that each account for the whole difference by themselves.
pub fn explanations(expected: Expected, reported: Totals) -> List<Fault> {
  claim every fault in result { would_report(expected, fault, reported) }
  claim if expected.totals == reported { result.is_empty() }
  claim if expected.totals != reported {
    every at in 0..expected.sheets.size {
      (if would_report(expected, :missed(at), reported) { result.has(:missed(at)) })
        and (if would_report(expected, :doubled(at), reported) { result.has(:doubled(at)) })
    }
  }

  if expected.totals == reported { return [] }
  suspects(expected, reported).filter(fault => accounts_for(expected, fault, reported))
}

// These are only guesses, and `accounts_for` decides.
fn suspects(expected: Expected, reported: Totals) -> List<Fault> {
  claim every at in 0..expected.sheets.size { result.has(:missed(at)) and result.has(:doubled(at)) }

  var faults: List<Fault> = [:stack_doubled]
  wrong = expected.totals.keys().filter(total => reported.get(total) != expected.totals.get(total))
  if wrong is [:contest(contest, :candidate(first)), :contest(_, :candidate(second))] {
    faults.push(:swapped(contest, first, second))
  }

  for at in 0..expected.sheets.size {
    faults.push(:missed(at))
    faults.push(:doubled(at))
  }

  faults
}

fn accounts_for(expected: Expected, fault: Fault, reported: Totals) -> Bool {
  claim result == would_report(expected, fault, reported)

  is_possible(expected, fault)
    and expected.totals.all(
      (total, _) => reported.get(total) is some(count)
        and count == count_after(expected, fault, total)
    )
    and reported.all((total, _) => expected.totals.has(total))
}

fn is_possible(expected: Expected, fault: Fault) -> Bool {
  match fault {
    :missed(at) | :doubled(at) => at < expected.sheets.size
    :stack_doubled => true
    :swapped(contest, first, second) => expected.totals.has(:contest(contest, :candidate(first)))
      and expected.totals.has(:contest(contest, :candidate(second)))
  }
}

// Adjusts the expected count, which is much quicker than counting the deck again for each suspect.
fn count_after(expected: Expected, fault: Fault, total: Total) -> Int {
  require is_possible(expected, fault) and expected.totals.has(total)
  claim result == recount(expected.sheets, fault, total)

  count = expected.totals[total]
  match fault {
    :missed(at) => if adds_to(expected.sheets[at], total) { count - 1 } else { count }
    :doubled(at) => if adds_to(expected.sheets[at], total) { count + 1 } else { count }
    :stack_doubled => 2 * count
    :swapped(contest, first, second) => {
      one = Total.contest(contest, :candidate(first))
      other = Total.contest(contest, :candidate(second))
      expected.totals[if total == one { other } else if total == other { one } else { total }]
    }
  }
}

// Whether a scanner with this fault would report exactly these totals, no more and no fewer.
pub spec fn would_report(expected: Expected, fault: Fault, reported: Totals) -> Bool {
  is_possible(expected, fault)
    and (every total, _ in reported { expected.totals.has(total) })
    and every total, _ in expected.totals {
      reported.get(total) is some(count) and count == recount(expected.sheets, fault, total)
    }
}

// Counts the sheets one by one, as they'd really go through the scanner with this fault.
spec fn recount(sheets: [Sheet], fault: Fault, total: Total) -> Int {
  match fault {
    :missed(at) if at < sheets.size => tally(sheets[..at] + sheets[at + 1..], total)
    :doubled(at) if at < sheets.size => tally(sheets + [sheets[at]], total)
    :missed(_) | :doubled(_) => tally(sheets, total)
    :stack_doubled => tally(sheets + sheets, total)
    :swapped(contest, first, second) => match total {
      :contest(name, :candidate(person)) if name == contest and person == first =>
        tally(sheets, :contest(contest, :candidate(second)))
      :contest(name, :candidate(person)) if name == contest and person == second =>
        tally(sheets, :contest(contest, :candidate(first)))
      else => tally(sheets, total)
    }
  }
}

spec fn tally(sheets: [Sheet], total: Total) -> Int { sheets.count(sheet => adds_to(sheet, total)) }

// Candidates in one contest who expect the same count, so that swapping them wouldn't show.
pub data Tie { contest: Text, count: Size, candidates: List<Text> }

pub fn ties(expected: Expected) -> List<Tie> {
  var groups = Map<(Text, Size), Tie>()
  for total, count in expected.totals {
    :contest(contest, :candidate(name)) = total else continue
    groups.get_or_insert((contest, count), Tie { contest, count, candidates: [] }).candidates
      .push(name)
  }

  groups.values().filter(tie => tie.candidates.size > 1)
}

// Totals can't tell apart two sheets that count alike, so those share a sentence.
pub fn describe(faults: [Fault], sheets: [Sheet]) -> List<Text> {
  var sentences = List<Text>(), missed = List<Text>(), doubled = List<Text>()
  for fault in faults {
    match fault {
      :missed(at) => missed.push(sheets[at].label)
      :doubled(at) => doubled.push(sheets[at].label)
      :stack_doubled =>
        sentences.push("The stack was counted twice, as if the scanner wasn't cleared.")
      :swapped(contest, first, second) =>
        sentences.push("{first} and {second} are swapped in {contest}.")
    }
  }

  if not missed.is_empty() { sentences.push("{one_of(missed)} was missed.") }
  if not doubled.is_empty() { sentences.push("{one_of(doubled)} was counted twice.") }
  sentences
}

fn one_of(labels: [Text]) -> Text {
  if labels is [only] { "Sheet {only}" } else { "One of sheets {labels.join(", ")}" }
}
