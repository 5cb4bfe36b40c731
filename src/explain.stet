// Looks for a simple mistake that would produce exactly the totals that a scanner reported.
import ./deck { Sheet }
import ./totals { Expected, Total, Totals, adds_to }

// Two candidates who get each other's votes. That's on every ballot, unless `ballot` names one of
// several that have the contest.
pub data Swap { contest: Text, first: Text, second: Text, ballot: Text? = none }

// A sheet is given by its position in the deck.
pub type Fault = missed(sheet: Size) | doubled(sheet: Size) | stack_doubled | swapped(Swap)

// Returns the faults that each account for the whole difference by themselves.
pub fn explanations(expected: Expected, reported: Totals) -> List<Fault> {
  claim every fault in result { would_report(expected, fault, reported) }
  claim if expected.totals == reported { result.is_empty() }
  claim if expected.totals != reported {
    every fault: Fault {
      if would_report(expected, fault, reported) { is_among(result, fault) }
    }
  }

  if expected.totals == reported { return [] }
  prove every fault: Fault {
    if would_report(expected, fault, reported) {
      would_report(expected, fault.mirrored(), reported)
    }
  }

  guesses = suspects(expected, reported)
  prove every fault: Fault {
    if would_report(expected, fault, reported) { is_among(guesses, fault) }
  } by {
    if fault is :missed(at) | :doubled(at) { prove at < expected.sheets.size }
  }

  guesses.filter(fault => accounts_for(expected, fault, reported))
}

spec fn is_among(faults: [Fault], fault: Fault) -> Bool {
  faults.has(fault) or faults.has(fault.mirrored())
}

// A swap is the same fault whichever candidate comes first.
pub spec fn Fault.mirrored(self) -> Fault {
  if self is :swapped(swap) {
    :swapped(Swap { ..swap, first: swap.second, second: swap.first })
  } else {
    self
  }
}

// These are only guesses, and `accounts_for` decides.
fn suspects(expected: Expected, reported: Totals) -> List<Fault> {
  claim result.has(:stack_doubled)
  claim every at in 0..expected.sheets.size { result.has(:missed(at)) and result.has(:doubled(at)) }
  claim every fault: Fault {
    if is_visible_swap(expected, fault, reported) { is_among(result, fault) }
  }

  var faults: List<Fault> = [:stack_doubled] + suspected_swaps(expected, reported)
  for at in 0..expected.sheets.size {
    faults.push(:missed(at))
    faults.push(:doubled(at))
  }

  faults
}

spec fn is_visible_swap(expected: Expected, fault: Fault, reported: Totals) -> Bool {
  fault is :swapped(_) and expected.totals != reported and would_report(expected, fault, reported)
}

fn suspected_swaps(expected: Expected, reported: Totals) -> List<Fault> {
  claim every fault: Fault {
    if is_visible_swap(expected, fault, reported) { is_among(result, fault) }
  }

  swap = suspected_swap(expected, reported) else return []
  ballots = deck.ballots_sharing(expected.sheets, swap.contest)
  [Fault.swapped(swap)] + ballots.map(ballot => Fault.swapped(Swap { ..swap, ballot }))
}

// Says which candidates, and leaves open on which ballots.
fn suspected_swap(expected: Expected, reported: Totals) -> Swap? {
  claim if result is some(found) { found.ballot is none }
  claim every fault: Fault {
    if fault is :swapped(swap) and is_visible_swap(expected, fault, reported) {
      result is some(found)
        and (fault == :swapped(Swap { ..found, ballot: swap.ballot })
          or fault.mirrored() == :swapped(Swap { ..found, ballot: swap.ballot }))
    }
  }

  wrong = expected.totals.keys().filter(total => reported.get(total) != expected.totals.get(total))

  // A swap that shows at all makes its two totals wrong, and no other.
  prove every fault: Fault {
    if fault is :swapped(Swap { contest, first, second, .. })
        and is_visible_swap(expected, fault, reported) {
      wrong.size == 2
        and wrong.has(:contest(contest, :candidate(first)))
        and wrong.has(:contest(contest, :candidate(second)))
        and first != second
    }
  } by {
    if fault is :swapped(swap) {
      spec one = Total.contest(swap.contest, :candidate(swap.first))
      spec other = Total.contest(swap.contest, :candidate(swap.second))
      only_moves_votes(expected.sheets, swap)
      prove every total in wrong { total == one or total == other }
      prove wrong.has(one) and wrong.has(other)
      prove every i in 0..wrong.size {
        every j in 0..i { wrong[i] != wrong[j] }
      }

      prove if wrong.size > 2 {
        wrong[0] != wrong[1] and wrong[1] != wrong[2] and wrong[0] != wrong[2]
      }
    }
  }

  [:contest(contest, :candidate(first)), :contest(_, :candidate(second))] = wrong else return none
  Swap { contest, first, second }
}

// What one of the two candidates gains, the other loses, and every other total stays as it was.
proof fn only_moves_votes(sheets: [Sheet], swap: Swap) {
  spec one = Total.contest(swap.contest, :candidate(swap.first))
  spec other = Total.contest(swap.contest, :candidate(swap.second))
  claim recount(sheets, :swapped(swap), one) + recount(sheets, :swapped(swap), other)
    == tally(sheets, one) + tally(sheets, other)
  claim every total: Total {
    if total != one and total != other {
      recount(sheets, :swapped(swap), total) == tally(sheets, total)
    }
  }
}

fn accounts_for(expected: Expected, fault: Fault, reported: Totals) -> Bool {
  claim result == would_report(expected, fault, reported)

  is_possible(expected, fault)
    and expected.totals.all(
      (total, _) => reported.get(total) is some(count)
        and count == count_after(expected, fault, total)
    )
    and reported.all((total, _) => expected.totals.has(total))
}

fn is_possible(expected: Expected, fault: Fault) -> Bool {
  match fault {
    :missed(at) | :doubled(at) => at < expected.sheets.size
    :stack_doubled => true
    :swapped(swap) => is_possible_swap(expected, swap)
  }
}

fn is_possible_swap(expected: Expected, swap: Swap) -> Bool {
  has_both = expected.totals.has(:contest(swap.contest, :candidate(swap.first)))
    and expected.totals.has(:contest(swap.contest, :candidate(swap.second)))
  name = swap.ballot else return has_both
  has_both
    and expected.sheets.any(sheet => sheet.ballot == name and sheet.marks.has(swap.contest))
    and expected.sheets.any(sheet => sheet.ballot != name and sheet.marks.has(swap.contest))
}

// Adjusts the expected count, which is much quicker than counting the deck again for each suspect.
fn count_after(expected: Expected, fault: Fault, total: Total) -> Int {
  proved require is_possible(expected, fault) and expected.totals.has(total)
  claim result == recount(expected.sheets, fault, total)

  count = expected.totals[total]
  match fault {
    :missed(at) => if adds_to(expected.sheets[at], total) { count - 1 } else { count }
    :doubled(at) => if adds_to(expected.sheets[at], total) { count + 1 } else { count }
    :stack_doubled => 2 * count
    :swapped(Swap { contest, first, second, ballot }) => {
      one = Total.contest(contest, :candidate(first))
      other = Total.contest(contest, :candidate(second))
      if total != one and total != other { return count }
      rival = if total == one { other } else { one }
      name = ballot else return expected.totals[rival]
      count - expected.count_on(name, total) + expected.count_on(name, rival)
    }
  }
}

// Whether a scanner with this fault would report exactly these totals, no more and no fewer.
pub spec fn would_report(expected: Expected, fault: Fault, reported: Totals) -> Bool {
  is_about(expected, fault)
    and (every total, _ in reported { expected.totals.has(total) })
    and every total, _ in expected.totals {
      reported.get(total) is some(count) and count == recount(expected.sheets, fault, total)
    }
}

// The fault names no sheet or candidate that the deck doesn't have. The claims don't rely on
// `is_possible` for this, or a slip there could drop a whole kind of fault unnoticed.
spec fn is_about(expected: Expected, fault: Fault) -> Bool {
  (if fault is :missed(at) | :doubled(at) { expected.sheets.get(at) is not none })
    and if fault is :swapped(Swap { contest, first, second, ballot }) {
      expected.totals.get(:contest(contest, :candidate(first))) is not none
        and expected.totals.get(:contest(contest, :candidate(second))) is not none
        and if ballot is some(name) { deck.shares(expected.sheets, name, contest) }
    }
}

// Counts the sheets one by one, as they'd really go through the scanner with this fault.
spec fn recount(sheets: [Sheet], fault: Fault, total: Total) -> Int {
  match fault {
    :missed(at) if at < sheets.size => tally(sheets[..at] + sheets[at + 1..], total)
    :doubled(at) if at < sheets.size => tally(sheets + [sheets[at]], total)
    :missed(_) | :doubled(_) => tally(sheets, total)
    :stack_doubled => tally(sheets + sheets, total)
    :swapped(swap) => sheets.count(sheet => adds_to(sheet, source_of(total, swap, sheet)))
  }
}

// The total whose marks on this sheet are counted as `total`.
spec fn source_of(total: Total, swap: Swap, sheet: Sheet) -> Total {
  if swap.ballot is some(name) and name != sheet.ballot { return total }
  match total {
    :contest(name, :candidate(person)) if name == swap.contest and person == swap.first =>
      :contest(name, :candidate(swap.second))
    :contest(name, :candidate(person)) if name == swap.contest and person == swap.second =>
      :contest(name, :candidate(swap.first))
    else => total
  }
}

spec fn tally(sheets: [Sheet], total: Total) -> Int { sheets.count(sheet => adds_to(sheet, total)) }

// Candidates in one contest who expect the same count, so that swapping them wouldn't show. That's
// in the whole deck, unless `ballot` names one of several that have the contest.
pub data Tie { contest: Text, ballot: Text? = none, count: Size, candidates: List<Text> }

// Those in the whole deck come first.
pub fn ties(expected: Expected) -> List<Tie> {
  var groups = Map<(Text, Text?, Size), Tie>()
  for total, whole in expected.totals {
    :contest(contest, :candidate(name)) = total else continue
    var counts = Map<Text?, Size>()
    for ballot in deck.ballots_sharing(expected.sheets, contest) { counts[some(ballot)] = 0 }
    if not counts.is_empty() {
      for sheet in expected.sheets {
        if adds_to(sheet, total) { counts[some(sheet.ballot)] += 1 }
      }
    }

    counts[none] = whole
    for ballot, count in counts {
      groups.get_or_insert((contest, ballot, count), Tie {
        contest,
        ballot,
        count,
        candidates: [],
      }).candidates.push(name)
    }
  }

  groups.values().filter(tie => tie.candidates.size > 1).sorted_by(tie => tie.ballot is not none)
}
