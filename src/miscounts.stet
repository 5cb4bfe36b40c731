// Looks for a miscount that would produce exactly the totals that a scanner reported. In a miscount
// every mark is read rightly, but is counted too often, not at all or for another candidate.
import ./deck { Sheet }
import ./totals { Expected, Total, Totals, adds_to }

// Two candidates who get each other's votes. That's on every ballot, unless `ballot` names one of
// several that have the contest.
pub data Swap { contest: Text, first: Text, second: Text, ballot: Text? = none }

// A sheet is given by its position in the deck.
pub type Miscount = missed(sheet: Size) | doubled(sheet: Size) | stack_doubled | swapped(Swap)

// Returns the miscounts that each account for the whole difference by themselves.
pub fn find(expected: Expected, reported: Totals) -> List<Miscount> {
  claim every miscount in result { would_report(expected, miscount, reported) }
  claim if expected.totals == reported { result.is_empty() }
  claim if expected.totals != reported {
    every miscount: Miscount {
      if would_report(expected, miscount, reported) { is_among(result, miscount) }
    }
  }

  if expected.totals == reported { return [] }
  prove every miscount: Miscount {
    if would_report(expected, miscount, reported) {
      would_report(expected, miscount.mirrored(), reported)
    }
  }

  guesses = suspects(expected, reported)
  prove every miscount: Miscount {
    if would_report(expected, miscount, reported) { is_among(guesses, miscount) }
  } by {
    if miscount is :missed(at) | :doubled(at) { prove at < expected.sheets.size }
  }

  guesses.filter(miscount => accounts_for(expected, miscount, reported))
}

spec fn is_among(miscounts: [Miscount], miscount: Miscount) -> Bool {
  miscounts.has(miscount) or miscounts.has(miscount.mirrored())
}

// A swap is the same miscount whichever candidate comes first.
pub spec fn Miscount.mirrored(self) -> Miscount {
  if self is :swapped(swap) {
    :swapped(Swap { ..swap, first: swap.second, second: swap.first })
  } else {
    self
  }
}

// These are only guesses, and `accounts_for` decides.
fn suspects(expected: Expected, reported: Totals) -> List<Miscount> {
  claim result.has(:stack_doubled)
  claim every at in 0..expected.sheets.size { result.has(:missed(at)) and result.has(:doubled(at)) }
  claim every miscount: Miscount {
    if is_visible_swap(expected, miscount, reported) { is_among(result, miscount) }
  }

  var miscounts: List<Miscount> = [:stack_doubled] + suspected_swaps(expected, reported)
  for at in 0..expected.sheets.size {
    miscounts.push(:missed(at))
    miscounts.push(:doubled(at))
  }

  miscounts
}

spec fn is_visible_swap(expected: Expected, miscount: Miscount, reported: Totals) -> Bool {
  miscount is :swapped(_)
    and expected.totals != reported
    and would_report(expected, miscount, reported)
}

fn suspected_swaps(expected: Expected, reported: Totals) -> List<Miscount> {
  claim every miscount: Miscount {
    if is_visible_swap(expected, miscount, reported) { is_among(result, miscount) }
  }

  swap = suspected_swap(expected, reported) else return []
  ballots = deck.ballots_sharing(expected.sheets, swap.contest)
  [Miscount.swapped(swap)] + ballots.map(ballot => Miscount.swapped(Swap { ..swap, ballot }))
}

// Says which candidates, and leaves open on which ballots.
fn suspected_swap(expected: Expected, reported: Totals) -> Swap? {
  claim if result is some(found) { found.ballot is none }
  claim every miscount: Miscount {
    if miscount is :swapped(swap) and is_visible_swap(expected, miscount, reported) {
      result is some(found)
        and (miscount == :swapped(Swap { ..found, ballot: swap.ballot })
          or miscount.mirrored() == :swapped(Swap { ..found, ballot: swap.ballot }))
    }
  }

  wrong = expected.totals.keys().filter(total => reported.get(total) != expected.totals.get(total))

  // A swap that shows at all makes its two totals wrong, and no other.
  prove every miscount: Miscount {
    if miscount is :swapped(Swap { contest, first, second, .. })
        and is_visible_swap(expected, miscount, reported) {
      wrong.size == 2
        and wrong.has(:contest(contest, :candidate(first)))
        and wrong.has(:contest(contest, :candidate(second)))
        and first != second
    }
  } by {
    if miscount is :swapped(swap) {
      spec one = Total.contest(swap.contest, :candidate(swap.first))
      spec other = Total.contest(swap.contest, :candidate(swap.second))
      only_moves_votes(expected.sheets, swap)
      prove every total in wrong { total == one or total == other }
      prove wrong.has(one) and wrong.has(other)
      prove every i in 0..wrong.size {
        every j in 0..i { wrong[i] != wrong[j] }
      }

      prove if wrong.size > 2 {
        wrong[0] != wrong[1] and wrong[1] != wrong[2] and wrong[0] != wrong[2]
      }
    }
  }

  [:contest(contest, :candidate(first)), :contest(_, :candidate(second))] = wrong else return none
  Swap { contest, first, second }
}

// What one of the two candidates gains, the other loses, and every other total stays as it was.
proof fn only_moves_votes(sheets: [Sheet], swap: Swap) {
  spec one = Total.contest(swap.contest, :candidate(swap.first))
  spec other = Total.contest(swap.contest, :candidate(swap.second))
  claim recount(sheets, :swapped(swap), one) + recount(sheets, :swapped(swap), other)
    == tally(sheets, one) + tally(sheets, other)
  claim every total: Total {
    if total != one and total != other {
      recount(sheets, :swapped(swap), total) == tally(sheets, total)
    }
  }
}

fn accounts_for(expected: Expected, miscount: Miscount, reported: Totals) -> Bool {
  claim result == would_report(expected, miscount, reported)

  is_possible(expected, miscount)
    and expected.totals.all(
      (total, _) => reported.get(total) is some(count)
        and count == count_after(expected, miscount, total)
    )
    and reported.all((total, _) => expected.totals.has(total))
}

fn is_possible(expected: Expected, miscount: Miscount) -> Bool {
  match miscount {
    :missed(at) | :doubled(at) => at < expected.sheets.size
    :stack_doubled => true
    :swapped(swap) => is_possible_swap(expected, swap)
  }
}

fn is_possible_swap(expected: Expected, swap: Swap) -> Bool {
  has_both = expected.totals.has(:contest(swap.contest, :candidate(swap.first)))
    and expected.totals.has(:contest(swap.contest, :candidate(swap.second)))
  name = swap.ballot else return has_both
  has_both
    and expected.sheets.any(sheet => sheet.ballot == name and sheet.marks.has(swap.contest))
    and expected.sheets.any(sheet => sheet.ballot != name and sheet.marks.has(swap.contest))
}

// Adjusts the expected count, which is much quicker than counting the deck again for each suspect.
fn count_after(expected: Expected, miscount: Miscount, total: Total) -> Int {
  proved require is_possible(expected, miscount) and expected.totals.has(total)
  claim result == recount(expected.sheets, miscount, total)

  count = expected.totals[total]
  match miscount {
    :missed(at) => if adds_to(expected.sheets[at], total) { count - 1 } else { count }
    :doubled(at) => if adds_to(expected.sheets[at], total) { count + 1 } else { count }
    :stack_doubled => 2 * count
    :swapped(Swap { contest, first, second, ballot }) => {
      one = Total.contest(contest, :candidate(first))
      other = Total.contest(contest, :candidate(second))
      if total != one and total != other { return count }
      rival = if total == one { other } else { one }
      name = ballot else return expected.totals[rival]
      count - expected.count_on(name, total) + expected.count_on(name, rival)
    }
  }
}

// Whether a scanner with this miscount would report exactly these totals, no more and no fewer.
pub spec fn would_report(expected: Expected, miscount: Miscount, reported: Totals) -> Bool {
  is_about(expected, miscount)
    and (every total, _ in reported { expected.totals.has(total) })
    and every total, _ in expected.totals {
      reported.get(total) is some(count) and count == recount(expected.sheets, miscount, total)
    }
}

// The miscount names no sheet or candidate that the deck doesn't have. The claims don't rely on
// `is_possible` for this, or a slip there could drop a whole kind of miscount unnoticed.
spec fn is_about(expected: Expected, miscount: Miscount) -> Bool {
  (if miscount is :missed(at) | :doubled(at) { expected.sheets.get(at) is not none })
    and if miscount is :swapped(Swap { contest, first, second, ballot }) {
      expected.totals.get(:contest(contest, :candidate(first))) is not none
        and expected.totals.get(:contest(contest, :candidate(second))) is not none
        and if ballot is some(name) { deck.shares(expected.sheets, name, contest) }
    }
}

// Counts the sheets one by one, as they'd really go through the scanner with this miscount.
spec fn recount(sheets: [Sheet], miscount: Miscount, total: Total) -> Int {
  match miscount {
    :missed(at) if at < sheets.size => tally(sheets[..at] + sheets[at + 1..], total)
    :doubled(at) if at < sheets.size => tally(sheets + [sheets[at]], total)
    :missed(_) | :doubled(_) => tally(sheets, total)
    :stack_doubled => tally(sheets + sheets, total)
    :swapped(swap) => sheets.count(sheet => adds_to(sheet, source_of(total, swap, sheet)))
  }
}

// The total whose marks on this sheet are counted as `total`.
spec fn source_of(total: Total, swap: Swap, sheet: Sheet) -> Total {
  if swap.ballot is some(name) and name != sheet.ballot { return total }
  match total {
    :contest(name, :candidate(person)) if name == swap.contest and person == swap.first =>
      :contest(name, :candidate(swap.second))
    :contest(name, :candidate(person)) if name == swap.contest and person == swap.second =>
      :contest(name, :candidate(swap.first))
    else => total
  }
}

spec fn tally(sheets: [Sheet], total: Total) -> Int { sheets.count(sheet => adds_to(sheet, total)) }
