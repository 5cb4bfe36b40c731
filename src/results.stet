// The file of totals that a scanner writes after a run, and how it differs from what was expected.
import json { Json }
import ./ballot
import ./rows { Invalid, Row }
import ./totals { Total, Totals }

const sheets_word = "(sheets)"

pub fn parse(contents: [u8]) -> Totals {
  var reported = Totals()
  for row in rows.read_rows(contents, ["contest", "choice", "count"]) {
    [contest, choice, digits] = row.cells else panic("a row has a cell for each column")
    total =
      total_named(contest, choice) else fail row.invalid("a contest and a choice are both needed")
    count = parse_count(digits) else fail row.invalid("\"{digits}\" isn't a count")

    // Keeping either of two counts could hide the wrong one.
    if reported.has(total) {
      fail row.invalid("there's already a count for {total.label()}")
    }

    reported[total] = count
  }

  reported
}

fn total_named(contest: Str, choice: Str) -> Total? {
  if contest.is_empty() {
    return if choice == sheets_word { :sheets } else { none }
  }

  if choice.is_empty() { return none }
  if choice == ballot.blank_word { return :contest(contest, :blank) }
  if choice == ballot.overvote_word { return :contest(contest, :overvote) }
  :contest(contest, :candidate(choice))
}

fn parse_count(digits: Str) -> Size? { Size.of(try digits.parse_digits(10)) }

// `expected` is none for a total that isn't on the ballot, and `reported` for one that the scanner
// left out. Neither is the same as zero.
pub type Difference {
  pub readonly total: Total,
  pub readonly expected: Size?,
  pub readonly reported: Size?,
}
  claim @expected != @reported

pub Difference is Json

pub fn differences(expected: Totals, reported: Totals) -> List<Difference> {
  claim result.is_empty() == (expected == reported)
  claim lists_differences(result, expected, reported)

  var found = List<Difference>()
  for total, count in expected {
    invariant are_real(found, expected, reported)
    invariant found.is_empty()
      == every done, wanted in expected { _rest.has(done) or reported.get(done) == some(wanted) }
    invariant every done, wanted in expected {
      _rest.has(done) or reported.get(done) == some(wanted) or is_listed(found, done)
    }

    if reported.get(total) != some(count) {
      found.push(Difference { total, expected: count, reported: reported.get(total) })
    }
  }

  spec has_all_expected = found.is_empty()
  for total, count in reported {
    invariant are_real(found, expected, reported)
    invariant found.is_empty()
      == (has_all_expected and every done, _ in reported { _rest.has(done) or expected.has(done) })
    invariant every done: Total {
      (_rest.has(done) and not expected.has(done))
        or expected.get(done) == reported.get(done)
        or is_listed(found, done)
    }

    if not expected.has(total) {
      found.push(Difference { total, expected: none, reported: count })
    }
  }

  found
}

// Every total that differs is listed with its real counts, and no other is.
pub spec fn lists_differences(found: [Difference], expected: Totals, reported: Totals) -> Bool {
  are_real(found, expected, reported) and every total: Total {
    expected.get(total) == reported.get(total) or is_listed(found, total)
  }
}

spec fn are_real(found: [Difference], expected: Totals, reported: Totals) -> Bool {
  every listed in found {
    listed.expected == expected.get(listed.total)
      and listed.reported == reported.get(listed.total)
      and listed.expected != listed.reported
  }
}

spec fn is_listed(found: [Difference], total: Total) -> Bool {
  any listed in found { listed.total == total }
}

pub fn Difference.describe(self) -> Text {
  detail = match (@expected, @reported) {
    (some(expected), some(reported)) => "expected {expected}, got {reported}"
    (some(expected), none) => "expected {expected}, but it isn't in the file"
    (none, some(reported)) => "got {reported}, but it isn't on the ballot"
    (none, none) => panic("a difference has a count on at least one side")
  }

  "{@total.label()} - {detail}"
}
