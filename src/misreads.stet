// Looks for a way of misreading one contest that would produce exactly the totals that a scanner
// reported. Each is tried by counting the marks again as they'd have been read.
import ./ballot { VoteFor }
import ./deck { Marks, Sheet }
import ./results
import ./totals { Choice, Expected, Totals, counts_as }

// The only contest whose totals are wrong. `errors` says how far each of them is above the expected
// count.
pub data Gap { contest: Text, candidates: List<Text>, errors: Map<Choice, Int> }

// This is none if anything else is wrong, since no misreading could then account for it all.
pub fn find_gap(expected: Expected, reported: Totals) -> Gap? {
  wrong = results.differences(expected.totals, reported)
  :contest(contest, _) = (try wrong.first()).total else return none
  if not wrong.all(difference => {
    difference.total is :contest(name, _)
      and name == contest
      and difference.expected is not none
      and difference.reported is not none
  }) {
    return none
  }

  var errors = Map<Choice, Int>()
  for total, count in expected.totals {
    if total is :contest(name, choice) and name == contest {
      errors[choice] = reported[total] - count
    }
  }

  Gap { contest, candidates: expected.contests[contest].candidates, errors }
}

// Whether reading the `actual` marks as `misread` would put every total out by just its error.
fn Gap.is_made_by(self, actual: [Marks], misread: [Marks]) -> Bool {
  @errors.all((choice, error) => {
    misread.count(marks => counts_as(marks, choice))
        - actual.count(marks => counts_as(marks, choice))
      == error
  })
}

pub fn Gap.lost(self) -> List<Choice> { @errors.keys().filter(choice => @errors[choice] < 0) }

pub fn Gap.gained(self) -> List<Choice> { @errors.keys().filter(choice => @errors[choice] > 0) }

// The positions of the sheets on which some other set of marks would account for the gap.
pub fn misread_sheets(expected: Expected, gap: Gap) -> List<Size> {
  var found = List<Size>()
  for at, sheet in expected.sheets {
    actual = sheet.marks.get(gap.contest) else continue
    if gap.is_made_by([actual], [suspected_marks(gap, actual)]) { found.push(at) }
  }

  found
}

// The gap says how the sheet must have been counted, so there's only one set of marks to try. If
// any set is an overvote, so is the one with every candidate in it.
fn suspected_marks(gap: Gap, actual: Marks) -> Marks {
  candidates = if gap.needs(actual, :overvote) {
    gap.candidates
  } else {
    gap.candidates.filter(name => gap.needs(actual, :candidate(name)))
  }

  Marks { vote_for: actual.vote_for, candidates }
}

// Whether these marks would have to be counted as this choice, if they alone were misread.
fn Gap.needs(self, actual: Marks, choice: Choice) -> Bool {
  @errors[choice] == if counts_as(actual, choice) { 0 } else { 1 }
}

pub table Sticking | word: Str {
  never_read       | "never"
  always_read      | "always"
}

// A candidate's oval that reads the same whether or not it's marked. That's on every ballot, unless
// `ballot` names one of several that have the contest.
pub data Oval { contest: Text, candidate: Text, sticking: Sticking, ballot: Text? }

pub fn stuck_ovals(expected: Expected, gap: Gap) -> List<Oval> {
  shared = deck.ballots_sharing(expected.sheets, gap.contest)
  (
    stuck_on(expected, gap, none) + shared.flat_map(name => stuck_on(expected, gap, name))
  ).sorted_by(oval => Int(oval.sticking))
}

fn stuck_on(expected: Expected, gap: Gap, ballot: Text?) -> List<Oval> {
  actual = marks_in(expected.sheets, gap.contest, ballot)
  var found = List<Oval>()
  for candidate in gap.candidates {
    for sticking in Sticking.all {
      oval = Oval { contest: gap.contest, candidate, sticking, ballot }
      if gap.is_made_by(actual, actual.map(marks => oval.read(marks))) { found.push(oval) }
    }
  }

  found
}

fn Oval.read(self, actual: Marks) -> Marks {
  var candidates = actual.candidates.filter(name => name != @candidate)
  if @sticking is :always_read { candidates.push(@candidate) }
  Marks { vote_for: actual.vote_for, candidates }
}

// The limits with which the contest could have been counted, in place of its own vote-for.
pub fn wrong_limits(expected: Expected, gap: Gap) -> List<VoteFor> {
  actual = marks_in(expected.sheets, gap.contest, none)
  var found = List<VoteFor>()
  for vote_for in 1..=gap.candidates.size {
    if gap.is_made_by(actual, actual.map(marks => Marks { ..marks, vote_for })) {
      found.push(vote_for)
    }
  }

  found
}

// What each sheet has in this contest, on one ballot or else on all.
fn marks_in(sheets: [Sheet], contest: Text, ballot: Text?) -> List<Marks> {
  var found = List<Marks>()
  for sheet in sheets {
    if ballot is some(name) and name != sheet.ballot { continue }
    if sheet.marks.get(contest) is some(marks) { found.push(marks) }
  }

  found
}
