// Looks for a way of misreading one contest that would produce exactly the totals that a scanner
// reported. Each is tried by counting the marks again as they'd have been read.
part proofs/misreads

import ./ballot { VoteFor }
import ./deck { Marks, Sheet }
import ./results
import ./totals { Choice, Expected, Total, Totals, adds_to, counts_as }

// The only contest whose totals are wrong. `errors` says how far each of them is above the expected
// count.
pub data Gap { contest: Text, candidates: List<Text>, errors: Map<Choice, Int> }

// This is none if anything else is wrong, since no misreading could then account for it all.
pub fn find_gap(expected: Expected, reported: Totals) -> Gap? {
  claim if result is some(gap) { gap.lies_between(expected, reported) }
  claim every misreading: Misreading {
    if expected.totals != reported and would_report(expected, misreading, reported) {
      result is some(gap) and gap.contest == misreading.contest()
    }
  }

  wrong = results.differences(expected.totals, reported)
  :contest(contest, _) = (try wrong.first()).total else return none
  if not wrong.all(difference => {
    difference.total is :contest(name, _)
      and name == contest
      and difference.expected is not none
      and difference.reported is not none
  }) {
    return none
  }

  errors = errors_in(contest, expected.totals, reported)
  Gap { contest, candidates: expected.contests[contest].candidates, errors }
}

fn errors_in(contest: Text, expected: Totals, reported: Totals) -> Map<Choice, Int> {
  claim every choice: Choice {
    result.has(choice) == expected.has(:contest(contest, choice))
  }

  claim every choice, error in result {
    reported.get(:contest(contest, choice)) is some(found)
      and error == found - expected[:contest(contest, choice)]
  }

  var errors = Map<Choice, Int>()
  for total, count in expected {
    invariant every choice: Choice {
      errors.has(choice)
        == (expected.has(:contest(contest, choice)) and not _rest.has(:contest(contest, choice)))
    }

    if total is :contest(name, choice) and name == contest {
      errors[choice] = reported[total] - count
    }
  }

  errors
}

// Whether reading the `actual` marks as `misread` would put every total out by just its error.
fn Gap.is_made_by(self, actual: [Marks], misread: [Marks]) -> Bool {
  claim result == every choice, error in @errors {
    count_as(misread, choice) - count_as(actual, choice) == error
  }

  @errors.all((choice, error) => {
    misread.count(marks => counts_as(marks, choice))
        - actual.count(marks => counts_as(marks, choice))
      == error
  })
}

pub fn Gap.lost(self) -> List<Choice> { @errors.keys().filter(choice => @errors[choice] < 0) }

pub fn Gap.gained(self) -> List<Choice> { @errors.keys().filter(choice => @errors[choice] > 0) }

// The positions of the sheets on which some other set of marks would account for the gap.
pub fn misread_sheets(expected: Expected, gap: Gap) -> List<Size> {
  proved require gap.is_in(expected)
  claim every at in result {
    any marked: List<Text> {
      gap.is_closed_by(expected, :on_sheet(gap.contest, at, marked))
    }
  }

  claim every at: Size {
    every marked: List<Text> {
      if gap.is_closed_by(expected, :on_sheet(gap.contest, at, marked)) { result.has(at) }
    }
  }

  var found = List<Size>()
  for at in 0..expected.sheets.size {
    if marks_seen_on(expected, gap, at) is not none { found.push(at) }
  }

  found
}

// The gap says how the sheet must have been counted, so there's only one set of marks to try. If
// any set is an overvote, so is the one with every candidate in it.
fn marks_seen_on(expected: Expected, gap: Gap, at: Size) -> List<Text>? {
  proved require gap.is_in(expected) and at < expected.sheets.size
  claim if result is some(marked) {
    gap.is_closed_by(expected, :on_sheet(gap.contest, at, marked))
  }

  claim every marked: List<Text> {
    if gap.is_closed_by(expected, :on_sheet(gap.contest, at, marked)) { result is not none }
  }

  actual = try expected.sheets[at].marks.get(gap.contest)
  is_overvote = gap.needs(actual, :overvote)
  seen = gap.candidates.filter(name => is_overvote or gap.needs(actual, :candidate(name)))
  prove every marked: List<Text> {
    gap.is_closed_by(expected, :on_sheet(gap.contest, at, marked))
      == gap.is_closed_on(actual, among(gap.candidates, marked))
  } by {
    one_sheet_differs(expected, gap, at, actual, marked)
  }

  prove among(gap.candidates, seen) == seen
  prove every marked: List<Text> {
    if gap.is_closed_on(actual, among(gap.candidates, marked)) { gap.is_closed_on(actual, seen) }
  } by {
    spec other = among(gap.candidates, marked)
    prove is_overvote == (other.size > actual.vote_for)
    prove if is_overvote { seen == gap.candidates and other.size <= seen.size }
    prove if not is_overvote {
      every name in gap.candidates { marked.has(name) == gap.needs(actual, :candidate(name)) }
    }

    prove if not is_overvote { seen == other }
  }

  misread = Marks { vote_for: actual.vote_for, candidates: seen }
  prove every choice: Choice {
    count_as([actual], choice)
      == if is_counted_as(actual.candidates, actual.vote_for, choice) { 1 } else { 0 }
  }

  prove every choice: Choice {
    count_as([misread], choice) == if is_counted_as(seen, actual.vote_for, choice) { 1 } else { 0 }
  }

  if gap.is_made_by([actual], [misread]) { seen } else { none }
}

spec fn among(candidates: [Text], marked: [Text]) -> [Text] {
  candidates.filter(name => marked.has(name))
}

// Whether these marks would have to be counted as this choice, if they alone were misread.
fn Gap.needs(self, actual: Marks, choice: Choice) -> Bool {
  @errors[choice] == if counts_as(actual, choice) { 0 } else { 1 }
}

pub table Sticking | word: Str {
  never_read       | "never"
  always_read      | "always"
}

// A candidate's oval that reads the same whether or not it's marked. That's on every ballot, unless
// `ballot` names one of several that have the contest.
pub data Oval { contest: Text, candidate: Text, sticking: Sticking, ballot: Text? }

pub fn stuck_ovals(expected: Expected, gap: Gap) -> List<Oval> {
  proved require gap.is_in(expected)
  claim every oval: Oval { result.has(oval) == gap.is_closed_by(expected, :stuck(oval)) }

  var found = stuck_on(expected, gap, none)
  shared = deck.ballots_sharing(expected.sheets, gap.contest)
  for at, name in shared {
    invariant every oval: Oval {
      found.has(oval)
        == (gap.is_closed_by(expected, :stuck(oval))
          and if oval.ballot is some(done) { shared[..at].has(done) })
    }

    found += stuck_on(expected, gap, name)
  }

  found.sorted_by(oval => Int(oval.sticking))
}

fn stuck_on(expected: Expected, gap: Gap, ballot: Text?) -> List<Oval> {
  proved require gap.is_in(expected)
  proved require if ballot is some(name) { deck.shares(expected.sheets, name, gap.contest) }
  claim every oval: Oval {
    result.has(oval) == (oval.ballot == ballot and gap.is_closed_by(expected, :stuck(oval)))
  }

  actual = marks_in(expected.sheets, gap.contest, ballot)
  var found = List<Oval>()
  for at, candidate in gap.candidates {
    invariant every oval: Oval {
      found.has(oval)
        == (oval.ballot == ballot
          and gap.candidates[..at].has(oval.candidate)
          and gap.is_closed_by(expected, :stuck(oval)))
    }

    dead = Oval { contest: gap.contest, candidate, sticking: :never_read, ballot }
    streaked = Oval { ..dead, sticking: :always_read }
    if is_stuck(expected, gap, actual, dead) { found.push(dead) }
    if is_stuck(expected, gap, actual, streaked) { found.push(streaked) }
  }

  found
}

fn is_stuck(expected: Expected, gap: Gap, actual: [Marks], oval: Oval) -> Bool {
  proved require actual == cells_of(expected.sheets, gap.contest, oval.ballot)
  proved require oval.contest == gap.contest and is_about(expected, :stuck(oval))
  claim result == gap.is_closed_by(expected, :stuck(oval))

  misread = actual.map(marks => oval.read(marks))
  prove every choice: Choice {
    count_as(misread, choice) == actual.count(
      marks => is_counted_as(seen_with(oval, marks.candidates), marks.vote_for, choice)
    )
  }

  prove every choice: Choice {
    recount(expected, :stuck(oval), choice) - tally(expected.sheets, gap.contest, choice)
      == count_as(misread, choice) - count_as(actual, choice)
  } by {
    only_its_cells_differ(expected.sheets, oval, choice)
  }

  gap.is_made_by(actual, misread)
}

fn Oval.read(self, actual: Marks) -> Marks {
  claim result.vote_for == actual.vote_for
    and result.candidates == seen_with(self, actual.candidates)

  var candidates = actual.candidates.filter(name => name != @candidate)
  if @sticking is :always_read { candidates.push(@candidate) }
  Marks { vote_for: actual.vote_for, candidates }
}

// The limits with which the contest could have been counted, in place of its own vote-for.
pub fn wrong_limits(expected: Expected, gap: Gap) -> List<VoteFor> {
  proved require gap.is_in(expected)
  claim every limit: VoteFor {
    result.has(limit) == gap.is_closed_by(expected, :wrong_limit(gap.contest, limit))
  }

  actual = marks_in(expected.sheets, gap.contest, none)
  var found = List<VoteFor>()
  for vote_for in 1..gap.candidates.size + 1 {
    invariant every done: VoteFor {
      found.has(done)
        == (done < vote_for and gap.is_closed_by(expected, :wrong_limit(gap.contest, done)))
    }

    misread = actual.map(marks => Marks { ..marks, vote_for })
    prove every choice: Choice {
      count_as(misread, choice)
        == actual.count(marks => is_counted_as(marks.candidates, vote_for, choice))
    }

    prove every choice: Choice {
      recount(expected, :wrong_limit(gap.contest, vote_for), choice) == count_as(misread, choice)
        and tally(expected.sheets, gap.contest, choice) == count_as(actual, choice)
    } by {
      cells_count_as_sheets(expected.sheets, gap.contest, vote_for, choice)
    }

    if gap.is_made_by(actual, misread) { found.push(vote_for) }
  }

  found
}

// What each sheet has in this contest, on one ballot or else on all.
fn marks_in(sheets: [Sheet], contest: Text, ballot: Text?) -> List<Marks> {
  claim result == cells_of(sheets, contest, ballot)

  var found = List<Marks>()
  for sheet in sheets {
    if ballot is some(name) and name != sheet.ballot { continue }
    if sheet.marks.get(contest) is some(marks) { found.push(marks) }
  }

  found
}

// One way of misreading a contest. On a sheet, just the candidates in `marked` were seen as marked.
pub type Misreading =
  | on_sheet(contest: Text, at: Size, marked: List<Text>)
  | stuck(Oval)
  | wrong_limit(contest: Text, limit: VoteFor)

pub spec fn Misreading.contest(self) -> Text {
  match self {
    :on_sheet(contest, _, _) | :wrong_limit(contest, _) => contest
    :stuck(oval) => oval.contest
  }
}

// Whether a scanner that misreads like this would report exactly these totals, no more and no
// fewer.
pub spec fn would_report(expected: Expected, misreading: Misreading, reported: Totals) -> Bool {
  is_about(expected, misreading)
    and (every total, _ in reported { expected.totals.has(total) })
    and every total, count in expected.totals {
      reported.get(total) is some(found)
        and found
          == if total is :contest(name, choice) and name == misreading.contest() {
            recount(expected, misreading, choice)
          } else {
            count
          }
    }
}

// It names nothing that the deck doesn't have.
spec fn is_about(expected: Expected, misreading: Misreading) -> Bool {
  expected.contests.get(misreading.contest()) is some(definition) and match misreading {
    :on_sheet(contest, at, _) => expected.sheets.get(at) is some(sheet) and sheet.marks.has(contest)
    :stuck(oval) => definition.candidates.has(oval.candidate)
      and if oval.ballot is some(name) { deck.shares(expected.sheets, name, oval.contest) }
    :wrong_limit(_, limit) => limit <= definition.candidates.size
  }
}

// Counts the contest again, with each sheet as it would be read.
spec fn recount(expected: Expected, misreading: Misreading, choice: Choice) -> Int {
  sheets = expected.sheets
  match misreading {
    :on_sheet(contest, at, marked) => {
      sheet = sheets.get(at) else return 0
      actual = sheet.marks.get(contest) else return 0
      definition = expected.contests.get(contest) else return 0
      seen = among(definition.candidates, marked)
      tally(sheets[..at] + sheets[at + 1..], contest, choice)
        + if is_counted_as(seen, actual.vote_for, choice) { 1 } else { 0 }
    }
    :stuck(oval) => sheets.count(sheet => is_counted_with(oval, sheet, choice))
    :wrong_limit(contest, limit) => sheets.count(sheet => {
      sheet.marks.get(contest) is some(actual) and is_counted_as(actual.candidates, limit, choice)
    })
  }
}

spec fn is_counted_with(oval: Oval, sheet: Sheet, choice: Choice) -> Bool {
  actual = sheet.marks.get(oval.contest) else return false
  seen = if is_on(sheet, oval.ballot) {
    seen_with(oval, actual.candidates)
  } else {
    actual.candidates
  }

  is_counted_as(seen, actual.vote_for, choice)
}

spec fn is_on(sheet: Sheet, ballot: Text?) -> Bool {
  ballot is none or ballot == some(sheet.ballot)
}

spec fn seen_with(oval: Oval, marked: [Text]) -> [Text] {
  others = marked.filter(name => name != oval.candidate)
  if oval.sticking is :always_read { others + [oval.candidate] } else { others }
}

// The usual rules for blanks and overvotes.
spec fn is_counted_as(seen: [Text], limit: Int, choice: Choice) -> Bool {
  if seen.size == 0 { return choice is :blank }
  if seen.size > limit { return choice is :overvote }
  choice is :candidate(name) and seen.has(name)
}

spec fn tally(sheets: [Sheet], contest: Text, choice: Choice) -> Int {
  sheets.count(sheet => adds_to(sheet, :contest(contest, choice)))
}

// The gap has each total of one of the deck's contests.
pub spec fn Gap.is_in(self, expected: Expected) -> Bool {
  expected.contests.get(@contest) is some(definition)
    and definition.candidates == @candidates
    and every choice: Choice {
      @errors.has(choice) == expected.totals.has(:contest(@contest, choice))
    }
}

// It's the entire difference.
pub spec fn Gap.lies_between(self, expected: Expected, reported: Totals) -> Bool {
  @is_in(expected)
    and (every total, _ in reported { expected.totals.has(total) })
    and every total, count in expected.totals {
      reported.get(total) is some(found)
        and if total is :contest(name, choice) and name == @contest {
          @errors.get(choice) is some(error) and error == found - count
        } else {
          found == count
        }
    }
}

pub spec fn Gap.is_closed_by(self, expected: Expected, misreading: Misreading) -> Bool {
  misreading.contest() == @contest
    and is_about(expected, misreading)
    and every choice, error in @errors {
      recount(expected, misreading, choice) - tally(expected.sheets, @contest, choice) == error
    }
}

pub proof fn closing_accounts_for_all(
  gap: Gap,
  expected: Expected,
  misreading: Misreading,
  reported: Totals,
) {
  require gap.lies_between(expected, reported) and misreading.contest() == gap.contest
  claim gap.is_closed_by(expected, misreading) == would_report(expected, misreading, reported)
}
