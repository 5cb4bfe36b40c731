// The totals that a scanner keeps, and what a deck should bring them to.
import ./ballot { Contest }
import ./deck { Deck, Marks, Sheet }

// The name of one total.
pub type Total = sheets | contest(name: Text, choice: Choice)

// An overvote is a contest with more marks than it allows.
pub type Choice = candidate(Text) | blank | overvote

pub type Totals = Map<Total, Size>

pub fn Total.label(self) -> Text {
  match self {
    :sheets => "Sheets counted"
    :contest(name, :candidate(candidate)) => "{name}: {candidate}"
    :contest(name, :blank) => "{name}: left blank"
    :contest(name, :overvote) => "{name}: too many choices"
  }
}

pub fn counts_as(marks: Marks, choice: Choice) -> Bool {
  match choice {
    :candidate(name) => marks.candidates.size <= marks.vote_for and marks.candidates.has(name)
    :blank => marks.candidates.is_empty()
    :overvote => marks.candidates.size > marks.vote_for
  }
}

// Every contest is counted in exactly one way: as a blank, as an overvote, or for each of the
// candidates that are marked. Nobody gets a vote without a mark.
claim every marks: Marks {
  every name: Text {
    (counts_as(marks, :blank) == (marks.candidates.size == 0))
      and (counts_as(marks, :overvote) == (marks.candidates.size > marks.vote_for))
      and counts_as(marks, :candidate(name))
        == (marks.candidates.has(name) and not counts_as(marks, :overvote))
  }
}

// Whether feeding this sheet adds one to that total. It never adds more.
pub fn adds_to(sheet: Sheet, total: Total) -> Bool {
  claim if total is :sheets { result }
  claim if total is :contest(name, _) and not sheet.marks.has(name) { not result }
  claim every name, marks in sheet.marks {
    if total is :contest(contest, choice) and contest == name { result == counts_as(marks, choice) }
  }

  match total {
    :sheets => true
    :contest(name, choice) => sheet.marks.get(name) is some(marks) and counts_as(marks, choice)
  }
}

// Every total that a scanner has to report for this deck, including those that stay at zero.
fn required(stack: Deck) -> List<Total> {
  claim every total: Total { result.has(total) == is_on_ballot(stack.contests, total) }

  var names: List<Total> = [:sheets]
  for name, contest in stack.contests {
    invariant every total: Total {
      names.has(total)
        == (is_on_ballot(stack.contests, total)
          and not (total is :contest(later, _) and _rest.has(later)))
    }

    names += contest_totals(name, contest.candidates)
  }

  names
}

fn contest_totals(name: Text, candidates: [Text]) -> List<Total> {
  claim every total: Total {
    result.has(total)
      == (total is :contest(other, choice) and other == name and is_offered(candidates, choice))
  }

  candidates.map(candidate => Total.contest(name, :candidate(candidate)))
    + [Total.contest(name, :blank), Total.contest(name, :overvote)]
}

spec fn is_on_ballot(contests: Map<Text, Contest>, total: Total) -> Bool {
  match total {
    :sheets => true
    :contest(name, choice) =>
      contests.get(name) is some(contest) and is_offered(contest.candidates, choice)
  }
}

spec fn is_offered(candidates: [Text], choice: Choice) -> Bool {
  if choice is :candidate(name) { candidates.has(name) } else { true }
}

// A deck together with the totals that it should produce.
pub type Expected {
  pub readonly sheets: List<Sheet>,
  pub readonly contests: Map<Text, Contest>,
  pub readonly totals: Totals,
}
  claim every total, count in @totals { count == @sheets.count(sheet => adds_to(sheet, total)) }
  claim every total: Total { @totals.has(total) == is_on_ballot(@contests, total) }

pub fn Expected.new(stack: Deck) -> Expected {
  claim result.sheets == stack.sheets and result.contests == stack.contests

  // No total goes unchecked, and none is made up.
  claim every total: Total {
    result.totals.has(total) == is_on_ballot(stack.contests, total)
  }

  var totals = Totals()
  for total in required(stack) {
    totals[total] = stack.sheets.count(sheet => adds_to(sheet, total))
  }

  Expected { sheets: stack.sheets, contests: stack.contests, totals }
}

// What each of several decks should give, by the deck's name.
pub type Decks = Map<Text, Frozen<Expected>>

// What the sheets of one ballot add to a total.
pub fn Expected.count_on(self, ballot: Text, total: Total) -> Size {
  @sheets.count(sheet => sheet.ballot == ballot and adds_to(sheet, total))
}
