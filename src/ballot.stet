// A ballot definition: its contests, their candidates, and how many of them a voter may choose.
import ./rows { Invalid, Row }

// A result file has these in place of a candidate, so no candidate can be called that.
pub const blank_word = "(blank)"
pub const overvote_word = "(overvote)"

// A deck puts this between the candidates that are marked in one contest.
pub const mark_separator = ';'

pub type VoteFor = Int where it >= 1

pub data Contest { vote_for: VoteFor, candidates: List<Text> }

// The contests are by name, in the order of the file.
pub data Ballot { contests: Map<Text, Contest> }

pub fn parse(contents: [u8]) -> Ballot {
  var contests = Map<Text, Contest>()
  for row in rows.read_rows(contents, ["contest", "vote_for", "candidate"]) {
    add_candidate(edit contests, row)
  }

  if contests.is_empty() { fail Invalid { reason: "it has no contests" } }
  Ballot { contests }
}

fn add_candidate(edit contests: Map<Text, Contest>, row: Row) {
  [name, limit, candidate] = row.cells else panic("a row has a cell for each column")
  if name.is_empty() or candidate.is_empty() {
    fail row.invalid("a contest and a candidate are both needed")
  }

  if candidate == blank_word or candidate == overvote_word or candidate.has(mark_separator) {
    fail row.invalid("a candidate can't be called {candidate}")
  }

  vote_for = parse_vote_for(limit) else fail row.invalid("vote_for must be a number from 1 up")
  edit contest = contests.get_or_insert(name, Contest { vote_for, candidates: [] })
  if contest.vote_for != vote_for {
    fail row.invalid("{name} was vote-for-{contest.vote_for} on an earlier line")
  }

  if contest.candidates.has(candidate) { fail row.invalid("{candidate} is in {name} twice") }
  contest.candidates.push(candidate)
}

fn parse_vote_for(text: Str) -> VoteFor? { VoteFor.of(try text.parse_digits(10)) }
