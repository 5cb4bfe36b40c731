// Finds the swaps that a deck couldn't show, so that staff can be warned.
import ./deck
import ./totals { Expected, adds_to }

// Candidates in one contest who expect the same count, so that swapping them wouldn't show. That's
// in the whole deck, unless `ballot` names one of several that have the contest.
pub data Tie { contest: Text, ballot: Text? = none, count: Size, candidates: List<Text> }

// Those in the whole deck come first.
pub fn find(expected: Expected) -> List<Tie> {
  var groups = Map<(Text, Text?, Size), Tie>()
  for total, whole in expected.totals {
    :contest(contest, :candidate(name)) = total else continue
    var counts = Map<Text?, Size>()
    for ballot in deck.ballots_sharing(expected.sheets, contest) { counts[some(ballot)] = 0 }
    if not counts.is_empty() {
      for sheet in expected.sheets {
        if adds_to(sheet, total) { counts[some(sheet.ballot)] += 1 }
      }
    }

    counts[none] = whole
    for ballot, count in counts {
      groups.get_or_insert((contest, ballot, count), Tie {
        contest,
        ballot,
        count,
        candidates: [],
      }).candidates.push(name)
    }
  }

  groups.values().filter(tie => tie.candidates.size > 1).sorted_by(tie => tie.ballot is not none)
}
