// Looks for two feeding slips, on different sheets, that would together produce exactly the totals
// that a scanner reported. A deck has too many pairs of sheets to try, so this works out how each
// sheet's partner would have to count, and looks that up.
import ./deck { Sheet }
import ./totals { Expected, Total, Totals, adds_to }

// `change` is what the slip does to each total that the sheet adds to.
pub table Slip | change: Int | words: Str {
  missed       | -1          | "missed"
  doubled      | 1           | "counted twice"
}

// A slip with any one of these sheets, which count alike. They're given by their positions.
pub data Side { slip: Slip, sheets: List<Size> }

// If both slips are among the same sheets, the two sides are equal.
pub data Pair { first: Side, second: Side }

// What a sheet adds to each of the deck's totals, in their order.
type Profile = List<Int>

// Those with the earliest sheets come first.
pub fn pairs(expected: Expected, reported: Totals) -> List<Pair> {
  names = expected.totals.keys()
  if not names.all(total => reported.has(total))
      or not reported.all((total, _) => expected.totals.has(total)) {
    return []
  }

  errors = names.map(total => reported[total] - expected.totals[total])
  alike = by_profile(expected.sheets, names)
  var found = List<Pair>()
  for profile, sheets in alike {
    for slip in Slip.all {
      for other_slip in Slip.all {
        others = alike.get(partner(errors, profile, slip, other_slip)) else continue

        // A pair turns up from both of its sides, and is kept from the earlier.
        if sheets[0] < others[0] or (sheets[0] == others[0] and sheets.size > 1) {
          found.push(Pair {
            first: Side { slip, sheets },
            second: Side { slip: other_slip, sheets: others },
          })
        }
      }
    }
  }

  found.sorted_by(pair => (pair.first.sheets[0], pair.second.sheets[0]))
}

fn by_profile(sheets: [Sheet], names: [Total]) -> Map<Profile, List<Size>> {
  var alike = Map<Profile, List<Size>>()
  for at, sheet in sheets { alike.get_or_insert(profile_of(sheet, names), []).push(at) }
  alike
}

fn profile_of(sheet: Sheet, names: [Total]) -> Profile {
  names.map(total => if adds_to(sheet, total) { 1 } else { 0 })
}

// How the second sheet has to count, to make up the errors that the first slip leaves.
fn partner(errors: [Int], profile: Profile, slip: Slip, other_slip: Slip) -> Profile {
  List.filled_by(errors.size, at => (errors[at] - slip.change * profile[at]) * other_slip.change)
}
