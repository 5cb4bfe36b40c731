// Looks for two feeding slips, on different sheets, that would together produce exactly the totals
// that a scanner reported. A deck has too many pairs of sheets to try, so this works out how each
// sheet's partner would have to count, and looks that up.
part proofs/slips

import ./deck { Sheet }
import ./totals { Expected, Total, Totals, adds_to }

// `change` is what the slip does to each total that the sheet adds to.
pub table Slip | change: Int | words: Str {
  missed       | -1          | "missed"
  doubled      | 1           | "counted twice"
}

// A slip with any one of these sheets, which count alike. They're given by their positions.
pub data Side { slip: Slip, sheets: List<Size> }

// If both slips are among the same sheets, the two sides are equal.
pub data Pair { first: Side, second: Side }

// What a sheet adds to each of the deck's totals, in their order.
type Profile = List<Int>

// Those with the earliest sheets come first.
pub fn pairs(expected: Expected, reported: Totals) -> List<Pair> {
  claim every pair in result { pair.accounts_for_all(expected, reported) }
  claim every slips: TwoSlips {
    if would_report(expected, slips, reported) { is_among(result, slips) }
  }

  names = expected.totals.keys()
  if not names.all(total => reported.has(total))
      or not reported.all((total, _) => expected.totals.has(total)) {
    return []
  }

  errors = names.map(total => reported[total] - expected.totals[total])
  profiles = expected.sheets.map(sheet => profile_of(sheet, names))
  prove every slips: TwoSlips {
    would_report(expected, slips, reported) == adds_up(profiles, errors, slips)
  } by {
    profiles_decide(expected, reported, names, errors, profiles, slips)
  }

  found = matching_pairs(profiles, errors)
  found.sorted_by(pair => (pair.first.sheets[0], pair.second.sheets[0]))
}

fn profile_of(sheet: Sheet, names: [Total]) -> Profile {
  claim is_profile(result, sheet, names)

  names.map(total => if adds_to(sheet, total) { 1 } else { 0 })
}

fn matching_pairs(profiles: [Profile], errors: [Int]) -> List<Pair> {
  proved require every profile in profiles { profile.size == errors.size }
  claim every pair in result { is_match(profiles, errors, pair) }
  claim every slips: TwoSlips {
    if adds_up(profiles, errors, slips) { is_among(result, slips) }
  }

  alike = by_profile(profiles)
  var found = List<Pair>()
  for profile, _ in alike {
    invariant every slips: TwoSlips {
      if adds_up(profiles, errors, slips)
          and leads(alike, profiles, slips)
          and not _rest.has(profiles[slips.at]) {
        any pair in found { pair.names(slips) }
      }
    }

    for slip in Slip.all {
      for other_slip in Slip.all {
        if pair_from(alike, profiles, errors, profile, slip, other_slip) is some(pair) {
          found.push(pair)
        }
      }
    }
  }

  prove every slips: TwoSlips {
    if adds_up(profiles, errors, slips) {
      adds_up(profiles, errors, slips.mirrored())
        and (leads(alike, profiles, slips) or leads(alike, profiles, slips.mirrored()))
    }
  }

  found
}

// The pair whose first slip is with a sheet that has this profile. Each pair would turn up from
// both of its sides, so it's only given from the earlier.
fn pair_from(
  alike: Map<Profile, List<Size>>,
  profiles: [Profile],
  errors: [Int],
  profile: Profile,
  slip: Slip,
  other_slip: Slip,
) -> Pair? {
  proved require are_grouped(alike, profiles) and alike.has(profile)
  proved require every each in profiles { each.size == errors.size }
  claim if result is some(pair) { is_match(profiles, errors, pair) }
  claim every slips: TwoSlips {
    if adds_up(profiles, errors, slips)
        and leads(alike, profiles, slips)
        and profiles[slips.at] == profile
        and slips.slip == slip
        and slips.other_slip == other_slip {
      result is some(pair) and pair.names(slips)
    }
  }

  sheets = alike[profile]
  partner =
    List.filled_by(errors.size, at => (errors[at] - slip.change * profile[at]) * other_slip.change)
  prove every slips: TwoSlips {
    if adds_up(profiles, errors, slips)
        and profiles[slips.at] == profile
        and slips.slip == slip
        and slips.other_slip == other_slip {
      profiles[slips.other_at] == partner
    }
  }

  others = try alike.get(partner)
  if sheets[0] > others[0] or (sheets[0] == others[0] and sheets.size == 1) { return none }
  pair = Pair { first: Side { slip, sheets }, second: Side { slip: other_slip, sheets: others } }

  pair
}

fn by_profile(profiles: [Profile]) -> Map<Profile, List<Size>> {
  claim are_grouped(result, profiles)

  var alike = Map<Profile, List<Size>>()
  for at, profile in profiles {
    invariant are_grouped(alike, profiles[..at])

    alike.get_or_insert(profile, []).push(at)
  }

  alike
}

// One slip with the sheet at `at`, and another with the sheet at `other_at`.
pub data TwoSlips { slip: Slip, at: Size, other_slip: Slip, other_at: Size }

pub spec fn TwoSlips.mirrored(self) -> TwoSlips {
  TwoSlips { slip: @other_slip, at: @other_at, other_slip: @slip, other_at: @at }
}

// Whether a scanner would then report exactly these totals, no more and no fewer.
pub spec fn would_report(expected: Expected, slips: TwoSlips, reported: Totals) -> Bool {
  slips.are_within(expected.sheets.size)
    and (every total, _ in reported { expected.totals.has(total) })
    and every total, _ in expected.totals {
      reported.get(total) is some(count) and count == recount(expected.sheets, slips, total)
    }
}

spec fn TwoSlips.are_within(self, size: Int) -> Bool {
  @at != @other_at and @at < size and @other_at < size
}

// Counts each sheet as often as it would go through the scanner.
spec fn recount(sheets: [Sheet], slips: TwoSlips, total: Total) -> Int {
  last = sheets.last() else return 0
  recount(sheets[..sheets.size - 1], slips, total)
    + if adds_to(last, total) { slips.times_fed(sheets.size - 1) } else { 0 }
}

spec fn TwoSlips.times_fed(self, at: Int) -> Int {
  if at != @at and at != @other_at { return 1 }
  if (if at == @at { @slip } else { @other_slip }) is :missed { 0 } else { 2 }
}

pub spec fn Pair.names(self, slips: TwoSlips) -> Bool {
  slips.at != slips.other_at
    and @first.slip == slips.slip
    and @first.sheets.has(slips.at)
    and @second.slip == slips.other_slip
    and @second.sheets.has(slips.other_at)
}

// It names two slips, and any two that it names would give exactly the reported totals.
pub spec fn Pair.accounts_for_all(self, expected: Expected, reported: Totals) -> Bool {
  @names(@example()) and every slips: TwoSlips {
    if @names(slips) { would_report(expected, slips, reported) }
  }
}

spec fn Pair.example(self) -> TwoSlips {
  at = @first.sheets.first() else 0
  other_at = @second.sheets.first_where(other => other != at) else 0
  TwoSlips { slip: @first.slip, at, other_slip: @second.slip, other_at }
}

pub spec fn is_among(found: [Pair], slips: TwoSlips) -> Bool {
  any pair in found { pair.names(slips) or pair.names(slips.mirrored()) }
}
