// Why it's enough to compare the profiles of the two sheets with the errors.
part of slips

spec fn is_profile(profile: [Int], sheet: Sheet, names: [Total]) -> Bool {
  profile.size == names.size and every at in 0..names.size {
    profile[at] == if adds_to(sheet, names[at]) { 1 } else { 0 }
  }
}

spec fn change(slip: Slip, count: Int) -> Int {
  if slip is :missed { -count } else { count }
}

spec fn adds_up(profiles: [Profile], errors: [Int], slips: TwoSlips) -> Bool {
  slips.are_within(profiles.size)
    and profiles[slips.at].size == errors.size
    and profiles[slips.other_at].size == errors.size
    and every at in 0..errors.size {
      errors[at]
        == change(slips.slip, profiles[slips.at][at])
          + change(slips.other_slip, profiles[slips.other_at][at])
    }
}

spec fn is_match(profiles: [Profile], errors: [Int], pair: Pair) -> Bool {
  pair.names(pair.example()) and every slips: TwoSlips {
    if pair.names(slips) { adds_up(profiles, errors, slips) }
  }
}

// Each profile has the positions of just the sheets that count that way, in order.
spec fn are_grouped(alike: Map<Profile, List<Size>>, profiles: [Profile]) -> Bool {
  (every at in 0..profiles.size { alike.get(profiles[at]) is some(sheets) and sheets.has(at) })
    and every profile, sheets in alike {
      sheets.size > 0
        and (sheets.size == 1 or sheets[0] < sheets[1])
        and every at in sheets { at < profiles.size and profiles[at] == profile }
    }
}

// The first slip's group of sheets starts no later than the other's.
spec fn leads(alike: Map<Profile, List<Size>>, profiles: [Profile], slips: TwoSlips) -> Bool {
  slips.are_within(profiles.size)
    and alike.get(profiles[slips.at]) is some([first, ..])
    and alike.get(profiles[slips.other_at]) is some([other, ..])
    and first <= other
}

proof fn only_two_sheets_differ(sheets: [Sheet], slips: TwoSlips, total: Total) {
  require slips.at != slips.other_at
  claim recount(sheets, slips, total)
    == sheets.count(sheet => adds_to(sheet, total))
      + (if slips.at < sheets.size and adds_to(sheets[slips.at], total) {
        change(slips.slip, 1)
      } else {
        0
      })
      + (if slips.other_at < sheets.size and adds_to(sheets[slips.other_at], total) {
        change(slips.other_slip, 1)
      } else {
        0
      })

  if sheets.size > 0 {
    only_two_sheets_differ(sheets[..sheets.size - 1], slips, total)
  }
}

proof fn profiles_decide(
  expected: Expected,
  reported: Totals,
  names: [Total],
  errors: [Int],
  profiles: [Profile],
  slips: TwoSlips,
) {
  require every total: Total {
    names.has(total) == expected.totals.has(total) and reported.has(total) == names.has(total)
  }

  require errors.size == names.size and profiles.size == expected.sheets.size
  require every at in 0..names.size {
    errors[at] == reported[names[at]] - expected.totals[names[at]]
  }

  require every at in 0..profiles.size { is_profile(profiles[at], expected.sheets[at], names) }
  claim would_report(expected, slips, reported) == adds_up(profiles, errors, slips)

  if slips.are_within(profiles.size) {
    prove every at in 0..names.size {
      recount(expected.sheets, slips, names[at])
        == expected.totals[names[at]]
          + change(slips.slip, profiles[slips.at][at])
          + change(slips.other_slip, profiles[slips.other_at][at])
    } by {
      only_two_sheets_differ(expected.sheets, slips, names[at])
    }
  }
}
