// Gathers the possible causes of a mismatch, and puts each in a sentence.
import ./ballot { VoteFor }
import ./deck { Sheet }
import ./miscounts { Miscount, Swap, would_report }
import ./misreads { Misreading, Oval }
import ./slips { Pair, TwoSlips }
import ./totals { Choice, Decks, Expected, Total, Totals }

const max_pairs = 5

// What one sentence offers. Totals can't tell apart two sheets that count alike, so those share it.
pub type Cause =
  | missed(sheets: List<Size>)
  | doubled(sheets: List<Size>)
  | stack_doubled
  | swapped(Swap)
  | misread(Misread)
  | stuck(Oval)
  | wrong_limit(contest: Text, limits: List<VoteFor>)
  | other_deck(Text)
  | two_slips(Pair)

// On any one of these sheets, the contest was counted as `gained` and not as `lost`.
pub data Misread { contest: Text, sheets: List<Size>, lost: List<Choice>, gained: List<Choice> }

pub spec fn Cause.names(self, miscount: Miscount) -> Bool {
  match miscount {
    :missed(at) => self is :missed(positions) and positions.has(at)
    :doubled(at) => self is :doubled(positions) and positions.has(at)
    :stack_doubled => self is :stack_doubled
    :swapped(swap) => self == :swapped(swap)
  }
}

spec fn Cause.is_empty(self) -> Bool { self is :missed([]) | :doubled([]) }

// A sheet is named once, whatever marks might have been seen on it.
pub spec fn Cause.covers(self, misreading: Misreading) -> Bool {
  match misreading {
    :on_sheet(contest, at, _) =>
      self is :misread(found) and found.contest == contest and found.sheets.has(at)
    :stuck(oval) => self == :stuck(oval)
    :wrong_limit(contest, limit) =>
      self is :wrong_limit(name, limits) and name == contest and limits.has(limit)
  }
}

// It names a fault, and each one that it names would give exactly the reported totals by itself.
pub spec fn Cause.accounts_for_all(
  self,
  expected: Expected,
  decks: Decks,
  reported: Totals,
) -> Bool {
  match self {
    :missed(_) | :doubled(_) | :stack_doubled | :swapped(_) => not @is_empty()
      and every miscount: Miscount {
        if @names(miscount) { would_report(expected, miscount, reported) }
      }
    :misread(found) => found.accounts_for_all(expected, reported)
    :stuck(oval) => misreads.would_report(expected, :stuck(oval), reported)
    :wrong_limit(contest, limits) => limits.size > 0 and every limit in limits {
      misreads.would_report(expected, :wrong_limit(contest, limit), reported)
    }
    :other_deck(name) => decks.get(name) is some(other) and other.totals == reported
    :two_slips(pair) => pair.accounts_for_all(expected, reported)
  }
}

spec fn Misread.accounts_for_all(self, expected: Expected, reported: Totals) -> Bool {
  @sheets.size > 0
    and (every at in @sheets {
      any marked: List<Text> {
        misreads.would_report(expected, :on_sheet(@contest, at, marked), reported)
      }
    })
    and every choice: Choice {
      @lost.has(choice) == is_below(reported, expected.totals, :contest(@contest, choice))
        and @gained.has(choice) == is_below(expected.totals, reported, :contest(@contest, choice))
    }
}

spec fn is_below(lower: Totals, higher: Totals, total: Total) -> Bool {
  lower.get(total) is some(low) and higher.get(total) is some(high) and low < high
}

// Some fault other than two feeding slips would give the reported totals.
spec fn has_single_cause(expected: Expected, decks: Decks, reported: Totals) -> Bool {
  (any miscount: Miscount { would_report(expected, miscount, reported) })
    or (any misreading: Misreading { misreads.would_report(expected, misreading, reported) })
    or any _, other in decks { other.totals == reported }
}

// The causes that account for the whole difference, in the order that staff see them. `left_out`
// says how many more pairs of slips would.
pub data Diagnosis { causes: List<Cause>, left_out: Size = 0 }

pub fn diagnose(expected: Expected, decks: Decks, reported: Totals) -> Diagnosis {
  spec is_mismatch = expected.totals != reported
  claim every cause in result.causes { cause.accounts_for_all(expected, decks, reported) }

  // No single fault that fits is left out.
  claim every miscount: Miscount {
    if is_mismatch and would_report(expected, miscount, reported) {
      any cause in result.causes { cause.names(miscount) or cause.names(miscount.mirrored()) }
    }
  }

  claim every misreading: Misreading {
    if is_mismatch and misreads.would_report(expected, misreading, reported) {
      any cause in result.causes { cause.covers(misreading) }
    }
  }

  claim every name, other in decks {
    if is_mismatch and other.totals == reported { result.causes.has(:other_deck(name)) }
  }

  // Two slips are offered only if no single fault fits, and are left out only after five sentences.
  claim if has_single_cause(expected, decks, reported) {
    result.left_out == 0 and every cause in result.causes { cause is not :two_slips(_) }
  } else {
    result.causes.size <= 5
  }

  claim if result.left_out > 0 { result.causes.size == 5 }
  claim every two: TwoSlips {
    if is_mismatch
        and not has_single_cause(expected, decks, reported)
        and slips.would_report(expected, two, reported) {
      result.left_out > 0 or any cause in result.causes {
        cause is :two_slips(pair) and (pair.names(two) or pair.names(two.mirrored()))
      }
    }
  }

  if expected.totals == reported { return Diagnosis { causes: [] } }
  causes = single_causes(expected, decks, reported)
  if not causes.is_empty() { return Diagnosis { causes } }

  pairs = slips.pairs(expected, reported)
  offered = pairs.first_items(max_pairs)
  Diagnosis {
    causes: offered.map(pair => Cause.two_slips(pair)),
    left_out: pairs.size - offered.size,
  }
}

fn single_causes(expected: Expected, decks: Decks, reported: Totals) -> List<Cause> {
  proved require expected.totals != reported
  claim every cause in result {
    cause is not :two_slips(_) and cause.accounts_for_all(expected, decks, reported)
  }

  claim result.is_empty() == not has_single_cause(expected, decks, reported)
  claim every miscount: Miscount {
    if would_report(expected, miscount, reported) {
      any cause in result { cause.names(miscount) or cause.names(miscount.mirrored()) }
    }
  }

  claim every misreading: Misreading {
    if misreads.would_report(expected, misreading, reported) {
      any cause in result { cause.covers(misreading) }
    }
  }

  claim every name, other in decks {
    if other.totals == reported { result.has(:other_deck(name)) }
  }

  fitting = miscounts.find(expected, reported)
  grouped = group(fitting)
  prove every cause in grouped { cause.accounts_for_all(expected, decks, reported) }
  prove if fitting.size > 0 { would_report(expected, fitting[0], reported) }
  grouped + misreadings(expected, reported) + other_decks(decks, reported)
}

// The scanner's own deck may be among these, but it can't fit a mismatch.
fn other_decks(decks: Decks, reported: Totals) -> List<Cause> {
  claim every cause: Cause {
    result.has(cause)
      == (cause is :other_deck(name)
        and decks.get(name) is some(other)
        and other.totals == reported)
  }

  decks.keys().filter(name => decks[name].totals == reported).map(name => Cause.other_deck(name))
}

fn misreadings(expected: Expected, reported: Totals) -> List<Cause> {
  proved require expected.totals != reported
  claim every cause in result { cause is :misread(_) | :stuck(_) | :wrong_limit(_, _) }
  claim every decks: Decks {
    every cause in result { cause.accounts_for_all(expected, decks, reported) }
  }

  claim if result.size > 0 {
    any misreading: Misreading { misreads.would_report(expected, misreading, reported) }
  }

  claim every misreading: Misreading {
    if misreads.would_report(expected, misreading, reported) {
      any cause in result { cause.covers(misreading) }
    }
  }

  gap = misreads.find_gap(expected, reported) else return []
  prove every misreading: Misreading {
    gap.is_closed_by(expected, misreading) == misreads.would_report(expected, misreading, reported)
  } by {
    if misreading.contest() == gap.contest {
      misreads.closing_accounts_for_all(gap, expected, misreading, reported)
    }
  }

  sheets = misreads.misread_sheets(expected, gap)
  ovals = misreads.stuck_ovals(expected, gap)
  limits = misreads.wrong_limits(expected, gap)
  spec known_gap = gap
  spec known_sheets = sheets
  spec known_limits = limits
  prove if sheets.size > 0 {
    any marked: List<Text> {
      misreads.would_report(expected, :on_sheet(gap.contest, sheets[0], marked), reported)
    }
  }

  prove if ovals.size > 0 { misreads.would_report(expected, :stuck(ovals[0]), reported) }
  prove if limits.size > 0 {
    misreads.would_report(expected, :wrong_limit(gap.contest, limits[0]), reported)
  }

  var found = List<Cause>()
  if not sheets.is_empty() {
    misread = Misread { contest: gap.contest, sheets, lost: gap.lost(), gained: gap.gained() }
    prove misread.accounts_for_all(expected, reported)
    found.push(:misread(misread))
  }

  found += ovals.map(oval => Cause.stuck(oval))
  prove every oval in ovals { found.has(:stuck(oval)) }
  if not limits.is_empty() { found.push(:wrong_limit(gap.contest, limits)) }
  prove every misreading: Misreading {
    if known_gap.is_closed_by(expected, misreading) {
      any cause in found { cause.covers(misreading) }
    }
  } by {
    match misreading {
      :on_sheet(_, at, _) => prove known_sheets.has(at) and found[0].covers(misreading)
      :stuck(oval) => prove ovals.has(oval) and found.has(:stuck(oval))
      :wrong_limit(_, limit) => prove known_limits.has(limit) and found[found.size - 1].covers(misreading)
    }
  }

  found
}

pub fn group(fitting: [Miscount]) -> List<Cause> {
  claim every miscount: Miscount {
    fitting.has(miscount) == any cause in result { cause.names(miscount) }
  }

  claim every cause in result {
    cause is :missed(_) | :doubled(_) | :stack_doubled | :swapped(_) and not cause.is_empty()
  }

  claim result.is_empty() == fitting.is_empty()

  var found = List<Cause>(), missed = List<Size>(), doubled = List<Size>()
  for miscount in fitting {
    match miscount {
      :missed(at) => missed.push(at)
      :doubled(at) => doubled.push(at)
      :stack_doubled => found.push(:stack_doubled)
      :swapped(swap) => found.push(:swapped(swap))
    }
  }

  if not missed.is_empty() { found.push(:missed(missed)) }
  if not doubled.is_empty() { found.push(:doubled(doubled)) }
  found
}

pub fn Cause.describe(self, sheets: [Sheet]) -> Text {
  match self {
    :missed(positions) => capitalized("{one_of(sheets, positions)} was missed.")
    :doubled(positions) => capitalized("{one_of(sheets, positions)} was counted twice.")
    :stack_doubled => "The stack was counted twice, as if the scanner wasn't cleared."
    :swapped(Swap { contest, first, second, ballot }) =>
      "{first} and {second} are swapped in {contest}{on_ballots(sheets, contest, ballot)}."
    :misread(found) =>
      "{found.contest} was misread on {one_of(sheets, found.sheets)}, {found.effect()}."
    :stuck(Oval { contest, candidate, sticking, ballot }) =>
      "In {contest}, {candidate} is {sticking.word} read{on_ballots(sheets, contest, ballot)}."
    :wrong_limit(contest, limits) =>
      "{contest} was counted as vote-for {in_series("or", limits.map(limit => "{limit}"))}."
    :other_deck(name) => "These are the totals of deck {name}."
    :two_slips(pair) => capitalized(describe_pair(sheets, pair))
  }
}

fn describe_pair(sheets: [Sheet], pair: Pair) -> Text {
  Pair { first, second } = pair
  if first.slip == second.slip {
    return "{two_of(sheets, first.sheets, second.sheets)} were {first.slip.words}."
  }

  (missed, doubled) = if first.slip is :missed { (first, second) } else { (second, first) }
  "{one_of(sheets, missed.sheets)} was missed and {one_of(sheets, doubled.sheets)} was counted twice."
}

fn Misread.effect(self) -> Text {
  (lost, gained) = (names_of(@lost), names_of(@gained))
  if @gained.is_empty() { return "and lost a vote for {lost}" }
  if @lost.is_empty() { return "and gained a vote for {gained}" }
  "as {gained} instead of {lost}"
}

fn names_of(choices: [Choice]) -> Text {
  in_series("and", choices.map(choice => match choice {
    :candidate(name) => name
    :blank => "a blank"
    :overvote => "an overvote"
  }))
}

// As in "A, B and C".
fn in_series(conjunction: Str, words: [Text]) -> Text {
  if words.size < 2 { return words.join("") }
  "{words[..words.size - 1].join(", ")} {conjunction} {words[words.size - 1]}"
}

// This is empty unless the contest is on several ballots.
fn on_ballots(sheets: [Sheet], contest: Text, ballot: Text?) -> Text {
  if ballot is some(name) { return " on ballot {name} alone" }
  if deck.ballots_sharing(sheets, contest).is_empty() { "" } else { " on all ballots" }
}

fn one_of(sheets: [Sheet], positions: [Size]) -> Text {
  labels = positions.map(at => sheets[at].label)
  if labels is [only] { "sheet {only}" } else { "one of sheets {labels.join(", ")}" }
}

// One sheet from each list, or two from the one if they're the same.
fn two_of(sheets: [Sheet], first: [Size], second: [Size]) -> Text {
  labels = (if first == second { copy first } else { first + second }).map(at => sheets[at].label)
  if labels is [one, other] { return "sheets {one} and {other}" }
  if first == second { return "two of sheets {labels.join(", ")}" }

  // After a list, a lone sheet would read as its last item.
  (before, after) = if second.size == 1 { (second, first) } else { (first, second) }
  "{one_of(sheets, before)} and {one_of(sheets, after)}"
}

fn capitalized(sentence: Str) -> Text {
  first = sentence.first_bytes(1)
  first.upper_ascii() + sentence.trim_prefix(first)
}
