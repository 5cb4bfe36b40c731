// Gathers the possible causes of a mismatch, and puts each in a sentence.
import ./ballot { VoteFor }
import ./deck { Sheet }
import ./explain { Fault, Swap, would_report }
import ./misreads { Oval }
import ./slips { Pair }
import ./totals { Choice, Decks, Expected, Totals }

const max_pairs = 5

// What one sentence offers. Totals can't tell apart two sheets that count alike, so those share it.
pub type Cause =
  | missed(sheets: List<Size>)
  | doubled(sheets: List<Size>)
  | stack_doubled
  | swapped(Swap)
  | misread(Misread)
  | stuck(Oval)
  | wrong_limit(contest: Text, limits: List<VoteFor>)
  | other_deck(Text)
  | two_slips(Pair)

// On any one of these sheets, the contest was counted as `gained` and not as `lost`.
pub data Misread { contest: Text, sheets: List<Size>, lost: List<Choice>, gained: List<Choice> }

pub spec fn Cause.names(self, fault: Fault) -> Bool {
  match fault {
    :missed(at) => self is :missed(positions) and positions.has(at)
    :doubled(at) => self is :doubled(positions) and positions.has(at)
    :stack_doubled => self is :stack_doubled
    :swapped(swap) => self == :swapped(swap)
  }
}

spec fn Cause.is_empty(self) -> Bool { self is :missed([]) | :doubled([]) }

// It names a fault, and each one that it names would give exactly the reported totals by itself.
pub spec fn Cause.accounts_for_all(self, expected: Expected, reported: Totals) -> Bool {
  not @is_empty() and every fault: Fault {
    if @names(fault) { would_report(expected, fault, reported) }
  }
}

// The causes that account for the whole difference, in the order that staff see them. `left_out`
// says how many more pairs of slips would.
pub data Diagnosis { causes: List<Cause>, left_out: Size = 0 }

pub fn diagnose(expected: Expected, decks: Decks, reported: Totals) -> Diagnosis {
  if expected.totals == reported { return Diagnosis { causes: [] } }
  causes = group(explain.explanations(expected, reported))
    + misreadings(expected, reported)
    + other_decks(decks, reported)
  if not causes.is_empty() { return Diagnosis { causes } }

  pairs = slips.pairs(expected, reported)
  offered = pairs.first_items(max_pairs)
  Diagnosis {
    causes: offered.map(pair => Cause.two_slips(pair)),
    left_out: pairs.size - offered.size,
  }
}

// The scanner's own deck may be among these, but it can't fit a mismatch.
fn other_decks(decks: Decks, reported: Totals) -> List<Cause> {
  decks.keys().filter(name => decks[name].totals == reported).map(name => Cause.other_deck(name))
}

fn misreadings(expected: Expected, reported: Totals) -> List<Cause> {
  gap = misreads.find_gap(expected, reported) else return []
  var found = List<Cause>()
  sheets = misreads.misread_sheets(expected, gap)
  if not sheets.is_empty() {
    found.push(:misread(Misread {
      contest: gap.contest,
      sheets,
      lost: gap.lost(),
      gained: gap.gained(),
    }))
  }

  found += misreads.stuck_ovals(expected, gap).map(oval => Cause.stuck(oval))
  limits = misreads.wrong_limits(expected, gap)
  if not limits.is_empty() { found.push(:wrong_limit(gap.contest, limits)) }
  found
}

pub fn group(faults: [Fault]) -> List<Cause> {
  claim every fault: Fault {
    faults.has(fault) == any cause in result { cause.names(fault) }
  }

  claim every cause in result { not cause.is_empty() }

  var found = List<Cause>(), missed = List<Size>(), doubled = List<Size>()
  for fault in faults {
    match fault {
      :missed(at) => missed.push(at)
      :doubled(at) => doubled.push(at)
      :stack_doubled => found.push(:stack_doubled)
      :swapped(swap) => found.push(:swapped(swap))
    }
  }

  if not missed.is_empty() { found.push(:missed(missed)) }
  if not doubled.is_empty() { found.push(:doubled(doubled)) }
  found
}

pub fn Cause.describe(self, sheets: [Sheet]) -> Text {
  match self {
    :missed(positions) => capitalized("{one_of(sheets, positions)} was missed.")
    :doubled(positions) => capitalized("{one_of(sheets, positions)} was counted twice.")
    :stack_doubled => "The stack was counted twice, as if the scanner wasn't cleared."
    :swapped(Swap { contest, first, second, ballot }) =>
      "{first} and {second} are swapped in {contest}{on_ballots(sheets, contest, ballot)}."
    :misread(found) =>
      "{found.contest} was misread on {one_of(sheets, found.sheets)}, {found.effect()}."
    :stuck(Oval { contest, candidate, sticking, ballot }) =>
      "In {contest}, {candidate} is {sticking.word} read{on_ballots(sheets, contest, ballot)}."
    :wrong_limit(contest, limits) =>
      "{contest} was counted as vote-for {in_series("or", limits.map(limit => "{limit}"))}."
    :other_deck(name) => "These are the totals of deck {name}."
    :two_slips(pair) => capitalized(describe_pair(sheets, pair))
  }
}

fn describe_pair(sheets: [Sheet], pair: Pair) -> Text {
  Pair { first, second } = pair
  if first.slip == second.slip {
    return "{two_of(sheets, first.sheets, second.sheets)} were {first.slip.words}."
  }

  (missed, doubled) = if first.slip is :missed { (first, second) } else { (second, first) }
  "{one_of(sheets, missed.sheets)} was missed and {one_of(sheets, doubled.sheets)} was counted twice."
}

fn Misread.effect(self) -> Text {
  (lost, gained) = (names_of(@lost), names_of(@gained))
  if @gained.is_empty() { return "and lost a vote for {lost}" }
  if @lost.is_empty() { return "and gained a vote for {gained}" }
  "as {gained} instead of {lost}"
}

fn names_of(choices: [Choice]) -> Text {
  in_series("and", choices.map(choice => match choice {
    :candidate(name) => name
    :blank => "a blank"
    :overvote => "an overvote"
  }))
}

// As in "A, B and C".
fn in_series(conjunction: Str, words: [Text]) -> Text {
  if words.size < 2 { return words.join("") }
  "{words[..words.size - 1].join(", ")} {conjunction} {words[words.size - 1]}"
}

// This is empty unless the contest is on several ballots.
fn on_ballots(sheets: [Sheet], contest: Text, ballot: Text?) -> Text {
  if ballot is some(name) { return " on ballot {name} alone" }
  if deck.ballots_sharing(sheets, contest).is_empty() { "" } else { " on all ballots" }
}

fn one_of(sheets: [Sheet], positions: [Size]) -> Text {
  labels = positions.map(at => sheets[at].label)
  if labels is [only] { "sheet {only}" } else { "one of sheets {labels.join(", ")}" }
}

// One sheet from each list, or two from the one if they're the same.
fn two_of(sheets: [Sheet], first: [Size], second: [Size]) -> Text {
  labels = (if first == second { copy first } else { first + second }).map(at => sheets[at].label)
  if labels is [one, other] { return "sheets {one} and {other}" }
  if first == second { return "two of sheets {labels.join(", ")}" }

  // After a list, a lone sheet would read as its last item.
  (before, after) = if second.size == 1 { (second, first) } else { (first, second) }
  "{one_of(sheets, before)} and {one_of(sheets, after)}"
}

fn capitalized(sentence: Str) -> Text {
  first = sentence.first_bytes(1)
  first.upper_ascii() + sentence.trim_prefix(first)
}
