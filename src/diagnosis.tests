// The causes are compared with a slow model, which tries every fault and counts the deck by itself.
import ./ballot
import ./misreads { Sticking }
import ./samples
import ./slips { Side, Slip }
import ./totals { Total }

table Race | title: Str | vote_for: Int {
  mayor    | "Mayor"    | 1
  council  | "Council"  | 2
}

table Person | title: Str | race: Race {
  ada        | "Ada"      | :mayor
  ben        | "Ben"      | :mayor
  cy         | "Cy"       | :council
  di         | "Di"       | :council
  ed         | "Ed"       | :council
}

fn Race.people(self) -> List<Person> { Person.all.filter(person => person.race == self) }

// Each has Mayor, and only north has Council.
type Ward = north | south | west

// `ovals` are in the order of Person.
data Paper { ward: Ward, ovals: [Bool; 5] }

fn Paper.has(self, race: Race) -> Bool { race is :mayor or @ward is :north }

fn Paper.marked(self, race: Race) -> List<Person> {
  race.people().filter(person => @has(race) and @ovals[Int(person)])
}

type Position = Int where 0 <= it <= 6
type Limit = Int where 1 <= it <= 3
type Pattern = Int where 0 <= it <= 7

// A position wraps around the deck. A pattern has a bit for each of a race's ovals.
type Mishap =
  | missed(Position)
  | doubled(Position)
  | misread(Position, Race, Pattern)
  | stuck(Person, Sticking, Ward?)
  | limit(Race, Limit)

type Papers = List<Paper> where 1 <= it.size <= 7
type Mishaps = List<Mishap> where 1 <= it.size <= 2

// What a scanner with these mishaps reports.
fn scan(papers: [Paper], mishaps: [Mishap]) -> Totals {
  var seen = copy papers, feeds = List.filled(papers.size, 1)
  var limits = Race.all.map(race => race.vote_for)
  for mishap in mishaps {
    match mishap {
      :missed(at) => feeds[at % papers.size] = 0
      :doubled(at) => feeds[at % papers.size] = 2
      :misread(at, race, pattern) => for bit, person in race.people() {
        seen[at % papers.size].ovals[Int(person)] = ((pattern >> bit) & 1) == 1
      }
      :limit(race, limit) => limits[Int(race)] = limit
      :stuck(person, sticking, ward) => for edit paper in seen {
        if ward is none or ward == some(paper.ward) {
          paper.ovals[Int(person)] = sticking is :always_read
        }
      }
    }
  }

  var counts = Totals()
  counts[:sheets] = feeds.sum()
  for race in Race.all {
    if not papers.any(paper => paper.has(race)) { continue }
    for choice in choices(race) { counts[:contest(race.title, choice)] = 0 }
    for at, paper in seen {
      if not paper.has(race) { continue }
      for choice in outcome(paper.marked(race), limits[Int(race)]) {
        counts[:contest(race.title, choice)] += feeds[at]
      }
    }
  }

  counts
}

fn votes(people: [Person]) -> List<Choice> { people.map(person => Choice.candidate(person.title)) }

fn choices(race: Race) -> List<Choice> { votes(race.people()) + [Choice.blank, Choice.overvote] }

fn outcome(marked: [Person], limit: Int) -> List<Choice> {
  if marked.is_empty() {
    [:blank]
  } else if marked.size > limit {
    [:overvote]
  } else {
    votes(marked)
  }
}

fn expected_of(papers: [Paper]) -> Expected {
  var text = "sheet,ballot,Mayor,Council\n"
  for at, paper in papers {
    cells = Race.all.map(race => paper.marked(race).map(person => person.title).join(";"))
    text.add("{at + 1},{paper.ward.name},{cells.join(",")}\n")
  }

  Expected.new(deck.parse(text, name => {
    ballot.parse(if name == "north" { samples.north_ballot } else { samples.south_ballot })
  }))
}

fn model_misreads(papers: [Paper], reported: Totals) -> List<Cause> {
  var found = List<Cause>()
  for race in Race.all {
    var sheets = List<Size>(), lost = Set<Choice>(), gained = Set<Choice>()
    for at, paper in papers {
      for pattern in 0..8 {
        if scan(papers, [:misread(at, race, pattern)]) != reported { continue }
        sheets.push_unique(at)
        marked = race.people().filter(person => {
          ((pattern >> (Int(person) - Int(race.people()[0]))) & 1) == 1
        })

        before = Set.of(outcome(paper.marked(race), race.vote_for))
        after = Set.of(outcome(marked, race.vote_for))
        lost.add_all(before.difference(after))
        gained.add_all(after.difference(before))
      }
    }

    if sheets.is_empty() { continue }
    order = expected_of(papers).totals.keys().filter_map(total => {
      if total is :contest(name, choice) and name == race.title { some(choice) } else { none }
    })

    found.push(:misread(Misread {
      contest: race.title,
      sheets,
      lost: order.filter(choice => lost.has(choice)),
      gained: order.filter(choice => gained.has(choice)),
    }))
  }

  found
}

fn model_ovals(papers: [Paper], reported: Totals) -> List<Cause> {
  var found = List<Cause>()
  for sticking in Sticking.all {
    for race in Race.all {
      var places = List<Ward?>()
      places.push(none)
      for paper in papers {
        if paper.has(race) { places.push_unique(paper.ward) }
      }

      for ward in if places.size > 2 { places[..] } else { places.first_items(1) } {
        for person in race.people() {
          if scan(papers, [:stuck(person, sticking, ward)]) != reported { continue }
          name = ward.map(it => Text(it.name))
          found.push(:stuck(Oval {
            contest: race.title,
            candidate: person.title,
            sticking,
            ballot: name,
          }))
        }
      }
    }
  }

  found
}

fn model_limits(papers: [Paper], reported: Totals) -> List<Cause> {
  var found = List<Cause>()
  for race in Race.all {
    var limits = List<VoteFor>()
    for limit in 1..=race.people().size {
      if scan(papers, [:limit(race, limit)]) == reported { limits.push(limit) }
    }

    if not limits.is_empty() { found.push(:wrong_limit(race.title, limits)) }
  }

  found
}

// The sheets that count as this one does.
fn alike(papers: [Paper], at: Size) -> List<Size> {
  var found = List<Size>()
  for other in 0..papers.size {
    if scan(papers, [:missed(other)]) == scan(papers, [:missed(at)]) { found.push(other) }
  }

  found
}

fn mishap_of(slip: Slip, at: Position) -> Mishap {
  if slip is :missed { :missed(at) } else { :doubled(at) }
}

fn model_pairs(papers: [Paper], reported: Totals) -> List<Cause> {
  var found = List<Cause>()
  for at in 0..papers.size {
    for later in at + 1..papers.size {
      for slip in Slip.all {
        for other in Slip.all {
          if scan(papers, [mishap_of(slip, at), mishap_of(other, later)]) != reported { continue }
          first = Side { slip, sheets: alike(papers, at) }
          second = Side { slip: other, sheets: alike(papers, later) }
          if not found.has(:two_slips(Pair { first: second, second: first })) {
            found.push_unique(:two_slips(Pair { first, second }))
          }
        }
      }
    }
  }

  found
}

// The miscounts come from the real code here, since miscounts.tests checks those by itself.
fn model(papers: [Paper], reported: Totals) -> Diagnosis {
  if reported == scan(papers, []) { return Diagnosis { causes: [] } }
  causes = group(miscounts.find(expected_of(papers), reported))
    + model_misreads(papers, reported)
    + model_ovals(papers, reported)
    + model_limits(papers, reported)
  if not causes.is_empty() { return Diagnosis { causes } }
  pairs = model_pairs(papers, reported)
  Diagnosis { causes: copy pairs.first_items(5), left_out: max(pairs.size - 5, 0) }
}

test "the causes are those of the model, after one mishap or two" (
  papers: Papers,
  mishaps: Mishaps,
) {
  reported = scan(papers, mishaps)
  expect diagnose(expected_of(papers), Map(), reported) == model(papers, reported)
}

test "so are those after two feeding slips" (papers: Papers, slips: [(Slip, Position); 2]) {
  reported = scan(papers, slips.map(((slip, at)) => mishap_of(slip, at)))
  expect diagnose(expected_of(papers), Map(), reported) == model(papers, reported)
}

// The sentences for north_deck, if a scanner reads it with this change.
fn misread_as(before: Str, after: Str) -> Text {
  expected = samples.north_expected()
  reported = Expected.new(samples.parse_deck(samples.north_deck.replace(before, after))).totals
  diagnose(expected, Map(), reported).causes.map(cause => cause.describe(expected.sheets)).join(" ")
}

test misread_as {
  "5,north,,", "5,north,Ben," => "Mayor was misread on sheet 5, as Ben instead of a blank."
  "Ada;Ben,", "Ada,"          => "Mayor was misread on sheet 4, as Ada instead of an overvote."
  "Ada,Cy\n", "Ada;Ben,Cy\n"  => "Mayor was misread on one of sheets 1, 2, as an overvote instead of Ada."
  "Ada,Cy\n", "Ada,Cy;Ed\n"   => "Council was misread on sheet 2, and gained a vote for Ed."
  "Ada,Cy;Di", "Ada,Di"       => "Council was misread on sheet 1, and lost a vote for Cy."
  "Ada,Cy;Di", "Ada,Ed"       => "Council was misread on sheet 1, as Ed instead of Cy and Di."
  "Ada,Cy;Di", "Ben,Ed"       => ""
}

// The sentences for a deck of 1 to 3 for Ada, 4 and 5 for Ben, a blank and an overvote.
fn fed_as(fed: Str) -> Text {
  mayors = ["Ada", "Ada", "Ada", "Ben", "Ben", "", "Ada;Ben"]
  [expected, reported] = ["1234567", fed].map(digits => {
    var text = "sheet,ballot,Mayor\n"
    for at, digit in digits.bytes { text.add("{at + 1},south,{mayors[digit - '1']}\n") }
    Expected.new(samples.parse_deck(text))
  }) else panic("there are two")

  diagnose(expected, Map(), reported.totals).causes
    .map(cause => cause.describe(expected.sheets))
    .join(" ")
}

test fed_as {
  "12345"     => "Sheets 6 and 7 were missed."
  "12367"     => "Sheets 4 and 5 were missed."
  "123456711" => "Two of sheets 1, 2, 3 were counted twice."
  "123456746" => "Sheet 6 and one of sheets 4, 5 were counted twice."
  "23567"     => "One of sheets 1, 2, 3 and one of sheets 4, 5 were missed."
  "1236"      => ""
}
