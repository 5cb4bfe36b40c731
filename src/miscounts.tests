import ./ballot
import ./diagnosis { group }
import ./results
import ./samples { north_deck, north_expected, north_result, parse_deck }

const heading = "sheet,ballot,Mayor,Council\n"

fn totals_of(deck_text: Str) -> Totals { Expected.new(parse_deck(deck_text)).totals }

fn explain(deck_text: Str, reported: Totals) -> List<Text> {
  expected = Expected.new(parse_deck(deck_text))
  group(find(expected, reported)).map(cause => cause.describe(expected.sheets))
}

fn explain_file(text: Str) -> List<Text> { explain(north_deck, results.parse(text)) }

test "a missed sheet is named, even a blank or overvoted one" {
  number = each(1..=5)
  fed = north_deck.lines().filter(line => not line.starts_with("{number},")).join("\n")
  expect explain(north_deck, totals_of(fed)) == ["Sheet {number} was missed."]
}

test "a doubled sheet is named" {
  expect explain(north_deck, totals_of("{north_deck}\n6,north,Ben,Cy;Di;Ed"))
    == ["Sheet 3 was counted twice."]
}

test "sheets that count alike are all named" {
  stack = "{heading}a,north,Ada,Cy\nb,north,Ben,Cy\nc,north,Ada,Cy\n"
  expect explain(stack, totals_of("{stack}d,north,Ada,Cy"))
    == ["One of sheets a, c was counted twice."]
}

test "a scanner that wasn't cleared is recognized" {
  twice = Map.of_pairs(north_expected().totals.map((total, count) => (total, Size(2 * count))))
  expect explain(north_deck, twice)
    == ["The stack was counted twice, as if the scanner wasn't cleared."]
}

test "two swapped candidates are named" {
  expect explain_file(north_result.replace("Cy,2", "Cy,0").replace("Ed,0", "Ed,2"))
    == ["Cy and Ed are swapped in Council."]
}

test "nothing is offered for what a fault explains only in part" {
  swapped = north_result.replace("Ada,2", "Ada,1").replace("Ben,1", "Ben,2")
  expect explain_file(swapped) == ["Ada and Ben are swapped in Mayor."]
  expect explain_file(swapped.replace("(sheets),5", "(sheets),4")) == []
  expect explain_file(swapped.replace("Council,Ed,0", "")) == []
  expect explain_file("{swapped}\nMayor,Zed,0") == []
  expect explain_file(north_result.replace("(sheets),5", "(sheets),4")) == []
}

test "counts that are exchanged between contests, or with the blanks, aren't swapped candidates" {
  expect explain_file(north_result.replace("Ada,2", "Ada,1").replace("Di,1", "Di,2")) == []
  expect explain_file(north_result.replace("Ada,2", "Ada,1").replace("r,(blank),1", "r,(blank),2"))
    == []
}

test "a correct result has no explanation" { expect explain_file(north_result) == [] }

pub data Vote { ada: Bool, ben: Bool, cy: Bool, di: Bool, ed: Bool }

fn cell(marks: [(Bool, Str)]) -> Text { marks.filter(mark => mark.0).map(mark => mark.1).join(";") }

fn deck_of(votes: [Vote]) -> Text {
  var text = Text(heading)
  for index, vote in votes {
    mayor = cell([(vote.ada, "Ada"), (vote.ben, "Ben")])
    text.add("{index},north,{mayor},{cell([(vote.cy, "Cy"), (vote.di, "Di"), (vote.ed, "Ed")])}\n")
  }

  text
}

test "in any deck, a swap that changes a total is found" (first: Vote, others: List<Vote>) {
  votes = [first] + others
  expected = Expected.new(parse_deck(deck_of(votes)))
  reported = totals_of(deck_of(votes.map(vote => Vote { ..vote, cy: vote.ed, ed: vote.cy })))
  expect find(expected, reported)
    == if reported == expected.totals {
      []
    } else {
      [Miscount.swapped(Swap { contest: "Council", first: "Cy", second: "Ed" })]
    }
}

// Each has Mayor, and only north has Council.
pub type Ward = north | south | west

pub data Paper { ward: Ward, vote: Vote }

pub type Papers = List<Paper> where 1 <= it.size <= 8

// A scanner reads Ada as Ben, and Ben as Ada, on the ballots of the `swapped` wards.
pub fn mixed_deck(papers: [Paper], swapped: [Ward] = []) -> Expected {
  var text = Text(heading)
  for index, Paper { ward, vote } in papers {
    (ada, ben) = if swapped.has(ward) { (vote.ben, vote.ada) } else { (vote.ada, vote.ben) }
    council = cell([(vote.cy and ward is :north, "Cy"), (vote.di and ward is :north, "Di")])
    text.add("{index},{ward.name},{cell([(ada, "Ada"), (ben, "Ben")])},{council}\n")
  }

  Expected.new(deck.parse(text, name => {
    ballot.parse(if name == "north" { samples.north_ballot } else { samples.south_ballot })
  }))
}

pub fn wards_in(papers: [Paper]) -> List<Ward> {
  Ward.all.filter(ward => papers.any(paper => paper.ward == ward))
}

test "in a mixed deck, the swaps that are named are those that give the reported totals" (
  papers: Papers,
  swapped: List<Ward>,
) {
  expected = mixed_deck(papers)
  reported = mixed_deck(papers, swapped).totals
  wards = wards_in(papers)
  var places = List<Text>()
  if reported != expected.totals {
    if mixed_deck(papers, wards).totals == reported {
      places.push(if wards.size > 1 { "Mayor on all ballots." } else { "Mayor." })
    }

    for ward in wards {
      if wards.size > 1 and mixed_deck(papers, [ward]).totals == reported {
        places.push("Mayor on ballot {ward.name} alone.")
      }
    }
  }

  sentences = group(find(expected, reported)).map(cause => cause.describe(expected.sheets))
  expect sentences
      .map(sentence => Text(sentence.cut_text(" are swapped in ").1 else sentence))
      .sorted()
    == places.sorted()
}

test "a contest that's on only one ballot of a mixed deck is explained without naming it" {
  stack = "{heading}1,north,Ada,Cy\n2,south,Ada,"
  expect explain(stack, totals_of(stack.replace("Cy", "Di")))
    == ["Cy and Di are swapped in Council."]
}

test "two missed sheets are never blamed on one" (first: Vote, second: Vote, third: Vote) {
  expect explain(deck_of([first, second, third]), totals_of(deck_of([second]))) == []
}
