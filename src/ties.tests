import ./miscounts { Papers, mixed_deck, wards_in }
import ./samples { north_expected, parse_deck }

test "ties are found within a contest, and not across contests" {
  expect find(north_expected()) == []
  expect find(Expected.new(parse_deck("sheet,ballot,Mayor,Council\n1,north,Ada,Cy")))
    == [Tie { contest: "Council", count: 0, candidates: ["Di", "Ed"] }]
}

test "in a mixed deck, a tie is found for just the swaps that wouldn't show" (papers: Papers) {
  expected = mixed_deck(papers)
  wards = wards_in(papers)
  var hidden = List<Text?>()
  if mixed_deck(papers, wards).totals == expected.totals { hidden.push(none) }
  for ward in wards {
    if wards.size > 1 and mixed_deck(papers, [ward]).totals == expected.totals {
      hidden.push(Text(ward.name))
    }
  }

  found = find(expected).filter(tie => tie.contest == "Mayor").map(tie => tie.ballot)
  expect found.size == hidden.size and Set.of(found) == Set.of(hidden)
  expect find(expected).all(tie => tie.contest == "Mayor" or tie.ballot is none)
}
