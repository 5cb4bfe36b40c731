import ./samples { north_deck, parse_deck }

const heading = "sheet,ballot,Mayor,Council\n"

fn refusal(lines: Str) -> Text {
  _ = parse_deck("{heading}{lines}") catch e { return e.reason }
  "accepted"
}

test "each sheet has its marks in every contest" {
  sheets = parse_deck(north_deck).sheets
  expect sheets.map(sheet => sheet.label) == ["1", "2", "3", "4", "5"]
  expect sheets[3].marks.values()
    == [Marks { vote_for: 1, candidates: ["Ada", "Ben"] }, Marks { vote_for: 2, candidates: [] }]
}

test "a sheet has only the contests on its own ballot" {
  mixed = parse_deck("{heading}a,south,Ben,\nb,north,,Cy ; Ed")
  expect mixed.contests.keys() == ["Mayor", "Council"]
  expect mixed.sheets[0].marks.keys() == ["Mayor"]
  expect mixed.sheets[1].marks["Council"].candidates == ["Cy", "Ed"]
}

test refusal {
  ""                     => "it has no sheets"
  ",north,Ada,"          => "line 2: a sheet and a ballot are both needed"
  "1,,Ada,"              => "line 2: a sheet and a ballot are both needed"
  "1,north,,\n1,north,," => "line 3: sheet 1 is listed twice"
  "1,north,Cy,"          => "line 2: \"Cy\" isn't a candidate in Mayor"
  "1,north,Ada;,"        => "line 2: \"\" isn't a candidate in Mayor"
  "1,north,Ada;Ada,"     => "line 2: Ada is marked twice"
  "1,south,,Cy"          => "line 2: Council isn't on this sheet's ballot"
  "1,north,,\n2,east,,"  => "line 3: Mayor is defined differently on an earlier sheet's ballot"
}

test "ballots that share a contest have to agree on its vote-for" {
  stack = "sheet,ballot,Mayor\n1,1,Ada\n2,2,Ada"
  expect parse(
    stack,
    limit => ballot.parse("contest,vote_for,candidate\nMayor,{limit},Ada"),
  ) fails Invalid { reason: "line 3: Mayor is defined differently on an earlier sheet's ballot" }
}

test "a deck needs the right columns" {
  expect parse_deck("sheet,ballot,Mayor\n1,north,Ada") fails Invalid {
    reason: "line 2: there's no column for Council",
  }

  expect parse_deck("ballot,sheet\nnorth,1") fails Invalid {
    reason: "its first line must be sheet,ballot and then the contests",
  }
}
