const heading = "contest,vote_for,candidate\n"

fn refusal(lines: Str) -> Text {
  _ = parse("{heading}{lines}") catch e { return e.reason }
  "accepted"
}

test "a ballot's rows are gathered into contests" {
  ballot = parse("{heading}Mayor,1,Ada\nCouncil,2,Cy\nMayor,1,\"Ben, Jr.\"\n")
  expect ballot.contests.keys() == ["Mayor", "Council"]
  expect ballot.contests.values() == [
    Contest { vote_for: 1, candidates: ["Ada", "Ben, Jr."] },
    Contest { vote_for: 2, candidates: ["Cy"] },
  ]
}

test refusal {
  ""                                 => "it has no contests"
  "Mayor,1,"                         => "line 2: a contest and a candidate are both needed"
  ",1,Ada"                           => "line 2: a contest and a candidate are both needed"
  "Mayor,0,Ada"                      => "line 2: vote_for must be a number from 1 up"
  "Mayor,one,Ada"                    => "line 2: vote_for must be a number from 1 up"
  "Mayor,1,(blank)"                  => "line 2: a candidate can't be called (blank)"
  "Mayor,1,(overvote)"               => "line 2: a candidate can't be called (overvote)"
  "Mayor,1,Ada;Ben"                  => "line 2: a candidate can't be called Ada;Ben"
  "Mayor,1,Ada\nMayor,2,Ben"         => "line 3: Mayor was vote-for-1 on an earlier line"
  "Mayor,1,Ada\nMayor,1,Ada"         => "line 3: Ada is in Mayor twice"
  "Measure A,1,Yes\nMeasure B,1,Yes" => "accepted"
}
