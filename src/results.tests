import ./samples { north_expected, north_result }

fn compare(text: Str) -> List<Text> {
  differences(north_expected().totals, parse(text)).map(difference => difference.describe())
}

fn refusal(lines: Str) -> Text {
  _ = parse("contest,choice,count\n{lines}") catch e { return e.reason }
  "accepted"
}

test "a correct file has no differences, in whatever order its rows are" {
  lines = north_result.lines()
  expect compare(north_result) == []
  expect compare("{lines[0]}\n{lines[1..].reversed().join("\n")}") == []
}

test "any one wrong count is a difference" {
  var lines = north_result.lines().map(line => Text(line))
  lines[each(1..lines.size)].add("1")
  expect compare(lines.join("\n")).size == 1
}

test "a total that's missing or unknown is a difference, even at zero" {
  expect compare(north_result.replace("Council,Ed,0", "Council,Eddy,0")) == [
    "Council: Ed - expected 0, but it isn't in the file",
    "Council: Eddy - got 0, but it isn't on the ballot",
  ]
}

test "wrong counts don't cancel out" {
  expect compare(north_result.replace("Ada,2", "Ada,3").replace("Ben,1", "Ben,0"))
    == ["Mayor: Ada - expected 2, got 3", "Mayor: Ben - expected 1, got 0"]
}

test refusal {
  ",Ada,1"                         => "line 2: a contest and a choice are both needed"
  "Mayor,,1"                       => "line 2: a contest and a choice are both needed"
  "Mayor,Ada,"                     => "line 2: \"\" isn't a count"
  "Mayor,Ada,-1"                   => "line 2: \"-1\" isn't a count"
  "Mayor,Ada,1.0"                  => "line 2: \"1.0\" isn't a count"
  "Mayor,Ada,18446744073709551618" => "line 2: \"18446744073709551618\" isn't a count"
  "Mayor,Ada,1\nMayor,Ada,1"       => "line 3: there's already a count for Mayor: Ada"
}
