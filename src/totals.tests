import ./samples { north_deck, parse_deck }

fn listing(deck_text: Str) -> List<Text> {
  Expected.new(parse_deck(deck_text)).totals.map((total, count) => "{total.label()} = {count}")
}

test "the totals are those of a count by hand" {
  expect listing(north_deck) == [
    "Sheets counted = 5",
    "Mayor: Ada = 2",
    "Mayor: Ben = 1",
    "Mayor: left blank = 1",
    "Mayor: too many choices = 1",
    "Council: Cy = 2",
    "Council: Di = 1",
    "Council: Ed = 0",
    "Council: left blank = 2",
    "Council: too many choices = 1",
  ]
}

test "a contest isn't blank on a sheet whose ballot doesn't have it" {
  found = listing("sheet,ballot,Mayor,Council\n1,north,Ada,\n2,south,Ada,\n3,south,,")
  expect found.has("Council: left blank = 1") and found.has("Mayor: Ada = 2")
}

type MayorCell = nobody | ada | ben | both

test "in a vote-for-one contest, every sheet is counted exactly once" (
  first: MayorCell,
  others: List<MayorCell>,
) {
  cells = [first] + others
  var text = "sheet,ballot,Mayor\n"
  for index, cell in cells {
    text.add("{index},south,{["", "Ada", "Ben", "Ada;Ben"][Int(cell)]}\n")
  }

  expect listing(text) == [
    "Sheets counted = {cells.size}",
    "Mayor: Ben = {cells.count(cell => cell is :ben)}",
    "Mayor: Ada = {cells.count(cell => cell is :ada)}",
    "Mayor: left blank = {cells.count(cell => cell is :nobody)}",
    "Mayor: too many choices = {cells.count(cell => cell is :both)}",
  ]
}
