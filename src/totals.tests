import ./ballot
import ./samples { north_deck, parse_deck }

fn listing(deck_text: Str) -> List<Text> {
  Expected.new(parse_deck(deck_text)).totals.map((total, count) => "{total.label()} = {count}")
}

test "the totals are those of a count by hand" {
  expect listing(north_deck) == [
    "Sheets counted = 5",
    "Mayor: Ada = 2",
    "Mayor: Ben = 1",
    "Mayor: left blank = 1",
    "Mayor: too many choices = 1",
    "Council: Cy = 2",
    "Council: Di = 1",
    "Council: Ed = 0",
    "Council: left blank = 2",
    "Council: too many choices = 1",
  ]
}

test "a contest isn't blank on a sheet whose ballot doesn't have it" {
  found = listing("sheet,ballot,Mayor,Council\n1,north,Ada,\n2,south,Ada,\n3,south,,")
  expect found.has("Council: left blank = 1") and found.has("Mayor: Ada = 2")
}

type MayorCell = nobody | ada | ben | both

test "in a vote-for-one contest, every sheet is counted exactly once" (
  first: MayorCell,
  others: List<MayorCell>,
) {
  cells = [first] + others
  var text = "sheet,ballot,Mayor\n"
  for index, cell in cells {
    text.add("{index},south,{["", "Ada", "Ben", "Ada;Ben"][Int(cell)]}\n")
  }

  expect listing(text) == [
    "Sheets counted = {cells.size}",
    "Mayor: Ben = {cells.count(cell => cell is :ben)}",
    "Mayor: Ada = {cells.count(cell => cell is :ada)}",
    "Mayor: left blank = {cells.count(cell => cell is :nobody)}",
    "Mayor: too many choices = {cells.count(cell => cell is :both)}",
  ]
}

type Limit = Int where 1 <= it <= 6

test "whatever the vote-for, marks up to it count and one more spoils them all" (
  limit: Limit,
  sheets: List<[Bool; 5]>,
) {
  names = ["A", "B", "C", "D", "E"]
  definition = "contest,vote_for,candidate\n{names.map(name => "Board,{limit},{name}").join("\n")}"
  var text = "sheet,ballot,Board\nfirst,any,\n"
  var votes = List.filled(5, 0)
  var blanks = 1
  var overvotes = 0
  for index, marks in sheets {
    marked = [0, 1, 2, 3, 4].filter(at => marks[at])
    text.add("{index},any,{marked.map(at => names[at]).join(";")}\n")
    if marked.is_empty() { blanks += 1 }
    if marked.size > limit {
      overvotes += 1
    } else {
      for at in marked { votes[at] += 1 }
    }
  }

  found = Expected.new(deck.parse(text, _ => ballot.parse(definition))).totals
  expect found.values().map(count => Int(count)) == [sheets.size + 1] + votes + [blanks, overvotes]
}
