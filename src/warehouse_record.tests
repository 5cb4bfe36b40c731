import ./samples

fn wall_with(roster: Str) -> Wall {
  var look = samples.look_with([]), wall = Wall.new(Map())
  look.definitions["scanners.csv"] = samples.settled("scanner,deck\n{roster}")
  wall.follow(look, Moment.epoch(), () => true)
  wall
}

expect csv_text(wall_with("")) == "scanner,deck,status,run,findings\n"

test "a name can't run as a formula, and any other is left as it is" {
  expect csv.rows(csv_text(wall_with("-A1,=B2\n007,\"Süd, \"\"B\"\"\"")), ',')[1..]
    == [["'-A1", "'=B2", "ON HOLD", "", "0"], ["007", "Süd, \"B\"", "ON HOLD", "", "0"]]
}

test "a deck's name can't add a row or a cell" (middle: Text) {
  deck = "a{middle}{each("", "\nN2,north,PASSED,1,0\n", "\",PASSED", ";=1")}z"
  written = csv_text(wall_with("N1,\"{deck.replace("\"", "\"\"")}\""))
  expect csv.rows(written, ',')[1..].map(row => row.map(cell => csv.unescape_formula(cell)))
    == [["N1", deck, "ON HOLD", "", "0"]]
}
