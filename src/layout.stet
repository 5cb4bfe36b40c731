// Where each file is in the warehouse's folder.

pub const roster = "scanners.csv"
pub const ballots = "ballots"
pub const decks = "decks"
pub const results = "results"
pub const records = "records"
pub const warehouse_record = "{records}/warehouse.csv"
pub const history = "wall.json"

pub fn ballot(name: Str) -> Text { "{ballots}/{name}.csv" }

pub fn deck(name: Str) -> Text { "{decks}/{name}.csv" }

pub fn parse_deck_path(path: Str) -> Text? {
  Text(try (try path.strip_prefix("{decks}/")).strip_suffix(".csv"))
}

pub fn record(scanner: Str) -> Text {
  claim result != warehouse_record

  "{records}/{scanner}.txt"
}

// The scanner whose record would have this name. Staff's own files can have such names too.
pub fn parse_record_name(name: Str) -> Text? { Text(try name.strip_suffix(".txt")) }

pub fn result_file(scanner: Str, run: Int) -> Text { "{results}/{scanner}.run{run}.csv" }

// Returns the scanner and the run that a result file is for. A run has only one spelling, so two
// files can't both claim it.
pub fn parse_result_name(name: Str) -> (Text, Size)? {
  (scanner, suffix) = (try name.strip_suffix(".csv")).cut('.')
  digits = try (try suffix).strip_prefix("run")
  if digits.starts_with("0") { return none }
  (Text(scanner), try Size.of(try digits.parse_digits(10)))
}

// The scanner that a file in results/ seems to be for, in lower case, even if it's misnamed.
pub fn likely_owner(name: Str) -> Text? {
  lower = name.lower_ascii()
  (scanner, suffix) = lower.cut('.')
  if (try suffix).starts_with("run") and lower.ends_with(".csv") { Text(scanner) } else { none }
}

expect parse_result_name("S-01.run12.csv") == ("S-01", 12)

expect parse_result_name(each("a.csv", "a.run.csv", "a.run0.csv", "a.run01.csv", "a.run1.tmp"))
  is none
