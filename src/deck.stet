// A deck is a stack of practice ballots, or sheets, whose marks are known.
import ./ballot { Ballot, Contest, VoteFor }
import ./rows { Invalid, Row }

// What one sheet has in one contest. No candidate is listed twice.
pub data Marks { vote_for: VoteFor, candidates: List<Text> }

// `marks` has every contest on the sheet's ballot, including those that were left blank.
pub data Sheet { label: Text, ballot: Text, marks: Map<Text, Marks> }

// A deck may mix ballots. Contests that have the same name on several of them are one contest.
pub data Deck { sheets: List<Sheet>, contests: Map<Text, Contest> }

// `load_ballot` is called once for each ballot that the deck uses.
pub fn parse<E>(contents: [u8], load_ballot: fn(Str) -> Ballot fails E) -> Deck {
  found = rows.read_table(contents)
  if found.columns is not ["sheet", "ballot", ..] {
    fail Invalid { reason: "its first line must be sheet,ballot and then the contests" }
  }

  var deck = Deck { sheets: [], contests: Map() }
  var ballots = Map<Text, Ballot>(), labels = Set<Text>()
  for row in found.rows {
    [label, name, ..] = row.cells else panic("a row has a cell for each column")
    if label.is_empty() or name.is_empty() {
      fail row.invalid("a sheet and a ballot are both needed")
    }

    if labels.has(label) { fail row.invalid("sheet {label} is listed twice") }
    labels.add(label)
    if not ballots.has(name) {
      ballots[name] = load_ballot(name)
      add_contests(edit deck.contests, ballots[name], row)
    }

    deck.sheets.push(Sheet {
      label,
      ballot: name,
      marks: read_marks(row, found.columns, ballots[name]),
    })
  }

  // A scanner that counts nothing at all would match an empty deck.
  if deck.sheets.is_empty() { fail Invalid { reason: "it has no sheets" } }
  deck
}

// The ballots that have this contest, if there are several. Otherwise it's empty.
pub fn ballots_sharing(sheets: [Sheet], contest: Text) -> List<Text> {
  claim every name: Text { result.has(name) == shares(sheets, name, contest) }

  names = Set.of(sheets.filter_map(sheet => if sheet.marks.has(contest) {
    some(sheet.ballot)
  } else {
    none
  }))

  if names.size > 1 { names.keys() } else { [] }
}

// The contest is on this ballot, and on another.
pub spec fn shares(sheets: [Sheet], name: Text, contest: Text) -> Bool {
  (any sheet in sheets { sheet.ballot == name and sheet.marks.has(contest) })
    and any sheet in sheets { sheet.ballot != name and sheet.marks.has(contest) }
}

// Ballots may list a contest's candidates in different orders, but have to agree on the rest.
fn add_contests(edit contests: Map<Text, Contest>, definition: Ballot, row: Row) {
  for name, contest in definition.contests {
    edit known = contests.get_or_insert(name, contest)
    if known.vote_for != contest.vote_for
        or known.candidates.sorted() != contest.candidates.sorted() {
      fail row.invalid("{name} is defined differently on an earlier sheet's ballot")
    }
  }
}

fn read_marks(row: Row, columns: [Text], definition: Ballot) -> Map<Text, Marks> {
  var marks = Map<Text, Marks>()
  for column in 2..columns.size {
    name = columns[column]
    cell = row.cells[column]
    if definition.contests.get(name) is some(contest) {
      marks[name] = read_cell(row, cell, name, contest)
    } else if not cell.is_empty() {
      fail row.invalid("{name} isn't on this sheet's ballot")
    }
  }

  // A forgotten column mustn't pass for a contest that every sheet leaves blank.
  for name, _ in definition.contests {
    if not marks.has(name) { fail row.invalid("there's no column for {name}") }
  }

  marks
}

fn read_cell(row: Row, cell: Str, name: Str, contest: Contest) -> Marks {
  // An overvote is told by the number of marks, so none may be repeated or made up.
  claim if succeeds {
    result.vote_for == contest.vote_for
      and result.candidates.is_empty() == cell.is_empty()
      and every candidate in result.candidates {
        contest.candidates.has(candidate) and result.candidates.count_of(candidate) == 1
      }
  }

  var marks = Marks { vote_for: contest.vote_for, candidates: [] }
  if cell.is_empty() { return marks }
  for part in cell.split(ballot.mark_separator) {
    candidate = Text(part.trim())
    if not contest.candidates.has(candidate) {
      fail row.invalid("\"{candidate}\" isn't a candidate in {name}")
    }

    if marks.candidates.has(candidate) { fail row.invalid("{candidate} is marked twice") }
    marks.candidates.push(candidate)
  }

  marks
}
