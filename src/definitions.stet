// Puts the definition files together: which deck each scanner takes, and what that deck should
// give.
import ./ballot
import ./deck
import ./layout
import ./rows { Invalid }
import ./scanner { Digests, Plan }
import ./ties
import ./totals { Expected }
import ./watch { File, Files, digest_of }

// Why a scanner can't be judged just now.
pub type Hold = changing(path: Text) | waiting(path: Text) | broken(reason: Text)

pub fn Hold.describe(self) -> Text {
  match self {
    :changing(path) => "{path} is still being written"
    :waiting(path) => "{path} is waiting to be judged"
    :broken(reason) => reason
  }
}

// Each scanner's deck, in the order of the file.
pub type Roster = Map<Text, Text>

// A scanner's name goes into file names.
const name_characters = ascii_set_where(c => c is 'a'..='z' | 'A'..='Z' | '0'..='9' | '-' | '_')

pub fn read_roster(files: Files) -> Roster {
  parse_roster(settled(files, layout.roster).bytes) catch Invalid(e) {
    fail broken(layout.roster, e)
  }
}

pub fn parse_roster(contents: [u8]) -> Roster {
  var roster = Roster(), taken = Set<Text>()
  for row in rows.read_rows(contents, ["scanner", "deck"]) {
    [id, deck_name] = row.cells else panic("a row has a cell for each column")
    if id.is_empty() or deck_name.is_empty() {
      fail row.invalid("a scanner and a deck are both needed")
    }

    if not id.bytes.all(byte => name_characters.has(byte)) {
      fail row.invalid("a scanner's name can only have letters, digits, - and _")
    }

    // On some disks, s1 and S1 would share their files.
    if taken.has(id.lower_ascii()) { fail row.invalid("{id} is listed twice") }
    taken.add(id.lower_ascii())
    roster[id] = deck_name
  }

  roster
}

pub fn read_plan(files: Files, deck_name: Str) -> Plan {
  claim if succeeds {
    result.basis.has(layout.deck(deck_name)) and is_current(result.basis, files)
  }

  var basis = Digests()
  deck_path = layout.deck(deck_name)
  deck_file = depend_on(files, deck_path, edit basis)
  stack = deck.parse(deck_file.bytes, name => {
    path = layout.ballot(name)
    file = depend_on(files, path, edit basis)
    ballot.parse(file.bytes) catch e { fail broken(path, e) }
  }) catch Invalid(e) {
    fail broken(deck_path, e)
  }

  expected = Expected.new(stack)
  Plan { basis, ties: ties.find(expected), expected: Frozen.of(expected) }
}

// Every file in the basis is there now, with the same contents.
pub spec fn is_current(basis: Digests, files: Files) -> Bool {
  every path, digest in basis { digest_of(files, path) == some(digest) }
}

fn depend_on(files: Files, path: Str, edit basis: Digests) -> Frozen<File> {
  file = settled(files, path)
  basis[path] = file.digest
  file
}

fn settled(files: Files, path: Str) -> Frozen<File> {
  match files.get(path) else fail Hold.broken("{path} is missing") {
    :settled(file) => file
    :changing => fail Hold.changing(path)
    :unreadable(reason) => fail Hold.broken(reason)
  }
}

fn broken(path: Str, problem: Invalid) -> Hold { :broken("{path}: {problem.reason}") }
