// All the scanners, kept in step with the warehouse's folder. There are no ports here.
import ./backlog { Backlog }
import ./definitions { Hold, Roster, is_current }
import ./inbox { Inboxes }
import ./layout
import ./scanner { Digests, Scanner }
import ./station { Setup, Station, has_earned_pass, has_followed }
import ./totals { Decks }
import ./watch { Files, Look, ResultFile }

pub type Wall {
  // This includes scanners that have left the roster, since they may come back.
  pub readonly stations: Map<Text, Station>,
  // The last roster that could be read.
  pub readonly roster: Roster = Map(),
  // What keeps every scanner from being judged.
  pub readonly trouble: Hold? = none,
  // The paths in results/ that belong to no scanner on the roster.
  pub readonly strays: List<Text> = [],
  // By deck.
  setups: Map<Text, Setup> = Map(),
  backlog: Backlog = Backlog.new(),
}
  claim are_by_deck(@setups)
  // No scanner is dropped or started afresh, whatever happens to the roster or the folder.
  claim every method {
    every id, before in old @stations {
      @stations.get(id) is some(after) and after.scanner.continues(before.scanner)
    }
  }
  claim every method except [acknowledge] {
    every id, before in old @stations {
      @stations.get(id) is some(after) and after.scanner.keeps_findings_of(before.scanner)
    }
  }

pub fn Wall.new(scanners: Map<Text, Scanner>) -> Wall {
  Wall { stations: Map.of_pairs(scanners.map((id, scanner) => (id, Station.new(scanner)))) }
}

fn Wall.counts(self, id: Str, run: Size) -> Bool {
  if @stations.get(id) is some(known) { known.scanner.counts(run) } else { true }
}

// A run can take long to judge, so it waits for a later look unless `has_time` allows it. The
// definitions never wait.
pub fn Wall.follow(edit self, look: Look, now: Moment, has_time: fn() -> Bool) {
  // Every scanner that depended on a file that has changed is left without a pass.
  claim every id, before in old @stations {
    if scanner.is_changed(before.scanner.basis, look.digests(), none) {
      @stations.get(id) is some(after) and after.scanner.standing is not :passed
    }
  }

  // A PASSED tile rests on the scanner's highest run, judged against the deck that the roster in
  // this look gives it, as that deck and its ballots are now.
  claim every id, after in @stations {
    if after.status() is :passed {
      @trouble is none
        and @roster.get(id) == some(after.deck)
        and @setups.get(after.deck) is some(:ready(plan))
        and plan.basis.has(layout.deck(after.deck))
        and is_current(plan.basis, look.definitions)
        and inboxes_in(look.results, @roster, old @backlog).of(id).misnamed.is_empty()
        and has_earned_pass(
          scanner_in(old @stations, id),
          after.scanner,
          plan,
          inboxes_in(look.results, @roster, old @backlog).of(id).runs,
        )
    }
  }

  claim if @trouble is none {
    identical(@roster, definitions.read_roster(look.definitions))
  }

  // A mismatch is compared with the roster's decks, each as its files are in this look.
  claim every deck: Text {
    @setups.has(deck) == any _, given in @roster { given == deck }
  }

  claim every _, setup in @setups {
    if setup is :ready(plan) { is_current(plan.basis, look.definitions) }
  }

  // A deck is on hold only for what's wrong with its files in this look.
  claim are_holds_current(@setups, look.definitions)

  // A change sets aside the runs of each scanner that it concerns, and leaves the others alone.
  claim every id, after in @stations {
    has_followed(
      scanner_in(old @stations, id),
      after,
      setup_for(id, @trouble, @roster, @setups),
      ready_decks(@setups),
      look.digests(),
      inboxes_in(look.results, @roster, old @backlog).of(id),
    )
  }

  @read_roster(look.definitions)
  @setups = setups_for(@roster, look, @setups)
  found = inbox.sort(look.results, @roster)
  inboxes = @backlog.ahead_of(found)
  @strays = @strays_in(look.results, inboxes)
  follow_each(edit @stations, @trouble, @roster, @setups, look, inboxes, now, has_time)
  @backlog.update(found, @stations)
}

// What there is for each scanner, among these files and the results that are waiting.
pub fn Wall.inboxes(self, results: [ResultFile]) -> Inboxes {
  inboxes_in(results, @roster, @backlog)
}

fn inboxes_in(results: [ResultFile], roster: Roster, backlog: Backlog) -> Inboxes {
  backlog.ahead_of(inbox.sort(results, roster))
}

spec fn scanner_in(stations: Map<Text, Station>, id: Text) -> Scanner {
  if stations.get(id) is some(known) { known.scanner } else { Scanner.new() }
}

fn follow_each(
  edit stations: Map<Text, Station>,
  trouble: Hold?,
  roster: Roster,
  setups: Map<Text, Setup>,
  look: Look,
  inboxes: Inboxes,
  now: Moment,
  has_time: fn() -> Bool,
) {
  claim every id: Text { stations.has(id) == (old stations).has(id) }
  claim every id, after in stations {
    has_followed(
      (old stations)[id].scanner,
      after,
      setup_for(id, trouble, roster, setups),
      ready_decks(setups),
      look.digests(),
      inboxes.of(id),
    ) and (if trouble is none and roster.get(id) is some(deck) { after.deck == deck })
  }

  digests = look.digests()
  decks = ready_decks(setups)
  for id, edit station in stations {
    invariant every other, after in stations {
      (old stations).get(other) is some(before)
        and if _rest.has(other) {
          identical(after, before)
        } else {
          has_followed(
            before.scanner,
            after,
            setup_for(other, trouble, roster, setups),
            decks,
            digests,
            inboxes.of(other),
          ) and (if trouble is none and roster.get(other) is some(deck) { after.deck == deck })
        }
    }

    if trouble is none and roster.get(id) is some(deck) { station.deck = deck }
    station.follow(
      id,
      setup_for(id, trouble, roster, setups),
      decks,
      digests,
      inboxes.of(id),
      now,
      has_time,
    )
  }
}

// The decks that a mismatch is compared with.
fn ready_decks(setups: Map<Text, Setup>) -> Decks {
  claim every name: Text { result.has(name) == (setups.get(name) is some(:ready(_))) }
  claim every name, expected in result {
    setups.get(name) is some(:ready(plan)) and identical(expected, plan.expected)
  }

  var decks = Decks()
  for name, setup in setups {
    if setup is :ready(plan) { decks[name] = plan.expected }
  }

  decks
}

fn setup_for(id: Str, trouble: Hold?, roster: Roster, setups: Map<Text, Setup>) -> Setup {
  if trouble is some(hold) { return :held(hold) }
  deck = roster.get(id) else return :held(:broken("it's no longer in {layout.roster}"))
  setups[deck]
}

// For when the folder can't be looked at.
pub fn Wall.hold_all(edit self, hold: Hold) {
  claim every id, station in @stations {
    station.status() is not :passed and identical(station.scanner, (old @stations)[id].scanner)
  }

  @trouble = hold
  for _, edit station in @stations { station.setup = :held(hold) }
}

pub fn Wall.acknowledge(edit self, id: Str, seen: Size, now: Moment) -> Size {
  claim @stations[id].status() == (old @stations)[id].status()
  claim every other, before in old @stations { other == id or identical(@stations[other], before) }

  @stations[id].scanner.acknowledge(seen, now)
}

pub fn Wall.order_run(edit self, id: Str, newest_run: Size, now: Moment) -> Bool {
  claim @stations[id].status() is not :passed
  claim every run: Size {
    if run <= newest_run { not @counts(id, run) }
  }

  claim every other, before in old @stations { other == id or identical(@stations[other], before) }

  @stations[id].scanner.order_run(newest_run, now)
}

fn Wall.read_roster(edit self, files: Files) {
  claim every id, before in old @stations { identical(@stations.get(id), some(before)) }
  claim every id, after in @stations { identical(after.scanner, scanner_in(old @stations, id)) }
  claim if @trouble is none { identical(@roster, definitions.read_roster(files)) }

  @roster = definitions.read_roster(files) catch hold {
    @trouble = hold
    return
  }

  @trouble = none
  for id, _ in @roster {
    if not @stations.has(id) { @stations[id] = Station.new(Scanner.new()) }
  }
}

spec fn are_by_deck(setups: Map<Text, Setup>) -> Bool {
  every deck, setup in setups {
    if setup is :ready(plan) { plan.basis.has(layout.deck(deck)) }
  }
}

spec fn are_holds_current(setups: Map<Text, Setup>, files: Files) -> Bool {
  every deck, setup in setups {
    if setup is :held(_) { identical(setup, read_setup(files, deck)) }
  }
}

// A plan is kept for as long as the files that it was made from stay the same.
fn setups_for(roster: Roster, look: Look, earlier: Map<Text, Setup>) -> Map<Text, Setup> {
  claim every _, deck in roster { result.has(deck) }
  claim every deck, _ in result {
    any _, given in roster { given == deck }
  }

  claim if are_by_deck(earlier) { are_by_deck(result) }
  claim are_holds_current(result, look.definitions)
  claim every deck, setup in result {
    if setup is :ready(plan) {
      is_current(plan.basis, look.definitions)
        and (identical(earlier.get(deck), some(setup))
          or identical(setup, read_setup(look.definitions, deck)))
    }
  }

  digests = look.digests()
  var setups = Map<Text, Setup>()
  for _, deck in roster {
    if setups.has(deck) { continue }
    setups[deck] = match earlier.get(deck) {
      some(:ready(plan)) if plan.basis.all((path, digest) => digests.get(path) == some(digest)) =>
        :ready(plan)
      else => read_setup(look.definitions, deck)
    }
  }

  setups
}

fn read_setup(files: Files, deck: Str) -> Setup {
  claim if result is :ready(plan) {
    plan.basis.has(layout.deck(deck)) and is_current(plan.basis, files)
  }

  :ready(Frozen.of(definitions.read_plan(files, deck) catch hold { return :held(hold) }))
}

// A scanner that has left the roster may leave its old runs behind.
fn Wall.strays_in(self, results: [ResultFile], inboxes: Inboxes) -> List<Text> {
  var paths = results.filter_map(file => if file.run is none { some(file.path) } else { none })
  var holding = Set<Text>()
  for id, own in inboxes.by_scanner {
    holding.extend(own.misnamed)
    if @roster.has(id) { continue }
    for run in own.runs {
      if @counts(id, run.number) { paths.push(layout.result_file(id, run.number)) }
    }
  }

  // A misnamed file that holds a scanner isn't being ignored.
  paths.filter(path => not holding.has(path))
}
