// All the scanners, kept in step with the warehouse's folder. There are no ports here.
import ./backlog { Backlog }
import ./definitions { Hold, Roster, is_current }
import ./inbox { Inboxes }
import ./layout
import ./scanner { Digests, Scanner }
import ./station { Briefing, Setup, Station, has_earned_pass, has_followed }
import ./totals { Decks }
import ./watch { Files, Look, ResultFile }

pub type Wall {
  // This includes scanners that have left the roster, since they may come back.
  pub readonly stations: Map<Text, Station>,
  // The last roster that could be read.
  pub readonly roster: Roster = Map(),
  // What keeps every scanner from being judged.
  pub readonly trouble: Hold? = none,
  // The paths in results/ that belong to no scanner on the roster.
  pub readonly strays: List<Text> = [],
  // By deck.
  setups: Map<Text, Setup> = Map(),
  backlog: Backlog = Backlog.new(),
}
  claim are_by_deck(@setups)
  // No scanner is dropped or started afresh, whatever happens to the roster or the folder.
  claim every method {
    every id, before in old @stations {
      @stations.get(id) is some(after) and after.scanner.continues(before.scanner)
    }
  }
  claim every method except [acknowledge] {
    every id, before in old @stations {
      @stations.get(id) is some(after) and after.scanner.keeps_findings_of(before.scanner)
    }
  }

pub fn Wall.new(scanners: Map<Text, Scanner>) -> Wall {
  Wall { stations: Map.of_pairs(scanners.map((id, scanner) => (id, Station.new(scanner)))) }
}

fn Wall.counts(self, id: Str, run: Size) -> Bool {
  if @stations.get(id) is some(known) { known.scanner.counts(run) } else { true }
}

// A run can take long to judge, so it waits for a later look unless `has_time` allows it. The
// definitions never wait.
pub fn Wall.follow(edit self, look: Look, now: Moment, has_time: fn() -> Bool) {
  // Every scanner that depended on a file that has changed is left without a pass.
  claim every id, before in old @stations {
    if scanner.is_changed(before.scanner.basis, look.digests(), none) {
      @stations.get(id) is some(after) and after.scanner.standing is not :passed
    }
  }

  // A PASSED tile has the deck that the roster in this look gives it, as that deck and its ballots
  // are now.
  claim every id, after in @stations {
    if after.status() is :passed {
      @trouble is none
        and @roster.get(id) == some(after.deck)
        and @setups.get(after.deck) is some(:ready(plan))
        and plan.basis.has(layout.deck(after.deck))
        and is_current(plan.basis, look.definitions)
    }
  }

  // It rests on the scanner's highest run, judged against that deck, and no file is misnamed.
  claim every id, after in @stations {
    if after.status() is :passed {
      @survey(look, old @backlog).bears_out_pass(id, scanner_in(old @stations, id), after)
    }
  }

  claim if @trouble is none {
    identical(@roster, definitions.read_roster(look.definitions))
  }

  // A mismatch is compared with the roster's decks, each as its files are in this look.
  claim every deck: Text {
    @setups.has(deck) == any _, given in @roster { given == deck }
  }

  claim every _, setup in @setups {
    if setup is :ready(plan) { is_current(plan.basis, look.definitions) }
  }

  // A deck is on hold only for what's wrong with its files in this look.
  claim are_holds_current(@setups, look.definitions)

  // A change sets aside the runs of each scanner that it concerns, and leaves the others alone.
  claim every id, after in @stations {
    has_followed(scanner_in(old @stations, id), after, @survey(look, old @backlog).briefing(id))
  }

  @read_roster(look.definitions)
  @setups = setups_for(@roster, look, @setups)
  survey = @survey(look, @backlog)
  @strays = @strays_in(look.results, survey.inboxes)
  follow_each(edit @stations, survey, now, has_time)
  @backlog.update(survey.found, @stations)
}

spec fn scanner_in(stations: Map<Text, Station>, id: Text) -> Scanner {
  if stations.get(id) is some(known) { known.scanner } else { Scanner.new() }
}

// One look at the folder, with all that the scanners need worked out once.
type Survey {
  trouble: Hold?,
  roster: Roster,
  setups: Map<Text, Setup>,
  decks: Decks,
  digests: Digests,
  // What's in results/, and then the same with the results that are waiting.
  found: Inboxes,
  inboxes: Inboxes,
}

// The backlog is a parameter so that the claims of `follow` can name the one that it began with.
fn Wall.survey(self, look: Look, backlog: Backlog) -> Survey {
  // Those claims speak of the survey, so it mustn't differ from the wall and the look.
  claim identical((result.trouble, result.roster, result.setups), (@trouble, @roster, @setups))
  claim identical(result.decks, ready_decks(@setups)) and result.digests == look.digests()
  claim identical(result.inboxes, backlog.ahead_of(inbox.sort(look.results, @roster)))

  found = inbox.sort(look.results, @roster)
  Survey {
    trouble: @trouble,
    roster: @roster,
    setups: @setups,
    decks: ready_decks(@setups),
    digests: look.digests(),
    inboxes: backlog.ahead_of(found),
    found,
  }
}

fn Survey.briefing(self, id: Str) -> Briefing {
  claim identical(result.setup, @setup_for(id)) and identical(result.inbox, @inboxes.of(id))
  claim identical(result.decks, @decks) and result.digests == @digests

  Briefing { id, setup: @setup_for(id), decks: @decks, digests: @digests, inbox: @inboxes.of(id) }
}

fn Survey.setup_for(self, id: Str) -> Setup {
  if @trouble is some(hold) { return :held(hold) }
  deck = @roster.get(id) else return :held(:broken("it's no longer in {layout.roster}"))
  @setups[deck]
}

// It's opaque so that `Wall.follow` takes it from `follow_each` without proving it again.
spec fn Survey.bears_out_pass(self, id: Text, before: Scanner, after: Station) -> Bool {
  opaque

  @setups.get(after.deck) is some(:ready(plan))
    and @inboxes.of(id).misnamed.is_empty()
    and has_earned_pass(before, after.scanner, plan, @inboxes.of(id).runs)
}

spec fn Survey.agrees_on_deck(self, id: Text, station: Station) -> Bool {
  if @trouble is none and @roster.get(id) is some(deck) { station.deck == deck }
}

fn follow_each(
  edit stations: Map<Text, Station>,
  survey: Survey,
  now: Moment,
  has_time: fn() -> Bool,
) {
  proved require every _, deck in survey.roster { survey.setups.has(deck) }
  claim every id: Text { stations.has(id) == (old stations).has(id) }
  claim every id, after in stations {
    has_followed((old stations)[id].scanner, after, survey.briefing(id))
      and survey.agrees_on_deck(id, after)
  }

  claim every id, after in stations {
    if after.status() is :passed { survey.bears_out_pass(id, (old stations)[id].scanner, after) }
  }

  for id, edit station in stations {
    invariant every other, after in stations {
      (old stations).get(other) is some(before)
        and if _rest.has(other) {
          identical(after, before)
        } else {
          has_followed(before.scanner, after, survey.briefing(other))
            and survey.agrees_on_deck(other, after)
        }
    }

    if survey.trouble is none and survey.roster.get(id) is some(deck) { station.deck = deck }
    station.follow(survey.briefing(id), now, has_time)
  }
}

// The decks that a mismatch is compared with.
fn ready_decks(setups: Map<Text, Setup>) -> Decks {
  claim every name: Text { result.has(name) == (setups.get(name) is some(:ready(_))) }
  claim every name, expected in result {
    setups.get(name) is some(:ready(plan)) and identical(expected, plan.expected)
  }

  var decks = Decks()
  for name, setup in setups {
    if setup is :ready(plan) { decks[name] = plan.expected }
  }

  decks
}

// For when the folder can't be looked at.
pub fn Wall.hold_all(edit self, hold: Hold) {
  claim every id, station in @stations {
    station.status() is not :passed and identical(station.scanner, (old @stations)[id].scanner)
  }

  @trouble = hold
  for _, edit station in @stations { station.setup = :held(hold) }
}

pub fn Wall.acknowledge(edit self, id: Str, seen: Size, now: Moment) -> Size {
  claim @stations[id].status() == (old @stations)[id].status()
  claim every other, before in old @stations { other == id or identical(@stations[other], before) }

  @stations[id].scanner.acknowledge(seen, now)
}

// What there is for each scanner, among these files and the results that are waiting.
pub fn Wall.inboxes(self, results: [ResultFile]) -> Inboxes {
  @backlog.ahead_of(inbox.sort(results, @roster))
}

pub fn Wall.order_run(edit self, id: Str, newest_run: Size, now: Moment) -> Bool {
  claim @stations[id].status() is not :passed
  claim every run: Size {
    if run <= newest_run { not @counts(id, run) }
  }

  claim every other, before in old @stations { other == id or identical(@stations[other], before) }

  @stations[id].scanner.order_run(newest_run, now)
}

fn Wall.read_roster(edit self, files: Files) {
  claim every id, before in old @stations { identical(@stations.get(id), some(before)) }
  claim every id, after in @stations { identical(after.scanner, scanner_in(old @stations, id)) }
  claim if @trouble is none { identical(@roster, definitions.read_roster(files)) }

  @roster = definitions.read_roster(files) catch hold {
    @trouble = hold
    return
  }

  @trouble = none
  for id, _ in @roster {
    if not @stations.has(id) { @stations[id] = Station.new(Scanner.new()) }
  }
}

spec fn are_by_deck(setups: Map<Text, Setup>) -> Bool {
  every deck, setup in setups {
    if setup is :ready(plan) { plan.basis.has(layout.deck(deck)) }
  }
}

spec fn are_holds_current(setups: Map<Text, Setup>, files: Files) -> Bool {
  every deck, setup in setups {
    if setup is :held(_) { identical(setup, read_setup(files, deck)) }
  }
}

// A plan is kept for as long as the files that it was made from stay the same.
fn setups_for(roster: Roster, look: Look, earlier: Map<Text, Setup>) -> Map<Text, Setup> {
  claim every _, deck in roster { result.has(deck) }
  claim every deck, _ in result {
    any _, given in roster { given == deck }
  }

  claim if are_by_deck(earlier) { are_by_deck(result) }
  claim are_holds_current(result, look.definitions)
  claim every deck, setup in result {
    if setup is :ready(plan) {
      is_current(plan.basis, look.definitions)
        and (identical(earlier.get(deck), some(setup))
          or identical(setup, read_setup(look.definitions, deck)))
    }
  }

  digests = look.digests()
  var setups = Map<Text, Setup>()
  for _, deck in roster {
    if setups.has(deck) { continue }
    setups[deck] = match earlier.get(deck) {
      some(:ready(plan)) if plan.basis.all((path, digest) => digests.get(path) == some(digest)) =>
        :ready(plan)
      else => read_setup(look.definitions, deck)
    }
  }

  setups
}

fn read_setup(files: Files, deck: Str) -> Setup {
  claim if result is :ready(plan) {
    plan.basis.has(layout.deck(deck)) and is_current(plan.basis, files)
  }

  :ready(Frozen.of(definitions.read_plan(files, deck) catch hold { return :held(hold) }))
}

// A scanner that has left the roster may leave its old runs behind.
fn Wall.strays_in(self, results: [ResultFile], inboxes: Inboxes) -> List<Text> {
  var paths = results.filter_map(file => if file.run is none { some(file.path) } else { none })
  var holding = Set<Text>()
  for id, own in inboxes.by_scanner {
    holding.extend(own.misnamed)
    if @roster.has(id) { continue }
    for run in own.runs {
      if @counts(id, run.number) { paths.push(layout.result_file(id, run.number)) }
    }
  }

  // A misnamed file that holds a scanner isn't being ignored.
  paths.filter(path => not holding.has(path))
}
