// One scanner's place on the wall: its standing, and whether the files still bear that out.
part proofs/station

import ./definitions { Hold }
import ./inbox { Inbox, Run }
import ./layout
import ./scanner { Digests, Plan, Scanner, is_changed }
import ./totals { Decks }
import ./verdict

pub type Setup = ready(Frozen<Plan>) | held(Hold)

pub table Status | label: Str {
  passed         | "PASSED"
  mismatch       | "MISMATCH"
  bad_file       | "BAD FILE"
  withdrawn      | "WITHDRAWN"
  outdated       | "OUTDATED"
  on_hold        | "ON HOLD"
  ordered        | "RUN AGAIN"
  reading        | "READING"
  untested       | "NOT RUN"
}

pub data Station { scanner: Scanner, deck: Text, setup: Setup }

// Until the roster names a deck, the station has the one that its scanner last depended on.
pub fn Station.new(take scanner: Scanner) -> Station {
  deck = scanner.basis.filter_map((path, _) => layout.parse_deck_path(path)).first() else ""
  Station { scanner, deck, setup: :held(:changing(layout.roster)) }
}

// A hold hides a pass without withdrawing it, so a lost connection doesn't cost a day's testing.
pub fn Station.status(self) -> Status {
  claim (result is :passed) == (@setup is :ready(_) and @scanner.standing is :passed)
  claim (result is :reading | :on_hold) == (@setup is :held(_))

  match @setup {
    :held(:changing(_) | :waiting(_)) => :reading
    :held(:broken(_)) => :on_hold
    :ready(_) => match @scanner.standing {
      :untested => :untested
      :passed => :passed
      :mismatch => :mismatch
      :bad_file => :bad_file
      :ordered => :ordered
      :withdrawn => :withdrawn
      :outdated => :outdated
    }
  }
}

// What one look at the folder means for one scanner.
pub data Briefing {
  id: Str,
  // What it's tested against, or why that isn't known.
  setup: Setup,
  // The decks that a mismatch is compared with.
  decks: read Decks,
  // Every definition file that has settled.
  digests: read Digests,
  inbox: read Inbox,
}

// Takes in one look at the folder. `has_time` is asked before each run is judged.
pub fn Station.follow(edit self, briefing: Briefing, now: Moment, has_time: fn() -> Bool) {
  claim has_followed(old @scanner, self, briefing)
  claim @deck == old @deck

  Briefing { id, setup, decks, digests, inbox } = briefing
  runs = inbox.runs
  @scanner.follow_definitions(digests, planned(setup), inbox.newest_run(), now)
  prove every file in runs { is_news(file, @scanner) == is_news(file, old @scanner) }
  prove every file in runs {
    if @scanner.counts(file.number) { (old @scanner).counts(file.number) }
  }

  prove if @scanner.standing is :passed {
    (old @scanner).standing is :passed
      and (old @scanner).last_run == @scanner.last_run
      and (old @scanner).basis == @scanner.basis
  }

  spec followed = @scanner
  @setup = setup
  :ready(plan) = setup else return
  if inbox.misnamed is [path, ..] {
    @setup = :held(:broken("{path} isn't named {id}.runN.csv. Rename it or remove it"))
    return
  }

  if read_runs(edit @scanner, id, plan, decks, runs, now, has_time) is some(hold) {
    @setup = :held(hold)
  }

  prove if @status() is :passed { has_earned_pass(followed, @scanner, plan, runs) }
  prove if @status() is :passed {
    not is_changed((old @scanner).basis, digests, planned(setup))
  }

  prove if @status() is :passed { has_earned_pass(old @scanner, @scanner, plan, runs) }
}

// Stops at a file that can't be judged yet, so that a later pass never hides an earlier finding.
fn read_runs(
  edit scanner: Scanner,
  id: Str,
  plan: Frozen<Plan>,
  decks: Decks,
  runs: [Run],
  now: Moment,
  has_time: fn() -> Bool,
) -> Hold? {
  require plan.basis == scanner.basis
  require every at in 1..runs.size { runs[at - 1].number < runs[at].number }
  claim scanner.continues(old scanner) and scanner.keeps_findings_of(old scanner)
  claim scanner.basis == plan.basis
  claim only_runs_matter(old scanner, scanner, :ready(plan), runs)
  claim judges_only_news(old scanner, scanner, :ready(plan), decks, runs)
  claim (result is none) == are_all_judged(runs, scanner)
  claim if runs.all(file => file.content is :settled(_)) { result is none | some(:waiting(_)) }
  claim if result is none { has_caught_up(old scanner, scanner, plan, runs) }
  claim if result is none and scanner.standing is :passed {
    has_earned_pass(old scanner, scanner, plan, runs)
  }

  claim if result is none { has_judged_all(old scanner, scanner, plan, decks, runs) }
  claim if runs.all(file => not (old scanner).counts(file.number)) {
    scanner.last_run == (old scanner).last_run
  }

  prove every at in 0..runs.size {
    every later in at + 1..runs.size { runs[at].number < runs[later].number }
  }

  for at, file in runs {
    invariant has_caught_up(old scanner, scanner, plan, runs[..at])
    invariant has_judged_all(old scanner, scanner, plan, decks, runs[..at])
    invariant only_runs_matter(old scanner, scanner, :ready(plan), runs[..at])
    invariant judges_only_news(old scanner, scanner, :ready(plan), decks, runs[..at])
    invariant every later in runs[at..] { is_news(later, scanner) == is_news(later, old scanner) }
    invariant if (old scanner).standing is :passed and has_bad_news(runs[..at], old scanner, plan) {
      every later in runs[at..] {
        later.number > (old scanner).last_run or not scanner.counts(later.number)
      }
    }

    result = match file.content {
      :changing => return :changing(layout.result_file(id, file.number))
      :unreadable(reason) => return :broken(reason)
      :settled(found) => found
    }

    if not scanner.has_read(file.number, result.digest) {
      if not has_time() { return :waiting(layout.result_file(id, file.number)) }
      report = verdict.read_report(result.bytes)
      if scanner.counts(file.number) {
        scanner.read_run(plan, decks, file.number, result.digest, report, now)
      } else {
        scanner.read_uncounted_run(plan, decks, file.number, result.digest, report, now)
      }
    }

    // Whatever has taken its place comes before any higher run.
    if file.is_superseded { return :waiting(layout.result_file(id, file.number)) }
  }

  none
}

// The files that the plan was made from, if there is one.
fn planned(setup: Setup) -> Digests? {
  if setup is :ready(plan) { plan.basis } else { none }
}
