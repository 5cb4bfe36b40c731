// One scanner's place on the wall: its standing, and whether the files still bear that out.
import ./definitions { Hold }
import ./inbox { Inbox, Run }
import ./layout
import ./scanner { Digests, Plan, Scanner, is_changed }
import ./totals { Decks }
import ./verdict

pub type Setup = ready(Frozen<Plan>) | held(Hold)

pub table Status | label: Str {
  passed         | "PASSED"
  mismatch       | "MISMATCH"
  unreadable     | "BAD FILE"
  withdrawn      | "WITHDRAWN"
  outdated       | "OUTDATED"
  on_hold        | "ON HOLD"
  ordered        | "RUN AGAIN"
  reading        | "READING"
  untested       | "NOT RUN"
}

pub data Station { scanner: Scanner, deck: Text, setup: Setup }

// Until the roster names a deck, the station has the one that its scanner last depended on.
pub fn Station.new(take scanner: Scanner) -> Station {
  deck = scanner.basis.filter_map((path, _) => layout.parse_deck_path(path)).first() else ""
  Station { scanner, deck, setup: :held(:changing(layout.roster)) }
}

// A hold hides a pass without withdrawing it, so a lost connection doesn't cost a day's testing.
pub fn Station.status(self) -> Status {
  claim (result is :passed) == (@setup is :ready(_) and @scanner.standing is :passed)
  claim (result is :reading | :on_hold) == (@setup is :held(_))

  match @setup {
    :held(:changing(_) | :waiting(_)) => :reading
    :held(:broken(_)) => :on_hold
    :ready(_) => match @scanner.standing {
      :untested => :untested
      :passed => :passed
      :mismatch => :mismatch
      :unreadable => :unreadable
      :ordered => :ordered
      :withdrawn => :withdrawn
      :outdated => :outdated
    }
  }
}

// What one look at the folder means for one scanner.
pub data Briefing {
  id: Str,
  // What it's tested against, or why that isn't known.
  setup: Setup,
  // The decks that a mismatch is compared with.
  decks: read Decks,
  // Every definition file that has settled.
  digests: read Digests,
  inbox: read Inbox,
}

// Takes in one look at the folder. `has_time` is asked before each run is judged.
pub fn Station.follow(edit self, briefing: Briefing, now: Moment, has_time: fn() -> Bool) {
  claim has_followed(old @scanner, self, briefing)
  claim @deck == old @deck

  Briefing { id, setup, decks, digests, inbox } = briefing
  runs = inbox.runs
  @scanner.follow_definitions(digests, planned(setup), inbox.newest_run(), now)
  prove every file in runs { is_news(file, @scanner) == is_news(file, old @scanner) }
  prove every file in runs {
    if @scanner.counts(file.number) { (old @scanner).counts(file.number) }
  }

  prove if @scanner.standing is :passed {
    (old @scanner).standing is :passed
      and (old @scanner).last_run == @scanner.last_run
      and (old @scanner).basis == @scanner.basis
  }

  spec followed = @scanner
  @setup = setup
  :ready(plan) = setup else return
  if inbox.misnamed is [path, ..] {
    @setup = :held(:broken("{path} isn't named {id}.runN.csv. Rename it or remove it"))
    return
  }

  if read_runs(edit @scanner, id, plan, decks, runs, now, has_time) is some(hold) {
    @setup = :held(hold)
  }

  prove if @status() is :passed { has_earned_pass(followed, @scanner, plan, runs) }
  prove if @status() is :passed {
    not is_changed((old @scanner).basis, digests, planned(setup))
  }

  prove if @status() is :passed { has_earned_pass(old @scanner, @scanner, plan, runs) }
}

// All that one look may do to a scanner, and what it has to.
pub spec fn has_followed(before: Scanner, after: Station, briefing: Briefing) -> Bool {
  opaque

  Briefing { setup, decks, digests, inbox, .. } = briefing
  runs = inbox.runs
  after.scanner.continues(before)
    and after.scanner.keeps_findings_of(before)
    and (if after.status() is :passed {
      setup is :ready(plan) and has_earned_pass(before, after.scanner, plan, runs)
    })
    and hides_no_run(before, after, briefing)
    and judges_only_news(before, after.scanner, setup, decks, runs)
    and if is_changed(before.basis, digests, planned(setup)) {
      starts_over(after.scanner, runs)
    } else {
      only_runs_matter(before, after.scanner, setup, runs) and judges_new_run(before, after, runs)
    }
}

// A scanner whose deck is valid is held until every one of its runs has been judged and none of its
// files is misnamed, and no longer. A misnamed file shows ON HOLD, and a run that's waiting
// doesn't.
spec fn hides_no_run(before: Scanner, after: Station, briefing: Briefing) -> Bool {
  Briefing { setup, decks, inbox, .. } = briefing
  can_judge = setup is :ready(_) and inbox.misnamed.is_empty()
  (after.setup is :ready(_)) == (can_judge and are_all_judged(inbox.runs, after.scanner))
    and (if setup is :ready(_) and not inbox.misnamed.is_empty() { after.status() is :on_hold })
    and (if can_judge and inbox.runs.all(file => file.content is :settled(_)) {
      after.status() is not :on_hold
    })
    and if after.setup is :ready(plan) {
      identical(after.setup, setup)
        and has_judged_all(before, after.scanner, plan, decks, inbox.runs)
    }
}

spec fn are_all_judged(runs: [Run], scanner: Scanner) -> Bool {
  every file in runs { is_in_folder(file) and not is_news(file, scanner) }
}

// Each file that's new or has changed gets its verdict in the history.
spec fn has_judged_all(
  before: Scanner,
  after: Scanner,
  plan: Plan,
  decks: Decks,
  runs: [Run],
) -> Bool {
  every file in runs {
    not is_news(file, after)
      and if is_news(file, before) {
        any at in before.history.size..after.history.size {
          is_verdict_on(after, at, file, plan, decks)
        }
      }
  }
}

// Every new verdict is that of a file that's new or has changed, by the scanner's current plan.
pub spec fn judges_only_news(
  before: Scanner,
  after: Scanner,
  setup: Setup,
  decks: Decks,
  runs: [Run],
) -> Bool {
  every at in before.history.size..after.history.size {
    if after.history[at].event.judged_run() is not none {
      setup is :ready(plan) and any file in runs {
        is_news(file, before) and is_verdict_on(after, at, file, plan, decks)
      }
    }
  }
}

// The entry at this position is this file's verdict, and is an open finding unless it matches.
spec fn is_verdict_on(scanner: Scanner, at: Int, file: Run, plan: Plan, decks: Decks) -> Bool {
  0 <= at < scanner.history.size
    and file.content is :settled(result)
    and scanner.history[at].event is :judged(run, digest, outcome)
      | :uncounted(run, digest, outcome, _)
    and run == file.number
    and digest == result.digest
    and outcome == verdict.judge(plan.expected, decks, verdict.read_report(result.bytes))
    and (is_exact(file, plan) or scanner.is_open(at))
}

// Once the scanner isn't held, a new highest run has been judged, and passes exactly if it matches.
pub spec fn judges_new_run(before: Scanner, after: Station, runs: [Run]) -> Bool {
  if after.setup is :ready(plan) {
    every file in runs {
      if file.number > before.last_run and is_highest(file, runs) {
        after.scanner.last_run == file.number
          and after.scanner.standing.is_judged
          and (after.status() is :passed) == is_exact(file, plan)
      }
    }
  }
}

// Not even a result that arrives in the same look gets past a change.
pub spec fn starts_over(scanner: Scanner, runs: [Run]) -> Bool {
  scanner.standing is not :passed and every file in runs { not scanner.counts(file.number) }
}

// The pass rests on the highest run, judged by this plan. Either that run counted and its totals
// are the plan's, or the scanner had already passed on the same file and the same definitions.
pub spec fn has_earned_pass(before: Scanner, after: Scanner, plan: Plan, runs: [Run]) -> Bool {
  after.basis == plan.basis
    and (every file in runs { file.number <= after.last_run })
    and ((any file in runs {
      file.number == after.last_run and before.counts(file.number) and is_exact(file, plan)
    })
      or (before.standing is :passed
        and before.basis == plan.basis
        and before.last_run == after.last_run
        and has_read_all_that_count(before, runs)))
    // Whatever its number, a wrong result ends a pass, and only a higher run can give another.
    and if before.standing is :passed and has_bad_news(runs, before, plan) {
      after.last_run > before.last_run
    }
}

// Nothing is withdrawn or set aside. The scanner's standing changes only for a result that it
// hadn't read, and it loses a pass only to one that doesn't match.
pub spec fn only_runs_matter(before: Scanner, after: Scanner, setup: Setup, runs: [Run]) -> Bool {
  (every at in before.history.size..after.history.size {
    after.history[at].event.judged_run() is not none
  })
    and (after.standing == before.standing
      or (before.standing is :passed and after.standing is :ordered)
      or (after.standing.is_judged
        and any file in runs { before.counts(file.number) and is_news(file, before) }))
    and if before.standing is :passed and after.standing is not :passed {
      setup is :ready(plan) and has_bad_news(runs, before, plan)
    }
}

// The folder still has this result, and it has settled.
spec fn is_in_folder(file: Run) -> Bool { file.content is :settled(_) and not file.is_superseded }

spec fn is_news(file: Run, scanner: Scanner) -> Bool {
  file.content is :settled(result) and not scanner.has_read(file.number, result.digest)
}

spec fn has_bad_news(runs: [Run], scanner: Scanner, plan: Plan) -> Bool {
  any file in runs { is_news(file, scanner) and not is_exact(file, plan) }
}

spec fn is_exact(file: Run, plan: Plan) -> Bool {
  file.content is :settled(result)
    and verdict.matches_exactly(plan.expected, verdict.read_report(result.bytes))
}

spec fn is_highest(file: Run, runs: [Run]) -> Bool {
  every other in runs { other.number < file.number or identical(other, file) }
}

spec fn has_read_all_that_count(scanner: Scanner, runs: [Run]) -> Bool {
  every file in runs {
    is_in_folder(file) and not (scanner.counts(file.number) and is_news(file, scanner))
  }
}

// The scanner has been through all these runs, and stands as the highest of them says.
spec fn has_caught_up(before: Scanner, after: Scanner, plan: Plan, runs: [Run]) -> Bool {
  (every file in runs { file.number <= after.last_run })
    and if after.last_run > before.last_run {
      any file in runs {
        file.number == after.last_run
          and is_in_folder(file)
          and after.standing.is_judged
          and (after.standing is :passed) == is_exact(file, plan)
      }
    } else {
      after.last_run == before.last_run
        and if after.standing is :passed { has_earned_pass(before, after, plan, runs) }
    }
}

pub fn planned(setup: Setup) -> Digests? {
  if setup is :ready(plan) { plan.basis } else { none }
}

// Stops at a file that can't be judged yet, so that a later pass never hides an earlier finding.
fn read_runs(
  edit scanner: Scanner,
  id: Str,
  plan: Frozen<Plan>,
  decks: Decks,
  runs: [Run],
  now: Moment,
  has_time: fn() -> Bool,
) -> Hold? {
  require plan.basis == scanner.basis
  require every at in 1..runs.size { runs[at - 1].number < runs[at].number }
  claim scanner.continues(old scanner) and scanner.keeps_findings_of(old scanner)
  claim scanner.basis == plan.basis
  claim only_runs_matter(old scanner, scanner, :ready(plan), runs)
  claim judges_only_news(old scanner, scanner, :ready(plan), decks, runs)
  claim (result is none) == are_all_judged(runs, scanner)
  claim if runs.all(file => file.content is :settled(_)) { result is none | some(:waiting(_)) }
  claim if result is none { has_caught_up(old scanner, scanner, plan, runs) }
  claim if result is none and scanner.standing is :passed {
    has_earned_pass(old scanner, scanner, plan, runs)
  }

  claim if result is none { has_judged_all(old scanner, scanner, plan, decks, runs) }
  claim if runs.all(file => not (old scanner).counts(file.number)) {
    scanner.last_run == (old scanner).last_run
  }

  prove every at in 0..runs.size {
    every later in at + 1..runs.size { runs[at].number < runs[later].number }
  }

  for at, file in runs {
    invariant has_caught_up(old scanner, scanner, plan, runs[..at])
    invariant has_judged_all(old scanner, scanner, plan, decks, runs[..at])
    invariant only_runs_matter(old scanner, scanner, :ready(plan), runs[..at])
    invariant judges_only_news(old scanner, scanner, :ready(plan), decks, runs[..at])
    invariant every later in runs[at..] { is_news(later, scanner) == is_news(later, old scanner) }
    invariant if (old scanner).standing is :passed and has_bad_news(runs[..at], old scanner, plan) {
      every later in runs[at..] {
        later.number > (old scanner).last_run or not scanner.counts(later.number)
      }
    }

    result = match file.content {
      :changing => return :changing(layout.result_file(id, file.number))
      :unreadable(reason) => return :broken(reason)
      :settled(found) => found
    }

    if not scanner.has_read(file.number, result.digest) {
      if not has_time() { return :waiting(layout.result_file(id, file.number)) }
      report = verdict.read_report(result.bytes)
      if scanner.counts(file.number) {
        scanner.read_run(plan, decks, file.number, result.digest, report, now)
      } else {
        scanner.read_uncounted_run(plan, decks, file.number, result.digest, report, now)
      }
    }

    // Whatever has taken its place comes before any higher run.
    if file.is_superseded { return :waiting(layout.result_file(id, file.number)) }
  }

  none
}
