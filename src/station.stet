// One scanner's place on the wall: its standing, and whether the files still bear that out.
import ./definitions { Hold }
import ./layout
import ./scanner { Digests, Plan, Scanner, is_changed }
import ./verdict
import ./watch { RunFile }

pub type Setup = ready(Frozen<Plan>) | held(Hold)

pub table Status | label: Str {
  passed         | "PASSED"
  mismatch       | "MISMATCH"
  unreadable     | "BAD FILE"
  withdrawn      | "WITHDRAWN"
  outdated       | "OUTDATED"
  on_hold        | "ON HOLD"
  ordered        | "RUN AGAIN"
  reading        | "READING"
  untested       | "NOT RUN"
}

pub data Station { scanner: Scanner, deck: Text = "", setup: Setup }

pub fn Station.new(take scanner: Scanner) -> Station {
  Station { scanner, setup: :held(:changing(layout.roster)) }
}

// A hold hides a pass without withdrawing it, so a lost connection doesn't cost a day's testing.
pub fn Station.status(self) -> Status {
  claim (result is :passed) == (@setup is :ready(_) and @scanner.standing is :passed)

  match @setup {
    :held(:changing(_)) => :reading
    :held(:broken(_)) => :on_hold
    :ready(_) => match @scanner.standing {
      :untested => :untested
      :passed => :passed
      :mismatch => :mismatch
      :unreadable => :unreadable
      :ordered => :ordered
      :withdrawn => :withdrawn
      :outdated => :outdated
    }
  }
}

// Takes in one look at the folder. `runs` are this scanner's, oldest first.
pub fn Station.follow(
  edit self,
  id: Str,
  setup: Setup,
  files: Digests,
  runs: [RunFile],
  now: Moment,
) {
  claim @scanner.continues(old @scanner) and @scanner.keeps_findings_of(old @scanner)

  // Not even a result that arrives in the same look gets past a change.
  claim if is_changed(old @scanner.basis, files, planned(setup)) {
    @scanner.standing is not :passed
  }

  // Nothing else takes a pass away, apart from a result file.
  claim if runs.is_empty() and not is_changed(old @scanner.basis, files, planned(setup)) {
    @scanner.standing == old @scanner.standing
  }

  newest_run = runs.map(file => file.run).max() else 0
  @scanner.follow_definitions(files, planned(setup), newest_run, now)
  @setup = setup
  :ready(plan) = setup else return
  if read_runs(edit @scanner, id, plan, runs, now) is some(hold) { @setup = :held(hold) }
}

pub fn planned(setup: Setup) -> Digests? {
  if setup is :ready(plan) { plan.basis } else { none }
}

// Stops at a file that can't be judged yet, so that a later pass never hides an earlier finding.
fn read_runs(edit scanner: Scanner, id: Str, plan: Plan, runs: [RunFile], now: Moment) -> Hold? {
  require plan.basis == scanner.basis
  claim scanner.continues(old scanner) and scanner.keeps_findings_of(old scanner)
  claim if runs.all(file => not (old scanner).counts(file.run)) {
    scanner.standing == old scanner.standing
  }

  for file in runs {
    invariant scanner.continues(old scanner) and scanner.keeps_findings_of(old scanner)

    if not scanner.counts(file.run) { continue }
    match file.content {
      :changing => return :changing(layout.result_file(id, file.run))
      :unreadable(reason) => return :broken(reason)
      :settled(result) => if not scanner.has_read(file.run, result.digest) {
        scanner.read_run(plan, file.run, result.digest, verdict.read_report(result.bytes), now)
      }
    }
  }

  none
}
