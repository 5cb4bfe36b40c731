// What the claims in station.stet say, from the whole of a look down to a single file.
part of station

// All that one look may do to a scanner, and what it has to.
pub spec fn has_followed(before: Scanner, after: Station, briefing: Briefing) -> Bool {
  opaque

  Briefing { setup, decks, digests, inbox, .. } = briefing
  runs = inbox.runs
  after.scanner.continues(before)
    and after.scanner.keeps_findings_of(before)
    and (if after.status() is :passed {
      setup is :ready(plan) and has_earned_pass(before, after.scanner, plan, runs)
    })
    and hides_no_run(before, after, briefing)
    and judges_only_news(before, after.scanner, setup, decks, runs)
    and if is_changed(before.basis, digests, planned(setup)) {
      starts_over(after.scanner, runs)
    } else {
      only_runs_matter(before, after.scanner, setup, runs) and judges_new_run(before, after, runs)
    }
}

// A scanner whose deck is valid is held until every one of its runs has been judged and none of its
// files is misnamed, and no longer. It shows ON HOLD for a misnamed file, but never just because a
// run is waiting.
spec fn hides_no_run(before: Scanner, after: Station, briefing: Briefing) -> Bool {
  Briefing { setup, decks, inbox, .. } = briefing
  can_judge = setup is :ready(_) and inbox.misnamed.is_empty()
  (after.setup is :ready(_)) == (can_judge and are_all_judged(inbox.runs, after.scanner))
    and (if setup is :ready(_) and not inbox.misnamed.is_empty() { after.status() is :on_hold })
    and (if can_judge and inbox.runs.all(file => file.content is :settled(_)) {
      after.status() is not :on_hold
    })
    and if after.setup is :ready(plan) {
      identical(after.setup, setup)
        and has_judged_all(before, after.scanner, plan, decks, inbox.runs)
    }
}

spec fn are_all_judged(runs: [Run], scanner: Scanner) -> Bool {
  every file in runs { is_in_folder(file) and not is_news(file, scanner) }
}

// Each file that's new or has changed gets its verdict in the history.
spec fn has_judged_all(
  before: Scanner,
  after: Scanner,
  plan: Plan,
  decks: Decks,
  runs: [Run],
) -> Bool {
  every file in runs {
    not is_news(file, after)
      and if is_news(file, before) {
        any at in before.history.size..after.history.size {
          is_verdict_on(after, at, file, plan, decks)
        }
      }
  }
}

// Every new verdict is that of a file that's new or has changed, by the scanner's current plan.
spec fn judges_only_news(
  before: Scanner,
  after: Scanner,
  setup: Setup,
  decks: Decks,
  runs: [Run],
) -> Bool {
  every at in before.history.size..after.history.size {
    if after.history[at].event.judged_run() is not none {
      setup is :ready(plan) and any file in runs {
        is_news(file, before) and is_verdict_on(after, at, file, plan, decks)
      }
    }
  }
}

// The entry at this position is this file's verdict, and is an open finding unless it matches.
spec fn is_verdict_on(scanner: Scanner, at: Int, file: Run, plan: Plan, decks: Decks) -> Bool {
  0 <= at < scanner.history.size
    and file.content is :settled(result)
    and scanner.history[at].event is :judged(run, digest, outcome)
      | :uncounted(run, digest, outcome, _)
    and run == file.number
    and digest == result.digest
    and outcome == verdict.judge(plan.expected, decks, verdict.read_report(result.bytes))
    and (is_exact(file, plan) or scanner.is_open(at))
}

// Once the scanner isn't held, a new highest run has been judged, and passes exactly if it matches.
spec fn judges_new_run(before: Scanner, after: Station, runs: [Run]) -> Bool {
  if after.setup is :ready(plan) {
    every file in runs {
      if file.number > before.last_run and is_highest(file, runs) {
        after.scanner.last_run == file.number
          and after.scanner.standing.is_judged
          and (after.status() is :passed) == is_exact(file, plan)
      }
    }
  }
}

// Not even a result that arrives in the same look gets past a change.
spec fn starts_over(scanner: Scanner, runs: [Run]) -> Bool {
  scanner.standing is not :passed and every file in runs { not scanner.counts(file.number) }
}

// The pass rests on the highest run, judged by this plan. Either that run counted and its totals
// are the plan's, or the scanner had already passed on the same file and the same definitions.
pub spec fn has_earned_pass(before: Scanner, after: Scanner, plan: Plan, runs: [Run]) -> Bool {
  after.basis == plan.basis
    and (every file in runs { file.number <= after.last_run })
    and ((any file in runs {
      file.number == after.last_run and before.counts(file.number) and is_exact(file, plan)
    })
      or (before.standing is :passed
        and before.basis == plan.basis
        and before.last_run == after.last_run
        and has_read_all_that_count(before, runs)))
    // Whatever its number, a wrong result ends a pass, and only a higher run can give another.
    and if before.standing is :passed and has_bad_news(runs, before, plan) {
      after.last_run > before.last_run
    }
}

// Nothing is withdrawn or set aside. The scanner's standing changes only for a result that it
// hadn't read, and it loses a pass only to one that doesn't match.
spec fn only_runs_matter(before: Scanner, after: Scanner, setup: Setup, runs: [Run]) -> Bool {
  (every at in before.history.size..after.history.size {
    after.history[at].event.judged_run() is not none
  })
    and (after.standing == before.standing
      or (before.standing is :passed and after.standing is :ordered)
      or (after.standing.is_judged
        and any file in runs { before.counts(file.number) and is_news(file, before) }))
    and if before.standing is :passed and after.standing is not :passed {
      setup is :ready(plan) and has_bad_news(runs, before, plan)
    }
}

// The folder still has this result, and it has settled.
spec fn is_in_folder(file: Run) -> Bool { file.content is :settled(_) and not file.is_superseded }

spec fn is_news(file: Run, scanner: Scanner) -> Bool {
  file.content is :settled(result) and not scanner.has_read(file.number, result.digest)
}

spec fn has_bad_news(runs: [Run], scanner: Scanner, plan: Plan) -> Bool {
  any file in runs { is_news(file, scanner) and not is_exact(file, plan) }
}

spec fn is_exact(file: Run, plan: Plan) -> Bool {
  file.content is :settled(result)
    and verdict.matches_exactly(plan.expected, verdict.read_report(result.bytes))
}

spec fn is_highest(file: Run, runs: [Run]) -> Bool {
  every other in runs { other.number < file.number or identical(other, file) }
}

spec fn has_read_all_that_count(scanner: Scanner, runs: [Run]) -> Bool {
  every file in runs {
    is_in_folder(file) and not (scanner.counts(file.number) and is_news(file, scanner))
  }
}

// The scanner has been through all these runs, and stands as the highest of them says.
spec fn has_caught_up(before: Scanner, after: Scanner, plan: Plan, runs: [Run]) -> Bool {
  (every file in runs { file.number <= after.last_run })
    and if after.last_run > before.last_run {
      any file in runs {
        file.number == after.last_run
          and is_in_folder(file)
          and after.standing.is_judged
          and (after.standing is :passed) == is_exact(file, plan)
      }
    } else {
      after.last_run == before.last_run
        and if after.standing is :passed { has_earned_pass(before, after, plan, runs) }
    }
}
