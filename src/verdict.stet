// Judges one run of a scanner.
import json { Json }
import ./diagnosis { Cause, Diagnosis }
import ./results { Difference }
import ./rows { Invalid }
import ./totals { Decks, Expected, Totals }

pub type Verdict = exact | mismatch(Mismatch) | bad_file(reason: Text)

pub Verdict is Json { bad_file as "unreadable" }

// `left_out` says how many more explanations there are by two feeding slips.
pub data Mismatch { differences: List<Difference>, explanations: List<Text>, left_out: Size = 0 }

// What a result file turned out to hold.
pub type Report = counted(Totals) | invalid(Invalid)

pub fn read_report(contents: [u8]) -> Report {
  :counted(results.parse(contents) catch e { return :invalid(e) })
}

// `decks` are those that the scanner might have been fed by mistake. They only ever explain.
pub fn judge(expected: Expected, decks: Decks, report: Report) -> Verdict {
  claim (result is :exact) == matches_exactly(expected, report)
  claim (result is :bad_file(_)) == (report is :invalid(_))

  claim if result is :mismatch(found) and report is :counted(reported) {
    results.lists_differences(found.differences, expected.totals, reported)
  }

  // Each sentence that staff see accounts for the entire difference.
  claim if result is :mismatch(found) and report is :counted(reported) {
    every sentence in found.explanations {
      any cause: Cause {
        cause.accounts_for_all(expected, decks, reported)
          and sentence == cause.describe(expected.sheets)
      }
    }
  }

  // The sentences are those of the diagnosis, whose claims say that no cause is left out.
  claim if result is :mismatch(found) and report is :counted(reported) {
    found.left_out == diagnosis.diagnose(expected, decks, reported).left_out
      and found.explanations == diagnosis.diagnose(expected, decks, reported).causes
        .map(cause => cause.describe(expected.sheets))
  }

  match report {
    :invalid(problem) => :bad_file(problem.reason)
    :counted(reported) => {
      differences = results.differences(expected.totals, reported)
      if differences.is_empty() { return :exact }
      Diagnosis { causes, left_out } = diagnosis.diagnose(expected, decks, reported)
      explanations = causes.map(cause => cause.describe(expected.sheets))
      :mismatch(Mismatch { differences, explanations, left_out })
    }
  }
}

pub spec fn matches_exactly(expected: Expected, report: Report) -> Bool {
  report is :counted(reported) and reported == expected.totals
}
