// Judges one run of a scanner.
import ./explain
import ./results { Difference }
import ./rows { Invalid }
import ./totals { Expected, Totals }

pub type Verdict = exact | mismatch(Mismatch) | unreadable(reason: Text)

pub data Mismatch { differences: List<Difference>, explanations: List<Text> }

// What a result file turned out to hold.
pub type Report = counted(Totals) | invalid(Invalid)

pub fn read_report(contents: [u8]) -> Report {
  :counted(results.parse(contents) catch e { return :invalid(e) })
}

pub fn judge(expected: Expected, report: Report) -> Verdict {
  claim (result is :exact) == matches_exactly(expected, report)

  match report {
    :invalid(problem) => :unreadable(problem.reason)
    :counted(reported) => {
      differences = results.differences(expected.totals, reported)
      if differences.is_empty() { return :exact }
      faults = explain.explanations(expected, reported)
      :mismatch(Mismatch { differences, explanations: explain.describe(faults, expected.sheets) })
    }
  }
}

pub spec fn matches_exactly(expected: Expected, report: Report) -> Bool {
  report is :counted(reported) and reported == expected.totals
}
