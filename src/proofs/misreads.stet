// Why it's enough to count again just the marks that a misreading touches.
part of misreads

spec fn count_as(cells: [Marks], choice: Choice) -> Int {
  cells.count(marks => counts_as(marks, choice))
}

spec fn cells_of(sheets: [Sheet], contest: Text, ballot: Text?) -> [Marks] {
  last = sheets.last() else return []
  earlier = cells_of(sheets[..sheets.size - 1], contest, ballot)
  if is_on(last, ballot) and last.marks.get(contest) is some(marks) {
    earlier + [marks]
  } else {
    earlier
  }
}

spec fn Gap.is_closed_on(self, actual: Marks, seen: [Text]) -> Bool {
  every choice, error in @errors {
    error
      == (if is_counted_as(seen, actual.vote_for, choice) { 1 } else { 0 })
        - (if is_counted_as(actual.candidates, actual.vote_for, choice) { 1 } else { 0 })
  }
}

proof fn one_sheet_differs(
  expected: Expected,
  gap: Gap,
  at: Size,
  actual: Marks,
  marked: List<Text>,
) {
  require gap.is_in(expected) and at < expected.sheets.size
  require expected.sheets[at].marks.get(gap.contest) == some(actual)
  claim gap.is_closed_by(expected, :on_sheet(gap.contest, at, marked))
    == gap.is_closed_on(actual, among(gap.candidates, marked))

  prove every choice: Choice {
    tally(expected.sheets, gap.contest, choice)
      == tally(expected.sheets[..at] + expected.sheets[at + 1..], gap.contest, choice)
        + if is_counted_as(actual.candidates, actual.vote_for, choice) { 1 } else { 0 }
  }
}

proof fn only_its_cells_differ(sheets: [Sheet], oval: Oval, choice: Choice) {
  spec cells = cells_of(sheets, oval.contest, oval.ballot)
  claim sheets.count(sheet => is_counted_with(oval, sheet, choice))
      - tally(sheets, oval.contest, choice)
    == cells.count(
      marks => is_counted_as(seen_with(oval, marks.candidates), marks.vote_for, choice)
    ) - count_as(cells, choice)

  if sheets.size > 0 {
    only_its_cells_differ(sheets[..sheets.size - 1], oval, choice)
  }
}

proof fn cells_count_as_sheets(sheets: [Sheet], contest: Text, limit: VoteFor, choice: Choice) {
  spec cells = cells_of(sheets, contest, none)
  claim tally(sheets, contest, choice) == count_as(cells, choice)
  claim sheets.count(sheet => {
    sheet.marks.get(contest) is some(actual) and is_counted_as(actual.candidates, limit, choice)
  }) == cells.count(marks => is_counted_as(marks.candidates, limit, choice))

  if sheets.size > 0 {
    cells_count_as_sheets(sheets[..sheets.size - 1], contest, limit, choice)
  }
}
