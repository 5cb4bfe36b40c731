import ./samples { north_expected, north_result }

const now = Moment.epoch()

fn basis(ballot: Str) -> Digests { Map.of_pairs([("deck", "d"), ("ballot", Text(ballot))]) }

fn Scanner.sees(edit self, ballot: Str, newest_run: Size) {
  @follow_definitions(basis(ballot), basis(ballot), newest_run, now)
}

fn Scanner.reads(edit self, run: Size, text: Str) {
  plan = Plan { basis: @basis, expected: Frozen.of(north_expected()), ties: [] }
  @read_run(plan, Map(), run, Text(text), verdict.read_report(text), now)
}

fn after_run(text: Str) -> Scanner {
  var scanner = Scanner.new()
  scanner.sees("v1", 1)
  scanner.reads(1, text)
  scanner
}

fn wrong_result() -> Text { north_result.replace("Ada,2", "Ada,3") }

test "a run passes, differs or can't be read" {
  expect after_run(north_result).standing == :passed
  expect after_run(wrong_result()).standing == :mismatch
  expect after_run("Ada won").standing == :bad_file
}

test "a change withdraws the pass, and changing back doesn't restore it" {
  var scanner = after_run(north_result)
  scanner.sees("v1", 1)
  expect scanner.standing == :passed

  scanner.sees("v2", 1)
  scanner.sees("v1", 1)
  expect scanner.standing == :withdrawn and not scanner.counts(1)
  expect scanner.history[1..].map(entry => entry.event)
    == [Event.withdrawn(Change { files: ["ballot"], next_run: 2 })]

  scanner.reads(2, north_result)
  expect scanner.standing == :passed
}

test "a run that arrives together with a change is set aside" {
  var scanner = Scanner.new()
  scanner.sees("v1", 0)
  scanner.sees("v2", 0)
  expect scanner.standing == :untested and scanner.history.is_empty()

  scanner.sees("v3", 2)
  expect scanner.standing == :outdated and scanner.next_run() == 3
}

test "an edit that breaks the ballot withdraws the pass, and runs count only once it's mended" {
  var scanner = after_run(north_result)
  scanner.follow_definitions(basis("broken"), none, 1, now)
  expect scanner.standing == :withdrawn

  scanner.follow_definitions(basis("broken"), none, 2, now)
  scanner.sees("v1", 2)
  expect not scanner.counts(2) and scanner.counts(3)
}

test "a ballot that's away for a while withdraws the pass only if it comes back changed" {
  var scanner = after_run(north_result)
  scanner.follow_definitions(Map(), none, 1, now)
  ballot = each("v1", "v2")
  scanner.sees(ballot, 1)
  expect scanner.standing == if ballot == "v1" { Standing.passed } else { :withdrawn }
}

test "an order waits for a later run, and isn't given twice" {
  var scanner = after_run(each(Text(north_result), wrong_result()))
  expect scanner.order_run(1, now) and not scanner.order_run(1, now)
  expect scanner.standing == :ordered and not scanner.counts(1) and scanner.counts(2)
}

test "findings stay open until they're acknowledged, even after a pass" {
  var scanner = after_run(wrong_result())
  scanner.reads(2, "garbled")
  scanner.reads(3, north_result)
  expect scanner.open_findings() == 2
  expect scanner.acknowledge(samples.all_entries, now) == 2
    and scanner.acknowledge(samples.all_entries, now) == 0

  scanner.sees("v2", 3)
  expect scanner.open_findings() == 1
}
