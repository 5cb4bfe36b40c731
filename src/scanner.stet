// Where one scanner stands in its test, and how it got there. There are no ports here, so the
// caller says what time it is.
import json { Json }
import ./results { Difference }
import ./ties { Tie }
import ./totals { Decks, Expected }
import ./verdict { Report, Verdict, matches_exactly }

// A file's SHA-256, in hex.
pub type Digest = Text

// Definition files, by their paths in the warehouse's folder.
pub type Digests = Map<Text, Digest>

// What a scanner is tested against. `basis` has the deck and the ballots that it was made from.
// The ties are kept here because finding them takes too long to do for every screen and record.
pub data Plan { basis: Digests, expected: Frozen<Expected>, ties: List<Tie> }
  where not basis.is_empty()

// A change of definitions leaves a scanner `withdrawn` if it had passed, and otherwise `outdated`.
pub table Standing | is_judged: Bool {
  untested         | false
  passed           | true
  mismatch         | true
  bad_file         | true
  ordered          | false
  withdrawn        | false
  outdated         | false
}

pub Standing is Json { bad_file as "unreadable" }

pub type Event =
  | judged(run: Size, digest: Digest, verdict: Verdict)
  // A run that was judged although it's below the latest, or was set aside.
  | uncounted(run: Size, digest: Digest, verdict: Verdict, took_pass: Bool)
  | withdrawn(Change)
  | outdated(Change)
  | ordered(next_run: Int)
  | acknowledged(findings: Size)
  // Only the findings among the history's first entries, since staff hadn't seen the others.
  | partly_acknowledged(findings: Size, entries: Size)

pub data Change { files: List<Text>, next_run: Int }

pub data Entry { time: Moment, event: Event }

pub type Scanner {
  pub readonly standing: Standing = :untested,
  // The definitions as this scanner last saw them. It's empty until they've been valid once.
  pub readonly basis: Digests = Map(),
  // The highest run that has been judged or set aside, and the file that it was judged on.
  pub readonly last_run: Size = 0,
  last_digest: Digest = "",
  pub readonly history: List<Entry> = [],
}
  // A pass depends on some definitions, so there's always something to withdraw it for.
  claim @standing is not :passed or not @basis.is_empty()
  // It's also in the history, as a run that matched with nothing after it that could take it away.
  claim @standing is not :passed
    or (@history.last_where(entry => not entry.event.is_harmless()) is some(latest)
      and latest.event == :judged(@last_run, @last_digest, :exact))
  // A higher run than the last is always new.
  claim every entry in @history {
    if entry.event.judged_run() is some(run) { run <= @last_run }
  }
  claim every method except [follow_definitions] { @basis == old @basis }
  claim every method { @continues(old self) }
  // A finding stays open until it's acknowledged.
  claim every method except [acknowledge] { @keeps_findings_of(old self) }

pub Scanner is Json { is_saved = true }

// The history has only grown, and a run that had stopped counting doesn't count again.
pub spec fn Scanner.continues(self, earlier: Scanner) -> Bool {
  @history.size >= earlier.history.size
    and @history[..earlier.history.size] == earlier.history
    and every run: Size {
      if not earlier.counts(run) { not @counts(run) }
    }
}

pub fn Scanner.new() -> Scanner { Scanner {} }

pub fn Scanner.next_run(self) -> Int { @last_run + 1 }

// Only a run that counts can pass the scanner. The latest goes on counting, even if its file
// changes.
pub fn Scanner.counts(self, run: Size) -> Bool {
  run > @last_run or (run == @last_run and @standing.is_judged)
}

pub fn Scanner.read_run(
  edit self,
  plan: Plan,
  decks: Decks,
  run: Size,
  digest: Digest,
  report: Report,
  now: Moment,
) {
  require @counts(run)
  require plan.basis == @basis
  claim (@standing is :passed) == matches_exactly(plan.expected, report)
  claim @last_run == run and @standing.is_judged
  claim @has_just_read(run, digest, old self)
  claim @is_open((old @history).size) == not matches_exactly(plan.expected, report)
  claim @history
    == old @history + [
      Entry { time: now, event: :judged(run, digest, verdict.judge(plan.expected, decks, report)) },
    ]

  outcome = verdict.judge(plan.expected, decks, report)
  @standing = match outcome {
    :exact => :passed
    :mismatch(_) => :mismatch
    :bad_file(_) => :bad_file
  }

  (@last_run, @last_digest) = (run, digest)
  @history.push(Entry { time: now, event: :judged(run, digest, outcome) })
}

// Such a run can only tell against the scanner.
pub fn Scanner.read_uncounted_run(
  edit self,
  plan: Plan,
  decks: Decks,
  run: Size,
  digest: Digest,
  report: Report,
  now: Moment,
) {
  require not @counts(run)
  require plan.basis == @basis
  claim @last_run == old @last_run
  claim @has_just_read(run, digest, old self)
  claim @is_open((old @history).size) == not matches_exactly(plan.expected, report)
  claim if old @standing is :passed and not matches_exactly(plan.expected, report) {
    @standing is :ordered
  } else {
    @standing == old @standing
  }

  claim @history
    == old @history + [
      Entry {
        time: now,
        event: :uncounted(
          run,
          digest,
          verdict.judge(plan.expected, decks, report),
          @standing != old @standing,
        ),
      },
    ]

  outcome = verdict.judge(plan.expected, decks, report)
  took_pass = @standing is :passed and outcome is not :exact
  if took_pass { @standing = :ordered }
  @history.push(Entry { time: now, event: :uncounted(run, digest, outcome, took_pass) })
}

// The wrong totals of the run that counts. This is none unless one does, and its file could be
// read.
pub fn Scanner.current_differences(self) -> [Difference]? {
  if not @standing.is_judged { return none }
  latest = try @history.last_where(entry => entry.event is :judged(_, _, _))
  match latest.event {
    :judged(_, _, :exact) => some([])
    :judged(_, _, :mismatch(found)) => found.differences
    else => none
  }
}

// Whether this run's file had these contents when it was last judged.
pub fn Scanner.has_read(self, run: Size, digest: Digest) -> Bool {
  claim if result {
    any entry in @history {
      entry.event is :judged(number, known, _) | :uncounted(number, known, _, _)
        and number == run
        and known == digest
    }
  }

  @history.last_where(entry => entry.event.judged_run() == some(run)) is some(latest)
    and latest.event is :judged(_, known, _) | :uncounted(_, known, _, _)
    and known == digest
}

// This run's file is now known by this digest alone, and every other is known as it was.
pub spec fn Scanner.has_just_read(self, run: Size, digest: Digest, earlier: Scanner) -> Bool {
  every other: Size {
    every contents: Digest {
      @has_read(other, contents)
        == if other == run { contents == digest } else { earlier.has_read(other, contents) }
    }
  }
}

// Catches up with the definitions. `files` has all those that can be read now, and `planned` is the
// basis of this scanner's plan, if that's valid. After a change, no run up to `newest_run` counts,
// since it may have been made before the change.
pub fn Scanner.follow_definitions(
  edit self,
  files: Digests,
  planned: Digests?,
  newest_run: Size,
  now: Moment,
) {
  claim if is_changed(old @basis, files, planned) {
    @standing is not :passed and every run: Size {
      if run <= newest_run { not @counts(run) }
    }
  } else {
    @standing == old @standing
      and @last_run == old @last_run
      and @last_digest == old @last_digest
      and @history == old @history
  }

  claim if planned is some(basis) { @basis == basis }

  // It judges nothing, and makes no result new again.
  claim every at in (old @history).size..@history.size { @history[at].event.judged_run() is none }
  claim every run: Size {
    every digest: Digest { @has_read(run, digest) == (old self).has_read(run, digest) }
  }

  // A file that's away isn't forgotten.
  claim if planned is none and not is_changed(old @basis, files, planned) { @basis == old @basis }

  // No pass is taken away, and no run set aside, without a finding.
  claim if @standing != old @standing or @last_run != old @last_run {
    @is_open((old @history).size)
  }

  changed = changed_files(@basis, files, planned)
  @basis = planned else updated(@basis, files)
  if changed.is_empty() or (not @standing.is_judged and newest_run <= @last_run) { return }

  had_passed = @standing is :passed
  @standing = if had_passed { :withdrawn } else { :outdated }
  @last_run = max(@last_run, newest_run)
  change = Change { files: changed, next_run: @next_run() }
  event: Event = if had_passed { :withdrawn(change) } else { :outdated(change) }
  @history.push(Entry { time: now, event })
}

// A file that the scanner depended on has other contents, or the scanner has another plan.
pub spec fn is_changed(basis: Digests, files: Digests, planned: Digests?) -> Bool {
  (any path, digest in basis { files.get(path) is some(current) and current != digest })
    or (planned is some(other) and not basis.is_empty() and other != basis)
}

fn changed_files(basis: Digests, files: Digests, planned: Digests?) -> List<Text> {
  claim result.is_empty() == not is_changed(basis, files, planned)

  edited = basis.keys().filter(path => files.has(path) and files.get(path) != basis.get(path))
  if edited.is_empty() and planned is some(other) and not basis.is_empty() and other != basis {
    return ["the scanner's deck"]
  }

  edited
}

// A file that can't be read keeps its digest, since it may come back unchanged.
fn updated(basis: Digests, files: Digests) -> Digests {
  claim if not is_changed(basis, files, none) { result == basis }

  Map.of_pairs(basis.map((path, digest) => (path, files.get(path) else digest)))
}

// `newest_run` is the highest that's in the folder now. Returns false if the scanner is already
// waiting for a run that isn't there.
pub fn Scanner.order_run(edit self, newest_run: Size, now: Moment) -> Bool {
  claim @standing is not :passed
  claim result == (old self).can_order_run(newest_run)

  // No run from before the order counts, whether or not it has been judged, and any later one does.
  claim every run: Size { @counts(run) == (run > max(old @last_run, newest_run)) }

  if not @can_order_run(newest_run) { return false }
  @last_run = max(@last_run, newest_run)
  @standing = :ordered
  @history.push(Entry { time: now, event: :ordered(@next_run()) })
  true
}

fn Scanner.can_order_run(self, newest_run: Size) -> Bool {
  newest_run > @last_run or @standing is not :untested | :ordered
}

pub fn Event.judged_run(self) -> Size? {
  if self is :judged(run, _, _) | :uncounted(run, _, _, _) { run } else { none }
}

fn Event.is_harmless(self) -> Bool {
  self is :acknowledged(_) | :partly_acknowledged(_, _) | :uncounted(_, _, :exact, _)
}

fn Event.is_finding(self) -> Bool {
  match self {
    :judged(_, _, outcome) | :uncounted(_, _, outcome, _) => outcome is not :exact
    :withdrawn(_) | :outdated(_) => true
    :ordered(_) | :acknowledged(_) | :partly_acknowledged(_, _) => false
  }
}

// The history has a finding at this position, and no acknowledgment of it.
pub spec fn Scanner.is_open(self, at: Int) -> Bool { is_open_before(@history, at, @history.size) }

spec fn is_open_before(history: [Entry], at: Int, end: Int) -> Bool {
  0 <= at < end <= history.size
    and history[at].event.is_finding()
    and every later in at..end { not history[later].event.acknowledges(at) }
}

spec fn Event.acknowledges(self, at: Int) -> Bool {
  self is :acknowledged(_) or (self is :partly_acknowledged(_, entries) and at < entries)
}

pub spec fn Scanner.keeps_findings_of(self, earlier: Scanner) -> Bool {
  every at: Int {
    if earlier.is_open(at) { @is_open(at) }
  }
}

// Where the history has findings that nobody has acknowledged yet.
pub fn Scanner.open_finding_positions(self) -> List<Size> {
  claim every at: Size {
    result.count_of(at) == if @is_open(at) { 1 } else { 0 }
  }

  var positions = List<Size>()
  for at, entry in @history {
    invariant every other: Size {
      positions.count_of(other) == if is_open_before(@history, other, at) { 1 } else { 0 }
    }

    if entry.event is :acknowledged(_) { positions.clear() }
    if entry.event is :partly_acknowledged(_, entries) { positions.retain(open => open >= entries) }
    if entry.event.is_finding() { positions.push(at) }
  }

  positions
}

pub fn Scanner.open_findings(self) -> Size {
  claim (result > 0) == any at: Size { @is_open(at) }

  @open_finding_positions().size
}

// Acknowledges the findings among the first `seen` entries, and returns how many there were.
pub fn Scanner.acknowledge(edit self, seen: Size, now: Moment) -> Size {
  claim @standing == old @standing
  claim every at: Size { @is_open(at) == ((old self).is_open(at) and at >= seen) }
  claim result == (old self).open_finding_positions().count(at => at < seen)
  claim if result > 0 {
    @history == old @history + [Entry { time: now, event: :acknowledged(result) }]
      or @history == old @history + [Entry { time: now, event: :partly_acknowledged(result, seen) }]
  }

  open = @open_finding_positions()
  findings = open.count(at => at < seen)
  if findings == 0 { return 0 }
  is_all = findings == open.size
  event: Event = if is_all { :acknowledged(findings) } else { :partly_acknowledged(findings, seen) }
  @history.push(Entry { time: now, event })
  findings
}
