// Sorts the files in results/ by scanner. There are no ports here.
import ./definitions { Roster }
import ./watch { Content, ResultFile }

pub data Run {
  number: Size,
  content: Content,
  // The content comes from the backlog, since the file was overwritten or removed before its turn.
  is_superseded: Bool = false,
}

// What there is for one scanner.
pub data Inbox {
  // Each run once, in order of number.
  runs: List<Run> = [],
  // The paths of the files that seem to be its results, but aren't named as such.
  misnamed: List<Text> = [],
}

// An order or a change sets aside every run up to this one, judged or not. It's 0 if there's none.
pub fn Inbox.newest_run(self) -> Size { @runs.map(run => run.number).max() else 0 }

// Adds a run, in place of any that has the same number.
pub fn Inbox.put(edit self, take run: Run) {
  at = @runs.partition_point(other => other.number < run.number)
  if @runs.get(at)?.number == some(run.number) { @runs[at] = run } else { @runs.insert(at, run) }
}

pub fn Inbox.content_of(self, number: Size) -> read Content? {
  found = try @runs.get(@runs.partition_point(run => run.number < number))
  if found.number == number { found.content } else { none }
}

// By scanner. This includes any that has runs but isn't on the roster.
pub data Inboxes { by_scanner: Map<Text, Inbox> = Map() }

const empty = Inbox {}

pub fn Inboxes.of(self, id: Str) -> read Inbox { @by_scanner.get(id) else empty }

// A file can be in two inboxes. s-01.run2.csv is a run of s-01, and is misnamed if S-01 is listed.
pub fn sort(results: [ResultFile], roster: Roster) -> Inboxes {
  listed = Map.of(roster.keys(), id => (id.lower_ascii(), id))
  var inboxes = Map<Text, Inbox>()
  for file in results {
    if file.run is some(run) {
      inboxes.get_or_insert(run.scanner, Inbox {}).runs
        .push(Run { number: run.number, content: run.content })
    }

    owner = file.likely_owner else continue
    id = listed.get(owner) else continue
    if not (file.run is some(named) and named.scanner == id) {
      inboxes.get_or_insert(id, Inbox {}).misnamed.push(file.path)
    }
  }

  for _, edit inbox in inboxes {
    inbox.runs.sort_by(run => run.number)

    // A file that's replaced while its folder is being listed can be listed twice.
    inbox.runs.dedup_by(run => run.number)
  }

  Inboxes { by_scanner: inboxes }
}
