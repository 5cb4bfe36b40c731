// Keeps the results that are waiting their turn, so that each gets its verdict even if its file is
// overwritten or removed meanwhile. There are no ports here.
import ./inbox { Inbox, Inboxes, Run }
import ./station { Station }
import ./watch { File }

// What a run's file has settled on since it was last judged, oldest first.
type Versions = List<Frozen<File>>

pub type Backlog { by_run: Map<(Text, Size), Versions> = Map() }

pub fn Backlog.new() -> Backlog { Backlog {} }

// What's to be judged next. That's what was `found` in results/, except that a waiting result comes
// before whatever has become of its file.
pub fn Backlog.ahead_of(self, take found: Inboxes) -> Inboxes {
  for (id, number), versions in @by_run {
    edit inbox = found.by_scanner.get_or_insert(id, Inbox {})
    oldest = versions[0]
    is_untouched = versions.size == 1
      and inbox.content_of(number) is some(:settled(file))
      and file.digest == oldest.digest
    if not is_untouched {
      inbox.put(Run { number, content: :settled(oldest), is_superseded: true })
    }
  }

  found
}

// Keeps what was `found` for each scanner that's still waiting, and drops what has been judged.
pub fn Backlog.update(edit self, found: Inboxes, stations: Map<Text, Station>) {
  for id, station in stations {
    if station.setup is not :held(:waiting(_)) { continue }
    for run in found.of(id).runs {
      :settled(result) = run.content else continue
      edit versions = @by_run.get_or_insert((id, run.number), [])
      if versions.last()?.digest != some(result.digest) { versions.push(result) }
    }
  }

  for (id, number), edit versions in @by_run {
    if stations[id].scanner.has_read(number, versions[0].digest) { _ = versions.remove(0) }
  }

  @by_run.retain((_, versions) => not versions.is_empty())
}
