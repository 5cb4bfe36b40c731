// Keeps the results that are waiting their turn, so that each gets its verdict even if its file is
// overwritten or removed meanwhile. There are no ports here.
import ./wall { Wall }
import ./watch { Content, File, Look, RunFile }

// What a run's file has settled on since it was last judged, oldest first.
type Versions = List<Frozen<File>>

pub type Backlog { by_run: Map<(Text, Size), Versions> = Map() }

pub fn Backlog.new() -> Backlog { Backlog {} }

// The look, with each waiting result in place of whatever has become of its file.
pub fn Backlog.restored(self, take look: Look) -> Look {
  for (id, run), versions in @by_run {
    edit files = look.runs.get_or_insert(id, [])
    at = files.partition_point(file => file.run < run)
    replaced = RunFile { run, content: :replaced(versions[0]) }
    if files.get(at)?.run != some(run) {
      files.insert(at, replaced)
    } else if versions.size > 1 or not is_still(files[at].content, versions[0]) {
      files[at] = replaced
    }
  }

  look
}

fn is_still(content: Content, earlier: File) -> Bool {
  content is :settled(file) and file.digest == earlier.digest
}

// Catches up with a wall that has just followed this look.
pub fn Backlog.update(edit self, look: Look, wall: Wall) {
  for id, station in wall.stations {
    if station.setup is not :held(:waiting(_)) { continue }
    for file in look.runs_of(id) {
      :settled(result) = file.content else continue
      edit versions = @by_run.get_or_insert((id, file.run), [])
      if versions.last()?.digest != some(result.digest) { versions.push(result) }
    }
  }

  for (id, run), edit versions in @by_run {
    if wall.stations[id].scanner.has_read(run, versions[0].digest) { _ = versions.remove(0) }
  }

  @by_run.retain((_, versions) => not versions.is_empty())
}

// The highest run that's waiting for this scanner, or else 0.
pub fn Backlog.newest_run(self, id: Str) -> Size {
  @by_run.keys().filter(((owner, _)) => owner == id).map(((_, run)) => run).max() else 0
}
