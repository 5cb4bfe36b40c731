// The wall while it runs: connected to its folder, and saving its history there.
import io
import json { Json }
import tasks
import zone { Zone }
import ./definitions { Roster }
import ./home { Home }
import ./layout
import ./records { Records }
import ./scanner { Scanner }
import ./wall { Wall }
import ./watch { Look, Watch }

// The time between the two looks that the wall takes as it starts, and again as it stops.
const settling_time = 200ms

data Saved { scanners: Map<Text, Scanner> }

Saved is Json { is_saved = true }

// A history, and the bytes that stand for it in wall.json.
data HistoryFile { saved: Saved, bytes: List<u8> }

pub type RunningWall {
  pub readonly wall: Wall,
  pub readonly times: Zone,
  // Why the last save failed. Testing goes on, and each refresh tries again.
  pub readonly save_failure: Text? = none,
  pub readonly records: Records = Records.new(),
  home: Home,
  lock: io.Lock,
  watch: Watch,
  // How long a refresh goes on judging results. No key is answered until it's over.
  judging_time: Duration,
  // What the wall last found or put in wall.json, which isn't known after a save that failed.
  history_file: HistoryFile?,
}

pub type Refusal =
  | in_use
  | damaged_history(json.Error)
  | missing_history
  | old_history(scanners: List<Text>)

pub fn open(
  path: Path,
  take times: Zone = Zone.new_utc(),
  judging_time: Duration = 1s,
) -> RunningWall {
  place = home.open(path)
  folder = place.folder()

  // A mistyped path fails here, before anything is written in it.
  roster_file = folder.read(layout.roster)

  // An invalid roster lists nobody, and the wall says what's wrong with it once it has started.
  roster = definitions.parse_roster(roster_file) catch _ { Map() }

  // Two walls would each save over the other's findings.
  lock = folder.lock(0s) catch io.Error { reason: :busy, .. } { fail Refusal.in_use }
  history_file = load(folder) else new_history(folder, roster)

  // A history that's behind the records would undo orders and withdrawals.
  ahead = records.ahead_of(folder, history_file.saved.scanners, roster)
  if not ahead.is_empty() { fail Refusal.old_history(ahead) }
  folder.make_folders(layout.results)

  var running = RunningWall {
    wall: Wall.new(history_file.saved.scanners),
    times,
    home: place,
    lock,
    watch: Watch.new(),
    judging_time,
    history_file,
  }

  _ = running.look()
  _ = tasks.sleep(settling_time)
  running.refresh()
  running
}

// Acts on whatever has changed since the last refresh, or was still being read then. Otherwise a
// pass would outlast a ballot that was changed just before the wall stopped.
pub fn RunningWall.finish(edit self) {
  // This look may come right after another, so only the next one says that a file has settled.
  _ = @look() catch _ {}
  _ = tasks.sleep(settling_time)
  @refresh()
}

// Starting afresh on a damaged history would let old results pass again.
fn load(folder: io.Folder) -> HistoryFile? {
  bytes = try read_history(folder)
  saved = json.decode_strict<Saved>(bytes) catch e { fail Refusal.damaged_history(e) }
  HistoryFile { saved, bytes }
}

// So would starting afresh on a lost one, and only a record can show that there was one.
fn new_history(folder: io.Folder, roster: Roster) -> HistoryFile {
  if records.are_any_in(folder, roster) { fail Refusal.missing_history }
  HistoryFile { saved: Saved { scanners: Map() }, bytes: [] }
}

fn read_history(folder: io.Folder) -> List<u8>? {
  folder.read(layout.history) catch io.Error { reason: :missing, .. } { none }
}

pub fn RunningWall.refresh(edit self) {
  @follow_files()
  @save()
}

// Acknowledges the findings among the first `seen` entries of the history, and returns how many.
pub fn RunningWall.acknowledge(edit self, id: Str, seen: Size) -> Size {
  findings = @wall.acknowledge(id, seen, Clock.now())
  @save()
  findings
}

// Returns false if there was no run to replace. It fails, and orders nothing, if the results can't
// be listed, since an old one couldn't then be told from the fresh one.
pub fn RunningWall.order_run(edit self, id: Str) -> Bool {
  // The last look won't do, since a result may have arrived after it.
  inboxes = @wall.inboxes(watch.list_results(@home.folder()))
  is_ordered = @wall.order_run(id, inboxes.of(id).newest_run(), Clock.now())
  @save()
  is_ordered
}

pub fn RunningWall.save_record(edit self, id: Str) {
  @records.save(@home.folder(), id, @wall.stations[id], @times)
}

pub fn RunningWall.save_warehouse_record(self) {
  // It saves that one file, and so no scanner's own record.
  claim before io.Folder.save(path: path) { path == layout.warehouse_record }
  claim never uses files except [files.read, io.Folder.make_folders, io.Folder.save]

  records.save_warehouse_record(@home.folder(), @wall)
}

// Saves whatever has changed since the last time. A record may be showing a withdrawn pass, so the
// records are updated even if the history can't be saved.
fn RunningWall.save(edit self) {
  @save_failure = none
  @save_history() catch e { @save_failure = @home.describe(e) }
  @records.update(@home.folder(), @wall, @times) catch e { @save_failure = @home.describe(e) }
}

fn RunningWall.save_history(edit self) {
  if @is_history_saved() { return }
  saved = Saved {
    scanners: Map.of_pairs(@wall.stations.map((id, station) => (id, station.scanner))),
  }

  bytes = json.encode(saved).into_bytes()
  @history_file = none
  @home.folder().save(layout.history, bytes)
  @history_file = HistoryFile { saved, bytes }
}

// This reads wall.json every time, since someone else may have removed or replaced it.
fn RunningWall.is_history_saved(self) -> Bool {
  @history_file is some(file)
    and @wall.stations.all((id, station) => file.saved.scanners.get(id) == some(station.scanner))
    and read_history(@home.folder()) == some(file.bytes)
}

fn RunningWall.follow_files(edit self) {
  var allowance = Allowance { deadline: Clock.monotonic() + @judging_time }
  look = @look() catch e { return @wall.hold_all(:broken(e.unquoted())) }
  @wall.follow(look, Clock.now(), () => allowance.grant(Clock.monotonic()))
}

fn RunningWall.look(edit self) -> Look { @watch.look(@home.folder()) }

// The time that one refresh has for judging results.
type Allowance { deadline: MonotonicTime, has_granted: Bool = false }

// Whether one more result may be judged. The first always may, or none would ever be judged if
// looking took all the time.
fn Allowance.grant(edit self, now: MonotonicTime) -> Bool {
  if @has_granted { return now < @deadline }
  @has_granted = true
  true
}
