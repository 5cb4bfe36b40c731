// The records that staff save: one for each machine, and one for the whole warehouse.
//
// Once a record is on file, the wall keeps it up to date. Otherwise it would go on showing a pass
// that had been withdrawn. The earlier results are still there, in its history.
import io
import zone { Zone }
import ./definitions { Hold, Roster }
import ./layout
import ./record_layout
import ./scanner { Digests, Scanner }
import ./station { Station }
import ./wall { Wall }
import ./warehouse_record

// Saving the records, and keeping them up to date

// A record has to be worded again only if one of these has changed. A history only grows, so its
// size stands for all of it.
data Stamp { entries: Size, basis: Digests, deck: Text, hold: Hold? }

data Wording { stamp: Stamp, text: Text }

pub type Records { wordings: Map<Text, Wording> = Map(), on_file: Set<Text> = Set() }

pub fn Records.new() -> Records { Records {} }

pub fn Records.has(self, id: Str) -> Bool { @on_file.has(id) }

pub fn Records.save(edit self, folder: io.Folder, id: Str, station: Station, times: Zone) {
  folder.make_folders(layout.records)
  folder.save(layout.record(id), record_layout.text(id, station, times))
  @on_file.add(id)
}

pub fn save_warehouse_record(folder: io.Folder, wall: Wall) {
  folder.make_folders(layout.records)
  folder.save(layout.warehouse_record, warehouse_record.csv_text(wall))
}

// One record that can't be written doesn't keep the others back. This then fails with its error.
pub fn Records.update(edit self, folder: io.Folder, wall: Wall, times: Zone) {
  // This runs at every look, so it lists just the names, which is quicker than `candidates`. The
  // folder is missing until a record is saved. Any other error has to show as "Not saved", even a
  // file in its place, since the records may have been moved aside with their passes.
  names = folder.list_names(layout.records) catch io.Error { reason: :missing, .. } { [] }
  @on_file = Set()
  var failure: io.Error? = none
  keep_warehouse_record_current(folder, wall) catch e { failure = e }
  for name in names {
    id = layout.parse_record_name(name) else continue
    if wall.stations.get(id) is some(station) {
      @on_file.add(id)
      @keep_current(folder, id, station, times) catch e { failure = e }
    } else {
      disown(folder, id) catch e { failure = e }
    }
  }

  if failure is some(e) { fail e }
}

// This reads the file every time, since an edit can keep its size and time.
fn Records.keep_current(edit self, folder: io.Folder, id: Str, station: Station, times: Zone) {
  stamp = Stamp {
    entries: station.scanner.history.size,
    basis: station.scanner.basis,
    deck: station.deck,
    hold: if station.setup is :held(hold) { hold } else { none },
  }

  if @wordings.get(id)?.stamp != some(stamp) {
    @wordings[id] = Wording { stamp, text: record_layout.text(id, station, times) }
  }

  path = layout.record(id)
  text = @wordings[id].text
  if folder.read(path) != text.bytes { folder.save(path, text) }
}

fn keep_warehouse_record_current(folder: io.Folder, wall: Wall) {
  if not has_warehouse_record(folder) { return }
  text = warehouse_record.csv_text(wall)
  if folder.read(layout.warehouse_record) != text.bytes {
    folder.save(layout.warehouse_record, text)
  }
}

// Staff can read a record through a link, so that counts. The wall can't, and has to say so.
fn has_warehouse_record(folder: io.Folder) -> Bool {
  folder.stat(layout.warehouse_record)?.kind is some(:file | :link)
}

// Takes the pass off a record whose scanner has no history, as after an older wall.json is
// restored. The rest stays, since it may be all that's left of that history. Staff may keep other
// files here too.
fn disown(folder: io.Folder, id: Str) {
  path = layout.record(id)
  if folder.stat(path)?.kind != some(:file) { return }
  text = folder.read(path).into_text() else return
  if record_layout.without_pass(id, text) is some(edited) { folder.save(path, edited) }
}

// Checking the records before the wall starts

// A file in records/ that has the name of this scanner's record, whatever it holds.
data Candidate { id: Text, is_file: Bool, is_link: Bool }

// There can be no record if records/ is missing or isn't a folder. Any other error may hide one.
fn candidates(folder: io.Folder) -> List<Candidate> {
  entries = folder.list(layout.records) catch io.Error { reason: :missing | :not_folder, .. } { [] }
  entries.filter_map(entry => Candidate {
    id: try layout.parse_record_name(entry.name),
    is_file: entry.stat.kind is :file,
    is_link: entry.stat.kind is :link,
  })
}

// Whether records/ holds a record: the warehouse record, a file that has a record's title, or a
// file or a link in the place of a listed scanner's. It fails if records/ itself is a link, since
// staff can read records behind that and the wall can't.
pub fn are_any_in(folder: io.Folder, roster: Roster) -> Bool {
  has_warehouse_record(folder) or candidates(folder).any(found => {
    if roster.has(found.id) { return found.is_file or found.is_link }
    found.is_file and record_layout.has_title(folder.read(layout.record(found.id)))
  })
}

// The scanners whose records have more history than `scanners` has for them, so that writing those
// records again would wipe some of it. A listed scanner that isn't among them would start with
// none.
pub fn ahead_of(folder: io.Folder, scanners: Map<Text, Scanner>, roster: Roster) -> List<Text> {
  // The wall never writes through a link, so it can wipe nothing behind one.
  found = candidates(folder) catch io.Error { reason: :link, .. } { [] }
  var ids = List<Text>()
  for Candidate { id, is_file, .. } in found {
    if not is_file or not (scanners.has(id) or roster.has(id)) { continue }
    known = if scanners.get(id) is some(tested) { tested.history.size } else { 0 }
    written = record_layout.entries_in(folder.read(layout.record(id)).utf8_lossy())
    if written > known { ids.push(id) }
  }

  ids
}
