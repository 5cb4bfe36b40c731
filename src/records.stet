// The record that staff save for each machine.
//
// Once a record is on file, the wall keeps it up to date. Otherwise it would go on showing a pass
// that had been withdrawn. The earlier results are still there, in its history.
import io
import printf
import zone { Zone }
import ./definitions { Hold }
import ./layout
import ./report
import ./scanner { Digests }
import ./station { Station }

// A record needs another look only if one of these has changed. A history only grows, so its size
// stands for all of it.
data Stamp { file: io.Stat, entries: Size, basis: Digests, deck: Text, hold: Hold? }

pub type Records { checked: Map<Text, Stamp> = Map(), on_file: Set<Text> = Set() }

pub fn Records.new() -> Records { Records {} }

pub fn Records.has(self, id: Str) -> Bool { @on_file.has(id) }

pub fn Records.save(edit self, folder: io.Folder, id: Str, station: Station, times: Zone) {
  folder.make_folders(layout.records)
  folder.save(layout.record(id), record_text(id, station, times))
  @on_file.add(id)
}

// One record that can't be written doesn't keep the others back. This then fails with its error.
pub fn Records.update(edit self, folder: io.Folder, stations: Map<Text, Station>, times: Zone) {
  entries = folder.list(layout.records) catch io.Error { reason: :missing, .. } { [] }
  @on_file = Set()
  var failure: io.Error? = none
  for entry in entries {
    id = entry.name.strip_suffix(".txt") else continue
    station = stations.get(id) else continue
    @on_file.add(id)

    stamp = Stamp {
      file: entry.stat,
      entries: station.scanner.history.size,
      basis: station.scanner.basis,
      deck: station.deck,
      hold: if station.setup is :held(hold) { hold } else { none },
    }

    if @checked.get(id) == some(stamp) { continue }
    save_if_different(folder, layout.record(id), record_text(id, station, times)) catch e {
      failure = e
      continue
    }

    @checked[id] = stamp
  }

  if failure is some(e) { fail e }
}

fn save_if_different(folder: io.Folder, path: Str, text: Str) {
  if folder.read(path) != text.bytes { folder.save(path, text) }
}

fn record_text(id: Str, station: Station, times: Zone) -> Text {
  var text = "BALLOT SCANNER TEST RECORD\n\n"

  // A name in a result file mustn't be able to add a line of its own.
  for line in report.details(id, station, times) {
    text.add("{printf.replace_control_chars(line.text)}\n")
  }

  text + "\nChecked by: ______________________________  Date: ______________\n"
}
