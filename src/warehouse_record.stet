// The record for the whole warehouse, which tells the staff who load the trucks which scanners may
// go out. There are no ports here.
import csv
import ./station { Station, Status }
import ./wall { Wall }

data Row { scanner: Text, deck: Text, status: Status, run: Size?, findings: Size }

pub fn csv_text(wall: Wall) -> Text {
  var writer = csv.Writer.for_people(',', line_ending: :lf)
  writer.write_row(["scanner", "deck", "status", "run", "findings"])
  for row in rows(wall) {
    run = if row.run is some(number) { "{number}" } else { "" }
    writer.write_row([row.scanner, row.deck, row.status.label, run, "{row.findings}"])
  }

  writer.take_text()
}

fn rows(wall: Wall) -> List<Row> {
  // The tiles are the roster's scanners, in its order.
  claim result.map(row => row.scanner) == wall.roster.keys()
  claim every row in result {
    wall.stations.get(row.scanner) is some(station) and agrees_with_tile(row, station)
  }

  // No scanner goes out unless the run in its row is in its history, with every total matching.
  claim every row in result {
    if row.status is :passed {
      any entry in wall.stations[row.scanner].scanner.history {
        entry.event is :judged(run, _, :exact) and row.run == some(run)
      }
    }
  }

  wall.roster.keys().map(id => row_for(id, wall.stations[id]))
}

spec fn agrees_with_tile(row: Row, station: Station) -> Bool {
  row.deck == station.deck
    and row.status == station.status()
    and row.findings == station.scanner.open_findings()
    and (row.run is not none) == (row.status is :passed | :mismatch | :bad_file)
    and if row.run is some(run) {
      run == station.scanner.last_run and station.scanner.counts(run)
    }
}

fn row_for(id: Str, station: Station) -> Row {
  status = station.status()
  Row {
    scanner: id,
    deck: station.deck,
    status,
    run: if status is :passed | :mismatch | :bad_file { station.scanner.last_run } else { none },
    findings: station.scanner.open_findings(),
  }
}
