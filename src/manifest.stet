// The record for the whole warehouse, which tells the staff who load the trucks which scanners may
// go out. There are no ports here.
import csv
import ./station { Station, Status }
import ./wall { Wall }

data Row { scanner: Text, deck: Text, status: Status, run: Size?, findings: Size }

pub fn csv_text(wall: Wall) -> Text {
  var writer = csv.Writer.for_people(',', line_ending: :lf)
  writer.write_row(["scanner", "deck", "status", "run", "findings"])
  for row in rows(wall) {
    run = if row.run is some(number) { "{number}" } else { "" }
    writer.write_row([row.scanner, row.deck, row.status.label, run, "{row.findings}"])
  }

  writer.take_text()
}

fn rows(wall: Wall) -> List<Row> { wall.roster.keys().map(id => row_for(id, wall.stations[id])) }

fn row_for(id: Str, station: Station) -> Row {
  status = station.status()
  Row {
    scanner: id,
    deck: station.deck,
    status,
    run: if status is :passed | :mismatch | :unreadable { station.scanner.last_run } else { none },
    findings: station.scanner.open_findings(),
  }
}
