import system { FakeDisk }
import ./running_wall
import ./samples {
  make_warehouse, north_result, settle, statuses, status, swapped_result, tested_warehouse,
}
import ./watch { Watch }

with Fs, Disk, FileInfo, FileControl = FakeDisk.new()

test "runs are in the order of their numbers" {
  folder = make_warehouse()
  for name in ["N1.run1.csv", "N1.run10.csv", "N1.run2.csv", "N1.csv", ".N1.run3.csv"] {
    folder.save("results/{name}", "")
  }

  var watcher = Watch.new()
  results = if each(false, true) {
    watcher.look(folder).results
  } else {
    watch.list_results(folder)
  }

  inboxes = sort(results, Map())
  expect inboxes.of("N1").runs.map(run => run.number) == [1, 2, 10]
  expect results.filter(file => file.run is none).map(file => file.path) == ["results/N1.csv"]
  expect inboxes.of("N1").newest_run() == 10 and inboxes.of("N2").newest_run() == 0
}

// The parts of a file's name. `is_like` says that it could be that part of one of N1's results.
table Owner  | part: Str | is_like: Bool {
  own        | "N1"      | true
  lower_case | "n1"      | true
  longer     | "N11"     | false
  shorter    | "N"       | false
  hidden     | ".N1"     | false
}

table Middle | part: Str                  | is_like: Bool {
  usual      | ".run2"                    | true
  capitals   | ".RUN2"                    | true
  padded     | ".run02"                   | true
  bare       | ".run"                     | true
  copied     | ".run2 (1)"                | true
  dotted     | ".run2.csv"                | true
  huge       | ".run99999999999999999999" | true
  no_dot     | "run2"                     | false
  other_word | ".old.run2"                | false
}

table Ending | part: Str  | is_like: Bool {
  usual      | ".csv"     | true
  capitals   | ".Csv"     | true
  temporary  | ".csv.tmp" | false
  text       | ".txt"     | false
}

test "every file that's named like a scanner's result is judged or holds it, and no other does" {
  (owner, middle, ending) = (each(Owner.all), each(Middle.all), each(Ending.all))
  name = "{owner.part}{middle.part}{ending.part}"
  folder = tested_warehouse()
  folder.save("results/{name}", swapped_result())
  var running = running_wall.open("warehouse")
  if name == "N1.run2.csv" {
    expect status(running, "N1") == :mismatch
    return
  }

  is_like = owner.is_like and middle.is_like and ending.is_like
  expect statuses(running) == [if is_like { :on_hold } else { :passed }, :mismatch, :untested]
  expect running.wall.strays.has("results/{name}") == (not is_like and owner is not :hidden)
  if running.wall.stations["N1"].setup is :held(hold) { expect hold.describe().contains(name) }

  folder.remove("results/{name}")
  running.refresh()
  expect status(running, "N1") == :passed and running.wall.stations["N1"].scanner.history.size == 1
}

test "a misnamed result keeps the scanner's other runs waiting, but not a withdrawal" {
  folder = tested_warehouse()
  folder.save("results/N1.run02.csv", swapped_result())
  folder.save("results/N1.run3.csv", north_result)
  var running = running_wall.open("warehouse")
  expect running.wall.stations["N1"].scanner.history.size == 1

  for deck in ["south", "north"] {
    folder.save("scanners.csv", "scanner,deck\nN1,{deck}")
    settle(edit running)
  }

  folder.remove("results/N1.run02.csv")
  settle(edit running)
  expect status(running, "N1") == :withdrawn
}
