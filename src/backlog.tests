// Results that have to wait their turn.
import system { FakeDisk }
import ./running_wall { RunningWall }
import ./samples {
  change_ballot, make_warehouse, north_result, result_text, settle, statuses, status,
  swapped_result, tested_warehouse, Machine,
}

with Fs, Disk, FileInfo, FileControl = FakeDisk.new()

// This wall has time for just one result at each look.
fn busy_wall() -> RunningWall { running_wall.open("warehouse", judging_time: 0s) }

test "results that there's no time for show READING, and are judged later, even after a restart" {
  folder = tested_warehouse()
  var running = busy_wall()
  for id in ["N1", "N2", "S1"] { folder.save("results/{id}.run2.csv", swapped_result()) }
  settle(edit running)
  expect statuses(running) == [:mismatch, :reading, :reading]
  if each(false, true) {
    _ = take running
    running = busy_wall()
  } else {
    running.refresh()
  }

  expect statuses(running) == [:mismatch, :mismatch, :reading]
  running.refresh()
  expect statuses(running) == [:mismatch, :mismatch, :mismatch]
}

test "a withdrawal doesn't wait for the results ahead of it" {
  folder = tested_warehouse()
  folder.save("results/S1.run1.csv", samples.south_result)
  var running = busy_wall()
  running.save_warehouse_record()
  for run in 2..9 { folder.save("results/N1.run{run}.csv", swapped_result()) }
  settle(edit running)
  change_ballot(folder, "south")
  settle(edit running)
  expect statuses(running) == [:reading, :mismatch, :withdrawn]
  expect not folder.read_text("records/warehouse.csv").contains("PASSED")
}

test "a wrong result that's waiting is judged even if its file is removed or overwritten" {
  folder = tested_warehouse()
  var running = busy_wall()
  for run in 2..6 { folder.save("results/N1.run{run}.csv", swapped_result()) }
  folder.save("results/N2.run2.csv", swapped_result())
  settle(edit running)
  if each(false, true) {
    folder.remove("results/N2.run2.csv")
  } else {
    folder.save("results/N2.run2.csv", north_result)
  }

  for _ in 0..6 { running.refresh() }
  expect running.wall.stations["N2"].scanner.history[1].event is :judged(2, _, :mismatch(_))
}

test "a scanner shows READING until the look after a result that has gone is judged" {
  folder = tested_warehouse()
  var running = busy_wall()
  for id in ["N1", "N2"] { folder.save("results/{id}.run2.csv", north_result) }
  settle(edit running)
  folder.remove("results/N2.run2.csv")
  running.refresh()
  expect status(running, "N2") == :reading
    and running.wall.stations["N2"].scanner.standing == :passed
  running.refresh()
  expect status(running, "N2") == :passed
}

test "an order sets aside a waiting result whose file has gone" {
  folder = tested_warehouse()
  var running = busy_wall()
  for id in ["N1", "N2"] { folder.save("results/{id}.run2.csv", north_result) }
  settle(edit running)
  folder.remove("results/N2.run2.csv")
  expect running.order_run("N2")
  settle(edit running)
  expect status(running, "N2") == :ordered
  expect running.wall.stations["N2"].scanner.history.last()?.event
    is some(:uncounted(2, _, :exact, _))
}

type RunNumber = Int where 1 <= it <= 3

// The file is removed if `is_correct` is none.
data Delivery { machine: Machine, run: RunNumber, is_correct: Bool? }

type Batch = List<Delivery> where it.size <= 6
type Batches = List<Batch> where it.size <= 4

// Every verdict so far, by scanner and run, and whether it was a match.
fn RunningWall.verdicts(self) -> Map<(Text, Int), List<Bool>> {
  var found = Map<(Text, Int), List<Bool>>()
  for id, station in @wall.stations {
    for entry in station.scanner.history {
      :judged(run, _, outcome) | :uncounted(run, _, outcome, _) = entry.event else continue
      found.get_or_insert((id, run), []).push(outcome is :exact)
    }
  }

  found
}

test "however far behind the wall is, every result that settles gets one verdict" (
  batches: Batches,
) {
  folder = make_warehouse()
  var running = busy_wall()
  var files = Map<(Text, Int), Bool>()
  var wanted = Map<(Text, Int), List<Bool>>()
  for batch in batches {
    for Delivery { machine, run, is_correct } in batch {
      path = "results/{machine.id}.run{run}.csv"
      if is_correct is some(matches) {
        folder.save(path, result_text(machine, matches))
        files[(machine.id, run)] = matches
      } else {
        folder.remove(path)
        _ = files.swap_remove((machine.id, run))
      }
    }

    for key, matches in files {
      edit versions = wanted.get_or_insert(key, [])
      if versions.last() != some(matches) { versions.push(matches) }
    }

    settle(edit running)
    judged = running.verdicts()
    for (id, run), versions in wanted {
      if judged.get((id, run)) != some(versions) { expect status(running, id) == :reading }
    }
  }

  for _ in 0..wanted.values().sum(versions => versions.size) { running.refresh() }
  expect running.verdicts() == wanted and not statuses(running).has(:reading)
}
