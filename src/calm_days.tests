// Generated days in which the wall settles after each step.
import io
import system { FakeDisk }
import ./running_wall { RunningWall }
import ./samples { make_warehouse, result_text, settle, status, Machine }

with Fs, Disk, FileInfo, FileControl = FakeDisk.new()

type Step =
  | run(Machine, is_correct: Bool)
  | change_ballot_of(Machine)
  | order(Machine)
  | acknowledge(Machine)
  | restart

type Day = List<Step> where it.size <= 20

// What the rules say about one machine. `last_result` is none if no run counts.
data Model { runs: Int = 0, last_result: Bool? = none, findings: Int = 0 }

// A second change puts back the first ballot.
fn toggle_ballot(folder: io.Folder, name: Str) {
  text = folder.read_text("ballots/{name}.csv")
  folder.save(
    "ballots/{name}.csv",
    if text.ends_with("\n") { Text(text.trim()) } else { samples.revised(text) },
  )
}

fn take_step(edit running: RunningWall, folder: io.Folder, edit models: [Model], step: Step) {
  match step {
    :run(machine, is_correct) => {
      edit model = models[Int(machine)]
      model.runs += 1
      folder.save("results/{machine.id}.run{model.runs}.csv", result_text(machine, is_correct))
      model.last_result = is_correct
      if not is_correct { model.findings += 1 }
    }
    :change_ballot_of(machine) => {
      toggle_ballot(folder, machine.ballot)
      for other in Machine.all {
        edit model = models[Int(other)]
        if other.ballot == machine.ballot and model.last_result.take() is not none {
          model.findings += 1
        }
      }
    }
    :order(machine) => {
      _ = running.order_run(machine.id)
      models[Int(machine)].last_result = none
    }
    :acknowledge(machine) => {
      _ = running.acknowledge(machine.id, samples.all_entries)
      models[Int(machine)].findings = 0
    }
    :restart => {}
  }
}

test "through any day, the wall and its records agree with a plain model" (day: Day) {
  folder = make_warehouse()
  var running = running_wall.open("warehouse"), models = [Model {}; 3]
  for machine in Machine.all { running.save_record(machine.id) }
  for step in day {
    if step is :restart {
      _ = take running
      running = running_wall.open("warehouse")
    }

    take_step(edit running, folder, edit models, step)
    settle(edit running)
    for machine in Machine.all {
      model = models[Int(machine)]
      has_passed = model.last_result == some(true)
      expect (status(running, machine.id) == :passed) == has_passed
      expect running.wall.stations[machine.id].scanner.open_findings() == model.findings
      expect folder.read_text("records/{machine.id}.txt").contains("Result:  PASSED") == has_passed
    }
  }
}
