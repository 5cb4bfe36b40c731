// Generated days in which staff don't wait for the wall. A key press, another edit or a restart can
// come before a file has been seen, or while it's still being read.
import file_details
import io
import json { Json }
import system { FakeDisk }
import ./samples
import ./scanner { Scanner }
import ./warehouse { Warehouse }

with Fs, Disk, FileInfo, FileControl = FakeDisk.new()

// Each ward has a ballot and a deck.
type Ward = north | south

// Both start on the north deck.
type Machine = first | second

// The right totals for one of the decks, or a file that's right for neither.
type Output = right_for(Ward) | garbled

type Edition = original | revised

// What someone else may do to wall.json.
type Mishap = removed | cut_short | morning_copy

type Action =
  | run(Machine, Output)
  | overwrite_last_run(Machine, Output)
  | put_ballot(Ward, Edition?)
  | move(Machine, Ward)
  | order(Machine)
  | acknowledge(Machine)
  | spoil_history(Mishap)
  | forge_record(Machine)
  | quit_and_start
  | kill_and_start

type Looks = Int where 0 <= it <= 2
data Step { action: Action, then: Looks }
type Day = List<Step> where it.size <= 16

// What's in the folder, by ward and by machine.
data Contents {
  ballots: [Edition?; 2] = [some(Edition.original); 2],
  decks: [Ward; 2] = [Ward.north; 2],
  runs: [List<Output>; 2] = [[Output.right_for(:north)], [Output.right_for(:north)]],
}

// What the rules say about one machine. `judged` is the output of the run that counts, if one does.
data Model {
  ward: Ward = :north,
  edition: Edition = :original,
  runs_done: Int = 1,
  judged: Output? = some(Output.right_for(:north)),
  findings: Int = 0,
  is_held: Bool = false,
}

fn Model.shows_pass(self) -> Bool { not @is_held and @judged == some(Output.right_for(@ward)) }

// `earlier` is what the look before this one saw.
fn Model.look(edit self, machine: Machine, earlier: Contents, current: Contents) {
  runs = current.runs[Int(machine)]
  ward = current.decks[Int(machine)]
  @is_held = earlier.decks != current.decks or steady_ballot(ward, earlier, current) is none
  tested_with = (@ward, @edition)
  if not @is_held { @ward = ward }
  @edition = steady_ballot(@ward, earlier, current) else @edition
  if (@ward, @edition) != tested_with {
    if @judged is not none or runs.size > @runs_done { @findings += 1 }
    (@runs_done, @judged) = (runs.size, none)
  }

  for at, output in runs {
    is_new = at >= @runs_done
    if not is_new and (at + 1 < @runs_done or @judged is none) { continue }
    if earlier.runs[Int(machine)].get(at) != some(output) { @is_held = true }
    if @is_held { return }
    if (is_new or @judged != some(output)) and output != :right_for(@ward) { @findings += 1 }
    (@runs_done, @judged) = (at + 1, output)
  }
}

fn steady_ballot(ward: Ward, earlier: Contents, current: Contents) -> Edition? {
  edition = current.ballots[Int(ward)]
  if earlier.ballots[Int(ward)] == edition { edition } else { none }
}

type World {
  folder: io.Folder,
  morning_history: Text = "",
  contents: Contents = Contents {},
  last_seen: Contents = Contents {},
  models: [Model; 2] = [Model {}; 2],
}

fn World.look(edit self) {
  for machine in Machine.all { @models[Int(machine)].look(machine, @last_seen, @contents) }
  @last_seen = @contents
}

fn World.write_last_run(self, machine: Machine) {
  runs = @contents.runs[Int(machine)]
  @folder.save("results/{machine.name}.run{runs.size}.csv", match runs[runs.size - 1] {
    :right_for(:north) => samples.north_result
    :right_for(:south) => samples.south_result
    :garbled => "garbled"
  })
}

fn World.write_roster(self) {
  lines = Machine.all.map(machine => "{machine.name},{@contents.decks[Int(machine)].name}")
  @folder.save("scanners.csv", "scanner,deck\n{lines.join("\n")}")
}

fn World.write_ballot(self, ward: Ward) {
  path = "ballots/{ward.name}.csv"
  text = if ward is :north { samples.north_ballot } else { samples.south_ballot }
  match @contents.ballots[Int(ward)] {
    some(:original) => @folder.save(path, text)
    some(:revised) => @folder.save(path, "{text}\n")
    none => @folder.remove(path)
  }
}

fn World.spoil_history(self, mishap: Mishap) {
  match mishap {
    :removed => @folder.remove("wall.json")
    :cut_short => @folder.save("wall.json", @morning_history.first_bytes(20))
    :morning_copy => @folder.save("wall.json", @morning_history)
  }
}

// Turns the result around, and leaves no trace in the file's size or time.
fn World.forge_record(self, machine: Machine) {
  path = "records/{machine.name}.txt"
  before = @folder.stat(path) else panic("every machine has a record")
  forged =
    @folder.read_text(path).replace("  PASSED", "  FAILED").replace("NOT PASSED", "PASSED    ")
  @folder.open_to_write(path).write_at(0, forged)
  file_details.set_metadata(@folder, path, modified: before.modified)
}

fn World.refresh(edit self, edit site: Warehouse) {
  site.refresh()
  @look()
}

fn World.act(edit self, take site: Warehouse, action: Action) -> Warehouse {
  match action {
    :run(machine, output) => {
      @contents.runs[Int(machine)].push(output)
      @write_last_run(machine)
    }
    :overwrite_last_run(machine, output) => {
      _ = @contents.runs[Int(machine)].pop()
      return @act(site, :run(machine, output))
    }
    :put_ballot(ward, edition) => {
      @contents.ballots[Int(ward)] = edition
      @write_ballot(ward)
    }
    :move(machine, ward) => {
      @contents.decks[Int(machine)] = ward
      @write_roster()
    }
    :order(machine) => {
      _ = site.order_run(machine.name)
      @models[Int(machine)].runs_done = @contents.runs[Int(machine)].size
      @models[Int(machine)].judged = none
    }
    :acknowledge(machine) => {
      expect site.acknowledge(machine.name) == @models[Int(machine)].findings
      @models[Int(machine)].findings = 0
    }
    // One look has to put these right, so the model takes no notice of them.
    :spoil_history(mishap) => {
      @spoil_history(mishap)
      @refresh(edit site)
    }
    :forge_record(machine) => {
      @forge_record(machine)
      @refresh(edit site)
    }
    :quit_and_start | :kill_and_start => {
      @last_seen = @contents
      @look()
      if action is :quit_and_start {
        site.finish()
        @check(site)
      }

      _ = take site
      return warehouse.open("warehouse")
    }
  }

  site
}

data History { scanners: Map<Text, Scanner> }

History is Json

fn World.check(self, site: Warehouse) {
  history = json.decode_strict<History>(@folder.read("wall.json"))
  for machine in Machine.all {
    model = @models[Int(machine)]
    station = site.wall.stations[machine.name]
    expect (station.status() is :passed) == model.shows_pass()
    expect station.scanner.open_findings() == model.findings
    expect history.scanners[machine.name] == station.scanner
    expect @folder.read_text("records/{machine.name}.txt").contains("Result:  PASSED")
      == model.shows_pass()
  }
}

test "however hurried the day, the wall and its records agree with a plain model" (day: Day) {
  var world = World { folder: samples.make_warehouse() }
  world.write_roster()
  for machine in Machine.all { world.write_last_run(machine) }
  var site = warehouse.open("warehouse")
  for machine in Machine.all { site.save_record(machine.name) }
  world.morning_history = world.folder.read_text("wall.json")

  for step in day {
    site = world.act(site, step.action)
    world.check(site)
    for _ in 0..step.then {
      world.refresh(edit site)
      world.check(site)
    }
  }
}
