// Generated days in which staff don't wait for the wall. A key press, another edit or a restart can
// come before a file has been seen, or while it's still being read.
import file_details
import io
import json { Json }
import system { FakeDisk }
import ./running_wall { RunningWall }
import ./samples
import ./scanner { Scanner, Standing }

with Fs, Disk, FileInfo, FileControl = FakeDisk.new()

// Each ward has a ballot and a deck.
type Ward = north | south

// Both start on the north deck.
type Machine = first | second

// The right totals for one of the decks, or a file that's right for neither.
type Output = right_for(Ward) | garbled

type Edition = original | revised

// What someone else may do to wall.json.
type Mishap = removed | cut_short | morning_copy

type RunNumber = Int where 1 <= it <= 4

type Action =
  | run(Machine, Output)
  | overwrite_last_run(Machine, Output)
  | put_run(Machine, RunNumber, Output?)
  | put_ballot(Ward, Edition?)
  | move(Machine, Ward)
  | order(Machine)
  | acknowledge(Machine)
  | spoil_history(Mishap)
  | forge_record(Machine)
  | save_warehouse_record
  | forge_warehouse_record
  | quit_and_start
  | kill_and_start

type Looks = Int where 0 <= it <= 2
data Step { action: Action, then: Looks }
type Day = List<Step> where it.size <= 16

// What's in the folder, by ward and by machine. A machine's runs begin with run 1, and have none
// where there's no file.
data Contents {
  ballots: [Edition?; 2] = [some(Edition.original); 2],
  decks: [Ward; 2] = [Ward.north; 2],
  runs: [List<Output?>; 2] = [[some(Output.right_for(:north))], [some(Output.right_for(:north))]],
}

fn Contents.newest_run(self, machine: Machine) -> Int {
  if @runs[Int(machine)].find_last_where(file => file is not none) is some(at) { at + 1 } else { 0 }
}

// What a history says of a result.
data Ruling { run: Int, counts: Bool, matches: Bool }

// What the rules say about one machine. `judged` has what each run's file held when last judged.
data Model {
  ward: Ward = :north,
  edition: Edition = :original,
  runs_done: Int = 1,
  standing: Standing = :passed,
  judged: Map<Int, Output> = Map.of_pairs([(1, Output.right_for(:north))]),
  rulings: List<Ruling> = [Ruling { run: 1, counts: true, matches: true }],
  findings: Int = 0,
  is_held: Bool = false,
}

fn Model.shows_pass(self) -> Bool { not @is_held and @standing is :passed }

fn Model.is_waiting(self) -> Bool { @standing is :ordered | :withdrawn | :outdated }

// The status, run and findings in the warehouse record, unless the machine is on hold.
fn Model.warehouse_cells(self) -> Text {
  status_and_run = match @standing {
    :passed => "PASSED,{@runs_done}"
    :mismatch => "MISMATCH,{@runs_done}"
    :bad_file => "BAD FILE,{@runs_done}"
    :ordered => "RUN AGAIN,"
    :withdrawn => "WITHDRAWN,"
    :outdated => "OUTDATED,"
    :untested => "NOT RUN,"
  }

  "{status_and_run},{@findings}"
}

// `earlier` is what the look before this one saw.
fn Model.look(edit self, machine: Machine, earlier: Contents, current: Contents) {
  ward = current.decks[Int(machine)]
  @is_held = earlier.decks != current.decks or steady_ballot(ward, earlier, current) is none
  tested_with = (@ward, @edition)
  if not @is_held { @ward = ward }
  @edition = steady_ballot(@ward, earlier, current) else @edition
  newest_run = current.newest_run(machine)
  if (@ward, @edition) != tested_with and (not @is_waiting() or newest_run > @runs_done) {
    @findings += 1
    @standing = if @standing is :passed { :withdrawn } else { :outdated }
    @runs_done = max(@runs_done, newest_run)
  }

  for at, file in current.runs[Int(machine)] {
    output = file else continue
    if earlier.runs[Int(machine)].get(at) != some(file) { @is_held = true }
    if @is_held { return }
    if @judged.get(at + 1) != some(output) { @judge(at + 1, output) }
  }
}

fn Model.judge(edit self, run: Int, output: Output) {
  counts = run > @runs_done or (run == @runs_done and not @is_waiting())
  matches = output == :right_for(@ward)
  @judged[run] = output
  @rulings.push(Ruling { run, counts, matches })
  if not matches { @findings += 1 }
  if counts {
    @runs_done = run
    @standing = if matches { :passed } else if output is :garbled { :bad_file } else { :mismatch }
  } else if not matches and @standing is :passed {
    @standing = :ordered
  }
}

fn steady_ballot(ward: Ward, earlier: Contents, current: Contents) -> Edition? {
  edition = current.ballots[Int(ward)]
  if earlier.ballots[Int(ward)] == edition { edition } else { none }
}

type World {
  folder: io.Folder,
  morning_history: Text = "",
  contents: Contents = Contents {},
  last_seen: Contents = Contents {},
  models: [Model; 2] = [Model {}; 2],
}

fn World.look(edit self) {
  for machine in Machine.all { @models[Int(machine)].look(machine, @last_seen, @contents) }
  @last_seen = @contents
}

fn World.put_run(edit self, machine: Machine, run: Int, output: Output?) {
  edit runs = @contents.runs[Int(machine)]
  while runs.size < run { runs.push(none) }
  runs[run - 1] = output
  path = "results/{machine.name}.run{run}.csv"
  match output {
    some(:right_for(:north)) => @folder.save(path, samples.north_result)
    some(:right_for(:south)) => @folder.save(path, samples.south_result)
    some(:garbled) => @folder.save(path, "garbled")
    none => @folder.remove(path)
  }
}

fn World.write_roster(self) {
  lines = Machine.all.map(machine => "{machine.name},{@contents.decks[Int(machine)].name}")
  @folder.save("scanners.csv", "scanner,deck\n{lines.join("\n")}")
}

fn World.write_ballot(self, ward: Ward) {
  path = "ballots/{ward.name}.csv"
  text = if ward is :north { samples.north_ballot } else { samples.south_ballot }
  match @contents.ballots[Int(ward)] {
    some(:original) => @folder.save(path, text)
    some(:revised) => @folder.save(path, samples.revised(text))
    none => @folder.remove(path)
  }
}

fn World.spoil_history(self, mishap: Mishap) {
  match mishap {
    :removed => @folder.remove("wall.json")
    :cut_short => @folder.save("wall.json", @morning_history.first_bytes(20))
    :morning_copy => @folder.save("wall.json", @morning_history)
  }
}

// Turns the result around, and leaves no trace in the file's size or time.
fn World.forge_record(self, machine: Machine) {
  path = "records/{machine.name}.txt"
  before = @folder.stat(path) else panic("every machine has a record")
  forged =
    @folder.read_text(path).replace("  PASSED", "  FAILED").replace("NOT PASSED", "PASSED    ")
  @folder.open_to_write(path).write_at(0, forged)
  file_details.set_metadata(@folder, path, modified: before.modified)
}

fn World.refresh(edit self, edit running: RunningWall) {
  running.refresh()
  @look()
}

fn World.act(edit self, take running: RunningWall, action: Action) -> RunningWall {
  match action {
    :run(machine, output) => @put_run(machine, @contents.runs[Int(machine)].size + 1, output)
    :overwrite_last_run(machine, output) =>
      @put_run(machine, @contents.runs[Int(machine)].size, output)
    :put_run(machine, run, output) => @put_run(machine, run, output)
    :put_ballot(ward, edition) => {
      @contents.ballots[Int(ward)] = edition
      @write_ballot(ward)
    }
    :move(machine, ward) => {
      @contents.decks[Int(machine)] = ward
      @write_roster()
    }
    :order(machine) => {
      _ = running.order_run(machine.name)
      edit model = @models[Int(machine)]
      model.runs_done = max(model.runs_done, @contents.newest_run(machine))
      model.standing = :ordered
    }
    :acknowledge(machine) => {
      expect running.acknowledge(machine.name, samples.all_entries)
        == @models[Int(machine)].findings
      @models[Int(machine)].findings = 0
    }
    :save_warehouse_record => running.save_warehouse_record()
    // One look has to put these right, so the model takes no notice of them.
    :spoil_history(mishap) => {
      @spoil_history(mishap)
      @refresh(edit running)
    }
    :forge_record(machine) => {
      @forge_record(machine)
      @refresh(edit running)
    }
    :forge_warehouse_record => {
      @folder.save("records/warehouse.csv", "first,north,PASSED,1,0\nsecond,north,PASSED,1,0\n")
      @refresh(edit running)
    }
    :quit_and_start | :kill_and_start => {
      @last_seen = @contents
      @look()
      if action is :quit_and_start {
        running.finish()
        @check(running)
      }

      _ = take running
      return running_wall.open("warehouse")
    }
  }

  running
}

data History { scanners: Map<Text, Scanner> }

History is Json

fn rulings_in(record: Str) -> List<Ruling> {
  record.lines().filter_map(line => {
    (name, outcome) = (try line.cut_text("UTC  Run ").1).cut(':')
    Ruling {
      run: try name.cut(' ').0.to_int(),
      counts: not name.ends_with("(doesn't count)"),
      matches: (try outcome).contains("every total matches"),
    }
  })
}

fn World.check(self, running: RunningWall) {
  history = json.decode_strict<History>(@folder.read("wall.json"))
  warehouse_text = @folder.read_text("records/warehouse.csv")
  rows = warehouse_text.lines()[1..]
  expect rows.size == Machine.all.size
  for machine in Machine.all {
    model = @models[Int(machine)]
    station = running.wall.stations[machine.name]
    record = @folder.read_text("records/{machine.name}.txt")
    expect (station.status() is :passed) == model.shows_pass()
    expect (station.status() is :reading | :on_hold) == model.is_held
    expect station.scanner.standing == model.standing
    expect station.scanner.open_findings() == model.findings
    expect history.scanners[machine.name] == station.scanner
    expect record.contains("Result:  PASSED") == model.shows_pass()
    expect rulings_in(record) == model.rulings
    expect rows[Int(machine)]
      == if model.is_held {
        "{machine.name},{station.deck},{station.status().label},,{model.findings}"
      } else {
        "{machine.name},{model.ward.name},{model.warehouse_cells()}"
      }
  }
}

test "however hurried the day, the wall and its records agree with a plain model" (day: Day) {
  var world = World { folder: samples.make_warehouse() }
  world.write_roster()
  for machine in Machine.all { world.put_run(machine, 1, Output.right_for(:north)) }
  var running = running_wall.open("warehouse")
  for machine in Machine.all { running.save_record(machine.name) }
  running.save_warehouse_record()
  world.morning_history = world.folder.read_text("wall.json")

  for step in day {
    running = world.act(running, step.action)
    world.check(running)
    for _ in 0..step.then {
      world.refresh(edit running)
      world.check(running)
    }
  }
}
