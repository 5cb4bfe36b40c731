import ./samples { look_with, north_deck, north_result, run_file, settled, swapped_result }
import ./watch { Content }

// The two decks have the same sheets.
type Stack = north | twin

type Output = right | swapped | renamed | extra_rows | extra_rows_reversed | other_extra | garbled

fn text_of(output: Output) -> Text {
  match output {
    :right => north_result
    :swapped => swapped_result()
    :renamed => north_result.replace("Ed,0", "Eddy,0")
    :extra_rows => "{north_result}\nMayor,Y,0\nMayor,Z,0"
    :extra_rows_reversed => "{north_result}\nMayor,Z,0\nMayor,Y,0"
    :other_extra => "{north_result}\nMayor,Y,0\nMayor,Z,1"
    :garbled => "garbled"
  }
}

// What happens to a scanner after its run.
type Sequel = nothing | acknowledged | ordered | being_read | unlisted

data Machine { stack: Stack, output: Output, sequel: Sequel }

type Machines = List<Machine> where it.size <= 12

fn Machine.shows_verdict(self) -> Bool { @sequel is :nothing | :acknowledged }

fn Machine.mistake(self) -> Output? {
  if not @shows_verdict() or @output is :right | :garbled { return none }
  if @output is :extra_rows_reversed { :extra_rows } else { @output }
}

fn wall_of(machines: [Machine]) -> Wall {
  var look = look_with([]), before = "scanner,deck\n", after = "scanner,deck\n"
  look.definitions["decks/twin.csv"] = settled(north_deck)
  for at, machine in machines {
    before.add("M{at},{machine.stack.name}\n")
    if machine.sequel is not :unlisted { after.add("M{at},{machine.stack.name}\n") }
    look.results.push(run_file("M{at}", 1, settled(text_of(machine.output))))
  }

  var wall = Wall.new(Map())
  look.definitions["scanners.csv"] = settled(before)
  wall.follow(look, Moment.epoch(), () => true)
  for at, machine in machines {
    match machine.sequel {
      :acknowledged => _ = wall.acknowledge("M{at}", samples.all_entries, Moment.epoch())
      :ordered => _ = wall.order_run("M{at}", 1, Moment.epoch())
      :being_read => look.results.push(run_file("M{at}", 2, Content.changing))
      :nothing | :unlisted => {}
    }
  }

  look.definitions["scanners.csv"] = settled(after)
  wall.follow(look, Moment.epoch(), () => true)
  wall
}

fn check(machines: [Machine]) {
  wall = wall_of(machines)
  for at, own in machines {
    var others = List<Text>(), passed = 0
    for other, peer in machines {
      if other == at or peer.stack != own.stack { continue }
      if own.mistake() is not none and peer.mistake() == own.mistake() { others.push("M{other}") }
      if peer.shows_verdict() and peer.output is :right { passed += 1 }
    }

    expect same_mistake(wall, "M{at}")
      == if others.is_empty() { none } else { some(SameMistake { others, passed }) }
  }
}

test "only scanners that show MISMATCH on one deck, with the same totals, share a mistake" (
  machines: Machines,
) {
  check(machines)
}

test "that holds of any two results" {
  check([
    Machine { stack: :north, output: each(Output.all), sequel: :nothing },
    Machine { stack: each(Stack.all), output: each(Output.all), sequel: each(Sequel.all) },
  ])
}
