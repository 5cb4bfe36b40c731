// These tests run whole copies of the program on a simulated machine.
import extra/tui
import server/scenarios {
  HostProcess, becomes_true, read_file, remove_file, start_command, wait, write_file,
}
import ./main
import ./samples

fn screen_of(wall: HostProcess) -> Text {
  var pane = tui.Pane.new(80, 24, 0)
  _ = pane.push(wall.terminal_output().bytes)
  pane.frame(0).text()
}

fn comes_to_show(wall: HostProcess, text: Str) -> Bool {
  becomes_true(5s, () => screen_of(wall).contains(text))
}

fn start_wall() -> HostProcess { start_command("warehouse", has_terminal: true) }

fn stock_warehouse() {
  for (path, text) in samples.warehouse_files { write_file("warehouse/{path}", text) }
  write_file("warehouse/results/N1.run1.csv", samples.north_result)
  write_file("warehouse/results/N2.run1.csv", samples.swapped_result())
}

test "of two walls that start together, one runs and the other says why not" with scenarios {
  scenarios.run(main.main, autostart: false, () => {
    stock_warehouse()
    walls = [start_wall(), start_wall()]
    wait(2s)
    [refused] = walls.filter(wall => wall.exit_code() is not none) else panic("one should exit")
    [running] = walls.filter(wall => wall.exit_code() is none) else panic("one should run")
    expect refused.exit_code() == 1 and screen_of(refused).contains("already running")
    expect comes_to_show(running, "1 of 3 passed")
    running.type_text("q")
    expect running.wait_for_exit(1s) == 0
  })
}

test "a change just before the wall stops withdraws the pass for good" with scenarios {
  scenarios.run(main.main, autostart: false, () => {
    stock_warehouse()
    first = start_wall()
    expect comes_to_show(first, "1 of 3 passed")
    first.type_text("s")
    expect comes_to_show(first, "Saved records/N1.txt.")

    write_file("warehouse/ballots/north.csv", samples.revised(samples.north_ballot))
    if each(true, false) { expect comes_to_show(first, "READING") }
    if each(true, false) {
      first.type_text("q")
      expect first.wait_for_exit(1s) == 0
    } else {
      first.signal(:term)
      expect first.wait_for_exit(1s) is not none
    }

    expect read_file("warehouse/records/N1.txt") is some(record)
      and record.contains("NOT PASSED (withdrawn)")
    write_file("warehouse/ballots/north.csv", samples.north_ballot)
    expect comes_to_show(start_wall(), "1 withdrawn  1 outdated")
  })
}

fn mentions(path: Str, word: Str) -> Bool {
  read_file("warehouse/{path}") is some(text) and text.contains(word)
}

test "whatever fails during a withdrawal, no pass survives it and no finding is lost"
    with scenarios {
  scenarios.run(main.main, autostart: false, () => {
    stock_warehouse()
    first = start_wall()
    expect comes_to_show(first, "1 of 3 passed")
    first.type_text("swq")
    expect first.wait_for_exit(1s) == 0

    write_file("warehouse/ballots/north.csv", samples.revised(samples.north_ballot))
    simulate(() => {
      interrupted = start_wall()
      wait(500ms)
      interrupted.signal(:kill)
      _ = interrupted.wait_for_exit(1m)
    })

    // If only the record was saved, staff have to move it away, and then they save another.
    is_record_ahead =
      mentions("records/N1.txt", "withdrawn") and not mentions("wall.json", "withdrawn")
    if is_record_ahead {
      expect start_wall().wait_for_exit(5s) == 1
      remove_file("warehouse/records/N1.txt")
    }

    last = start_wall()
    expect comes_to_show(last, "1 withdrawn  1 outdated")
    if is_record_ahead {
      last.type_text("s")
      expect comes_to_show(last, "Saved records/N1.txt.")
    }

    expect read_file("warehouse/records/N1.txt") is some(record) and record.contains("NOT PASSED")
    expect read_file("warehouse/records/warehouse.csv") is some(rows)
      and rows.contains("N1,north,WITHDRAWN,,1")
    last.type_text("n")
    expect comes_to_show(last, "Earlier: Run 1: 2 totals are wrong.")
    last.type_text("q")
    expect last.wait_for_exit(1s) == 0
  })
}
