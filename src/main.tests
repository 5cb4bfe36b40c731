// These tests run the real main on a fake terminal. Time is simulated, so waiting takes no time.
import sockets { FakeSignals }
import system { FakeDisk, FakeEnv, FakeLog, FakeStdin, FakeStdout }
import unix { FakeTerminal }
import ./samples { make_warehouse }

with Env = FakeEnv { vars: Map(), arguments: ["warehouse"] },
  Fs, Disk, FileInfo, FileControl = FakeDisk.new(),
  Log = FakeLog.new(),
  Signals = FakeSignals.new(),
  Stdin = FakeStdin { input: [], stays_open: true },
  Stdout, Console = FakeStdout.new(),
  Terminal = FakeTerminal.new()

test "q quits, and the terminal is put back" {
  // If the q were lost, the program would rightly keep running.
  run_as_written()
  _ = make_warehouse()
  Stdin.after(2s, "q")
  expect main() == 0 and Terminal.mode is :normal
  expect Stdout.out.contains("0 of 3 passed")
}

test "Ctrl-C isn't a success" {
  run_as_written()
  _ = make_warehouse()
  Stdin.after(1s, "\x03")
  expect main() == 130
}

test "the terminal is put back after SIGTERM" {
  run_as_written()  // If the signal were lost, the program would rightly keep running.
  _ = make_warehouse()
  Signals.after(1s, :term)
  _ = main()
  expect Terminal.mode is :normal and Signals.exit_signal == :term
}

test "it says so if there's no terminal" {
  _ = make_warehouse()
  Terminal.attached = false
  expect main() == 1 and Log.lines.any(line => line.contains("can't use the terminal"))
}

test "a damaged history is refused, and left alone" {
  run_as_written()
  folder = make_warehouse()
  folder.save("wall.json", "\{")
  expect main() == 1 and Log.lines.any(line => line.contains("wall.json is damaged"))
  expect folder.read_text("wall.json") == "\{"
}

test "records without a history are refused, with what to do about it" {
  run_as_written()
  folder = make_warehouse()
  var running = running_wall.open("warehouse")
  running.save_record("N1")
  _ = take running
  folder.remove("wall.json")
  Stdin.after(2s, "q")
  expect main() == 1
  expect Log.lines.any(line => {
    line.contains("Restore wall.json, or else move both records/ and results/ away and test again.")
  })
}

test "records that are ahead of wall.json are refused by name, with what to do about it" {
  run_as_written()
  folder = make_warehouse()
  for id in ["N1", "N2", "S1"] { folder.save("results/{id}.run1.csv", samples.north_result) }
  var running = running_wall.open("warehouse")
  for id in ["N1", "N2", "S1"] { running.save_record(id) }
  earlier = folder.read("wall.json")
  expect running.order_run("N1") and running.order_run("S1")
  _ = take running
  folder.save("wall.json", earlier)
  Stdin.after(2s, "q")
  expect main() == 1
  expect Log.lines.any(line => {
    line.contains("the records of N1, S1.")
      and line.contains("Restore a later wall.json, or else move those records away and order")
  })
}

test "a full disk is shown, and isn't a success" {
  run_as_written()
  make_warehouse().make_folders("results")
  Fs.free_bytes = 0
  Stdin.after(2s, "q")
  expect main() == 1 and Stdout.out.contains("Not saved")
}

test "a folder with no roster is left alone" {
  run_as_written()
  io.make_folders("warehouse")
  expect main() == 1 and Log.lines.any(line => line.contains("scanners.csv"))
  expect io.list_names("warehouse") == []
}
