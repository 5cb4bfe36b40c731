// What happens when records/ isn't a plain folder.
import file_details
import io
import sockets { FakeSignals }
import system { FakeDisk, FakeEnv, FakeLog, FakeStdin, FakeStdout }
import unix { FakeTerminal }
import ../main
import ../samples { snapshot }
import ./rig { folder, quit, start, start_fresh }

with Env = FakeEnv { vars: Map(), arguments: ["demo"] },
  Fs, Disk, FileInfo, FileControl = FakeDisk.new(),
  Log = FakeLog.new(),
  Signals = FakeSignals.new(),
  Stdin = FakeStdin { input: [], stays_open: true },
  Stdout, Console = FakeStdout.new(),
  Terminal = FakeTerminal.new()

fn first_screen() -> Text {
  var demo = start()
  demo.press("S-01")
}

test "with a link in place of records/, the wall warns, and won't start without wall.json" {
  run_as_written()
  var demo = start_fresh()
  demo.running.save_record("S-01")
  quit(demo)
  io.rename("demo/records", "share")
  file_details.make_symlink("../share", "demo/records")
  expect first_screen().contains("Not saved: records: it's a symbolic link, which isn't followed")

  Stdin.after(2s, "q")
  expect main.main() == 1 and Stdout.out.contains("Not saved")

  folder().remove("wall.json")
  before = snapshot(folder())
  expect start() fails io.Error { reason: :link, .. }
  expect main.main() == 1 and snapshot(folder()) == before
}

test "with a file in place of records/, the wall starts and warns, even without wall.json" {
  run_as_written()
  quit(start_fresh())
  folder().save("records", "")
  if each(false, true) { folder().remove("wall.json") }
  expect first_screen().contains(each("4 of 10 passed", "Not saved: records: it isn't a folder"))

  Stdin.after(2s, "q")
  expect main.main() == 1 and Stdout.out.contains("Not saved")
}
