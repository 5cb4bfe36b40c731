// What `a` acknowledges, and what's left open after a restart.
import system { FakeDisk }
import ../samples
import ./rig { Demo, copy_demo, folder, quit, record, start, start_fresh, unexplained }

with Fs, Disk, FileInfo, FileControl = FakeDisk.new()

// S-02's run 1 has been acknowledged, and its run 2 hasn't.
fn expect_one_finding_left(edit demo: Demo) {
  expect demo.tile("S-02") == (:mismatch, 1)
  expect demo.press("S-02", "a").contains("Acknowledged 1 finding for S-02.")
  expect demo.tile("S-02") == (:mismatch, 0)

  entries = samples.history_entries(record("S-02"))
  expect entries.size == 4
    and entries[2].ends_with("  Staff acknowledged 1 finding, and left the newer open.")
}

test "a finding that comes behind the details stays open, even through a restart" {
  var demo = start_fresh(), display = rig.Display.new("S-02")
  _ = demo.press_on(edit display, "s\r")
  demo.receive("S-02.run2", unexplained)
  expect demo.press_on(edit display, "a")
    .contains("Acknowledged 1 finding for S-02. 1 new one stays open.")
  expect demo.press_on(edit display, "a")
    .contains("S-02 has a new finding. Look at its tile, and then press a.")

  quit(demo)
  demo = start()
  expect_one_finding_left(edit demo)
}

// The built program saved this for S-02 after those steps.
const saved_history = """
  \{"scanners":\{"S-02":\{"standing":"mismatch","basis":\{
  "decks/ward-1.csv":"8e164c887c961571638253bf19dc71431ee5abdda067af43bde633856f454ede",
  "ballots/ward-1.csv":"a09a1b305d44294527f0f09bce2247a07870d77357b56222bbf35aa2a974b566"},
  "last_run":2,"last_digest":"b2e74ec66283af4831e8b4feff87833fcbfd229f482ebc89b60c8962a4644bf0",
  "history":[\{"time":"2027-01-07T17:05:51.614406Z","event":\{"judged":
  [1,"29b883f1e06ae1857aa6a98676f50a7c212d9cc2fec35e02435b2d6edaf9788d",\{"mismatch":\{
  "differences":[\{"total":"sheets","expected":8,"reported":7},
  \{"total":\{"contest":["Mayor",\{"candidate":"Ben Ruiz"}]},"expected":2,"reported":1},
  \{"total":\{"contest":["Council",\{"candidate":"Dev Shah"}]},"expected":5,"reported":4},
  \{"total":\{"contest":["Library levy",\{"candidate":"Yes"}]},"expected":4,"reported":3}],
  "explanations":["Sheet 4 was missed."],"left_out":0}}]}},
  \{"time":"2027-01-07T17:05:54.650752Z","event":\{"judged":
  [2,"b2e74ec66283af4831e8b4feff87833fcbfd229f482ebc89b60c8962a4644bf0",\{"mismatch":\{
  "differences":[\{"total":\{"contest":["Library levy",\{"candidate":"Yes"}]},
  "expected":4,"reported":2},\{"total":\{"contest":["Library levy","blank"]},
  "expected":1,"reported":3}],"explanations":[],"left_out":0}}]}},
  \{"time":"2027-01-07T17:05:56.170268Z","event":\{"partly_acknowledged":[1,1]}}]}}}
  """

test "a saved acknowledgment of the older finding leaves the newer one open" {
  copy_demo()
  folder().save("wall.json", saved_history)
  folder().save("results/S-02.run2.csv", unexplained)
  var demo = start()
  demo.running.save_record("S-02")
  expect_one_finding_left(edit demo)
}
