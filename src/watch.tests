import system { FakeDisk }
import ./samples { make_warehouse }

with Fs, Disk, FileInfo, FileControl = FakeDisk.new()

fn first_run(edit watch: Watch, folder: io.Folder) -> Content {
  (watch.look(folder).results[0].run else panic("it's named as a run")).content
}

test "a file settles once it has stopped changing" {
  folder = make_warehouse()
  var watch = Watch.new()
  for text in ["ab", "abd", "abc"] {
    folder.save("results/N1.run1.csv", text)
    expect first_run(edit watch, folder) is :changing
  }

  expect first_run(edit watch, folder) is :settled(file) and file.digest.starts_with("ba7816bf")
}

test "one file that can't be read doesn't hide the others" {
  folder = make_warehouse()
  folder.make_folders("ballots/odd.csv")
  var watch = Watch.new()
  _ = watch.look(folder)
  look = watch.look(folder)
  expect look.definitions["ballots/odd.csv"] is :unreadable(_) and look.digests().size == 5
}

test "a missing folder of results isn't taken for an empty one" {
  folder = make_warehouse()
  folder.remove("results")
  var watch = Watch.new()
  expect watch.look(folder) fails io.Error { reason: :missing, .. }
}
