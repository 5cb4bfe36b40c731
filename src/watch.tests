import system { FakeDisk }
import ./samples { make_warehouse }

with Fs, Disk, FileInfo, FileControl = FakeDisk.new()

fn first_run(edit watch: Watch, folder: io.Folder) -> Content {
  watch.look(folder).runs["N1"][0].content
}

test "a file settles once it has stopped changing" {
  folder = make_warehouse()
  var watch = Watch.new()
  for text in ["ab", "abd", "abc"] {
    folder.save("results/N1.run1.csv", text)
    expect first_run(edit watch, folder) is :changing
  }

  expect first_run(edit watch, folder) is :settled(file) and file.digest.starts_with("ba7816bf")
}

test "runs are in the order of their numbers" {
  folder = make_warehouse()
  for name in ["N1.run1.csv", "N1.run10.csv", "N1.run2.csv", "N1.csv", ".N1.run3.csv"] {
    folder.save("results/{name}", "")
  }

  var watch = Watch.new()
  look = watch.look(folder)
  expect look.runs["N1"].map(file => file.run) == [1, 2, 10]
  expect look.strays == ["N1.csv"]
  expect newest_run(folder, "N1") == 10 and newest_run(folder, "N2") == 0
}

test "one file that can't be read doesn't hide the others" {
  folder = make_warehouse()
  folder.make_folders("ballots/odd.csv")
  var watch = Watch.new()
  _ = watch.look(folder)
  look = watch.look(folder)
  expect look.definitions["ballots/odd.csv"] is :unreadable(_) and look.digests().size == 5
}

test "a missing folder of results isn't taken for an empty one" {
  folder = make_warehouse()
  folder.remove("results")
  var watch = Watch.new()
  expect watch.look(folder) fails io.Error { reason: :missing, .. }
}
