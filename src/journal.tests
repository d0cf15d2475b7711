import clock { FakeRandom }
import system { FakeDisk }
import ./samples { builds_of }

const file = ".hush/history.jsonl"

with Fs, Disk, FileInfo, FileControl = FakeDisk.new(), Random = FakeRandom.new()

fn add_all(builds: [Build]) {
  io.make_folders(".hush")
  var journal = Journal.load()
  for build in builds { journal.add(build) }
}

test "builds read back as they were written" (builds: List<Build>) {
  add_all(builds)
  expect Journal.load().builds == builds
}

test "a torn last line is left out, and then written over" {
  builds = builds_of(["a = v1", "b = fails"])
  add_all(builds[..2])
  torn = each(`{"started":`, "\u{0}\u{0}\u{0}\}\n")
  Fs.files[file].extend(torn)
  expect Journal.load().builds == builds[..2]
  add_all(builds[2..])
  expect Journal.load().builds == builds
}

test "a damaged line is reported, and not passed over" {
  add_all(builds_of(["a = v1"]))
  Fs.files[file].extend("nonsense\n")
  expect Journal.load() fails JournalError.damaged(3)
}

test "nothing is added to a history that was removed meanwhile" {
  add_all(builds_of([]))
  var journal = Journal.load()
  io.remove(".hush/history.jsonl")
  expect journal.add(builds_of([])[0]) fails JournalError.replaced
}

test "a power cut loses no build that was added" {
  builds = builds_of(["a = v1", "b = v2"])
  io.make_folders(".hush")
  var journal = Journal.load()
  Disk.power_loss_after = each(0..12)
  for build in builds {
    journal.add(build) catch _ { break }
  }

  Disk.restart(each(0..10))

  kept = Journal.load().builds
  expect kept.size >= journal.builds.size and kept == builds[..kept.size]
  add_all(builds[kept.size..])
  expect Journal.load().builds == builds
}
