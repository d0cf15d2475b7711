import clock { FakeRandom }
import system { FakeDisk }

with Fs, Disk, FileInfo, FileControl = FakeDisk.new(), Random = FakeRandom.new()

fn fingerprint(results: [Path]) -> Text { read_all(results).fingerprint }

type Edit = contents | name | boundary | addition | removal | mode | link | single_file

test "any difference in a result changes the fingerprint, and writing it again doesn't" {
  io.make_folders("out/lib")
  for (name, contents) in [("a", "12"), ("b", "3")] { io.save("out/lib/{name}", contents) }
  io.save("report", "ok")
  file_details.make_symlink("lib/a", "out/latest")
  before = fingerprint(["out", "report"])
  io.save("out/lib/a", "12")
  expect fingerprint(["out", "report"]) == before

  match each(Edit.all) {
    :contents => io.save("out/lib/a", "13")
    :name => io.rename("out/lib/b", "out/lib/c")
    :boundary => {
      io.save("out/lib/a", "1")
      io.save("out/lib/b", "23")
    }
    :addition => io.save("out/empty", "")
    :removal => io.remove("out/lib/b")
    :mode => file_details.chmod("out/lib/a", 0o755)
    :link => {
      io.remove("out/latest")
      file_details.make_symlink("lib/b", "out/latest")
    }
    :single_file => io.save("report", "no")
  }

  expect fingerprint(["out", "report"]) != before
}

test "a link counts by the file that it leads to" {
  io.make_folders("out")
  file_details.make_symlink("../app", "out/app")
  dangling = fingerprint(["out"])
  io.save("app", "one")
  first = fingerprint(["out"])
  io.save("app", "two")
  expect Set.of([dangling, first, fingerprint(["out"])]).size == 3
}

test "a link to nothing in the project isn't blind, and counts only by its text" {
  io.make_folders("out")
  io.save("app", "one")
  target = each("link", "../missing/../app", "../app/", "../app/../app", `..\app`)
  file_details.make_symlink(system.any_path(target), "out/link")
  before = read_all(["out"])
  io.save("app", "two")
  expect before.blind_links.is_empty() and read_all(["out"]) == before
}

test "a missing result has no fingerprint" { expect fingerprint(["out"]) fails Missing { .. } }

test "a result is found below the top however it's spelled" {
  expect below_top("/p/q", each("out/a", "./out//a/", "/p/q/out/a", "../q/x/../out/a")) == "out/a"
  expect below_top("/p/q", each("../out", "/p/qq")) is none
  expect below_top("/p/q", each(".", "..", "/")) == ""
}
