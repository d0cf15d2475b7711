// Links in the name of a result, inside a result, and in the place of .hush.
import io
import server/scenarios { HostProcess, main_host, write_file }
import ./helpers {
  change, expect_output, last_builds, make_links, refusal_of, shell_settings, watch_command,
  while_watching, with_project, with_watcher,
}

with scenarios

// Runs a test's commands with this $PWD. The project is /here, and /link and self lead to it.
fn with_links_to_project(pwd: Str, scene: fn()) {
  with_project(settings: ["PWD={pwd}"], () => {
    make_links([("/link", "/here"), ("self", ".")])
    scene()
  })
}

test "a result isn't watched, though it's named by a $PWD that has a link in it" {
  with_links_to_project(each("/link", "/link/"), () => {
    if each(false, true) { write_file("out", "v1") }
    result = each("/link/out", "/link/./out", "/here/out", "out")
    while_watching("watch -r {result} make", head_start: 1s, _ => {
      change("out")
      expect_output("history", "build 1 succeeded (2s); not every change was seen")
    })
  })
}

// A program that starts hush in another folder may leave $PWD as it was.
test "a $PWD that isn't the project keeps nothing from being watched" {
  with_project(settings: ["PWD={each("/other", "")}"], () => {
    write_file("/other/out", "v1")
    while_watching("watch -r /other/out make", _ => {
      change("out")
      expect last_builds(1) == ["build 2 was useless (2s) after out"]
    })
  })
}

test "a link to the project can't be a result, however it's reached" {
  with_links_to_project(each("/here", "/link"), () => {
    result = each("/link", "../link/", "self", "self/self")
    expect refusal_of("watch -r {result} make").contains("a result can't be this folder")
  })
}

// Returns all that the watcher has printed, apart from its reports of builds.
fn warnings(process: HostProcess) -> List<Text> {
  process.stderr()
    .lines()
    .filter(line => not line.starts_with("hush: build "))
    .map(line => Text(line))
}

fn warning_of(links: Str) -> Text {
  "hush: changes behind the link {links} go unnoticed. If they matter, name it with --result"
}

test "a link that hides the real output is reported once, and the builds are still useless" {
  with_project(settings: shell_settings, () => {
    (target, output) = each(("../../o", "/o/a"), ("../o", "o/a"), ("/elsewhere/a", "/elsewhere/a"))
    for path in ["out/other", output] { write_file(path, "v1") }
    make_links([("out/bin", target)])
    while_watching(process => {
      change("src/a.c {output}")
      expect warnings(process) == [warning_of("out/bin")]
      expect last_builds(1)[0].starts_with("build 2 was useless")
    })
  })
}

test "a link from a result outside the project to a file in it is blind, unless that's a result" {
  with_project(settings: shell_settings, () => {
    for path in ["/dist/other", "app", "out"] { write_file(path, "v1") }
    make_links([("/dist/app", "/here/app"), ("/dist/out", "/here/out"), ("/dist/no", "/here/no")])
    while_watching("watch -r /dist -r out make", process => {
      expect warnings(process) == [warning_of("/dist/app")]
    })
  })
}

test "each warning names the first new link, and counts the other new ones" {
  with_project(settings: shell_settings, () => {
    write_file("out/b/file", "v1")
    make_links([("out/b/c", "/o"), ("out/b-c", "/o"), ("out/z", "/o")])
    while_watching("watch -r {each("out", "./out/", "/here/out")} -r out/b make", process => {
      make_links([("out/y", "/o"), ("out/a\n", "/o")])
      change("src/a.c")
      make_links([("out/x", "/o")])
      change("src/a.c")
      named = ["out/b-c and 2 more", "out/a\u{fffd} and 1 more", "out/x"]
      expect warnings(process) == named.map(links => warning_of(links))
    })
  })
}

test "a .hush that's a link to a folder outside the project is refused" {
  with_project(settings: shell_settings, () => {
    for path in ["out", "/state/marks.json"] { write_file(path, "[]") }
    make_links([(".hush", "../state")])
    expect refusal_of(watch_command).contains(".hush is a link")
  })
}

// A link to one of these leads out of the project, into it, to a file, to nothing or in a circle.
const link_targets = ["../state", "/state/", "kept/state", ".", "out", "gone", "/gone", ".hush"]

fn all_on_disk() -> (Map<Text, List<u8>>, Map<Text, Bool>) {
  var found = (Map<Text, List<u8>>(), Map<Text, Bool>())
  main_host().edit_disk((edit disk) => found = (disk.files, disk.folders))
  found
}

test "wherever a linked .hush leads, the watcher builds nothing and changes nothing" {
  with_links_to_project(each("/here", "/link"), () => {
    for path in ["out", "/state/marks.json", "kept/state/marks.json"] { write_file(path, "[]") }
    make_links([(".hush", each(link_targets))])
    before = all_on_disk()
    expect refusal_of(watch_command).starts_with("hush: .hush is a link")
    expect all_on_disk() == before
  })
}

test "a running watcher stops if .hush is replaced by a link" {
  with_watcher(process => {
    main_host().run_function(() => io.rename(".hush", "/state"))
    make_links([(".hush", each(link_targets))])
    expect process.wait_for_exit(1s) == 1
    expect process.stderr().contains("hush: .hush is a link")
  })
}

test "the other commands still work through a linked .hush" {
  with_project(settings: shell_settings, () => {
    write_file("/state/marks.json", "[]")
    make_links([(".hush", "../state")])
    expect_output("mark source /data/", "/data/ is marked as source")
    expect_output("marks", "/data/ is marked as source")
  })
}
