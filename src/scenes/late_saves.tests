// Saves that are made after a build's command has ended, while its results are being read.
import server/scenarios { main_host, run_command, wait, write_file }
import ./helpers {
  expect_build_after, expect_build_of, last_builds, make_links, saved_builds, shell_settings,
  while_watching, with_project,
}

with scenarios

// Runs a test's commands beside a watcher, one of whose results is a link to web/index.html.
fn with_linked_page(scene: fn()) {
  with_project(settings: shell_settings, () => {
    for path in ["out/assets.bin", "web/index.html"] { write_file(path, "v1") }
    make_links([("out/index.html", "../web/index.html")])
    while_watching(_ => scene())
  })
}

// Keeps the watcher from getting through the results until this is over, as a large one would.
fn with_slow_results(scene: fn()) {
  main_host().edit_disk((edit disk) => { expect disk.stall("out/assets.bin") })
  scene()
  main_host().edit_disk((edit disk) => { _ = disk.stall(none) })
}

test "a page that's saved while the results are read isn't harmless, nor a swap file important" {
  with_linked_page(() => {
    for n in 1..=3 {
      with_slow_results(() => {
        write_file(".x{n}.swp", "")
        wait(2.7s)
        write_file("web/index.html", "edit {n}")
        wait(1s)
      })

      wait(10s)
      expect last_builds(1) == ["build {2 * n + 1} was useless (2s) after web/index.html"]
    }

    verdicts = run_command("paths").stdout
    expect not verdicts.contains("important") and not verdicts.contains("harmless")
    expect run_command("suggest").stdout.starts_with("Nothing to propose")
  })
}

// A swap file sets off a build, whose command ends after 2.2 s. These count from the same moment.
data Race { saved_at: Tick, results_read_at: Tick }
type Tick = Int where 0 <= it <= 100  // of 40 ms
type Races = List<Race> where it.size <= 3

test "whenever it's made, a save that changes the result is built, and never clears its file" (
  races: Races,
) {
  set_time_limit(120s)
  with_linked_page(() => {
    for n, race in races {
      main_host().edit_disk((edit disk) => { expect disk.stall("out/assets.bin") })
      write_file(".x{n}.swp", "")
      saved = Clock.now() + 40ms * race.saved_at
      for tick in 0..=100 {
        if tick == race.saved_at { write_file("web/index.html", "edit {n}") }
        if tick == race.results_read_at {
          main_host().edit_disk((edit disk) => { _ = disk.stall(none) })
        }

        wait(40ms)
      }

      wait(10s)
      expect saved_builds()
        .any(build => build.started >= saved and build.changes.has("web/index.html"))
      verdicts = run_command("paths").stdout
      expect not verdicts.contains("harmless   web/") and not verdicts.contains("important  .x")
    }
  })
}

test "a save that's made while the results are read doesn't wait for an echo" {
  with_linked_page(() => {
    expect_build_of("src/a.c", during: "build.log")
    for delay in [200ms, 1s] { expect_build_after(delay, during: "build.log") }
    with_slow_results(() => {
      wait(5s)
      write_file("build.log", "changed")
      wait(2s)
      write_file("web/index.html", "changed")
      wait(1s)
    })

    wait(2.6s)
    expect last_builds(1)[0].starts_with("build 6 was useless (2s) after build.log, web/index.html")
  })
}
