// Starting and stopping the watcher, and what it records.
import exec { Script }
import server/scenarios {
  CommandResult, main_host, power_loss, remove_file, run_command, wait, write_file,
}
import ./helpers {
  builds_exit_with, change, expect_output, last_builds, watch_command, while_watching, with_watcher,
}

with scenarios

test "the watcher records what changed, and how each build ended" {
  with_watcher(_ => {
    change("src/a.swp")
    change("src/a.c src/b.c out")
    builds_exit_with(2)
    change("src/a.c")
    builds_exit_with(0)
    remove_file("out")
    change("src/b.c")
    expect_output(
      "history",
      """
        build 1 succeeded (2s); not every change was seen
        build 2 was useless (2s) after src/a.swp
        build 3 changed the result (2s) after src/a.c, src/b.c
        build 4 failed (2s) after src/a.c
        build 5 failed (2s) after src/b.c
        """,
    )
  })
}

test "a change in the middle of a build gets a build of its own" {
  with_watcher(_ => {
    write_file("src/a.swp", "")
    wait(1s)
    change("src/a.c out")
    expect last_builds(2) == [
      "build 2 changed the result (2s) after src/a.swp; while it ran: src/a.c",
      "build 3 was useless (2s) after src/a.c",
    ]
  })
}

test "a path that's only named like a result or like .hush, or is beside one, is watched" {
  with_watcher(first => {
    first.signal(:kill)
    write_file("gen/app", "v1")
    while_watching("watch -r out -r gen/app --same-build make", _ => {
      path = each("src/out", "out2", "gen/input", "gen/app.c", ".hushed", "src/.hush")
      change("{path} gen/app")
      expect last_builds(1) == ["build 3 changed the result (2s) after {path}"]
    })
  })
}

test "a signal interrupts the build, and a restart doesn't guess what it missed" {
  with_watcher(first => {
    write_file("src/a.c", "")
    wait(1.2s)
    first.signal(:int)
    expect first.wait_for_exit(1m) == 130
    expect first.stderr().ends_with("hush: build 2 was interrupted (1s) after src/a.c\n")

    while_watching(_ => {
      expect last_builds(2) == [
        "build 2 was interrupted (1s) after src/a.c",
        "build 3 succeeded (2s); not every change was seen",
      ]
    })
  })
}

test "whatever fails, the history has each build that the watcher reported" {
  set_time_limit(120s)
  with_watcher(first => {
    simulate(() => {
      change("src/a.swp")
      change("src/a.c")
    })

    power_loss()
    reported =
      first.stderr().lines().filter_map(line => Text(try line.strip_prefix("hush: build ")))
    recorded = run_command("history").stdout.lines().map(line => Text(line.trim_prefix("build ")))
    expect reported.size > 0 and reported.all(line => recorded.has(line))

    // The next watcher carries on from there.
    builds_exit_with(0)
    while_watching(_ => {
      expect last_builds(1)
        == ["build {recorded.size + 1} succeeded (2s); not every change was seen"]
    })
  })
}

test "a build whose results can't be read proves nothing, and nor does the next" {
  with_watcher(_ => {
    main_host().edit_disk((edit disk) => disk.denied = ["out"])
    change("src/a.swp")
    main_host().edit_disk((edit disk) => disk.denied = [])
    change("src/b.swp")
    expect last_builds(2) == [
      "build 2 was interrupted (2s) after src/a.swp",
      "build 3 succeeded (2s) after src/a.swp, src/b.swp",
    ]
  })
}

test "a build that can't start ends a new watcher, but not a running one" {
  with_watcher(process => {
    Exec.register("make", Script { runnable: false })
    change("src/a.c")
    builds_exit_with(0)
    change("src/a.swp")
    expect last_builds(2) == [
      "build 2 was interrupted (0s) after src/a.c",
      "build 3 succeeded (2s) after src/a.c, src/a.swp",
    ]

    process.signal(:kill)
    Exec.register("make", Script { runnable: false })
    expect run_command(watch_command)
      == CommandResult { exit_code: 1, stderr: "hush: can't run make: it isn't a program\n" }
  })
}

test "a second watcher, and one that would have nothing to compare, are refused" {
  with_watcher(_ => {
    expect run_command(watch_command).stderr == "hush: another hush is watching this folder\n"
    expect run_command("watch make").exit_code == 2
    expect run_command("watch --result . make").stderr.contains("a result can't be this folder")
  })
}

test "the history isn't mixed with another build's, unless the user says that it's the same" {
  with_watcher(first => {
    first.signal(:kill)
    expect run_command("{watch_command} docs").stderr.contains("--same-build")
    expect run_command("watch -r other make").stderr.contains("--same-build")

    while_watching("watch -r out --same-build make -j4", _ => {
      expect last_builds(1) == ["build 2 succeeded (2s); not every change was seen"]
    })
  })
}
