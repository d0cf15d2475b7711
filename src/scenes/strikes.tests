// Striking builds, and restoring them.
import server/scenarios {
  CommandResult, check_all_or_nothing, check_concurrent, run_command, write_file,
}
import ./helpers {
  all_answers, change, expect_build, expect_output, flaky_builds, last_builds, pass_trial,
  with_history, with_watcher,
}

with scenarios

test "a struck build proves nothing, and the next answers for its changes" {
  with_history(flaky_builds, () => {
    expect_output("strike 3 6", "build 3 is struck\nbuild 6 is struck")
    expect_output(
      "history",
      """
        build 1 succeeded (1.5s); not every change was seen
        build 2 changed the result (1.5s) after src/a.c
        build 3 was struck (1.5s) after src/.a.c.swp
        build 4 succeeded (1.5s) after notes.txt, src/.a.c.swp
        build 5 was useless (1.5s) after notes.txt, src/.a.c.swp
        build 6 was struck (1.5s) after src/b.c
        build 7 changed the result (1.5s) after notes.txt, src/b.c
        """,
    )
    expect_output(
      "paths",
      """
        important  src/a.c (the only change in build 2)
        suspect    src/b.c (a likely cause of the change in build 7)
        harmless   notes.txt (1 useless build)
        harmless   src/.a.c.swp (1 useless build)
        """,
    )
    expect_output("try *.swp", "*.swp is on trial: 0 of 10 useless builds")
  })
}

test "a struck build is no saving and advances no trial, and nor does the next" {
  with_history(List.filled(3, "a.swp = v1"), () => {
    write_file(".hush/trials.json", `[{"pattern":{"suffix":".swp"},"began_at":0,"length":2}]`)
    expect_output("strike 2", "build 2 is struck")
    expect_output("status", "*.swp is on trial: 1 of 2 useless builds")
    expect run_command("ignored") == CommandResult {}
    expect_output(
      "replay *.swp",
      """
        Would have saved 1 build (1.5s) of 4 recorded.
          build 4 was useless (1.5s) after a.swp
        Would also have skipped 2 builds not shown to be useless: #2, #3
          build 2 was struck (1.5s) after a.swp
          build 3 succeeded (1.5s) after a.swp
        """,
    )
    expect_output("drop *.swp", "*.swp is dropped")
    expect run_command("suggest").stdout.starts_with("Nothing to propose")
  })
}

test "striking or restoring twice is harmless, and restoring leaves no trace" {
  with_history(flaky_builds, () => {
    before = all_answers()
    for _ in 0..2 {
      expect_output("strike 7 03", "build 7 is struck\nbuild 3 is struck")
    }

    for _ in 0..2 {
      expect_output("unstrike 3 7", "build 3 is restored\nbuild 7 is restored")
    }

    expect all_answers() == before
  })
}

test "each build is restored in the order given, whether it was struck or not" {
  with_history(["a.swp = v1", "a.swp = v1", "logs/x = v1", "data/x = v2"], has_setup: true, () => {
    write_file(".hush/strikes.json", `[{"at":2}]`)
    expect_output("unstrike 3 2", "build 3 is restored\nbuild 2 is restored")
  })
}

test "one wrong number keeps every build from being struck or restored" {
  with_history(flaky_builds, () => {
    expect_output("strike 3", "build 3 is struck")
    before = all_answers()
    command = each("strike 2", "unstrike 3")
    for number in ["8", "99999999999999999999"] {
      expect run_command("{command} {number}")
        == CommandResult { exit_code: 1, stderr: "hush: build {number} isn't recorded\n" }
    }

    for wrong in ["0", "00", "-1", "+1", "1.0", "x", "8 x"] {
      expect run_command("{command} {wrong}").exit_code == 2
    }

    expect all_answers() == before
  })
}

test "whatever fails, the strikes are the old ones or the new ones" {
  with_history(flaky_builds, () => check_all_or_nothing("strike 3 6", reads: ["history"]))
}

test "two strikes at once act as if one ran after the other" {
  with_history(flaky_builds, () => {
    check_concurrent("strike 3 6", each("strike 2", "unstrike 6 3"), reads: ["history"])
  })
}

test "a running watcher takes up a strike, and the build that it records later answers for it" {
  with_watcher(process => {
    pass_trial()
    change("cache/3")
    expect_output("strike 3", "build 3 is struck")
    expect_build(0s)
    expect process.stderr().ends_with("hush: build 4 succeeded (2s) after cache/2, cache/3\n")

    expect_output("unstrike 3", "build 3 is restored")
    change("cache/4")
    expect last_builds(1) == ["build 4 was useless (2s) after cache/3"]
  })
}
