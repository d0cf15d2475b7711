// The option --last, which asks about just the latest builds.
import io
import server/scenarios { main_host, read_file, remove_file, run_command, write_file }
import ./helpers {
  all_answers, change, expect_output, flaky_builds, other_commands, pass_trial, with_history,
  with_watcher,
}

with scenarios

// The swap files have all but stopped, and a cache has begun.
const changing_noise: List<Text> = [
  "? = v1 in 100",
  "src/.a.c.swp = v1 in 10",
  "src/.b.c.swp = v1 in 10",
  "lib/.m.c.swp = v1 in 10",
  "src/a.c = v2 in 100",
  ".cache/a = v2 in 20",
  ".cache/b = v2 in 30",
  "src/b.c = fails in 100",
  "src/b.c = v3 in 100",
  ".cache/a = v3 in 40",
  ".cache/c = v3 in 50",
  "src/.a.c.swp = v3 in 10",
]

test "history --last lists just the latest builds, and the oldest of them can be useless" {
  with_history(changing_noise, has_setup: true, () => {
    expect_output(
      "history --last 3",
      """
        build 10 was useless (40ms) after .cache/a
        build 11 was useless (50ms) after .cache/c
        build 12 was useless (10ms) after src/.a.c.swp
        """,
    )
  })
}

test "failed, interrupted and struck builds count among the last, and each keeps its line" {
  with_history(flaky_builds + ["src/b.c = stops"], () => {
    expect run_command("strike {each(3, 7)}").exit_code == 0
    lines = run_command("history").stdout.lines()
    for count in 1..=lines.size {
      expect_output("history --last {count}", lines.last_items(count).join("\n"))
    }
  })
}

test "replay --last lists and counts just the latest builds, in both of its lists" {
  with_history(changing_noise, has_setup: true, () => {
    expect_output(
      "replay --last 6 *.swp /.cache/ *.c",
      """
        Would have saved 4 builds (130ms) of the last 6.
          build 7 was useless (30ms) after .cache/b
          build 10 was useless (40ms) after .cache/a
          build 11 was useless (50ms) after .cache/c
          build 12 was useless (10ms) after src/.a.c.swp
        Would also have skipped 2 builds not shown to be useless: #8, #9
          build 8 failed (100ms) after src/b.c
          build 9 changed the result (100ms) after src/b.c
        """,
    )
  })
}

test "the oldest of the last builds still answers for a struck build before them" {
  with_history(["a.c = v1", "a.swp = v1", "a.swp = v1"], () => {
    expect run_command("strike 2").exit_code == 0
    expect_output(
      "replay --last 2 *.swp",
      "Would have saved 1 build (1.5s) of the last 2.\n  build 4 was useless (1.5s) after a.swp",
    )
  })
}

test "suggest --last proposes patterns for just the latest builds" {
  with_history(changing_noise, has_setup: true, () => {
    expect_output(
      "suggest --last 7",
      """
        /.cache/
          would have saved 4 builds (140ms): #6, #7, #10, #11
          trial: 10 more useless builds

        Together they would have saved 4 builds (140ms) of the last 7.
        To start their trials: hush try -- '/.cache/'
        """,
    )
    expect_output(
      "suggest --last 5",
      "Nothing to propose: no safe pattern would have saved 3 more of the last 5 builds.",
    )
    expect_output(
      "suggest --last 1",
      "Nothing to propose: no safe pattern would have saved 3 more of the last 1 build.",
    )
    expect_output(
      "suggest --last 12",
      """
        /.cache/
          would have saved 4 builds (140ms): #6, #7, #10, #11
          trial: 10 more useless builds
        *.swp
          would have saved 4 builds (40ms): #2, #3, #4, #12
          trial: 10 more useless builds

        Together they would have saved 8 builds (180ms) of 12 recorded.
        To start their trials: hush try -- '/.cache/' '*.swp'
        """,
    )
  })
}

test "the total with the patterns in use is that of a replay of the same builds" {
  with_history(changing_noise, has_setup: true, () => {
    write_file(".hush/trials.json", `[{"pattern":{"suffix":".swp"},"began_at":12,"length":10}]`)
    expect_output(
      "suggest --last 7",
      """
        /.cache/
          would have saved 4 builds (140ms): #6, #7, #10, #11
          trial: 10 more useless builds

        Together with '*.swp', they would have saved 5 builds (150ms) of the last 7.
        To start their trials: hush try -- '/.cache/'
        """,
    )
    expect run_command("replay --last 7 *.swp /.cache/").stdout
      .starts_with("Would have saved 5 builds (150ms) of the last 7.\n")
  })
}

test "suggest --last counts the builds that are helped or skipped among the latest alone" {
  round: List<Text> = ["t/1 = stops", "a.c = v1"] + List.filled(3, "t/1 a.log = v1")
  with_history(round + round, () => {
    expect_output(
      "suggest --last 5",
      """
        /t/
          would have helped other patterns save 3 builds (4.5s): #9, #10, #11
          trial: 10 more useless builds
        *.log
          would have helped other patterns save 3 builds (4.5s): #9, #10, #11
          trial: 10 more useless builds

        Together they would have saved 3 builds (4.5s) of the last 5.
        Would also have skipped 1 build not shown to be useless: #7
        To start their trials: hush try -- '/t/' '*.log'
        """,
    )
  })
}

test "a path that mattered before the latest builds isn't proposed for them" {
  // After build 2, src/a.c is harmless, or is important, or is beside a suspect.
  (changes, version) = each(("src/a.c", "v1"), ("src/a.c", "v2"), ("src/a.c src/b.c", "v2"))
  with_history(["{changes} = {version}"] + List.filled(3, "src/a.c = {version}"), () => {
    expect run_command("suggest --last 3").stdout
      .starts_with(if version == "v1" { "/src/\n" } else { "Nothing to propose" })
  })
}

const commands_with_last = ["history", "replay *.swp", "suggest"]

test "with no more than N builds recorded, --last N makes no difference" {
  with_history(changing_noise, has_setup: true, () => {
    if each(false, true) { remove_file(".hush/history.jsonl") }
    for command in commands_with_last {
      whole = run_command(command)
      expect whole.exit_code == 0
      for count in ["12", "012", "13", "9223372036854775807", "99999999999999999999"] {
        expect run_command("{command} --last {count}") == whole
      }
    }
  })
}

test "--last takes only a positive whole number" {
  with_history(changing_noise, has_setup: true, () => {
    for command in commands_with_last {
      for wrong in [" 0", " 00", " -1", " +1", " 1.0", " 1,000", " x", "=", ""] {
        result = run_command("{command} --last{wrong}")
        expect result.exit_code == 2 and result.stdout == "" and result.stderr.contains("--last")
      }
    }
  })
}

test "no other command takes --last" {
  with_history(changing_noise, has_setup: true, () => {
    names = commands_with_last.map(command => command.cut(' ').0)
    others = other_commands("*.swp").filter(command => not names.has(command.cut(' ').0))
    for line in others.map(command => "{command} --last 3") + ["watch --last 3 -r out make"] {
      result = run_command(line)
      expect result.exit_code == 2 and result.stdout == "" and result.stderr.contains("--last")
    }
  })
}

test "asking about the latest builds changes nothing that's stored, or that the watcher does" {
  with_watcher(process => {
    pass_trial()
    change("cache/3")
    names = main_host().run_function(() => io.list_names(".hush"))
    before = (names.map(name => read_file(".hush/{name}")), process.stderr(), all_answers())
    for command in commands_with_last { expect run_command("{command} --last 1").exit_code == 0 }

    change("cache/4")
    expect main_host().run_function(() => io.list_names(".hush")) == names
    expect (names.map(name => read_file(".hush/{name}")), process.stderr(), all_answers()) == before
  })
}
