// Marks, and what they do to verdicts and patterns. waits.tests has what they do to waits.
import io
import server/scenarios {
  CommandResult, check_all_or_nothing, check_concurrent, main_host, power_loss, run_command, wait,
  write_file,
}
import ./helpers {
  all_answers, builds_exit_with, change, expect_build, expect_build_of, expect_output, last_builds,
  pass_trial, saved_builds, while_watching, with_history, with_project, with_watcher,
}

with scenarios

test "marks are made, replaced, listed and taken back" {
  with_history([], () => {
    expect_output("marks", "Nothing is marked.")
    expect_output("mark source *.c /a", "*.c is marked as source\n/a is marked as source")
    expect_output("mark generated *.c", "*.c is marked as generated")
    expect run_command("unmark /a *.h").exit_code == 1
    for mistake in ["mark source *.h a*b", "mark other *.h", "mark source", "unmark /a a*b"] {
      expect run_command(mistake).exit_code == 2
    }

    expect_output("marks", "/a is marked as source\n*.c is marked as generated")
    expect_output("unmark *.c /a", "*.c is unmarked\n/a is unmarked")
    expect_output("marks", "Nothing is marked.")
  })
}

test "a source mark warns of the paths that have only changed during builds" {
  with_history(["a.c + q.c p.c a.c p.o = stops", "a.c p.c p.o q.c + a.c = v2"], () => {
    expect_output(
      "mark source *.c *.h",
      """
        *.c is marked as source
          careful: the build may write p.c, q.c
        *.h is marked as source
        """,
    )
    expect_output("mark generated *.c", "*.c is marked as generated")
  })
}

test "whatever fails, the marks are the old ones or the new ones" {
  with_history([], () => check_all_or_nothing("mark source *.c *.h", reads: ["marks"]))
}

test "two changes to the marks at once act as if one ran after the other" {
  with_history([], () => {
    check_concurrent("mark source *.c *.h", each("mark generated *.c", "unmark *.h"), reads: [
      "marks",
    ])
  })
}

const saves_during_builds: List<Text> = [
  "src/a.c = v2",
  "src/.a.c.swp + src/a.c = v2",
  "src/a.c = v3",
  "src/.a.c.swp + src/a.c = v3",
  "src/a.c = v4",
  "src/.b.c.swp = v4",
  "src/b.c = v4",
  "grammar/lang.y + src/parser.c = v4",
  "src/parser.c = v5",
]

test "marks clear the noise and spare the grammar, and taking them back leaves no trace" {
  with_history(saves_during_builds, () => {
    before = all_answers()
    expect_output(
      "mark source *.c",
      "*.c is marked as source\n  careful: the build may write src/parser.c",
    )
    expect_output("mark generated /src/parser.c", "/src/parser.c is marked as generated")
    expect_output(
      "paths",
      """
        important  src/a.c (the only change in build 6)
        important  src/parser.c (the only change in build 10)
        source     src/b.c (marked by *.c)
        suspect    grammar/lang.y (a likely cause of the change in build 10)
        harmless   src/.a.c.swp (2 useless builds)
        harmless   src/.b.c.swp (1 useless build)
        """,
    )
    expect_output(
      "suggest",
      """
        *.swp
          would have saved 3 builds (4.5s): #3, #5, #7
          trial: 10 more useless builds

        Together they would have saved 3 builds (4.5s) of 10 recorded.
        To start their trials: hush try -- '*.swp'
        """,
    )
    expect run_command("try /src/b.c") == CommandResult {
      exit_code: 1,
      stderr: "hush: \"/src/b.c\" isn't safe: it covers src/b.c, which is a source\n",
    }

    expect run_command("unmark *.c /src/parser.c").exit_code == 0
    expect all_answers() == before
  })
}

test "a source is the reason after important paths and before suspects, and the first is named" {
  with_history(["t/z.c t/b.c = v2", "t/a.h = v3"], () => {
    expect run_command("mark source *.c").exit_code == 0
    expect run_command("try /t/").stderr.contains("it covers t/a.h, which changed the result")
    expect run_command("try *.c").stderr.ends_with("it covers t/b.c, which is a source\n")
  })
}

test "a source on the disk stops proposals and new trials, and one in the history old ones too" {
  with_watcher(_ => {
    pass_trial()
    expect run_command("mark source /cache/1").exit_code == 0
    expect_output(
      "status",
      "/cache/ isn't safe, and isn't ignored: it covers cache/1, which is a source",
    )
    expect run_command("ignored") == CommandResult {}
    expect run_command("replay /cache/").stdout.starts_with("Would have saved 1 build ")
    expect run_command("unmark /cache/1").exit_code == 0
    expect_output("ignored", "/cache/")

    for name in ["x", "y", "z"] { change("src/{name}.c") }
    expect run_command("suggest").stdout.starts_with("/src/\n")
    expect run_command("try /src/a.c").exit_code == 0
    expect run_command("mark source /src/a.c").exit_code == 0
    expect run_command("suggest").stdout.starts_with("Nothing to propose")
    expect run_command("try /src/").stderr.ends_with("it covers src/a.c, which is a source\n")
    expect run_command("status").stdout.contains("/src/a.c is on trial")
  })
}

test "a source is built though a pattern in effect covers it, and then that's withdrawn" {
  with_watcher(process => {
    pass_trial()
    is_marked_first = each(true, false)
    if not is_marked_first { change("cache/a.c") }
    expect run_command("mark source *.c").exit_code == 0
    if is_marked_first { expect_build_of("cache/a.c") } else { expect_build(0s) }
    expect last_builds(1) == ["build 4 was useless (2s) after cache/a.c"]
    expect process.stderr().ends_with("no longer ignoring /cache/\n")
  })
}

test "marks and strikes outlast a power cut, and the next watcher goes by them" {
  with_watcher(_ => {
    pass_trial()
    change("src/a.c")
    for command in ["strike 4", "mark source *.c"] { expect run_command(command).exit_code == 0 }
    power_loss()

    builds_exit_with(0)
    while_watching(_ => {
      change("cache/3")
      change("cache/a.c")
      expect last_builds(2) == [
        "build 5 succeeded (2s) after src/a.c; not every change was seen",
        "build 6 was useless (2s) after cache/3, cache/a.c",
      ]
    })
  })
}

test "an ignored folder that's moved away is built just if it held a source" {
  with_project(() => {
    for path in ["out", "cache/lib/deep/a.c", "cache/li/a.o"] { write_file(path, "v1") }
    while_watching(_ => {
      pass_trial()
      is_marked_first = each(true, false)
      if is_marked_first { expect run_command("mark source *.c").exit_code == 0 }
      folder = each("lib", "li")
      main_host().run_function(() => io.rename("cache/{folder}", "/elsewhere"))
      wait(10s)
      if not is_marked_first { expect run_command("mark source *.c").exit_code == 0 }
      wait(10s)
      expect saved_builds().size == if folder == "lib" { 4 } else { 3 }
    })
  })
}
