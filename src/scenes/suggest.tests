// What `hush suggest` proposes. last.tests has it with --last.
import server/scenarios { run_command, write_file }
import ./helpers { change, expect_output, with_history, with_watcher }

with scenarios

test "suggest proposes patterns from what was watched and what's on the disk" {
  with_watcher(_ => {
    expect_output(
      "suggest",
      "Nothing to propose: no safe pattern would have saved 3 more of the 1 build recorded.",
    )
    for paths in [
      "src/1.swp",
      "src/2.swp",
      "src/3.swp a.log",
      "a.log",
      "a.log",
      "src/b.c src/4.swp out",
    ] {
      change(paths)
    }

    expect_output(
      "suggest",
      """
        *.log
          would have saved 2 builds (4s): #5, #6
          would have helped other patterns save 1 build (2s): #4
          trial: 10 more useless builds
        *.swp
          would have saved 2 builds (4s): #2, #3
          would have helped other patterns save 1 build (2s): #4
          also covers, only because they look harmless: src/4.swp
          trial: 20 more useless builds

        Together they would have saved 5 builds (10s) of 7 recorded.
        To start their trials: hush try -- '*.log' '*.swp'
        """,
    )

    write_file("docs/changes.log", "")
    expect not run_command("suggest").stdout.contains("*.log")
  })
}

test "suggest keeps a suffix to the folder where it's safe, and try warns of a wider pattern" {
  lines: List<Text> = [
    "app/__pycache__/m.pyc = v1 in 100",
    "lib/__pycache__/n.pyc test/a.log = v1 in 100",
    "app/__pycache__/m.pyc test/b.log = v1 in 100",
    "test/c.log = v1 in 100",
    "lib/__pycache__/n.pyc = v1 in 100",
    "app/m.py = v2 in 100",
  ]
  with_history(lines, has_setup: true, () => {
    for path in ["app/m.py", "lib/n.py", "test/t.py", "test/old.log", "docs/change.log"] {
      write_file(path, "")
    }

    expect_output(
      "suggest",
      """
        __pycache__/
          would have saved 2 builds (200ms): #2, #6
          would have helped other patterns save 2 builds (200ms): #3, #4
          trial: 10 more useless builds
        /test/**/*.log
          would have saved 1 build (100ms): #5
          would have helped other patterns save 2 builds (200ms): #3, #4
          also covers, only because they look harmless: test/old.log
          trial: 20 more useless builds

        Together they would have saved 5 builds (500ms) of 7 recorded.
        To start their trials: hush try -- '__pycache__/' '/test/**/*.log'
        """,
    )
    expect_output(
      "try __pycache__/ /test/",
      """
        __pycache__/ is on trial: 0 of 10 useless builds
        /test/ is on trial: 0 of 20 useless builds
          careful: it covers paths that may matter: test/t.py
        """,
    )
  })
}

// Most of these builds change test/out/last.xml, but no other of its companions comes twice.
const logs_among_noise: List<Text> = [
  "test/out/unit.log = v1",
  "test/out/e2e.log = v1",
  "logs/dev.log = v1",
  "coverage/lcov.info test/out/last.xml = v1",
  ".cache/index.db test/out/last.xml = v1",
  ".notes.swp test/out/last.xml = v1",
]

test "a suffix that saves three builds is proposed, though a folder has a part in more" {
  with_history(logs_among_noise, () => {
    (command, span) = each(("suggest", "7 recorded"), ("suggest --last 6", "the last 6"))
    expect_output(command, """
      *.log
        would have saved 3 builds (4.5s): #2, #3, #4
        trial: 10 more useless builds

      Together they would have saved 3 builds (4.5s) of {span}.
      To start their trials: hush try -- '*.log'
      """)
  })
}

test "that suffix isn't proposed if it saves only two more builds, or isn't safe" {
  nothing = "Nothing to propose: no safe pattern would have saved 3 more of the"
  with_history(logs_among_noise, () => {
    expect_output("suggest --last 5", "{nothing} last 5 builds.")
    expect run_command(each("mark source /logs/dev.log", "try /logs/")).exit_code == 0
    expect_output("suggest", "{nothing} 7 builds recorded.")
  })
}

test "that suffix isn't proposed for the latest builds if it mattered before them" {
  lines = ["docs/change.log = v2"] + logs_among_noise.map(line => line.replace("v1", "v2"))
  with_history(lines, () => {
    expect_output(
      "suggest --last 6",
      "Nothing to propose: no safe pattern would have saved 3 more of the last 6 builds.",
    )
  })
}

test "builds that no short list could save don't hide a suffix that saves three" {
  round = ["a", "b", "c", "d"].map(letter => {
    List.filled_by(11, n => "{letter}{n}/r ").join("") + "= v1"
  })

  with_history(
    List.filled(34, round).flat_map(lines => lines) + List.filled(3, ".notes.swp = v1"),
    () => {
      expect_output(
        "suggest",
        """
          *.swp
            would have saved 3 builds (4.5s): #138, #139, #140
            trial: 10 more useless builds

          Together they would have saved 3 builds (4.5s) of 140 recorded.
          To start their trials: hush try -- '*.swp'
          """,
      )
    },
  )
}
