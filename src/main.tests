// The commands that only report, and mistakes in any command. These run the real main on a
// simulated machine, as do the tests of each other subject, in scenes/.
import io
import server/scenarios {
  CommandResult, main_host, read_file, run_command, start_command, write_file,
}
import ./scenes/helpers { expect_output, other_commands, saved_setup, with_files, with_history }

with scenarios

test "history lists every build" {
  with_history(["a.swp = v1", "a.c b.c + a.o = v2", "a.c = fails", "a.c = stops"], () => {
    expect_output(
      "history",
      """
        build 1 succeeded (1.5s); not every change was seen
        build 2 was useless (1.5s) after a.swp
        build 3 changed the result (1.5s) after a.c, b.c; while it ran: a.o
        build 4 failed (1.5s) after a.c
        build 5 was interrupted (1.5s) after a.c
        """,
    )
  })
}

test "replay lists what would have been saved, and what else would have been skipped" {
  with_history(["a.swp = v1", "a.swp logs/1 = v1", "a.c = v2", "a.swp = stops"], () => {
    expect_output(
      "replay *.swp /logs/",
      """
        Would have saved 2 builds (3s) of 5 recorded.
          build 2 was useless (1.5s) after a.swp
          build 3 was useless (1.5s) after a.swp, logs/1
        Would also have skipped 1 build not shown to be useless: #5
          build 5 was interrupted (1.5s) after a.swp
        """,
    )
  })
}

test "paths gives each path's verdict" {
  with_history(["x.swp = v1", "a.c = v2", "a.c b.h = v3", "c.c x.swp = v4", "d.c = stops"], () => {
    expect_output(
      "paths",
      """
        important  a.c (the only change in build 3)
        suspect    c.c (a likely cause of the change in build 5)
        alongside  b.h (changed with others that matter, and never cleared)
        untested   d.c (only in builds that prove nothing)
        harmless   x.swp (1 useless build)
        """,
    )
  })
}

test "history shortens long times and lists, and paths leaves nothing out" {
  lines: List<Text> = [
    "? = v1 in 100",
    "src/a.c = v2 in 61250",
    "t/1 t/2 t/3 t/4 t/5 t/6 t/7 t/8 = v2",
    "src/a.c src/b.h + a.o = v3 in 100",
    "a.o notes.txt = stops in 100",
  ]
  with_history(lines, has_setup: true, () => {
    expect_output(
      "history",
      """
        build 1 succeeded (100ms); not every change was seen
        build 2 changed the result (1m1.25s) after src/a.c
        build 3 was useless (1.5s) after t/1, t/2, t/3, t/4, t/5, t/6 and 2 more
        build 4 changed the result (100ms) after src/a.c, src/b.h; while it ran: a.o
        build 5 was interrupted (100ms) after a.o, notes.txt
        """,
    )
    expect_output(
      "paths",
      """
        important  src/a.c (the only change in build 2)
        alongside  a.o (changed with others that matter, and never cleared)
        alongside  src/b.h (changed with others that matter, and never cleared)
        untested   notes.txt (only in builds that prove nothing)
        harmless   t/1 (1 useless build)
        harmless   t/2 (1 useless build)
        harmless   t/3 (1 useless build)
        harmless   t/4 (1 useless build)
        harmless   t/5 (1 useless build)
        harmless   t/6 (1 useless build)
        harmless   t/7 (1 useless build)
        harmless   t/8 (1 useless build)
        """,
    )
  })
}

test "status, ignored and marks list what's saved, in the order that it was saved" {
  with_history(["a.swp = v1", "a.swp = v1", "logs/x = v1", "data/x = v2"], has_setup: true, () => {
    write_file(
      ".hush/trials.json",
      `[{"pattern":{"folder":"logs/"},"began_at":1,"length":10},`
        + `{"pattern":{"suffix":".swp"},"began_at":1,"length":2},`
        + `{"pattern":{"folder":"data/"},"began_at":1,"length":1}]`,
    )
    write_file(
      ".hush/marks.json",
      `[{"pattern":{"folder":"src/"},"role":"source"},`
        + `{"pattern":{"entry":"src/parser.c"},"role":"generated"}]`,
    )
    expect_output(
      "status",
      """
        /logs/ is on trial: 1 of 10 useless builds
        *.swp has passed its trial, and is ignored
        /data/ isn't safe, and isn't ignored: it covers data/x, which changed the result of build 5
        """,
    )
    expect_output("ignored", "*.swp")
    expect_output("marks", "/src/ is marked as source\n/src/parser.c is marked as generated")
  })
}

test "mistakes are reported" {
  with_history([], () => {
    expect run_command("replay a.c").exit_code == 2
    write_file(".hush/setup.json", "nonsense")
    expect run_command("suggest").stderr.contains(".hush/setup.json is damaged")
    write_file(".hush/trials.json", "nonsense")
    expect run_command("try *.swp").exit_code == 1
    expect run_command("status").stderr.contains(".hush/trials.json is damaged")
    write_file(".hush/history.jsonl", "nonsense\n")
    expect run_command("history")
      == CommandResult { exit_code: 1, stderr: "hush: line 1 of .hush/history.jsonl is damaged\n" }
  })
}

// To hush, the first of these would cover src2/a.c and the next two every path. To the tool that
// reads `hush ignored`, they'd all mean something else.
test "a saved pattern that couldn't have been typed is reported as damage" {
  pattern = each(`{"folder":"src"}`, `{"folder":""}`, `{"suffix":""}`, `{"suffix":".[ch]"}`)
  with_history(["src2/a.c = v1"], () => {
    write_file(".hush/trials.json", `[{"pattern":` + pattern + `,"began_at":0,"length":1}]`)
    result = run_command("ignored")
    expect result.exit_code == 1 and result.stdout == ""
    expect result.stderr.contains(".hush/trials.json is damaged")
  })
}

// The project is in app/, and the test's commands run in the folder above it.
const wrong_folder: List<(Str, [u8])> = [("a.c", ""), ("app/.hush/setup.json", saved_setup)]

test "a trial doesn't start in a folder with no .hush" {
  with_files(wrong_folder, () => {
    expect run_command("try *.c") == CommandResult {
      exit_code: 1,
      stderr: "hush: there's no .hush here. Run this in the folder where `hush watch` runs\n",
    }

    expect read_file(".hush/trials.json") is none
  })
}

test "with no .hush, every command but watch says where to run it, and creates nothing" {
  with_files(wrong_folder, () => {
    if each(false, true) { write_file(".hush", "This is a file.") }
    before = main_host().run_function(() => io.list_names("."))
    commands = other_commands(each("*.c", "*.swp /cache/"))
    expect commands.size == 13
    for command in commands {
      result = run_command(command)
      expect result.exit_code == 1 and result.stdout == "" and result.stderr.contains("hush watch")
      expect run_command("{command} --help").exit_code == 0
      expect run_command("{command} --nonsense").exit_code == 2
    }

    for command in other_commands("*.c a*b").filter(line => line.contains("a*b")) {
      result = run_command(command)
      expect result.exit_code == 2 and result.stdout == "" and result.stderr.contains("pattern")
    }

    expect main_host().run_function(() => io.list_names(".")) == before
  })
}

test "a trial starts in a folder whose .hush has no history yet" {
  with_files(wrong_folder, () => {
    write_file(".hush/setup.json", saved_setup)
    expect_output("try *.swp", "*.swp is on trial: 0 of 10 useless builds")
  })
}

test "a reader that goes away ends the tool with 141" {
  with_history([], () => {
    process = start_command("history")
    process.close_output()
    expect process.wait_for_exit(1m) == 141
  })
}

test "damaged marks or strikes are reported, and not replaced" {
  (file, command) =
    each((".hush/marks.json", "mark source *.c"), (".hush/strikes.json", "strike 1"))
  contents = each("nonsense", `[{"pattern":{"entry":""},"role":"source"}]`, `[{"at":-1}]`)
  with_history([], () => {
    write_file(file, contents)
    result = run_command(command)
    expect result.exit_code == 1 and result.stderr.contains("{file} is damaged")
    expect read_file(file) == contents
  })
}

// The files in .hush that each command reads, in order.
table Reader | command: Str         | needs: Str {
  history    | "history"            | "history.jsonl strikes.json"
  paths      | "paths"              | "history.jsonl strikes.json marks.json"
  replay     | "replay *.o"         | "history.jsonl strikes.json marks.json"
  suggest    | "suggest"            | "history.jsonl strikes.json marks.json trials.json setup.json"
  start      | "try *.o"            | "history.jsonl strikes.json marks.json setup.json trials.json"
  status     | "status"             | "trials.json history.jsonl strikes.json marks.json"
  ignored    | "ignored"            | "trials.json history.jsonl strikes.json marks.json"
  marks      | "marks"              | "marks.json"
  source     | "mark source *.c"    | "history.jsonl marks.json"
  written    | "mark generated *.o" | "marks.json"
  strike     | "strike 1"           | "history.jsonl strikes.json"
}

test "a command reports the first damaged file that it needs, and no other" {
  names = ["history.jsonl", "strikes.json", "marks.json", "trials.json", "setup.json"]
  (reader, damaged) = (each(Reader.all), [each(names), each(names)])
  with_history([], () => {
    for name in damaged { write_file(".hush/{name}", "nonsense\n") }
    result = run_command(reader.command)
    match reader.needs.words().first_where(name => damaged.has(name)) {
      some(name) =>
        expect result.exit_code == 1 and result.stderr.contains(".hush/{name} is damaged")
      none => expect result.exit_code == 0
    }
  })
}
