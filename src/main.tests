// These tests run the real main on a simulated machine.
import json
import server/scenarios { CommandResult, run_command, start_command, write_file }
import ./samples { builds_of }

// Runs a test's commands in a project that has this history.
fn with_history(lines: [Str], scene: fn()) {
  saved = builds_of(lines).map(build => "{json.encode(build)}\n").join("")
  scenarios.run(main, autostart: false, files: [(".hush/history.jsonl", saved)], scene)
}

fn expect_output(command: Str, lines: Str) {
  expect run_command(command) == CommandResult { stdout: "{lines}\n" }
}

test "history lists every build" with scenarios {
  with_history(["a.swp = v1", "a.c b.c + a.o = v2", "a.c = fails", "a.c = stops"], () => {
    expect_output(
      "history",
      """
        build 1 succeeded (1.5s); not every change was seen
        build 2 was useless (1.5s) after a.swp
        build 3 changed the result (1.5s) after a.c, b.c; while it ran: a.o
        build 4 failed (1.5s) after a.c
        build 5 was interrupted (1.5s) after a.c
        """,
    )
  })
}

test "replay lists what would have been saved, and what else would have been skipped"
    with scenarios {
  with_history(["a.swp = v1", "a.swp logs/1 = v1", "a.c = v2", "a.swp = stops"], () => {
    expect_output(
      "replay *.swp /logs/",
      """
        Would have saved 2 builds (3s) of 5 recorded.
          build 2 was useless (1.5s) after a.swp
          build 3 was useless (1.5s) after a.swp, logs/1
        Would also have skipped 1 build not shown to be useless.
          build 5 was interrupted (1.5s) after a.swp
        """,
    )
  })
}

test "mistakes are reported" with scenarios {
  with_history([], () => {
    expect run_command("replay a.c").exit_code == 2
    write_file(".hush/history.jsonl", "nonsense\n")
    expect run_command("history")
      == CommandResult { exit_code: 1, stderr: "hush: line 1 of .hush/history.jsonl is damaged\n" }
  })
}

test "a reader that goes away ends the tool with 141" with scenarios {
  with_history([], () => {
    process = start_command("history")
    process.close_output()
    expect process.wait_for_exit(1m) == 141
  })
}
