// Starting and dropping trials, and the patterns that the watcher ignores once they've passed.
import server/scenarios {
  CommandResult, check_all_or_nothing, check_concurrent, run_command, wait, write_file,
}
import ./helpers { change, expect_output, last_builds, pass_trial, with_history, with_watcher }

with scenarios

test "trials are started, shown and dropped" {
  with_history(["a.swp = v1", "a.c = v2", "a.c a.log = v3"], () => {
    expect_output(
      "try *.swp *.log",
      """
        *.swp is on trial: 0 of 10 useless builds
        *.log is on trial: 0 of 20 useless builds
          careful: it covers paths that may matter: a.log
        """,
    )
    expect_output("drop *.log *.swp", "*.log is dropped\n*.swp is dropped")
    expect_output("try --builds 2 /t/", "/t/ is on trial: 0 of 2 useless builds")
    expect_output("status", "/t/ is on trial: 0 of 2 useless builds")
    expect run_command("ignored") == CommandResult {}

    expect run_command("try /t/").exit_code == 1 and run_command("drop *.swp").exit_code == 1
    expect run_command("try --builds 0 *.swp").exit_code == 2
  })
}

test "one unsafe pattern keeps all of the trials from starting" {
  with_history(["a.c = v2"], () => {
    expect run_command("try *.swp *.c") == CommandResult {
      exit_code: 1,
      stderr: "hush: \"*.c\" isn't safe: it covers a.c, which changed the result of build 2\n",
    }

    expect_output("status", "No patterns are being tried.")
  })
}

test "patterns that are only unsafe together are refused, in one command or in two" {
  with_history(["a.h b.y = v2"], () => {
    refusal = CommandResult {
      exit_code: 1,
      stderr: "hush: \"*.y\" isn't safe: it would hide every likely cause of the change in build 2: a.h, b.y\n",
    }

    expect run_command("try *.h *.y") == refusal
    expect run_command("try *.h").exit_code == 0
    expect run_command("try *.y") == refusal
  })
}

table Concurrent | arguments: Str {
  try_swap       | "try *.swp"
  try_both       | "try *.log *.swp"
  drop           | "drop /t/"
  status         | "status"
}

test "two commands at once act as if one ran after the other" (
  first: Concurrent,
  second: Concurrent,
) {
  set_time_limit(120s)
  with_history([], () => {
    expect run_command("try /t/").exit_code == 0
    check_concurrent(first.arguments, second.arguments, reads: ["status"])
  })
}

test "whatever fails, the trials are the old ones or the new ones" {
  with_history([], () => check_all_or_nothing("try *.swp *.log", reads: ["status"]))
}

test "a pattern is ignored from when it passes its trial until it's dropped" {
  with_watcher(_ => {
    pass_trial()
    change("cache/3")
    expect last_builds(1) == ["build 3 was useless (2s) after cache/2"]

    expect run_command("drop /cache/").exit_code == 0
    wait(10s)
    expect last_builds(1) == ["build 4 was useless (2s) after cache/3"]
  })
}

test "a pattern that's dropped in the middle of a build holds back none of its changes" {
  with_watcher(_ => {
    pass_trial()
    write_file("src/a.c", "changed")
    wait(1s)
    write_file("cache/3", "")
    expect run_command("drop /cache/").exit_code == 0
    wait(10s)
    expect last_builds(1) == ["build 5 was useless (2s) after cache/3"]
  })
}

test "a pattern that turns out to hide a change stops being ignored" {
  with_watcher(process => {
    pass_trial()
    change("src/a.swp")
    change("cache/settings.h")
    change("src/a.swp out")
    expect process.stderr().contains("no longer ignoring /cache/")
    expect_output(
      "status",
      "/cache/ isn't safe, and isn't ignored: it would hide every likely cause of the change in build 5: cache/settings.h",
    )

    change("cache/3")
    expect last_builds(1) == ["build 6 was useless (2s) after cache/3"]
  })
}
