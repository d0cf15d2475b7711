// These tests run the real main on a simulated machine.
import exec { Script }
import io
import server/scenarios {
  CommandResult, HostProcess, main_host, read_file, remove_file, run_command, start_command, wait,
  write_file,
}
import ./marks { Role }
import ./scenes/helpers {
  builds_exit_with, change, expect_build, expect_build_after, expect_build_of, expect_output,
  other_commands, pass_trial, save_by_way_of, saved_builds, saved_setup, with_files, with_history,
  with_watcher,
}

with scenarios

test "history lists every build" {
  with_history(["a.swp = v1", "a.c b.c + a.o = v2", "a.c = fails", "a.c = stops"], () => {
    expect_output(
      "history",
      """
        build 1 succeeded (1.5s); not every change was seen
        build 2 was useless (1.5s) after a.swp
        build 3 changed the result (1.5s) after a.c, b.c; while it ran: a.o
        build 4 failed (1.5s) after a.c
        build 5 was interrupted (1.5s) after a.c
        """,
    )
  })
}

test "replay lists what would have been saved, and what else would have been skipped" {
  with_history(["a.swp = v1", "a.swp logs/1 = v1", "a.c = v2", "a.swp = stops"], () => {
    expect_output(
      "replay *.swp /logs/",
      """
        Would have saved 2 builds (3s) of 5 recorded.
          build 2 was useless (1.5s) after a.swp
          build 3 was useless (1.5s) after a.swp, logs/1
        Would also have skipped 1 build not shown to be useless: #5
          build 5 was interrupted (1.5s) after a.swp
        """,
    )
  })
}

test "paths gives each path's verdict" {
  with_history(["x.swp = v1", "a.c = v2", "a.c b.h = v3", "c.c x.swp = v4", "d.c = stops"], () => {
    expect_output(
      "paths",
      """
        important  a.c (the only change in build 3)
        suspect    c.c (a likely cause of the change in build 5)
        alongside  b.h (changed with others that matter, and never cleared)
        untested   d.c (only in builds that prove nothing)
        harmless   x.swp (1 useless build)
        """,
    )
  })
}

test "mistakes are reported" {
  with_history([], () => {
    expect run_command("replay a.c").exit_code == 2
    write_file(".hush/setup.json", "nonsense")
    expect run_command("suggest").stderr.contains(".hush/setup.json is damaged")
    write_file(".hush/trials.json", "nonsense")
    expect run_command("try *.swp").exit_code == 1
    expect run_command("status").stderr.contains(".hush/trials.json is damaged")
    write_file(".hush/history.jsonl", "nonsense\n")
    expect run_command("history")
      == CommandResult { exit_code: 1, stderr: "hush: line 1 of .hush/history.jsonl is damaged\n" }
  })
}

// To hush, the first of these would cover src2/a.c and the next two every path. To the tool that
// reads `hush ignored`, they'd all mean something else.
test "a saved pattern that couldn't have been typed is reported as damage" {
  pattern = each(`{"folder":"src"}`, `{"folder":""}`, `{"suffix":""}`, `{"suffix":".[ch]"}`)
  with_history(["src2/a.c = v1"], () => {
    write_file(".hush/trials.json", `[{"pattern":` + pattern + `,"began_at":0,"length":1}]`)
    result = run_command("ignored")
    expect result.exit_code == 1 and result.stdout == ""
    expect result.stderr.contains(".hush/trials.json is damaged")
  })
}

// The project is in app/, and the test's commands run in the folder above it.
const wrong_folder: List<(Str, [u8])> = [("a.c", ""), ("app/.hush/setup.json", saved_setup)]

test "a trial doesn't start in a folder with no .hush" {
  with_files(wrong_folder, () => {
    expect run_command("try *.c") == CommandResult {
      exit_code: 1,
      stderr: "hush: there's no .hush here. Run this in the folder where `hush watch` runs\n",
    }

    expect read_file(".hush/trials.json") is none
  })
}

test "with no .hush, every command but watch says where to run it, and creates nothing" {
  with_files(wrong_folder, () => {
    if each(false, true) { write_file(".hush", "This is a file.") }
    before = main_host().run_function(() => io.list_names("."))
    commands = other_commands(each("*.c", "*.swp /cache/"))
    expect commands.size == 13
    for command in commands {
      result = run_command(command)
      expect result.exit_code == 1 and result.stdout == "" and result.stderr.contains("hush watch")
      expect run_command("{command} --help").exit_code == 0
      expect run_command("{command} --nonsense").exit_code == 2
    }

    for command in other_commands("*.c a*b").filter(line => line.contains("a*b")) {
      result = run_command(command)
      expect result.exit_code == 2 and result.stdout == "" and result.stderr.contains("pattern")
    }

    expect main_host().run_function(() => io.list_names(".")) == before
  })
}

test "a trial starts in a folder whose .hush has no history yet" {
  with_files(wrong_folder, () => {
    write_file(".hush/setup.json", saved_setup)
    expect_output("try *.swp", "*.swp is on trial: 0 of 10 useless builds")
  })
}

test "a reader that goes away ends the tool with 141" {
  with_history([], () => {
    process = start_command("history")
    process.close_output()
    expect process.wait_for_exit(1m) == 141
  })
}

// Copies what the watcher prints to a file in the project, as tee or a loop in a shell would.
type LogPipe {
  process: HostProcess,
  path: Text = "hush.log",
  per_line: Duration = 0s,
  adds_times: Bool = false,
  also: Text = "",  // other files, which get new contents with each line
  copied: Size = 0,
  log: Text = "",
}

fn LogPipe.run(edit self, time: Duration) {
  end = Clock.now() + time
  while Clock.now() < end {
    (line, some(_)) = @process.stderr()[@copied..].cut('\n') else {
      wait(20ms)
      continue
    }

    wait(@per_line)
    @copied += line.size + 1
    @log.add(if @adds_times { "{Clock.now()} {line}\n" } else { "{line}\n" })
    write_file(@path, @log)
    for other in @also.words() { write_file(other, "changed at {@copied}") }
  }
}

type Ending = useless | changed | failed | interrupted

test "wherever its output is kept, and however builds end, a watcher that's left alone calms down" {
  set_time_limit(120s)
  with_watcher(process => {
    ending = each(Ending.all)
    if ending is :failed { builds_exit_with(1) }
    if ending is :interrupted { main_host().edit_disk((edit disk) => disk.denied = ["out"]) }
    also = if ending is :changed { "out" } else { "" }
    var pipe = LogPipe { process, path: each("nohup.out", "logs/watch"), also }
    pipe.run(25s)

    // After the first build, the log's creation sets off one. Its echoes wait 200 ms, 1 s and 4 s.
    expect saved_builds().size == 5
  })
}

test "a server's log that's ignored doesn't make hush's own log keep it building" {
  with_watcher(process => {
    pass_trial()
    var pipe = LogPipe { process, also: "cache/server.log" }
    pipe.run(25s)
    expect saved_builds().size == 3 + 4
  })
}

test "whatever changes along with hush's report, builds slow down unless it needs one itself" {
  set_time_limit(120s)
  with_watcher(process => {
    pass_trial()
    also = each("", "cache/a", "cache/a cache/new/b", "server.log", "cache/a server.log")
    var pipe = LogPipe { process, also }
    pipe.run(25s)
    expect saved_builds().size == 3 + if also.contains("server.log") { 10 } else { 4 }
  })
}

test "an edit just after a build isn't taken for its echo" {
  with_watcher(process => {
    for number in 2..8 {
      write_file("src/a.c", "changed")
      deadline = Clock.now() + 2.5s
      while not process.stderr().contains("build {number} was useless") {
        expect Clock.now() < deadline
        wait(20ms)
      }
    }
  })
}

test "saves that each come during the last one's build don't wait as echoes" {
  with_watcher(_ => {
    expect_build_of("src/a.c", during: "src/a.c")
    for _ in 0..4 { expect_build_after(200ms, during: "src/a.c") }
    expect_build_after(200ms)
  })
}

test "a source that's saved during a log's fourth echo doesn't wait for the fifth" {
  with_watcher(_ => {
    expect_build_of("src/a.c", during: "build.log")
    for delay in [200ms, 1s, 4s] { expect_build_after(delay, during: "build.log") }
    expect_build_after(16s, during: "build.log src/a.c")
    for delay in [200ms, 200ms, 1s, 4s] { expect_build_after(delay, during: "build.log") }
  })
}

table Written | path: Str {
  code        | "src/a.c"
  other_code  | "src/b.c"
  log         | "build.log"
  ignored     | "cache/1"
}

// Some builds in a row, during each of which the same files change. `saved` changes before them.
data Stretch { saved: Written?, during: Written, also_during: Written?, builds: Repeats }
type Repeats = Int where 1 <= it <= 12
type Stretches = List<Stretch> where it.size <= 5

// How long the next build has to wait, worked out from what the user did and not from the history.
type Pace {
  between: Map<Written, Int> = Map(),
  during: Map<Written, Int> = Map(),
  waiting: Set<Written> = Set(),
  echoes: Int = 0,  // how many builds in a row nothing but echoes have set off
}

fn Pace.is_prompt(self, file: Written) -> Bool {
  file is not :ignored and (@during.get(file) else 0) <= 10 * (@between.get(file) else 0)
}

fn Pace.expect_next_build(edit self, saved: Written?, during: Set<Written>) {
  paths = during.map(file => file.path).join(" ")
  if saved is some(file) {
    if not @waiting.has(file) { @between.increment(file) }
    @echoes = 0
    expect_build_of(file.path, paths)
  } else if @waiting.any(file => @is_prompt(file)) {
    @echoes = 0
    expect_build_after(200ms, paths)
  } else {
    expect_build_after([200ms, 1s, 4s, 16s, 64s, 256s, 1024s].get(@echoes) else 1h, paths)
    @echoes += 1
  }

  for file in during { @during.increment(file) }
  @waiting = during
}

test "each build waits the settling time if a change is prompt, and else as an echo" (
  stretches: Stretches,
) {
  set_time_limit(120s)
  with_watcher(_ => {
    pass_trial()
    var pace = Pace {}
    for stretch in stretches {
      during = Set.of([stretch.during, stretch.also_during else stretch.during])
      var saved = stretch.saved
      for _ in 0..stretch.builds {
        if saved == :ignored {
          write_file("cache/1", "changed")
          saved = none
        }

        // Something that isn't ignored has to set the build off.
        if saved is none and pace.waiting.all(file => file is :ignored) { saved = :code }
        pace.expect_next_build(saved.take(), during)
      }
    }
  })
}

test "one save between builds allows ten during them, and the eleventh waits as an echo" {
  with_watcher(_ => {
    expect_build_of("src/a.c", during: "src/a.c")
    for delay in List.filled(10, 200ms) + [200ms, 1s, 4s] {
      expect_build_after(delay, during: "src/a.c")
    }
  })
}

test "a save that a pattern held back doesn't wait for an echo once the pattern is dropped" {
  with_watcher(_ => {
    pass_trial()
    expect_build_of("src/a.c", during: "build.log")
    for delay in [200ms, 1s, 4s] { expect_build_after(delay, during: "build.log") }
    expect_build_after(16s, during: "build.log cache/1")
    expect run_command("drop /cache/").exit_code == 0
    expect_build(0s)
  })
}

// The report of a quiet build looks, in the history, like a save of the log between builds.
test "a build that prints only now and then doesn't make hush's own log prompt" {
  with_watcher(process => {
    write_file("src/a.c", "changed")
    for number, delay in [200ms, 200ms, 1s, 4s, 16s, 64s] {
      wait(delay + 1s)
      if number % 2 == 1 { write_file("hush.log", "{process.stderr()}compiling\n") }
      expect saved_builds().size == number + 1
      deadline = Clock.now() + 1.2s
      while not process.stderr().contains("build {number + 2} was useless") {
        expect Clock.now() < deadline
        wait(20ms)
      }

      write_file("hush.log", process.stderr())
    }
  })
}

test "damaged marks or strikes are reported, and not replaced" {
  (file, command) =
    each((".hush/marks.json", "mark source *.c"), (".hush/strikes.json", "strike 1"))
  contents = each("nonsense", `[{"pattern":{"entry":""},"role":"source"}]`, `[{"at":-1}]`)
  with_history([], () => {
    write_file(file, contents)
    result = run_command(command)
    expect result.exit_code == 1 and result.stderr.contains("{file} is damaged")
    expect read_file(file) == contents
  })
}

test "an ignored change that's then marked as a source doesn't wait for an echo" {
  with_watcher(_ => {
    pass_trial()
    expect_build_of("src/a.c", during: "build.log")
    for delay in [200ms, 1s, 4s] { expect_build_after(delay, during: "build.log") }
    change("cache/a.c")
    expect run_command("mark source *.c").exit_code == 0
    expect_build(0s)
  })
}

test "a save that's waiting as an echo is built as soon as it's marked, and so are the next" {
  with_watcher(_ => {
    expect_build_of("a.swp", during: "src/a.c")
    for delay in [200ms, 1s, 4s] { expect_build_after(delay, during: "src/a.c") }
    expect run_command("mark source *.c").exit_code == 0
    expect_build(0s, during: "src/a.c")

    // If it's really the build that writes it, the builds still slow down.
    for delay in List.filled(6, 200ms) + [200ms, 1s, 4s] {
      expect_build_after(delay, during: "src/a.c")
    }
  })
}

test "a generated file waits as an echo, though it has changed between builds" {
  with_watcher(_ => {
    expect run_command("mark generated /src/a.c").exit_code == 0
    expect_build_of("src/a.c", during: "src/a.c")
    for delay in [200ms, 1s, 4s] { expect_build_after(delay, during: "src/a.c") }
  })
}

test "a build that runs sed -i among my marked sources slows down" {
  with_watcher(_ => {
    for command in ["mark source /src/", "mark generated /src/version.h"] {
      expect run_command(command).exit_code == 0
    }

    expect_build_of("src/a.c", during: "src/sedA src/version.h")
    for n, delay in [200ms, 1s, 4s, 16s] {
      expect_build_after(delay, during: "src/sed{n} src/version.h")
    }
  })
}

// What each build does in src/, where a.c was there from the start.
type Habit = rewrites_source | rewrites_own | leaves_file | uses_temporary | rotates | leaves_folder

fn Habit.act(self, number: Int) {
  match self {
    :rewrites_source => write_file("src/a.c", "changed")
    :rewrites_own => write_file("src/version.h", "changed")
    :leaves_file => write_file("src/left{number}.c", "")
    :uses_temporary => save_by_way_of("src/sed{number}", "src/version.h")
    :rotates => {
      write_file("src/turn{number}.c", "")
      if number > 1 { remove_file("src/turn{number - 1}.c") }
    }
    :leaves_folder => write_file("src/run{number}/a.c", "")
  }
}

table Marked | pattern: Str {
  folder     | "/src/"
  suffix     | "*.c"
  header     | "/src/version.h"
}

type Habits = List<Habit> where 1 <= it.size <= 3
type Markings = List<(Role, Marked)> where it.size <= 3

test "whatever is marked, a build that writes in the project gets at most ten more at full speed" (
  habits: Habits,
  markings: Markings,
) {
  set_time_limit(120s)
  with_watcher(process => {
    for (role, marked) in markings {
      expect run_command("mark {role.name} {marked.pattern}").exit_code == 0
    }

    Exec.register("make", Script { steps: [:stdout("building\n"), :sleep(2s)] })
    write_file("a.swp", "")
    var builds = 0
    for _ in 0..80 {
      wait(1s)
      if process.stdout().count("building") == builds { continue }
      builds += 1
      for habit in Set.of(habits) { habit.act(builds) }
    }

    // With no marks, the echoes wait 200 ms, 1 s, 4 s and 16 s, and then past the end of this.
    expect 5 <= builds <= if markings.is_empty() { 5 } else { 15 }
  })
}

test "a marked source that was there at the start, or was made between builds, stays prompt" {
  with_watcher(_ => {
    (saved, path, allowed) = each(("a.swp", "src/a.c", 10), ("src/new.c", "src/new.c", 20))
    expect run_command("mark source /src/").exit_code == 0
    expect_build_of(saved, during: "{path} src/sedA")
    for n, delay in List.filled(allowed, 200ms) + [200ms, 1s] {
      expect_build_after(delay, during: "{path} src/sed{n}")
    }
  })
}

// Has each build print this many lines as it ends, into a pipe that takes this long for each.
fn slow_pipe(process: HostProcess, lines: Size, per_line: Duration) -> LogPipe {
  Exec.register("make", Script { steps: [:sleep(2s), :stderr("compiled\n".repeat(lines))] })
  LogPipe { process, path: "build.log", per_line, adds_times: true }
}

test "a log that's written through a slow pipe doesn't keep builds at full speed" {
  with_watcher(process => {
    var pipe = slow_pipe(process, 45, 10ms)
    pipe.run(40s)
    expect saved_builds().size <= 8
  })
}

test "a log that lags just enough to change only during the next build doesn't stay prompt" {
  with_watcher(process => {
    if each(false, true) { expect run_command("mark source *.log").exit_code == 0 }
    var pipe = slow_pipe(process, 1, 320ms)
    pipe.run(40s)
    expect saved_builds().size <= 8
  })
}

type Lines = Int where 0 <= it <= 30
type Lag = Int where 0 <= it <= 20  // of 20 ms

test "however far its log lags, builds slow down, and a save is still built at once" (
  lines: Lines,
  lag: Lag,
  role: Role?,
) {
  set_time_limit(120s)
  with_watcher(process => {
    if role is some(marked) {
      expect run_command("mark {marked.name} *.log").exit_code == 0
    }

    var pipe = slow_pipe(process, lines, 20ms * lag)
    pipe.run(80s)
    before = saved_builds().size
    pipe.run(40s)
    expect saved_builds().size <= before + 1

    // This leaves no build running, and the next echo minutes away.
    while saved_builds().size == before { pipe.run(1s) }
    pipe.run(1s)
    expect_build_of("src/a.c")
  })
}

test "saves of a file that quotes hush's reports don't wait as echoes" {
  with_watcher(process => {
    change("src/a.c")
    quoted = each(process.stderr(), List.filled_by(20, n => "hush: build {n} failed\n").join(""))
    for n in 0..6 {
      write_file("notes.txt", "{quoted}thought {n}")
      expect_build(200ms, during: "build.log")
    }
  })
}

test "a log that doesn't hold hush's report sets off a build each time" {
  with_watcher(_ => {
    for _ in 0..6 { expect_build_of("server.log", during: "server.log") }
  })
}
