// How long a change during a build waits: the settling time if it's prompt, and else as an echo.
import exec { Script }
import server/scenarios { remove_file, run_command, wait, write_file }
import ../marks { Role }
import ./helpers {
  change, expect_build, expect_build_after, expect_build_of, pass_trial, save_by_way_of,
  with_watcher,
}

with scenarios

test "saves that each come during the last one's build don't wait as echoes" {
  with_watcher(_ => {
    expect_build_of("src/a.c", during: "src/a.c")
    for _ in 0..4 { expect_build_after(200ms, during: "src/a.c") }
    expect_build_after(200ms)
  })
}

test "a source that's saved during a log's fourth echo doesn't wait for the fifth" {
  with_watcher(_ => {
    expect_build_of("src/a.c", during: "build.log")
    for delay in [200ms, 1s, 4s] { expect_build_after(delay, during: "build.log") }
    expect_build_after(16s, during: "build.log src/a.c")
    for delay in [200ms, 200ms, 1s, 4s] { expect_build_after(delay, during: "build.log") }
  })
}

table Written | path: Str {
  code        | "src/a.c"
  other_code  | "src/b.c"
  log         | "build.log"
  ignored     | "cache/1"
}

// Some builds in a row, during each of which the same files change. `saved` changes before them.
data Stretch { saved: Written?, during: Written, also_during: Written?, builds: Repeats }
type Repeats = Int where 1 <= it <= 12
type Stretches = List<Stretch> where it.size <= 5

// How long the next build has to wait, worked out from what the user did and not from the history.
type Pace {
  between: Map<Written, Int> = Map(),
  during: Map<Written, Int> = Map(),
  waiting: Set<Written> = Set(),
  echoes: Int = 0,  // how many builds in a row nothing but echoes have set off
}

fn Pace.is_prompt(self, file: Written) -> Bool {
  file is not :ignored and (@during.get(file) else 0) <= 10 * (@between.get(file) else 0)
}

fn Pace.expect_next_build(edit self, saved: Written?, during: Set<Written>) {
  paths = during.map(file => file.path).join(" ")
  if saved is some(file) {
    if not @waiting.has(file) { @between.increment(file) }
    @echoes = 0
    expect_build_of(file.path, paths)
  } else if @waiting.any(file => @is_prompt(file)) {
    @echoes = 0
    expect_build_after(200ms, paths)
  } else {
    expect_build_after([200ms, 1s, 4s, 16s, 64s, 256s, 1024s].get(@echoes) else 1h, paths)
    @echoes += 1
  }

  for file in during { @during.increment(file) }
  @waiting = during
}

test "each build waits the settling time if a change is prompt, and else as an echo" (
  stretches: Stretches,
) {
  set_time_limit(120s)
  with_watcher(_ => {
    pass_trial()
    var pace = Pace {}
    for stretch in stretches {
      during = Set.of([stretch.during, stretch.also_during else stretch.during])
      var saved = stretch.saved
      for _ in 0..stretch.builds {
        if saved == :ignored {
          write_file("cache/1", "changed")
          saved = none
        }

        // Something that isn't ignored has to set the build off.
        if saved is none and pace.waiting.all(file => file is :ignored) { saved = :code }
        pace.expect_next_build(saved.take(), during)
      }
    }
  })
}

test "one save between builds allows ten during them, and the eleventh waits as an echo" {
  with_watcher(_ => {
    expect_build_of("src/a.c", during: "src/a.c")
    for delay in List.filled(10, 200ms) + [200ms, 1s, 4s] {
      expect_build_after(delay, during: "src/a.c")
    }
  })
}

test "a save that a pattern held back doesn't wait for an echo once the pattern is dropped" {
  with_watcher(_ => {
    pass_trial()
    expect_build_of("src/a.c", during: "build.log")
    for delay in [200ms, 1s, 4s] { expect_build_after(delay, during: "build.log") }
    expect_build_after(16s, during: "build.log cache/1")
    expect run_command("drop /cache/").exit_code == 0
    expect_build(0s)
  })
}

test "an ignored change that's then marked as a source doesn't wait for an echo" {
  with_watcher(_ => {
    pass_trial()
    expect_build_of("src/a.c", during: "build.log")
    for delay in [200ms, 1s, 4s] { expect_build_after(delay, during: "build.log") }
    change("cache/a.c")
    expect run_command("mark source *.c").exit_code == 0
    expect_build(0s)
  })
}

test "a save that's waiting as an echo is built as soon as it's marked, and so are the next" {
  with_watcher(_ => {
    expect_build_of("a.swp", during: "src/a.c")
    for delay in [200ms, 1s, 4s] { expect_build_after(delay, during: "src/a.c") }
    expect run_command("mark source *.c").exit_code == 0
    expect_build(0s, during: "src/a.c")

    // If it's really the build that writes it, the builds still slow down.
    for delay in List.filled(6, 200ms) + [200ms, 1s, 4s] {
      expect_build_after(delay, during: "src/a.c")
    }
  })
}

test "a generated file waits as an echo, though it has changed between builds" {
  with_watcher(_ => {
    expect run_command("mark generated /src/a.c").exit_code == 0
    expect_build_of("src/a.c", during: "src/a.c")
    for delay in [200ms, 1s, 4s] { expect_build_after(delay, during: "src/a.c") }
  })
}

test "a build that runs sed -i among my marked sources slows down" {
  with_watcher(_ => {
    for command in ["mark source /src/", "mark generated /src/version.h"] {
      expect run_command(command).exit_code == 0
    }

    expect_build_of("src/a.c", during: "src/sedA src/version.h")
    for n, delay in [200ms, 1s, 4s, 16s] {
      expect_build_after(delay, during: "src/sed{n} src/version.h")
    }
  })
}

// What each build does in src/, where a.c was there from the start.
type Habit = rewrites_source | rewrites_own | leaves_file | uses_temporary | rotates | leaves_folder

fn Habit.act(self, number: Int) {
  match self {
    :rewrites_source => write_file("src/a.c", "changed")
    :rewrites_own => write_file("src/version.h", "changed")
    :leaves_file => write_file("src/left{number}.c", "")
    :uses_temporary => save_by_way_of("src/sed{number}", "src/version.h")
    :rotates => {
      write_file("src/turn{number}.c", "")
      if number > 1 { remove_file("src/turn{number - 1}.c") }
    }
    :leaves_folder => write_file("src/run{number}/a.c", "")
  }
}

table Marked | pattern: Str {
  folder     | "/src/"
  suffix     | "*.c"
  header     | "/src/version.h"
}

type Habits = List<Habit> where 1 <= it.size <= 3
type Markings = List<(Role, Marked)> where it.size <= 3

test "whatever is marked, a build that writes in the project gets at most ten more at full speed" (
  habits: Habits,
  markings: Markings,
) {
  set_time_limit(120s)
  with_watcher(process => {
    for (role, marked) in markings {
      expect run_command("mark {role.name} {marked.pattern}").exit_code == 0
    }

    Exec.register("make", Script { steps: [:stdout("building\n"), :sleep(2s)] })
    write_file("a.swp", "")
    var builds = 0
    for _ in 0..80 {
      wait(1s)
      if process.stdout().count("building") == builds { continue }
      builds += 1
      for habit in Set.of(habits) { habit.act(builds) }
    }

    // With no marks, the echoes wait 200 ms, 1 s, 4 s and 16 s, and then past the end of this.
    expect 5 <= builds <= if markings.is_empty() { 5 } else { 15 }
  })
}

test "a marked source that was there at the start, or was made between builds, stays prompt" {
  with_watcher(_ => {
    (saved, path, allowed) = each(("a.swp", "src/a.c", 10), ("src/new.c", "src/new.c", 20))
    expect run_command("mark source /src/").exit_code == 0
    expect_build_of(saved, during: "{path} src/sedA")
    for n, delay in List.filled(allowed, 200ms) + [200ms, 1s] {
      expect_build_after(delay, during: "{path} src/sed{n}")
    }
  })
}
