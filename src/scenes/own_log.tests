// hush's own output, when it's kept in the project that's watched.
import exec { Script }
import server/scenarios { HostProcess, main_host, run_command, wait, write_file }
import ../marks { Role }
import ./helpers {
  builds_exit_with, change, expect_build, expect_build_of, pass_trial, saved_builds, with_watcher,
}

with scenarios

// Copies what the watcher prints to a file in the project, as tee or a loop in a shell would.
type LogPipe {
  process: HostProcess,
  path: Text = "hush.log",
  per_line: Duration = 0s,
  adds_times: Bool = false,
  also: Text = "",  // other files, which get new contents with each line
  copied: Size = 0,
  log: Text = "",
}

fn LogPipe.run(edit self, time: Duration) {
  end = Clock.now() + time
  while Clock.now() < end {
    (line, some(_)) = @process.stderr()[@copied..].cut('\n') else {
      wait(20ms)
      continue
    }

    wait(@per_line)
    @copied += line.size + 1
    @log.add(if @adds_times { "{Clock.now()} {line}\n" } else { "{line}\n" })
    write_file(@path, @log)
    for other in @also.words() { write_file(other, "changed at {@copied}") }
  }
}

// Has each build print this many lines as it ends, into a pipe that takes this long for each.
fn slow_pipe(process: HostProcess, lines: Size, per_line: Duration) -> LogPipe {
  Exec.register("make", Script { steps: [:sleep(2s), :stderr("compiled\n".repeat(lines))] })
  LogPipe { process, path: "build.log", per_line, adds_times: true }
}

type Ending = useless | changed | failed | interrupted

test "wherever its output is kept, and however builds end, a watcher that's left alone calms down" {
  set_time_limit(120s)
  with_watcher(process => {
    ending = each(Ending.all)
    if ending is :failed { builds_exit_with(1) }
    if ending is :interrupted { main_host().edit_disk((edit disk) => disk.denied = ["out"]) }
    also = if ending is :changed { "out" } else { "" }
    var pipe = LogPipe { process, path: each("nohup.out", "logs/watch"), also }
    pipe.run(25s)

    // After the first build, the log's creation sets off one. Its echoes wait 200 ms, 1 s and 4 s.
    expect saved_builds().size == 5
  })
}

test "a server's log that's ignored doesn't make hush's own log keep it building" {
  with_watcher(process => {
    pass_trial()
    var pipe = LogPipe { process, also: "cache/server.log" }
    pipe.run(25s)
    expect saved_builds().size == 3 + 4
  })
}

test "whatever changes along with hush's report, builds slow down unless it needs one itself" {
  set_time_limit(120s)
  with_watcher(process => {
    pass_trial()
    also = each("", "cache/a", "cache/a cache/new/b", "server.log", "cache/a server.log")
    var pipe = LogPipe { process, also }
    pipe.run(25s)
    expect saved_builds().size == 3 + if also.contains("server.log") { 10 } else { 4 }
  })
}

test "an edit just after a build isn't taken for its echo" {
  with_watcher(process => {
    for number in 2..8 {
      write_file("src/a.c", "changed")
      deadline = Clock.now() + 2.5s
      while not process.stderr().contains("build {number} was useless") {
        expect Clock.now() < deadline
        wait(20ms)
      }
    }
  })
}

// The report of a quiet build looks, in the history, like a save of the log between builds.
test "a build that prints only now and then doesn't make hush's own log prompt" {
  with_watcher(process => {
    write_file("src/a.c", "changed")
    for number, delay in [200ms, 200ms, 1s, 4s, 16s, 64s] {
      wait(delay + 1s)
      if number % 2 == 1 { write_file("hush.log", "{process.stderr()}compiling\n") }
      expect saved_builds().size == number + 1
      deadline = Clock.now() + 1.2s
      while not process.stderr().contains("build {number + 2} was useless") {
        expect Clock.now() < deadline
        wait(20ms)
      }

      write_file("hush.log", process.stderr())
    }
  })
}

test "a log that's written through a slow pipe doesn't keep builds at full speed" {
  with_watcher(process => {
    var pipe = slow_pipe(process, 45, 10ms)
    pipe.run(40s)
    expect saved_builds().size <= 8
  })
}

test "a log that lags just enough to change only during the next build doesn't stay prompt" {
  with_watcher(process => {
    if each(false, true) { expect run_command("mark source *.log").exit_code == 0 }
    var pipe = slow_pipe(process, 1, 320ms)
    pipe.run(40s)
    expect saved_builds().size <= 8
  })
}

type Lines = Int where 0 <= it <= 30
type Lag = Int where 0 <= it <= 20  // of 20 ms

test "however far its log lags, builds slow down, and a save is still built at once" (
  lines: Lines,
  lag: Lag,
  role: Role?,
) {
  set_time_limit(120s)
  with_watcher(process => {
    if role is some(marked) {
      expect run_command("mark {marked.name} *.log").exit_code == 0
    }

    var pipe = slow_pipe(process, lines, 20ms * lag)
    pipe.run(80s)
    before = saved_builds().size
    pipe.run(40s)
    expect saved_builds().size <= before + 1

    // This leaves no build running, and the next echo minutes away.
    while saved_builds().size == before { pipe.run(1s) }
    pipe.run(1s)
    expect_build_of("src/a.c")
  })
}

test "saves of a file that quotes hush's reports don't wait as echoes" {
  with_watcher(process => {
    change("src/a.c")
    quoted = each(process.stderr(), List.filled_by(20, n => "hush: build {n} failed\n").join(""))
    for n in 0..6 {
      write_file("notes.txt", "{quoted}thought {n}")
      expect_build(200ms, during: "build.log")
    }
  })
}

test "a log that doesn't hold hush's report sets off a build each time" {
  with_watcher(_ => {
    for _ in 0..6 { expect_build_of("server.log", during: "server.log") }
  })
}
