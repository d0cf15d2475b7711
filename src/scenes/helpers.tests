// What the tests in this folder share. They run the real main on a simulated machine, and each
// file has one subject.
import exec { Script }
import file_details
import json
import sim
import system
import server/scenarios {
  CommandResult, HostProcess, main_host, read_file, remove_file, run_command, start_command, wait,
  write_file,
}
import ../history { Build }
import ../main
import ../samples { builds_of }

with scenarios

// Runs a test's commands on a machine that has these files, each a path and its contents.
pub fn with_files(files: [(Str, [u8])], scene: fn()) {
  scenarios.run(main.main, autostart: false, files: files, scene)
}

pub const saved_setup = `{"command":["make"],"results_inside":["out"],"results_outside":[]}`

// Runs them in a project that has this history. Only with a setup does hush look at the disk.
pub fn with_history(lines: [Text], has_setup: Bool = false, scene: fn()) {
  saved = builds_of(lines).map(build => "{json.encode(build)}\n").join("")
  var files: List<(Str, [u8])> = [(".hush/history.jsonl", saved)]
  if has_setup { files.push((".hush/setup.json", saved_setup)) }
  with_files(files, scene)
}

pub fn expect_output(command: Str, lines: Str) {
  expect run_command(command) == CommandResult { stdout: "{lines}\n" }
}

// Returns a command line for each command that the help lists, apart from watch.
pub fn other_commands(pattern: Str) -> List<Text> {
  listed = run_command("--help").stdout.lines()[2..].map(line => line.trim().cut_text("  ").0)
  listed
    .filter(usage => not usage.starts_with("watch ") and not usage.starts_with("-"))
    .map(usage => usage.replace("PATTERNS...", pattern).replace("BUILDS...", "1"))
    .map(usage => usage.replace("ROLE", "source"))
}

// Returns the record, and all that hush makes of it.
pub fn all_answers() -> (Text?, List<CommandResult>) {
  readers = ["history", "paths", "suggest", "status", "replay /src/"]
  (read_file(".hush/history.jsonl"), readers.map(command => run_command(command)))
}

// Builds 3 and 6 fail for no reason.
pub const flaky_builds: List<Text> = [
  "src/a.c = v2",
  "src/.a.c.swp = fails",
  "notes.txt = v2",
  "notes.txt src/.a.c.swp = v2",
  "src/b.c = fails",
  "notes.txt = v3",
]

pub const watch_command = "watch --result out make"

// Runs a test's commands in the folder /here, where a build takes 2 s. It writes nothing, so the
// test writes the result. Each of the settings is a variable, as NAME=value.
pub fn with_project(files: [(Str, [u8])] = [], settings: [Str] = [], scene: fn()) {
  sim.set_max_delay(0ms)  // The tests state how long each build took.
  scenarios.run(main.main, autostart: false, settings: settings, files: files, () => {
    builds_exit_with(0)
    scene()
  })
}

// Runs the scene beside a new watcher, and then stops that. Unless its head start is made shorter,
// its first build is over.
pub fn while_watching(
  command: Str = watch_command,
  head_start: Duration = 10s,
  scene: fn(HostProcess),
) {
  process = start_command(command)
  wait(head_start)
  scene(process)
  process.signal(:term)
  expect process.wait_for_exit(1m) is not none
}

// Runs a test's commands beside a watcher of a project that has just a source and a result.
pub fn with_watcher(scene: fn(HostProcess)) {
  with_project([("out", "v1"), ("src/a.c", "")], () => while_watching(scene))
}

// Returns the message of a watcher that has to exit with 1 at once.
pub fn refusal_of(command: Str) -> Text {
  process = start_command(command)
  expect process.wait_for_exit(1s) == 1
  process.stderr()
}

pub fn builds_exit_with(code: Int) { Exec.register("make", Script { code, steps: [:sleep(2s)] }) }

// Changes these files, and gives a build time to run.
pub fn change(paths: Str) {
  for path in paths.words() { write_file(path, "changed") }
  wait(10s)
}

pub fn last_builds(count: Size) -> List<Text> {
  run_command("history").stdout.lines().last_items(count).map(line => Text(line))
}

pub fn saved_builds() -> List<Build> {
  saved = read_file(".hush/history.jsonl") else panic("the first build is over")
  saved.lines().map(line => json.decode_saved<Build>(line))
}

// Takes /cache/ through a trial, which builds 2 and 3 complete.
pub fn pass_trial() {
  expect run_command("try --builds 2 /cache/").exit_code == 0
  change("cache/1")
  expect run_command("ignored").stdout == ""
  change("cache/2")
  expect last_builds(1) == ["build 3 was useless (2s) after cache/2"]
  expect_output("ignored", "/cache/")
}

// Saves the file as sed -i and many editors do, with a temporary file that's gone a moment later.
pub fn save_by_way_of(temporary: Str, path: Str) {
  write_file(temporary, "changed")
  write_file(path, "changed")
  remove_file(temporary)
}

// Changes these files while the next build runs, and returns a tenth of a second after the watcher
// has finished with it. The build has to begin after this delay, give or take the disk's own time.
pub fn expect_build(delay: Duration, during: Str = "") {
  due = Clock.now() + delay
  wait(delay + 1s)
  for path in during.words() { write_file(path, "changed") }
  wait(1.1s)
  build = saved_builds().last() else panic("the first build is over")
  expect due - 20ms <= build.started <= due + 20ms
  wait(build.started + 2.2s - Clock.now())
}

// Saves these files, and expects a build once the folder has settled.
pub fn expect_build_of(saved: Str, during: Str = "") {
  for path in saved.words() { write_file(path, "changed") }
  expect_build(200ms, during)
}

// The last build's changes have to wait this long from its end.
pub fn expect_build_after(delay: Duration, during: Str = "") { expect_build(delay - 100ms, during) }

// A shell sets this, and hush goes by it in following links.
pub const shell_settings = ["PWD=/here"]

pub fn make_links(links: [(Str, Str)]) {
  main_host().run_function(
    () => for (name, target) in links {
      file_details.make_symlink(system.any_path(target), system.any_path(name))
    }
  )
}
