// Runs one build, and finds out how it ended and what changed meanwhile.
import exec
import io
import system
import tasks
import ./history { Outcome }
import ./project { Watch }
import ./results
import ./schedule { Changes }

pub data Recipe { program: Text, arguments: List<Text>, results: List<Path> }

pub data Run {
  outcome: Outcome,
  took: Duration = 0s,
  // What changed while its command ran, and then until its results had been read.
  during: Changes = Changes {},
  while_read: Changes = Changes {},
  blind_links: List<Text> = [],
}

// Whatever the watch has returned so far is among its changes.
pub spec fn Run.has_all_seen(self) -> Bool {
  every Watch.next(_) returned next {
    if next is some(seen) { @during.include(seen) or @while_read.include(seen) }
  }
}

pub data CannotRun { program: Text, reason: LogLine }

pub CannotRun is Shown {
  fn text(self) -> LogLine { "can't run {@program}: {@reason}" }
}

// How long a build has to clean up, between SIGTERM and SIGKILL.
const grace = 2s

// If the task is canceled, this stops the build, and returns it as interrupted.
pub fn run(recipe: Recipe, edit watch: Watch) -> Run {
  // No change that's seen while the build runs is lost.
  claim if succeeds { result.has_all_seen() }

  // The results may show a save that's made as they're read, so it catches up after that.
  claim if succeeds {
    after results.read_all(_) returned _ { Watch.catch_up returned _ }
  }

  claim if fails CannotRun { Watch.next never called }

  // A build only counts as having succeeded if it exited with 0, and its results were read.
  claim if succeeds and result.outcome is :succeeded(fingerprint) {
    exec.wait_for_end returned :exited(0)
      and last results.read_all returned found
      and found.fingerprint == fingerprint
  }

  began = Clock.monotonic()
  child = start(recipe)
  var during = Changes {}
  (failure, ending) = tasks.race(
    () => {
      watch.collect(edit during) catch e { return some(e) }
      none
    },
    () => exec.wait_for_end(child),
  )
  took = Clock.monotonic() - began
  if ending is :timed_out { _ = exec.stop(child, :term, grace) }
  if failure is some(e) and not tasks.is_canceled() { fail e }

  // The last events of the build may still be in the kernel's queue.
  watch.collect_briefly(edit during)
  (outcome, blind_links) = outcome_of(ending, recipe.results)
  var while_read = Changes {}
  if outcome is not :interrupted { watch.catch_up(edit while_read) }
  Run { outcome, took, during, while_read, blind_links }
}

fn start(recipe: Recipe) -> exec.Child {
  // Stopping the build stops all that it started, but a compile server may outlive one that ends.
  options = exec.Start { output: :inherit, error: :inherit, group: :tree_until_exit }
  match exec.start(exec.any_program(recipe.program, recipe.arguments), options) {
    :started(child) => child
    :not_runnable => fail CannotRun { program: recipe.program, reason: "it isn't a program" }
    :failed(reason) => fail CannotRun { program: recipe.program, reason: "{reason}" }
  }
}

// Also returns the blind links, if the results were read.
fn outcome_of(ending: exec.StopResult, paths: [Path]) -> (Outcome, List<Text>) {
  claim if result.0 is :succeeded(_) { ending is :exited(0) }

  :exited(code) = ending else return (:interrupted, [])

  // The signal that's stopping the watcher may have reached the build too.
  if tasks.is_canceled() { return (:interrupted, []) }
  if code != 0 { return (:failed, []) }

  reading = results.read_all(paths) catch e {
    match e {
      results.Missing(missing) => {
        Log.line("hush: the build didn't make {missing.name}")
        return (:failed, [])
      }
      io.Error(error) => {
        Log.line("hush: can't read the results: {error}")
        return (:interrupted, [])
      }
    }
  }

  (:succeeded(reading.fingerprint), reading.blind_links)
}
