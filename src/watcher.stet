// The watcher's loop: wait until a build is due, run it and record it.
import io
import tasks
import ./builder { Recipe }
import ./history { Build }
import ./journal { Journal }
import ./project { Watch }
import ./reports
import ./results
import ./schedule { Schedule }
import ./setup { Setup }
import ./trials

pub type StartError = already_watching | result_holds_project

pub StartError is Shown {
  fn text(self) -> LogLine {
    match self {
      :already_watching => "another hush is watching this folder"
      :result_holds_project => "a result can't be this folder, or one above it"
    }
  }
}

type Watcher {
  recipe: Recipe,
  journal: Journal,
  watch: Watch,
  schedule: Schedule,
  has_built: Bool = false,
}

// Watches the current folder until the task is canceled. With `is_same_build`, the user says that
// the history still applies, whatever recipe it was recorded with.
pub fn run(recipe: Recipe, settle: Duration, is_same_build: Bool) {
  wanted = setup_for(recipe)
  io.make_folders(".hush")
  _lock = io.lock(".hush/lock", 0s) catch io.Error { reason: :busy, .. } {
    fail StartError.already_watching
  }

  io.save(".hush/.gitignore", "*\n")
  journal = Journal.load()

  // Until a build has succeeded, the user may just be correcting the command.
  has_evidence = journal.builds.any(build => build.outcome is :succeeded(_))
  setup.record(wanted, must_match: has_evidence and not is_same_build)

  var watcher = Watcher {
    recipe,
    journal,
    watch: Watch.start(wanted.results_inside),
    schedule: Schedule.new(settle, Clock.monotonic()),
  }

  while not tasks.is_canceled() { watcher.step() }
}

fn setup_for(recipe: Recipe) -> Setup {
  top = io.real_path(".")
  var inside = List<Text>(), outside = List<Text>()
  for path in recipe.results {
    match results.below_top(top, path.display()) {
      some("") => fail StartError.result_holds_project
      some(below) => inside.push(below)
      none => outside.push(path.display())
    }
  }

  Setup {
    command: [recipe.program] + recipe.arguments,
    results_inside: inside,
    results_outside: outside,
  }
}

fn Watcher.step(edit self) {
  if @watch.take_trials_change() { @review_trials() }
  wait = if @schedule.due is some(due) { due - Clock.monotonic() } else { forever }
  if wait <= 0s { return @build() }

  // The time limit is in a task of its own, so that it only ever cuts short the wait for events.
  next = tasks.cancel_when(() => @watch.next(), () => { _ = tasks.sleep(wait) })
  if next is some(changes) { @schedule.note(changes, Clock.monotonic()) }
}

fn Watcher.build(edit self) {
  changes = @schedule.begin_build()
  started = Clock.now()
  run = builder.run(@recipe, edit @watch) catch builder.CannotRun(e) {
    // At first that's a mistake in the command. Later, a checkout may be replacing the script.
    if not @has_built { fail e }
    Log.line("hush: {e}")
    builder.Run { outcome: :interrupted }
  }

  @has_built = true
  build = Build {
    started,
    milliseconds: run.took.ms(),
    changes: changes.paths.keys().sorted(),
    during: run.during.paths.keys().sorted(),
    has_unseen_changes: changes.has_unseen or run.during.has_unseen,
    outcome: run.outcome,
  }

  // A build that a signal has interrupted is recorded too.
  as_cleanup(() => @journal.add(build))
  io.print_error("hush: {reports.build_line(@journal.builds, @journal.builds.size - 1)}")
  if tasks.is_canceled() { return }

  @review_trials()
  @schedule.end_build(run.during, run.outcome is not :interrupted, Clock.monotonic())
}

// Puts into effect the patterns that have passed their trials, and only those.
fn Watcher.review_trials(edit self) {
  passed = trials.in_effect(trials.load(), @journal.builds)
  for pattern in passed {
    if not @schedule.ignored.has(pattern) { io.print_error("hush: ignoring {pattern}") }
  }

  for pattern in @schedule.ignored {
    if not passed.has(pattern) { io.print_error("hush: no longer ignoring {pattern}") }
  }

  @schedule.ignore(passed, Clock.monotonic())
}
