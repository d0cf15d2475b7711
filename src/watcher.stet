// The watcher's loop: wait until a build is due, run it and record it.
import file_details
import io
import tasks
import ./builder { Recipe }
import ./evidence { covers_no_source, loses_no_change }
import ./history { Build }
import ./journal { Journal }
import ./knowledge { JudgedHistory }
import ./logs { Logs }
import ./marks { Mark }
import ./own_files { unquoted }
import ./patterns { Pattern }
import ./project { Watch, has_all_seen }
import ./prompt { Candidates, may_be_prompt }
import ./reports
import ./results
import ./schedule { Changes, EndedBuild, Ignored, Schedule }
import ./setup { Setup }
import ./strikes
import ./trials { Trial, may_be_ignored }

pub type StartError = already_watching | result_holds_project | linked_folder

pub StartError is Shown {
  fn text(self) -> LogLine {
    match self {
      :already_watching => "another hush is watching this folder"
      :result_holds_project => "a result can't be this folder, or one above it"
      :linked_folder => "{unquoted(own_files.folder)} is a link, and can't be watched. Put a real folder in its place"
    }
  }
}

type Watcher {
  recipe: Recipe,
  results_inside: List<Text>,
  journal: Journal,
  watch: Watch,
  schedule: Schedule,
  logs: Logs,
  has_built: Bool = false,
  // The project's files, as of the last time that changes went unseen. Any that has appeared since
  // is waiting for a build, or is in the history.
  on_disk: List<Text> = [],
  // The files and folders that were there before the first build.
  at_start: Set<Text> = Set(),
  // The blind links that this run has named or counted.
  reported_links: Set<Text> = Set(),
}

// What the user has told hush by its other commands.
data Choices { trials: List<Trial>, marks: List<Mark>, struck: Set<Size> }

fn Choices.load() -> Choices {
  claim if succeeds { last trials.load() returned saved and result.trials == saved }
  claim if succeeds { last marks.load() returned saved and result.marks == saved }
  claim if succeeds {
    last strikes.load() returned saved and identical(result.struck, saved)
  }

  Choices { trials: trials.load(), marks: marks.load(), struck: strikes.load() }
}

// Each pattern that's ignored has passed its trial, as the choices were when they were last read,
// and is safe by the whole history, including the latest build.
spec fn Watcher.follows_choices(self) -> Bool {
  last Choices.load() returned choices
    and @schedule.ignored.marks == choices.marks
    and have_passed(
      @schedule.ignored.patterns,
      choices,
      strikes.apply(@journal.builds, choices.struck),
    )
}

spec fn have_passed(ignored: [Pattern], choices: Choices, builds: [Build]) -> Bool {
  loses_no_change(ignored, builds, choices.marks) and every pattern in ignored {
    covers_no_source(pattern, builds, choices.marks)
      and any trial in choices.trials { trial.pattern == pattern and may_be_ignored(trial, builds) }
  }
}

// The build's record lists these changes.
spec fn answers_for(build: Build, changes: Changes) -> Bool {
  (every path in changes.paths { build.changes.has(path) })
    and if changes.has_unseen { build.has_unseen_changes }
}

// The build's record says that these changes were made while it ran.
spec fn ran_during(build: Build, changes: Changes) -> Bool {
  (every path in changes.paths { build.during.has(path) })
    and if changes.has_unseen { build.has_unseen_changes }
}

// Watches the current folder until the task is canceled. With `is_same_build`, the user says that
// the history still applies, whatever recipe it was recorded with.
pub fn run(recipe: Recipe, settle: Duration, is_same_build: Bool) {
  refuse_linked_folder()
  wanted = setup_for(recipe)
  io.make_folders(own_files.folder)
  _lock = io.lock(own_files.lock, 0s) catch io.Error { reason: :busy, .. } {
    fail StartError.already_watching
  }

  io.save(own_files.gitignore, "*\n")
  journal = Journal.load()

  // Until a build has succeeded, the user may just be correcting the command.
  has_evidence = journal.builds.any(build => build.outcome is :succeeded(_))
  setup.record(wanted, must_match: has_evidence and not is_same_build)

  var watcher = Watcher {
    recipe,
    results_inside: wanted.results_inside,
    logs: Logs.new(journal.builds.size + 1),
    journal,
    watch: Watch.start(wanted.results_inside),
    schedule: Schedule.new(settle, Clock.monotonic()),
  }

  watcher.keep_watching()
}

// The watch follows no links. It would miss the user's choices behind one, or else take hush's own
// files for changes to the project.
fn refuse_linked_folder() {
  if file_details.metadata(own_files.folder, follow: false)?.kind == :link {
    fail StartError.linked_folder
  }
}

fn setup_for(recipe: Recipe) -> Setup {
  var inside = List<Text>(), outside = List<Text>()
  for path in recipe.results {
    match results.place_in_project(path) {
      some("") => fail StartError.result_holds_project
      some(below) => inside.push(below)
      none => outside.push(path.display())
    }
  }

  Setup {
    command: [recipe.program] + recipe.arguments,
    results_inside: inside,
    results_outside: outside,
  }
}

fn Watcher.keep_watching(edit self) {
  proved require @schedule.ignored.patterns.is_empty()

  // No build is skipped for a pattern until it has passed its trial, or once it's been refuted.
  claim before Watcher.step(watcher) {
    watcher.schedule.ignored.patterns.is_empty() or watcher.follows_choices()
  }

  while not tasks.is_canceled() {
    // A step either reads the choices again, or changes neither the history nor what's ignored.
    invariant @schedule.ignored.patterns.is_empty() or @follows_choices()

    if @step() is :stopped { return }
  }
}

type Progress = going_on | stopped

// Runs the build that's due, or else waits for changes.
fn Watcher.step(edit self) -> Progress {
  claim if succeeds and result is :going_on {
    if Choices.load called {
      @follows_choices()
    } else {
      @schedule.ignored == old @schedule.ignored and @journal.builds == old @journal.builds
    }
  }

  // Each change that's seen, even in the middle of a build, is left waiting for the next. So a
  // build is due unless it's ignored, as Schedule claims.
  claim if succeeds and result is :going_on { has_all_seen(@schedule.waiting) }

  // A change only stops waiting when a build begins, and is recorded as answering for it.
  claim if succeeds {
    if builder.run called {
      @journal.builds.size == old @journal.builds.size + 1
        and answers_for(@journal.builds[@journal.builds.size - 1], old @schedule.waiting)
    } else {
      @schedule.waiting.include(old @schedule.waiting)
    }
  }

  // It never waits past the time when a build is due.
  claim before Watcher.wait_for_changes(watcher, wait) {
    if watcher.schedule.due is some(due) {
      last Clock.monotonic() returned now and now < due and wait <= due - now
    }
  }

  if @watch.take_choices_change() { @review_choices() }
  wait = if @schedule.due is some(due) { due - Clock.monotonic() } else { forever }
  if wait > 0s {
    @wait_for_changes(wait)
    return :going_on
  }

  if @schedule.waiting.has_unseen {
    @on_disk = project.files(@results_inside) catch io.Error { reason: :canceled, .. } {
      return :stopped
    }

    if not @has_built { @at_start = project.with_folders(@on_disk) }
  }

  @build()
}

fn Watcher.wait_for_changes(edit self, wait: Duration) {
  // The time limit is in a task of its own, so that it only ever cuts short the wait for events.
  next = tasks.cancel_when(() => @watch.next(), () => { _ = tasks.sleep(wait) })
  changes = next else return
  now = Clock.monotonic()
  own_logs = @logs.between_builds(changes.paths, @schedule.ignored, @journal.builds.size)
  @schedule.note(changes, now, own_logs)
}

fn Watcher.build(edit self) -> Progress {
  // The record says how the build really ended, and has all that was seen to change until its
  // results had been read.
  claim before Journal.add(_, build) {
    if last builder.run returned run {
      build.outcome == run.outcome
        and ran_during(build, run.during)
        and ran_during(build, run.while_read)
    } else {
      build.outcome is :interrupted
    }
  }

  // It answers for what was waiting, and leaves waiting all that it sees.
  claim if succeeds and result is :going_on { has_all_seen(@schedule.waiting) }
  claim if succeeds {
    @journal.builds.size == old @journal.builds.size + 1
      and answers_for(@journal.builds[@journal.builds.size - 1], old @schedule.waiting)
  }

  // A build is only reported once it's on the disk.
  claim before io.print_error(_) { Journal.add returned _ }

  // An interrupted build's changes pass to the next.
  claim before Journal.add(_, build) { answers_for(build, old @schedule.unfinished) }
  claim if succeeds and @journal.builds.last() is some(build) and build.outcome is :interrupted {
    @schedule.unfinished.include(old @schedule.waiting)
      and @schedule.unfinished.include(old @schedule.unfinished)
  }

  changes = @schedule.begin_build()
  started = Clock.now()
  run = builder.run(@recipe, edit @watch) catch builder.CannotRun(e) {
    // At first that's a mistake in the command. Later, a checkout may be replacing the script.
    if not @has_built { fail e }
    Log.line("hush: {e}")
    builder.Run { outcome: :interrupted }
  }

  @has_built = true
  build = record_of(started, changes, run)

  // A build that a signal has interrupted is recorded too.
  as_cleanup(() => @journal.add(build))
  @report_blind_links(run.blind_links)
  @report_build()
  if tasks.is_canceled() { return :stopped }

  @review_choices()
  prove run.has_all_seen()
  @end_build(run)
  :going_on
}

fn Watcher.report_build(self) {
  // A build that a signal has interrupted is reported too.
  judged = JudgedHistory.of(@journal.builds, as_cleanup(() => strikes.load()))
  io.print_error("hush: {reports.build_line(judged, judged.builds.size - 1)}")
}

fn Watcher.report_blind_links(edit self, links: [Text]) {
  unreported = links.filter(link => not @reported_links.has(link))
  if reports.blind_links_line(unreported) is some(line) { io.print_error("hush: {line}") }
  @reported_links.extend(unreported)
}

fn record_of(started: Moment, changes: Changes, run: builder.Run) -> Build {
  claim answers_for(result, changes) and result.outcome == run.outcome
  claim ran_during(result, run.during) and ran_during(result, run.while_read)

  var during = copy run.during
  during.add(run.while_read)
  Build {
    started,
    milliseconds: run.took.ms(),
    changes: changes.paths.keys().sorted(),
    during: during.paths.keys().sorted(),
    temporary: changes.temporary_with(during),
    has_unseen_changes: changes.has_unseen or during.has_unseen,
    outcome: run.outcome,
  }
}

// Hands the schedule all that has changed since the build began, with what it needs to choose a
// wait.
fn Watcher.end_build(edit self, take run: builder.Run) {
  claim if succeeds {
    has_all_seen(@schedule.waiting)
      and @schedule.waiting.include(old run.during)
      and @schedule.waiting.include(old run.while_read)
  }

  // Whatever is marked, now or while they wait, the prompt changes are just those that the count
  // allows, apart from hush's own logs.
  claim if succeeds {
    last Logs.after_build returned own_logs and every marks: List<Mark> {
      every path: Text {
        @schedule.candidates.prompt_with(marks).has(path)
          == ((old run.during.paths).has(path)
            and may_be_prompt(@journal.builds, marks, @at_start, path)
            and not own_logs.has(path))
      }
    }
  }

  // If hush's output is kept in the project, the report that it has just printed is a change too.
  var late = take run.while_read
  @watch.collect_briefly(edit late)
  now = Clock.monotonic()

  ignored = @schedule.ignored
  candidates = Candidates.among(run.during.paths, @journal.builds, @at_start)
  own_logs = @logs.after_build(
    late.paths,
    candidates.prompt_with(ignored.marks),
    ignored,
    @journal.builds.size,
  )
  has_finished = run.outcome is not :interrupted
  @schedule.end_build(
    EndedBuild { has_finished, during: take run.during, candidates, late, logs: own_logs },
    now,
  )
}

// Puts into effect the marks, and just those patterns that have passed their trials.
fn Watcher.review_choices(edit self) {
  claim identical(@schedule.candidates, old @schedule.candidates)

  refuse_linked_folder()
  choices = Choices.load()
  builds = strikes.apply(@journal.builds, choices.struck)
  passed = trials.in_effect(choices.trials, builds, choices.marks)
  for pattern in passed {
    if not @schedule.ignored.patterns.has(pattern) { io.print_error("hush: ignoring {pattern}") }
  }

  for pattern in @schedule.ignored.patterns {
    if not passed.has(pattern) { io.print_error("hush: no longer ignoring {pattern}") }
  }

  @schedule.ignore(Ignored.of(passed, choices.marks, @on_disk), Clock.monotonic())
}
