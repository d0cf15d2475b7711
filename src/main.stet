// hush: a rebuild watcher that learns what to ignore. It works on the current folder.
import cli
import io
import sockets
import ./builder { Recipe }
import ./journal { Journal }
import ./patterns { Pattern }
import ./project
import ./proposals
import ./reports
import ./setup
import ./watcher

// Rebuilds the current folder when it changes, and learns which changes to ignore.
type Action =
  // run a build at each change, and record it
  | watch(program: Text, arguments: cli.Rest, WatchOptions)
  | suggest                     // propose patterns to ignore
  | history                     // list the recorded builds
  | paths                       // say which paths matter, and which are harmless
  | replay(patterns: Patterns)  // list the builds that some patterns would have saved

Action is cli.Cli

data WatchOptions {
  results: List<cli.File>,  // a file or folder that the build makes
  settle: Settle = 200ms,   // how long to wait for more changes before a build
  same_build: Bool,         // keep the history, though the command or the results are different
} where results.size > 0, "name what the build makes, with --result"

WatchOptions is cli.Cli { results as "-r --result PATH", settle as "--settle DURATION" }

type Settle = Duration where it >= 0s, "can't be negative"
type Patterns = List<Text> where it.size > 0

data NotAPattern { text: Text }

NotAPattern is Shown {
  fn text(self) -> LogLine {
    "{@text} isn't a pattern like /build/cache/, __pycache__/, *.swp or /test/**/*.log"
  }
}

fn parse_patterns(texts: [Text]) -> List<Pattern> {
  texts.map(text => patterns.parse(text) else fail NotAPattern { text })
}

fn watch(recipe: Recipe, options: WatchOptions) {
  (_, received) = sockets.until_signal([:int, :term, :hup], 10s, () => {
    watcher.run(recipe, options.settle, options.same_build)
  })

  if received is some(signal) { Signals.exit_with_signal(signal) }
}

fn suggest() -> Text {
  builds = Journal.load().builds
  reports.advice_report(builds, proposals.advise(builds, files_on_disk(), []))
}

// With no setup, nothing has been watched here, so this may not be a project at all.
fn files_on_disk() -> List<Text> {
  if setup.load() is some(saved) { project.files(saved.results_inside) } else { [] }
}

// Carries out the action, and returns what to print.
fn perform(action: Action) -> Text {
  match action {
    :watch(program, arguments, options) => {
      results = options.results.map(file => file.path())
      watch(Recipe { program, arguments: arguments.texts(), results }, options)
      ""
    }
    :suggest => suggest()
    :history => reports.history_report(Journal.load().builds)
    :paths => reports.paths_report(Journal.load().builds)
    :replay(texts) => reports.replay_report(Journal.load().builds, parse_patterns(texts))
  }
}

fn main() -> u8 {
  action = cli.read<Action>("hush") catch e { return cli.report(e) }
  text = perform(action) catch e {
    return io.report(if e is NotAPattern(_) { 2 } else { 1 }, "hush: {e}")
  }

  io.with_stdout(print => print(text)) catch e { return io.report(1, "hush: {e}") }
  0
}
