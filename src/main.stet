// hush: a rebuild watcher that learns what to ignore. It works on the current folder.
import cli
import io
import sockets
import ./builder { Recipe }
import ./commands { TypedNumber }
import ./marks { Role }
import ./own_files { unquoted }
import ./patterns { Pattern }
import ./trials
import ./watcher

// Only `hush watch` ever creates .hush. The other commands only read, or update a file in a folder
// that's already there.
claim never uses files except [files.read, io.update, watcher.run]

// Rebuilds the current folder when it changes, and learns which changes to ignore.
type Action =
  // run a build at each change, and record it
  | watch(program: Text, arguments: cli.Rest, WatchOptions)
  | suggest(LastOption)  // propose patterns to ignore
  | start_trials(patterns: Patterns, TrialOptions)  // start a trial of some patterns
  | drop(patterns: Patterns)  // end their trials, and stop ignoring them
  | status  // say how each trial stands
  | ignored  // print the patterns that are in effect, for another tool
  | history(LastOption)  // list the recorded builds
  | paths  // say which paths matter, and which are harmless
  // list the builds that some patterns would have saved
  | replay(patterns: Patterns, LastOption)
  | mark(role: Role, patterns: Patterns)  // say that some paths are source, or generated
  | unmark(patterns: Patterns)            // take their marks back
  | marks                                 // list the marks
  | strike(builds: BuildNumbers)          // treat some builds as if they'd been interrupted
  | unstrike(builds: BuildNumbers)        // let them count again

Action is cli.Cli { start_trials as "try" }

data WatchOptions {
  results: List<cli.File>,  // a file or folder that the build makes
  settle: Settle = 200ms,   // how long to wait for more changes before a build
  same_build: Bool,         // keep the history, though the command or the results are different
} where results.size > 0, "name what the build makes, with --result"

WatchOptions is cli.Cli { results as "-r --result PATH", settle as "--settle DURATION" }

data TrialOptions {
  builds: trials.Length?,  // how many useless builds each has to take part in
}

TrialOptions is cli.Cli { builds as "--builds N" }

data LastOption {
  last: TypedNumber?,  // just the latest N recorded builds
}

LastOption is cli.Cli { last as "--last N" }

type Settle = Duration where it >= 0s, "can't be negative"
type Patterns = List<Text> where it.size > 0
type BuildNumbers = List<TypedNumber> where it.size > 0

data NotAPattern { text: Text }

NotAPattern is Shown {
  fn text(self) -> LogLine {
    "{@text} isn't a pattern like /build/cache/, __pycache__/, *.swp, /test/**/*.log or /src/parser.c"
  }
}

data WrongFolder {}

WrongFolder is Shown {
  fn text(self) -> LogLine {
    "there's no {unquoted(own_files.folder)} here. Run this in the folder where `hush watch` runs"
  }
}

fn Action.parse_patterns(self) -> List<Pattern> {
  match self {
    :start_trials(texts, _) | :drop(texts) | :replay(texts, _) | :mark(_, texts) | :unmark(texts) =>
      texts.map(text => patterns.parse(text) else fail NotAPattern { text })
    :watch(_, _, _) | :suggest(_) | :status | :ignored | :history(_) | :paths => []
    :marks | :strike(_) | :unstrike(_) => []
  }
}

fn watch(recipe: Recipe, options: WatchOptions) {
  (_, received) = sockets.until_signal([:int, :term, :hup], 10s, () => {
    watcher.run(recipe, options.settle, options.same_build)
  })

  if received is some(signal) { Signals.exit_with_signal(signal) }
}

// Carries out the action, and returns what to print.
fn perform(action: Action) -> Text {
  claim if action is not :watch(_, _, _) { watcher.run never called }

  // With or without --last, these only ask a question.
  claim if action is :history(_) | :replay(_, _) | :suggest(_) { io.update never called }

  // A mistake in a pattern is the same mistake in any folder, so it's reported first.
  named = action.parse_patterns()
  if action is not :watch(_, _, _) and io.stat(own_files.folder)?.kind != :folder {
    fail WrongFolder {}
  }

  match action {
    :watch(program, arguments, options) => {
      results = options.results.map(file => file.path())
      watch(Recipe { program, arguments: arguments.texts(), results }, options)
      ""
    }
    :suggest(options) => commands.suggest(options.last)
    :start_trials(_, options) => commands.start_trials(named, options.builds)
    :drop(_) => commands.drop_trials(named)
    :status => commands.status()
    :ignored => commands.ignored()
    :history(options) => commands.history(options.last)
    :paths => commands.paths()
    :replay(_, options) => commands.replay(named, options.last)
    :mark(role, _) => commands.mark(role, named)
    :unmark(_) => commands.unmark(named)
    :marks => commands.list_marks()
    :strike(numbers) => commands.set_struck(numbers, true)
    :unstrike(numbers) => commands.set_struck(numbers, false)
  }
}

fn main() -> u8 {
  action = cli.read<Action>("hush") catch e { return cli.report(e) }
  text = perform(action) catch e {
    return io.report(if e is NotAPattern(_) { 2 } else { 1 }, "hush: {e}")
  }

  io.with_stdout(print => print(text)) catch e { return io.report(1, "hush: {e}") }
  0
}
