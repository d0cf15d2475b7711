// hush: a rebuild watcher that learns what to ignore. It works on the current folder.
import cli
import io
import ./journal { Journal }
import ./patterns { Pattern }
import ./reports

// Rebuilds the current folder when it changes, and learns which changes to ignore.
type Action =
  | history                     // list the recorded builds
  | replay(patterns: Patterns)  // list the builds that some patterns would have saved

Action is cli.Cli

type Patterns = List<Text> where it.size > 0

data NotAPattern { text: Text }

NotAPattern is Shown {
  fn text(self) -> LogLine {
    "{@text} isn't a pattern like /build/cache/, __pycache__/, *.swp or /test/**/*.log"
  }
}

fn parse_patterns(texts: [Text]) -> List<Pattern> {
  texts.map(text => patterns.parse(text) else fail NotAPattern { text })
}

// Carries out the action, and returns what to print.
fn perform(action: Action) -> Text {
  match action {
    :history => reports.history_report(Journal.load().builds)
    :replay(texts) => reports.replay_report(Journal.load().builds, parse_patterns(texts))
  }
}

fn main() -> u8 {
  action = cli.read<Action>("hush") catch e { return cli.report(e) }
  text = perform(action) catch e {
    return io.report(if e is NotAPattern(_) { 2 } else { 1 }, "hush: {e}")
  }

  io.with_stdout(print => print(text)) catch e { return io.report(1, "hush: {e}") }
  0
}
