// The build that the history is about. A path that's harmless to one build may matter to another.
import io
import json { Json }
import ./own_files { unquoted }

pub data Setup {
  command: List<Text>,
  // The results inside the project, by their paths below its top. They aren't watched.
  results_inside: List<Text>,
  results_outside: List<Text>,
}

pub Setup is Json { is_saved = true }

pub type SetupError = damaged | other_build

pub SetupError is Shown {
  fn text(self) -> LogLine {
    match self {
      :damaged =>
        "{unquoted(own_files.setup)} is damaged. Pass --same-build to hush watch to write it again"
      :other_build => "the history is of another command or other results (see {unquoted(own_files.setup)}). Pass --same-build if it still applies, or remove {unquoted(own_files.folder)} to start over"
    }
  }
}

pub fn load() -> Setup? {
  saved = io.read(own_files.setup) catch io.Error { reason: :missing, .. } { return none }
  json.decode_saved<Setup>(saved) catch _ { fail SetupError.damaged }
}

// Records the setup. If `must_match`, it fails rather than replace a different one.
pub fn record(setup: Setup, must_match: Bool) {
  if must_match and load() is some(earlier) and earlier != setup { fail SetupError.other_build }
  io.save(own_files.setup, "{json.encode(setup)}\n")
}
