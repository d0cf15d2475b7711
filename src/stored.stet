// The lists that commands keep in .hush, each as a JSON file.
import io
import json { Json }
import ./own_files { ChoiceFile }
import ./patterns { Pattern }

pub data Damaged { file: ChoiceFile, reason: Text }

pub Damaged is Shown {
  fn text(self) -> LogLine { "{own_files.shown(@file.path())} is damaged: {@reason}" }
}

pub fn load<T: Json + Owned>(file: ChoiceFile) -> List<T> {
  saved = io.read(file.path()) catch io.Error { reason: :missing, .. } { return [] }
  decode<T>(file, saved)
}

// Changes a list, while other runs wait. If `change` fails, the list stays as it was.
pub fn update<T: Json + Owned, E>(file: ChoiceFile, change: readonly fn(edit List<T>) fails E) {
  io.update(file.path(), saved => {
    var items = if saved is some(bytes) { decode<T>(file, bytes) } else { List<T>() }
    change(edit items)
    "{json.encode(items)}\n".into_bytes()
  })
}

fn decode<T: Json + Owned>(file: ChoiceFile, saved: [u8]) -> List<T> {
  json.decode_saved<List<T>>(saved) catch e { fail Damaged { file, reason: "{e}" } }
}

// A saved pattern that couldn't have been typed is damage.
pub fn check_pattern(file: ChoiceFile, pattern: Pattern) {
  claim if succeeds { pattern.is_well_formed() }

  if not pattern.can_be_written() { fail Damaged { file, reason: "{pattern} isn't a pattern" } }
}
