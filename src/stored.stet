// The lists that commands keep in .hush, each as a JSON file.
import io
import json { Json }
import ./patterns { Pattern }

pub data Damaged { file_name: Text, reason: Text }

pub Damaged is Shown {
  fn text(self) -> LogLine { ".hush/{@file_name} is damaged: {@reason}" }
}

pub fn load<T: Json + Owned>(file_name: Str) -> List<T> {
  saved = io.read(".hush/{file_name}") catch io.Error { reason: :missing, .. } { return [] }
  decode<T>(file_name, saved)
}

// Changes a list, while other runs wait. If `change` fails, the list stays as it was.
pub fn update<T: Json + Owned, E>(file_name: Str, change: readonly fn(edit List<T>) fails E) {
  io.update(".hush/{file_name}", saved => {
    var items = if saved is some(bytes) { decode<T>(file_name, bytes) } else { List<T>() }
    change(edit items)
    "{json.encode(items)}\n".into_bytes()
  })
}

fn decode<T: Json + Owned>(file_name: Str, saved: [u8]) -> List<T> {
  json.decode_saved<List<T>>(saved) catch e { fail Damaged { file_name, reason: "{e}" } }
}

// A saved pattern that couldn't have been typed is damage.
pub fn check_pattern(file_name: Str, pattern: Pattern) {
  claim if succeeds { pattern.is_well_formed() }

  if not pattern.can_be_written() {
    fail Damaged { file_name, reason: "{pattern} isn't a pattern" }
  }
}
