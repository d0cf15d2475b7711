// The lists that commands keep in .hush, each as a JSON file.
import io
import json { Json }
import ./own_files { ChoiceFile, unquoted }
import ./patterns { Pattern }

pub data Damaged { file: ChoiceFile, reason: Text }

pub Damaged is Shown {
  fn text(self) -> LogLine { "{unquoted(@file.path())} is damaged: {@reason}" }
}

pub fn load<T: Json + Owned>(file: ChoiceFile) -> List<T> {
  saved = io.read(file.path()) catch io.Error { reason: :missing, .. } { return [] }
  decode<T>(file, saved)
}

// Changes a list, while other runs wait. If `change` fails, the list stays as it was.
pub fn update<T: Json + Owned, E>(file: ChoiceFile, change: readonly fn(edit List<T>) fails E) {
  io.update(file.path(), saved => {
    var items = if saved is some(bytes) { decode<T>(file, bytes) } else { List<T>() }
    change(edit items)
    "{json.encode(items)}\n".into_bytes()
  })
}

fn decode<T: Json + Owned>(file: ChoiceFile, saved: [u8]) -> List<T> {
  json.decode_saved<List<T>>(saved) catch e { fail Damaged { file, reason: "{e}" } }
}

// An item that says something of one pattern, as a mark or a trial does.
pub trait AboutPattern { subject(self) -> Pattern }

// Does what `load` does, and also takes a pattern that couldn't have been typed for damage.
pub fn load_checked<T: Json + Owned + AboutPattern>(file: ChoiceFile) -> List<T> {
  items = load<T>(file)
  check_patterns(file, items)
  items
}

// The same for `update`.
pub fn update_checked<T: Json + Owned + AboutPattern, E>(
  file: ChoiceFile,
  change: readonly fn(edit List<T>) fails E,
) {
  update<T>(file, items => {
    check_patterns(file, items)
    change(edit items)
  })
}

fn check_patterns<T: AboutPattern>(file: ChoiceFile, items: [T]) {
  claim if succeeds {
    every item in items { item.subject().is_well_formed() }
  }

  for item in items {
    pattern = item.subject()
    if not pattern.can_be_written() { fail Damaged { file, reason: "{pattern} isn't a pattern" } }
  }
}
