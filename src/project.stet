// The project's tree of files.
import file_watch { TreeWatch }
import io
import system
import ./journal
import ./schedule { Changes }

pub type Watch { tree: TreeWatch, have_trials_changed: Bool = false }

// Watches everything but the results.
pub fn Watch.start(results: [Text]) -> Watch {
  left_out = results.map(result => "/{result}")
  Watch { tree: file_watch.watch_tree(".", left_out.map(path => path[..])) }
}

// Waits for some changes. Returns none, and loses nothing, if the wait is canceled or times out.
pub fn Watch.next(edit self) -> Changes? {
  var changes = Changes {}
  for event in try @tree.next() {
    if event.kind is :watch_ended { fail io.error(".", :missing) }
    if event.kind is :events_lost { changes.has_unseen = true }
    if event.name.is_empty() { continue }
    path = system.decode_file_name(event.name)
    if path.cut('/').0 == journal.folder_name {
      if path.ends_with("/trials.json") { @have_trials_changed = true }
    } else {
      changes.paths.add(if event.is_folder { "{path}/" } else { path })
    }
  }

  changes
}

// Whether the saved trials have changed since the last time that this was asked.
pub fn Watch.take_trials_change(edit self) -> Bool { replace(edit @have_trials_changed, false) }

// Returns the path of each file, apart from the results and hush's own. A folder that can't be read
// stands for whatever is in it.
pub fn files(results: [Text]) -> List<Text> {
  left_out = Set.of(results + [Text(journal.folder_name)])
  var found = List<Text>()
  entries = io.walk(
    ".",
    folder => not left_out.has(folder),
    on_failure: (folder, _) => found.push("{folder}/"),
  )
  for entry in entries {
    if entry.stat.kind is not :folder and not left_out.has(entry.name) { found.push(entry.name) }
  }

  found
}
