// The project's tree of files.
import file_watch { TreeWatch }
import io
import system
import ./journal
import ./schedule { Changes }

pub type Watch { tree: TreeWatch }

// Watches everything but the results and hush's own folder.
pub fn Watch.start(results: [Text]) -> Watch {
  left_out = results.map(result => "/{result}") + ["/{journal.folder_name}"]
  Watch { tree: file_watch.watch_tree(".", left_out.map(path => path[..])) }
}

// Waits for some changes. Returns none, and loses nothing, if the wait is canceled or times out.
pub fn Watch.next(edit self) -> Changes? {
  var changes = Changes {}
  for event in try @tree.next() {
    if event.kind is :watch_ended { fail io.error(".", :missing) }
    if event.kind is :events_lost { changes.has_unseen = true }
    if event.name.is_empty() { continue }
    path = system.decode_file_name(event.name)
    changes.paths.add(if event.is_folder { "{path}/" } else { path })
  }

  changes
}

// Returns the path of each file that a watch would cover. A folder that can't be read stands for
// whatever is in it.
pub fn files(results: [Text]) -> List<Text> {
  left_out = Set.of(results + [Text(journal.folder_name)])
  var found = List<Text>()
  entries = io.walk(
    ".",
    folder => not left_out.has(folder),
    on_failure: (folder, _) => found.push("{folder}/"),
  )
  for entry in entries {
    if entry.stat.kind is not :folder and not left_out.has(entry.name) { found.push(entry.name) }
  }

  found
}
