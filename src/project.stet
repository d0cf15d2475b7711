// The project's tree of files.
import file_watch { TreeWatch }
import io
import system
import tasks
import unix
import ./own_files { ChoiceFile }
import ./schedule { Changes }

pub type Watch { tree: TreeWatch, lookout: Lookout = Lookout {} }

// Watches everything but the results.
pub fn Watch.start(results: [Text]) -> Watch {
  left_out = results.map(result => "/{result}")
  Watch { tree: file_watch.watch_tree(".", left_out.map(path => path[..])) }
}

// The changes have the path that the event names, unless it's one of hush's own files. The folder
// is spelled out, so that the claim doesn't take it from the code.
spec fn tells_of(changes: Changes, event: unix.Change) -> Bool {
  path = system.escaped_name(event.name)
  (if event.kind is :events_lost { changes.has_unseen })
    and (event.name.is_empty()
      or path == ".hush".bytes
      or path.starts_with(".hush/")
      or any listed in changes.paths {
        listed.bytes == if event.is_folder { path + ['/'] } else { path }
      })
}

// Waits for some changes. Returns none, and loses nothing, if the wait is canceled or times out.
pub fn Watch.next(edit self) -> Changes? {
  claim TreeWatch.next.calls.size == 1
  claim if succeeds {
    every TreeWatch.next(_) returned batch {
      if batch is some(events) {
        result is some(changes) and every event in events { tells_of(changes, event) }
      }
    }
  }

  events = try @tree.next()
  if events.any(event => event.kind is :watch_ended) { fail io.error(".", :missing) }
  for event in events { @lookout.notice(event) }
  changes_in(events)
}

// Returns what the events did to the project, apart from hush's own files.
fn changes_in(events: [unix.Change]) -> Changes {
  claim every event in events { tells_of(result, event) }

  var changes = Changes {}
  for done, event in events {
    invariant every earlier in events[..done] { tells_of(changes, earlier) }

    if event.kind is :events_lost { changes.has_unseen = true }
    if event.name.is_empty() { continue }
    path = system.decode_file_name(event.name)
    if path.cut('/').0 == own_files.folder_name { continue }

    listed = if event.is_folder { "{path}/" } else { path }
    is_first = changes.paths.add(listed)
    if is_first and event.kind is :created | :moved_here { changes.appeared.add(listed) }
    if event.kind is :removed | :moved_away {
      changes.gone.add(listed)
    } else {
      changes.gone.swap_remove(listed)
    }
  }

  changes
}

// What the events have shown of hush's own files.
type Lookout { have_choices_changed: Bool = false, has_seen_ping: Bool = false }

fn Lookout.notice(edit self, event: unix.Change) {
  (top, below) = event.name.cut('/')
  if top != own_files.folder_name.bytes { return }

  // If a link has taken the folder's place, the watcher finds that out as it reads the choices.
  is_replaced = below is none and not event.is_folder
  if is_replaced or ChoiceFile.all.any(file => event.name.ends_with("/{file.file_name}")) {
    @have_choices_changed = true
  }

  if event.name == own_files.ping.display().bytes { @has_seen_ping = true }
}

// The changes include all that the watch has returned so far.
pub spec fn has_all_seen(changes: Changes) -> Bool {
  every Watch.next(_) returned next {
    if next is some(seen) { changes.include(seen) }
  }
}

// Adds each change until the task is canceled.
pub fn Watch.collect(edit self, edit changes: Changes) {
  claim changes.include(old changes)
  claim has_all_seen(changes)

  while @next() is some(more) { changes.add(more) }
}

// Adds the changes that have just been made, or are about to be.
pub fn Watch.collect_briefly(edit self, edit changes: Changes) {
  claim changes.include(old changes)
  claim has_all_seen(changes)

  tasks.limit_waits(50ms, () => @collect(edit changes)) catch e {
    if e.reason is not :busy | :canceled { fail e }
    changes.has_unseen = true
  }
}

// Adds every change that has been made so far, however many are queued, or else says that some went
// unseen. Events come in order, so it makes one of its own and reads as far as that.
pub fn Watch.catch_up(edit self, edit changes: Changes) {
  claim changes.include(old changes)
  claim has_all_seen(changes)
  claim if succeeds {
    changes.has_unseen or (io.open_to_write returned _ and @lookout.has_seen_ping)
  }

  @lookout.has_seen_ping = false
  tasks.limit_waits(10s, () => {
    io.open_to_write(own_files.ping, durable: false).write_at(0, "\n")
    while not @lookout.has_seen_ping and not changes.has_unseen and @next() is some(more) {
      changes.add(more)
    }
  }) catch e {
    if e.reason is not :busy | :canceled { fail e }
  }

  if not @lookout.has_seen_ping { changes.has_unseen = true }
}

// Whether the user's choices have changed since the last time that this was asked.
pub fn Watch.take_choices_change(edit self) -> Bool {
  replace(edit @lookout.have_choices_changed, false)
}

// Returns the path of each file, apart from the results and hush's own. A folder that can't be read
// stands for whatever is in it.
pub fn files(results: [Text]) -> List<Text> {
  left_out = Set.of(results + [own_files.folder_name])
  var found = List<Text>()
  entries = io.walk(
    ".",
    folder => not left_out.has(folder),
    on_failure: (folder, _) => found.push("{folder}/"),
  )
  for entry in entries {
    if entry.stat.kind is not :folder and not left_out.has(entry.name) { found.push(entry.name) }
  }

  found
}

// Returns these paths, and those of the folders that hold them.
pub fn with_folders(paths: [Text]) -> Set<Text> {
  var all = Set.of(paths)
  for path in paths {
    for at, byte in path.bytes {
      if byte == '/' { all.add(path[..at + 1]) }
    }
  }

  all
}

expect with_folders(["a/b/c", "d"]) == Set.of(["a/", "a/b/", "a/b/c", "d"])
