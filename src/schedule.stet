// Decides when to build, and which changes each build answers for.

// Some changes to the project. `has_unseen` says that there may have been others.
pub data Changes { paths: Set<Text> = Set(), has_unseen: Bool = false }

pub fn Changes.is_empty(self) -> Bool { @paths.is_empty() and not @has_unseen }

pub fn Changes.add(edit self, more: Changes) {
  @paths.add_all(more.paths)
  @has_unseen = @has_unseen or more.has_unseen
}

// A folder that's never quiet still gets built, after this many settling times.
const longest_settling = 10
const first_echo_delay = 1s
const longest_echo_delay = 1h

pub type Schedule {
  // How long the folder has to be quiet before a build.
  settle: Duration,
  // What has changed since the last build began.
  pub readonly waiting: Changes,
  // What led to builds that were interrupted, which the next build answers for too.
  unfinished: Changes = Changes {},
  pub readonly due: MonotonicTime?,
  // When the first change came, of those that came since the last build ended.
  first_change: MonotonicTime? = none,
  // How long to wait before building changes that were made during a build.
  echo_delay: Duration = 0s,
}

// Nobody was watching until now, so a build is due at once.
pub fn Schedule.new(settle: Duration, now: MonotonicTime) -> Schedule {
  Schedule { settle, waiting: Changes { has_unseen: true }, due: now, first_change: now }
}

// Takes in changes that were made while no build was running.
pub fn Schedule.note(edit self, changes: Changes, now: MonotonicTime) {
  @waiting.add(changes)
  if changes.is_empty() { return }
  first = @first_change else now
  @first_change = first
  @due = min(now + @settle, first + @settle * longest_settling)
}

// Returns the changes that the build answers for.
//
// A build that writes in the project sets off another, and so on without end. Its writes can't be
// told from a person's, so they're never dropped. But each such echo waits longer than the last.
pub fn Schedule.begin_build(edit self) -> Changes {
  @echo_delay = if @first_change is none {
    (@echo_delay * 4).clamp(first_echo_delay, longest_echo_delay)
  } else {
    0s
  }

  (@due, @first_change) = (none, none)
  @unfinished.add(replace(edit @waiting, Changes {}))
  @unfinished
}

pub fn Schedule.end_build(edit self, during: Changes, has_finished: Bool, now: MonotonicTime) {
  if has_finished { @unfinished = Changes {} }
  @waiting.add(during)
  if not during.is_empty() { @due = now + max(@settle, @echo_delay) }
}
