// Decides when to build, and which changes each build answers for.
//
// Watch.next turns an event into a change. The watcher hands that to Schedule.note if no build was
// running, and otherwise to Schedule.end_build. It's then in `waiting` until a build begins, and
// the first of these that fits says when that's due:
//
// - An ignored change starts no build.
// - A change to hush's own log (logs.stet) waits as an echo, longer for each build in a row.
// - So does one that was made while the build's command ran, unless it's prompt (prompt.stet).
// - Any other waits for the folder to settle.
//
// If the user's choices change meanwhile, Schedule.ignore may bring the build forward.
import ./marks { Mark, is_source }
import ./patterns { Pattern, any_covers }
import ./prompt { Candidates }

// Which changes start no build.
pub data Ignored {
  patterns: List<Pattern> = [],
  marks: List<Mark> = [],
  // The sources on the disk that the patterns cover. A folder that's moved away makes just one
  // change, which stands for all that it held, so those that hold these aren't ignored either.
  covered_sources: List<Text> = [],
}

pub fn Ignored.of(patterns: [Pattern], marks: [Mark], on_disk: [Text]) -> Ignored {
  claim result.patterns == patterns and result.marks == marks
  claim every path in on_disk {
    every folder: Text {
      if is_source(marks, path) and any_covers(patterns, path) and is_inside(path, folder) {
        not result.covers(folder)
      }
    }
  }

  covered_sources = on_disk.filter(path => is_source(marks, path) and any_covers(patterns, path))
  Ignored { patterns, marks, covered_sources }
}

fn is_inside(path: Str, folder: Str) -> Bool { folder.ends_with("/") and path.starts_with(folder) }

pub fn Ignored.covers(self, path: Str) -> Bool {
  claim result
    == (not is_source(@marks, path)
      and any pattern in @patterns { pattern.covers(path) }
      and every source in @covered_sources { not is_inside(source, path) })

  any_covers(@patterns, path)
    and not is_source(@marks, path)
    and not @covered_sources.any(source => is_inside(source, path))
}

// Some changes to the project. `has_unseen` says that there may have been others.
pub data Changes {
  paths: Set<Text> = Set(),
  has_unseen: Bool = false,
  // The paths that appeared with their first change, and those that went with their latest.
  appeared: Set<Text> = Set(),
  gone: Set<Text> = Set(),
}

spec fn are_all_covered(paths: Set<Text>, ignored: Ignored) -> Bool {
  every path in paths { ignored.covers(path) }
}

fn is_any_uncovered(paths: Set<Text>, ignored: Ignored) -> Bool {
  claim result == not are_all_covered(paths, ignored)

  paths.any(path => not ignored.covers(path))
}

pub spec fn Changes.are_all_ignored(self, ignored: Ignored) -> Bool {
  not @has_unseen and are_all_covered(@paths, ignored)
}

// All that's in `others` is in these too.
pub spec fn Changes.include(self, others: Changes) -> Bool {
  (every path in others.paths { @paths.has(path) }) and if others.has_unseen { @has_unseen }
}

fn Changes.need_build(self, ignored: Ignored) -> Bool {
  claim result == not @are_all_ignored(ignored)

  @has_unseen or is_any_uncovered(@paths, ignored)
}

// Each of these that isn't ignored is to one of the files.
fn Changes.are_just_to(self, files: Set<Text>, ignored: Ignored) -> Bool {
  claim result == every path in @paths { files.has(path) or ignored.covers(path) }

  @paths.all(path => files.has(path) or ignored.covers(path))
}

// One of these was ignored, and is now a source.
fn Changes.gain_a_source(self, before: Ignored, after: Ignored) -> Bool {
  @paths.any(path => before.covers(path) and is_source(after.marks, path))
}

pub fn Changes.add(edit self, more: Changes) {
  claim @include(old self) and @include(more)

  @appeared.add_all(more.appeared.filter(path => not @paths.has(path)))
  for path in more.paths { @gone.swap_remove(path) }
  @gone.add_all(more.gone)
  @paths.add_all(more.paths)
  @has_unseen = @has_unseen or more.has_unseen
}

// Returns the paths that came and went, in these changes and the ones that followed them.
pub fn Changes.temporary_with(self, later: Changes) -> List<Text> {
  var all = copy self
  all.add(later)
  all.appeared.intersection(all.gone).keys().sorted()
}

// A folder that's never quiet still gets built, after this many settling times.
const longest_settling = 10
const first_echo_delay = 1s
const longest_echo_delay = 1h

pub type Schedule {
  // How long the folder has to be quiet before a build.
  settle: Duration,
  pub readonly ignored: Ignored = Ignored {},
  // What has changed since the last build began. Ignored changes are kept too, so that they can be
  // blamed if the next build's result differs.
  pub readonly waiting: Changes,
  // What led to builds that were interrupted, which the next build answers for too.
  pub readonly unfinished: Changes = Changes {},
  // What changed during the last build, and is prompt or may become so as the user's choices
  // change.
  pub readonly candidates: Candidates = Candidates.empty(),
  pub readonly due: MonotonicTime?,
  // When the first change came, of those that came since the last build ended or are prompt.
  first_change: MonotonicTime? = none,
  // How long to wait before building changes that were made during a build.
  echo_delay: Duration = 0s,
}
  // No change that isn't ignored is left without a build that's due.
  claim @due is not none or @waiting.are_all_ignored(@ignored)
  claim @due is not none or every path in @waiting.paths { not is_source(@ignored.marks, path) }
  claim @echo_delay <= longest_echo_delay

  // A prompt change never waits as an echo, but only for the folder to settle.
  claim @first_change is not none
    or are_all_covered(@candidates.prompt_with(@ignored.marks), @ignored)
  claim if @first_change is some(first) {
    @due is some(due) and due <= first + max(@settle * 10, 0s)
  }

// Returns the paths that are prompt, or will be once they aren't ignored.
spec fn Schedule.prompt(self) -> Set<Text> { @candidates.prompt_with(@ignored.marks) }

// Nobody was watching until now, so a build is due at once.
pub fn Schedule.new(settle: Duration, now: MonotonicTime) -> Schedule {
  claim result.due == now and result.waiting.has_unseen and result.ignored.patterns.is_empty()

  Schedule { settle, waiting: Changes { has_unseen: true }, due: now, first_change: now }
}

// Takes in changes that were made while no build was running. Those to hush's own `logs` are echoes
// of an earlier build.
pub fn Schedule.note(edit self, changes: Changes, now: MonotonicTime, logs: Set<Text>) {
  claim @waiting.include(old @waiting) and @waiting.include(changes)
  claim @ignored == old @ignored and identical(@unfinished, old @unfinished)
  claim identical(@candidates, old @candidates)

  // However many changes follow the first, its build is put off for at most ten settling times.
  claim if changes.are_all_ignored(@ignored) {
    @due == old @due and @first_change == old @first_change
  } else if not changes.has_unseen and changes.are_just_to(logs, @ignored) {
    @due == (old @due else now + max(@settle, @echo_delay)) and @first_change == old @first_change
  } else {
    @first_change is some(first)
      and first == (old @first_change else now)
      and @due is some(due)
      and due <= first + @settle * 10
  }

  @waiting.add(changes)
  if not changes.need_build(@ignored) { return }
  if not changes.has_unseen and changes.are_just_to(logs, @ignored) {
    if @due is none { @due = now + max(@settle, @echo_delay) }
    return
  }

  first = @first_change else now
  @first_change = first
  @due = min(now + @settle, first + @settle * longest_settling)
}

// Changes that were being ignored, and no longer are, get their build. Those that have become
// prompt, or that a source mark has let go, don't wait for any echoes.
pub fn Schedule.ignore(edit self, take ignored: Ignored, now: MonotonicTime) {
  claim @ignored == old ignored
  claim identical(@waiting, old @waiting) and identical(@unfinished, old @unfinished)
  claim identical(@candidates, old @candidates)
  claim @due == old @due
    or ((old @due is none or not are_all_covered(@prompt(), @ignored)) and @due == now)
    or (@waiting.gain_a_source(old @ignored, @ignored) and @due == now)

  gains_a_source = @waiting.gain_a_source(@ignored, ignored)
  @ignored = ignored
  is_urgent = gains_a_source or is_any_uncovered(@candidates.prompt_with(@ignored.marks), @ignored)
  if (@due is none and @waiting.need_build(@ignored)) or (@first_change is none and is_urgent) {
    (@due, @first_change) = (now, now)
  }
}

// Returns the changes that the build answers for.
//
// A build that writes in the project sets off another, and so on without end. Its writes can't be
// told from a person's, so they're never dropped. But each such echo waits longer than the last.
pub fn Schedule.begin_build(edit self) -> Changes {
  claim result.include(old @waiting) and result.include(old @unfinished)
  claim identical(@unfinished, result) and @ignored == old @ignored

  // The waits grow until they're an hour long, and start again after any change that isn't an echo.
  claim if old @first_change is none {
    @echo_delay >= min(max(old @echo_delay * 4, 1s), 1h)
  } else {
    @echo_delay == 0s
  }

  @echo_delay = if @first_change is none {
    (@echo_delay * 4).clamp(first_echo_delay, longest_echo_delay)
  } else {
    0s
  }

  (@due, @first_change) = (none, none)
  @candidates = Candidates.empty()
  @unfinished.add(replace(edit @waiting, Changes {}))
  @unfinished
}

// What the watcher knows of a build once it has reported it.
pub data EndedBuild {
  has_finished: Bool,  // It wasn't interrupted.
  // What changed while its command ran, and the paths among that which may be prompt.
  during: Changes,
  candidates: Candidates,
  // What changed from then until just after the report, and the files that count as hush's own log.
  late: Changes,
  logs: Set<Text>,
}

spec fn EndedBuild.is_all_ignored(self, ignored: Ignored) -> Bool {
  @during.are_all_ignored(ignored) and @late.are_all_ignored(ignored)
}

// A person may have made a change: one is prompt, or came after the command and isn't to a log.
spec fn Schedule.has_likely_save(self, ended: EndedBuild) -> Bool {
  not are_all_covered(@prompt(), @ignored) or not ended.late.are_just_to(ended.logs, @ignored)
}

pub fn Schedule.end_build(edit self, ended: EndedBuild, now: MonotonicTime) {
  claim @waiting.include(old @waiting)
    and @waiting.include(ended.during)
    and @waiting.include(ended.late)
  claim ended.has_finished or identical(@unfinished, old @unfinished)
  claim @ignored == old @ignored and identical(@candidates, ended.candidates.without(ended.logs))

  // A likely save waits for the settling time. With none, the changes wait as echoes.
  claim if @has_likely_save(ended) {
    @due == now + @settle and @first_change == now
  } else if not ended.is_all_ignored(@ignored) {
    @due is some(due) and due >= now + old @echo_delay and @first_change is none
  }

  // Even among echoes, a change that's made during a build waits for at most an hour.
  claim if not ended.is_all_ignored(@ignored) {
    @due is some(due) and due <= now + max(@settle, 1h)
  }

  if ended.has_finished { @unfinished = Changes {} }
  @waiting.add(ended.during)
  @waiting.add(ended.late)

  // The history shows each report as a save of the log between builds, so the count can't tell that
  // a log isn't prompt.
  @candidates = ended.candidates.without(ended.logs)
  has_prompt = is_any_uncovered(@candidates.prompt_with(@ignored.marks), @ignored)
  if has_prompt or not ended.late.are_just_to(ended.logs, @ignored) {
    (@due, @first_change) = (now + @settle, now)
  } else if ended.during.need_build(@ignored) or ended.late.need_build(@ignored) {
    (@due, @first_change) = (now + max(@settle, @echo_delay), none)
  }
}
