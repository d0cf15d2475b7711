fn changes_to(paths: [Text]) -> Changes { Changes { paths: Set.of(paths) } }

// A build during which these changes came, none of them prompt, and after which none did.
fn ended(during: Changes, has_finished: Bool = true) -> EndedBuild {
  EndedBuild { has_finished, during, candidates: Candidates.empty(), late: Changes {}, logs: Set() }
}

// Returns a schedule whose first build is over.
fn idle(now: MonotonicTime) -> Schedule {
  var schedule = Schedule.new(200ms, now)
  expect schedule.due == now and schedule.begin_build().has_unseen
  schedule.end_build(ended(Changes {}), now)
  expect schedule.due is none
  schedule
}

test "a build waits for quiet, but not forever" {
  start = Clock.monotonic()
  var schedule = idle(start)
  for tick in 0..30 {
    schedule.note(changes_to(["a"]), start + 100ms * tick, Set())
    expect schedule.due == start + min(100ms * tick + 200ms, 2s)
  }
}

test "an interrupted build's changes pass to the next" {
  now = Clock.monotonic()
  var schedule = idle(now)
  for (path, has_finished, expected) in [("a", false, "a"), ("b", true, "a b"), ("c", true, "c")] {
    schedule.note(changes_to([path]), now, Set())
    expect schedule.begin_build().paths.keys().join(" ") == expected
    schedule.end_build(ended(Changes {}, has_finished), now)
    expect schedule.due is none
  }
}

test "echoes slow down until something changes between builds" {
  now = Clock.monotonic()
  var schedule = idle(now)
  for _ in 0..2 {
    schedule.note(changes_to(["a"]), now, Set())
    for delay in [200ms, 1s, 4s, 16s, 64s, 256s, 1024s, 1h, 1h] {
      _ = schedule.begin_build()
      schedule.end_build(ended(changes_to(["build.log"])), now)
      expect schedule.due == now + delay
    }
  }
}

test "what changes after a build's command waits as an echo only if it's all to logs" {
  now = Clock.monotonic()
  var schedule = idle(now)
  schedule.ignore(Ignored { patterns: [:suffix(".tmp")] }, now)
  _ = schedule.begin_build()
  (late, delay) = each(("a.log", 1s), ("a.log a.tmp", 1s), ("a.c", 200ms), ("a.log a.c", 200ms))
  changes = changes_to(late.words().map(path => Text(path)))
  schedule.end_build(
    EndedBuild { ..ended(Changes {}), late: changes, logs: Set.of(["a.log"]) },
    now,
  )
  expect schedule.due == now + delay and schedule.waiting == changes
}

test "an ignored change starts no build, but is part of the next" {
  now = Clock.monotonic()
  var schedule = idle(now)
  schedule.ignore(Ignored { patterns: [:suffix(".log")] }, now)
  schedule.note(changes_to(["a.log"]), now, Set())
  expect schedule.due is none

  schedule.note(changes_to(["a.c"]), now, Set())
  expect schedule.begin_build() == changes_to(["a.log", "a.c"])
  schedule.end_build(ended(changes_to(["b.log"])), now)
  expect schedule.due is none

  schedule.ignore(Ignored {}, now)
  expect schedule.due == now
}

table Event | changes: Changes {
  create    | Changes { paths: Set.of(["a"]), appeared: Set.of(["a"]) }
  write     | Changes { paths: Set.of(["a"]) }
  remove    | Changes { paths: Set.of(["a"]), gone: Set.of(["a"]) }
}

test "a path is temporary if it first appeared, and last went" (events: List<Event>, last: Event) {
  var changes = Changes {}
  for event in events { changes.add(event.changes) }
  is_temporary = events.first() == :create and last == :remove
  expect changes.temporary_with(last.changes).has("a") == is_temporary
}
