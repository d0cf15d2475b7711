import ./samples { Step, as_watched, builds_from, builds_of, watched_builds_from }

fn with_strikes(lines: [Text], positions: [Size]) -> List<Build> {
  apply(builds_of(lines), Set.of(positions))
}

test "a struck build's changes pass on as far as the next that finished" {
  expect with_strikes(["d = v2", "c = stops", "b d = v3", "a = fails", "e = v4"], [1, 3])
    == builds_of(["d = stops", "c d = stops", "b d = stops", "a b d = fails", "e = v4"])
}

// Otherwise the next change would take the blame for whatever wasn't seen.
test "so do its unseen changes" {
  expect with_strikes(["? = v1", "? = v2", "a.swp = v2", "a.swp = v2"], [1])
    == builds_of(["? = v1", "? = stops", "? a.swp = v2", "a.swp = v2"])
}

test "they pass on over a restart" {
  expect with_strikes(["a = stops", "? = v2"], [1]) == builds_of(["a = stops", "? a = v2"])
}

test "a name that isn't UTF-8 goes in byte order too" {
  odd = system.decode_file_name([0x80])
  expect with_strikes(["é = v1", "z {odd} = v1"], [1])[2].changes == ["z", odd, "é"]
}

test "a path stays temporary unless either build has it as a lasting change" {
  var builds = builds_of(["a b c d = v2", "b c d e = v2"])
  builds[1].temporary = ["a", "b", "c"]
  builds[2].temporary = ["b", "d", "e"]
  expect apply(builds, Set.of([1]))[2].temporary.sorted() == ["a", "b", "e"]
}

test "one that went while the struck build ran stays temporary, though the next only saw it go" {
  var builds = builds_of(["a.c sed1 + sed1 = v2", "sed1 = v2"])
  builds[1].temporary = ["sed1"]
  expect apply(builds, Set.of([1]))[2].temporary == ["sed1"]
}

test "the history is what a watcher would have recorded had they been interrupted" (
  drawn: List<(Step, Bool)>,
) {
  steps = drawn.map(((step, _)) => step)
  var struck = Set<Size>(), stopped = builds_from(steps), is_unseen = false
  for at in 1..stopped.size {
    edit build = stopped[at]
    if is_unseen { build.has_unseen_changes = true }
    if drawn[at - 1].1 {
      struck.add(at)
      build.outcome = :interrupted
    }

    is_unseen = build.has_unseen_changes and build.outcome is :interrupted
  }

  expect apply(watched_builds_from(steps), struck) == as_watched(stopped)
}
