// Works out what would have happened if some patterns had been ignored all along.
import ./history { Build, effect_of, was_useless }
import ./marks { Mark, is_source }
import ./patterns { Pattern, any_covers }

// The builds that wouldn't have run, each given by its position in the history.
pub data Replay {
  saved: List<Size> = [],     // They were useless.
  unproven: List<Size> = [],  // They failed, were interrupted or changed a result.
}

// A build wouldn't have run if everything that led to it had been ignored. A source never is.
pub spec fn is_prevented(build: Build, marks: [Mark], ignored: [Pattern]) -> Bool {
  not build.has_unseen_changes and build.changes.size > 0 and every path in build.changes {
    not is_source(marks, path) and any pattern in ignored { pattern.covers(path) }
  }
}

pub spec fn is_saved(builds: [Build], at: Int, marks: [Mark], ignored: [Pattern]) -> Bool {
  was_useless(builds, at) and is_prevented(builds[at], marks, ignored)
}

// Whether the positions are just those of the builds from `first` on that would have been saved,
// each once.
pub spec fn are_the_savings(
  positions: [Size],
  builds: [Build],
  marks: [Mark],
  ignored: [Pattern],
  first: Size,
) -> Bool {
  (every at in positions { at >= first and is_saved(builds, at, marks, ignored) })
    and (every at in first..builds.size {
      if is_saved(builds, at, marks, ignored) { positions.has(at) }
    })
    and every i in 1..positions.size { positions[i - 1] < positions[i] }
}

// Replays the builds from the position `first` on.
pub fn replay(builds: [Build], marks: [Mark], ignored: [Pattern], first: Size) -> Replay {
  claim are_the_savings(result.saved, builds, marks, ignored, first)
  claim every at in result.saved { at < builds.size and builds[at].outcome is :succeeded(_) }

  // The user is warned of every other build that would have been skipped.
  claim every at: Size {
    result.unproven.has(at)
      == (first <= at < builds.size
        and is_prevented(builds[at], marks, ignored)
        and not was_useless(builds, at))
  }

  var saved = List<Size>(), unproven = List<Size>()
  for at in first..builds.size {
    if not would_skip(builds[at], marks, ignored) { continue }
    if effect_of(builds, at) is :useless { saved.push(at) } else { unproven.push(at) }
  }

  Replay { saved, unproven }
}

fn would_skip(build: Build, marks: [Mark], ignored: [Pattern]) -> Bool {
  claim result == is_prevented(build, marks, ignored)

  not build.has_unseen_changes
    and not build.changes.is_empty()
    and build.changes.all(path => any_covers(ignored, path) and not is_source(marks, path))
}

spec fn milliseconds_of(builds: [Build], positions: [Size]) -> Int {
  positions.sum(at => builds.get(at)?.milliseconds else 0)
}

const a_thousand_years = 1000 * 366 * 24 * 3_600_000

// Returns how long those builds took in all.
pub fn time_of(builds: [Build], positions: [Size]) -> Duration {
  require every at in positions { at < builds.size }

  // A Duration stops counting at some point, which is after more than a thousand years.
  claim if milliseconds_of(builds, positions) <= a_thousand_years {
    result.micros() == 1000 * milliseconds_of(builds, positions)
  }

  var total = 0s
  for at in positions { total += Duration.from_ms(builds[at].milliseconds) }

  total
}
