// Works out what would have happened if some patterns had been ignored all along.
import ./history { Build, effect_of, was_useless }
import ./patterns { Pattern, any_covers }

// The builds that wouldn't have run, each given by its position in the history.
pub data Replay {
  saved: List<Size> = [],     // They were useless.
  unproven: List<Size> = [],  // They failed, were interrupted or changed a result.
}

// A build wouldn't have run if everything that led to it had been ignored.
pub spec fn is_prevented(build: Build, ignored: [Pattern]) -> Bool {
  not build.has_unseen_changes and build.changes.size > 0 and every path in build.changes {
    any pattern in ignored { pattern.covers(path) }
  }
}

pub fn replay(builds: [Build], ignored: [Pattern]) -> Replay {
  claim result.saved == range_list(0, builds.size).filter(at => {
    is_prevented(builds[at], ignored) and was_useless(builds, at)
  })

  claim result.unproven == range_list(0, builds.size).filter(at => {
    is_prevented(builds[at], ignored) and not was_useless(builds, at)
  })

  claim every at in result.saved { builds[at].outcome is :succeeded(_) }

  var found = Replay {}
  for at, build in builds {
    if not would_skip(build, ignored) { continue }
    if effect_of(builds, at) is :useless { found.saved.push(at) } else { found.unproven.push(at) }
  }

  found
}

fn would_skip(build: Build, ignored: [Pattern]) -> Bool {
  claim result == is_prevented(build, ignored)

  not build.has_unseen_changes
    and not build.changes.is_empty()
    and build.changes.all(path => any_covers(ignored, path))
}

// Returns how long those builds took in all.
pub fn time_of(builds: [Build], positions: [Size]) -> Duration {
  var total = 0s
  for at in positions { total += Duration.from_ms(builds[at].milliseconds) }
  total
}
