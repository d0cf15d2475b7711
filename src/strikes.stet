// The builds that the user has struck. They're kept apart from the record, which never changes.
import json { Json }
import system
import ./history { Build }
import ./stored

// `at` is the build's position in the history.
pub data Strike { at: Size }

pub Strike is Json { is_saved = true }

// The build at `from` is struck, and none has finished since, before the one at `at`.
spec fn is_owed(recorded: [Build], struck: Set<Size>, from: Int, at: Int) -> Bool {
  0 <= from < at <= recorded.size and struck.has(from) and every between in from + 1..at {
    struck.has(between) or recorded[between].outcome is :interrupted
  }
}

// This is how the recorded build at `at` counts, given the strikes.
spec fn counts_as(build: Build, recorded: [Build], struck: Set<Size>, at: Int) -> Bool {
  own = recorded[at]
  build.outcome == (if struck.has(at) { :interrupted } else { own.outcome })
    and build.during == own.during
    and build.milliseconds == own.milliseconds
    and build.has_unseen_changes == (own.has_unseen_changes or owes_unseen(recorded, struck, at))
    and every path: Text {
      build.changes.has(path) == (own.changes.has(path) or owes(recorded, struck, at, path))
    }
}

spec fn owes(recorded: [Build], struck: Set<Size>, at: Int, path: Text) -> Bool {
  any from in 0..at {
    is_owed(recorded, struck, from, at) and recorded[from].changes.has(path)
  }
}

spec fn owes_unseen(recorded: [Build], struck: Set<Size>, at: Int) -> Bool {
  any from in 0..at {
    is_owed(recorded, struck, from, at) and recorded[from].has_unseen_changes
  }
}

// Returns the history as it's judged. A struck build is interrupted there, and so its changes pass
// on as far as the next build that finished.
pub fn apply(take builds: List<Build>, struck: Set<Size>) -> List<Build> {
  claim result.size == (old builds).size
  claim every at, build in result { counts_as(build, old builds, struck, at) }
  claim if struck.is_empty() { result == old builds }

  var owed: Build? = none
  for at, edit build in builds {
    invariant every later in at..builds.size { builds[later] == (old builds)[later] }
    invariant every done in 0..at { counts_as(builds[done], old builds, struck, done) }
    invariant owes_unseen(old builds, struck, at)
      == (owed is some(last) and last.has_unseen_changes)
    invariant every path: Text {
      owes(old builds, struck, at, path) == (owed is some(last) and last.changes.has(path))
    }

    if owed is some(earlier) { answer_for(edit build, earlier) }
    if struck.has(at) {
      build.outcome = :interrupted
      owed = build
    } else if build.outcome is not :interrupted {
      owed = none
    }
  }

  builds
}

// A path stays temporary unless either build saw it change and last.
fn answer_for(edit build: Build, earlier: Build) {
  claim every path: Text {
    build.changes.has(path) == ((old build.changes).has(path) or earlier.changes.has(path))
  }

  claim build.has_unseen_changes == (old build.has_unseen_changes or earlier.has_unseen_changes)

  own = Set.of(build.changes).difference(Set.of(earlier.during)).union(Set.of(build.during))
  lasting = own.difference(Set.of(build.temporary))
  lasted_before = Set.of(earlier.changes).difference(Set.of(earlier.temporary))
  build.temporary = Set.of(build.temporary + earlier.temporary)
    .keys()
    .filter(path => not lasting.has(path) and not lasted_before.has(path))
  build.changes =
    Set.of(earlier.changes + build.changes).keys().sorted_by(path => system.raw_name_bytes(path))
  build.has_unseen_changes = build.has_unseen_changes or earlier.has_unseen_changes
}

// Returns the positions of the struck builds.
pub fn load() -> Set<Size> { positions_of(stored.load<Strike>(:strikes)) }

// Strikes or restores the builds at these positions.
pub fn set_struck(positions: Set<Size>, is_struck: Bool) {
  stored.update<Strike>(:strikes, saved => {
    before = positions_of(saved)
    after = if is_struck { before.union(positions) } else { before.difference(positions) }
    saved = after.keys().sorted().map(at => Strike { at })
  })
}

fn positions_of(strikes: [Strike]) -> Set<Size> { Set.of(strikes.map(strike => strike.at)) }
