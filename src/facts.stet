// What the history shows about each path, with no guessing.
import ./history { Build, changed_result, effect_of, was_useless }
import ./marks { Mark, role_of }

// The build changed a result, and nothing but this path changed before it or while it ran.
pub spec fn changed_result_alone(builds: [Build], at: Int, path: Text) -> Bool {
  changed_result(builds, at)
    and (every other in builds[at].changes { other == path })
    and every other in builds[at].during { other == path }
}

pub spec fn is_known_to_matter(builds: [Build], path: Text) -> Bool {
  any at in 0..builds.size { changed_result_alone(builds, at, path) }
}

pub spec fn led_to_useless_build(builds: [Build], path: Text) -> Bool {
  any at in 0..builds.size { was_useless(builds, at) and builds[at].changes.has(path) }
}

// The path led to a useless build in which none of the changes is known to matter.
pub spec fn was_useless_apart(builds: [Build], path: Text) -> Bool {
  any at in 0..builds.size {
    was_useless(builds, at)
      and builds[at].changes.has(path)
      and every other in builds[at].changes { not is_known_to_matter(builds, other) }
  }
}

// A build also answers for what changed during the one before it, and for what led to that one if
// it was interrupted. Those aren't new changes.
spec fn changed_just_before(builds: [Build], at: Int, path: Text) -> Bool {
  0 <= at < builds.size
    and builds[at].changes.has(path)
    and if at > 0 {
      not builds[at - 1].during.has(path)
        and not (builds[at - 1].outcome is :interrupted and builds[at - 1].changes.has(path))
    }
}

// How often the path changed between builds, before the one at `end`.
pub spec fn times_between(builds: [Build], end: Int, path: Text) -> Int {
  range_list(0, end).count(at => changed_just_before(builds, at, path))
}

pub spec fn times_during(builds: [Build], path: Text) -> Int {
  builds.count(build => build.during.has(path))
}

spec fn mostly_changed_between(builds: [Build], path: Text) -> Bool {
  times_between(builds, builds.size, path) >= times_during(builds, path)
}

pub spec fn is_hand_edited(builds: [Build], marks: [Mark], path: Text) -> Bool {
  opaque
  match role_of(marks, path) {
    some(:source) => true
    some(:generated) => false
    none => mostly_changed_between(builds, path)
  }
}

// The build before passed this change on, and it isn't hand-edited, so that build may have made it.
pub spec fn is_echo(builds: [Build], marks: [Mark], at: Int, path: Text) -> Bool {
  builds[at].changes.has(path)
    and not changed_just_before(builds, at, path)
    and not is_hand_edited(builds, marks, path)
}

// Returns the paths that are known to have changed a result, each with the position of the last
// build that shows it.
pub fn important_paths(builds: [Build]) -> Map<Text, Size> {
  claim every path: Text { result.has(path) == is_known_to_matter(builds, path) }

  var found = Map<Text, Size>()
  for at, build in builds {
    if effect_of(builds, at) is not :changed { continue }
    path = build.changes[0]
    if build.changes.all(other => other == path) and build.during.all(other => other == path) {
      found[path] = at
    }
  }

  found
}

// Returns the paths that the build shows to have made no difference. A source is never cleared.
//
// A path that changed during the build before may have been read by that one, and have had its
// effect there. So it only counts if that build was useless too.
pub fn paths_cleared_by(builds: [Build], sources: Set<Text>, at: Size) -> List<Text> {
  require at < builds.size
  claim every path in result { was_useless(builds, at) and builds[at].changes.has(path) }

  if effect_of(builds, at) is not :useless { return [] }
  changes = builds[at].changes.filter(path => not sources.has(path))
  if effect_of(builds, at - 1) is :useless { return changes }
  raced = Set.of(builds[at - 1].during)
  changes.filter(path => not raced.has(path))
}

// Returns the paths that some build has cleared, each with the number of such builds.
pub fn cleared_paths(builds: [Build], sources: Set<Text>) -> Map<Text, Int> {
  claim every path, _ in result { led_to_useless_build(builds, path) }

  var found = Map<Text, Int>()
  for at in 0..builds.size {
    invariant every path, _ in found { led_to_useless_build(builds, path) }

    for path in paths_cleared_by(builds, sources, at) { found.increment(path) }
  }

  found
}

// Returns the paths that some build has cleared with no important path among its changes.
pub fn cleared_apart(builds: [Build], sources: Set<Text>, important: Map<Text, Size>) -> Set<Text> {
  proved require every path: Text { important.has(path) == is_known_to_matter(builds, path) }
  claim every path in result { was_useless_apart(builds, path) }

  var found = Set<Text>()
  for at, build in builds {
    if build.changes.any(path => important.has(path)) { continue }
    found.extend(paths_cleared_by(builds, sources, at))
  }

  found
}

// Tells which paths are hand-edited.
pub type HandEdited { marks: [Mark], mostly_during: Set<Text> }

pub fn HandEdited.of(builds: [Build], marks: [Mark]) -> HandEdited {
  claim every path: Text { result.has(path) == is_hand_edited(builds, marks, path) }

  HandEdited { marks, mostly_during: mostly_changed_during_builds(builds) }
}

pub fn HandEdited.has(self, path: Text) -> Bool {
  if role_of(@marks, path) is some(role) { role is :source } else { not @mostly_during.has(path) }
}

// Builds probably write these paths.
fn mostly_changed_during_builds(builds: [Build]) -> Set<Text> {
  claim every path: Text { result.has(path) == not mostly_changed_between(builds, path) }

  var counts = count_changes(builds)
  counts.retain((_, count) => count.during > count.between)
  Set.of(counts.keys())
}

// Returns the paths that have changed during builds, and never between them.
pub fn only_changed_during_builds(builds: [Build]) -> Set<Text> {
  claim every path: Text {
    result.has(path)
      == ((any build in builds { build.during.has(path) })
        and every at in 0..builds.size { not changed_just_before(builds, at, path) })
  }

  var counts = count_changes(builds)
  counts.retain((_, count) => count.between == 0)
  Set.of(counts.keys())
}

// How often a path has changed during builds, and between them.
pub data Count { during: Int, between: Int }

// Counts the changes of each path that has changed during a build. The other paths are far more,
// and no rule needs their counts.
pub fn count_changes(builds: [Build]) -> Map<Text, Count> {
  claim every path: Text { result.has(path) == (times_during(builds, path) > 0) }
  claim every path, count in result {
    count.during == times_during(builds, path)
      and count.between == times_between(builds, builds.size, path)
  }

  during = count_during(builds)
  var between = Map<Text, Int>()
  for at, build in builds {
    invariant every path, _ in during {
      (between.get(path) else 0) == times_between(builds, at, path)
    }

    if not build.changes.any(path => during.has(path)) { continue }
    fresh = changes_just_before(builds, at)
    for path in fresh {
      invariant every other, _ in during {
        (between.get(other) else 0)
          == times_between(builds, at, other)
            + if fresh.has(other) and not _rest.has(other) { 1 } else { 0 }
      }

      if during.has(path) { between.increment(path) }
    }
  }

  var counts = Map<Text, Count>()
  for path, times in during {
    counts[path] = Count { during: times, between: between.get(path) else 0 }
  }

  counts
}

fn count_during(builds: [Build]) -> Map<Text, Int> {
  claim every path: Text { (result.get(path) else 0) == times_during(builds, path) }
  claim every _, times in result { times > 0 }

  var counts = Map<Text, Int>()
  for at, build in builds {
    invariant every path: Text {
      (counts.get(path) else 0) == times_during(builds[..at], path)
    }

    changed = Set.of(build.during)
    for path in changed {
      invariant every other: Text {
        (counts.get(other) else 0)
          == times_during(builds[..at], other)
            + if changed.has(other) and not _rest.has(other) { 1 } else { 0 }
      }

      counts.increment(path)
    }
  }

  counts
}

// Returns the build's changes that the one before it didn't pass on.
pub fn changes_just_before(builds: [Build], at: Size) -> Set<Text> {
  require at < builds.size
  claim every path: Text { result.has(path) == changed_just_before(builds, at, path) }

  var passed_on = Set<Text>()
  if at > 0 {
    before = builds[at - 1]
    passed_on.extend(before.during)
    if before.outcome is :interrupted { passed_on.extend(before.changes) }
  }

  Set.of(builds[at].changes).difference(passed_on)
}
