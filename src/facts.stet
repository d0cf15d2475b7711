// What the history shows about each path, with no guessing.
import ./history { Build, changed_result, effect_of, was_useless }
import ./marks { Mark, is_source, role_of }

// The build changed a result, and nothing but this path changed before it or while it ran.
pub spec fn changed_result_alone(builds: [Build], at: Int, path: Text) -> Bool {
  changed_result(builds, at)
    and (every other in builds[at].changes { other == path })
    and every other in builds[at].during { other == path }
}

pub spec fn is_known_to_matter(builds: [Build], path: Text) -> Bool {
  any at in 0..builds.size { changed_result_alone(builds, at, path) }
}

pub spec fn led_to_useless_build(builds: [Build], path: Text) -> Bool {
  any at in 0..builds.size { was_useless(builds, at) and builds[at].changes.has(path) }
}

// The path led to a useless build in which none of the changes is known to matter.
pub spec fn was_useless_apart(builds: [Build], path: Text) -> Bool {
  any at in 0..builds.size {
    was_useless(builds, at)
      and builds[at].changes.has(path)
      and every other in builds[at].changes { not is_known_to_matter(builds, other) }
  }
}

// A build also answers for what changed during the one before it, and for what led to that one if
// it was interrupted. Those aren't new changes.
spec fn changed_just_before(builds: [Build], at: Int, path: Text) -> Bool {
  0 <= at < builds.size
    and builds[at].changes.has(path)
    and if at > 0 {
      not builds[at - 1].during.has(path)
        and not (builds[at - 1].outcome is :interrupted and builds[at - 1].changes.has(path))
    }
}

// How often the path changed between builds, before the one at `end`.
spec fn times_between(builds: [Build], end: Int, path: Text) -> Int {
  range_list(0, end).count(at => changed_just_before(builds, at, path))
}

spec fn times_during(builds: [Build], path: Text) -> Int {
  builds.count(build => build.during.has(path))
}

spec fn mostly_changed_between(builds: [Build], path: Text) -> Bool {
  times_between(builds, builds.size, path) >= times_during(builds, path)
}

pub spec fn is_hand_edited(builds: [Build], marks: [Mark], path: Text) -> Bool {
  opaque
  match role_of(marks, path) {
    some(:source) => true
    some(:generated) => false
    none => mostly_changed_between(builds, path)
  }
}

// In telling whether it's prompt, a source gets one extra change between builds. But a build can
// make up new names without end, so the source has to be among the paths that were there
// `at_start`, when the watcher started, or else have changed between builds.
spec fn saves_between(builds: [Build], marks: [Mark], at_start: Set<Text>, path: Text) -> Int {
  times = times_between(builds, builds.size, path)
  times + if is_source(marks, path) and (at_start.has(path) or times > 0) { 1 } else { 0 }
}

// A change to the path during a build is prompt, unless it's ignored or is hush's own report.
pub spec fn may_be_prompt(builds: [Build], marks: [Mark], at_start: Set<Text>, path: Text) -> Bool {
  role_of(marks, path) != :generated
    and times_during(builds, path) <= 10 * saves_between(builds, marks, at_start, path)
}

// The build before passed this change on, and it isn't hand-edited, so that build may have made it.
pub spec fn is_echo(builds: [Build], marks: [Mark], at: Int, path: Text) -> Bool {
  builds[at].changes.has(path)
    and not changed_just_before(builds, at, path)
    and not is_hand_edited(builds, marks, path)
}

// Returns the paths that are known to have changed a result, each with the position of the last
// build that shows it.
pub fn important_paths(builds: [Build]) -> Map<Text, Size> {
  claim every path: Text { result.has(path) == is_known_to_matter(builds, path) }

  var found = Map<Text, Size>()
  for at, build in builds {
    if effect_of(builds, at) is not :changed { continue }
    path = build.changes[0]
    if build.changes.all(other => other == path) and build.during.all(other => other == path) {
      found[path] = at
    }
  }

  found
}

// Returns the paths that the build shows to have made no difference. A source is never cleared.
//
// A path that changed during the build before may have been read by that one, and have had its
// effect there. So it only counts if that build was useless too.
pub fn paths_cleared_by(builds: [Build], sources: Set<Text>, at: Size) -> List<Text> {
  require at < builds.size
  claim every path in result { was_useless(builds, at) and builds[at].changes.has(path) }

  if effect_of(builds, at) is not :useless { return [] }
  changes = builds[at].changes.filter(path => not sources.has(path))
  if effect_of(builds, at - 1) is :useless { return changes }
  raced = Set.of(builds[at - 1].during)
  changes.filter(path => not raced.has(path))
}

// Returns the paths that some build has cleared, each with the number of such builds.
pub fn cleared_paths(builds: [Build], sources: Set<Text>) -> Map<Text, Int> {
  claim every path, _ in result { led_to_useless_build(builds, path) }

  var found = Map<Text, Int>()
  for at in 0..builds.size {
    invariant every path, _ in found { led_to_useless_build(builds, path) }

    for path in paths_cleared_by(builds, sources, at) { found.increment(path) }
  }

  found
}

// Returns the paths that some build has cleared with no important path among its changes.
pub fn cleared_apart(builds: [Build], sources: Set<Text>, important: Map<Text, Size>) -> Set<Text> {
  proved require every path: Text { important.has(path) == is_known_to_matter(builds, path) }
  claim every path in result { was_useless_apart(builds, path) }

  var found = Set<Text>()
  for at, build in builds {
    if build.changes.any(path => important.has(path)) { continue }
    found.extend(paths_cleared_by(builds, sources, at))
  }

  found
}

// Tells which paths are hand-edited.
pub type HandEdited { marks: [Mark], mostly_during: Set<Text> }

pub fn HandEdited.of(builds: [Build], marks: [Mark]) -> HandEdited {
  claim every path: Text { result.has(path) == is_hand_edited(builds, marks, path) }

  HandEdited { marks, mostly_during: mostly_changed_during_builds(builds) }
}

pub fn HandEdited.has(self, path: Text) -> Bool {
  if role_of(@marks, path) is some(role) { role is :source } else { not @mostly_during.has(path) }
}

// Builds probably write these paths.
fn mostly_changed_during_builds(builds: [Build]) -> Set<Text> {
  claim every path: Text { result.has(path) == not mostly_changed_between(builds, path) }

  changed_more_during_builds(builds, [], Set(), 1)
}

// Returns the paths that have changed during builds, and never between them.
pub fn only_changed_during_builds(builds: [Build]) -> Set<Text> {
  claim every path: Text {
    result.has(path)
      == ((any build in builds { build.during.has(path) })
        and every at in 0..builds.size { not changed_just_before(builds, at, path) })
  }

  var during = Set<Text>(), between = Set<Text>()
  for at, build in builds {
    invariant every path: Text {
      between.has(path) == any done in 0..at { changed_just_before(builds, done, path) }
    }

    during.extend(build.during)
    between.add_all(changes_just_before(builds, at))
  }

  during.difference(between)
}

// One save between builds allows this many during them.
const prompt_changes_per_save = 10

// Returns those of the paths whose changes may be prompt.
pub fn prompt_among(
  paths: Set<Text>,
  builds: [Build],
  marks: [Mark],
  at_start: Set<Text>,
) -> Set<Text> {
  claim every path: Text {
    result.has(path) == (paths.has(path) and may_be_prompt(builds, marks, at_start, path))
  }

  // No mark hurries a path that a build may have just made up.
  claim every path in result {
    at_start.has(path)
      or times_between(builds, builds.size, path) > 0
      or times_during(builds, path) == 0
  }

  if paths.is_empty() { return Set() }
  paths
    .filter(path => role_of(marks, path) != :generated)
    .difference(changed_more_during_builds(builds, marks, at_start, prompt_changes_per_save))
}

// Returns the paths that have changed during builds over `factor` times as often as between them.
fn changed_more_during_builds(
  builds: [Build],
  marks: [Mark],
  at_start: Set<Text>,
  factor: Size,
) -> Set<Text> {
  claim every path: Text {
    result.has(path)
      == (times_during(builds, path) > factor * saves_between(builds, marks, at_start, path))
  }

  // Only the paths that have changed during a build are counted, as there are far fewer of them.
  var during = Map<Text, Int>(), between = Map<Text, Int>()
  for at, build in builds {
    invariant every path: Text {
      (during.get(path) else 0) == times_during(builds[..at], path)
    }

    for path in Set.of(build.during) { during.increment(path) }
  }

  for at, build in builds {
    invariant every path, _ in during {
      (between.get(path) else 0) == times_between(builds, at, path)
    }

    if not build.changes.any(path => during.has(path)) { continue }
    fresh = changes_just_before(builds, at)
    for path in fresh {
      invariant every other, _ in during {
        (between.get(other) else 0)
          == times_between(builds, at, other)
            + if fresh.has(other) and not _rest.has(other) { 1 } else { 0 }
      }

      if during.has(path) { between.increment(path) }
    }
  }

  during.retain((path, count) => {
    times = between.get(path) else 0
    has_extra = is_source(marks, path) and (at_start.has(path) or times > 0)
    count > factor * (times + if has_extra { 1 } else { 0 })
  })

  Set.of(during.keys())
}

// Returns the build's changes that the one before it didn't pass on.
pub fn changes_just_before(builds: [Build], at: Size) -> Set<Text> {
  require at < builds.size
  claim every path: Text { result.has(path) == changed_just_before(builds, at, path) }

  var passed_on = Set<Text>()
  if at > 0 {
    before = builds[at - 1]
    passed_on.extend(before.during)
    if before.outcome is :interrupted { passed_on.extend(before.changes) }
  }

  Set.of(builds[at].changes).difference(passed_on)
}
