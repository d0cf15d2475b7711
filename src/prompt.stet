// Tells which changes during a build are prompt: likely to be a person's, and so built without the
// growing waits of the build's own writes.
import ./facts { Count, times_between, times_during }
import ./history { Build }
import ./marks { Mark, is_source, role_of }

// In telling whether it's prompt, a source gets one extra change between builds. But a build can
// make up new names without end, so the source has to be among the paths that were there
// `at_start`, when the watcher started, or else have changed between builds.
spec fn saves_between(builds: [Build], marks: [Mark], at_start: Set<Text>, path: Text) -> Int {
  times = times_between(builds, builds.size, path)
  times + if is_source(marks, path) and (at_start.has(path) or times > 0) { 1 } else { 0 }
}

// A change to the path during a build is prompt, unless it's ignored or is hush's own report.
pub spec fn may_be_prompt(builds: [Build], marks: [Mark], at_start: Set<Text>, path: Text) -> Bool {
  role_of(marks, path) != :generated
    and times_during(builds, path) <= 10 * saves_between(builds, marks, at_start, path)
}

// One save between builds allows this many during them.
const prompt_changes_per_save = 10

// Returns those of the paths whose changes may be prompt.
pub fn prompt_among(
  paths: Set<Text>,
  builds: [Build],
  marks: [Mark],
  at_start: Set<Text>,
) -> Set<Text> {
  claim every path: Text {
    result.has(path) == (paths.has(path) and may_be_prompt(builds, marks, at_start, path))
  }

  // No mark hurries a path that a build may have just made up.
  claim every path in result {
    at_start.has(path)
      or times_between(builds, builds.size, path) > 0
      or times_during(builds, path) == 0
  }

  if paths.is_empty() { return Set() }
  counts = facts.count_changes(builds)
  paths.filter(path => {
    count = counts.get(path) else Count { during: 0, between: 0 }
    has_extra = is_source(marks, path) and (at_start.has(path) or count.between > 0)
    saves = count.between + if has_extra { 1 } else { 0 }
    role_of(marks, path) != :generated and count.during <= prompt_changes_per_save * saves
  })
}
