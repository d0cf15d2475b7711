// Tells which changes during a build are prompt: likely to be a person's, and so built without the
// growing waits of the build's own writes.
import ./facts { times_between, times_during }
import ./history { Build }
import ./marks { Mark, is_source, role_of }

// In telling whether it's prompt, a source gets one extra change between builds. But a build can
// make up new names without end, so the source has to be among the paths that were there
// `at_start`, when the watcher started, or else have changed between builds.
spec fn saves_between(builds: [Build], marks: [Mark], at_start: Set<Text>, path: Text) -> Int {
  times = times_between(builds, builds.size, path)
  times + if is_source(marks, path) and (at_start.has(path) or times > 0) { 1 } else { 0 }
}

// A change to the path during a build is prompt, unless it's ignored or is hush's own report.
pub spec fn may_be_prompt(builds: [Build], marks: [Mark], at_start: Set<Text>, path: Text) -> Bool {
  role_of(marks, path) != :generated
    and times_during(builds, path) <= 10 * saves_between(builds, marks, at_start, path)
}

// One save between builds allows this many during them.
const prompt_changes_per_save = 10

// The paths that changed during a build, and that the history allows to be prompt. Which of them
// are prompt depends on the marks, which may change while they wait.
pub type Candidates {
  paths: Set<Text> = Set(),
  need_source_mark: Set<Text> = Set(),  // those that need a source's extra change between builds
}

pub fn Candidates.empty() -> Candidates {
  claim every marks: List<Mark> { result.prompt_with(marks).is_empty() }

  Candidates {}
}

// `at_start` has the paths that were there when the watcher started.
pub fn Candidates.among(changed: Set<Text>, builds: [Build], at_start: Set<Text>) -> Candidates {
  claim every marks: List<Mark> {
    every path: Text {
      result.prompt_with(marks).has(path)
        == (changed.has(path) and may_be_prompt(builds, marks, at_start, path))
    }
  }

  // No mark hurries a path that a build may have just made up.
  claim every marks: List<Mark> {
    every path in result.prompt_with(marks) {
      at_start.has(path)
        or times_between(builds, builds.size, path) > 0
        or times_during(builds, path) == 0
    }
  }

  if changed.is_empty() { return Candidates {} }
  counts = facts.count_changes(builds)
  paths = changed.filter(path => {
    count = counts.get(path) else return true
    has_extra = at_start.has(path) or count.between > 0
    is_allowed(count.during, count.between + if has_extra { 1 } else { 0 })
  })

  need_source_mark = paths.filter(
    path => counts.get(path) is some(count) and not is_allowed(count.during, count.between)
  )
  Candidates { paths, need_source_mark }
}

fn is_allowed(changes: Int, saves: Int) -> Bool { changes <= prompt_changes_per_save * saves }

// Returns those that are prompt with these marks, unless they're ignored.
pub fn Candidates.prompt_with(self, marks: [Mark]) -> Set<Text> {
  @paths.filter(path => match role_of(marks, path) {
    some(:source) => true
    some(:generated) => false
    none => not @need_source_mark.has(path)
  })
}

pub fn Candidates.without(self, others: Set<Text>) -> Candidates {
  claim every marks: List<Mark> {
    every path: Text {
      result.prompt_with(marks).has(path)
        == (@prompt_with(marks).has(path) and not others.has(path))
    }
  }

  Candidates { ..self, paths: @paths.difference(others) }
}
