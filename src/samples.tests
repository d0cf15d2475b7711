// Histories for the tests of other modules.
import glob
import ./history { Build, Outcome }
import ./marks { Mark, Role }
import ./patterns { Pattern }

// Reads builds such as "a.c x.swp + test.log = v2": the changes, those made during the build, and
// the outcome, which is "fails", "stops" or a fingerprint. A "?" stands for unseen changes. A first
// build that gives "v1" is put in front, unless the first line begins with "?". Each takes 1,500
// ms, unless it ends with another time, as in "a.c = v2 in 100".
pub fn builds_of(lines: [Text]) -> List<Build> {
  builds = lines.map(line => build_of(line))
  if lines.first() is some(line) and line.starts_with("?") { return builds }
  [build_of("? = v1")] + builds
}

fn build_of(line: Str) -> Build {
  (paths, some(ending)) = line.cut('=') else panic("a build needs an outcome")
  (before, during) = paths.cut('+')
  (outcome, time) = ending.cut_text(" in ")
  Build {
    started: Moment.epoch(),
    milliseconds: (time else "1500").parse_digits(10) else panic("a time is a number"),
    changes: words_of(before).filter(word => word != "?"),
    during: words_of(during else ""),
    has_unseen_changes: before.contains("?"),
    outcome: match outcome.trim() {
      "fails" => :failed
      "stops" => :interrupted
      else => :succeeded(outcome.trim())
    },
  }
}

fn words_of(text: Str) -> List<Text> { text.words().map(word => Text(word)) }

// Reads marks such as "*.c !/p.c", where a "!" stands for generated.
pub fn marks_of(text: Str) -> List<Mark> {
  words_of(text).map(word => Mark {
    pattern: patterns.parse(word.trim_prefix("!")) else panic("a mark needs a pattern"),
    role: if word.starts_with("!") { :generated } else { :source },
  })
}

// There are few files and outcomes, so that generated builds often have them in common.
pub table File | path: Str {
  source       | "src/a.c"
  other_source | "src/b.c"
  swap         | "src/.a.c.swp"
  other_swap   | "docs/.x.swp"
  cached       | "cache/01/f.c"
  log          | "test/out/run.log"
}

pub type Ending = same | same_again | same_once_more | other | broken | stopped | unseen
pub data Step { first: File, second: File?, during: File??, ending: Ending, milliseconds: u32 }

pub fn builds_from(steps: [Step]) -> List<Build> {
  var builds = builds_of([]), version = 1
  for step in steps {
    if step.ending is :other { version += 1 }
    outcome: Outcome = match step.ending {
      :broken => :failed
      :stopped => :interrupted
      else => :succeeded("v{version}")
    }

    var changes: List<Text> = [step.first.path]
    if step.second is some(file) { changes.push_unique(file.path) }
    builds.push(Build {
      started: Moment.epoch(),
      milliseconds: step.milliseconds,
      changes,
      during: if step.during is some(some(file)) { [file.path] } else { [] },
      has_unseen_changes: step.ending is :unseen,
      outcome,
    })
  }

  builds
}

pub fn watched_builds_from(steps: [Step]) -> List<Build> { as_watched(builds_from(steps)) }

// Returns the builds as a watcher records them: each also answers for what changed during the one
// before it, and for the changes of one that was interrupted.
pub fn as_watched(take builds: List<Build>) -> List<Build> {
  var unanswered = Set<Text>()
  for edit build in builds {
    unanswered.extend(build.changes)
    build.changes = unanswered.keys().sorted()
    if build.outcome is not :interrupted { unanswered = Set() }
    unanswered.extend(build.during)
  }

  builds
}

pub data Marking { file: File, role: Role, is_by_suffix: Bool }

pub fn marks_from(markings: [Marking]) -> List<Mark> {
  markings.first_items(3).map(marking => {
    path = marking.file.path
    pattern: Pattern = if marking.is_by_suffix { :suffix(path.last_bytes(2)) } else { :entry(path) }
    Mark { pattern, role: marking.role }
  })
}

// It matches paths with the library's .gitignore rules.
pub fn model_role(marks: [Mark], path: Str) -> Role? {
  var role: Role? = none
  for mark in marks {
    if glob.parse_gitignore(mark.pattern.text()).ignores(path, false) { role = mark.role }
  }

  role
}

// A plain count, by README.md's rule, that follows one path through the history.
pub fn model_is_hand_edited(builds: [Build], marks: [Mark], path: Text) -> Bool {
  if model_role(marks, path) is some(role) { return role is :source }
  var between = 0, during = 0, is_counted = false
  for build in builds {
    is_answered_for = build.changes.has(path)
    if is_answered_for and not is_counted { between += 1 }
    is_counted = is_answered_for and build.outcome is :interrupted
    if build.during.has(path) { (during, is_counted) = (during + 1, true) }
  }

  between >= during
}
