// The commands that work on what's saved in .hush. Each returns what to print.
import system
import ./evidence { Evidence, Objection }
import ./facts
import ./history { Build }
import ./journal { Journal }
import ./knowledge { JudgedHistory, Knowledge }
import ./marks { Mark, Role }
import ./patterns { Pattern }
import ./project
import ./proposals { guesses_of, known_paths, trial_length }
import ./reports
import ./setup
import ./stored { AboutPattern }
import ./strikes
import ./trials { Length, Trial }

// A build's number, or a count of builds. It's kept as it was typed, since one that's too large for
// an Int is a whole number all the same.
pub type TypedNumber = Text where is_positive_number(it), "has to be a positive whole number"

fn is_positive_number(text: Str) -> Bool {
  text.bytes.all(byte => byte.is_digit()) and text.bytes.any(byte => byte != '0')
}

pub type Refusal =
  | unsafe(Pattern, Objection)
  | already_tried(Pattern)
  | not_tried(Pattern)
  | not_marked(Pattern)
  | not_recorded(TypedNumber)

pub Refusal is Shown {
  fn text(self) -> LogLine {
    match self {
      :unsafe(pattern, objection) =>
        "{pattern} isn't safe: {system.unquoted_line(reports.objection_text(objection))}"
      :already_tried(pattern) => "{pattern} has a trial already. To start again, drop it first"
      :not_tried(pattern) => "{pattern} has no trial"
      :not_marked(pattern) => "{pattern} has no mark"
      :not_recorded(number) => "build {number} isn't recorded"
    }
  }
}

// Returns the position at which the latest `last` builds begin. It's 0 if that's all of them. The
// history is never cut there, since a build is judged by those before it.
fn first_of_last(builds: [Build], last: TypedNumber?) -> Size {
  claim if last is none { result == 0 }
  claim if last is some(typed) and typed.parse_digits(10) is some(count) {
    builds.size - result == min(count, builds.size)
  }

  match last?.parse_digits(10) {
    some(count) if count < builds.size => builds.size - count
    else => 0
  }
}

pub fn history(last: TypedNumber?) -> Text {
  judged = JudgedHistory.load()
  reports.history_report(judged, first_of_last(judged.builds, last))
}

pub fn paths() -> Text { reports.paths_report(Knowledge.load()) }

pub fn replay(patterns: [Pattern], last: TypedNumber?) -> Text {
  knowledge = Knowledge.load()
  reports.replay_report(knowledge, patterns, first_of_last(knowledge.history.builds, last))
}

pub fn suggest(last: TypedNumber?) -> Text {
  knowledge = Knowledge.load()
  builds = knowledge.history.builds
  first = first_of_last(builds, last)
  in_use = trials.in_use(trials.load(), builds, knowledge.marks)
  advice = proposals.advise(builds, knowledge.marks, files_on_disk(), in_use, first)
  reports.advice_report(builds, advice, in_use, first)
}

// Starts a trial of every pattern, or of none. With no `length`, each gets what a proposal would.
pub fn start_trials(patterns: [Pattern], length: Length?) -> Text {
  knowledge = Knowledge.load()
  builds = knowledge.history.builds
  evidence = Evidence.of(builds, knowledge.marks)
  on_disk = files_on_disk()
  known = known_paths(builds, on_disk)
  wanted = patterns.map(pattern => Trial {
    pattern,
    began_at: builds.size,
    length: length else trial_length(guesses_of(pattern, evidence, known)),
  })

  trials.update(saved => {
    var in_use = trials.in_use(saved, builds, knowledge.marks)
    for trial in wanted {
      pattern = trial.pattern
      if saved.any(each => each.pattern == pattern) { fail Refusal.already_tried(pattern) }
      if evidence.objection_to(pattern, in_use, on_disk) is some(objection) {
        fail Refusal.unsafe(pattern, objection)
      }

      in_use.push(pattern)
      saved.push(trial)
    }
  })

  wanted
    .map(trial => {
      guesses = guesses_of(trial.pattern, evidence, known)
      reports.new_trial_text(trial, guesses.filter(path => not evidence.may_cover(path)))
    })
    .join("")
}

pub fn status() -> Text { reports.status_report(trials.load(), Knowledge.load()) }

pub fn ignored() -> Text {
  tried = trials.load()
  knowledge = Knowledge.load()
  passed = trials.in_effect(tried, knowledge.history.builds, knowledge.marks)
  passed.map(pattern => "{pattern}\n").join("")
}

pub fn drop_trials(patterns: [Pattern]) -> Text {
  trials.update(saved => remove_each(edit saved, patterns, pattern => :not_tried(pattern)))
  patterns.map(pattern => "{pattern} is dropped\n").join("")
}

// Removes each pattern's item, and fails at the first pattern that has none.
fn remove_each<T: AboutPattern>(
  edit saved: List<T>,
  patterns: [Pattern],
  refusal: fn(Pattern) -> Refusal,
) {
  for pattern in patterns {
    at = saved.find_where(item => item.subject() == pattern) else fail refusal(pattern)
    _ = saved.remove(at)
  }
}

pub fn mark(role: Role, patterns: [Pattern]) -> Text {
  // This comes first, so that nothing is marked if the history can't be read.
  written = if role is :source {
    facts.only_changed_during_builds(Journal.load().builds).keys().sorted()
  } else {
    List<Text>()
  }

  wanted = patterns.map(pattern => Mark { pattern, role })
  marks.update(
    saved => for new in wanted {
      saved.retain(each => each.pattern != new.pattern)
      saved.push(new)
    }
  )

  wanted
    .map(new => reports.new_mark_text(new, written.filter(path => new.pattern.covers(path))))
    .join("")
}

pub fn list_marks() -> Text { reports.marks_report(marks.load()) }

pub fn unmark(patterns: [Pattern]) -> Text {
  marks.update(saved => remove_each(edit saved, patterns, pattern => :not_marked(pattern)))
  patterns.map(pattern => "{pattern} is unmarked\n").join("")
}

// Strikes or restores every build, or none.
pub fn set_struck(numbers: [TypedNumber], is_struck: Bool) -> Text {
  count = Journal.load().builds.size
  positions = numbers.map(typed => match typed.parse_digits(10) {
    some(number) if number <= count => Size(number - 1)
    else => fail Refusal.not_recorded(typed)
  })

  strikes.set_struck(Set.of(positions), is_struck)
  state = if is_struck { "struck" } else { "restored" }
  positions.map(at => "build {at + 1} is {state}\n").join("")
}

// With no setup, nothing has been watched here, so this may not be a project at all.
fn files_on_disk() -> List<Text> {
  if setup.load() is some(saved) { project.files(saved.results_inside) } else { [] }
}
