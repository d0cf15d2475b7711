// The commands that advise, and that start and end trials. Each returns what to print.
import system
import ./evidence { Evidence, Objection }
import ./journal { Journal }
import ./patterns { Pattern }
import ./project
import ./proposals { guesses_of, known_paths, trial_length }
import ./reports
import ./setup
import ./trials { Length, Trial }

pub type Refusal = unsafe(Pattern, Objection) | already_tried(Pattern) | not_tried(Pattern)

pub Refusal is Shown {
  fn text(self) -> LogLine {
    match self {
      :unsafe(pattern, objection) =>
        "{pattern} isn't safe: {system.unquoted_line(reports.objection_text(objection))}"
      :already_tried(pattern) => "{pattern} has a trial already. To start again, drop it first"
      :not_tried(pattern) => "{pattern} has no trial"
    }
  }
}

pub fn suggest() -> Text {
  builds = Journal.load().builds
  in_use = trials.in_use(trials.load(), builds)
  reports.advice_report(builds, proposals.advise(builds, files_on_disk(), in_use), in_use)
}

// Starts a trial of every pattern, or of none. With no `length`, each gets what a proposal would.
pub fn start_trials(patterns: [Pattern], length: Length?) -> Text {
  builds = Journal.load().builds
  evidence = Evidence.of(builds)
  known = known_paths(builds, files_on_disk())
  wanted = patterns.map(pattern => Trial {
    pattern,
    began_at: builds.size,
    length: length else trial_length(guesses_of(pattern, evidence, known)),
  })

  trials.update(saved => {
    var in_use = trials.in_use(saved, builds)
    for trial in wanted {
      pattern = trial.pattern
      if saved.any(each => each.pattern == pattern) { fail Refusal.already_tried(pattern) }
      if evidence.objection_to(pattern, in_use) is some(objection) {
        fail Refusal.unsafe(pattern, objection)
      }

      in_use.push(pattern)
      saved.push(trial)
    }
  })

  wanted
    .map(trial => {
      guesses = guesses_of(trial.pattern, evidence, known)
      reports.new_trial_text(trial, guesses.filter(path => not evidence.may_cover(path)))
    })
    .join("")
}

pub fn drop_trials(patterns: [Pattern]) -> Text {
  trials.update(
    saved => for pattern in patterns {
      _ = saved.remove(
        saved.find_where(trial => trial.pattern == pattern) else fail Refusal.not_tried(pattern)
      )
    }
  )

  patterns.map(pattern => "{pattern} is dropped\n").join("")
}

// With no setup, nothing has been watched here, so this may not be a project at all.
fn files_on_disk() -> List<Text> {
  if setup.load() is some(saved) { project.files(saved.results_inside) } else { [] }
}
