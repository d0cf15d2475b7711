// Trials of the patterns that the user has chosen. How one stands is never saved, but worked out
// from the history, so a pattern that has passed still answers to later evidence.
import json { Json }
import ./evidence {
  Evidence, Objection, a_suspect_sets_off_each_change, covers_no_source,
  every_build_runs_if_nothing_is_ignored, leaves_a_suspect, loses_no_change,
}
import ./facts { is_known_to_matter }
import ./history { Build, effect_of, was_useless }
import ./marks { Mark }
import ./patterns { Pattern }
import ./stored { AboutPattern }

pub type Length = Int where it >= 1, "has to be at least 1"

pub data Trial {
  pattern: Pattern,
  // How many builds had been recorded when it began.
  began_at: Size,
  // How many useless builds it has to take part in.
  length: Length,
}

pub Trial is Json { is_saved = true }

pub Trial is AboutPattern {
  fn subject(self) -> Pattern { @pattern }
}

pub type Standing = on_trial(seen: Int) | passed | refuted(Objection)

spec fn counts_for(trial: Trial, builds: [Build], at: Int) -> Bool {
  at >= trial.began_at
    and was_useless(builds, at)
    and any path in builds[at].changes { trial.pattern.covers(path) }
}

pub spec fn may_be_ignored(trial: Trial, builds: [Build]) -> Bool {
  range_list(0, builds.size).count(at => counts_for(trial, builds, at)) >= trial.length
    and every path: Text {
      if is_known_to_matter(builds, path) { not trial.pattern.covers(path) }
    }
}

fn Trial.progress(self, builds: [Build]) -> Int {
  claim result == range_list(0, builds.size).count(at => counts_for(self, builds, at))

  var seen = 0
  for at, build in builds {
    if at >= @began_at
        and effect_of(builds, at) is :useless
        and build.changes.any(path => @pattern.covers(path)) {
      seen += 1
    }
  }

  seen
}

spec fn none_is_refuted(patterns: [Pattern], trials: [Trial], standings: [Standing]) -> Bool {
  every pattern in patterns {
    any i in 0..min(trials.size, standings.size) {
      trials[i].pattern == pattern and standings[i] is not :refuted(_)
    }
  }
}

// Returns how each trial stands. Where two patterns are only unsafe together, the later is refuted.
pub fn standings(trials: [Trial], builds: [Build], marks: [Mark]) -> List<Standing> {
  claim result.size == trials.size
  claim every i in 0..trials.size {
    if result[i] is :passed { may_be_ignored(trials[i], builds) }
  }

  claim every ignored: List<Pattern> {
    if none_is_refuted(ignored, trials, result) { loses_no_change(ignored, builds, marks) }
  }

  claim every i in 0..trials.size {
    if result[i] is not :refuted(_) { covers_no_source(trials[i].pattern, builds, marks) }
  }

  // Between them, those that aren't refuted never hide all of a build's suspects.
  claim every ignored: List<Pattern> {
    if ignored.size > 0 and none_is_refuted(ignored, trials, result) {
      leaves_a_suspect(ignored, Evidence.of(builds, marks).blames)
    }
  }

  // A trial isn't kept going once it has had its builds.
  claim every i in 0..trials.size {
    if result[i] is :on_trial(seen) {
      seen < trials[i].length
        and seen == range_list(0, builds.size).count(at => counts_for(trials[i], builds, at))
    }
  }

  if trials.is_empty() {
    prove every ignored: List<Pattern> {
      if ignored.is_empty() { loses_no_change(ignored, builds, marks) }
    } by {
      every_build_runs_if_nothing_is_ignored(ignored, builds, marks, builds.size)
    }

    return []
  }

  evidence = Evidence.of(builds, marks)
  var found = List<Standing>(), in_use = List<Pattern>()
  for done, trial in trials {
    invariant leaves_a_suspect(in_use, evidence.blames)
    invariant found.size == done and every i in 0..done {
      if found[i] is not :refuted(_) { in_use.has(trials[i].pattern) }
    }

    invariant every i in 0..done {
      if found[i] is not :refuted(_) { covers_no_source(trials[i].pattern, builds, marks) }
    }

    if evidence.objection_to(trial.pattern, in_use) is some(objection) {
      found.push(:refuted(objection))
    } else {
      in_use.push(trial.pattern)
      seen = trial.progress(builds)
      found.push(if seen >= trial.length { :passed } else { :on_trial(seen) })
    }
  }

  prove every ignored: List<Pattern> {
    if none_is_refuted(ignored, trials, found) { loses_no_change(ignored, builds, marks) }
  } by {
    prove leaves_a_suspect(ignored, evidence.blames)
    a_suspect_sets_off_each_change(ignored, evidence.blames, builds, marks)
  }

  found
}

// Returns the patterns that have passed their trials.
pub fn in_effect(trials: [Trial], builds: [Build], marks: [Mark]) -> List<Pattern> {
  claim every pattern in result {
    any trial in trials { trial.pattern == pattern and may_be_ignored(trial, builds) }
  }

  claim loses_no_change(result, builds, marks)
  claim every pattern in result { covers_no_source(pattern, builds, marks) }
  claim result.is_empty() or leaves_a_suspect(result, Evidence.of(builds, marks).blames)

  var passed = List<Pattern>()
  for i, standing in standings(trials, builds, marks) {
    invariant none_is_refuted(passed, trials, standings(trials, builds, marks))

    if standing is :passed { passed.push(trials[i].pattern) }
  }

  passed
}

// Returns the patterns that have passed or still may.
pub fn in_use(trials: [Trial], builds: [Build], marks: [Mark]) -> List<Pattern> {
  claim loses_no_change(result, builds, marks)

  var alive = List<Pattern>()
  for i, standing in standings(trials, builds, marks) {
    invariant none_is_refuted(alive, trials, standings(trials, builds, marks))

    if standing is not :refuted(_) { alive.push(trials[i].pattern) }
  }

  alive
}

pub fn load() -> List<Trial> {
  claim if succeeds {
    every trial in result { trial.pattern.is_well_formed() }
  }

  stored.load_checked<Trial>(:trials)
}

// Changes the saved trials, while other runs wait. If `change` fails, they stay as they were.
pub fn update<E>(change: readonly fn(edit List<Trial>) fails E) {
  stored.update_checked<Trial>(:trials, change)
}
