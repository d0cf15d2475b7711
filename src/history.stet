// The record of builds, and what each one shows.
import json { Json }

pub type Outcome =
  | succeeded(fingerprint: Text)  // The fingerprint is a hash of all the results.
  | failed
  | interrupted  // It didn't finish, or its results couldn't be read.

// A build's number is its place in the history, counting from 1.
pub data Build {
  started: Moment,
  milliseconds: Size,
  // The paths that changed before it began, and since the last build that finished had begun.
  changes: List<Text>,
  // The paths that changed while it ran. It may have written them, read them, or neither.
  during: List<Text> = [],
  // Those of both that appeared and were gone again, as an editor's temporary files are.
  temporary: List<Text> = [],
  // Whether other paths may have changed too, as when the watcher has only just started.
  has_unseen_changes: Bool = false,
  outcome: Outcome,
}

pub Build is Json { is_saved = true }

// It isn't known what set the build off, so no pattern would have prevented it.
pub spec fn has_unknown_cause(build: Build) -> Bool {
  build.has_unseen_changes or build.changes.is_empty()
}

pub type Effect =
  | useless  // It gave the same results as the build before it.
  | changed  // It gave other results, or it broke or mended the build.
  | inconclusive

// The build and the one just before it both succeeded with the same results, and it's known what
// changed in between.
pub spec fn was_useless(builds: [Build], at: Int) -> Bool {
  1 <= at < builds.size
    and builds[at].outcome is :succeeded(_)
    and builds[at].outcome == builds[at - 1].outcome
    and not builds[at].has_unseen_changes
    and builds[at].changes.size > 0
}

// The build ended differently from the last one that finished, and it's known what changed.
pub spec fn changed_result(builds: [Build], at: Int) -> Bool {
  0 <= at < builds.size
    and builds[at].outcome is not :interrupted
    and not builds[at].has_unseen_changes
    and builds[at].changes.size > 0
    and any before in 0..at {
      builds[before].outcome is not :interrupted
        and builds[before].outcome != builds[at].outcome
        and every between in before + 1..at { builds[between].outcome is :interrupted }
    }
}

pub fn effect_of(builds: [Build], at: Size) -> Effect {
  require at < builds.size
  claim (result is :useless) == was_useless(builds, at)
  claim (result is :changed) == changed_result(builds, at)

  build = builds[at]
  if build.outcome is :interrupted or build.has_unseen_changes or build.changes.is_empty() {
    return :inconclusive
  }

  before = builds[..at].find_last_where(earlier => earlier.outcome is not :interrupted)
    else return :inconclusive
  if builds[before].outcome != build.outcome { return :changed }

  // After an interruption, some of the changes are the interrupted build's, so they prove nothing.
  if build.outcome is :succeeded(_) and before == at - 1 { :useless } else { :inconclusive }
}
