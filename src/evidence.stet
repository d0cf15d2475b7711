// The verdict on each path.
part proofs/evidence

import system
import ./blame { Blame, blames_a_lasting_path, is_blamed, is_grounded, is_traced }
import ./facts {
  is_echo, is_hand_edited, is_known_to_matter, led_to_useless_build, was_useless_apart,
}
import ./history { Build, changed_result, effect_of, has_unknown_cause }
import ./lookalikes { Lookalikes }
import ./marks { Mark, is_source, mark_on }
import ./patterns { Pattern, any_covers }

pub type Verdict =
  | important(at: Size)  // It was the only change when the build at this position changed a result.
  | source(marked_by: Pattern)
  | suspect(at: Size)  // It's among the likeliest causes of that build's changed result.
  | harmless(useless_builds: Int)
  // It has changed with suspects or important paths, and no build has shown it harmless.
  | alongside
  | untested  // No build that it took part in shows anything.

pub type Evidence {
  pub readonly blames: List<Blame>,
  pub readonly important: Map<Text, Size>,
  pub readonly marks: List<Mark>,
  pub readonly sources: Set<Text>,  // those that are in the history
  suspects: Map<Text, Size>,
  cleared: Map<Text, Int>,
  cleared_apart: Set<Text>,
  in_changed_builds: Set<Text>,
  alike: Lookalikes,
}

// The path is important or a suspect. The user is told so, unless it's listed as a source.
pub spec fn Evidence.accuses(self, path: Text) -> Bool {
  @verdict_on(path) is :important(_) | :suspect(_)
    or (@verdict_on(path) is :source(_) and @suspects.has(path))
}

pub spec fn is_recorded(builds: [Build], path: Text) -> Bool {
  any build in builds { build.changes.has(path) or build.during.has(path) }
}

pub fn Evidence.of(builds: [Build], marks: [Mark]) -> Evidence {
  claim every at in 0..builds.size {
    if changed_result(builds, at) {
      is_blamed(result.blames, builds, marks, at)
        and blames_a_lasting_path(result.blames, builds, at)
    }
  }

  claim every at in 0..builds.size {
    if changed_result(builds, at) { is_traced(result.blames, builds, marks, at) }
  }

  claim every each in result.blames { is_grounded(each, builds) }
  claim every each in result.blames {
    every path in each.suspects { result.accuses(path) }
  }

  claim every path: Text {
    if result.accuses(path) { is_recorded(builds, path) }
  }

  claim every path: Text {
    result.important.has(path) == is_known_to_matter(builds, path)
  }

  claim every path: Text {
    if result.verdict_on(path) is :harmless(_) {
      led_to_useless_build(builds, path) and not is_known_to_matter(builds, path)
    }
  }

  // A path that has only changed alongside important ones is never called harmless.
  claim every path: Text {
    if result.verdict_on(path) is :harmless(_) { was_useless_apart(builds, path) }
  }

  claim every path: Text {
    if is_source(marks, path) { result.verdict_on(path) is :important(_) | :source(_) }
  }

  claim every path: Text {
    result.sources.has(path) == (is_recorded(builds, path) and is_source(marks, path))
  }

  sources = recorded_sources(builds, marks)
  important = facts.important_paths(builds)
  cleared = facts.cleared_paths(builds, sources)
  cleared_apart = facts.cleared_apart(builds, sources, important)
  blames = blame.assign(builds, marks, sources, important, cleared)
  suspects = suspects_in(blames)
  prove every path, _ in important { is_recorded(builds, path) } by {
    an_important_path_is_recorded(builds, path)
  }

  prove every path, _ in suspects { is_recorded(builds, path) }
  Evidence {
    blames,
    important,
    marks,
    sources,
    suspects,
    cleared,
    cleared_apart,
    in_changed_builds: paths_in_changed_builds(builds),
    alike: Lookalikes.of(
      cleared_apart.keys().filter(path => not suspects.has(path)),
      suspects.keys() + sources.keys(),
    ),
  }
}

fn suspects_in(blames: [Blame]) -> Map<Text, Size> {
  claim every path: Text {
    result.has(path) == any each in blames { each.suspects.has(path) }
  }

  var suspects = Map<Text, Size>()
  for each in blames {
    for path in each.suspects { suspects[path] = each.at }
  }

  suspects
}

fn paths_in_changed_builds(builds: [Build]) -> Set<Text> {
  var paths = Set<Text>()
  for at, build in builds {
    if effect_of(builds, at) is :changed { paths.extend(build.changes + build.during) }
  }

  paths
}

pub fn Evidence.verdict_on(self, path: Text) -> Verdict {
  if @important.get(path) is some(at) { return :important(at) }
  if mark_on(@marks, path) is some(mark) and mark.role is :source { return :source(mark.pattern) }
  if @suspects.get(path) is some(at) { return :suspect(at) }
  if @cleared.get(path) is some(count) {
    return if @cleared_apart.has(path) { :harmless(count) } else { :alongside }
  }

  if @in_changed_builds.has(path) { :alongside } else { :untested }
}

// Whether a proposal may cover the path: it's harmless, or it looks like paths that are.
pub fn Evidence.may_cover(self, path: Text) -> Bool {
  match @verdict_on(path) {
    :important(_) | :source(_) | :suspect(_) => false
    :harmless(_) => true
    :alongside | :untested => @alike.vouch_for(path)
  }
}

pub spec fn escapes(path: Text, ignored: [Pattern]) -> Bool {
  every pattern in ignored { not pattern.covers(path) }
}

// Whatever became of the builds before it, this one would have been set off, or else an edit that
// was made while it ran would have set off another. An echo is no help, as a skipped build writes
// nothing.
spec fn runs_anyway(ignored: [Pattern], builds: [Build], marks: [Mark], at: Int) -> Bool {
  has_unknown_cause(builds[at])
    or (any path in builds[at].changes {
      escapes(path, ignored) and not is_echo(builds, marks, at, path)
    })
    or any path in builds[at].during {
      is_hand_edited(builds, marks, path) and escapes(path, ignored)
    }
}

// The build runs anyway, or ends a row of builds that begins with one that does, and in which each
// of the others has a change that isn't ignored.
spec fn would_run(ignored: [Pattern], builds: [Build], marks: [Mark], at: Int) -> Bool {
  0 <= at < builds.size and any first in 0..=at {
    runs_anyway(ignored, builds, marks, first) and every next in first + 1..=at {
      any path in builds[next].changes { escapes(path, ignored) }
    }
  }
}

pub spec fn loses_no_change(ignored: [Pattern], builds: [Build], marks: [Mark]) -> Bool {
  every at in 0..builds.size {
    if changed_result(builds, at) { would_run(ignored, builds, marks, at) }
  }
}

pub spec fn leaves_a_suspect(ignored: [Pattern], blames: [Blame]) -> Bool {
  every each in blames {
    any path in each.suspects { escapes(path, ignored) }
  }
}

pub spec fn covers_no_source(pattern: Pattern, builds: [Build], marks: [Mark]) -> Bool {
  every path: Text {
    if is_recorded(builds, path) and is_source(marks, path) { not pattern.covers(path) }
  }
}

// Why a pattern isn't safe. `at` is the position of the build that shows it.
pub type Objection =
  | covers_important(path: Text, at: Size)
  | covers_source(Text)
  | hides_suspects(Blame)

// Returns the reason why the pattern can't be ignored along with those that already are, if any.
// The sources among `on_disk` count along with those in the history.
pub fn Evidence.objection_to(
  self,
  pattern: Pattern,
  in_use: [Pattern],
  on_disk: [Text] = [],
) -> Objection? {
  claim if result is none { leaves_a_suspect(in_use + [pattern], @blames) }
  claim if result is none {
    every path, _ in @important { not pattern.covers(path) }
  }

  claim if result is none {
    (every path in @sources { not pattern.covers(path) })
      and every path in on_disk { not (is_source(@marks, path) and pattern.covers(path)) }
  }

  // Nothing else is refused.
  claim if result is not none {
    not leaves_a_suspect(in_use + [pattern], @blames)
      or (any path in @sources { pattern.covers(path) })
      or (any path in on_disk { is_source(@marks, path) and pattern.covers(path) })
      or any path, _ in @important { pattern.covers(path) }
  }

  for path, at in @important {
    if pattern.covers(path) { return :covers_important(path, at) }
  }

  covered = @sources.filter(path => pattern.covers(path)).keys()
    + on_disk.filter(path => pattern.covers(path) and is_source(@marks, path))
  if covered.min_by(path => system.raw_name_bytes(path)) is some(first) {
    return :covers_source(first)
  }

  hidden = try @blames.first_where(each => {
    each.suspects.all(path => pattern.covers(path) or any_covers(in_use, path))
  })

  :hides_suspects(hidden)
}

// Returns every path that the history mentions.
pub fn recorded_paths(builds: [Build]) -> Set<Text> {
  claim every path: Text { result.has(path) == is_recorded(builds, path) }

  var paths = Set<Text>()
  for build in builds {
    paths.extend(build.changes)
    paths.extend(build.during)
  }

  paths
}

fn recorded_sources(builds: [Build], marks: [Mark]) -> Set<Text> {
  claim every path: Text {
    result.has(path) == (is_recorded(builds, path) and is_source(marks, path))
  }

  if marks.is_empty() { return Set() }
  recorded_paths(builds).filter(path => is_source(marks, path))
}
