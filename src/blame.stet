// Picks the likeliest causes of each changed result. This is a judgment, where facts.stet has
// what's certain, so later builds can revise it.
import ./facts { is_hand_edited }
import ./history { Build, changed_result, effect_of }
import ./lookalikes { Kind, Lookalikes, kind_of }

// The build at this position changed a result, most likely because of one of these paths, so they
// mustn't all be ignored. A build has a Blame for its firm suspects, and then another for its
// likeliest causes, if those differ. If it had temporary files, it has the same again without them.
pub data Blame { at: Size, suspects: List<Text> }

// The path is among those that set the build off, or it's hand-edited and changed while that ran.
pub spec fn is_firm(builds: [Build], at: Int, path: Text) -> Bool {
  builds[at].changes.has(path) or (builds[at].during.has(path) and is_hand_edited(builds, path))
}

// The build has a Blame with some suspects, all of them firm.
pub spec fn is_blamed(blames: [Blame], builds: [Build], at: Int) -> Bool {
  any blame in blames {
    blame.at == at
      and blame.suspects.size > 0
      and every path in blame.suspects { is_firm(builds, at, path) }
  }
}

// The build did change a result, and there are suspects, which each changed before it or while it
// ran.
pub spec fn is_grounded(blame: Blame, builds: [Build]) -> Bool {
  changed_result(builds, blame.at) and blame.suspects.size > 0 and every path in blame.suspects {
    builds[blame.at].changes.has(path) or builds[blame.at].during.has(path)
  }
}

// Unless only temporary files set the build off, it has a Blame with none of them.
pub spec fn blames_a_lasting_path(blames: [Blame], builds: [Build], at: Int) -> Bool {
  if any path in builds[at].changes { not builds[at].temporary.has(path) } {
    any blame in blames {
      blame.at == at and every path in blame.suspects { not builds[at].temporary.has(path) }
    }
  }
}

pub fn assign(builds: [Build], important: Map<Text, Size>, cleared: Map<Text, Int>) -> List<Blame> {
  claim every at in 0..builds.size {
    if changed_result(builds, at) {
      is_blamed(result, builds, at) and blames_a_lasting_path(result, builds, at)
    }
  }

  claim every blame in result { is_grounded(blame, builds) }

  judge = Judge {
    records: Records.of(builds, important.keys()),
    important,
    cleared,
    alike: Lookalikes.of(cleared.keys(), important.keys()),
    generated: facts.mostly_changed_during_builds(builds),
  }

  var blames = List<Blame>()
  for at, build in builds {
    invariant every done in 0..at {
      if changed_result(builds, done) {
        is_blamed(blames, builds, done) and blames_a_lasting_path(blames, builds, done)
      }
    }

    invariant every blame in blames { is_grounded(blame, builds) }

    if effect_of(builds, at) is not :changed { continue }
    blames.append(judge.blame(builds, at, Set()))

    // A temporary file's name is often new, so it looks likelier than the source that it stood in
    // for. It stays a suspect, since a file that's renamed over and then removed looks temporary
    // too.
    temporary = Set.of(build.temporary)
    if not temporary.is_empty() and build.changes.any(path => not temporary.has(path)) {
      blames.append(judge.blame(builds, at, temporary))
    }
  }

  blames
}

// What the whole history says, for weighing the changes of one build.
type Judge {
  records: Records,
  important: read Map<Text, Size>,
  cleared: read Map<Text, Int>,
  alike: Lookalikes,
  generated: Set<Text>,  // the paths that aren't hand-edited
}

// Returns the Blames for a changed result, as if the paths that are `left_out` hadn't changed.
fn Judge.blame(self, builds: [Build], at: Size, left_out: Set<Text>) -> List<Blame> {
  proved require changed_result(builds, at)
  proved require any path in builds[at].changes { not left_out.has(path) }
  proved require every path: Text { @generated.has(path) == not is_hand_edited(builds, path) }
  claim is_blamed(result, builds, at)
  claim every blame in result {
    is_grounded(blame, builds) and every path in blame.suspects { not left_out.has(path) }
  }

  build = builds[at]
  suspects = @likeliest_of(@records.possible_causes(build).filter(path => not left_out.has(path)))
  triggers = Set.of(build.changes).difference(left_out)
  var firm = suspects.filter(path => triggers.has(path) or not @generated.has(path))

  // The build may have written all of those itself, because of something that set it off.
  if firm.is_empty() { firm = @likeliest_of(triggers.keys()) }

  var blames: List<Blame> = [Blame { at, suspects: firm }]
  if suspects != firm { blames.push(Blame { at, suspects }) }
  blames
}

// Returns the paths that are known to matter, or else those with nothing to say for them, or else
// those with the worst record.
fn Judge.likeliest_of(self, paths: [Text]) -> List<Text> {
  claim every path in result { paths.has(path) }
  claim result.is_empty() == paths.is_empty()

  known = paths.filter(path => @important.has(path))
  if not known.is_empty() { return known }
  uncleared = paths.filter(path => not @cleared.has(path) and not @alike.vouch_for(path))
  if uncleared.is_empty() { @records.worst_of(paths) } else { uncleared }
}

// How the builds have gone in which each kind and family of path took part.
type Records {
  useless: Map<Kind, Int> = Map(),
  changed: Map<Kind, Int> = Map(),
  // The families that may be a build's input even when they change while it runs.
  inputs: Set<Kind>,
}

fn Records.of(builds: [Build], important: [Text]) -> Records {
  var records = Records { inputs: mostly_edited_between(builds).union(kinds_among(important)) }
  for at, build in builds {
    for kind in kinds_among(facts.paths_cleared_by(builds, at)) { records.useless.increment(kind) }
    if effect_of(builds, at) is :changed {
      for kind in kinds_among(records.possible_causes(build)) { records.changed.increment(kind) }
    }
  }

  records
}

fn kinds_among(paths: [Text]) -> Set<Kind> {
  var kinds = Set<Kind>()
  for path in paths {
    kind = kind_of(path)
    kinds.add(kind.family())
    kinds.add(kind)
  }

  kinds
}

// Returns the kinds and families that have changed between builds at least as often as during them.
fn mostly_edited_between(builds: [Build]) -> Set<Kind> {
  var lead = Map<Kind, Int>(), during_last = Set<Text>()
  for build in builds {
    between = build.changes.filter(path => not during_last.has(path))
    for kind in kinds_among(between) { lead.increment(kind) }
    for kind in kinds_among(build.during) { lead.get_or_insert(kind, 0) -= 1 }

    // An interrupted build passes its changes on.
    if build.outcome is not :interrupted { during_last = Set() }
    during_last.extend(build.during)
  }

  lead.retain((_, count) => count >= 0)
  Set.of(lead.keys())
}

// A build may have read what changed while it ran. But only the likely inputs count, or the files
// that it writes would take the blame from whatever set it off.
fn Records.possible_causes(self, build: Build) -> List<Text> {
  claim every path in result { build.changes.has(path) or build.during.has(path) }
  claim every path in build.changes { result.has(path) }

  var paths = Set.of(build.changes)
  paths.extend(build.during.filter(path => @inputs.has(kind_of(path).family())))
  paths.keys()
}

// Returns the paths whose family has changed a result most often, and then whose kind has.
fn Records.worst_of(self, paths: [Text]) -> List<Text> {
  claim every path in result { paths.has(path) }
  claim result.is_empty() == paths.is_empty()

  worst = paths.map(path => @suspicion(path)).max()
  paths.filter(path => @suspicion(path) == worst)
}

fn Records.suspicion(self, path: Str) -> (Int, Int) {
  kind = kind_of(path)
  (@changed_per_million(kind.family()), @changed_per_million(kind))
}

fn Records.changed_per_million(self, kind: Kind) -> Int {
  changed = @changed.get(kind) else panic("every possible cause has been counted")
  changed * 1_000_000 / (changed + (@useless.get(kind) else 0))
}
