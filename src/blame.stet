// Picks the likeliest causes of each changed result. This is a judgment, where facts.stet has
// what's certain, so later builds can revise it.
part proofs/blame

import ./facts { HandEdited, is_echo, is_hand_edited }
import ./history { Build, changed_result, effect_of, has_unknown_cause }
import ./lookalikes { Kind, Lookalikes, kind_of }
import ./marks { Mark }

// The build at this position changed a result, most likely because of one of these paths, so they
// mustn't all be ignored. A build has a Blame for its firm suspects, and then another for its
// likeliest causes, if those differ. If it had temporary files, it has the same again without them.
// And if some firm suspects are echoes, it has those that trace them back.
pub data Blame { at: Size, suspects: List<Text> }

// The path is among those that set the build off, or it's hand-edited and changed while that ran.
pub spec fn is_firm(builds: [Build], marks: [Mark], at: Int, path: Text) -> Bool {
  builds[at].changes.has(path)
    or (builds[at].during.has(path) and is_hand_edited(builds, marks, path))
}

// The build has a Blame with some suspects, all of them firm.
pub spec fn is_blamed(blames: [Blame], builds: [Build], marks: [Mark], at: Int) -> Bool {
  any blame in blames {
    blame.at == at
      and blame.suspects.size > 0
      and every path in blame.suspects { is_firm(builds, marks, at, path) }
  }
}

// The build did change a result, and there are suspects. They each changed before it or while it
// ran, or else they set off an earlier build, and no result has changed from that one to this.
pub spec fn is_grounded(blame: Blame, builds: [Build]) -> Bool {
  changed_result(builds, blame.at) and blame.suspects.size > 0 and any from in 0..=blame.at {
    (every between in from..blame.at { not changed_result(builds, between) })
      and every path in blame.suspects {
        builds[from].changes.has(path) or (from == blame.at and builds[from].during.has(path))
      }
  }
}

// Some Blame's suspects all set the build off.
spec fn is_link(blames: [Blame], builds: [Build], at: Int) -> Bool {
  any blame in blames {
    every path in blame.suspects { builds[at].changes.has(path) }
  }
}

// Nothing could prevent the build, or else some Blame's suspects are all firm for it and not
// echoes.
spec fn is_origin(blames: [Blame], builds: [Build], marks: [Mark], at: Int) -> Bool {
  has_unknown_cause(builds[at]) or any blame in blames {
    every path in blame.suspects {
      is_firm(builds, marks, at, path) and not is_echo(builds, marks, at, path)
    }
  }
}

// The Blames lead back from the build, through each one before it, to an origin.
pub spec fn is_traced(blames: [Blame], builds: [Build], marks: [Mark], at: Int) -> Bool {
  0 <= at < builds.size and any first in 0..=at {
    is_origin(blames, builds, marks, first)
      and every next in first + 1..=at { is_link(blames, builds, next) }
  }
}

// The same, though they may stop at an earlier changed result, which is traced in its turn.
spec fn is_traced_a_stage(blames: [Blame], builds: [Build], marks: [Mark], at: Int) -> Bool {
  0 <= at < builds.size and any first in 0..=at {
    (is_origin(blames, builds, marks, first) or (first < at and changed_result(builds, first)))
      and every next in first + 1..=at { is_link(blames, builds, next) }
  }
}

// Unless only temporary files set the build off, it has a Blame with none of them.
pub spec fn blames_a_lasting_path(blames: [Blame], builds: [Build], at: Int) -> Bool {
  if any path in builds[at].changes { not builds[at].temporary.has(path) } {
    any blame in blames {
      blame.at == at and every path in blame.suspects { not builds[at].temporary.has(path) }
    }
  }
}

// `sources` has those that are in the history.
pub fn assign(
  builds: [Build],
  marks: [Mark],
  sources: Set<Text>,
  important: Map<Text, Size>,
  cleared: Map<Text, Int>,
) -> List<Blame> {
  claim every at in 0..builds.size {
    if changed_result(builds, at) {
      is_blamed(result, builds, marks, at) and blames_a_lasting_path(result, builds, at)
    }
  }

  claim every blame in result { is_grounded(blame, builds) }
  claim every at in 0..builds.size {
    if changed_result(builds, at) { is_traced(result, builds, marks, at) }
  } by {
    stages_join(result, builds, marks, builds.size)
  }

  judge = Judge {
    records: Records.of(builds, sources, important.keys()),
    important,
    cleared,
    alike: Lookalikes.of(cleared.keys(), important.keys() + sources.keys()),
    marks,
    hand_edited: HandEdited.of(builds, marks),
  }

  var blames = List<Blame>()
  for at, build in builds {
    // Each changed result so far has its Blames, and adding more keeps it traced a stage back.
    invariant every done in 0..at {
      if changed_result(builds, done) {
        is_blamed(blames, builds, marks, done) and blames_a_lasting_path(blames, builds, done)
      }
    }

    invariant every blame in blames { is_grounded(blame, builds) }
    invariant every done in 0..at {
      if changed_result(builds, done) { is_traced_a_stage(blames, builds, marks, done) }
    }

    if effect_of(builds, at) is not :changed { continue }
    spec earlier = blames
    found = judge.blame(builds, at, Set())
    blames.extend(found)

    // A temporary file's name is often new, so it looks likelier than the source that it stood in
    // for. It stays a suspect, since a file that's renamed over and then removed looks temporary
    // too.
    temporary = Set.of(build.temporary)
    if not temporary.is_empty() and build.changes.any(path => not temporary.has(path)) {
      blames.append(judge.blame(builds, at, temporary))
    }

    proof more_blames_keep_a_stage(found, blames, builds, marks, at)
    prove every done in 0..at {
      if changed_result(builds, done) { is_traced_a_stage(blames, builds, marks, done) }
    } by {
      more_blames_keep_a_stage(earlier, blames, builds, marks, done)
    }
  }

  blames
}

// What the whole history says, for weighing the changes of one build.
type Judge {
  records: Records,
  important: read Map<Text, Size>,
  cleared: read Map<Text, Int>,
  alike: Lookalikes,
  marks: [Mark],
  hand_edited: HandEdited,
}

// Returns the Blames for a changed result, as if the paths that are `left_out` hadn't changed.
fn Judge.blame(self, builds: [Build], at: Size, left_out: Set<Text>) -> List<Blame> {
  proved require changed_result(builds, at)
  proved require any path in builds[at].changes { not left_out.has(path) }
  proved require every path: Text {
    @hand_edited.has(path) == is_hand_edited(builds, @marks, path)
  }

  claim is_blamed(result, builds, @marks, at)
  claim any blame in result {
    blame.at == at and every path in blame.suspects { not left_out.has(path) }
  }

  claim every blame in result { is_grounded(blame, builds) }
  claim is_traced_a_stage(result, builds, @marks, at)

  build = builds[at]
  suspects = @likeliest_of(@records.possible_causes(build).filter(path => not left_out.has(path)))
  triggers = Set.of(build.changes).difference(left_out)
  var firm = suspects.filter(path => triggers.has(path) or @hand_edited.has(path))

  // The build may have written all of those itself, because of something that set it off.
  if firm.is_empty() { firm = @likeliest_of(triggers.keys()) }

  var blames: List<Blame> = [Blame { at, suspects: firm }]
  if suspects != firm { blames.push(Blame { at, suspects }) }
  blames + @trace_back(builds, at, firm)
}

// An echo might never have been written if the build before had been skipped. So this returns
// Blames that go back from the firm suspects, one build at a time, to some changes that aren't
// echoes.
fn Judge.trace_back(self, builds: [Build], at: Size, firm: [Text]) -> List<Blame> {
  proved require changed_result(builds, at) and firm.size > 0
  proved require every path in firm { is_firm(builds, @marks, at, path) }
  proved require every path: Text {
    @hand_edited.has(path) == is_hand_edited(builds, @marks, path)
  }

  claim every blame in result { is_grounded(blame, builds) }
  claim is_traced_a_stage([Blame { at, suspects: firm }] + result, builds, @marks, at)

  own = @without_echoes(builds, at, firm)
  if own == firm { return [] }
  if not own.is_empty() { return [Blame { at, suspects: own }] }

  var blames = List<Blame>()
  for from in reverse 0..at {
    invariant every between in from..at { not changed_result(builds, between) }
    invariant every next in from..at { is_link(blames, builds, next) }
    invariant every blame in blames { is_grounded(blame, builds) }
    invariant from > 0

    // Such a build runs whatever is ignored, or has suspects of its own.
    build = builds[from]
    if build.has_unseen_changes or build.changes.is_empty() { break }
    if effect_of(builds, from) is :changed { break }

    causes = lasting_changes(build)
    origins = @without_echoes(builds, from, causes)
    if not origins.is_empty() {
      blames.push(Blame { at, suspects: origins })
      prove is_origin([Blame { at, suspects: firm }] + blames, builds, @marks, from)
      return blames
    }

    blames.push(Blame { at, suspects: causes })
  }

  blames
}

fn Judge.without_echoes(self, builds: [Build], at: Size, paths: [Text]) -> List<Text> {
  require at < builds.size
  proved require every path: Text {
    @hand_edited.has(path) == is_hand_edited(builds, @marks, path)
  }

  proved require every path in paths { is_firm(builds, @marks, at, path) }
  claim every path: Text {
    result.has(path) == (paths.has(path) and not is_echo(builds, @marks, at, path))
  }

  fresh = facts.changes_just_before(builds, at)
  paths.filter(path => fresh.has(path) or @hand_edited.has(path))
}

// Returns the build's changes apart from temporary files, unless there's nothing else.
fn lasting_changes(build: Build) -> List<Text> {
  claim every path in result { build.changes.has(path) }
  claim result.is_empty() == build.changes.is_empty()

  temporary = Set.of(build.temporary)
  lasting = build.changes.filter(path => not temporary.has(path))
  if lasting.is_empty() { build.changes } else { lasting }
}

// Returns the paths that are known to matter, or else those with nothing to say for them, or else
// those with the worst record.
fn Judge.likeliest_of(self, paths: [Text]) -> List<Text> {
  claim every path in result { paths.has(path) }
  claim result.is_empty() == paths.is_empty()

  known = paths.filter(path => @important.has(path))
  if not known.is_empty() { return known }
  uncleared = paths.filter(path => not @cleared.has(path) and not @alike.vouch_for(path))
  if uncleared.is_empty() { @records.worst_of(paths) } else { uncleared }
}

// How the builds have gone in which each kind and family of path took part.
type Records {
  useless: Map<Kind, Int> = Map(),
  changed: Map<Kind, Int> = Map(),
  // The families that may be a build's input even when they change while it runs.
  inputs: Set<Kind>,
  sources: read Set<Text>,
}

fn Records.of(builds: [Build], sources: Set<Text>, important: [Text]) -> Records {
  var records = Records {
    inputs: mostly_edited_between(builds).union(kinds_among(important)),
    sources,
  }

  for at, build in builds {
    for kind in kinds_among(facts.paths_cleared_by(builds, sources, at)) {
      records.useless.increment(kind)
    }

    if effect_of(builds, at) is :changed {
      for kind in kinds_among(records.possible_causes(build)) { records.changed.increment(kind) }
    }
  }

  records
}

fn kinds_among(paths: [Text]) -> Set<Kind> {
  var kinds = Set<Kind>()
  for path in paths {
    kind = kind_of(path)
    kinds.add(kind.family())
    kinds.add(kind)
  }

  kinds
}

// Returns the kinds and families that have changed between builds at least as often as during them.
// Each counts once for a build, however many of its paths changed.
//
// After an interrupted build, this differs from facts.count_changes in two ways, and suspects
// depend on both. What set that build off counts again for the next. And what changed during a
// build doesn't count as new until another has finished, even if a restart came between.
fn mostly_edited_between(builds: [Build]) -> Set<Kind> {
  var lead = Map<Kind, Int>(), passed_on = Set<Text>()
  for build in builds {
    between = build.changes.filter(path => not passed_on.has(path))
    for kind in kinds_among(between) { lead.increment(kind) }
    for kind in kinds_among(build.during) { lead.get_or_insert(kind, 0) -= 1 }

    if build.outcome is not :interrupted { passed_on = Set() }
    passed_on.extend(build.during)
  }

  lead.retain((_, count) => count >= 0)
  Set.of(lead.keys())
}

// A build may have read what changed while it ran. But only the likely inputs count, or the files
// that it writes would take the blame from whatever set it off.
fn Records.possible_causes(self, build: Build) -> List<Text> {
  claim every path in result { build.changes.has(path) or build.during.has(path) }
  claim every path in build.changes { result.has(path) }

  var paths = Set.of(build.changes)
  paths.extend(
    build.during.filter(path => @sources.has(path) or @inputs.has(kind_of(path).family()))
  )
  paths.keys()
}

// Returns the paths whose family has changed a result most often, and then whose kind has.
fn Records.worst_of(self, paths: [Text]) -> List<Text> {
  claim every path in result { paths.has(path) }
  claim result.is_empty() == paths.is_empty()

  worst = paths.map(path => @suspicion(path)).max()
  paths.filter(path => @suspicion(path) == worst)
}

fn Records.suspicion(self, path: Str) -> (Int, Int) {
  kind = kind_of(path)
  (@changed_per_million(kind.family()), @changed_per_million(kind))
}

fn Records.changed_per_million(self, kind: Kind) -> Int {
  changed = @changed.get(kind) else panic("every possible cause has been counted")
  changed * 1_000_000 / (changed + (@useless.get(kind) else 0))
}
