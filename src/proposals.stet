// Turns what the search finds into proposals, each vetted, and with savings that come from a
// replay.
import ./evidence {
  Evidence, a_suspect_sets_off_each_change, is_recorded, leaves_a_suspect, loses_no_change,
  recorded_paths,
}
import ./facts { is_known_to_matter }
import ./history { Build }
import ./marks { Mark, is_source }
import ./patterns { Pattern }
import ./replay { Replay, are_the_savings, replay }
import ./search
import ./trials { Length }

pub data Proposal {
  pattern: Pattern,
  // The positions of the builds that it would have saved by itself.
  saved: List<Size>,
  // Those of the builds that it would have helped the other patterns to save.
  helped: List<Size>,
  // The paths that it covers only because they look like harmless ones.
  guesses: List<Text>,
}

// `total` is a replay of the proposed patterns together with those that were in use.
pub data Advice { proposals: List<Proposal>, total: Replay }

// How many more useless builds a pattern has to be seen in before it takes effect.
pub fn trial_length(guesses: [Text]) -> Length {
  if guesses.is_empty() { 10 } else { 20 }
}

// Proposes patterns for the builds from the position `first` on. Only those count as savings, but
// what's safe goes by the whole history.
pub fn advise(
  builds: [Build],
  marks: [Mark],
  on_disk: [Text],
  in_use: [Pattern],
  first: Size,
) -> Advice {
  // So below, `covers` means what it does in a .gitignore file.
  claim every proposal in result.proposals { proposal.pattern.is_well_formed() }

  claim every proposal in result.proposals {
    every path: Text {
      if is_known_to_matter(builds, path) { not proposal.pattern.covers(path) }
    }
  }

  claim every proposal in result.proposals {
    every path: Text {
      if (is_recorded(builds, path) or on_disk.has(path)) and is_source(marks, path) {
        not proposal.pattern.covers(path)
      }
    }
  }

  // No proposal covers a suspect. This is what keeps a project safe if no path ever changes alone.
  claim every proposal in result.proposals {
    every path: Text {
      if Evidence.of(builds, marks).accuses(path) { not proposal.pattern.covers(path) }
    }
  }

  // Nor does one cover another path that's recorded or on the disk, unless that looks harmless.
  claim every proposal in result.proposals {
    every path: Text {
      if (is_recorded(builds, path) or on_disk.has(path)) and proposal.pattern.covers(path) {
        Evidence.of(builds, marks).may_cover(path)
      }
    }
  }

  claim every proposal in result.proposals {
    are_the_savings(proposal.saved, builds, marks, [proposal.pattern], first)
  }

  // A pattern helps to save those of the list's savings whose changes it covers only some of.
  claim every proposal in result.proposals {
    every at: Size {
      proposal.helped.has(at)
        == (result.total.saved.has(at)
          and (any path in builds[at].changes { proposal.pattern.covers(path) })
          and any path in builds[at].changes { not proposal.pattern.covers(path) })
    }
  }

  claim are_the_savings(
    result.total.saved,
    builds,
    marks,
    in_use + result.proposals.map(proposal => proposal.pattern),
    first,
  )

  // So `hush replay` tells the same story, down to the other builds that would have been skipped.
  claim result.total
    == replay(builds, marks, in_use + result.proposals.map(proposal => proposal.pattern), first)

  claim if result.proposals.size > 0 {
    loses_no_change(in_use + result.proposals.map(proposal => proposal.pattern), builds, marks)
  }

  evidence = Evidence.of(builds, marks)
  known = known_paths(builds, on_disk)
  chosen = vetted(search.find(builds, evidence, known, in_use, first), evidence, known, in_use)
  proof a_suspect_sets_off_each_change(in_use + chosen, evidence.blames, builds, marks)
  total = replay(builds, marks, in_use + chosen, first)
  var proposals = List<Proposal>()
  for done, pattern in chosen {
    invariant proposals.map(proposal => proposal.pattern) == chosen[..done]

    proposals.push(Proposal {
      pattern,
      saved: replay(builds, marks, [pattern], first).saved,
      helped: total.saved.filter(at => covers_just_part(pattern, builds[at])),
      guesses: guesses_of(pattern, evidence, known),
    })
  }

  Advice { proposals, total }
}

fn vetted(
  found: [Pattern],
  evidence: Evidence,
  known: Set<Text>,
  in_use: [Pattern],
) -> List<Pattern> {
  claim every pattern in result { pattern.is_well_formed() }
  claim every pattern in result {
    every path in known {
      if pattern.covers(path) { evidence.may_cover(path) }
    }
  }

  claim every pattern in result {
    every path, _ in evidence.important { not pattern.covers(path) }
  }

  claim result.is_empty() or leaves_a_suspect(in_use + result, evidence.blames)

  var kept = List<Pattern>()
  for pattern in found {
    if not pattern.can_be_written() { continue }
    if known.any(path => pattern.covers(path) and not evidence.may_cover(path)) { continue }
    if evidence.objection_to(pattern, in_use + copy kept) is none { kept.push(pattern) }
  }

  kept
}

fn covers_just_part(pattern: Pattern, build: Build) -> Bool {
  build.changes.any(path => pattern.covers(path))
    and not build.changes.all(path => pattern.covers(path))
}

pub fn known_paths(builds: [Build], on_disk: [Text]) -> Set<Text> {
  claim every path: Text {
    result.has(path) == (is_recorded(builds, path) or on_disk.has(path))
  }

  var known = recorded_paths(builds)
  known.extend(on_disk)
  known
}

// Returns the known paths that the pattern covers, and that haven't been shown to be harmless.
pub fn guesses_of(pattern: Pattern, evidence: Evidence, known: Set<Text>) -> List<Text> {
  var guesses = List<Text>()
  for path in known {
    if pattern.covers(path) and evidence.verdict_on(path) is not :harmless(_) { guesses.push(path) }
  }

  guesses.sorted()
}
