// Looks for a short list of patterns that would have saved many builds. This is a weighted set
// cover, so the search is greedy. proposals.stet vets what it finds.
import ./evidence { Evidence }
import ./history { Build, effect_of }
import ./patterns { Pattern, any_covers, generalize }

pub const max_patterns = 10

// A pattern is only worth listing if this many builds couldn't be saved without it.
pub const min_builds = 3

// `known` has every path that's in the history or on the disk. The builds that `in_use` would have
// saved are left out of account, and so are those before the position `first`. It only
// finds nothing if no safe pattern would have saved `min_builds` more by itself.
pub fn find(
  builds: [Build],
  evidence: Evidence,
  known: Set<Text>,
  in_use: [Pattern],
  first: Size,
) -> List<Pattern> {
  (safe, suggested) = candidates_for(evidence, known)
  likely = safe.filter(pattern => suggested.has(pattern))
  goals = goals_for(builds, likely, in_use, first)
  found = prune(goals, choose(goals, likely.size))
  if not found.is_empty() { return found.map(id => likely[id]) }

  // Patterns that only met parts of goals may have crowded out one that meets whole ones.
  all_goals = goals_for(builds, safe, in_use, first)
  prune(all_goals, choose_outright(all_goals, safe.size)).map(id => safe[id])
}

// Returns the patterns that some known path suggests and none rules out, best first for when two
// would save the same builds. Also returns all that a harmless path suggests.
fn candidates_for(evidence: Evidence, known: Set<Text>) -> (List<Pattern>, Set<Pattern>) {
  var suggested = Set<Pattern>(), ruled_out = Set<Pattern>(), guesses = Map<Pattern, Int>()
  for path in known {
    covering = generalize(path)
    if evidence.verdict_on(path) is :harmless(_) {
      suggested.extend(covering)
    } else if evidence.may_cover(path) {
      for pattern in covering { guesses.increment(pattern) }
    } else {
      ruled_out.extend(covering)
    }
  }

  safe = suggested.union(Set.of(guesses.keys()))
    .keys()
    .filter(pattern => not ruled_out.has(pattern) and pattern.can_be_written())
    .sorted_by(pattern => (guesses.get(pattern) else 0, preference(pattern), pattern.text()))
  (safe, suggested)
}

// Prefers a folder to a suffix, and then the deeper folder.
fn preference(pattern: Pattern) -> (Int, Int) {
  match pattern {
    :folder(folder) => (0, -folder.size)
    :folder_named(_) => (1, 0)
    :suffix(_) => (2, 0)
    :suffix_in(folder, _) => (3, -folder.size)
    :entry(_) => panic("no path suggests a single entry")
  }
}

// A useless build that could be saved. Each need stands for some of its changes, and lists the
// candidates that cover them, by their positions. The build is saved once every need is met.
data Goal { needs: List<List<Size>> }

fn goals_for(builds: [Build], candidates: [Pattern], in_use: [Pattern], first: Size) -> List<Goal> {
  var ids = Map<Pattern, Size>(), goals = List<Goal>()
  for id, pattern in candidates { ids[pattern] = id }
  for at, build in builds {
    if at < first or effect_of(builds, at) is not :useless { continue }
    var needs = Set<List<Size>>()
    for path in build.changes {
      if not any_covers(in_use, path) {
        needs.add(generalize(path).filter_map(each => copy ids.get(each)))
      }
    }

    if not needs.is_empty() and needs.all(need => not need.is_empty()) {
      goals.push(Goal { needs: needs.keys() })
    }
  }

  goals
}

// Picks more candidates than will be kept. One that meets part of a goal gets that part of the
// credit, so that paths that only ever change together are found too.
fn choose(goals: [Goal], candidate_count: Size) -> List<Size> {
  var chosen = List<Size>(), open = copy goals
  while not open.is_empty() and chosen.size < 4 * max_patterns {
    var credit = List.filled(candidate_count, 0)
    for goal in open {
      share = 1_000_000_000 / goal.needs.size
      for need in goal.needs {
        for id in need { credit[id] += share }
      }
    }

    best = credit.find_min_by(amount => -amount) else panic("every need has a candidate")
    chosen.push(best)
    meet_needs(edit open, best)
  }

  chosen
}

// Picks candidates that each finish `min_builds` more goals. Pruning can't drop them all, since
// each one that it drops loses fewer than that.
fn choose_outright(goals: [Goal], candidate_count: Size) -> List<Size> {
  var chosen = List<Size>(), open = copy goals
  while not open.is_empty() and chosen.size < max_patterns {
    var finished = List.filled(candidate_count, 0)
    for goal in open {
      for id in goal.needs[0] {
        if goal.needs.all(need => need.has(id)) { finished[id] += 1 }
      }
    }

    best = finished.find_min_by(count => -count) else panic("every need has a candidate")
    if finished[best] < min_builds { break }
    chosen.push(best)
    meet_needs(edit open, best)
  }

  chosen
}

// Takes out the needs that the candidate meets, and the goals that are left with none.
fn meet_needs(edit open: List<Goal>, id: Size) {
  for edit goal in open { goal.needs.retain(need => not need.has(id)) }
  open.retain(goal => not goal.needs.is_empty())
}

// Drops the candidate that would be missed least, until the list is short and each earns its place.
fn prune(goals: [Goal], take chosen: List<Size>) -> List<Size> {
  loop {
    losses = losses_without_each(goals, chosen)
    least = losses.min() else return chosen
    if least >= min_builds and chosen.size <= max_patterns { return chosen }
    _ = chosen.remove(
      losses.find_last_where(loss => loss == least) else panic("it's the least of them")
    )
  }
}

// Returns, for each chosen candidate, how many goals are met that wouldn't be without it.
fn losses_without_each(goals: [Goal], chosen: [Size]) -> List<Int> {
  var losses = List.filled(chosen.size, 0)
  for goal in goals {
    // A goal that no short list could meet mustn't crowd out the others.
    if essential_to(goal, chosen) is some(places) and places.size <= max_patterns {
      for place in places { losses[place] += 1 }
    }
  }

  losses
}

// Returns the places in `chosen` of the candidates that alone meet one of the goal's needs, or none
// if a need isn't met.
fn essential_to(goal: Goal, chosen: [Size]) -> List<Size>? {
  var places = List<Size>()
  for need in goal.needs {
    place = try chosen.find_where(id => need.has(id))
    if not chosen[place + 1..].any(id => need.has(id)) { places.push_unique(place) }
  }

  places
}
