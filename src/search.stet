// Looks for a short list of patterns that would have saved many builds. This is a weighted set
// cover, so the search is greedy. proposals.stet vets what it finds.
import ./evidence { Evidence }
import ./history { Build, effect_of }
import ./patterns { Pattern, any_covers, generalize }

pub const max_patterns = 10

// A pattern is only worth listing if this many builds couldn't be saved without it.
pub const min_builds = 3

const credit_per_goal = 1_000_000_000

// The searches, which are tried in this order until one finds something. Each picks candidates that
// have `least_credit`, up to `most_chosen` of them, and then prunes those.
table Search     | most_chosen: Int | least_credit: Int {
  // This tries the candidates that cover a harmless path. One that meets part of a goal gets that
  // part of the credit, so that paths that only ever change together are found too. But those can
  // crowd out a candidate that meets whole goals, and then all be pruned.
  by_parts       | 4 * max_patterns | 0

  // This tries every candidate, and only gives credit for the goals that it would finish. Pruning
  // can't drop all that it picks, since each one that's dropped loses fewer than `min_builds`.
  by_whole_goals | max_patterns     | min_builds * credit_per_goal
}

// `known` has every path that's in the history or on the disk. The builds that `in_use` would have
// saved are left out of account, and so are those before the position `first`. It only
// finds nothing if no safe pattern would have saved `min_builds` more by itself.
pub fn find(
  builds: [Build],
  evidence: Evidence,
  known: Set<Text>,
  in_use: [Pattern],
  first: Size,
) -> List<Pattern> {
  candidates = safe_candidates(evidence, known)
  for search in Search.all {
    tried = candidates.filter(each => search.tries(each)).map(each => each.pattern)
    goals = goals_for(builds, tried, in_use, first)
    found = prune(goals, choose(search, goals, tried.size))
    if not found.is_empty() { return found.map(id => tried[id]) }
  }

  []
}

// A pattern that may be proposed: each known path that it covers is harmless, or looks it.
data Candidate { pattern: Pattern, covers_harmless: Bool }

fn Search.tries(self, candidate: Candidate) -> Bool {
  match self {
    :by_parts => candidate.covers_harmless
    :by_whole_goals => true
  }
}

// Returns the patterns that some known path suggests and none rules out, best first for when two
// would save the same builds.
fn safe_candidates(evidence: Evidence, known: Set<Text>) -> List<Candidate> {
  var of_harmless = Set<Pattern>(), ruled_out = Set<Pattern>(), guesses = Map<Pattern, Int>()
  for path in known {
    covering = generalize(path)
    if evidence.verdict_on(path) is :harmless(_) {
      of_harmless.extend(covering)
    } else if evidence.may_cover(path) {
      for pattern in covering { guesses.increment(pattern) }
    } else {
      ruled_out.extend(covering)
    }
  }

  of_harmless.union(Set.of(guesses.keys()))
    .keys()
    .filter(pattern => not ruled_out.has(pattern) and pattern.can_be_written())
    .sorted_by(pattern => (guesses.get(pattern) else 0, preference(pattern), pattern.text()))
    .map(pattern => Candidate { pattern, covers_harmless: of_harmless.has(pattern) })
}

// Prefers a folder to a suffix, and then the deeper folder.
fn preference(pattern: Pattern) -> (Int, Int) {
  match pattern {
    :folder(folder) => (0, -folder.size)
    :folder_named(_) => (1, 0)
    :suffix(_) => (2, 0)
    :suffix_in(folder, _) => (3, -folder.size)
    :entry(_) => panic("no path suggests a single entry")
  }
}

// A useless build that could be saved. Each need stands for some of its changes, and lists the
// candidates that cover them, by their positions. The build is saved once every need is met.
data Goal { needs: List<List<Size>> }

fn goals_for(builds: [Build], candidates: [Pattern], in_use: [Pattern], first: Size) -> List<Goal> {
  var ids = Map<Pattern, Size>(), goals = List<Goal>()
  for id, pattern in candidates { ids[pattern] = id }
  for at, build in builds {
    if at < first or effect_of(builds, at) is not :useless { continue }
    var needs = Set<List<Size>>()
    for path in build.changes {
      if not any_covers(in_use, path) {
        needs.add(generalize(path).filter_map(each => copy ids.get(each)))
      }
    }

    if not needs.is_empty() and needs.all(need => not need.is_empty()) {
      goals.push(Goal { needs: needs.keys() })
    }
  }

  goals
}

// Keeps picking the candidate with the most credit for the needs that are left.
fn choose(search: Search, goals: [Goal], candidate_count: Size) -> List<Size> {
  var chosen = List<Size>(), open = copy goals
  while not open.is_empty() and chosen.size < search.most_chosen {
    var credit = List.filled(candidate_count, 0)
    for goal in open { search.give_credit(edit credit, goal) }

    best = credit.find_min_by(amount => -amount) else panic("every need has a candidate")
    if credit[best] < search.least_credit { break }
    chosen.push(best)
    for edit goal in open { goal.needs.retain(need => not need.has(best)) }
    open.retain(goal => not goal.needs.is_empty())
  }

  chosen
}

fn Search.give_credit(self, edit credit: [Int], goal: Goal) {
  match self {
    :by_parts => {
      share = credit_per_goal / goal.needs.size
      for need in goal.needs {
        for id in need { credit[id] += share }
      }
    }
    :by_whole_goals => for id in goal.needs[0] {
      if goal.needs.all(need => need.has(id)) { credit[id] += credit_per_goal }
    }
  }
}

// Drops the candidate that would be missed least, until the list is short and each earns its place.
fn prune(goals: [Goal], take chosen: List<Size>) -> List<Size> {
  loop {
    losses = losses_without_each(goals, chosen)
    least = losses.min() else return chosen
    if least >= min_builds and chosen.size <= max_patterns { return chosen }
    _ = chosen.remove(
      losses.find_last_where(loss => loss == least) else panic("it's the least of them")
    )
  }
}

// Returns, for each chosen candidate, how many goals are met that wouldn't be without it.
fn losses_without_each(goals: [Goal], chosen: [Size]) -> List<Int> {
  var losses = List.filled(chosen.size, 0)
  for goal in goals {
    // A goal that no short list could meet mustn't crowd out the others.
    if essential_to(goal, chosen) is some(places) and places.size <= max_patterns {
      for place in places { losses[place] += 1 }
    }
  }

  losses
}

// Returns the places in `chosen` of the candidates that alone meet one of the goal's needs, or none
// if a need isn't met.
fn essential_to(goal: Goal, chosen: [Size]) -> List<Size>? {
  var places = List<Size>()
  for need in goal.needs {
    place = try chosen.find_where(id => need.has(id))
    if not chosen[place + 1..].any(id => need.has(id)) { places.push_unique(place) }
  }

  places
}
