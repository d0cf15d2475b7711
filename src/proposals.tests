import glob
import random
import ./patterns { generalize }
import ./samples {
  File, Step, builds_from, builds_of, Marking, marks_from, model_role, model_is_hand_edited,
  watched_builds_from, as_watched, marks_of,
}

// A plain replay, from the spec's words. It matches paths with the library's .gitignore rules.
// Returns the skipped builds that repeated a success, and fails the test if it skips a changed
// result that no edit by hand would have brought about.
fn model_savings(builds: [Build], marks: [Mark], ignored: [Pattern]) -> List<Size> {
  rules = glob.parse_gitignore(ignored.map(pattern => pattern.text()).join("\n"))
  var saved = List<Size>(), last_finished = builds[0].outcome, never_written = List<Text>()
  for at in 1..builds.size {
    build = builds[at]
    noticed = build.changes.filter(
      path => not rules.ignores(path, false) or model_role(marks, path) == :source
    )
    runs = build.has_unseen_changes
      or noticed.any(path => not never_written.has(path))
      or build.during.any(path => {
        model_is_hand_edited(builds, marks, path) and not rules.ignores(path, false)
      })

    generated = build.during.filter(path => not model_is_hand_edited(builds, marks, path))
    never_written.retain(path => build.outcome is :interrupted and build.changes.has(path))
    never_written = if runs { [] } else { never_written + generated }
    if build.outcome is :interrupted { continue }

    expect runs or build.outcome == last_finished
    is_skipped = not build.has_unseen_changes and noticed.is_empty()
    if is_skipped and build.outcome is :succeeded(_) and build.outcome == builds[at - 1].outcome {
      saved.push(at)
    }

    last_finished = build.outcome
  }

  saved
}

fn model_savings_from(
  first: Size,
  builds: [Build],
  marks: [Mark],
  ignored: [Pattern],
) -> List<Size> {
  model_savings(builds, marks, ignored).filter(at => at >= first)
}

fn check_advice(builds: [Build], marks: [Mark] = []) -> Advice {
  advice = advise(builds, marks, [], [], 0)
  listed = advice.proposals.map(proposal => proposal.pattern)
  expect advice.total.saved == model_savings(builds, marks, listed)
  for proposal in advice.proposals {
    expect proposal.saved == model_savings(builds, marks, [proposal.pattern])
    rule = glob.parse_gitignore(proposal.pattern.text())
    expect proposal.helped == advice.total.saved.filter(at => {
      not proposal.saved.has(at) and builds[at].changes.any(path => rule.ignores(path, false))
    })

    expect proposal.saved.size + proposal.helped.size >= search.min_builds
  }

  // The vetting is a last line of defense, which a sound search never needs.
  expect listed == search.find(builds, Evidence.of(builds, marks), recorded_paths(builds), [], 0)
  advice
}

test "the savings match a plain replay, and no changed result is lost" (
  steps: List<Step>,
  markings: List<Marking>,
) {
  marks = marks_from(markings[..each(0, markings.size)])

  // Repeating the steps gives patterns enough builds to be proposed.
  _ = check_advice(builds_from(steps + steps + steps), marks)
  _ = check_advice(watched_builds_from(steps + steps + steps), marks)
}

test "whatever is tried, the patterns in use and those proposed lose no changed result" (
  steps: List<Step>,
  markings: List<Marking>,
  seed: u8,
) {
  marks = marks_from(markings[..each(0, markings.size)])
  builds = watched_builds_from(steps)
  var wanted = File.all.flat_map(file => generalize(file.path)), rng = random.new(seed)
  rng.shuffle(edit wanted)
  tried = wanted.map(pattern => trials.Trial { pattern, began_at: 0, length: 1 })
  _ = model_savings(builds, marks, trials.in_effect(tried, builds, marks))

  in_use = trials.in_use(tried[..each(3, tried.size)], builds, marks)
  advice = advise(builds, marks, [], in_use, 0)
  listed = in_use + advice.proposals.map(proposal => proposal.pattern)
  expect advice.total.saved == model_savings(builds, marks, listed)
}

test "advice on the latest builds counts just those, and loses no changed result of any age" (
  steps: List<Step>,
  markings: List<Marking>,
  drawn: u8,
) {
  marks = marks_from(markings[..each(0, markings.size)])
  builds = watched_builds_from(steps + steps + steps + steps)
  first = drawn % builds.size
  tried = [trials.Trial { pattern: :suffix(".log"), began_at: 0, length: 1 }]
  in_use = trials.in_use(tried[..each(0, 1)], builds, marks)
  advice = advise(builds, marks, [], in_use, first)
  listed = in_use + advice.proposals.map(proposal => proposal.pattern)
  expect advice.total.saved == model_savings_from(first, builds, marks, listed)
  for proposal in advice.proposals {
    expect proposal.saved == model_savings_from(first, builds, marks, [proposal.pattern])
    expect proposal.helped.all(at => at >= first)

    others = listed.filter(pattern => pattern != proposal.pattern)
    expect advice.total.saved.size - model_savings_from(first, builds, marks, others).size >= 3
  }
}

test "a proposal says what it saves alone, what it helps to save and what it guesses" {
  builds = builds_of(["t/1 = v1", "t/2 a.log = v1", "t/3 a.log = v1", "a.log = v1", "a.c = v2"])
  expect advise(builds, [], ["a.c", "t/old"], [], 0).proposals == [
    Proposal { pattern: :suffix(".log"), saved: [4], helped: [2, 3], guesses: [] },
    Proposal { pattern: :folder("t/"), saved: [1], helped: [2, 3], guesses: ["t/old"] },
  ]
}

test "failed and interrupted builds lead to no proposal" {
  ending = each("fails", "stops")
  builds = builds_of(["a.c = fails"] + List.filled_by(20, n => "cache/{n} = {ending}"))
  expect advise(builds, [], [], [], 0).proposals.is_empty()
}

test "the vetting drops a pattern that covers an important path, or the last suspect" {
  evidence = Evidence.of(builds_of(["a.c = v2", "b.h b.y = v3"]), [])
  found: List<Pattern> = [:suffix(".c"), :suffix(".h"), :suffix(".y"), :suffix(".swp")]
  expect vetted(found, evidence, Set(), []) == [:suffix(".h"), :suffix(".swp")]
}

test "the vetting drops a pattern that covers any suspect, or a path with nothing to say for it" {
  // As with vim, no source ever changes alone.
  builds = builds_of(["x.swp = v1", "b.h b.y x.swp = v2", "a.txt = stops"])
  found = [".h", ".y", ".txt", ".md", ".swp"].map(suffix => Pattern.suffix(suffix))
  known = known_paths(builds, ["README.md"])
  expect vetted(found, Evidence.of(builds, []), known, []) == [:suffix(".swp")]
}

// Every save comes with a swap file and a cache entry with a new name, so no source ever changes
// alone, and a fifth of the saves make no difference.
test "the noise is found in a busy project, and the sources are spared" {
  var rng = random.new(each(1..6)), lines = List<Text>(), version = 1
  for n in 0..400 {
    (folder, name) = (["lexer", "parser", "types", "codegen"][rng.below(4)], "f{rng.below(8)}.c")
    (swap, cached) = ("src/{folder}/.{name}.swp", ".cache/{rng.below(99)}/{n}.idx")
    roll = rng.below(10)
    if roll < 4 { version += 1 }
    changes = match roll {
      0..=4 => "src/{folder}/{name} {swap} {cached}"
      5 | 6 => swap
      7 => cached
      else => "test/run-{n}.log test/last.xml"
    }

    lines.push("{changes} = v{version}")
  }

  advice = check_advice(builds_of(lines))
  expect advice.proposals.map(proposal => proposal.pattern.text()).sorted()
    == ["*.swp", "/.cache/", "/test/"]
}

test "the noise of old tools doesn't crowd out that of the new" {
  old_noise = "ghijklmnopq".char_list().flat_map(tool => List.filled(5, "{tool}/log = v1"))
  builds = builds_of(old_noise + List.filled(3, "today/log = v1"))
  expect advise(builds, [], [], [], 0).proposals
    .all(proposal => proposal.pattern != :folder("today/"))
  expect advise(builds, [], [], [], builds.size - 5).proposals
    == [Proposal { pattern: :folder("today/"), saved: [56, 57, 58], helped: [], guesses: [] }]
}

// Draws a history of scattered noise, in which few patterns save three builds by themselves.
fn noisy_builds(edit rng: random.Rng) -> List<Build> {
  folders = ["", "t/", "t/out/", "u/", "u/out/", "v/1/", "v/2/", "w/"]
  suffixes = ["", ".log", ".xml", ".swp", ".db", ".o"]
  var lines = List<Text>(), version = 1
  for _ in 0..4 + rng.below(10) {
    var line = ""
    for word in 0..1 + rng.below(3) {
      if word > 0 and rng.below(8) == 0 and not line.contains("+") { line.add("+ ") }
      (folder, suffix) = (folders[rng.below(folders.size)], suffixes[rng.below(suffixes.size)])
      line.add("{folder}f{word}{suffix} ")
    }

    roll = rng.below(20)
    if roll == 0 { version += 1 }
    lines.push(if roll == 1 { "{line}= stops" } else { "{line}= v{version}" })
  }

  as_watched(builds_of(lines))
}

test "nothing is proposed only if no safe pattern saves three more builds" (seed: u32) {
  set_time_limit(120s)
  var rng = random.new(seed)
  for _ in 0..10 {
    builds = noisy_builds(edit rng)
    marks = marks_of(["", "", "*.o"][rng.below(3)])
    on_disk = List<Text>() + [["a.c", "t/a.c", "u/old.log"][rng.below(3)]]
    tried = [trials.Trial { pattern: :suffix(".db"), began_at: 0, length: 1 }]
    in_use = trials.in_use(tried[..rng.below(2)], builds, marks)
    first = rng.below(3)
    savings = model_savings_from(first, builds, marks, in_use).size
    listed = advise(builds, marks, on_disk, in_use, first).proposals.map(each => each.pattern)
    total = model_savings_from(first, builds, marks, in_use + listed).size
    for pattern in listed {
      others = in_use + listed.filter(each => each != pattern)
      expect total - model_savings_from(first, builds, marks, others).size >= 3
    }

    if not listed.is_empty() { continue }
    evidence = Evidence.of(builds, marks)
    known = known_paths(builds, on_disk).keys()
    for pattern in Set.of(known.flat_map(path => generalize(path))) {
      rule = glob.parse_gitignore(pattern.text())
      if known.any(path => rule.ignores(path, false) and not evidence.may_cover(path)) { continue }
      expect model_savings_from(first, builds, marks, in_use + [pattern]).size < savings + 3
    }
  }
}

// Each path in c/9/ changed during a real build, so none is cleared, and c/keep rules out /c/.
test "a pattern is found though all that it covers only looks harmless" {
  noise = [1, 2, 3].map(n => "c/{n}/f = v1")
  raced = [2, 3, 4].flat_map(n => List<Text>() + ["a.c + c/9/f = v{n}", "c/9/f = v{n}"])
  expect advise(
    builds_of(["a.c = v0", "a.c = v1"] + noise + raced),
    [],
    ["c/keep"],
    [],
    0,
  ).proposals
    == [Proposal { pattern: :folder("c/9/"), saved: [7, 9, 11], helped: [], guesses: ["c/9/f"] }]
}
