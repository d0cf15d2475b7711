// The text that the commands print.
import printf
import system
import ./evidence { Evidence, Objection, Verdict, recorded_paths }
import ./history { Build, effect_of }
import ./knowledge { JudgedHistory, Knowledge }
import ./marks { Mark }
import ./patterns { Pattern }
import ./proposals { Advice, Proposal, trial_length }
import ./replay { replay, time_of }
import ./search
import ./trials { Standing, Trial, standings }

const items_shown = 6

pub fn history_report(history: JudgedHistory, first: Size) -> Text {
  if history.builds.is_empty() { return "No builds are recorded yet.\n" }
  var text = ""
  for at in first..history.builds.size { text.add("{build_line(history, at)}\n") }
  text
}

pub fn build_line(history: JudgedHistory, at: Size) -> Text {
  build = history.builds[at]
  ending = match (effect_of(history.builds, at), build.outcome) {
    (_, :interrupted) => if history.struck.has(at) { "was struck" } else { "was interrupted" }
    (_, :failed) => "failed"
    (:useless, _) => "was useless"
    (:changed, _) => "changed the result"
    (:inconclusive, _) => "succeeded"
  }

  var line = "build {at + 1} {ending} ({duration_text(Duration.from_ms(build.milliseconds))})"
  if not build.changes.is_empty() { line.add(" after {some_of(build.changes)}") }
  if build.has_unseen_changes { line.add("; not every change was seen") }
  if not build.during.is_empty() { line.add("; while it ran: {some_of(build.during)}") }
  line
}

// Names the first link in byte order, and counts the others. It's none if there are no links.
pub fn blind_links_line(links: [Text]) -> Text? {
  first = printf.replace_control_chars(try links.min_by(link => system.raw_name_bytes(link)))
  others = if links.size > 1 { " and {links.size - 1} more" } else { "" }
  "changes behind the link {first}{others} go unnoticed. If they matter, name it with --result"
}

// Lists every recorded path, from those that surely matter to the harmless ones.
pub fn paths_report(knowledge: Knowledge) -> Text {
  builds = knowledge.history.builds
  evidence = Evidence.of(builds, knowledge.marks)
  var rows = recorded_paths(builds).map(path => {
    (rank, word, reason) = describe(evidence.verdict_on(path))
    (rank, "{word.pad_end(9)}  {printf.replace_control_chars(path)} ({reason})\n")
  })

  if rows.is_empty() { return "No changes are recorded yet.\n" }
  rows.sort()
  rows.map(((_, line)) => line).join("")
}

// Returns a verdict's place in the list, its name and the reason for it.
fn describe(verdict: Verdict) -> (Int, Text, Text) {
  match verdict {
    :important(at) => (0, "important", "the only change in build {at + 1}")
    :source(pattern) => (1, "source", "marked by {pattern}")
    :suspect(at) => (2, "suspect", "a likely cause of the change in build {at + 1}")
    :alongside => (3, "alongside", "changed with others that matter, and never cleared")
    :untested => (4, "untested", "only in builds that prove nothing")
    :harmless(count) => (5, "harmless", count.with_noun("useless build", "useless builds"))
  }
}

pub fn replay_report(knowledge: Knowledge, ignored: [Pattern], first: Size) -> Text {
  builds = knowledge.history.builds
  outcome = replay(builds, knowledge.marks, ignored, first)
  var text = "Would have saved {savings_text(builds, outcome.saved)} of {span_text(builds, first, :short)}.\n"
  for at in outcome.saved { text.add("  {build_line(knowledge.history, at)}\n") }
  if not outcome.unproven.is_empty() {
    text.add(unproven_text(outcome.unproven))
    for at in outcome.unproven { text.add("  {build_line(knowledge.history, at)}\n") }
  }

  text
}

pub fn advice_report(builds: [Build], advice: Advice, in_use: [Pattern], first: Size) -> Text {
  if advice.proposals.is_empty() {
    span = span_text(builds, first, :full)
    return "Nothing to propose: no safe pattern would have saved {search.min_builds} more of {span}.\n"
  }

  var text = advice.proposals.map(proposal => proposal_text(builds, proposal)).join("")
  text.add("\nTogether")
  if not in_use.is_empty() { text.add(" with {quoted(in_use)},") }
  text.add(
    " they would have saved {savings_text(builds, advice.total.saved)} of {span_text(builds, first, :short)}.\n"
  )
  if not advice.total.unproven.is_empty() { text.add(unproven_text(advice.total.unproven)) }
  listed = advice.proposals.map(proposal => proposal.pattern)
  text + "To start their trials: hush try -- {quoted(listed)}\n"
}

// Quotes the patterns for a shell.
fn quoted(patterns: [Pattern]) -> Text {
  patterns.map(pattern => "'" + pattern.text().replace("'", `'\''`) + "'").join(" ")
}

fn proposal_text(builds: [Build], proposal: Proposal) -> Text {
  var text = "{proposal.pattern}\n"
  if not proposal.saved.is_empty() {
    text.add(
      "  would have saved {savings_text(builds, proposal.saved)}: {numbers_of(proposal.saved)}\n"
    )
  }

  if not proposal.helped.is_empty() {
    text.add(
      "  would have helped other patterns save {savings_text(builds, proposal.helped)}: {numbers_of(proposal.helped)}\n"
    )
  }

  if not proposal.guesses.is_empty() {
    text.add("  also covers, only because they look harmless: {some_of(proposal.guesses)}\n")
  }

  text + "  trial: {trial_length(proposal.guesses)} more useless builds\n"
}

pub fn status_report(trials: [Trial], knowledge: Knowledge) -> Text {
  if trials.is_empty() { return "No patterns are being tried.\n" }
  var text = ""
  for i, standing in standings(trials, knowledge.history.builds, knowledge.marks) {
    text.add("{trial_line(trials[i], standing)}\n")
  }

  text
}

// `doubtful` has the paths that the pattern covers, and that a proposal couldn't.
pub fn new_trial_text(trial: Trial, doubtful: [Text]) -> Text {
  text = "{trial_line(trial, :on_trial(0))}\n"
  if doubtful.is_empty() {
    text
  } else {
    "{text}  careful: it covers paths that may matter: {some_of(doubtful)}\n"
  }
}

fn trial_line(trial: Trial, standing: Standing) -> Text {
  match standing {
    :on_trial(seen) => "{trial.pattern} is on trial: {seen} of {trial.length} useless builds"
    :passed => "{trial.pattern} has passed its trial, and is ignored"
    :refuted(objection) =>
      "{trial.pattern} isn't safe, and isn't ignored: {objection_text(objection)}"
  }
}

pub fn marks_report(marks: [Mark]) -> Text {
  if marks.is_empty() { return "Nothing is marked.\n" }
  marks.map(mark => mark_text(mark)).join("")
}

// `written` has the paths that it makes sources, though the build may write them.
pub fn new_mark_text(mark: Mark, written: [Text]) -> Text {
  text = mark_text(mark)
  if written.is_empty() {
    text
  } else {
    "{text}  careful: the build may write {some_of(written)}\n"
  }
}

fn mark_text(mark: Mark) -> Text { "{mark.pattern} is marked as {mark.role.name}\n" }

pub fn objection_text(objection: Objection) -> Text {
  match objection {
    :covers_important(path, at) =>
      "it covers {some_of([path])}, which changed the result of build {at + 1}"
    :covers_source(path) => "it covers {some_of([path])}, which is a source"
    :hides_suspects(blame) => "it would hide every likely cause of the change in build {blame.at + 1}: {some_of(blame.suspects)}"
  }
}

fn unproven_text(skipped: [Size]) -> Text {
  "Would also have skipped {count_of(skipped)} not shown to be useless: {numbers_of(skipped)}\n"
}

fn numbers_of(positions: [Size]) -> Text { some_of(positions.map(at => "#{at + 1}")) }

fn savings_text(builds: [Build], saved: [Size]) -> Text {
  "{count_of(saved)} ({duration_text(time_of(builds, saved))})"
}

type Wording =
  | short  // "12 recorded" or "the last 5"
  | full   // "the 12 builds recorded" or "the last 5 builds"

// Says how many builds were asked about.
fn span_text(builds: [Build], first: Size, wording: Wording) -> Text {
  count = builds.size - first
  (article, amount) = match wording {
    :short => ("", count.with_commas())
    :full => ("the ", count.with_noun("build", "builds"))
  }

  if first == 0 { "{article}{amount} recorded" } else { "the last {amount}" }
}

fn count_of(positions: [Size]) -> Text { positions.size.with_noun("build", "builds") }

// Lists the first few items, made safe for a terminal.
fn some_of(items: [Text]) -> Text {
  shown = printf.replace_control_chars(items.first_items(items_shown).join(", "))
  if items.size > items_shown {
    "{shown} and {(items.size - items_shown).with_commas()} more"
  } else {
    shown
  }
}

fn duration_text(time: Duration) -> Text {
  if time < 1m { return "{time}" }
  rest = time - time.round_down(1m)
  minutes = time / 1m
  if minutes < 60 { "{minutes}m{rest}" } else { "{minutes / 60}h{minutes % 60}m{rest}" }
}

expect quoted([:suffix(".o"), :folder("it's/")]) == `'*.o' '/it'\''s/'`
expect duration_text(1.5s) == "1.5s" and duration_text(61.25s) == "1m1.25s"
expect duration_text(2h + 3s) == "2h0m3s"
expect some_of(["a\nb", "c", "d", "e", "f", "g", "h"]) == "a\u{fffd}b, c, d, e, f, g and 1 more"
