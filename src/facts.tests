import ./samples {
  File, Step, builds_of, Marking, marks_from, model_is_hand_edited, watched_builds_from,
}

fn important(lines: [Text]) -> Text { important_paths(builds_of(lines)).keys().join(" ") }
fn cleared(lines: [Text]) -> Text { cleared_paths(builds_of(lines), Set()).keys().join(" ") }

test "a path is important if it changed a result alone" {
  expect important(["a = v2", "b c = v3", "d + e = v4", "f + f = v5", "g ? = v6"]) == "a f"
  expect important(["a = fails", "b = fails", "c = v1"]) == "a c"
}

test "only a useless build clears a path" {
  expect cleared(["a b = v1", "c = v2", "d = v2"]) == "a b d"
  expect cleared(["a = fails", "b = fails", "c = v1", "d = stops", "d e = v1"]) == ""
}

test "a path that the build before may have read isn't cleared" {
  expect cleared(["a + b = v2", "b c = v2"]) == "c"
  expect cleared(["a + log = v2", "log + log = v2", "log + log = v2"]) == "log"
}

fn generated(lines: [Text]) -> Text {
  mostly_changed_during_builds(builds_of(lines)).keys().join(" ")
}

test "a path is hand-edited if it has itself changed between builds as often as during them" {
  expect generated(["a.c b.c = v1", "x + a.c b.c p.c = v1", "x + b.c = v1"]) == "b.c p.c"
  expect generated(["x + a = v1", "a = v1", "a = fails"]) == ""
  expect generated(["? + a = v1"]) == "a"
}

test "a change counts once, however many builds answer for it" {
  expect generated(["x + a = v1", "a = v1"]) == "a"
  expect generated(["x + a = stops", "a x = stops", "a x = v1"]) == "a"
  expect generated(["a = stops", "a = stops", "a + a = v1", "a + a = v1"]) == "a"
}

test "a restart passes no changes on, so the next one is new" {
  expect generated(["x + a = stops", "? = stops", "a ? = v1"]) == ""
}

test "the hand-edited paths match a plain count" (
  steps: List<Step>,
  markings: List<Marking>,
  file: File,
) {
  builds = watched_builds_from(steps)
  expect mostly_changed_during_builds(builds).has(file.path)
    == not model_is_hand_edited(builds, [], file.path)
  marked = marks_from(markings)
  expect HandEdited.of(builds, marked).has(file.path)
    == model_is_hand_edited(builds, marked, file.path)
}
