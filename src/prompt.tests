import ./samples { builds_of, marks_of }

fn prompt(lines: [Text], marked: Str = "", at_start: [Text] = ["a"]) -> Text {
  builds = builds_of(lines)
  during = Set.of(builds[builds.size - 1].during)
  Candidates.among(during, builds, Set.of(at_start)).prompt_with(marks_of(marked)).keys().join(" ")
}

test "each change to a path between builds allows it ten during them, and none allows none" {
  expect prompt(["a.c + a.c b.c = v1"]) == "a.c"
  expect prompt(List.filled(10, "a + a = v1")) == "a"
    and prompt(List.filled(11, "a + a = v1")) == ""
  expect prompt(["a = fails"] + List.filled(20, "a + a = v1")) == "a"
  expect prompt(["a = stops"] + List.filled(11, "a + a = v1")) == ""
}

test "a source gets one extra change between builds, and a generated path is never prompt" {
  expect prompt(["x + a = v1"] + List.filled(9, "a + a = v1"), "/a") == "a"
  expect prompt(["x + a = v1"] + List.filled(10, "a + a = v1"), "/a") == ""
  expect prompt(["a b + a b = v1"], "!/a") == "b"
}

test "a source that's new since the start is only prompt once it has changed between builds" {
  expect prompt(["x + a = v1"], "/a", at_start: []) == ""
  expect prompt(List.filled(20, "a + a = v1"), "/a", at_start: []) == "a"
  expect prompt(List.filled(21, "a + a = v1"), "/a", at_start: []) == ""
}
