import ./samples { builds_of }

// Whether a.c has mostly changed between builds, by the count of its kind and then by its own.
fn by_kind_and_path(lines: [Text]) -> (Bool, Bool) {
  builds = builds_of(lines)
  (mostly_edited_between(builds).has(kind_of("a.c")), HandEdited.of(builds, []).has("a.c"))
}

test "with no interrupted build, a kind with one path is counted as that path is" {
  expect by_kind_and_path(["a.c + a.c = v1", "a.c = v1"]) == (true, true)
  expect by_kind_and_path(["a.c + a.c = v1", "a.c + a.c = v1"]) == (false, false)
}

test "a kind counts what set off an interrupted build again" {
  expect by_kind_and_path(["a.c = stops", "a.c + a.c = v1", "a.c + a.c = v1"]) == (true, false)
}

test "a kind takes a change as passed on until a build finishes, even over a restart" {
  expect by_kind_and_path(["x + a.c = stops", "? = stops", "a.c ? = v1"]) == (false, true)
}
