import ./samples { builds_of }

fn important(lines: [Text]) -> Text { important_paths(builds_of(lines)).keys().join(" ") }
fn cleared(lines: [Text]) -> Text { cleared_paths(builds_of(lines)).keys().join(" ") }

test "a path is important if it changed a result alone" {
  expect important(["a = v2", "b c = v3", "d + e = v4", "f + f = v5", "g ? = v6"]) == "a f"
  expect important(["a = fails", "b = fails", "c = v1"]) == "a c"
}

test "only a useless build clears a path" {
  expect cleared(["a b = v1", "c = v2", "d = v2"]) == "a b d"
  expect cleared(["a = fails", "b = fails", "c = v1", "d = stops", "d e = v1"]) == ""
}

test "a path that the build before may have read isn't cleared" {
  expect cleared(["a + b = v2", "b c = v2"]) == "c"
  expect cleared(["a + log = v2", "log + log = v2", "log + log = v2"]) == "log"
}
