import ./samples { builds_of }

fn effects(lines: [Text]) -> Text {
  builds = builds_of(lines)
  List.filled_by(lines.size, at => effect_of(builds, at + 1).name).join(" ")
}

expect effect_of(builds_of([]), 0) == :inconclusive
expect effects(["a = v1", "a = v2", "a = v2", "a = v1"]) == "useless changed useless changed"

test "breaking the build and mending it both change the result" {
  expect effects(["a = fails", "b = fails", "a = v1"]) == "changed inconclusive changed"
}

test "the build after an interruption can show a change, but can't be useless" {
  expect effects(["a = stops", "a b = v1"]) == "inconclusive inconclusive"
  expect effects(["a = stops", "a = stops", "a = v2"]) == "inconclusive inconclusive changed"
}

test "a build with unseen changes is only something to compare the next one with" {
  expect effects(["a ? = v1", "a ? = v2", "a = v2"]) == "inconclusive inconclusive useless"
}
