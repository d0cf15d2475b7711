import ./samples { builds_of, marks_of }

const swap_and_logs: List<Pattern> = [:suffix(".swp"), :folder("logs/")]

test "a build is saved only if every change is covered" {
  builds = builds_of(["a.swp = v1", "a.swp a.c = v1", "a.swp logs/1 = v1", "logs/2 + a.c = v1"])
  expect replay(builds, [], swap_and_logs, 0) == Replay { saved: [1, 3, 4] }
  expect replay(builds, [], swap_and_logs[..1], 0) == Replay { saved: [1] }
  expect replay(builds, [], [], 0) == Replay {}
  expect time_of(builds, [1, 3, 4]) == 4.5s
}

test "a skipped build that wasn't useless isn't a saving" {
  builds = builds_of(["a.swp = stops", "a.swp = v1", "a.c = fails", "a.swp = fails", "logs/1 = v2"])
  expect replay(builds, [], swap_and_logs, 0) == Replay { unproven: [1, 2, 4, 5] }
}

test "a replay of the latest builds still compares the oldest of them with the one before" {
  builds = builds_of(["a.swp = stops", "a.swp = v1", "a.swp = v1", "a.swp = v1", "logs/1 = v2"])
  expect replay(builds, [], swap_and_logs, 2) == Replay { saved: [3, 4], unproven: [2, 5] }
  expect replay(builds, [], swap_and_logs, 4) == Replay { saved: [4], unproven: [5] }
}

expect replay(builds_of(["a.swp ? = v1"]), [], swap_and_logs, 0) == Replay {}
expect replay([], [], swap_and_logs, 0) == Replay {}

test "a build with a source among its changes is never skipped" {
  builds = builds_of(["logs/a.c a.swp = v1", "logs/p.c = v1", "logs/a.c = fails"])
  expect replay(builds, marks_of("*.c !/logs/p.c"), swap_and_logs, 0) == Replay { saved: [2] }
}
