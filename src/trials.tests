import clock { FakeRandom }
import io
import system { FakeDisk }
import ./samples { builds_of }

const cache = Trial { pattern: :folder("cache/"), began_at: 2, length: 2 }

// The first of these builds came before the trial.
fn standing_after(lines: [Text]) -> Standing {
  standings([cache], builds_of(["cache/0 = v1"] + lines), [])[0]
}

test "only useless builds that the pattern took part in advance its trial" {
  expect standing_after([]) == :on_trial(0)
  expect standing_after(["a.swp = v1", "a.c = v2", "a.c cache/1 = v3"]) == :on_trial(0)
  expect standing_after(["cache/1 = stops", "cache/1 = v1", "a.c = fails", "cache/2 = fails"])
    == :on_trial(0)
  expect standing_after(["cache/1 = v1"]) == :on_trial(1)
  expect standing_after(["cache/1 = v1", "cache/2 a.swp = v1"]) == :passed
}

test "a changed result refutes a pattern, even after it has passed" {
  passing: List<Text> = ["cache/1 = v1", "cache/2 = v1"]
  expect standing_after(["cache/key = fails"]) == :refuted(:covers_important("cache/key", 2))
  expect standing_after(passing + ["cache/key = v2"]) is :refuted(:covers_important(_, _))
  expect standing_after(passing + ["a.swp = v1", "a.swp cache/key.h = v2"])
    is :refuted(:hides_suspects(_))
}

test "two patterns can't hide a changed result between them" {
  builds = builds_of(["a.x b.y = v1", "a.x b.y = v2"])
  both = [".x", ".y"].map(suffix => Trial { pattern: :suffix(suffix), began_at: 0, length: 1 })
  expect in_effect(both, builds, []) == [:suffix(".x")]
    and in_use(both, builds, []) == [:suffix(".x")]
}

// It may be removed just after a command has found it.
test "saving the trials doesn't create .hush"
    with Fs, Disk, FileInfo, FileControl = FakeDisk.new(), Random = FakeRandom.new() {
  expect update(saved => saved.push(cache)) fails io.Error { reason: :missing, .. }
  expect not io.exists(".hush")
}
