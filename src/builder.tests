import clock { FakeRandom }
import system { FakeDisk }

with Fs, Disk, FileInfo, FileControl = FakeDisk.new(), Random = FakeRandom.new()

// Ctrl-C may reach the build first. If that counted as a failure, an innocent path would be known
// to have broken the build.
test "a build that exits while the watcher is stopping was interrupted, whatever its code" {
  expect outcome_of(:exited(130), []).0 == :failed
  code = each(0, 130)
  expect tasks.limit_waits(0s, () => outcome_of(:exited(code), []).0) == :interrupted
}
