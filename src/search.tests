import ./evidence { recorded_paths }
import ./samples { builds_of }

fn found(lines: [Text], on_disk: [Text] = [], in_use: [Pattern] = []) -> Text {
  builds = builds_of(lines)
  known = recorded_paths(builds).union(Set.of(on_disk))
  find(builds, Evidence.of(builds, []), known, in_use, 0).map(pattern => pattern.text()).join(" ")
}

// Three useless builds, with a different number in place of each N.
fn thrice(paths: Str) -> List<Text> { ["1", "2", "3"].map(n => "{paths.replace("N", n)} = v1") }

test "a folder of noise becomes the deepest folder that holds it all" {
  expect found(thrice("var/cache/N/blob")) == "/var/cache/"
}

test "noise among the sources becomes a suffix" {
  expect found(thrice("src/N.swp") + ["src/a.c = v2"]) == "*.swp"
}

test "a suffix that matters elsewhere is kept to a folder" {
  expect found(thrice("test/N.txt") + ["test/a.c = v2", "words.txt = v3"]) == "/test/**/*.txt"
}

test "the same folder in several places becomes its name" {
  expect found(thrice("app/N/.cache/blob") + ["app/a.c = v2"]) == ".cache/"
}

test "a file that has never changed rules out the patterns that cover it" {
  expect found(thrice("src/N.tmp")) == "/src/"
  expect found(thrice("src/N.tmp"), ["src/a.c"]) == "*.tmp"
  expect found(thrice("src/N.tmp"), ["src/a.c", "keep.tmp"]) == "/src/**/*.tmp"
}

test "a path that only changed alongside an important one is covered only if it looks harmless" {
  noise = thrice("lib/N.tmp") + ["a.c = v2"]
  expect found(noise + ["a.c lib/b.h = v3"]) == "*.tmp"
  expect found(noise + ["a.c lib/4.tmp = v3"]) == "/lib/"
}

test "a header isn't covered because it was once touched along with an important source" {
  expect found(thrice("lib/N.tmp") + ["a.c = v2", "a.c lib/b.h = v2"]) == "*.tmp"
}

test "paths that only change together are found together" {
  expect found(thrice("cache/N a.log")) == "/cache/ *.log"
}

test "nothing is found for too few builds, or for builds that would run anyway" {
  expect found(thrice("cache/N")[..2]) == ""
  expect found(thrice("cache/N a.c") + ["a.c = v2"]) == ""
  expect found([]) == ""
}

test "patterns that are in use aren't found again, and they help others" {
  expect found(thrice("cache/N a.log"), in_use: [:suffix(".log")]) == "/cache/"
}

test "the list stays short" {
  letters = "ghijklmnopqrstu".char_list()
  expect found(letters.flat_map(letter => thrice("N.{letter}"))).words().count() == max_patterns

  hopeless = thrice(letters.map(letter => "N.{letter}").join(" "))
  expect found(hopeless + hopeless + thrice("N.swp")) == "*.swp"
}
