import ./samples { Step, builds_from, builds_of }

fn verdicts(lines: [Text]) -> Text {
  builds = builds_of(lines)
  evidence = Evidence.of(builds)
  recorded_paths(builds)
    .keys()
    .sorted()
    .map(path => {
      name = match evidence.verdict_on(path) {
        :important(_) => "important"
        :suspect(_) => "suspect"
        :harmless(_) => "harmless"
        :alongside => "alongside"
        :untested => "untested"
      }

      "{path}:{name}"
    })
    .join(" ")
}

test "changing alongside an important path neither clears a path nor blames it" {
  expect verdicts(["a.c = v2", "a.c b.h x.swp = v3", "x.swp = v3"])
    == "a.c:important b.h:alongside x.swp:harmless"
}

test "a useless edit doesn't clear a path that has mattered" {
  expect verdicts(["a.c = v1", "a.c = v2", "a.c = v2"]) == "a.c:important"
}

test "the paths that no build has cleared get the blame" {
  expect verdicts(["a.c b.c x.swp = v2", "x.swp = v2"]) == "a.c:suspect b.c:suspect x.swp:harmless"
}

test "if all have been cleared, the worst record gets the blame, and a tie shares it" {
  expect verdicts(["a.c x.swp = v1", "a.c x.swp = v2"]) == "a.c:suspect x.swp:suspect"
  expect verdicts(["a.c x.swp = v1", "a.c x.swp = v2", "x.swp = v2"])
    == "a.c:suspect x.swp:harmless"
}

test "a new name in a cache doesn't take the blame from a source that had a useless edit" {
  expect verdicts(["a.c t/1 = v1", "t/2 = v1", "t/3 = v1", "a.c t/4 = v2"])
    == "a.c:suspect t/1:harmless t/2:harmless t/3:harmless t/4:alongside"
}

test "an edit during a build gets the blame, and the build's own files don't" {
  expect verdicts(["x.swp = v1", "x.swp + a.c = v2", "a.c = v2", "b.c + b.o = v3", "b.o = v3"])
    == "a.c:suspect b.c:suspect b.o:alongside x.swp:harmless"
}

test "a build's own files don't take the blame because they once changed between builds" {
  expect verdicts(["a.o b.h = v2", "a.c = v2", "a.c + a.o = v3", "a.o = v3", "a.c + a.o = v4"])
    == "a.c:suspect a.o:suspect b.h:suspect"
}

test "sources get the blame even if they're mostly edited during builds" {
  racing: List<Text> = ["x.swp + a.c = v3", "a.c = v3", "x.swp + a.c = v4", "a.c = v4"]
  expect verdicts(["b.c = v2", "x.swp = v2"] + racing) == "a.c:suspect b.c:important x.swp:harmless"
}

test "failed and interrupted builds leave a path untested" {
  expect verdicts(["a = stops", "a b = v1", "c = fails", "d = fails"])
    == "a:untested b:untested c:important d:untested"
}

test "each changed result has a suspect that no proposal may cover" (steps: List<Step>) {
  builds = builds_from(steps)
  evidence = Evidence.of(builds)
  for at, build in builds {
    if effect_of(builds, at) is :changed {
      expect (build.changes + build.during).any(path => not evidence.may_cover(path))
    }
  }
}
