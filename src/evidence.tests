import ./samples { Step, builds_from, builds_of, marks_of }

fn verdicts(lines: [Text], marked: Str = "") -> Text {
  builds = builds_of(lines)
  evidence = Evidence.of(builds, marks_of(marked))
  recorded_paths(builds)
    .keys()
    .sorted()
    .map(path => {
      name = match evidence.verdict_on(path) {
        :important(_) => "important"
        :source(_) => "source"
        :suspect(_) => "suspect"
        :harmless(_) => "harmless"
        :alongside => "alongside"
        :untested => "untested"
      }

      "{path}:{name}"
    })
    .join(" ")
}

test "changing alongside an important path neither clears a path nor blames it" {
  expect verdicts(["a.c = v2", "a.c b.h x.swp = v3", "x.swp = v3"])
    == "a.c:important b.h:alongside x.swp:harmless"
}

test "nor does a useless build clear a path that has only changed alongside an important one" {
  expect verdicts(["a.c = v2", "a.c b.h = v2"]) == "a.c:important b.h:alongside"
  expect verdicts(["a.c b.h = v1", "a.c = v2"]) == "a.c:important b.h:alongside"
  expect verdicts(["a.c = v2", "a.c b.h = v2", "b.h = stops"]) == "a.c:important b.h:alongside"
  expect verdicts(["a.c = v2", "a.c b.h = v2", "b.h = v2"]) == "a.c:important b.h:harmless"
}

test "paths that have only changed alongside an important one don't vouch for each other" {
  evidence = Evidence.of(builds_of(["a.c = v2", "a.c x.h y.h z.h = v2"]), [])
  expect not evidence.may_cover(each("x.h", "other.h"))
}

test "a useless edit doesn't clear a path that has mattered" {
  expect verdicts(["a.c = v1", "a.c = v2", "a.c = v2"]) == "a.c:important"
}

test "the paths that no build has cleared get the blame" {
  expect verdicts(["a.c b.c x.swp = v2", "x.swp = v2"]) == "a.c:suspect b.c:suspect x.swp:harmless"
}

test "if all have been cleared, the worst record gets the blame, and a tie shares it" {
  expect verdicts(["a.c x.swp = v1", "a.c x.swp = v2"]) == "a.c:suspect x.swp:suspect"
  expect verdicts(["a.c x.swp = v1", "a.c x.swp = v2", "x.swp = v2"])
    == "a.c:suspect x.swp:harmless"
}

test "a new name in a cache doesn't take the blame from a source that had a useless edit" {
  expect verdicts(["a.c t/1 = v1", "t/2 = v1", "t/3 = v1", "a.c t/4 = v2"])
    == "a.c:suspect t/1:harmless t/2:harmless t/3:harmless t/4:alongside"
}

test "an edit during a build gets the blame, and the build's own files don't" {
  lines: List<Text> = ["x.swp = v1", "x.swp + a.c = v2", "a.c = v2", "b.c + b.o = v3", "b.o = v3"]
  expect verdicts(lines) == "a.c:suspect b.c:suspect b.o:alongside x.swp:suspect"

  // A later edit shows that a.c is hand-edited, so the swap file needn't share the blame.
  expect verdicts(lines + ["a.c b.c = v4"])
    == "a.c:suspect b.c:suspect b.o:alongside x.swp:harmless"
}

test "a build's own files don't take the blame because they once changed between builds" {
  expect verdicts(["a.o b.h = v2", "a.c = v2", "a.c + a.o = v3", "a.o = v3", "a.c + a.o = v4"])
    == "a.c:suspect a.o:suspect b.h:suspect"
}

test "sources get the blame even if they're mostly edited during builds" {
  racing: List<Text> = ["x.swp + a.c = v3", "a.c = v3", "x.swp + a.c = v4", "a.c = v4"]
  expect verdicts(["b.c = v2", "x.swp = v2"] + racing) == "a.c:suspect b.c:important x.swp:suspect"
}

test "with no firm suspect, just the likeliest of the changes that set the build off are added" {
  // p.c is important, so it's the only suspect at first, but builds write it more often.
  start: List<Text> = ["p.c + p.c = v2", "p.c = v2", "g.y x.swp = v2", "x.swp = v2"]
  expect verdicts(start + ["g.y h.h x.swp + p.c = v3"])
    == "g.y:harmless h.h:suspect p.c:important x.swp:harmless"
  expect verdicts(start + ["g.y x.swp + p.c = v3"]) == "g.y:suspect p.c:important x.swp:harmless"
}

test "an echo's blame goes back through each build that passed it on" {
  expect verdicts(["g.y + g.i = v1", "g.i + p.c = v1", "p.c = v2"])
    == "g.i:suspect g.y:suspect p.c:important"
  expect verdicts(["g.y + p.c = v1", "p.c = stops", "p.c x.swp = v2", "x.swp = v2"])
    == "g.y:suspect p.c:suspect x.swp:harmless"
}

test "it stops at a build that has suspects of its own, or would have run anyway" {
  expect verdicts(["x.swp = v1", "g.y x.swp + p.c = v2", "p.c = v3"])
    == "g.y:suspect p.c:important x.swp:harmless"
  expect verdicts(["x.swp = v1", "? x.swp + p.c = v1", "p.c = v2"])
    == "p.c:important x.swp:harmless"
}

test "a hand-edited source that's saved during a useless build is no echo" {
  lines: List<Text> = ["x.swp + a.c = v1", "a.c = v2"]
  expect verdicts(lines) == "a.c:important x.swp:suspect"
  expect verdicts(lines + ["a.c = v3"]) == "a.c:important x.swp:harmless"
}

// Says why the last of the patterns is refused, when the others are in use.
fn refusal(lines: [Text], suffixes: [Text]) -> Objection? {
  all = suffixes.map(suffix => Pattern.suffix(suffix))
  Evidence.of(builds_of(lines), []).objection_to(all[all.size - 1], all[..all.size - 1])
}

fn hiding(at: Size, suspects: List<Text>) -> Objection { :hides_suspects(Blame { at, suspects }) }

test "patterns can't hide all the firm suspects between them" {
  lines: List<Text> = ["src/main.c = v2", "g.y h.l + gen/p.c = v3"]
  expect refusal(lines, [".y"]) is none
  expect refusal(lines, [".y", ".l"]) == hiding(2, ["g.y", "h.l"])
}

test "nor can they hide all the likeliest causes, where those aren't firm" {
  // One edit to a .h file makes the generated p.h a possible cause, and g.y has been cleared.
  lines: List<Text> = ["a.h g.y = v1", "g.y + p.h = v2"]
  expect refusal(lines, [".y"]) == hiding(2, ["g.y"])
  expect refusal(lines, [".h"]) == hiding(2, ["p.h"])
}

test "nor can they leave only echoes, though those are firm" {
  expect refusal(["x.swp + p.c = v1", "a.h p.c = v2"], [".h"]) == hiding(2, ["a.h"])
}

test "failed and interrupted builds leave a path untested" {
  expect verdicts(["a = stops", "a b = v1", "c = fails", "d = fails"])
    == "a:untested b:untested c:important d:untested"
}

test "each changed result has a suspect that no proposal may cover" (steps: List<Step>) {
  builds = builds_from(steps)
  evidence = Evidence.of(builds, [])
  for at, build in builds {
    if effect_of(builds, at) is :changed {
      expect (build.changes + build.during).any(path => not evidence.may_cover(path))
    }
  }
}

test "a source that's only saved during builds takes the blame from the noise" {
  lines: List<Text> = ["x.swp = v1", "x.swp + a.c = {each("v1", "v2")}", "a.c = v2"]
  expect verdicts(lines).ends_with("x.swp:suspect")
  expect verdicts(lines, "*.c").ends_with("x.swp:harmless")
}

test "a source is never cleared, so it shares the blame with a new path" {
  evidence = Evidence.of(builds_of(["a.c = v1", "a.c b.h = v2"]), marks_of("*.c"))
  expect evidence.blames == [Blame { at: 2, suspects: ["a.c", "b.h"] }]
}

test "a source doesn't keep the rest of a useless build from being harmless" {
  expect verdicts(["a.c x.swp = v1"], "*.c") == "a.c:source x.swp:harmless"
}

test "once it's recorded, a source keeps its group from looking harmless" {
  noise: List<Text> = ["t/1 t/2 t/3 x.swp = v1"]
  expect Evidence.of(builds_of(noise), marks_of("/t/s")).may_cover("t/4")
  expect not Evidence.of(builds_of(noise), marks_of("/t/s")).may_cover("t/s")
  expect not Evidence.of(builds_of(noise + ["t/s = v1"]), marks_of("/t/s")).may_cover("t/4")
  expect verdicts(noise + ["t/s = v1", "b.h t/4 = v2"], "/t/s").contains("t/4:suspect")
}

test "a generated path isn't hand-edited, however often it's removed between builds" {
  lines: List<Text> = ["p.c = v1", "g.y + p.c = v1", "p.c = v2"]
  expect verdicts(lines, each("", "!/p.c *.c")) == "g.y:harmless p.c:important"
  expect verdicts(lines, each("!/p.c", "*.c !/p.c")) == "g.y:suspect p.c:important"
  expect verdicts(lines[..1], "!/p.c") == "p.c:harmless"
}
