expect kind_of("cache/3f/abc.o") == kind_of("cache/ab/def.o")
expect kind_of("cache/3f/") == kind_of("cache/a0/blob")
expect kind_of("src/a.c") != kind_of("lib/a.c") and kind_of("src/a.c") != kind_of("src/a.h")

test "three harmless paths speak for their kind, but not for the suffix elsewhere" {
  harmless: List<Text> = ["cache/1.json", "cache/2.json", "cache/3.json"]
  expect Lookalikes.of(harmless, ["config.json"]).vouch_for("cache/4.json")
  expect not Lookalikes.of(harmless, []).vouch_for("config.json")
  expect not Lookalikes.of(harmless[..2], []).vouch_for("cache/4.json")
  expect not Lookalikes.of(harmless, ["cache/5.json"]).vouch_for("cache/4.json")
}

test "harmless paths in three folders speak for their suffix" {
  harmless: List<Text> = ["src/x.swp", "lib/x.swp", "docs/x.swp"]
  expect Lookalikes.of(harmless, []).vouch_for("test/y.swp")
  expect not Lookalikes.of(harmless, ["tools/z.swp"]).vouch_for("test/y.swp")
  expect not Lookalikes.of(["src/x", "lib/x", "docs/x"], []).vouch_for("Makefile")
}
