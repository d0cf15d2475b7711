import glob

table Name | spelling: Str {
  cache    | "cache"
  my_cache | "mycache"
  source   | "a.c"
  backup   | "a.c~"
  log      | "b.log"
  bare     | ".log"
  core     | "b.log.1"
  comment  | "#a#"
  bracket  | "[id]"
  spaced   | "é x "
}

data Sample { folders: List<Name>, name: Name, is_folder: Bool }

fn Sample.path(self) -> Text {
  path = (@folders.first_items(3) + [@name]).map(name => name.spelling).join("/")
  if @is_folder { "{path}/" } else { path }
}

test "a pattern means what it does in a .gitignore file" (source: Sample, other: Sample) {
  for pattern in generalize(source.path()).filter(each => each.can_be_written()) {
    rules = glob.parse_gitignore(pattern.text())
    expect pattern.covers(other.path())
      == rules.ignores(other.path().trim_suffix("/"), other.is_folder)
  }
}

test "so does one that names a single file or folder" (named: Sample, other: Sample) {
  pattern = parse("/{named.path().trim_suffix("/")}") else return
  rules = glob.parse_gitignore(pattern.text())
  for path in [named.path(), other.path(), named.path() + other.path()] {
    expect pattern.covers(path) == rules.ignores(path.trim_suffix("/"), path.ends_with("/"))
  }
}

test "a path suggests just the patterns that cover it" (source: Sample, other: Sample) {
  for pattern in generalize(source.path()) {
    expect pattern.covers(source.path())
    expect pattern.covers(other.path()) == generalize(other.path()).has(pattern)
  }
}

test "each form is read and written" {
  text = each(
    "/build/cache/",
    "__pycache__/",
    "*.swp",
    "*~",
    "/test/out/**/*.log",
    "/my docs/",
    "/src/a.c",
    "/#a",
  )
  expect parse(text)?.text() == text
}

test "whatever is accepted can be saved and read back" {
  pieces = ["", "/", "a", "b/", "*", "**/*", ".", "#", " "]
  var texts: List<Text> = [""]
  for _ in 0..4 {
    texts = texts.flat_map(text => pieces.map(piece => text + piece))
  }

  for pattern in texts.filter_map(text => parse(text)) { expect pattern.can_be_written() }
}

test "other lines are refused" {
  expect parse(each("", "/", "*", "a.c", "/a/../", "//", "*.[ch]", "a*/", "!a/", "**/*.c")) is none
  expect parse(each("src/a.c", "/*.c", "//a", "/a/..", "/a ")) is none
}

expect parse("build/cache/") == :folder("build/cache/")
expect generalize("t/a.log").map(pattern => pattern.text()) == ["/t/", "t/", "*.log", "/t/**/*.log"]
