// Which paths take the blame for a changed result.
import io
import system
import server/scenarios { CommandResult, main_host, remove_file, run_command, wait, write_file }
import ./helpers { change, expect_output, last_builds, save_by_way_of, with_history, with_watcher }

with scenarios

// The build generates src/parser.c from the grammar. Only the last edit to the grammar matters.
const grammar_edits: List<Text> = [
  "? + src/parser.c = v1",
  "src/parser.c = v1",
  "src/main.c = v2",
  "src/main.c = v3",
  "src/main.c = v4",
  "grammar/lang.y + src/parser.c = v4",
  "src/parser.c = v4",
  "grammar/lang.y + src/parser.c = v4",
  "src/parser.c = v4",
  "grammar/lang.y + src/parser.c = v4",
  "src/parser.c = v4",
  "grammar/lang.y + src/parser.c = v5",
  "src/parser.c = v5",
]

test "a grammar that changed the result is a suspect, beside the file that's generated from it" {
  with_history(grammar_edits, () => {
    expect_output(
      "paths",
      """
        important  src/main.c (the only change in build 5)
        suspect    grammar/lang.y (a likely cause of the change in build 12)
        suspect    src/parser.c (a likely cause of the change in build 12)
        """,
    )
    expect_output(
      "suggest",
      "Nothing to propose: no safe pattern would have saved 3 more of the 13 builds recorded.",
    )
  })
}

// Without build 12, nothing would have written the parser and set off build 13.
test "a grammar that's saved again during its build isn't proposed" {
  saved_twice: List<Text> = [
    "grammar/lang.y + grammar/lang.y src/parser.c = v4",
    "grammar/lang.y src/parser.c + src/parser.c = v5",
  ]
  with_history(grammar_edits[..11] + saved_twice, () => {
    expect_output(
      "suggest",
      "Nothing to propose: no safe pattern would have saved 3 more of the 13 builds recorded.",
    )
  })
}

test "a grammar whose edits only reach the result in the next build is a suspect" {
  lines = [1, 2, 3].flat_map(n => {
    List<Text>() + ["grammar/lang.y + src/parser.c = v{n}", "src/parser.c = v{n + 1}"]
  })

  with_history(lines, () => {
    expect_output(
      "paths",
      """
        important  src/parser.c (the only change in build 7)
        suspect    grammar/lang.y (a likely cause of the change in build 7)
        """,
    )
    expect run_command("try /grammar/").stderr.ends_with("the change in build 3: grammar/lang.y\n")
  })
}

test "a pattern that hides the grammar is withdrawn, though its trial is over" {
  with_history(grammar_edits, () => {
    write_file(".hush/trials.json", `[{"pattern":{"folder":"grammar/"},"began_at":5,"length":3}]`)
    expect_output(
      "status",
      "/grammar/ isn't safe, and isn't ignored: it would hide every likely cause of the change in build 12: grammar/lang.y",
    )
    expect run_command("ignored") == CommandResult {}
  })
}

test "a pattern that hides the grammar is refused" {
  lines: List<Text> = ["src/main.c = v2", "grammar/lang.y + src/parser.c = v3", "src/parser.c = v3"]
  with_history(lines, () => {
    expect run_command("try *.y") == CommandResult {
      exit_code: 1,
      stderr: "hush: \"*.y\" isn't safe: it would hide every likely cause of the change in build 3: grammar/lang.y\n",
    }
  })
}

test "one edit to a generated file doesn't get the grammar proposed" {
  lines: List<Text> = [
    "src/main.c = v2",
    "src/main.c = v3",
    "src/parser.c + src/parser.c = v3",
    "src/parser.c = v3",
    "grammar/lang.y = v3",
    "grammar/lang.y = v3",
    "grammar/lang.y = v3",
    "grammar/lang.y + src/parser.c = v4",
    "src/parser.c = v4",
  ]
  with_history(lines, () => {
    expect_output(
      "suggest",
      "Nothing to propose: no safe pattern would have saved 3 more of the 10 builds recorded.",
    )
  })
}

// Edits the grammar, and writes the parser as its build would.
fn edit_grammar() {
  write_file("grammar/lang.y", "changed")
  wait(1s)
  change("src/parser.c")
}

test "the watcher keeps building a grammar that changed the result during its trial" {
  with_watcher(_ => {
    change("src/a.c out")
    expect run_command("try --builds 2 /grammar/").exit_code == 0
    edit_grammar()
    write_file("out", "v3")
    for _ in 0..3 { edit_grammar() }
    expect last_builds(2) == [
      "build 9 was useless (2s) after grammar/lang.y; while it ran: src/parser.c",
      "build 10 was useless (2s) after src/parser.c",
    ]
  })
}

// A swap file sets off a build that changes the result, and this source is edited while it runs.
fn edit_during_build(source: Str) -> List<Text> {
  ["src/main.c = v2"]
    + List.filled(3, "src/.main.c.swp = v2")
    + ["src/.main.c.swp + {source} = v3", "{source} = v3"]
}

test "a hand-edited source that changes during a build takes the blame from a swap file" {
  with_history(edit_during_build("src/main.c"), () => {
    expect_output(
      "suggest",
      """
        *.swp
          would have saved 3 builds (4.5s): #3, #4, #5
          trial: 10 more useless builds

        Together they would have saved 3 builds (4.5s) of 7 recorded.
        Would also have skipped 1 build not shown to be useless: #6
        To start their trials: hush try -- '*.swp'
        """,
    )
  })
}

test "a source that has only changed during a build shares the blame with a swap file" {
  with_history(edit_during_build("src/util.c"), () => {
    expect_output(
      "paths",
      """
        important  src/main.c (the only change in build 2)
        suspect    src/.main.c.swp (a likely cause of the change in build 6)
        suspect    src/util.c (a likely cause of the change in build 6)
        """,
    )
  })
}

test "an editor's temporary files don't take the blame from the source that it saved" {
  with_watcher(_ => {
    for _ in 0..3 { change("src/a.c") }
    for version in 2..5 {
      save_by_way_of("src/sed{version}", "src/a.c")
      write_file("out", "v{version}")
      wait(10s)
    }

    expect_output(
      "suggest",
      "Nothing to propose: no safe pattern would have saved 3 more of the 7 builds recorded.",
    )
    expect run_command("try *.c").stderr.ends_with("the change in build 5: src/a.c\n")
  })
}

table Source | path: Str {
  code       | "src/a.c"
  grammar    | "src/lang.y"
  recipe     | "Makefile"
}

type Way = in_place | new_temporary | same_temporary | backup | temporary_folder | removal
data Save { source: Source, way: Way, changes_result: Bool }
type Saves = List<Save> where it.size <= 8

fn Save.make(self, number: Int) {
  path = @source.path
  match @way {
    :in_place => write_file(path, "changed")
    :new_temporary => save_by_way_of("{path}.tmp{number}", path)
    :same_temporary => save_by_way_of("src/4913", path)
    :backup => {
      main_host().run_function(() => io.rename(system.any_path(path), "backup~"))
      write_file(path, "changed")
      remove_file("backup~")
    }
    :temporary_folder => {
      write_file("work/copy", "changed")
      wait(10ms)
      write_file(path, "changed")
      main_host().run_function(() => io.remove_tree("work"))
    }
    :removal => {
      save_by_way_of("{path}.tmp{number}", path)
      remove_file(path)
    }
  }

  if @changes_result { write_file("out", "v{number + 2}") }
  wait(10s)
  if @way is :removal { change(path) }
}

test "however it's saved, a source whose edit changed the result is held to matter" (saves: Saves) {
  set_time_limit(120s)
  with_watcher(_ => {
    for source in Source.all { change(source.path) }
    for number, save in saves { save.make(number) }
    verdicts = run_command("paths").stdout
    for save in saves.filter(each => each.changes_result) {
      path = save.source.path
      expect verdicts.contains("important  {path} (") or verdicts.contains("suspect    {path} (")
      expect run_command("try *{path.last_bytes(2)}").stderr.contains("isn't safe")
    }
  })
}
