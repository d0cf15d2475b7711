// Fingerprints of what a build made. Times aren't part of one, so a file that's written again with
// the same bytes hasn't changed.
import codec
import file_details
import io
import sha256 { Sha256 }
import system

pub data Missing { name: Text }

// Returns a hash of these files, and of everything in these folders.
pub fn fingerprint(results: [Path]) -> Text {
  var hash = Sha256.new()
  for result in results {
    stat = io.stat(result) else fail Missing { name: "{result.display()}" }
    add_entry(edit hash, "", result, stat.kind)
    if stat.kind is :folder {
      for entry in io.walk(result, _ => true) {
        add_entry(edit hash, entry.name, entry.path, entry.stat.kind)
      }
    }
  }

  codec.hex(hash.digest())
}

// Each entry adds a name that ends with a zero and then a hash of a fixed size, so that two
// different trees can't add the same bytes.
fn add_entry(edit hash: Sha256, name: Str, path: Path, kind: system.FileKind) {
  var contents = Sha256.new()
  contents.add("{kind.name}:")
  if kind is :file { add_file(edit contents, path) }
  if kind is :link {
    contents.add(file_details.link_target(path))
    contents.add([0])
    if leads_to_file(path.any_links()) { add_file(edit contents, path.any_links()) }
  }

  hash.add("{name}\u{0}")
  hash.add(contents.digest())
}

fn add_file(edit hash: Sha256, path: Path) {
  file = io.open(path)
  is_executable = (file_details.metadata_of(file).mode & 0o111) != 0
  hash.add("{is_executable}:")
  file.read_with(piece => hash.add(piece))
}

// A result is often a link to a file among the build's intermediates. One that goes round in a
// circle or leads out of the project, as to a system library, counts only by its text.
fn leads_to_file(link: Path) -> Bool {
  (io.stat(link)?.kind == :file) catch io.Error { reason: :denied | :invalid, .. } { false }
}

// Returns the path of a result below the project's top. It's none if the result is elsewhere, and
// empty if the result is the top or is above it, or leads there.
//
// Links inside the project aren't followed, since the build may not have made them yet, and the
// answer has to be the same each time.
pub fn place_in_project(result: Path) -> Text? {
  top = io.real_path(".")
  spelled = result.display()

  // If it can't be resolved, the first build makes it, or else says what's wrong with it.
  real = io.real_path(result) catch _ { spelled }
  if below_top(top, real) == "" { return "" }
  if below_top(top, spelled) is some(below) { return below }

  // A shell's name for the top has the links by which it came there.
  shell_top = try Env.get("PWD")
  if not (shell_top.starts_with("/") and spelled.starts_with("/")) { return none }
  below = try below_top(shell_top, spelled)
  if not below.is_empty() and io.is_same_file("{shell_top}", ".") { below } else { none }
}

// Does the same, going only by how they're spelled. `top` is absolute.
fn below_top(top: Str, result: Str) -> Text? {
  top_names = names_along(top)
  names = names_along(if result.starts_with("/") { result } else { "{top}/{result}" })
  if top_names.first_items(names.size) == names { return "" }
  if names.first_items(top_names.size) != top_names { return none }
  names[top_names.size..].join("/")
}

fn names_along(path: Str) -> List<Text> {
  var names = List<Text>()
  for name in path.split('/') {
    match name {
      "" | "." => {}
      ".." => _ = names.pop()
      else => names.push(name)
    }
  }

  names
}
