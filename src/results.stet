// Fingerprints of what a build made. Times aren't part of one, so a file that's written again with
// the same bytes hasn't changed.
import codec
import file_details
import io
import sha256 { Sha256 }
import system
import ./links { Places }

pub data Missing { name: Text }

pub data Reading {
  fingerprint: Text,
  // The links behind which a change makes no difference to the fingerprint.
  blind_links: List<Text>,
}

// Hashes these files, and everything in these folders.
pub fn read_all(results: [Path]) -> Reading {
  kinds = results.map(result => io.stat(result)?.kind else fail Missing { name: result.display() })
  places = Places.of(results)

  // These are kept by their real locations, since two results may hold the same link.
  var hash = Sha256.new(), blind_links = Map<Text, Text>()
  for at, result in results {
    add_entry(edit hash, "", contents_of(result, kinds[at]))
    if kinds[at] is not :folder { continue }
    real = links.real_location(result)
    shown = place_in_project(result) else result.display().trim_suffix("/")
    for entry in io.walk(result, _ => true) {
      var contents = contents_of(entry.path, entry.stat.kind)
      if entry.stat.kind is :link {
        location = "{real}/{entry.name}"
        target = file_details.link_target(entry.path)
        contents.add(target)
        contents.add([0])
        match places.judge(location, system.decode_file_name(target)) {
          :to_file(path) => add_file(edit contents, path)
          :blind => _ = blind_links.get_or_insert(location, "{shown}/{entry.name}")
          :other => {}
        }
      }

      add_entry(edit hash, entry.name, contents)
    }
  }

  Reading { fingerprint: codec.hex(hash.digest()), blind_links: blind_links.values() }
}

// Each entry adds a name that ends with a zero and then a hash of a fixed size, so that two
// different trees can't add the same bytes.
fn add_entry(edit hash: Sha256, name: Str, contents: Sha256) {
  hash.add("{name}\u{0}")
  hash.add(contents.digest())
}

fn contents_of(path: Path, kind: system.FileKind) -> Sha256 {
  var contents = Sha256.new()
  contents.add("{kind.name}:")
  if kind is :file { add_file(edit contents, path) }
  contents
}

fn add_file(edit hash: Sha256, path: Path) {
  file = io.open(path)
  is_executable = (file_details.metadata_of(file).mode & 0o111) != 0
  hash.add("{is_executable}:")
  file.read_with(piece => hash.add(piece))
}

// Returns the path of a result below the project's top. It's none if the result is elsewhere, and
// empty if the result is the top or is above it, or leads there.
//
// Links inside the project aren't followed, since the build may not have made them yet, and the
// answer has to be the same each time.
pub fn place_in_project(result: Path) -> Text? {
  top = io.real_path(".")
  spelled = result.display()

  // If it can't be resolved, the first build makes it, or else says what's wrong with it.
  real = io.real_path(result) catch _ { spelled }
  if below_top(top, real) == "" { return "" }
  if below_top(top, spelled) is some(below) { return below }

  // A shell's name for the top has the links by which it came there.
  shell_top = try Env.get("PWD")
  if not (shell_top.starts_with("/") and spelled.starts_with("/")) { return none }
  below = try below_top(shell_top, spelled)
  if not below.is_empty() and io.is_same_file("{shell_top}", ".") { below } else { none }
}

// Does the same, going only by how they're spelled. `top` is absolute.
fn below_top(top: Str, result: Str) -> Text? {
  top_names = names_along(top)
  names = names_along(if result.starts_with("/") { result } else { "{top}/{result}" })
  if top_names.first_items(names.size) == names { return "" }
  if names.first_items(top_names.size) != top_names { return none }
  names[top_names.size..].join("/")
}

fn names_along(path: Str) -> List<Text> {
  var names = List<Text>()
  for name in path.split('/') {
    match name {
      "" | "." => {}
      ".." => _ = names.pop()
      else => names.push(name)
    }
  }

  names
}
