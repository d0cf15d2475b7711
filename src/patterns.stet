// Patterns of paths. Each is written as a line of a .gitignore file, and means the same.
//
// A path is relative to the project's top, and a folder's path ends in a slash.
part proofs/patterns

import json { Json }
import ./names

// A folder here has no slash at its start, and one at its end. An entry has neither.
pub type Pattern =
  | folder(Text)                           // /build/cache/
  | folder_named(Text)                     // __pycache__/
  | suffix(Text)                           // *.swp
  | suffix_in(folder: Text, suffix: Text)  // /test/**/*.log
  | entry(Text)                            // /src/parser.c, which may be a file or a folder

pub Pattern is Json

pub Pattern is Shown {
  fn text(self) -> Text {
    match self {
      :folder(folder) => "/{folder}"
      :folder_named(name) => "{name}"
      :suffix(suffix) => "*{suffix}"
      :suffix_in(folder, suffix) => "/{folder}**/*{suffix}"
      :entry(entry) => "/{entry}"
    }
  }
}

// Each folder ends with a slash, and a folder's name has no other. An entry doesn't end with one.
pub spec fn Pattern.is_well_formed(self) -> Bool {
  match self {
    :folder(folder) | :suffix_in(folder, _) => folder.ends_with("/")
    :folder_named(name) => name.ends_with("/") and not without_slash(name).has('/')
    :suffix(_) => true
    :entry(entry) => not entry.ends_with("/")
  }
}

spec fn without_slash(folder: [u8]) -> [u8] { folder[..max(folder.size - 1, 0)] }

// What a pattern means, as .gitignore's manual has it: by whole names, where `covers` searches
// text. All the names along a path but the last are folders, and a folder's own path ends with an
// empty name.
pub spec fn Pattern.matches(self, path: [u8]) -> Bool {
  names = path.parts('/')
  match self {
    :folder(folder) => is_inside(names, names_in(folder))
    :folder_named(name) => any at in 0..names.size - 1 { names[at] + ['/'] == name.bytes }
    :suffix(suffix) => any name in names { name.ends_with(suffix) }
    :suffix_in(folder, suffix) => is_inside(names, names_in(folder))
      and any at in names_in(folder).size..names.size { names[at].ends_with(suffix) }
    :entry(entry) => path == entry.bytes or is_inside(names, entry.bytes.parts('/'))
  }
}

spec fn names_in(folder: [u8]) -> List<List<u8>> { without_slash(folder).parts('/') }

spec fn is_inside(names: [List<u8>], folders: [List<u8>]) -> Bool {
  folders.size < names.size and names[..folders.size] == folders
}

// The watcher gets one event for a folder that's moved or removed, which stands for all that it
// held. So ignoring that event mustn't hide a path that isn't ignored.
pub proof fn a_folder_is_covered_whole(pattern: Pattern, folder: Text, below: [u8]) {
  require pattern.is_well_formed(), folder.ends_with("/")
  claim if pattern.matches(folder) { pattern.matches(folder.bytes + below) }

  // The folder's path is its names and then an empty one.
  parts_join(without_slash(folder), '/', [])

  // The path below it has the same names, and then others in place of that.
  parts_join(without_slash(folder), '/', below)
}

pub fn Pattern.covers(self, path: Str) -> Bool {
  claim if @is_well_formed() { result == @matches(path) } by { text_and_names_agree(self, path) }
  claim never panics
  claim terminates

  match self {
    :folder(folder) => path.starts_with(folder)
    // Comparing the sizes shows that the joined text can't be too long.
    :folder_named(name) =>
      path.starts_with(name) or (name.size < path.size and path.contains("/{name}"))
    :suffix(suffix) => has_name_ending(path, suffix)
    :suffix_in(folder, suffix) =>
      path.strip_prefix(folder) is some(below) and has_name_ending(below, suffix)
    :entry(entry) =>
      path.strip_prefix(entry) is some(rest) and (rest.is_empty() or rest.starts_with("/"))
  }
}

// As in .gitignore, a suffix also matches a folder's name, and so all that's in the folder.
fn has_name_ending(path: Str, suffix: Str) -> Bool {
  path.split('/').any(name => name.ends_with(suffix))
}

pub fn any_covers(patterns: [Pattern], path: Str) -> Bool {
  patterns.any(pattern => pattern.covers(path))
}

// Reads a pattern in one of the five forms. Returns none for any other line of a .gitignore file.
pub fn parse(text: Str) -> Pattern? {
  claim if result is some(pattern) { pattern.is_well_formed() }

  // The pattern is the one that was typed. A folder's first slash may have been left out.
  claim if result is some(pattern) { pattern.text() == text or pattern.text() == "/{text}" }

  if text.strip_prefix("*") is some(suffix) {
    return if is_plain_name(suffix) { :suffix(suffix) } else { none }
  }

  if text.cut_text("**/*") is (start, some(suffix)) {
    return if is_plain_name(suffix) { :suffix_in(try parse_folder(start), suffix) } else { none }
  }

  if text.strip_prefix("/") is some(entry) and not entry.ends_with("/") {
    return if is_plain_path(entry) { :entry(entry) } else { none }
  }

  if is_plain_name(try text.strip_suffix("/")) {
    // These would begin a comment or an exception.
    return if text.starts_with("#") or text.starts_with("!") { none } else { :folder_named(text) }
  }

  :folder(try parse_folder(text))
}

fn parse_folder(text: Str) -> Text? {
  folder = text.trim_prefix("/")
  if is_plain_path(try folder.strip_suffix("/")) { folder } else { none }
}

fn is_plain_path(path: Str) -> Bool { path.split('/').all(name => is_plain_name(name)) }

// Whether a name can go in a pattern with no escapes.
fn is_plain_name(name: Str) -> Bool {
  claim if result { not name.bytes.has('/') }

  if name is "" | "." | ".." or name.ends_with(" ") or name.has('/') { return false }
  for char in name.chars {
    if char is '*' | '?' | '[' | '\\' or char.is_unsafe_to_print() { return false }
  }

  true
}

// Whether the pattern's text reads back as the same pattern.
pub fn Pattern.can_be_written(self) -> Bool {
  claim if result { @is_well_formed() }

  parse(@text()) == self
}

// Returns the patterns that the folders and suffixes along a path suggest. They all cover it. A
// pattern that any other path suggests, and that covers this one, is among them.
pub fn generalize(path: Str) -> List<Pattern> {
  var found = List<Pattern>(), folders_above = List<Text>(), folder = ""
  parts = path.split('/').list()
  for depth, name in parts {
    if names.suffix_of(name) is some(suffix) {
      found.push_unique(:suffix(suffix))
      for above in folders_above { found.push_unique(:suffix_in(above, suffix)) }
    }

    if depth < parts.size - 1 {
      folder.add("{name}/")
      folders_above.push(folder)
      found.push(:folder(folder))
      found.push_unique(:folder_named("{name}/"))
    }
  }

  found
}
