// Lemmas that tie the text of a path to the names along it.
part of patterns

proof fn text_and_names_agree(pattern: Pattern, path: [u8]) {
  require pattern.is_well_formed()
  claim if pattern is :folder(folder) { pattern.matches(path) == path.starts_with(folder) }
  claim if pattern is :folder_named(name) {
    pattern.matches(path) == (path.starts_with(name) or path.contains(['/'] + name.bytes))
  }

  claim if pattern is :suffix_in(folder, suffix) {
    pattern.matches(path)
      == (path.starts_with(folder)
        and any name in path[folder.size..].parts('/') { name.ends_with(suffix) })
  }

  claim if pattern is :entry(entry) {
    pattern.matches(path) == (path == entry.bytes or path.starts_with(entry.bytes + ['/']))
  }

  match pattern {
    :folder(folder) | :suffix_in(folder, _) => inside_by_text(path, without_slash(folder))
    :folder_named(name) => named_by_text(path, without_slash(name))
    :entry(entry) => inside_by_text(path, entry)
    :suffix(_) => {}
  }
}

// `folder` has no slash at its end.
proof fn inside_by_text(path: [u8], folder: [u8]) {
  claim is_inside(path.parts('/'), folder.parts('/')) == path.starts_with(folder + ['/'])
  claim if path.starts_with(folder + ['/']) {
    path.parts('/') == folder.parts('/') + path[folder.size + 1..].parts('/')
  }
}

spec fn has_folder_named(path: [u8], name: [u8]) -> Bool {
  any at in 0..path.parts('/').size - 1 { path.parts('/')[at] == name }
}

proof fn named_by_text(path: [u8], name: [u8]) {
  require not name.has('/')
  claim has_folder_named(path, name)
    == (path.starts_with(name + ['/']) or path.contains(['/'] + name + ['/']))

  if has_folder_named(path, name) { text_has_the_name(path, name) }

  // The other way round: text between two slashes is one of the path's folders.
  prove every at in 0..=path.size {
    if appears_at(path, ['/'] + name + ['/'], at) { has_folder_named(path, name) }
  }
}

proof fn text_has_the_name(path: [u8], name: [u8]) {
  require has_folder_named(path, name)
  decreases path.size
  claim path.starts_with(name + ['/']) or path.contains(['/'] + name + ['/'])

  end = path.find_or_end('/')
  if path[..end] != name {
    rest = path[end + 1..]
    text_has_the_name(rest, name)
    prove if rest.starts_with(name + ['/']) { appears_at(path, ['/'] + name + ['/'], end) }
  }
}
