// Lemmas that tie the text of a path to the names along it.
part of patterns

proof fn text_and_names_agree(pattern: Pattern, path: [u8]) {
  require pattern.is_well_formed()
  claim if pattern is :folder(folder) { pattern.matches(path) == path.starts_with(folder) }
  claim if pattern is :folder_named(name) {
    pattern.matches(path) == (path.starts_with(name) or path.contains(['/'] + name.bytes))
  }

  claim if pattern is :suffix_in(folder, suffix) {
    pattern.matches(path)
      == (path.starts_with(folder)
        and any name in path[folder.size..].parts('/') { name.ends_with(suffix) })
  }

  match pattern {
    :folder(folder) | :suffix_in(folder, _) => {
      prove folder.bytes == folder.bytes[..folder.size - 1] + ['/']
      inside_by_text(path, folder.bytes[..folder.size - 1])
    }
    :folder_named(name) => {
      prove name.bytes == name.bytes[..name.size - 1] + ['/']
      named_by_text(path, name.bytes[..name.size - 1])
    }
    :suffix(_) => {}
  }
}

// `folder` has no slash at its end.
proof fn inside_by_text(path: [u8], folder: [u8]) {
  claim is_inside(path.parts('/'), folder.parts('/')) == path.starts_with(folder + ['/'])
  claim if path.starts_with(folder + ['/']) {
    path.parts('/') == folder.parts('/') + path[folder.size + 1..].parts('/')
  }

  if path.starts_with(folder + ['/']) {
    prove path == folder + ['/'] + path[folder.size + 1..]
    parts_join(folder, '/', path[folder.size + 1..])
  }

  if is_inside(path.parts('/'), folder.parts('/')) { starts_with_its_folder(path, folder) }
}

proof fn starts_with_its_folder(path: [u8], folder: [u8]) {
  require is_inside(path.parts('/'), folder.parts('/'))
  decreases folder.size
  claim path.starts_with(folder + ['/'])

  end = folder.find_or_end('/')
  prove path.find_or_end('/') == end and end < path.size and path[..end] == folder[..end]
  if end < folder.size { starts_with_its_folder(path[end + 1..], folder[end + 1..]) }
}

spec fn has_folder_named(path: [u8], name: [u8]) -> Bool {
  any at in 0..path.parts('/').size - 1 { path.parts('/')[at] == name }
}

proof fn named_by_text(path: [u8], name: [u8]) {
  require not name.has('/')
  claim has_folder_named(path, name)
    == (path.starts_with(name + ['/']) or path.contains(['/'] + name + ['/']))

  inside_by_text(path, name)
  parts_one(name, '/')
  if has_folder_named(path, name) { text_has_the_name(path, name) }
  prove every at in 0..=path.size {
    if appears_at(path, ['/'] + name + ['/'], at) { has_folder_named(path, name) }
  } by {
    name_after_slash(path, name, at)
  }
}

proof fn name_after_slash(path: [u8], name: [u8], at: Int) {
  require not name.has('/'), appears_at(path, ['/'] + name + ['/'], at)
  claim has_folder_named(path, name)

  rest = path[at + name.size + 2..]
  prove path[at..at + name.size + 2] == ['/'] + name + ['/']
  prove path == path[..at] + ['/'] + (name + ['/'] + rest)
  parts_join(path[..at], '/', name + ['/'] + rest)
  parts_join(name, '/', rest)
  prove path.parts('/')[path[..at].parts('/').size] == name
}

proof fn text_has_the_name(path: [u8], name: [u8]) {
  require has_folder_named(path, name)
  decreases path.size
  claim path.starts_with(name + ['/']) or path.contains(['/'] + name + ['/'])

  end = path.find_or_end('/')
  prove end < path.size
  if path[..end] != name {
    rest = path[end + 1..]
    prove path.parts('/') == [path[..end]] + rest.parts('/')
    text_has_the_name(rest, name)
    prove if rest.starts_with(name + ['/']) { appears_at(path, ['/'] + name + ['/'], end) }
    prove every at in 0..=rest.size {
      if appears_at(rest, ['/'] + name + ['/'], at) {
        appears_at(path, ['/'] + name + ['/'], end + 1 + at)
      }
    }
  }
}
