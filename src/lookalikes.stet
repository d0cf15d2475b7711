// Caches and editors keep making up new names, so a path often has no record of its own. This lets
// the paths that look like it speak for it.
import ./names

// Paths of one kind have the same suffix, which may be empty, and are in the same folder. Folders
// such as cache/3f/ and cache/a0/, or run-1/ and run-2/, count as the same.
pub data Kind { folder: Text, suffix: Text }

pub fn kind_of(path: Str) -> Kind {
  parts = path.split('/').list()
  var folder = ""
  for name in parts[..parts.size - 1] {
    folder.add(if looks_numbered(name) { "#/" } else { "{name}/" })
  }

  Kind { folder, suffix: names.suffix_of(parts[parts.size - 1]) else "" }
}

fn looks_numbered(name: Str) -> Bool {
  name.bytes.any(byte => byte.is_digit()) or name.bytes.all(byte => byte.to_digit(16) is not none)
}

// Returns the wider kind of all the paths with this suffix, wherever they are. Having no suffix
// doesn't make paths alike.
pub fn Kind.family(self) -> Kind {
  if @suffix.is_empty() { self } else { Kind { folder: "**/", suffix: @suffix } }
}

// It takes this many harmless paths to speak for their kind, or kinds to speak for their family.
const quorum = 3

pub type Lookalikes { trusted: Set<Kind> }

// A kind or a family that has one of the `culprits` in it speaks for nothing.
pub fn Lookalikes.of(harmless: [Text], culprits: [Text]) -> Lookalikes {
  var votes = Map<Kind, Int>()
  for path in harmless {
    kind = kind_of(path)
    if not votes.has(kind) and kind.family() != kind { votes.increment(kind.family()) }
    votes.increment(kind)
  }

  for path in culprits {
    kind = kind_of(path)
    votes[kind.family()] = 0
    votes[kind] = 0
  }

  votes.retain((_, count) => count >= quorum)
  Lookalikes { trusted: Set.of(votes.keys()) }
}

pub fn Lookalikes.vouch_for(self, path: Str) -> Bool {
  kind = kind_of(path)
  @trusted.has(kind) or @trusted.has(kind.family())
}
