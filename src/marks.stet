// What the user has said about some paths. Marks are kept apart from the record, which never
// changes. A list of them has the oldest first.
import json { Json }
import ./patterns { Pattern }
import ./stored { AboutPattern }

pub type Role = source | generated
pub data Mark { pattern: Pattern, role: Role }

pub Mark is Json { is_saved = true }

pub Mark is AboutPattern {
  fn subject(self) -> Pattern { @pattern }
}

// The mark at this place is the latest that covers the path.
spec fn decides(marks: [Mark], at: Int, path: Str) -> Bool {
  0 <= at < marks.size
    and marks[at].pattern.covers(path)
    and every later in at + 1..marks.size { not marks[later].pattern.covers(path) }
}

spec fn is_marked_as(marks: [Mark], path: Str, role: Role) -> Bool {
  opaque
  any at in 0..marks.size { decides(marks, at, path) and marks[at].role == role }
}

pub fn mark_on(marks: [Mark], path: Str) -> read Mark? {
  claim (result is none) == every mark in marks { not mark.pattern.covers(path) }
  claim if result is some(mark) {
    any at in 0..marks.size { decides(marks, at, path) and marks[at] == mark }
  }

  marks.last_where(mark => mark.pattern.covers(path))
}

pub fn role_of(marks: [Mark], path: Str) -> Role? {
  claim every role: Role { (result == role) == is_marked_as(marks, path, role) }

  mark_on(marks, path)?.role
}

pub fn is_source(marks: [Mark], path: Str) -> Bool {
  claim result == is_marked_as(marks, path, :source)

  role_of(marks, path) == :source
}

pub fn load() -> List<Mark> {
  claim if succeeds {
    every mark in result { mark.pattern.is_well_formed() }
  }

  stored.load_checked<Mark>(:marks)
}

// Changes the saved marks, while other runs wait. If `change` fails, they stay as they were.
pub fn update<E>(change: readonly fn(edit List<Mark>) fails E) {
  stored.update_checked<Mark>(:marks, change)
}
