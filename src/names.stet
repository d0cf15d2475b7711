// What can be told from a file's name.

// Returns a name's extension with its dot, or the mark that an editor puts after a backup's name. A
// number, as in core.1234, isn't a suffix.
pub fn suffix_of(name: Str) -> Str? {
  if name.ends_with("~") or name.ends_with("#") { return name.last_bytes(1) }
  extension = try name.cut_last('.').1
  if extension.bytes.all(byte => byte.is_digit()) { return none }
  name.last_bytes(extension.size + 1)
}

expect suffix_of(".main.c.swp") == ".swp" and suffix_of(".DS_Store") == ".DS_Store"
expect suffix_of("main.c~") == "~" and suffix_of("#main.c#") == "#"
expect suffix_of("Makefile") is none and suffix_of("core.1234") is none and suffix_of("a.") is none
