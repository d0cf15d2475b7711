// Where the links among the results lead.
//
// hush may only read the project and the results, and the runtime prints a complaint if it's asked
// about anything else, even by way of a link. So a link is followed here one name at a time, and
// elsewhere a path is taken as it's spelled.
import file_details
import io
import system

// A file or folder that hush may read. Like each location here, `real` is absolute and has no
// slash at its end, so the root is empty.
data Place { path: Path, real: Text }

pub type Places {
  project: Place,
  results: List<Place> = [],
  // The real locations of those that are known to have a link on the way.
  aliases: Map<Text, Text> = Map(),
}

pub fn real_location(path: Path) -> Text { io.real_path(path).trim_suffix("/") }

// The results have to exist.
pub fn Places.of(results: [Path]) -> Places {
  var places = Places { project: Place { path: ".", real: real_location(".") } }

  // A shell's name for the top has the links by which it came there. It may be out of date.
  if Env.get("PWD") is some(shell_top) and shell_top.starts_with("/") {
    places.add_alias(shell_top, real_location("{shell_top}")) catch _ {}
  }

  for path in results {
    real = real_location(path)
    places.add_alias(path.display(), real)
    places.results.push(Place { path, real })
  }

  places
}

fn Places.add_alias(edit self, spelled: Str, real: Str) {
  if @follow(@project.real, spelled) is some(end) and end != real { @aliases[end] = real }
}

pub type Link =
  // It and its file are both in the project, like a link to one of the build's intermediates.
  | to_file(Path)
  // It leads to a folder, out of the project or from outside to a file in it, and not to a result.
  | blind
  | other

// Judges the link at this real location, which has this text.
pub fn Places.judge(self, link: Str, target: Str) -> Link {
  end = @follow(link.cut_last('/').0, target) else return :other
  if @results.any(result => result.holds(end)) { return :other }
  if not @project.holds(end) { return :blind }
  match @project.kind_at(end) {
    some(:folder) => :blind
    some(:file) => if @project.holds(link) { :to_file(@project.path_to(end)) } else { :blind }
    else => :other
  }
}

// Linux gives up after this many.
const most_links_followed = 40

// Returns the location that the path leads to from that folder. It's none if it's known to lead to
// nothing, or round in a circle.
fn Places.follow(self, folder: Str, path: Str) -> Text? {
  var at = Text(if path.starts_with("/") { "" } else { folder })
  var names = names_from_last(path), links_followed = 0
  while names.pop() is some(name) {
    if name == "" or name == "." { continue }
    if name == ".." {
      at.truncate(at.cut_last('/').0.size)
      continue
    }

    spelled = "{at}/{name}"
    next = Text(@aliases.get(spelled) else spelled)
    if @place_of(next) is some(place) {
      kind = try place.kind_at(next)
      if kind is :link {
        links_followed += 1
        if links_followed > most_links_followed { return none }
        target = system.decode_file_name(file_details.link_target(place.path_to(next)))
        if target.starts_with("/") { at.clear() }
        names.append(names_from_last(target))
        continue
      }

      if kind is not :folder and not names.is_empty() { return none }
    }

    at = next
  }

  at
}

fn names_from_last(path: Str) -> List<Text> { path.split('/').map(name => Text(name)).reversed() }

fn Places.place_of(self, location: Str) -> read Place? {
  if @project.holds(location) { return @project }
  @results.first_where(result => result.holds(location))
}

fn Place.holds(self, location: Str) -> Bool {
  location.strip_prefix(@real) is some(rest) and (rest.is_empty() or rest.starts_with("/"))
}

// The place has to hold the location.
fn Place.path_to(self, location: Str) -> Path {
  if location == @real { return @path }
  @path.inside(location[@real.size + 1..]) else panic("a location has only plain names")
}

// It's none if nothing can be found there. The only link that's followed is one that names the
// place.
fn Place.kind_at(self, location: Str) -> system.FileKind? {
  file_details.metadata(@path_to(location), follow: location == @real)?.kind catch e {
    if e.reason is not :denied | :invalid { fail e }
    none
  }
}
