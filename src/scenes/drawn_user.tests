// A drawn user edits, tries, marks and strikes beside a watcher, and no change may be lost.
import server/scenarios { run_command, wait, write_file }
import ../history { Build }
import ../marks { Role }
import ./helpers { builds_exit_with, saved_builds, with_watcher }

with scenarios

table Area | folder: Str {
  cache    | "cache/"
  logs     | "logs/"
  source   | "src/"
}

type Move =
  | touch(Area)
  | touch_and_change_result(Area)
  | start_trial(Area)  // It lasts for two useless builds.
  | drop(Area)
  | mark(Area, Role)
  | strike_latest
  | break_builds(Bool)
  | pause_briefly  // A build that's due hasn't begun yet.
  | let_build_begin
  | let_builds_end

type Moves = List<Move> where it.size <= 14

// What the user has done, and so may expect. It reads only the saved history, and matches paths by
// itself.
type User {
  touched: List<(Area, Text, Moment)> = [],
  // How many builds had been recorded when each trial began.
  trials: Map<Area, Size> = Map(),
  roles: Map<Area, Role> = Map(),
  struck: Set<Int> = Set(),
}

fn User.make(edit self, move: Move) {
  match move {
    :touch(area) | :touch_and_change_result(area) => {
      path = "{area.folder}{@touched.size}"
      @touched.push((area, path, Clock.now()))
      write_file(path, "")
      if move is :touch_and_change_result(_) { write_file("out", path) }
    }
    :start_trial(area) => {
      began_at = saved_builds().size
      if run_command("try --builds 2 /{area.folder}").exit_code == 0 { @trials[area] = began_at }
    }
    :drop(area) => {
      was_tried = @trials.swap_remove(area) is not none
      expect (run_command("drop /{area.folder}").exit_code == 0) == was_tried
    }
    :mark(area, role) => {
      expect run_command("mark {role.name} /{area.folder}").exit_code == 0
      @roles[area] = role
    }
    :strike_latest => {
      number = saved_builds().size
      expect run_command("strike {number}").exit_code == 0
      @struck.add(number - 1)
    }
    :break_builds(is_broken) => builds_exit_with(if is_broken { 1 } else { 0 })
    :pause_briefly => wait(110ms)
    :let_build_begin => wait(1.13s)
    :let_builds_end => {
      wait(2h)  // This outlasts the longest delay between echoes.
      @check_nothing_is_lost()
    }
  }
}

fn User.check_nothing_is_lost(self) {
  builds = saved_builds()
  for (area, path, time) in @touched {
    is_built = builds.any(build => build.started >= time and build.changes.has(path))
    expect is_built or @may_ignore(area, builds)
  }
}

// The area has no sources, its trial is over, and no result has changed after changes to it alone.
fn User.may_ignore(self, area: Area, builds: [Build]) -> Bool {
  began_at = @trials.get(area) else return false
  if @roles.get(area) == :source { return false }
  var useless = 0
  kept = List.filled_by(builds.size, at => at).filter(at => not @struck.has(at))
  for place in 1..kept.size {
    (before, at) = (kept[place - 1], kept[place])
    build = builds[at]
    changes = builds[before + 1..at + 1].flat_map(each => each.changes)
    inside = changes.count(path => path.starts_with(area.folder))
    if build.outcome != builds[before].outcome {
      if inside == changes.size and build.during.is_empty() { return false }
    } else if at >= began_at
        and before == at - 1
        and build.outcome is :succeeded(_)
        and inside > 0 {
      useless += 1
    }
  }

  useless >= 2
}

test "whenever it's made, a change is built unless its pattern has passed a trial" (moves: Moves) {
  set_time_limit(120s)
  with_watcher(_ => {
    // Few drawn moves would finish a trial, so /cache/ starts with none to two builds of its own.
    var user = User {}
    user.make(:start_trial(:cache))
    for _ in 0..each(0..3) {
      user.make(:touch(:cache))
      wait(10s)
    }

    for move in moves { user.make(move) }
    user.make(:let_builds_end)

    // Whatever has happened, the watcher still goes by how the trials stand now.
    for area in Area.all {
      user.make(:touch(area))
      user.make(:let_builds_end)
    }
  })
}
