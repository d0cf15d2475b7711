// Finds the files in the project that hush's own output goes to. Each report of a build changes
// such a log, and if that were taken for a person's save, builds would go on at full speed for
// ever.
//
// A log is told by the reports that it holds. Just after a build, one that has that build's report
// already is a log for the changes at hand. But a pipe may take any time to pass a report on. So a
// file that's seen with one of this run's reports, and later with another, is a log from then on. A
// file that only quotes some doesn't keep getting more.
import io
import ./schedule { Ignored }

pub type Logs {
  first_build: Size,  // the number of this run's first build
  // The number of the last report in each file, when it was first seen to have one.
  first_reports: Map<Text, Int> = Map(),
  // The files that have since been seen with another.
  known: Set<Text> = Set(),
}

pub fn Logs.new(first_build: Size) -> Logs { Logs { first_build } }

// Returns the files that count as logs, now that these paths have changed between builds.
pub fn Logs.between_builds(
  edit self,
  changed: Set<Text>,
  ignored: Ignored,
  latest_build: Size,
) -> Set<Text> {
  @learn_from(changed, ignored, latest_build)
  @known
}

// Returns the files that count as logs just after a build has been reported. `late` has the paths
// that changed after its command ended, and `prompt` those from before that would be prompt.
pub fn Logs.after_build(
  edit self,
  late: Set<Text>,
  prompt: Set<Text>,
  ignored: Ignored,
  latest_build: Size,
) -> Set<Text> {
  claim last having_report(_, _) returned reported
    and every path: Text { result.has(path) == (reported.has(path) or @known.has(path)) }

  @learn_from(late.union(prompt), ignored, latest_build)
  having_report(late, latest_build).union(@known)
}

// Looks at some files whose changes would be built promptly. It stops at one with no report, since
// that sets off a build anyway, and a checkout mustn't wait for each of its files to be read.
fn Logs.learn_from(edit self, paths: Set<Text>, ignored: Ignored, latest_build: Size) {
  for path in paths {
    if @known.has(path) or ignored.covers(path) { continue }
    number = last_report_in(path) else return
    if not (@first_build <= number <= latest_build) { return }
    if @first_reports.get_or_insert(path, number) != number { @known.add(path) }
  }
}

const report_start = "hush: build "

// Returns the paths that name a file that can be read, and has this build's report near its end.
fn having_report(paths: Set<Text>, number: Size) -> Set<Text> {
  paths.filter(path => end_of(path) is some(end) and end.contains("{report_start}{number} "))
}

fn last_report_in(path: Str) -> Int? {
  end = try end_of(path)
  report = try end.cut_last_bytes(report_start).1
  (digits, some(_)) = report.cut(' ') else return none
  digits.parse_digits(10)
}

// It's none unless the path names a file that can be read.
fn end_of(path: Str) -> List<u8>? {
  {
    file = io.Folder.open_to_read(".").open(path)
    size = file.size()
    from = max(size - 65_536, 0)
    file.read_exact(from, size - from)
  } catch _ {
    none
  }
}
