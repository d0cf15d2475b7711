// Finds the files in the project that hush's own output goes to.
import io
import ./schedule { Ignored }

// A pipe may take any time to pass a report on, so a log is told by what it holds: first one of
// this run's reports, and later another. A file that only quotes some doesn't keep getting more.
pub type Logs {
  first_build: Size,  // the number of this run's first build
  // The number of the last report in each file, when it was first seen to have one.
  reports: Map<Text, Int> = Map(),
  pub readonly found: Set<Text> = Set(),
}

pub fn Logs.new(first_build: Size) -> Logs { Logs { first_build } }

// Looks at some files whose changes would be built promptly. It stops at one with no report, since
// that sets off a build anyway, and a checkout mustn't wait for each of its files to be read.
pub fn Logs.look_among(edit self, paths: Set<Text>, ignored: Ignored, latest_build: Size) {
  for path in paths {
    if @found.has(path) or ignored.covers(path) { continue }
    number = last_report_in(path) else return
    if not (@first_build <= number <= latest_build) { return }
    if @reports.get_or_insert(path, number) != number { @found.add(path) }
  }
}

const report_start = "hush: build "

// Returns the paths that name a file that can be read, and has this build's report near its end.
pub fn having_report(paths: Set<Text>, number: Size) -> Set<Text> {
  paths.filter(path => end_of(path) is some(end) and end.contains("{report_start}{number} "))
}

fn last_report_in(path: Str) -> Int? {
  end = try end_of(path)
  report = try end.cut_last_bytes(report_start).1
  (digits, some(_)) = report.cut(' ') else return none
  digits.parse_digits(10)
}

// It's none unless the path names a file that can be read.
fn end_of(path: Str) -> List<u8>? {
  {
    file = io.Folder.open_to_read(".").open(path)
    size = file.size()
    from = max(size - 65_536, 0)
    file.read_exact(from, size - from)
  } catch _ {
    none
  }
}
