// The history on disk: a line of JSON for each build. Only the watcher adds to it.
import io
import json
import ./history { Build }
import ./own_files { unquoted }

pub type JournalError = damaged(line: Int) | replaced

pub JournalError is Shown {
  fn text(self) -> LogLine {
    match self {
      :damaged(line) => "line {line} of {unquoted(own_files.history)} is damaged"
      :replaced => "something else has changed {unquoted(own_files.history)}"
    }
  }
}

pub type Journal {
  pub readonly builds: List<Build> = [],
  end: Size = 0,  // where the last whole record ends
  file_size: Size = 0,
}

// A crash can tear the last line, and a watcher may be writing it now, so that one is left out if
// it's incomplete. Passing over any other could lose the evidence that a path matters.
pub fn Journal.load() -> Journal {
  contents = io.read(own_files.history) catch io.Error { reason: :missing, .. } { [] }
  var journal = Journal { file_size: contents.size }
  while contents[journal.end..].cut('\n') is (line, some(rest)) {
    build = json.decode_saved<Build>(line) catch _ {
      // After a power cut, what wasn't synced may read as zeros.
      if rest.is_empty() and line.has(0) { break }
      fail JournalError.damaged(journal.builds.size + 1)
    }

    journal.builds.push(build)
    journal.end = contents.size - rest.size
  }

  journal
}

// The build is on the disk when this returns.
pub fn Journal.add(edit self, take build: Build) {
  claim if succeeds { io.Appender.sync returned _ }

  // What's synced is the build's line, after every whole record that was there. Nothing follows it.
  claim before io.Appender.sync(file) {
    file.size == old @end + file.added.size and any json.encode<Build>(encoded) returned line {
      encoded == old build and file.added == line.bytes + ['\n']
    }
  }

  claim before io.Appender.add(_, _) { not io.Appender.sync called }
  claim before io.Appender.cut_to(_, size) { size == old @end and not io.Appender.add called }
  claim if succeeds { last io.Appender.sync(file) returned _ and @end == file.size }
  claim @builds == if succeeds { old @builds + [old build] } else { old @builds }

  var file = io.open_appender(own_files.history)
  if file.size != @file_size { fail JournalError.replaced }
  file.cut_to(@end)
  file.add("{json.encode(build)}\n")
  file.sync()
  (@end, @file_size) = (file.size, file.size)
  @builds.push(build)
}
