// The folder that hush keeps at the project's top, and each file in it.
import system

pub const folder: Path = ".hush"
pub const folder_name: Text = folder.display()

// Only the watcher writes these.
pub const history: Path = "{folder}/history.jsonl"  // a line for each build (journal.stet)
pub const setup: Path = "{folder}/setup.json"  // the command and the results (setup.stet)
pub const lock: Path = "{folder}/lock"  // held while it runs
pub const ping: Path = "{folder}/ping"  // written to find its place in the queue of events
pub const gitignore: Path = "{folder}/.gitignore"  // keeps the folder out of git

// The user's choices, which the other commands write (stored.stet) and the watcher looks out for.
pub table ChoiceFile | file_name: Str {
  trials             | "trials.json"
  marks              | "marks.json"
  strikes            | "strikes.json"
}

pub fn ChoiceFile.path(self) -> Path { "{folder}/{@file_name}" }

// Names one of these in a message, which would put a plain path in quotes.
pub fn unquoted(path: Path) -> LogLine { system.unquoted_line(path.display()) }
