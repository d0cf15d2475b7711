// What the commands go by: the history with its strikes, and the marks.
import ./history { Build }
import ./journal { Journal }
import ./marks { Mark }
import ./strikes

// The history as it's judged. A struck build is interrupted there, and `struck` has its position.
pub type JudgedHistory { pub readonly builds: List<Build>, pub readonly struck: Set<Size> }

pub fn JudgedHistory.of(take recorded: List<Build>, take struck: Set<Size>) -> JudgedHistory {
  JudgedHistory { builds: strikes.apply(recorded, struck), struck }
}

pub fn JudgedHistory.load() -> JudgedHistory {
  recorded = Journal.load().builds
  JudgedHistory.of(recorded, strikes.load())
}

// All that verdicts, savings and trials go by.
pub data Knowledge { history: JudgedHistory, marks: List<Mark> }

pub fn Knowledge.load() -> Knowledge {
  Knowledge { history: JudgedHistory.load(), marks: marks.load() }
}
