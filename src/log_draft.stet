// A log while it's being filled in. A form has to send its whole draft, so the server takes one,
// and keeps just the log.
//
// Devices store unsaved drafts by the names of these fields, and by the name and file of
// `ActivityAnswer`. Renaming or nesting any of those would strand the drafts that they have.
import ../share/conditions { Wind }
import ./mine_log { ActivityAnswer, Answer, NightLog }
import ./state { Note }

pub data LogDraft {
  wind: Wind?,
  activities: List<ActivityAnswer>,
  remark: Note,
  left_out: List<SetAside> = [],  // Only the page uses these, and they're never saved.
}

// An answer for an activity that was then retired, which is kept in case it's brought back. It
// can't be an `ActivityAnswer`, since the draft would take its key for that of the row that has
// gone.
pub data SetAside { name: Text, answer: Answer }

pub fn LogDraft.new(log: NightLog) -> LogDraft {
  LogDraft { wind: log.wind, activities: log.activities, remark: log.remark }
}

pub fn LogDraft.log(self) -> NightLog {
  claim result.wind == @wind and result.activities == @activities and result.remark == @remark

  NightLog { wind: @wind, activities: @activities, remark: @remark }
}
