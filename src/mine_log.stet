// The liaison's log of each night's wind and activities. Saving adds a version, and the newest one
// counts.
import calls { Edit }
import time { Date }
import server/backend { Now, Tx, User }
import ../share/calendar
import ../share/conditions { Conditions, Wind }
import ./access
import ./log_draft { LogDraft }
import ./state { LogVersion, Note, State }

pub type Answer = ran | idle | unknown

pub data ActivityAnswer { key name: Text, answer: Answer }

// What the log says of a night, with an answer for each activity that it asks about. `wind` is none
// until the night has been logged.
pub data NightLog { wind: Wind?, activities: List<ActivityAnswer>, remark: Note }

pub data LogSheet { date: Date, form: LogDraft, needs_reason: Bool }

// `unlogged` has the earlier nights that still need a log, newest first.
pub data Desk { last_night: Date, unlogged: List<Date> }

const nights_to_chase = 30

export query desk(user: User, db: State, now: Now) -> Desk {
  access.check_keeps_log(user.role)
  Desk { last_night: calendar.last_night(now), unlogged: unlogged_nights(db, now) }
}

// A closed night from before the log began isn't a gap in it.
fn unlogged_nights(db: State, now: Moment) -> List<Date> {
  last_night = calendar.last_night(now)
  began = db.log.all().limit(1).keys().first()?.0 else last_night
  calendar.nights_back_from(last_night, nights_to_chase).filter(night => {
    is_expected = night >= began or calendar.stage(night, now) == :open
    night != last_night and is_expected and db.log.count_under(night) == 0
  })
}

export query sheet(user: User, db: State, now: Now, night: Date) -> LogSheet {
  access.check_may_log(user.role, night, now)
  LogSheet {
    date: night,
    form: LogDraft(current_log(db, night)),
    needs_reason: needs_reason(db, night, now),
  }
}

export mutation save(
  edit db: State,
  edit tx: Tx,
  night: Date,
  change: Edit<LogDraft>,
  reason: Note = "",
) -> LogDraft {
  // If anything at all was entered, a save that succeeds has recorded all of it.
  spec shown = current_log(old db, night)
  claim if succeeds and (entered(change, shown) != shown or not reason.is_empty()) {
    db.latest_log(night) is some(version)
      and records(version.conditions, entered(change, shown))
      and version.remark == entered(change, shown).remark
      and version.reason == reason
  }

  // It takes a change to add a version.
  claim if succeeds and entered(change, shown) == shown { identical(db.log, old db.log) }

  access.check_may_log(tx.role, night, tx.now)
  current = current_log(db, night)
  typed = change.over(LogDraft(current)).log()
  conditions = conditions_in(typed, current)
  if typed == current {
    if reason.is_empty() { return LogDraft(current) }
    fail calls.invalid("Nothing was changed. An explanation can go under Remarks.")
  }

  if needs_reason(db, night, tx.now) and reason.is_blank() {
    fail calls.invalid("This night has closed, so say why you're correcting it.", field: "reason")
  }

  version = LogVersion {
    conditions,
    remark: typed.remark,
    reason,
    author_id: tx.user_id,
    written_at: tx.now,
  }

  db.log.insert((night, db.next_version_number(night)), version)
  LogDraft(current_log(db, night))
}

// The log that the liaison made of the one that they were shown.
spec fn entered(change: Edit<LogDraft>, shown: NightLog) -> NightLog fails calls.CallError {
  change.over(LogDraft(shown)).log()
}

// Once a night has closed, the liaison can see its average, and so what a change would do to the
// findings.
fn needs_reason(db: State, night: Date, now: Moment) -> Bool {
  db.log.count_under(night) > 0 and calendar.stage(night, now) == :closed
}

// A new log starts with nothing running. In a saved one, an activity that was added since is
// unknown, so that correcting something else doesn't record it as idle.
fn current_log(db: State, night: Date) -> NightLog {
  saved = db.latest_log(night)
  var activities = List<ActivityAnswer>()
  for name, activity in db.activities.all().to_map() {
    did_run = saved?.conditions.did_run.get(name)
    if activity.is_retired and did_run is none { continue }
    activities.push(ActivityAnswer {
      name,
      answer: if saved is none { :idle } else { answer_for(did_run) },
    })
  }

  NightLog { wind: saved?.conditions.wind, activities, remark: saved?.remark else "" }
}

table answer_for(did_run: Bool?) -> Answer {
  some(true)  => :ran
  some(false) => :idle
  none        => :unknown
}

// "Not known" is saved as no answer at all, and never as "Didn't run".
spec fn records(conditions: Conditions, typed: NightLog) -> Bool {
  typed.wind == conditions.wind
    and (every name, did_run in conditions.did_run {
      typed.activities.has(ActivityAnswer { name, answer: if did_run { :ran } else { :idle } })
    })
    and every row in typed.activities { row.answer == :unknown or conditions.did_run.has(row.name) }
}

fn conditions_in(typed: NightLog, offered: NightLog) -> Conditions {
  claim if succeeds { records(result, typed) }

  wind = typed.wind else fail calls.invalid("Choose where the wind blew from.", field: "wind")
  if typed.activities.map(row => row.name) != offered.activities.map(row => row.name) {
    fail calls.invalid("Those aren't the activities on the list. Reload the page and try again.")
  }

  known = typed.activities.filter(row => row.answer != :unknown)
  Conditions { wind, did_run: Map.of(known, row => (row.name, row.answer == :ran)) }
}
