// What the server saves, and the rules that it follows. Rows are held in memory, and each change is
// synced to a log on disk before the reply is sent.
import time { Date }
import unicode
import server/members
import server/private_rows { Private }
import server/saved_state
import server/store
import ../share/calendar
import ../share/conditions { Conditions }
import ../share/scale { Rating }
import ./roles { Role }

// A form shows the message that follows each `where`.
pub type UserName = Text
  where not it.is_blank() and it.char_count() <= 100, "Enter a name of up to 100 characters."

pub type Note = Text where it.char_count() <= 1_000, "Keep it to 1,000 characters."

// What a household said about one night. A night that it didn't rate has no entry at all.
pub data Entry { rating: Rating, note: Note = "" }

pub type ActivityName = Text
  where not unicode.trim(it).is_empty() and it.char_count() <= 40,
    "Enter a name of up to 40 characters."

pub data Activity { is_retired: Bool = false }

// One telling of what happened on a night. `reason` says why it corrects the one before.
pub data LogVersion {
  conditions: Conditions,
  remark: Note,
  reason: Note,
  author_id: Text,
  written_at: Moment,
}

pub data Reminder {}

pub type State {
  pub names: store.Table<Text, UserName> = store.Table(),  // by user id

  // By night and household. A household is one account, so its id is a user's.
  pub entries: store.Table<(Date, Text), Private<Entry>> = store.Table(),

  pub activities: store.Table<Text, Activity> = store.Table(),  // by name
  pub log: store.Table<(Date, Int), LogVersion> = store.Table(),  // by night and version
  pub reminders: store.Table<Text, Reminder> = store.Table(),  // by the household that wants them
}

pub State is store.Tables

pub fn State.latest_log(self, night: Date) -> LogVersion? {
  for row in @log.all().under(night).reversed() { return row.value() }
  none
}

// The nights that have a log or anyone's entry, oldest first.
pub fn State.recorded_dates(self) -> List<Date> {
  var dates = Set<Date>()
  for row in @entries.all() { dates.add(row.key().0) }
  for row in @log.all() { dates.add(row.key().0) }
  dates.keys().sorted()
}

pub const database = saved_state.Database<State>.new()

// Users sign in with an email address that they've shown is theirs. Their session is in a cookie.
pub const store_options: saved_state.Options = saved_state.Options {
  members: members.Options {
    token_transport: :cookie,
    names: :confirmed_emails,

    // A monthly request for a password would break a morning habit. A session still ends after 30
    // days without use.
    lifetime: 24h * 365,

    // So that a coordinator who leaves can be removed by another.
    top_role: Role.coordinator.rank(),
  },
}

pub State is saved_state.Stored {
  keeps_members = true
  keeps_jobs = true
  staff_role = Role.coordinator.rank()  // The lowest rank for an export that takes `Staff`.

  // This runs after every change, whichever mutation, job or sign-up made it. If a rule is broken,
  // nothing is saved.
  fn rules(before: State, after: State, edit tx: saved_state.Tx) {
    State { names, entries, activities, log, reminders } = after

    may_name = tx.role >= Role.coordinator.rank()
      or names.all_changes(before.names, (id, _, _) => id == tx.user_id)
    tx.guard_rule("only a coordinator can set someone else's name", may_name)

    only_own_reminder = reminders.all_changes(before.reminders, (id, _, _) => id == tx.user_id)
    tx.guard_rule("only a household switches its reminders", only_own_reminder)

    only_own_entries = entries.all_changes(before.entries, (key, _, entry) => {
      key.1 == tx.user_id and (entry is none or entry?.owner == tx.user_id)
    })

    kept_own_entries = tx.keeps_rule("only a household can change its rating", only_own_entries)
    proved require kept_own_entries

    only_residents = entries.all_changes(before.entries, (_, _, _) => tx.role < Role.liaison.rank())
    kept_residents = tx.keeps_rule("only residents rate", only_residents)
    proved require kept_residents

    only_open_nights =
      entries.all_changes(before.entries, (key, _, _) => { calendar.stage(key.0, tx.now) == :open })
    kept_open_nights =
      tx.keeps_rule("a rating only changes while its night is open", only_open_nights)
    proved require kept_open_nights

    keeps_log = tx.role >= Role.liaison.rank()
    activities_stay = activities.all_changes(
      before.activities,
      (_, _, activity) => keeps_log and activity is not none,
    )
    kept_activities = tx.keeps_rule(
      "only a keeper of the log changes an activity, and none is removed",
      activities_stay,
    )
    proved require kept_activities

    log_stays = log.all_old_rows(before.log, _ => false)
    kept_log = tx.keeps_rule("nothing in the log is changed or erased", log_stays)
    proved require kept_log

    is_signed = log.all_changes(before.log, (key, _, version) => {
      keeps_log
        and version?.author_id == tx.user_id
        and version?.written_at == tx.now
        and calendar.stage(key.0, tx.now) != :upcoming
    })

    kept_signed = tx.keeps_rule(
      "only a keeper logs a night, once it's over, and under their own name",
      is_signed,
    )
    proved require kept_signed

    has_reasons = log.all_changes(before.log, (key, _, version) => {
      is_correction = before.log.count_under(key.0) > 0
      has_reason = version is some(added) and not added.reason.is_blank()
      has_reason or not is_correction or calendar.stage(key.0, tx.now) != :closed
    })

    kept_reasons = tx.keeps_rule("correcting a closed night takes a reason", has_reasons)
    proved require kept_reasons
  }
}
