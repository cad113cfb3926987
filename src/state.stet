// What the server saves, and the rules that it follows. Rows are held in memory, and each change is
// synced to a log on disk before the reply is sent.
import time { Date }
import server/members
import server/private_rows { Private }
import server/saved_state
import server/store
import ../share/area { AreaId }
import ../share/calendar
import ../share/conditions { Conditions }
import ../share/scale { Rating }
import ./change_rules
import ./roles { Role }
import ./short_name { ShortName }

// A form shows the message that follows each `where`.
pub type UserName = Text
  where not it.is_blank() and it.char_count() <= 100, "Enter a name of up to 100 characters."

pub type Note = Text where it.char_count() <= 1_000, "Keep it to 1,000 characters."

// What a household said about one night. A night that it didn't rate has no entry at all.
pub data Entry { rating: Rating, note: Note = "" }

pub data Activity { is_retired: Bool = false }

// The findings look at every pair of activities, including retired ones, so a list with no limit
// would let the liaison put them out of everyone's reach.
pub const max_activities = 100

// One telling of what happened on a night. `reason` says why it corrects the one before.
pub data LogVersion {
  conditions: Conditions,
  remark: Note,
  reason: Note,
  author_id: Text,
  written_at: Moment,
}

pub data Reminder {}

pub data Area { name: ShortName }

// A household's move into an area, or out of any. It counts for the nights that weren't yet over.
pub data Placing { area: AreaId?, placed_at: Moment }

pub type State {
  pub names: store.Table<Text, UserName> = store.Table(),  // by user id

  // By night and household. A household is one account, so its id is a user's.
  pub entries: store.Table<(Date, Text), Private<Entry>> = store.Table(),

  pub activities: store.Table<Text, Activity> = store.Table(),  // by name
  pub log: store.Table<(Date, Int), LogVersion> = store.Table(),  // by night and version
  pub reminders: store.Table<Text, Reminder> = store.Table(),  // by the household that wants them
  pub areas: store.Table<AreaId, Area> = store.Table(),
  pub placings: store.Table<Text, List<Placing>> = store.Table(),  // by household, oldest first
}

pub State is store.Tables

// Each household's entry for a night, with its key.
pub fn State.entries_for(self, night: Date) -> List<((Date, Text), Private<Entry>)> {
  // Each is a saved entry for that night, none is left out, and none comes twice.
  claim every (key, stored) in result { key.0 == night and @entries.row(key) == stored }
  claim every household: Text {
    if @entries.row((night, household)) is not none {
      result.map(row => row.0).has((night, household))
    }
  }

  claim result.all_distinct(row => row.0) and result.size == @entries.count_under(night)
  claim every i in 1..result.size { result[i - 1].0.1 < result[i].0.1 }

  @entries.all().under(night).to_list()
}

// Each version of a night's log, with its key, oldest first.
pub fn State.log_for(self, night: Date) -> List<((Date, Int), LogVersion)> {
  claim every (key, version) in result {
    key.0 == night and identical(@log.row(key), some(version))
  }

  claim every number: Int {
    if @log.row((night, number)) is not none { result.map(row => row.0).has((night, number)) }
  }

  claim every i in 1..result.size { result[i - 1].0.1 < result[i].0.1 }
  claim result.size == @log.count_under(night)

  @log.all().under(night).to_list()
}

// The version that counts, which is the one with the highest number.
pub fn State.latest_log(self, night: Date) -> LogVersion? {
  claim (result is none) == (@log.count_under(night) == 0)
  claim every number: Int {
    if @is_newest(night, number) { identical(result, @log.row((night, number))) }
  }

  @log_for(night).last()?.1
}

pub spec fn State.is_newest(self, night: Date, number: Int) -> Bool {
  @log.row((night, number)) is not none
    and every later: Int { later <= number or @log.row((night, later)) is none }
}

// Whether the wind and answers that count were given after the night closed, when the liaison could
// see its average. A night that still has no log isn't logged at all, late or otherwise.
pub fn State.is_logged_late(self, night: Date) -> Bool {
  claim if every number: Int { not @was_in_time(night, number) } {
    result == (@latest_log(night) is not none)
  }

  claim every number: Int {
    if @counted_at_closing(night, number) {
      result == (@latest_log(night)?.conditions != @log.row((night, number))?.conditions)
    }
  }

  versions = @log_for(night)
  at_closing = versions.last_where(row => calendar.stage(night, row.1.written_at) != :closed)
  prove every number: Int {
    if @counted_at_closing(night, number) { at_closing?.0.1 == number }
  }

  prove identical(@latest_log(night), versions.last()?.1)
  versions.last()?.1.conditions != at_closing?.1.conditions
}

spec fn State.was_in_time(self, night: Date, number: Int) -> Bool {
  @log.row((night, number)) is some(version) and version.written_at < calendar.closes_at(night)
}

spec fn State.counted_at_closing(self, night: Date, number: Int) -> Bool {
  @was_in_time(night, number)
    and every later: Int { later <= number or not @was_in_time(night, later) }
}

pub fn State.next_version_number(self, night: Date) -> Int {
  claim every number: Int { number < result or @log.row((night, number)) is none }

  (@log_for(night).last()?.0.1 else 0) + 1
}

// The nights that have a log or anyone's entry, oldest first.
pub fn State.recorded_dates(self) -> List<Date> {
  claim every date: Date {
    if @entries.count_in(:under(date)) > 0 or @log.count_in(:under(date)) > 0 { result.has(date) }
  }

  claim every date: Date {
    every household: Text {
      if @entries.row((date, household)) is not none { result.has(date) }
    }
  }

  claim every i in 1..result.size { result[i - 1] < result[i] }

  var dates = Set<Date>()
  rated = @entries.all().keys()
  logged = @log.all().keys()
  for key in rated { dates.add(key.0) }
  for key in logged { dates.add(key.0) }
  prove every key in rated { dates.has(key.0) }
  prove every key in logged { dates.has(key.0) }
  prove every date: Date {
    if @entries.count_in(:under(date)) > 0 { dates.has(date) }
  } by {
    spec keys = @entries.keys_in(:under(date))
    prove keys.size > 0 and rated.has(keys[0]) and keys[0].0 == date
  }

  prove every date: Date {
    if @log.count_in(:under(date)) > 0 { dates.has(date) }
  } by {
    spec keys = @log.keys_in(:under(date))
    prove keys.size > 0 and logged.has(keys[0]) and keys[0].0 == date
  }

  dates.keys().sorted()
}

pub fn State.placings_of(self, household: Str) -> List<Placing> { @placings.get(household) else [] }

// The area that a household is in from tonight on.
pub fn State.current_area(self, household: Str) -> AreaId? { @placings_of(household).last()?.area }

// The area that a household was in for a night.
pub fn State.area_on(self, household: Str, night: Date) -> AreaId? {
  spec placings = @placings_of(household)
  spec ends_at = night.start_of_day() + 18h
  claim if every placing in placings { placing.placed_at >= ends_at } { result is none }
  claim every i, placing in placings {
    if placing.placed_at < ends_at
        and every later in placings[i + 1..] { later.placed_at >= ends_at } {
      result == placing.area
    }
  }

  @placings_of(household)
    .last_where(placing => calendar.stage(night, placing.placed_at) == :upcoming)?.area
}

pub const database = saved_state.Database<State>.new()

// Users sign in with an email address that they've shown is theirs. Their session is in a cookie.
pub const store_options: saved_state.Options = saved_state.Options {
  members: members.Options {
    token_transport: :cookie,
    names: :confirmed_emails,

    // A monthly request for a password would break a morning habit. A session still ends after 30
    // days without use.
    lifetime: 24h * 365,

    // So that a coordinator who leaves can be removed by another.
    top_role: Role.coordinator.rank(),
  },
}

pub State is saved_state.Stored {
  keeps_members = true
  keeps_jobs = true
  staff_role = Role.coordinator.rank()  // The lowest rank for an export that takes `Staff`.

  // This runs after every change, whichever mutation, job or sign-up made it. If a rule is broken,
  // nothing is saved.
  fn rules(before: State, after: State, edit tx: saved_state.Tx) {
    // A new table won't compile until it's listed here, which is a reminder to give it a rule.
    State { names: _, entries: _, activities: _, log: _, reminders: _, areas: _, placings: _ } =
      after

    kept_own = tx.keeps_rule(
      "only a household can change its rating",
      change_rules.only_own_entries(before, after, tx),
    )
    proved require kept_own

    kept_residents =
      tx.keeps_rule("only residents rate", change_rules.only_residents_rate(before, after, tx))
    proved require kept_residents

    kept_open = tx.keeps_rule(
      "a rating only changes while its night is open",
      change_rules.only_open_nights(before, after, tx),
    )
    proved require kept_open

    kept_activities = tx.keeps_rule(
      "only a keeper of the log changes an activity, and none is removed",
      change_rules.activities_stay(before, after, tx),
    )
    proved require kept_activities

    kept_short = tx.keeps_rule(
      "the list of activities doesn't grow past its limit",
      change_rules.list_stays_short(before, after),
    )
    proved require kept_short

    kept_log = tx.keeps_rule(
      "nothing in the log is changed or erased",
      change_rules.log_stays(before, after),
    )
    proved require kept_log

    kept_order = tx.keeps_rule(
      "a version is added after all those before it",
      change_rules.versions_go_last(before, after),
    )
    proved require kept_order

    kept_signed = tx.keeps_rule(
      "only a keeper logs a night, once it's over, and under their own name",
      change_rules.log_is_signed(before, after, tx),
    )
    proved require kept_signed

    kept_reasons = tx.keeps_rule(
      "correcting a closed night takes a reason",
      change_rules.corrections_have_reasons(before, after, tx),
    )
    proved require kept_reasons

    kept_names = tx.keeps_rule(
      "only a coordinator can set someone else's name",
      change_rules.only_own_name(before, after, tx),
    )
    proved require kept_names

    kept_reminders = tx.keeps_rule(
      "only a household switches its reminders",
      change_rules.only_own_reminder(before, after, tx),
    )
    proved require kept_reminders

    kept_areas = tx.keeps_rule(
      "only a coordinator adds or renames an area, and none is removed",
      change_rules.areas_stay(before, after, tx),
    )
    proved require kept_areas

    kept_placings = tx.keeps_rule(
      "only a coordinator places a household, from now on, and in an area that exists",
      change_rules.placings_start_now(before, after, tx),
    )
    proved require kept_placings

    // The rules above see to this, so it needs no guard of its own.
    if not tx.skips_proof {
      proved require change_rules.closed_nights_stay(before, after, tx.now)
    }
  }
}
