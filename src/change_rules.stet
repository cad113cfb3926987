// The rules that every change has to follow. `State.rules` applies them, and state.tests breaks
// each on purpose.
import time { Date }
import server/saved_state { Tx }
import ../share/area { AreaId }
import ../share/calendar
import ./access
import ./roles { Role }
import ./state { Placing, State, max_activities }

// ## Ratings

pub fn only_own_entries(before: State, after: State, tx: Tx) -> Bool {
  after.entries.all_changes(before.entries, ((_, household), _, entry) => {
    household == tx.user_id and (entry is none or entry?.owner == tx.user_id)
  })
}

pub fn only_residents_rate(before: State, after: State, tx: Tx) -> Bool {
  after.entries.all_changes(before.entries, (_, _, _) => tx.role < Role.liaison.rank())
}

pub fn only_open_nights(before: State, after: State, tx: Tx) -> Bool {
  after.entries.all_changes(
    before.entries,
    ((night, _), _, _) => calendar.stage(night, tx.now) == :open,
  )
}

// ## The log

pub fn activities_stay(before: State, after: State, tx: Tx) -> Bool {
  after.activities.all_changes(
    before.activities,
    (_, _, activity) => tx.role >= Role.liaison.rank() and activity is not none,
  )
}

// A list that an earlier release let past the limit can still be used.
pub fn list_stays_short(before: State, after: State) -> Bool {
  after.activities.size() <= max(max_activities, before.activities.size())
}

pub fn log_stays(before: State, after: State) -> Bool {
  after.log.all_old_rows(before.log, _ => false)
}

// One that was slipped in earlier would rewrite the history, and wouldn't be the one that counts.
pub fn versions_go_last(before: State, after: State) -> Bool {
  after.log.all_changes(before.log, ((night, number), _, _) => {
    number >= before.next_version_number(night)
  })
}

pub fn log_is_signed(before: State, after: State, tx: Tx) -> Bool {
  after.log.all_changes(before.log, ((night, _), _, version) => {
    tx.role >= Role.liaison.rank()
      and version?.author_id == tx.user_id
      and version?.written_at == tx.now
      and calendar.stage(night, tx.now) != :upcoming
  })
}

pub fn corrections_have_reasons(before: State, after: State, tx: Tx) -> Bool {
  after.log.all_changes(before.log, ((night, _), _, version) => {
    is_correction = before.log.count_under(night) > 0
    has_reason = version is some(added) and not added.reason.is_blank()
    has_reason or not is_correction or calendar.stage(night, tx.now) != :closed
  })
}

// ## Accounts

pub fn only_own_name(before: State, after: State, tx: Tx) -> Bool {
  tx.role >= Role.coordinator.rank()
    or after.names.all_changes(before.names, (id, _, _) => id == tx.user_id)
}

pub fn only_own_reminder(before: State, after: State, tx: Tx) -> Bool {
  after.reminders.all_changes(before.reminders, (id, _, _) => id == tx.user_id)
}

// ## Areas

pub fn areas_stay(before: State, after: State, tx: Tx) -> Bool {
  after.areas.all_changes(
    before.areas,
    (_, _, area) => tx.role >= Role.coordinator.rank() and area is not none,
  )
}

// One that was changed, erased or backdated could move an average that had already been seen.
pub fn placings_start_now(before: State, after: State, tx: Tx) -> Bool {
  after.placings.all_changes(before.placings, (household, _, _) => {
    area = after.current_area(household)
    tx.role >= Role.coordinator.rank()
      and after.placings_of(household)
        == before.placings_of(household) + [Placing { area, placed_at: tx.now }]
      and (area is not some(id) or after.areas.has(id))
  })
}

// Whether a change leaves alone who rated each closed night, what they said and where they were.
pub spec fn closed_nights_stay(before: State, after: State, now: Moment) -> Bool {
  every night: Date {
    every household: Text {
      if calendar.stage(night, now) == :closed {
        after.entries.row((night, household)) == before.entries.row((night, household))
          and after.area_on(household, night) == before.area_on(household, night)
      }
    }
  }
}

// So once a night's averages have come, no change makes one appear, vanish or move, and nor does
// time.
pub proof fn averages_stay(before: State, after: State, now: Moment, night: Date, later: Moment) {
  require closed_nights_stay(before, after, now), calendar.is_settled(night, now), later >= now
  require before.entries_for(night) returns _, after.entries_for(night) returns _
  require before.entries.count_under(night) returns _, after.entries.count_under(night) returns _
  claim if access.night_average(before, night, now) returns seen
      and access.night_average(after, night, later) returns shown {
    shown == seen
  }

  claim every id: AreaId {
    access.area_averages(after, night, later).get(id)
      == access.area_averages(before, night, now).get(id)
  }

  same_entries(before, after, night)
  prove identical(access.saved_ratings(after, night), access.saved_ratings(before, night))
}

proof fn same_entries(one: State, other: State, night: Date) {
  require one.entries_for(night) returns _, other.entries_for(night) returns _
  require every household: Text {
    one.entries.row((night, household)) == other.entries.row((night, household))
  }

  spec first = one.entries_for(night)
  spec second = other.entries_for(night)
  claim identical(first, second)

  prove every row in first {
    second.map(it => it.0).has((night, row.0.1)) and second.has(row)
  }

  prove every row in second {
    first.map(it => it.0).has((night, row.0.1)) and first.has(row)
  }

  same_members_sorted(first, second, (a, b) => a.0.1 < b.0.1)
}
