// Proves that the queries and mutations tell a user nothing more than access.stet lets them know.
// Nothing calls this code. Each proof makes the same call on two stores that differ only in what's
// hidden.
import calls { Edit, Seen }
import time { Date, YearMonth }
import server/backend { Now, Staff, Tx, User }
import ../share/area { AreaId }
import ../share/calendar
import ../share/scale { Rating }
import ./access { saved_entry }
import ./account
import ./activities { ActivityName }
import ./areas { AreaName }
import ./downloads
import ./findings { Period, Whose }
import ./log_draft { LogDraft }
import ./mine_log
import ./nights
import ./ratings { OwnNight }
import ./reminders
import ./roles { Role }
import ./state { Note, State }

// Other households' entries may differ in any way that leaves the nights' averages alone, and so in
// any way at all for a night that has none. So may their placings. For a resident, so may the log
// of a night that hasn't closed.
spec fn look_alike(one: State, other: State, user: User, now: Moment) -> Bool {
  identical(one.names, other.names)
    and identical(one.activities, other.activities)
    and identical(one.areas, other.areas)
    and one.current_area(user.id) == other.current_area(user.id)
    and one.reminders.row(user.id) == other.reminders.row(user.id)
    and (user.role < Role.liaison.rank() or identical(one.log, other.log))
    and every night: Date {
      is_closed = calendar.stage(night, now) == :closed
      saved_entry(one, user.id, night) == saved_entry(other, user.id, night)
        and access.night_average(one, night, now) == access.night_average(other, night, now)
        and access.area_averages(one, night, now) == access.area_averages(other, night, now)
        and (every id: AreaId {
          access.area_average(one, night, now, id) == access.area_average(other, night, now, id)
        })
        and (not is_closed or identical(one.log_for(night), other.log_for(night)))
    }
}

// A refusal could give something away too, so it's compared as a reply is.
type Outcome<T, E> = replied(T) | refused(E)

fn outcome<T, E>(call: fn() -> T fails E) -> Outcome<T, E> {
  :replied(call() catch failure { return :refused(failure) })
}

// Every query, apart from the one in people.stet. Add a case for each new one. `latest_begun` takes
// no State, so its proof is that the reply depends on the time alone.
pub type Query =
  | me
  | activities
  | areas
  | reminder
  | open_nights
  | latest_begun
  | night(Date)
  | month(YearMonth?)
  | findings(Whose, Period)
  | area_lines(Period)
  | neighbourhood_sheet
  | diary
  | desk
  | log_sheet(Date)

pub fn queries_hide_the_rest(
  one: State,
  other: State,
  user: User,
  now: Now,
  asked: Query,
) -> ProofOnly<Bool> fails nothing {
  proved require look_alike(one, other, user, now)
  claim result

  match asked {
    :me => {
      first = outcome(() => account.me(user, one))
      second = outcome(() => account.me(user, other))
      proof_only(identical(first, second))
    }
    :activities => {
      first = outcome(() => activities.list(user, one))
      second = outcome(() => activities.list(user, other))
      proof_only(identical(first, second))
    }
    :areas => {
      first = outcome(() => areas.list(user, one))
      second = outcome(() => areas.list(user, other))
      proof_only(identical(first, second))
    }
    :reminder => {
      first = outcome(() => reminders.is_on(user, one))
      second = outcome(() => reminders.is_on(user, other))
      proof_only(identical(first, second))
    }
    :open_nights => {
      first = outcome(() => ratings.open_nights(user, one, now))
      second = outcome(() => ratings.open_nights(user, other, now))
      proof_only(identical(first, second))
    }
    :latest_begun => proof_only(ratings.latest_begun(user, now) == calendar.latest_begun(now))
    :night(night) => {
      first = outcome(() => nights.detail(user, one, now, night))
      second = outcome(() => nights.detail(user, other, now, night))
      proof_only(identical(first, second))
    }
    :month(wanted) => {
      first = outcome(() => nights.month(user, one, now, wanted))
      second = outcome(() => nights.month(user, other, now, wanted))
      proof_only(identical(first, second))
    }
    :findings(whose, period) => {
      proof same_nights(one, other, user, now, whose, period)
      first = outcome(() => findings.report_for(user, one, now, whose, period))
      second = outcome(() => findings.report_for(user, other, now, whose, period))
      proof_only(identical(first, second))
    }
    :area_lines(period) => {
      proof same_nights(one, other, user, now, :neighbourhood, period)
      first = outcome(() => findings.area_lines(user, one, now, period))
      second = outcome(() => findings.area_lines(user, other, now, period))
      proof_only(identical(first, second))
    }
    :neighbourhood_sheet => {
      proof same_nights(one, other, user, now, :neighbourhood, :all_time)
      first = outcome(() => downloads.neighbourhood(user, one, now))
      second = outcome(() => downloads.neighbourhood(user, other, now))
      proof_only(identical(first, second))
    }
    :diary => {
      proof same_members_sorted(
        downloads.rated_dates(one, user),
        downloads.rated_dates(other, user),
        (a, b) => a < b,
      )
      first = outcome(() => downloads.diary(user, one, now))
      second = outcome(() => downloads.diary(user, other, now))
      proof_only(identical(first, second))
    }
    :desk => {
      first = outcome(() => mine_log.desk(user, one, now))
      second = outcome(() => mine_log.desk(user, other, now))
      proof_only(identical(first, second))
    }
    :log_sheet(night) => {
      first = outcome(() => mine_log.sheet(user, one, now, night))
      second = outcome(() => mine_log.sheet(user, other, now, night))
      proof_only(identical(first, second))
    }
  }
}

proof fn same_nights(one: State, other: State, user: User, now: Now, whose: Whose, period: Period) {
  require look_alike(one, other, user, now)

  spec first = findings.closed_nights(one, user, now, whose, period)
  spec second = findings.closed_nights(other, user, now, whose, period)
  claim identical(first, second)

  same_members_sorted(first, second, (a, b) => a.date < b.date)
}

// Every mutation that takes the State, apart from those in people.stet.
pub type Mutation =
  | rate(Date, Rating)
  | set_note(Date, Edit<Note>)
  | take_back(Seen<OwnNight>)
  | save_log(Date, Edit<LogDraft>, Note)
  | add_activity(ActivityName)
  | set_retired(Text, Bool)
  | set_reminder(Bool)
  | add_area(Staff, AreaName)
  | rename_area(Staff, AreaId, Edit<AreaName>)

// The reply is the same, and nothing hidden is copied into a table that others can read.
pub fn mutations_hide_the_rest(
  edit one: State,
  edit other: State,
  user: User,
  edit tx: Tx,
  asked: Mutation,
) -> ProofOnly<Bool> fails nothing {
  proved require look_alike(one, other, user, tx.now) and tx.role == user.role
  claim result
  claim identical(one.names, other.names) and identical(one.activities, other.activities)
  claim identical(one.areas, other.areas) and identical(one.placings, old one.placings)
  claim one.reminders.row(user.id) == other.reminders.row(user.id)
  claim if identical(old one.log, old other.log) { identical(one.log, other.log) }

  // Only the three that are for it touch an entry, so no other fills in a night that's unrated.
  claim asked is :rate(_, _) | :set_note(_, _) | :take_back(_)
    or identical(one.entries, old one.entries)

  match asked {
    :rate(night, rating) => {
      first = outcome(() => ratings.rate(user, edit one, edit tx, night, rating))
      second = outcome(() => ratings.rate(user, edit other, edit tx, night, rating))
      proof_only(identical(first, second))
    }
    :set_note(night, change) => {
      first = outcome(() => ratings.set_note(user, edit one, edit tx, night, change))
      second = outcome(() => ratings.set_note(user, edit other, edit tx, night, change))
      proof_only(identical(first, second))
    }
    :take_back(seen) => {
      first = outcome(() => ratings.take_back(user, edit one, edit tx, seen))
      second = outcome(() => ratings.take_back(user, edit other, edit tx, seen))
      proof_only(identical(first, second))
    }
    :save_log(night, change, reason) => {
      first = outcome(() => mine_log.save(edit one, edit tx, night, change, reason: reason))
      second = outcome(() => mine_log.save(edit other, edit tx, night, change, reason: reason))
      proof_only(identical(first, second))
    }
    :add_activity(name) => {
      first = outcome(() => activities.add(edit one, edit tx, name))
      second = outcome(() => activities.add(edit other, edit tx, name))
      proof_only(identical(first, second))
    }
    :set_retired(name, is_retired) => {
      first = outcome(() => activities.set_retired(edit one, edit tx, name, is_retired))
      second = outcome(() => activities.set_retired(edit other, edit tx, name, is_retired))
      proof_only(identical(first, second))
    }
    :set_reminder(is_wanted) => {
      first = outcome(() => reminders.set_on(edit one, edit tx, is_wanted))
      second = outcome(() => reminders.set_on(edit other, edit tx, is_wanted))
      proof_only(identical(first, second))
    }
    :add_area(staff, name) => {
      first = outcome(() => areas.add(staff, edit one, name))
      second = outcome(() => areas.add(staff, edit other, name))
      proof_only(identical(first, second))
    }
    :rename_area(staff, id, change) => {
      first = outcome(() => areas.rename(staff, edit one, id, change))
      second = outcome(() => areas.rename(staff, edit other, id, change))
      proof_only(identical(first, second))
    }
  }
}
