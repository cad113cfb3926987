// Proves that the queries tell a user nothing more than access.stet lets them know. Nothing calls
// this code. Each proof makes the same call on two stores that differ only in what's hidden.
import time { Date, YearMonth }
import server/backend { Now, Tx, User }
import ../share/calendar
import ./access { saved_entry }
import ./account
import ./activities
import ./downloads
import ./findings { Period, Whose }
import ./mine_log { LogForm }
import ./nights
import ./ratings { OwnNight }
import ./reminders
import ./roles { Role }
import ./state { Note, State }

// Other households' entries may differ in any way that leaves the nights' averages alone, and so in
// any way at all for a night that has none. For a resident, so may the log of a night that hasn't
// closed.
spec fn look_alike(one: State, other: State, user: User, now: Moment) -> Bool {
  identical(one.names, other.names)
    and identical(one.activities, other.activities)
    and one.reminders.row(user.id) == other.reminders.row(user.id)
    and (user.role < Role.liaison.rank() or identical(one.log, other.log))
    and every night: Date {
      is_closed = calendar.stage(night, now) == :closed
      saved_entry(one, user.id, night) == saved_entry(other, user.id, night)
        and access.night_average(one, night, now) == access.night_average(other, night, now)
        and (not is_closed or identical(one.log_for(night), other.log_for(night)))
    }
}

// A refusal could give something away too, so it's compared as a reply is.
type Outcome<T, E> = replied(T) | refused(E)

fn outcome<T, E>(call: fn() -> T fails E) -> Outcome<T, E> {
  :replied(call() catch failure { return :refused(failure) })
}

// Every query that takes the State. Add a case for each new one.
pub type Query =
  | me
  | activities
  | reminder
  | open_nights
  | night(Date)
  | month(YearMonth?)
  | findings(Whose, Period)
  | neighbourhood_sheet
  | diary
  | desk
  | log_sheet(Date)

pub fn queries_hide_the_rest(
  one: State,
  other: State,
  user: User,
  now: Now,
  asked: Query,
) -> ProofOnly<Bool> fails nothing {
  proved require look_alike(one, other, user, now)
  claim result

  match asked {
    :me => {
      first = outcome(() => account.me(user, one))
      second = outcome(() => account.me(user, other))
      proof_only(identical(first, second))
    }
    :activities => {
      first = outcome(() => activities.list(user, one))
      second = outcome(() => activities.list(user, other))
      proof_only(identical(first, second))
    }
    :reminder => {
      first = outcome(() => reminders.is_on(user, one))
      second = outcome(() => reminders.is_on(user, other))
      proof_only(identical(first, second))
    }
    :open_nights => {
      first = outcome(() => ratings.open_nights(user, one, now))
      second = outcome(() => ratings.open_nights(user, other, now))
      proof_only(identical(first, second))
    }
    :night(night) => {
      first = outcome(() => nights.detail(user, one, now, night))
      second = outcome(() => nights.detail(user, other, now, night))
      proof_only(identical(first, second))
    }
    :month(wanted) => {
      first = outcome(() => nights.month(user, one, now, wanted))
      second = outcome(() => nights.month(user, other, now, wanted))
      proof_only(identical(first, second))
    }
    :findings(whose, period) => {
      proof same_nights(one, other, user, now, whose, period)
      first = outcome(() => findings.report_for(user, one, now, whose, period))
      second = outcome(() => findings.report_for(user, other, now, whose, period))
      proof_only(identical(first, second))
    }
    :neighbourhood_sheet => {
      proof same_nights(one, other, user, now, :neighbourhood, :all_time)
      first = outcome(() => downloads.neighbourhood(user, one, now))
      second = outcome(() => downloads.neighbourhood(user, other, now))
      proof_only(identical(first, second))
    }
    :diary => {
      proof same_members_sorted(
        downloads.rated_dates(one, user),
        downloads.rated_dates(other, user),
        (a, b) => a < b,
      )
      first = outcome(() => downloads.diary(user, one, now))
      second = outcome(() => downloads.diary(user, other, now))
      proof_only(identical(first, second))
    }
    :desk => {
      first = outcome(() => mine_log.desk(user, one, now))
      second = outcome(() => mine_log.desk(user, other, now))
      proof_only(identical(first, second))
    }
    :log_sheet(night) => {
      first = outcome(() => mine_log.sheet(user, one, now, night))
      second = outcome(() => mine_log.sheet(user, other, now, night))
      proof_only(identical(first, second))
    }
  }
}

proof fn same_nights(one: State, other: State, user: User, now: Now, whose: Whose, period: Period) {
  require look_alike(one, other, user, now)

  spec first = findings.closed_nights(one, user, now, whose, period)
  spec second = findings.closed_nights(other, user, now, whose, period)
  claim identical(first, second)

  same_members_sorted(first, second, (a, b) => a.date < b.date)
}
