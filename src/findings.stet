// The findings, for the whole neighbourhood or from a household's own ratings.
import time { Date }
import server/backend { Now, User }
import ../share/calendar
import ../share/comparison { Night }
import ../share/report { Report }
import ./access
import ./state { State }

pub type Whose = neighbourhood | household

pub type Period = all_time | year | quarter | month

table nights_in(period: Period) -> Int? {
  :all_time => none
  :year     => 365
  :quarter  => 90
  :month    => 30
}

export query report_for(user: User, db: State, now: Now, whose: Whose, period: Period) -> Report {
  var nights = closed_nights(db, user, now, whose)
  if nights_in(period) is some(count) {
    nights.retain(
      night => time.days_between(night.date, calendar.last_night(now))
        < calendar.days_to_rate + count
    )
  }

  report.of(nights)
}

// The closed nights that have a log or a score, oldest first. A night with neither is dropped,
// since counting it would show that someone had rated it.
pub fn closed_nights(db: State, user: User, now: Moment, whose: Whose) -> List<Night> {
  db.recorded_dates()
    .filter(date => calendar.stage(date, now) == :closed)
    .map(date => Night {
      date,
      conditions: access.logged_conditions(db, user, date, now),
      score: match whose {
        :neighbourhood => access.night_average(db, date, now)
        :household => access.own_entry(db, user, date)?.rating.score()
      },
    })
    .filter(night => night.conditions is not none or night.score is not none)
}
