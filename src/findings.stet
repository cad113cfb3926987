// The findings, for the whole neighbourhood, for one area, or from a household's own ratings.
import time { Date }
import server/backend { Now, User }
import ../share/area { AreaId, Averages }
import ../share/calendar
import ../share/comparison { ClearPattern, Night }
import ../share/report { Report }
import ./access
import ./areas
import ./state { State }

pub type Whose = neighbourhood | area(id: AreaId) | household

pub type Period = all_time | year | quarter | month

table nights_in(period: Period) -> Int? {
  :all_time => none
  :year     => 365
  :quarter  => 90
  :month    => 30
}

// Whether a settled night is recent enough for a period. One night settles each day, so the last 30
// are those that settled less than 30 days ago.
fn is_in(period: Period, night: Date, now: Moment) -> Bool {
  spec settled_at = night.start_of_day() + 90h + 5m
  claim result == match period {
    :all_time => true
    :year => now < settled_at + 24h * 365
    :quarter => now < settled_at + 24h * 90
    :month => now < settled_at + 24h * 30
  }

  count = nights_in(period) else return true
  now < calendar.settles_at(night) + 24h * count
}

export query report_for(user: User, db: State, now: Now, whose: Whose, period: Period) -> Report {
  claim fails == (whose is :area(id) and not db.areas.has(id))
  claim if succeeds {
    result == report.of(closed_nights(db, user, now, whose, period))
  }

  // The brief's two rules, said of what's sent. Each night behind a finding was really rated, has
  // the score that it was given, and is logged with that wind and on that side of the activity.
  // It's marked as logged late exactly if it was.
  claim fails or every shown in result.winds {
    every found in shown.comparisons {
      found.wind == shown.wind
        and (every dot in found.running.nights {
          saved_night(db, user, now, whose, dot.date).supports(found, true, dot)
        })
        and (every dot in found.idle.nights {
          saved_night(db, user, now, whose, dot.date).supports(found, false, dot)
        })
    }
  }

  if whose is :area(id) { areas.check_exists(db, id) }
  report.of(closed_nights(db, user, now, whose, period))
}

pub data AreaLine { area: AreaId, headline: ClearPattern? }

export query area_lines(user: User, db: State, now: Now, period: Period) -> List<AreaLine> {
  claim succeeds and result.map(line => line.area) == db.areas.all().keys()

  // A line's pattern comes from the period's nights, with its own area's averages as the scores.
  spec closed = closed_nights(db, user, now, :neighbourhood, period)
  spec given = closed.map(night => access.area_averages(db, night.date, now))
  claim succeeds and every line in result {
    if line.headline is some(shown) {
      shown.is_worked_out_from(scored_for(line.area, closed, given))
    }
  }

  // A night that has any area's average has the neighbourhood's, so these are read once for all.
  nights = closed_nights(db, user, now, :neighbourhood, period)
  averages = nights.map(night => access.area_averages(db, night.date, now))
  db.areas.all().keys().map(id => {
    AreaLine { area: id, headline: report.headline(scored_for(id, nights, averages)) }
  })
}

// `averages` has each night's.
fn scored_for(id: AreaId, nights: [Night], averages: [Averages]) -> List<Night> {
  require averages.size == nights.size
  claim result.size == nights.size
  claim every i, night in nights { result[i] == Night { ..night, score: averages[i].get(id) } }

  List.filled_by(nights.size, i => Night { ..nights[i], score: averages[i].get(id) })
}

// What's saved about a night: the newest version of its log, and its score if it has one.
pub spec fn saved_night(db: State, user: User, now: Moment, whose: Whose, date: Date) -> Night {
  Night {
    date,
    conditions: db.latest_log(date)?.conditions,
    score: match whose {
      :neighbourhood => access.night_average(db, date, now)
      :area(id) => access.area_average(db, date, now, id)
      :household => access.saved_entry(db, user.id, date)?.rating.score()
    },
    is_logged_late: db.is_logged_late(date),
  }
}

// The closed and settled nights that have a log or a score, oldest first. A night with neither is
// dropped, since counting it would show that someone had rated it.
pub fn closed_nights(
  db: State,
  user: User,
  now: Moment,
  whose: Whose,
  period: Period,
) -> List<Night> {
  claim every night in result {
    identical(night, saved_night(db, user, now, whose, night.date)) and counts(night, period, now)
  }

  claim every date: Date {
    if counts(saved_night(db, user, now, whose, date), period, now) {
      result.any(night => night.date == date)
    }
  }

  claim every i in 1..result.size { result[i - 1].date < result[i].date }

  recorded = db.recorded_dates()
  var nights = List<Night>()
  for done, date in recorded {
    invariant every night in nights {
      identical(night, saved_night(db, user, now, whose, night.date)) and counts(night, period, now)
    }

    invariant every earlier in recorded[..done] {
      if counts(saved_night(db, user, now, whose, earlier), period, now) {
        nights.any(night => night.date == earlier)
      }
    }

    invariant every i in 1..nights.size { nights[i - 1].date < nights[i].date }
    invariant nights.is_empty() or (done > 0 and nights[nights.size - 1].date <= recorded[done - 1])

    if not calendar.is_settled(date, now) or not is_in(period, date, now) { continue }
    night = night_on(db, user, now, whose, date)
    if night.conditions is not none or night.score is not none { nights.push(night) }
  }

  prove every date: Date {
    if counts(saved_night(db, user, now, whose, date), period, now) { recorded.has(date) }
  }

  nights
}

fn night_on(db: State, user: User, now: Moment, whose: Whose, date: Date) -> Night {
  claim result.date == date
  claim if calendar.is_settled(date, now) {
    identical(result, saved_night(db, user, now, whose, date))
  }

  Night {
    date,
    conditions: access.logged_conditions(db, user, date, now),
    score: match whose {
      :neighbourhood => access.night_average(db, date, now)
      :area(id) => access.area_average(db, date, now, id)
      :household => access.own_entry(db, user, date)?.rating.score()
    },
    is_logged_late: db.is_logged_late(date),
  }
}

spec fn counts(night: Night, period: Period, now: Moment) -> Bool {
  calendar.is_settled(night.date, now)
    and is_in(period, night.date, now)
    and (night.conditions is not none or night.score is not none)
}
