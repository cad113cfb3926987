// What someone may know about a night: their own entry, the averages and the log.
import time { Date, YearMonth }
import server/backend { Now, User }
import ../share/area { AreaId }
import ../share/calendar { Stage }
import ../share/conditions { Conditions, Wind }
import ../share/scale { Rating, Score }
import ./access
import ./account
import ./areas
import ./ratings { OwnNight }
import ./state { LogVersion, State }

pub data ShownVersion {
  conditions: Conditions,
  remark: Text,
  reason: Text,
  author: Text,
  written_at: Moment,
}

pub data AreaAverage { key id: AreaId, name: Text, average: Score? }

// `log` has the newest version first, and is none while it's hidden from this user. Until
// `is_settled`, there's no average however many households rated.
pub data NightDetail {
  stage: Stage,
  is_settled: Bool,
  own: OwnNight,
  average: Score?,
  areas: List<AreaAverage>,
  log: List<ShownVersion>?,
}

export query detail(user: User, db: State, now: Now, night: Date) -> NightDetail {
  claim succeeds
    and result.average == access.night_average(db, night, now)
    and result.own == ratings.own_night(db, user, night)

  claim succeeds and result.areas.map(it => it.id) == db.areas.all().keys()
  claim succeeds and every shown in result.areas {
    shown.average == access.area_averages(db, night, now).get(shown.id)
  }

  // The history leaves no version out.
  claim succeeds and if result.log is some(history) { history.size == db.log.count_under(night) }

  by_area = access.area_averages(db, night, now)
  NightDetail {
    stage: calendar.stage(night, now),
    is_settled: calendar.is_settled(night, now),
    own: ratings.own_night(db, user, night),
    average: access.night_average(db, night, now),
    areas: areas.all(db)
      .map(it => AreaAverage { id: it.id, name: it.name, average: by_area.get(it.id) }),
    log: access.log_versions(db, user, night, now)
      .map(versions => versions.reversed().map(it => shown(db, it))),
  }
}

fn shown(db: State, version: LogVersion) -> ShownVersion {
  LogVersion { conditions, remark, reason, author_id, written_at } = version
  ShownVersion { conditions, remark, reason, author: account.name_of(db, author_id), written_at }
}

// While the log is hidden from this user, `wind` is none and `is_unlogged` is false.
pub data NightSummary {
  key date: Date,
  stage: Stage,
  is_settled: Bool,
  own: Rating?,
  average: Score?,
  wind: Wind?,
  is_unlogged: Bool,
}

// `next` is none if no night in the following month is over.
pub data Month { month: YearMonth, next: YearMonth?, nights: List<NightSummary> }

// Unless another is wanted, this is the month that last night is in.
export query month(user: User, db: State, now: Now, wanted: YearMonth?) -> Month {
  claim succeeds and every night in result.nights {
    night.average == access.night_average(db, night.date, now)
      and night.own == access.saved_entry(db, user.id, night.date)?.rating
  }

  latest = calendar.last_night(now).year_month()
  shown_month = wanted else latest
  Month {
    month: shown_month,
    next: if shown_month < latest { shown_month.plus_months(1) } else { none },
    nights: shown_month.first_day()
      .through(shown_month.last_day())
      .map(night => summary(db, user, night, now)),
  }
}

fn summary(db: State, user: User, date: Date, now: Moment) -> NightSummary {
  log = access.log_versions(db, user, date, now)
  NightSummary {
    date,
    stage: calendar.stage(date, now),
    is_settled: calendar.is_settled(date, now),
    own: access.own_entry(db, user, date)?.rating,
    average: access.night_average(db, date, now),
    wind: log?.last()?.conditions.wind,
    is_unlogged: log is some([]),
  }
}
