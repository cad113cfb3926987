// Rows for a test that makes its own State, with no server. They bypass the rules for changes.
import time { Date }
import server/private_rows { Private }
import ../../share/area { AreaId }
import ../../share/calendar
import ../../share/conditions { Conditions }
import ../../share/scale { Rating }
import ../state { Entry, LogVersion, Placing, State }

pub fn put_rating(edit current: State, household: Str, night: Date, rating: Rating) {
  current.entries.put((night, household), Private(household, Entry { rating }))
}

// Adds a version to a night's log.
pub fn put_log(edit current: State, night: Date, conditions: Conditions, written_at: Moment) {
  number = current.log.count_under(night) + 1
  current.log.put((night, number), LogVersion {
    conditions,
    remark: "",
    reason: "",
    author_id: "lee",
    written_at,
  })
}

pub fn put_placing(edit current: State, household: Str, area: AreaId?, placed_at: Moment) {
  current.placings.put(household, current.placings_of(household) + [Placing { area, placed_at }])
}

// A night that's rated by these households, and is logged on time if it has conditions.
pub fn put_night(
  edit current: State,
  night: Date,
  conditions: Conditions?,
  given: [(Text, Rating)],
) {
  for (household, rating) in given { put_rating(edit current, household, night, rating) }
  if conditions is some(logged) {
    put_log(edit current, night, logged, calendar.opens_at(night))
  }
}
