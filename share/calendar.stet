// When a night can be rated. A night is named for the date of its evening.
import time { Date }

// A night is over at 18:00 UTC on its date. That's 4 am the next morning in Brisbane, and between
// 2 and 5 am anywhere else in Australia. There's no time zone to set, so nobody can reopen a closed
// night by changing one.
const turnover = 18h

pub const days_to_rate = 3

pub type Stage = upcoming | open | closed

pub fn opens_at(night: Date) -> Moment { night.start_of_day() + turnover }

pub fn closes_at(night: Date) -> Moment { opens_at(night) + 24h * days_to_rate }

// The date of the evening through which a night can still be rated.
pub fn last_evening_to_rate(night: Date) -> Date { time.date(closes_at(night)) }

pub fn stage(night: Date, now: Moment) -> Stage {
  // The rules and the code both call this, so only these claims would notice a mistake in it.
  claim (result == :upcoming) == (now < night.start_of_day() + 18h)
  claim (result == :closed) == (now >= night.start_of_day() + 90h)

  if now < opens_at(night) { :upcoming } else if now < closes_at(night) { :open } else { :closed }
}

// A rating that's accepted in a night's last moment is only seen once it's on the disk. So the
// average waits a little, or someone could watch that rating move it.
pub fn settles_at(night: Date) -> Moment { closes_at(night) + 5m }

pub fn is_settled(night: Date, now: Moment) -> Bool {
  claim result == (now >= night.start_of_day() + 90h + 5m)

  // No rating that was accepted in the last five minutes can be for this night.
  claim if result {
    stage(night, now - 5m) == :closed and stage(night, now) == :closed
  }

  now >= settles_at(night)
}

pub fn last_night(now: Moment) -> Date { time.date(now - turnover) }

// A night begins at 9 pm in Brisbane.
const bedtime = 11h

pub fn begins_at(night: Date) -> Moment { night.start_of_day() + bedtime }

// That's tonight from 9 pm until 4 am, and last night for the rest of the day.
pub fn latest_begun(now: Moment) -> Date { time.date(now - bedtime) }

// The `count` nights up to and including `last`, newest first.
pub fn nights_back_from(last: Date, count: Size) -> List<Date> {
  List.filled_by(count, age => age).filter_map(age => last.plus_days(-age))
}

pub fn open_nights(now: Moment) -> List<Date> { nights_back_from(last_night(now), days_to_rate) }
