// Dates as Australians write them. The page and the server's mail use the same words.
import time { Date }

pub const weekday_names: [Str; 7] = [
  "Monday", "Tuesday", "Wednesday", "Thursday", "Friday", "Saturday", "Sunday",
]

pub fn weekday(date: Date) -> Str { weekday_names[date.weekday() - 1] }

// As in "5 March".
pub fn day_and_month(date: Date) -> Text { "{date.day} {time.month_names[date.month - 1]}" }

// As in "Friday night, 5 March".
pub fn night_name(night: Date) -> Text { "{weekday(night)} night, {day_and_month(night)}" }
