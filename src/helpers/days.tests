// A scene starts on Monday 1 March 2027, at 7 pm in Brisbane. So last night is Sunday's.
import time { Date }
import server/scenarios { wait }
import ../../share/calendar
import ../../share/helpers { date }

// The three nights that are open when a scene starts. Friday's closes nine hours later.
pub const friday = date("2027-02-26")
pub const saturday = date("2027-02-27")
pub const sunday = date("2027-02-28")

// The first night that isn't over when a scene starts, and so the first that a placing counts for.
pub const monday = date("2027-03-01")

pub fn last_night() -> Date { calendar.last_night(Clock.now()) }

pub fn sunday_plus(days: Int) -> Date { sunday.plus_days(days) else never }

pub fn wait_until_settled(night: Date) { wait(calendar.settles_at(night) - Clock.now()) }
