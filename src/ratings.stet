// A household's own ratings. No export takes a household's id, so none can name another's.
import time { Date }
import server/backend { Now, Tx, User }
import server/private_rows { Private }
import ../share/calendar
import ../share/scale { Rating }
import ./access
import ./state { Entry, State }

pub data OwnNight { key date: Date, rating: Rating? }

// The nights that can be rated now, with last night first.
export query open_nights(user: User, db: State, now: Now) -> List<OwnNight> {
  calendar.open_nights(now)
    .map(date => OwnNight { date, rating: access.own_entry(db, user, date)?.rating })
}

// The page names the night, so a screen that was left open can't rate the wrong one.
export mutation rate(edit db: State, edit tx: Tx, night: Date, rating: Rating) {
  access.check_may_rate(tx, night)
  db.entries.put((night, tx.user_id), Private(tx.user_id, Entry { rating }))
}
