// A household's own ratings. No export takes a household's id, so none can name another's.
import calls { Edit, Seen }
import time { Date }
import server/backend { Now, Tx, User }
import server/private_rows { Private }
import ../share/calendar
import ../share/scale { Rating }
import ./access { may_rate, saved_entry }
import ./state { Entry, State }

pub type Note = state.Note

pub data OwnNight { key date: Date, rating: Rating?, note: Note }

pub fn own_night(db: State, user: User, date: Date) -> OwnNight {
  spec saved = saved_entry(db, user.id, date)
  claim result == OwnNight { date, rating: saved?.rating, note: saved?.note else "" }

  entry = access.own_entry(db, user, date)
  OwnNight { date, rating: entry?.rating, note: entry?.note else "" }
}

// The nights that can be rated now, with last night first.
export query open_nights(user: User, db: State, now: Now) -> List<OwnNight> {
  claim succeeds and every night in result { night == own_night(db, user, night.date) }

  calendar.open_nights(now).map(date => own_night(db, user, date))
}

export query latest_begun(_user: User, now: Now) -> Date { calendar.latest_begun(now) }

// The page names the night, so a screen that was left open can't rate the wrong one.
export mutation rate(user: User, edit db: State, edit tx: Tx, night: Date, rating: Rating) {
  spec old_note = saved_entry(old db, user.id, night)?.note else ""
  claim succeeds == may_rate(tx.role, night, tx.now)
  claim if succeeds {
    saved_entry(db, tx.user_id, night) == Entry { rating, note: old_note }
  }

  claim db.entries.differs_only_at(old db.entries, (night, tx.user_id))

  access.check_may_rate(tx, night)
  note = own_night(db, user, night).note
  save(edit db, tx, night, Entry { rating, note })
}

export mutation set_note(
  user: User,
  edit db: State,
  edit tx: Tx,
  night: Date,
  change: Edit<Note>,
) -> Note {
  claim if succeeds {
    saved_entry(old db, user.id, night) is some(earlier)
      and saved_entry(db, tx.user_id, night) == Entry { rating: earlier.rating, note: result }
      and result == change.over(earlier.note)
  }

  claim db.entries.differs_only_at(old db.entries, (night, tx.user_id))

  access.check_may_rate(tx, night)
  entry = access.own_entry(db, user, night)
    else fail calls.invalid("Rate the night before you add a note.")
  note = change.over(entry.note)
  save(edit db, tx, night, Entry { rating: entry.rating, note })
  note
}

// Leaves the night unrated, as for a household that was away.
export mutation take_back(user: User, edit db: State, edit tx: Tx, seen: Seen<OwnNight>) {
  // The row goes, so that nothing is left to be counted as a rating.
  claim if succeeds { db.entries.row((seen.value.date, tx.user_id)) is none }
  claim db.entries.differs_only_at(old db.entries, (seen.value.date, tx.user_id))

  night = seen.value.date
  access.check_may_rate(tx, night)
  seen.check_unchanged(own_night(db, user, night))
  db.entries.remove((night, tx.user_id))
}

fn save(edit db: State, tx: Tx, night: Date, take entry: Entry) {
  db.entries.put((night, tx.user_id), Private(tx.user_id, entry))
}
