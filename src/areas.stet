// The list of areas, and placing a household in one.
import calls { Edit }
import time { Date }
import server/backend { Staff, User }
import ../share/area { AreaId, max_areas }
import ../share/calendar
import ./short_name { ShortName }
import ./state { Placing, State }

pub type AreaName = ShortName

pub data Area { key id: AreaId, name: AreaName }

// In the order they were added.
pub fn all(db: State) -> List<Area> {
  db.areas.all().to_list().map(((id, saved)) => Area { id, name: saved.name })
}

pub fn check_exists(db: State, id: AreaId) {
  claim succeeds == db.areas.has(id)

  if not db.areas.has(id) { fail calls.not_found("There's no such area.") }
}

export query list(_user: User, db: State) -> List<Area> { all(db) }

export mutation add(_: Staff, edit db: State, name: AreaName) {
  checked = checked_name(name, all(db))
  id = AreaId.of(db.areas.size() + 1)
    else fail calls.invalid("There can't be more than {max_areas} areas.")
  db.areas.insert(id, state.Area { name: checked })
}

export mutation rename(_: Staff, edit db: State, id: AreaId, change: Edit<AreaName>) -> AreaName {
  check_exists(db, id)
  saved = db.areas.get(id) else never
  name = checked_name(change.over(saved.name), all(db).filter(other => other.id != id))
  db.areas.put(id, state.Area { name })
  name
}

fn checked_name(name: AreaName, others: [Area]) -> AreaName {
  taken = others.map(other => Text(other.name))
  short_name.checked(name, taken, existing => "There's already an area called {existing}.")
}

// With no `area`, this takes the household out of the one that it's in.
pub fn place(edit db: State, household: Text, area: AreaId?, now: Moment) {
  claim if succeeds { db.current_area(household) == area }
  claim every night: Date {
    is_over = calendar.stage(night, now) != :upcoming
    if is_over {
      db.area_on(household, night) == (old db).area_on(household, night)
    }
  }

  claim db.placings.differs_only_at(old db.placings, household)

  if area is some(id) { check_exists(db, id) }
  if db.current_area(household) == area { return }
  db.placings.put(household, db.placings_of(household) + [Placing { area, placed_at: now }])
}
