// Who may see and do what. Queries and mutations get their rows from these functions, and don't
// test the user themselves.
import calls
import time { Date }
import server/backend { Staff, Tx, User }
import server/members { Member }
import server/private_rows { Private }
import ../share/area { AreaId, Averages, Given }
import ../share/calendar
import ../share/conditions { Conditions }
import ../share/scale { Score, min_households }
import ./roles { Role }
import ./state { Entry, LogVersion, State }

pub type Duty = rate | keep_log | manage_people

// Whoever keeps the log doesn't rate, so that nobody writes both sides of a finding.
table has_duty(role: Role, duty: Duty) -> Bool {
  :resident                | :rate          => true
  :liaison or :coordinator | :keep_log      => true
  :coordinator             | :manage_people => true
  _                        | _              => false
}

pub fn may(rank: Int, duty: Duty) -> Bool { has_duty(roles.with_rank(rank), duty) }

// ## Ratings

// What's saved as this household's entry for a night. Only claims can call this.
pub spec fn saved_entry(db: State, household: Text, night: Date) -> Entry? {
  stored = try db.entries.row((night, household))
  stored.read(private_rows.read_as(household))
}

// Returns none if the user didn't rate that night.
pub fn own_entry(db: State, user: User, night: Date) -> Entry? {
  claim if result is not none { db.entries.row((night, user.id))?.owner == user.id }
  claim result == saved_entry(db, user.id, night)

  stored = try db.entries.get((night, user.id))
  stored.read(private_rows.read_as(user.id))
}

pub fn check_rates(rank: Int) {
  if not may(rank, :rate) { fail calls.forbidden("Only a household can rate a night.") }
}

pub spec fn may_rate(rank: Int, night: Date, now: Moment) -> Bool {
  rank < Role.liaison.rank() and calendar.stage(night, now) == :open
}

pub fn check_may_rate(tx: Tx, night: Date) {
  // The rules would all hold if every rating were refused, so this says exactly when one isn't.
  claim succeeds == may_rate(tx.role, night, tx.now)

  check_rates(tx.role)
  match calendar.stage(night, tx.now) {
    :open => {}
    :upcoming => fail calls.invalid("That night isn't over yet. Rate it in the morning.")
    :closed => fail calls.invalid("That night has closed, so its ratings can no longer change.")
  }
}

spec fn score_in(stored: Private<Entry>) -> Score {
  (stored.read(private_rows.read_as(stored.owner)) else never).rating.score()
}

// This and `area_averages` are all that anyone learns of other households' entries. It waits for
// the night to settle, since someone who watched an average move could work out each rating that
// moved it.
pub fn night_average(db: State, night: Date, now: Moment) -> Score? {
  claim (result is not none)
    == (calendar.is_settled(night, now) and db.entries.count_under(night) >= 3)
  claim if result is not none {
    result == scale.average(db.entries_for(night).map(row => score_in(row.1)))
  }

  if not calendar.is_settled(night, now) { return none }
  if db.entries.count_under(night) < min_households { return none }
  scale.average(db.entries_for(night).map(((_, stored)) => {
    entry = stored.read(private_rows.read_as(stored.owner)) else never
    entry.rating.score()
  }))
}

// Every rating of a night, with the area that its household was in for that night.
pub spec fn saved_ratings(db: State, night: Date) -> [Given] {
  db.entries_for(night)
    .map(row => Given { area: db.area_on(row.0.1, night), score: score_in(row.1) })
}

// The areas' averages come when the neighbourhood's does.
pub fn area_averages(db: State, night: Date, now: Moment) -> Averages {
  claim every id: AreaId {
    result.get(id) is none
      or (calendar.is_settled(night, now) and db.entries.count_under(night) >= 3)
  }

  claim if calendar.is_settled(night, now) {
    every id: AreaId { result.get(id) == area.due_to(saved_ratings(db, night), id) }
  }

  if not calendar.is_settled(night, now) { return Averages {} }
  ratings = db.entries_for(night).map((((_, household), stored)) => {
    entry = stored.read(private_rows.read_as(stored.owner)) else never
    Given { area: db.area_on(household, night), score: entry.rating.score() }
  })

  prove identical(ratings, saved_ratings(db, night))
  area.averages(ratings)
}

pub fn area_average(db: State, night: Date, now: Moment, id: AreaId) -> Score? {
  area_averages(db, night, now).get(id)
}

// ## The log

// Knowing what ran could sway a rating, so a resident waits until the night has closed.
pub fn log_versions(db: State, user: User, night: Date, now: Moment) -> List<LogVersion>? {
  claim (result is not none)
    == (user.role >= Role.liaison.rank() or calendar.stage(night, now) == :closed)
  claim if result is some(versions) { identical(versions, db.log_for(night).map(row => row.1)) }

  if may(user.role, :rate) and calendar.stage(night, now) != :closed { return none }
  db.log_for(night).map(row => row.1)
}

// What the log now says of a night, or none if it has nothing that this user may see.
pub fn logged_conditions(db: State, user: User, night: Date, now: Moment) -> Conditions? {
  spec may_see = user.role >= Role.liaison.rank() or calendar.stage(night, now) == :closed
  claim identical(result, if may_see { db.latest_log(night)?.conditions } else { none })

  log_versions(db, user, night, now)?.last()?.conditions
}

pub fn check_keeps_log(rank: Int) {
  claim succeeds == (rank >= Role.liaison.rank())

  if not may(rank, :keep_log) {
    fail calls.forbidden("Only the liaison can keep the mine's log.")
  }
}

pub fn check_may_log(rank: Int, night: Date, now: Moment) {
  claim succeeds == (rank >= Role.liaison.rank() and calendar.stage(night, now) != :upcoming)

  check_keeps_log(rank)
  if calendar.stage(night, now) == :upcoming {
    fail calls.invalid("That night isn't over yet. Log it in the morning.")
  }
}

// ## Areas

// Someone who no longer rates keeps their placing, but isn't a household, and so has no area.
fn area_name(db: State, id: Str, rank: Int) -> Text? {
  if not may(rank, :rate) { return none }
  db.areas.get(try db.current_area(id))?.name
}

pub fn own_area(db: State, user: User) -> Text? { area_name(db, user.id, user.role) }

pub fn area_of(db: State, _: Staff, member: Member) -> Text? {
  area_name(db, member.id, member.role)
}

pub fn check_can_have_area(rank: Int) {
  if not may(rank, :rate) {
    fail calls.invalid("Only a household can be in an area.", field: "area")
  }
}
