// How a scene sets up its nights: it makes a Street, has it live through them, and lets them close.
import calls { Edit }
import time { Date }
import server/scenarios { TestClient, move_clock }
import ../../share/conditions { Wind }
import ../../share/scale { Rating }
import ../activities
import ../log_draft { LogDraft }
import ../mine_log { ActivityAnswer }
import ../ratings
import ../state { Note }
import ./accounts { add_west_and_east, east, households, households_in, liaison_with_list, west }
import ./days { last_night }

// Some households, and the liaison, whose list has Crushing and Train loading.
pub data Street { homes: List<TestClient>, lee: TestClient }

// The households are Ann's, Bo's and Cy's.
pub fn Street.new(more_activities: [Text] = []) -> Street {
  (homes, lee) = (households(["ann", "bo", "cy"]), liaison_with_list())
  for name in more_activities { lee.send(Server.activities.add(name)) }
  Street { homes, lee }
}

// West's households come first, then East's, and then those in neither. A placing doesn't count for
// a night that's over, so this moves on a day, and last night is then Monday's.
pub fn Street.in_areas(in_west: Size, in_east: Size, outside: Size = 0) -> Street {
  _ = add_west_and_east()
  homes = households_in(west, in_west) + households_in(east, in_east) + households_in(none, outside)
  street = Street { homes, lee: liaison_with_list() }
  move_clock(24h)
  street
}

// Rates and logs a night that's open. With no wind, it isn't logged.
pub fn Street.record(self, night: Date, wind: Wind?, running: [Text], points: [Int]) {
  rate_night(@homes, night, points)
  if wind is some(logged) { log_night(@lee, night, logged, running) }
}

// Records last night and moves on a day, as many times as it's told.
pub fn Street.live_through(self, wind: Wind?, running: [Text], points: [Int], times: Int = 1) {
  for _ in 0..times {
    @record(last_night(), wind, running, points)
    move_clock(24h)
  }
}

// Brings every night that has been lived through into the findings. A night is open for three days,
// and `live_through` has already moved on one.
pub fn let_nights_close() { move_clock(48h) }

// ## One rating or log at a time

// The first household gives the first of the points, from 1 for peaceful to 5 for sleepless, and so
// on. Any that are left over don't rate.
pub fn rate_night(homes: [TestClient], night: Date, points: [Int]) {
  for i, given in points {
    homes[i].send(Server.ratings.rate(night, Rating.all[given - 1]))
  }
}

pub fn form_of(keeper: TestClient, night: Date) -> LogDraft {
  keeper.send(Server.mine_log.sheet(night)).form
}

// The edit that logs this wind, with just these activities running.
pub fn log_edit(keeper: TestClient, night: Date, wind: Wind, running: [Text]) -> Edit<LogDraft> {
  shown = form_of(keeper, night)
  answers = shown.activities.map(row => ActivityAnswer {
    name: row.name,
    answer: if running.has(row.name) { :ran } else { :idle },
  })

  Edit.of(shown, LogDraft { wind, activities: answers, remark: "" })
}

pub fn log_night(keeper: TestClient, night: Date, wind: Wind, running: [Text], reason: Note = "") {
  _ = keeper.send(Server.mine_log.save(night, log_edit(keeper, night, wind, running), reason))
}

// Corrects a night's log to say that it isn't known what ran.
pub fn log_as_unknown(keeper: TestClient, night: Date) {
  shown = form_of(keeper, night)
  unknown = shown.activities.map(row => ActivityAnswer { name: row.name, answer: :unknown })
  change = Edit.of(shown, LogDraft { ..shown, activities: unknown })
  _ = keeper.send(Server.mine_log.save(night, change, "Not sure"))
}
