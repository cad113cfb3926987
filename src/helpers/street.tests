// Rating and logging a scene's nights.
import calls { Edit }
import time { Date }
import server/scenarios { TestClient }
import ../../share/conditions { Wind }
import ../../share/scale { Rating }
import ../mine_log { ActivityAnswer, LogForm }
import ../ratings
import ../state { Note }

// The first household gives the first rating, and so on. Any that are left over don't rate.
pub fn rate_all(raters: [TestClient], night: Date, given: [Rating]) {
  for i, rating in given { raters[i].send(Server.ratings.rate(night, rating)) }
}

pub fn rate_points(raters: [TestClient], night: Date, points: [Int]) {
  rate_all(raters, night, points.map(it => Rating.all[it - 1]))
}

pub fn form_of(keeper: TestClient, night: Date) -> LogForm {
  keeper.send(Server.mine_log.sheet(night)).form
}

// The edit that logs this wind, with just these activities running.
pub fn log_edit(keeper: TestClient, night: Date, wind: Wind, running: [Text]) -> Edit<LogForm> {
  shown = form_of(keeper, night)
  answers = shown.activities.map(row => ActivityAnswer {
    name: row.name,
    answer: if running.has(row.name) { :ran } else { :idle },
  })

  Edit.of(shown, LogForm { wind, activities: answers, remark: "" })
}

pub fn log_night(keeper: TestClient, night: Date, wind: Wind, running: [Text], reason: Note = "") {
  _ = keeper.send(Server.mine_log.save(night, log_edit(keeper, night, wind, running), reason))
}

// Corrects a night's log to say that it isn't known what ran.
pub fn log_as_unknown(keeper: TestClient, night: Date) {
  shown = form_of(keeper, night)
  unknown = shown.activities.map(row => ActivityAnswer { name: row.name, answer: :unknown })
  change = Edit.of(shown, LogForm { ..shown, activities: unknown })
  _ = keeper.send(Server.mine_log.save(night, change, "Not sure"))
}
