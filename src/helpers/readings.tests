// Reading back what the server sends and the page shows.
import test_tabs { BrowserTab, css }
import time { Date }
import server/scenarios { TestClient }
import ../../share/report { Report }
import ../../share/scale { Score }
import ../findings { Whose }
import ../nights
import ./street { form_of }

pub const without_areas: List<Whose> = [:neighbourhood, :household]

// The neighbourhood's average, and then each area's.
pub fn all_averages(viewer: TestClient, night: Date) -> List<Score?> {
  sent = viewer.send(Server.nights.detail(night))
  [sent.average] + sent.areas.map(area => area.average)
}

// The worst combination's averages and counts of nights, with the activity and then without.
pub fn top_figures(found: Report) -> List<Int?> {
  worst = copy found.worst()[0]
  [worst.running.average, worst.running.nights.size, worst.idle.average, worst.idle.nights.size]
}

pub fn activity_rows(tab: BrowserTab) -> List<Text> {
  tab.texts(css(".by-activity td")).chunks(3).map(cells => Text(cells.join(" | ").trim()))
}

// Each activity in a night's log, with its answer.
pub fn answers(keeper: TestClient, night: Date) -> List<Text> {
  form_of(keeper, night).activities.map(row => "{row.name} {row.answer.name}")
}

// The reason for each version of a night's log, newest first.
pub fn reasons(keeper: TestClient, night: Date) -> List<Text> {
  (keeper.send(Server.nights.detail(night)).log else []).map(version => version.reason)
}
