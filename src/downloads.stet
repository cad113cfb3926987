// Spreadsheets to keep, or to take to a meeting or a regulator. Each is sent as CSV text.
import csv
import time { Date }
import server/backend { Now, User }
import ../share/conditions { Conditions }
import ../share/scale { Score }
import ./access
import ./areas { Area }
import ./findings
import ./state { State }

// The nights that the neighbourhood's findings come from, so that anyone can check them.
export query neighbourhood(user: User, db: State, now: Now) -> Text {
  activities = db.activities.all().keys()
  all_areas = areas.all(db)
  rows = findings.closed_nights(db, user, now, :neighbourhood, :all_time).map(night => {
    late: Text = if night.is_logged_late { "Yes" } else { "" }
    ["{night.date}", score_cell(night.score)]
      + area_cells(db, all_areas, night.date, now)
      + [wind_cell(night.conditions), late]
      + answer_cells(night.conditions, activities)
  })

  heading: List<Text> = ["Night", "Average (1 peaceful to 5 sleepless)"]
    + all_areas.map(area => Text("Average: {area.name}"))
    + ["Wind from", "Logged late"]
  for_excel(heading + activities, rows)
}

// The household's own ratings and notes, beside as much of the log as it may see.
export query diary(user: User, db: State, now: Now) -> Text {
  activities = db.activities.all().keys()
  rows = rated_dates(db, user).map(date => {
    entry = access.own_entry(db, user, date) else never
    conditions = access.logged_conditions(db, user, date, now)
    own: List<Text> = ["{date}", entry.rating.label, entry.note]
    own + [wind_cell(conditions)] + answer_cells(conditions, activities)
  })

  for_excel(["Night", "Our rating", "Our note", "Wind from"] + activities, rows)
}

// The nights that this household rated, oldest first.
pub fn rated_dates(db: State, user: User) -> List<Date> {
  claim every date: Date {
    result.has(date) == (access.saved_entry(db, user.id, date) is not none)
  }

  claim result.strictly_sorted((a, b) => a < b)

  db.recorded_dates().filter(date => access.own_entry(db, user, date) is not none)
}

fn score_cell(score: Score?) -> Text { score.map(it => scale.in_points(it)) else "" }

fn area_cells(db: State, all_areas: [Area], night: Date, now: Moment) -> List<Text> {
  if all_areas.is_empty() { return [] }
  by_area = access.area_averages(db, night, now)
  all_areas.map(area => score_cell(by_area.get(area.id)))
}

fn wind_cell(conditions: Conditions?) -> Text { conditions?.wind.short else "" }

fn answer_cells(conditions: Conditions?, activities: [Text]) -> List<Text> {
  activities.map(name => Text(answer_cell(conditions?.did_run.get(name))))
}

table answer_cell(did_run: Bool?) -> Str {
  some(true)  => "Ran"
  some(false) => "Didn't run"
  none        => ""
}

// Excel needs the byte-order mark to read letters outside ASCII.
fn for_excel(heading: [Text], rows: [List<Text>]) -> Text {
  var sheet = csv.Writer.for_people(',')
  sheet.write_row(heading)
  for row in rows { sheet.write_row(row) }
  "\u{feff}{sheet.take_text()}"
}
