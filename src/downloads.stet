// Spreadsheets to keep, or to take to a meeting or a regulator. Each is sent as CSV text.
import csv
import server/backend { Now, User }
import ../share/conditions { Conditions }
import ../share/scale
import ./access
import ./findings
import ./state { State }

// The nights that the neighbourhood's findings come from, so that anyone can check them.
export query neighbourhood(user: User, db: State, now: Now) -> Text {
  activities = db.activities.all().keys()
  var sheet = csv.Writer.for_people(',')
  sheet.write_row(["Night", "Average (1 peaceful to 5 sleepless)", "Wind from"] + activities)
  for night in findings.closed_nights(db, user, now, :neighbourhood, :all_time) {
    average = night.score.map(score => scale.in_points(score)) else ""
    sheet.write_row(["{night.date}", average] + log_cells(night.conditions, activities))
  }

  for_excel(sheet)
}

// The household's own ratings and notes, beside as much of the log as it may see.
export query diary(user: User, db: State, now: Now) -> Text {
  activities = db.activities.all().keys()
  var sheet = csv.Writer.for_people(',')
  sheet.write_row(["Night", "Our rating", "Our note", "Wind from"] + activities)
  for date in db.recorded_dates() {
    entry = access.own_entry(db, user, date) else continue
    own: List<Text> = ["{date}", entry.rating.label, entry.note]
    sheet.write_row(own + log_cells(access.logged_conditions(db, user, date, now), activities))
  }

  for_excel(sheet)
}

fn log_cells(conditions: Conditions?, activities: [Text]) -> List<Text> {
  wind: Text = conditions?.wind.short else ""
  [wind] + activities.map(name => Text(answer_cell(conditions?.did_run.get(name))))
}

table answer_cell(did_run: Bool?) -> Str {
  some(true)  => "Ran"
  some(false) => "Didn't run"
  none        => ""
}

// Excel needs the byte-order mark to read letters outside ASCII.
fn for_excel(take sheet: csv.Writer) -> Text { "\u{feff}{sheet.take_text()}" }
