// What the tests in share/ make their dates and nights with. The server's tests have src/helpers/.
import time { Date }
import ./comparison { Comparison, Night }
import ./conditions { Conditions, Wind }
import ./scale { Score }

pub fn date(text: Str) -> Date { Date.parse(text) else panic("{text} isn't a date") }

// A night on which the activities in `ran` ran, and those in `idle` didn't.
pub fn night(wind: Wind, score: Score?, ran: [Text] = [], idle: [Text] = []) -> Night {
  var did_run = Map.of(ran, name => (name, true))
  for name in idle { did_run[name] = false }
  Night {
    date: Date.from_day_number(0),
    conditions: Conditions { wind, did_run },
    score,
    is_logged_late: false,
  }
}

// Nights in one wind with these scores when an activity ran, and when it didn't.
pub fn spell(
  wind: Wind,
  running: [Score],
  idle: [Score],
  activity: Text = "Crushing",
) -> List<Night> {
  running.map(score => night(wind, score, ran: [activity]))
    + idle.map(score => night(wind, score, idle: [activity]))
}

// One activity's comparison in one wind.
pub fn compared(nights: [Night], wind: Wind = :west, activity: Str = "Crushing") -> Comparison {
  copy (comparison.compare_all(nights, wind).first_where(it => it.activity == activity)
    else panic("not compared"))
}
