// Made-up nights, which show a new community what its findings will look like. They're never saved.
// Crushing carries on a north-westerly, and train loading on a calm night or a southerly. The haul
// trucks mostly run with the crusher, and drilling bothers nobody.
import random
import time { Date }
import ./comparison { Night }
import ./conditions { Conditions, Wind }

const night_count = 180

// A wind is listed once for each share of the nights that it gets.
const winds: List<Wind> = [
  :north_west, :north_west, :north_west, :north_west, :south_east, :south_east, :south_east, :calm,
  :calm, :south, :south, :west, :east, :north,
]

pub fn nights() -> List<Night> {
  var rng = random.new(7)
  first = Date.of(2026, 3, 1) else never
  List.filled_by(night_count, i => {
    crushing = rng.below(2) == 0
    conditions = Conditions {
      wind: winds[rng.below(winds.size)],
      did_run: Map.of(
        [
          ("Crushing", crushing),
          ("Drilling", rng.below(3) == 0),
          ("Haul trucks", crushing != (rng.below(8) == 0)),
          ("Train loading", rng.below(5) < 2),
        ],
        ((name, ran)) => (Text(name), ran),
      ),
    }

    score = min(50, 10 + rng.below(7) + rng.below(8) + noise(conditions))
    Night {
      date: first.plus_days(i) else never,
      conditions,
      score: if rng.below(15) > 0 { score } else { none },
      is_logged_late: false,
    }
  })
}

// How much worse these conditions make a night, in tenths of a point.
fn noise(conditions: Conditions) -> Size {
  running = conditions.activities(true)
  match conditions.wind {
    :north_west if running.has("Crushing") => 25
    :north_west => 4
    :calm if running.has("Train loading") => 19
    :calm => 3
    :south if running.has("Train loading") => 12
    else => 0
  }
}
