// Compares nights with and without an activity, within one wind direction.
import time { Date }
import ./conditions { Conditions, Wind }
import ./scale { Score }

// `conditions` is none if the night wasn't logged, and `score` if it has no rating.
pub data Night { date: Date, conditions: Conditions?, score: Score? }

// A night that can be compared with others, since it's both logged and rated.
pub data RatedNight { date: Date, conditions: Conditions, score: Score }

pub fn rated_in(nights: [Night], wind: Wind) -> List<RatedNight> {
  // Each one is a real night with that wind, and has the score that it was given.
  claim every rated in result {
    rated.conditions.wind == wind and any night in nights {
      night.date == rated.date
        and night.score == rated.score
        and night.conditions == rated.conditions
    }
  }

  // No such night is left out, and none comes twice.
  claim result.map(rated => rated.date)
    == nights
      .filter(night => night.conditions?.wind == wind and night.score is not none)
      .map(night => night.date)
  claim result.size
    == nights.count(night => night.conditions?.wind == wind and night.score is not none)

  nights
    .filter(night => night.conditions?.wind == wind and night.score is not none)
    .map(night => RatedNight {
      date: night.date,
      conditions: night.conditions else never,
      score: night.score else never,
    })
}

pub data Dot { key date: Date, score: Score }

// The nights on one side of a comparison. `average` is none if there aren't any.
pub data Side { nights: List<Dot>, average: Score? }

// A night that didn't record the activity is on neither side.
pub fn side(nights: [RatedNight], activity: Str, ran: Bool) -> Side {
  claim result.nights
    == nights
      .filter(night => night.conditions.did_run.get(activity) == some(ran))
      .map(night => Dot { date: night.date, score: night.score })
  claim result.average == scale.average(result.nights.map(dot => dot.score))

  var dots = List<Dot>()
  for night in nights {
    if night.conditions.did_run.get(activity) == some(ran) {
      dots.push(Dot { date: night.date, score: night.score })
    }
  }

  Side { average: scale.average(dots.map(dot => dot.score)), nights: dots }
}

pub const min_nights = 3

// Averages that are less than half a point apart count as about the same.
const min_gap = 5

// How sleep was when the activity ran. `gap` is in tenths of a point.
pub type Verdict = too_few_nights | about_the_same | worse(gap: Size) | better(gap: Size)

pub fn verdict(running: Side, idle: Side) -> Verdict {
  claim if result is not :too_few_nights { running.nights.size >= 3 and idle.nights.size >= 3 }
  claim if running.nights.size >= 3
      and idle.nights.size >= 3
      and running.average is some(with_it)
      and idle.average is some(without_it) {
    match result {
      :worse(gap) => gap >= 5 and with_it == without_it + gap
      :better(gap) => gap >= 5 and with_it == without_it - gap
      :about_the_same => -5 < with_it - without_it < 5
      :too_few_nights => false
    }
  }

  if running.nights.size < min_nights or idle.nights.size < min_nights { return :too_few_nights }
  (some(with_it), some(without_it)) = (running.average, idle.average) else return :too_few_nights
  gap: Int = with_it - without_it
  if gap >= min_gap {
    :worse(gap)
  } else if gap <= -min_gap {
    :better(-gap)
  } else {
    :about_the_same
  }
}

// Whether the nights lean the way of the verdict too steadily for chance. With dozens of
// comparisons on one screen, some averages will differ by luck alone. This is the Mann-Whitney
// test at 2.5 standard deviations, which luck passes about one time in 80 or less.
fn is_clear(worse_side: Side, better_side: Side) -> Bool {
  lead = worse_side.nights.sum(dot => {
    better_side.nights.count(other => other.score < dot.score)
      - better_side.nights.count(other => other.score > dot.score)
  })

  (m, n) = (worse_side.nights.size, better_side.nights.size)
  lead > 0 and 12 * lead * lead >= 25 * m * n * (m + n + 1)
}

// Two activities that come and go together can't be told apart, so each finding names the other.
fn is_lookalike(nights: [RatedNight], activity: Str, other: Str) -> Bool {
  follows(nights, activity, other) or follows(nights, other, activity)
}

// Whether `other` ran when `activity` did, and rested when it did, on at least four nights in five.
fn follows(nights: [RatedNight], activity: Str, other: Str) -> Bool {
  [true, false].all(ran => {
    own = nights.filter(night => night.conditions.did_run.get(activity) == some(ran))
    not own.is_empty()
      and 5 * own.count(night => night.conditions.did_run.get(other) == some(ran)) >= 4 * own.size
  })
}

pub data Comparison {
  wind: Wind,
  activity: Text,
  running: Side,
  idle: Side,
  verdict: Verdict,
  is_clear: Bool,
  lookalikes: List<Text>,
}

// Whether this is a rated night in the comparison's wind, on one side of it, and is what `dot`
// shows.
pub spec fn Night.supports(self, found: Comparison, ran: Bool, dot: Dot) -> Bool {
  @date == dot.date
    and @score == dot.score
    and @conditions is some(logged)
    and logged.wind == found.wind
    and logged.did_run.get(found.activity) == some(ran)
}

pub spec fn Comparison.rests_on(self, nights: [Night]) -> Bool {
  (every dot in @running.nights {
    any night in nights { night.supports(self, true, dot) }
  })
    and every dot in @idle.nights {
      any night in nights { night.supports(self, false, dot) }
    }
}

pub fn compare(all_nights: [Night], wind: Wind, activity: Str) -> Comparison {
  claim result.wind == wind and result.activity == activity
  claim result.running == side(rated_in(all_nights, wind), activity, true)
  claim result.idle == side(rated_in(all_nights, wind), activity, false)
  claim result.verdict == verdict(result.running, result.idle)
  claim result.rests_on(all_nights)
  claim if result.is_clear { result.verdict is :worse(_) | :better(_) }

  nights = rated_in(all_nights, wind)
  (running, idle) = (side(nights, activity, true), side(nights, activity, false))
  found = verdict(running, idle)
  Comparison {
    wind,
    activity,
    is_clear: match found {
      :worse(_) => is_clear(running, idle)
      :better(_) => is_clear(idle, running)
      else => false
    },
    lookalikes: recorded_activities(nights)
      .filter(other => other != activity and is_lookalike(nights, activity, other)),
    running,
    idle,
    verdict: found,
  }
}

// The activities that any of these nights records, in order of name.
pub fn recorded_activities(nights: [RatedNight]) -> List<Text> {
  claim every night in nights {
    every name, _ in night.conditions.did_run { result.has(name) }
  }

  claim every name in result { nights.any(night => night.conditions.did_run.has(name)) }
  claim every i in 1..result.size { result[i - 1] < result[i] }

  Set.of(nights.flat_map(night => night.conditions.did_run.keys())).keys().sorted()
}

// Adding, removing or changing nights that are unrated, or had another wind, does nothing at all to
// a comparison.
pub proof fn other_nights_change_nothing(
  some_nights: [Night],
  other_nights: [Night],
  wind: Wind,
  activity: Str,
) {
  require identical(
    some_nights.filter(night => night.conditions?.wind == wind and night.score is not none),
    other_nights.filter(night => night.conditions?.wind == wind and night.score is not none),
  )
  claim compare(some_nights, wind, activity) == compare(other_nights, wind, activity)
}
