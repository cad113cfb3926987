// Compares nights with and without an activity, within one wind direction.
import time { Date }
import ./conditions { Conditions, Wind }
import ./lookalikes { Timetable, timetables_for }
import ./rank_test
import ./scale { Score }

// `conditions` is none if the night wasn't logged, and `score` if it has no rating.
pub data Night { date: Date, conditions: Conditions?, score: Score?, is_logged_late: Bool }

// A night that can be compared with others, since it's both logged and rated.
pub data RatedNight { date: Date, conditions: Conditions, score: Score, is_logged_late: Bool }

pub fn rated_in(nights: [Night], wind: Wind) -> List<RatedNight> {
  // Each one is a real night with that wind, and has the score that it was given.
  claim every rated in result {
    rated.conditions.wind == wind and any night in nights {
      night.date == rated.date
        and night.score == rated.score
        and night.is_logged_late == rated.is_logged_late
        and identical(night.conditions, some(rated.conditions))
    }
  }

  // No such night is left out, and none comes twice.
  claim result.map(rated => rated.date)
    == nights
      .filter(night => night.conditions?.wind == wind and night.score is not none)
      .map(night => night.date)
  claim result.size
    == nights.count(night => night.conditions?.wind == wind and night.score is not none)

  nights
    .filter(night => night.conditions?.wind == wind and night.score is not none)
    .map(night => RatedNight {
      date: night.date,
      conditions: night.conditions else never,
      score: night.score else never,
      is_logged_late: night.is_logged_late,
    })
}

pub data Dot { key date: Date, score: Score, is_logged_late: Bool }

// The nights on one side of a comparison. `average` is none if there aren't any.
pub data Side { nights: List<Dot>, average: Score? }

// A night that didn't record the activity is on neither side.
pub fn side(nights: [RatedNight], activity: Str, ran: Bool) -> Side {
  claim result.nights
    == nights
      .filter(night => night.conditions.did_run.get(activity) == some(ran))
      .map(night => Dot {
        date: night.date,
        score: night.score,
        is_logged_late: night.is_logged_late,
      })

  claim result.average == scale.average(result.nights.map(dot => dot.score))

  var dots = List<Dot>()
  for night in nights {
    if night.conditions.did_run.get(activity) == some(ran) {
      dots.push(Dot { date: night.date, score: night.score, is_logged_late: night.is_logged_late })
    }
  }

  Side { average: scale.average(dots.map(dot => dot.score)), nights: dots }
}

pub const min_nights = 3

// Averages that are less than half a point apart count as about the same.
const min_gap = 5

// How sleep was when the activity ran. `gap` is in tenths of a point.
pub type Verdict = too_few_nights | about_the_same | worse(gap: Size) | better(gap: Size)

pub fn verdict(running: Side, idle: Side) -> Verdict {
  claim if result is not :too_few_nights { running.nights.size >= 3 and idle.nights.size >= 3 }
  claim if running.nights.size >= 3
      and idle.nights.size >= 3
      and running.average is some(with_it)
      and idle.average is some(without_it) {
    match result {
      :worse(gap) => gap >= 5 and with_it == without_it + gap
      :better(gap) => gap >= 5 and with_it == without_it - gap
      :about_the_same => -5 < with_it - without_it < 5
      :too_few_nights => false
    }
  }

  if running.nights.size < min_nights or idle.nights.size < min_nights { return :too_few_nights }
  (some(with_it), some(without_it)) = (running.average, idle.average) else return :too_few_nights
  verdict_on(with_it - without_it)
}

// `gap` is how much worse sleep was when the activity ran, so it's negative if sleep was better.
pub fn verdict_on(gap: Int) -> Verdict {
  if gap >= min_gap {
    :worse(gap)
  } else if gap <= -min_gap {
    :better(-gap)
  } else {
    :about_the_same
  }
}

// Whether the nights lean the way of the verdict too steadily for chance. With dozens of
// comparisons on one screen, some averages will differ by luck alone.
pub fn is_clear(worse_side: Side, better_side: Side) -> Bool {
  // One odd night can pass the test, if all the others are tied. So can two.
  claim if result {
    worse_side.nights.count(dot => better_side.nights.any(it => it.score < dot.score)) >= 3
      and better_side.nights.count(dot => worse_side.nights.any(it => it.score > dot.score)) >= 3
  }

  best = better_side.nights.map(dot => dot.score).min() else return false
  worst = worse_side.nights.map(dot => dot.score).max() else return false
  worse_side.nights.count(dot => dot.score > best) >= min_nights
    and better_side.nights.count(dot => dot.score < worst) >= min_nights
    and rank_test.passes(worse_side.nights, better_side.nights)
}

// `unrecorded` counts the rated nights in its wind that are on neither side.
pub data Comparison {
  wind: Wind,
  activity: Text,
  running: Side,
  idle: Side,
  unrecorded: Int,
  verdict: Verdict,
  is_clear: Bool,
  lookalikes: List<Text>,
}

// How many of its nights were logged late.
pub fn Comparison.late_count(self) -> Int {
  @running.nights.count(dot => dot.is_logged_late) + @idle.nights.count(dot => dot.is_logged_late)
}

// A comparison in brief, if it's a clear pattern of worse sleep. `gap` is in tenths of a point.
pub data ClearPattern {
  wind: Wind,
  activity: Text,
  gap: Size,
  nights_with: Size,
  nights_without: Size,
}

pub fn Comparison.clear_pattern(self) -> ClearPattern? {
  :worse(gap) = @verdict else return none
  if not @is_clear { return none }
  ClearPattern {
    wind: @wind,
    activity: @activity,
    gap,
    nights_with: @running.nights.size,
    nights_without: @idle.nights.size,
  }
}

// Whether this is a rated night in the comparison's wind, on one side of it, and is what `dot`
// shows.
pub spec fn Night.supports(self, found: Comparison, ran: Bool, dot: Dot) -> Bool {
  @date == dot.date
    and @score == dot.score
    and @is_logged_late == dot.is_logged_late
    and @conditions is some(logged)
    and logged.wind == found.wind
    and logged.did_run.get(found.activity) == some(ran)
}

// Whether each dot shows one of these nights. This is the brief's rule in its own terms, and needs
// none of the code above. It would allow a night to be missed, which `is_worked_out_from` doesn't.
pub spec fn Comparison.shows_only_nights_in(self, nights: [Night]) -> Bool {
  (every dot in @running.nights {
    any night in nights { night.supports(self, true, dot) }
  })
    and every dot in @idle.nights {
      any night in nights { night.supports(self, false, dot) }
    }
}

// Whether its sides are exactly the rated nights in its wind, its verdict and "Clear pattern" are
// theirs, and its warning and its unrecorded nights come from the same nights.
pub spec fn Comparison.is_worked_out_from(self, all_nights: [Night]) -> Bool {
  opaque

  nights = rated_in(all_nights, @wind)
  @compares(nights)
    and @lookalikes == lookalikes.of(Timetable(nights, @activity), timetables_for(nights))
}

// The same of its wind's rated nights, apart from the warning.
pub spec fn Comparison.compares(self, nights: [RatedNight]) -> Bool {
  @running == side(nights, @activity, true)
    and @idle == side(nights, @activity, false)
    and @unrecorded == nights.count(night => not night.conditions.did_run.has(@activity))
    and @verdict == verdict(@running, @idle)
    and @is_clear == @sides_are_clear()
}

spec fn Comparison.sides_are_clear(self) -> Bool {
  match @verdict {
    :worse(_) => is_clear(@running, @idle)
    :better(_) => is_clear(@idle, @running)
    else => false
  }
}

// Whether these nights give its activity a clear pattern of worse sleep in its wind, with just
// these figures.
pub spec fn ClearPattern.is_worked_out_from(self, all_nights: [Night]) -> Bool {
  opaque

  nights = rated_in(all_nights, @wind)
  running = side(nights, @activity, true)
  idle = side(nights, @activity, false)
  verdict(running, idle) == :worse(@gap)
    and is_clear(running, idle)
    and (@nights_with, @nights_without) == (running.nights.size, idle.nights.size)
}

// Compares each activity that this wind's rated nights record, in order of name.
pub fn compare_all(all_nights: [Night], wind: Wind) -> List<Comparison> {
  claim result.map(found => found.activity) == recorded_activities(rated_in(all_nights, wind))
  claim every found in result { found.wind == wind and found.is_worked_out_from(all_nights) }
  claim every found in result { found.shows_only_nights_in(all_nights) }

  nights = rated_in(all_nights, wind)
  timetables = timetables_for(nights)
  comparisons = timetables.map(own => compare_in_full(nights, timetables, wind, own.activity))
  prove every found in comparisons { found.shows_only_nights_in(all_nights) } by {
    each_dot_is_a_night(found, true, all_nights)
    each_dot_is_a_night(found, false, all_nights)
  }

  comparisons
}

proof fn each_dot_is_a_night(found: Comparison, ran: Bool, nights: [Night]) {
  claim every dot in side(rated_in(nights, found.wind), found.activity, ran).nights {
    any night in nights { night.supports(found, ran, dot) }
  }
}

fn compare_in_full(
  nights: [RatedNight],
  timetables: [Timetable],
  wind: Wind,
  activity: Str,
) -> Comparison {
  claim result.wind == wind and result.activity == activity and result.compares(nights)
  claim result.lookalikes == lookalikes.of(Timetable(nights, activity), timetables)

  Comparison {
    ..compare(nights, wind, activity),
    lookalikes: lookalikes.of(Timetable(nights, activity), timetables),
  }
}

// `nights` are those in this wind. This leaves out the lookalikes, which are slow to find.
pub fn compare(nights: [RatedNight], wind: Wind, activity: Str) -> Comparison {
  claim result.wind == wind and result.activity == activity and result.compares(nights)

  // No night leaves a comparison without a trace.
  claim result.running.nights.size + result.idle.nights.size + result.unrecorded == nights.size

  (running, idle) = (side(nights, activity, true), side(nights, activity, false))
  prove running.nights.size
      + idle.nights.size
      + nights.count(night => not night.conditions.did_run.has(activity))
    == nights.size
  found = verdict(running, idle)
  Comparison {
    wind,
    activity,
    is_clear: match found {
      :worse(_) => is_clear(running, idle)
      :better(_) => is_clear(idle, running)
      else => false
    },
    lookalikes: [],
    running,
    idle,
    unrecorded: nights.size - running.nights.size - idle.nights.size,
    verdict: found,
  }
}

// The activities that any of these nights records, in order of name.
pub fn recorded_activities(nights: [RatedNight]) -> List<Text> {
  claim every night in nights {
    every name, _ in night.conditions.did_run { result.has(name) }
  }

  claim every name in result { nights.any(night => night.conditions.did_run.has(name)) }
  claim every i in 1..result.size { result[i - 1] < result[i] }

  // Most nights record the same activities, so a name is only copied the first time.
  var names = Set<Text>()
  for done, night in nights {
    invariant every name: Text {
      names.has(name) == nights[..done].any(it => it.conditions.did_run.has(name))
    }

    add_recorded(edit names, night.conditions)
  }

  names.keys().sorted()
}

fn add_recorded(edit names: Set<Text>, conditions: Conditions) {
  claim every name: Text {
    names.has(name) == ((old names).has(name) or conditions.did_run.has(name))
  }

  for name, _ in conditions.did_run {
    if not names.has(name) { names.add(name) }
  }
}

// Adding, removing or changing nights that are unrated, or had another wind, does nothing at all to
// a wind's comparisons.
pub proof fn other_nights_change_nothing(some_nights: [Night], other_nights: [Night], wind: Wind) {
  require identical(
    some_nights.filter(night => night.conditions?.wind == wind and night.score is not none),
    other_nights.filter(night => night.conditions?.wind == wind and night.score is not none),
  )
  claim compare_all(some_nights, wind) == compare_all(other_nights, wind)
}
