// An activity's row in "Activity by activity", which sums up its comparisons in all the winds.
import fields
import ./comparison { ClearPattern, Comparison, Night, Verdict }
import ./conditions { Wind }
import ./report { Report, WindReport }

// `verdict` is the row's figure. That can average away a wind in which sleep was clearly worse, so
// `clear_patterns` has those. `unrecorded` is how many counted nights, in any wind, don't record
// the activity. The other counts are of the nights that the figure rests on.
pub data Row {
  activity: Text,
  verdict: Verdict,
  clear_patterns: List<ClearPattern>,
  nights_with: Int,
  nights_without: Int,
  logged_late: Int,
  unrecorded: Int,
}

pub Row is fields.Fields

pub fn all_in(whole: Report) -> List<Row> {
  claim every name: Text {
    result.any(row => row.activity == name)
      == whole.winds.any(shown => shown.comparisons.any(found => found.activity == name))
  }

  claim result.all_distinct(row => row.activity)
  claim every row in result { row == row_for(row.activity, whole, whole.worst()) }
  claim every i in 1..result.size { may_come_before(result[i - 1], result[i]) }

  names = Set.of(whole.winds.flat_map(it => it.comparisons.map(found => found.activity))).keys()
  worst = whole.worst()
  names.map(name => row_for(name, whole, worst)).sorted_by(rank)
}

// `worst` has the report's worst combinations, and gives the clear patterns their order.
fn row_for(activity: Str, whole: Report, worst: [Comparison]) -> Row {
  spec each_wind = parts_in(whole, activity)
  claim result.activity == activity and result.verdict == figure(each_wind)
  claim result.nights_with == each_wind.sum(it => it.nights_with)
  claim result.nights_without == each_wind.sum(it => it.nights_without)
  claim result.logged_late == each_wind.sum(it => it.logged_late)
  claim result.unrecorded == each_wind.sum(it => it.unrecorded)

  parts = parts_in(whole, activity)
  Row {
    activity,
    verdict: figure(parts),
    clear_patterns: worst.filter_map(found => if found.activity == activity {
      found.clear_pattern()
    } else {
      none
    }),
    nights_with: parts.sum(it => it.nights_with),
    nights_without: parts.sum(it => it.nights_without),
    logged_late: parts.sum(it => it.logged_late),
    unrecorded: parts.sum(it => it.unrecorded),
  }
}

// What one wind adds to a row. `gap` is negative if sleep was better when the activity ran. A wind
// with no verdict adds only its unrecorded nights.
data Part {
  gap: Int = 0,
  nights_with: Size = 0,
  nights_without: Size = 0,
  logged_late: Int = 0,
  unrecorded: Int,
}

fn parts_in(whole: Report, activity: Str) -> List<Part> {
  whole.winds.map(shown => part_in(shown, activity))
}

fn part_in(shown: WindReport, activity: Str) -> Part {
  // A wind has no comparison for an activity that none of its nights records.
  found = shown.comparisons.first_where(it => it.activity == activity)
    else return Part { unrecorded: shown.night_count }

  if found.verdict != :too_few_nights
      and found.running.average is some(with_it)
      and found.idle.average is some(without_it) {
    Part {
      gap: with_it - without_it,
      nights_with: found.running.nights.size,
      nights_without: found.idle.nights.size,
      logged_late: found.late_count(),
      unrecorded: found.unrecorded,
    }
  } else {
    Part { unrecorded: found.unrecorded }
  }
}

// Pooling the winds' nights would blame an activity for mostly running in a bad wind, so this
// averages the gaps that were found within each.
fn figure(parts: [Part]) -> Verdict {
  spec weighted = parts.sum(it => it.gap * it.nights_with)
  spec count = parts.sum(it => it.nights_with)
  claim (result == :too_few_nights) == (count == 0)
  claim match result {
    :worse(gap) => gap >= 5 and -count < 2 * (gap * count - weighted) <= count
    :better(gap) => gap >= 5 and -count < 2 * (gap * count + weighted) <= count
    :about_the_same => -9 * count < 2 * weighted < 9 * count
    :too_few_nights => true
  }

  // An activity never gets more blame, or more credit, than it does in some one wind.
  claim if result is :worse(gap) { parts.any(it => it.gap >= gap) }
  claim if result is :better(gap) { parts.any(it => it.gap <= -gap) }

  nights_with = parts.sum(it => it.nights_with)
  if nights_with == 0 { return :too_few_nights }
  mean = rounded(parts.sum(it => it.gap * it.nights_with), nights_with)
  proof mean_is_between(parts, mean)
  comparison.verdict_on(mean)
}

// Halves go away from zero, so that worse and better are rounded alike.
fn rounded(total: Int, count: Int) -> Int {
  size = (2 * total.abs() + count) / (2 * count)
  if total < 0 { -size } else { size }
}

fn rank(row: Row) -> (Int, Int, Text) {
  match row.verdict {
    :worse(gap) => (0, -gap, row.activity)
    :about_the_same => (1, 0, row.activity)
    :better(gap) => (2, gap, row.activity)
    :too_few_nights => (3, 0, row.activity)
  }
}

// ## The rules, as the claims state them

spec fn may_come_before(first: Row, second: Row) -> Bool {
  if first.verdict == second.verdict { return first.activity <= second.activity }
  match (first.verdict, second.verdict) {
    (:worse(gap), :worse(next)) => gap > next
    (:better(gap), :better(next)) => gap < next
    (:worse(_), _) | (:about_the_same, :better(_)) | (_, :too_few_nights) => true
    else => false
  }
}

proof fn mean_is_between(parts: [Part], gap: Int) {
  spec total = parts.sum(it => it.gap * it.nights_with)
  spec count = parts.sum(it => it.nights_with)
  claim parts.any(it => it.gap >= gap) or total <= (gap - 1) * count
  claim parts.any(it => it.gap <= gap) or total >= (gap + 1) * count

  if parts.size > 0 { mean_is_between(parts[1..], gap) }
}

// A wind adds its rated nights that record the activity, if it has three on each side. Whether or
// not it has, it owns up to those that don't record it.
spec fn part_from(nights: [Night], wind: Wind, activity: Str) -> Part {
  rated = comparison.rated_in(nights, wind)
  (running, idle) =
    (comparison.side(rated, activity, true), comparison.side(rated, activity, false))
  unrecorded = rated.count(night => not night.conditions.did_run.has(activity))
  if running.nights.size < 3 or idle.nights.size < 3 { return Part { unrecorded } }
  Part {
    gap: (running.average else never) - (idle.average else never),
    nights_with: running.nights.size,
    nights_without: idle.nights.size,
    logged_late: running.nights.count(dot => dot.is_logged_late)
      + idle.nights.count(dot => dot.is_logged_late),
    unrecorded,
  }
}

// A row's figure and its counts come from the same nights, and from each wind just once. No logged
// and rated night that doesn't record its activity is hidden, in any wind.
pub proof fn rests_on_whole_winds(nights: [Night], activity: Str) {
  // This only leaves out more activities than memory can hold.
  require every wind: Wind {
    comparison.recorded_activities(comparison.rated_in(nights, wind)) returns _
  }

  claim parts_in(report.of(nights), activity)
    == Wind.all.map(wind => part_from(nights, wind, activity))

  whole = report.of(nights)
  prove every shown in whole.winds {
    part_in(shown, activity) == part_from(nights, shown.wind, activity)
  } by {
    part_is_from(shown, nights, activity)
  }

  prove identical(
    whole.winds.map(shown => part_in(shown, activity)),
    Wind.all.map(wind => part_from(nights, wind, activity)),
  )
}

proof fn part_is_from(shown: WindReport, nights: [Night], activity: Str) {
  require shown.is_worked_out_from(nights)
  require comparison.recorded_activities(comparison.rated_in(nights, shown.wind)) returns _
  claim part_in(shown, activity) == part_from(nights, shown.wind, activity)

  // A wind only lacks a comparison if none of its nights records the activity.
  rated = comparison.rated_in(nights, shown.wind)
  if shown.comparisons.first_where(it => it.activity == activity) is none {
    prove not comparison.recorded_activities(rated).has(activity)
    prove comparison.side(rated, activity, true).nights.is_empty()
  }
}

// Whatever an activity's figure is, its row hides none of its clear patterns, and makes none up.
pub proof fn no_clear_pattern_is_hidden(whole: Report, activity: Str) {
  spec given = row_for(activity, whole, whole.worst()).clear_patterns
  claim every shown in whole.winds {
    every found in shown.comparisons {
      if found.activity == activity and found.is_clear and found.verdict is :worse(gap) {
        given.any(it => it.wind == found.wind and it.gap == gap)
      }
    }
  }

  claim every pattern in given {
    any found in whole.worst() {
      found.activity == activity
        and found.wind == pattern.wind
        and found.is_clear
        and found.verdict == :worse(pattern.gap)
    }
  }

  claim every found in whole.worst() { whole.winds.any(shown => shown.comparisons.has(found)) }
}
