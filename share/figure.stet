// One figure for each activity, which sums up its comparisons in all the winds.
import fields
import ./comparison { Night, Verdict }
import ./conditions { Wind }
import ./report { Report, WindReport }

// `unrecorded` is how many counted nights, in any wind, don't record the activity. The other counts
// are of the nights that the verdict rests on, so with too few nights they're all 0.
pub data Figure {
  activity: Text,
  verdict: Verdict,
  nights_with: Int,
  nights_without: Int,
  logged_late: Int,
  unrecorded: Int,
}

pub Figure is fields.Fields

pub fn all_in(whole: Report) -> List<Figure> {
  claim every name: Text {
    result.any(row => row.activity == name)
      == whole.winds.any(shown => shown.comparisons.any(found => found.activity == name))
  }

  claim result.all_distinct(row => row.activity)
  claim every row in result {
    row == combined(row.activity, parts_in(whole, row.activity), unrecorded_in(whole, row.activity))
  }

  claim every i in 1..result.size { may_come_before(result[i - 1], result[i]) }

  names = Set.of(whole.winds.flat_map(it => it.comparisons.map(found => found.activity))).keys()
  names
    .map(name => combined(name, parts_in(whole, name), unrecorded_in(whole, name)))
    .sorted_by(rank)
}

// What one wind adds to an activity's figure. `gap` is negative if sleep was better when it ran.
data Part { gap: Int, nights_with: Size, nights_without: Size, logged_late: Int }

fn parts_in(whole: Report, activity: Str) -> List<Part> {
  whole.winds.map(shown => part_in(shown, activity)).filter_map(part => part)
}

fn part_in(shown: WindReport, activity: Str) -> Part? {
  found = try shown.comparisons.first_where(it => it.activity == activity)
  if found.verdict == :too_few_nights { return none }
  Part {
    gap: (try found.running.average) - (try found.idle.average),
    nights_with: found.running.nights.size,
    nights_without: found.idle.nights.size,
    logged_late: found.late_count(),
  }
}

fn unrecorded_in(whole: Report, activity: Str) -> Int {
  whole.winds.sum(shown => unrecorded_in_wind(shown, activity))
}

// A wind has no comparison for an activity that none of its nights records.
fn unrecorded_in_wind(shown: WindReport, activity: Str) -> Int {
  shown.comparisons.first_where(it => it.activity == activity)?.unrecorded else shown.night_count
}

// Pooling the winds' nights would blame an activity for mostly running in a bad wind, so this
// averages the gaps that were found within each.
fn combined(activity: Str, parts: [Part], unrecorded: Int) -> Figure {
  claim result.activity == activity and result.unrecorded == unrecorded
  claim result.nights_with == parts.sum(it => it.nights_with)
  claim result.nights_without == parts.sum(it => it.nights_without)
  claim result.logged_late == parts.sum(it => it.logged_late)

  spec weighted = parts.sum(it => it.gap * it.nights_with)
  spec count = result.nights_with
  claim (result.verdict == :too_few_nights) == (count == 0)
  claim match result.verdict {
    :worse(gap) => gap >= 5 and -count < 2 * (gap * count - weighted) <= count
    :better(gap) => gap >= 5 and -count < 2 * (gap * count + weighted) <= count
    :about_the_same => -9 * count < 2 * weighted < 9 * count
    :too_few_nights => true
  }

  // An activity never gets more blame, or more credit, than it does in some one wind.
  claim if result.verdict is :worse(gap) { parts.any(it => it.gap >= gap) }
  claim if result.verdict is :better(gap) { parts.any(it => it.gap <= -gap) }

  nights_with = parts.sum(it => it.nights_with)
  total = parts.sum(it => it.gap * it.nights_with)
  if nights_with > 0 {
    proof mean_is_between(parts, rounded(total, nights_with))
  }

  Figure {
    activity,
    verdict: if nights_with == 0 {
      :too_few_nights
    } else {
      comparison.verdict_on(rounded(total, nights_with))
    },
    nights_with,
    nights_without: parts.sum(it => it.nights_without),
    logged_late: parts.sum(it => it.logged_late),
    unrecorded,
  }
}

// Halves go away from zero, so that worse and better are rounded alike.
fn rounded(total: Int, count: Int) -> Int {
  size = (2 * total.abs() + count) / (2 * count)
  if total < 0 { -size } else { size }
}

fn rank(figure: Figure) -> (Int, Int, Text) {
  match figure.verdict {
    :worse(gap) => (0, -gap, figure.activity)
    :about_the_same => (1, 0, figure.activity)
    :better(gap) => (2, gap, figure.activity)
    :too_few_nights => (3, 0, figure.activity)
  }
}

// ## The rules, as the claims state them

spec fn may_come_before(first: Figure, second: Figure) -> Bool {
  if first.verdict == second.verdict { return first.activity <= second.activity }
  match (first.verdict, second.verdict) {
    (:worse(gap), :worse(next)) => gap > next
    (:better(gap), :better(next)) => gap < next
    (:worse(_), _) | (:about_the_same, :better(_)) | (_, :too_few_nights) => true
    else => false
  }
}

proof fn mean_is_between(parts: [Part], gap: Int) {
  spec total = parts.sum(it => it.gap * it.nights_with)
  spec count = parts.sum(it => it.nights_with)
  claim parts.any(it => it.gap >= gap) or total <= (gap - 1) * count
  claim parts.any(it => it.gap <= gap) or total >= (gap + 1) * count

  if parts.size > 0 { mean_is_between(parts[1..], gap) }
}

// A wind adds its rated nights that record the activity, if it has three on each side.
spec fn part_from(nights: [Night], wind: Wind, activity: Str) -> Part? {
  running = comparison.side(comparison.rated_in(nights, wind), activity, true)
  idle = comparison.side(comparison.rated_in(nights, wind), activity, false)
  if running.nights.size < 3 or idle.nights.size < 3 { return none }
  Part {
    gap: (running.average else never) - (idle.average else never),
    nights_with: running.nights.size,
    nights_without: idle.nights.size,
    logged_late: running.nights.count(dot => dot.is_logged_late)
      + idle.nights.count(dot => dot.is_logged_late),
  }
}

// A row's figure and its counts come from the same nights, and from each wind just once.
pub proof fn rests_on_whole_winds(nights: [Night], activity: Str) {
  // This only leaves out more activities than memory can hold.
  require every wind: Wind {
    comparison.recorded_activities(comparison.rated_in(nights, wind)) returns _
  }

  claim parts_in(report.of(nights), activity)
    == Wind.all.map(wind => part_from(nights, wind, activity)).filter_map(part => part)

  whole = report.of(nights)
  prove every shown in whole.winds {
    part_in(shown, activity) == part_from(nights, shown.wind, activity)
  } by {
    part_is_from(shown, nights, activity)
  }

  prove identical(
    whole.winds.map(shown => part_in(shown, activity)),
    Wind.all.map(wind => part_from(nights, wind, activity)),
  )
}

proof fn part_is_from(shown: WindReport, nights: [Night], activity: Str) {
  require shown.is_worked_out_from(nights)
  require comparison.recorded_activities(comparison.rated_in(nights, shown.wind)) returns _
  claim part_in(shown, activity) == part_from(nights, shown.wind, activity)

  // A wind only lacks a comparison if none of its nights records the activity.
  rated = comparison.rated_in(nights, shown.wind)
  if shown.comparisons.first_where(it => it.activity == activity) is none {
    prove not comparison.recorded_activities(rated).has(activity)
    prove comparison.side(rated, activity, true).nights.is_empty()
  }
}

// A row owns up to every logged and rated night that doesn't record its activity, in any wind.
pub proof fn no_unrecorded_night_is_hidden(nights: [Night], activity: Str) {
  // This only leaves out more activities than memory can hold.
  require every wind: Wind {
    comparison.recorded_activities(comparison.rated_in(nights, wind)) returns _
  }

  claim unrecorded_in(report.of(nights), activity)
    == Wind.all.sum(wind => unrecorded_from(nights, wind, activity))

  whole = report.of(nights)
  prove every shown in whole.winds {
    unrecorded_in_wind(shown, activity) == unrecorded_from(nights, shown.wind, activity)
  } by {
    unrecorded_is_from(shown, nights, activity)
  }

  prove identical(
    whole.winds.map(shown => unrecorded_in_wind(shown, activity)),
    Wind.all.map(wind => unrecorded_from(nights, wind, activity)),
  )
}

spec fn unrecorded_from(nights: [Night], wind: Wind, activity: Str) -> Int {
  comparison.rated_in(nights, wind).count(night => not night.conditions.did_run.has(activity))
}

proof fn unrecorded_is_from(shown: WindReport, nights: [Night], activity: Str) {
  require shown.is_worked_out_from(nights)
  require comparison.recorded_activities(comparison.rated_in(nights, shown.wind)) returns _
  claim unrecorded_in_wind(shown, activity) == unrecorded_from(nights, shown.wind, activity)

  rated = comparison.rated_in(nights, shown.wind)
  if shown.comparisons.first_where(it => it.activity == activity) is none {
    prove not comparison.recorded_activities(rated).has(activity)
  }
}
