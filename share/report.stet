// All the findings for some nights, wind by wind.
import ./comparison { Comparison, Night, RatedNight }
import ./conditions { Wind }
import ./scale { Score }

// The nights in one wind on which exactly these activities ran. Nights that left an activity
// unrecorded are kept apart from those on which it's known not to have run.
pub data Mix { activities: List<Text>, unrecorded: List<Text>, night_count: Int, average: Score }

// `may_come_before` gives the order of the comparisons. The mixes have the worst sleep first.
pub data WindReport {
  wind: Wind,
  night_count: Int,
  average: Score?,
  comparisons: List<Comparison>,
  mixes: List<Mix>,
}

// `unrated` and `unlogged` count the nights that are left out for want of a score or a log.
pub data Report { winds: List<WindReport>, unrated: Int, unlogged: Int }

pub fn of(nights: [Night]) -> Report {
  Report {
    winds: Wind.all.map(wind => wind_report(nights, wind)),
    unrated: nights.count(night => night.score is none),
    unlogged: nights.count(night => night.score is not none and night.conditions is none),
  }
}

pub fn Report.night_count(self) -> Int { @winds.sum(it => it.night_count) }

// The combinations of a wind and an activity that go with worse sleep.
pub fn Report.worst(self) -> List<Comparison> {
  claim is_permutation(
    result,
    @winds.flat_map(it => it.comparisons.filter(found => found.verdict is :worse(_))),
  )
  claim every i in 1..result.size { may_come_before(result[i - 1], result[i]) }

  ranked(@winds.flat_map(it => it.comparisons.filter(found => found.verdict is :worse(_))))
}

fn ranked(take comparisons: List<Comparison>) -> List<Comparison> {
  claim is_permutation(result, old comparisons)
  claim every i in 1..result.size { may_come_before(result[i - 1], result[i]) }

  comparisons.sorted_by(rank)
}

// Worse sleep leads, and a comparison with too few nights goes last. Otherwise clear patterns come
// before those that may be chance, and then the worst sleep comes first.
spec fn may_come_before(first: Comparison, second: Comparison) -> Bool {
  if (first.verdict is :worse(_)) != (second.verdict is :worse(_)) {
    first.verdict is :worse(_)
  } else if (first.verdict is :too_few_nights) != (second.verdict is :too_few_nights) {
    second.verdict is :too_few_nights
  } else if first.is_clear != second.is_clear {
    first.is_clear
  } else {
    (first.running.average else 0) >= (second.running.average else 0)
  }
}

fn rank(found: Comparison) -> (Int, Bool, Int) {
  group = match found.verdict {
    :worse(_) => 0
    :about_the_same | :better(_) => 1
    :too_few_nights => 2
  }

  (group, not found.is_clear, -(found.running.average else 0))
}

fn wind_report(all_nights: [Night], wind: Wind) -> WindReport {
  spec found = result.comparisons
  claim every i in 1..found.size { may_come_before(found[i - 1], found[i]) }

  nights = comparison.rated_in(all_nights, wind)
  WindReport {
    wind,
    night_count: nights.size,
    average: scale.average(nights.map(night => night.score)),
    comparisons: ranked(
      comparison.recorded_activities(nights)
        .map(activity => comparison.compare(all_nights, wind, activity))
    ),
    mixes: mixes(nights),
  }
}

// A mix with too few nights goes last, so that one bad night can't top the list.
fn mixes(nights: [RatedNight]) -> List<Mix> {
  all_activities = comparison.recorded_activities(nights)
  var scores = Map<(List<Text>, List<Text>), List<Score>>()
  for night in nights {
    unrecorded = all_activities.filter(name => not night.conditions.did_run.has(name))
    scores.get_or_insert((night.conditions.activities(true), unrecorded), []).push(night.score)
  }

  scores
    .map((key, its_scores) => Mix {
      activities: key.0,
      unrecorded: key.1,
      night_count: its_scores.size,
      average: scale.average(its_scores) else never,
    })
    .sorted_by(mix => (mix.night_count < comparison.min_nights, -mix.average))
}
