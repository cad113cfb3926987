// All the findings for some nights, wind by wind.
import ./comparison { ClearPattern, Comparison, Night, RatedNight }
import ./conditions { Wind }
import ./scale { Score }

// The nights in one wind on which exactly these activities ran. Nights that left an activity
// unrecorded are kept apart from those on which it's known not to have run.
pub data Mix { activities: List<Text>, unrecorded: List<Text>, night_count: Int, average: Score }

// `may_come_before` gives the order of the comparisons. The mixes have the worst sleep first.
pub data WindReport {
  wind: Wind,
  night_count: Int,
  average: Score?,
  comparisons: List<Comparison>,
  mixes: List<Mix>,
}

// `unrated` and `unlogged` count the nights that are left out for want of a score or a log.
// `logged_late` counts only nights that aren't left out.
pub data Report { winds: List<WindReport>, unrated: Int, unlogged: Int, logged_late: Int }

pub fn of(nights: [Night]) -> Report {
  claim result.winds.map(it => it.wind) == Wind.all
  claim every shown in result.winds { shown.is_worked_out_from(nights) }
  claim every shown in result.winds { is_in_order(shown.comparisons) }
  claim every shown in result.winds {
    every found in shown.comparisons {
      found.wind == shown.wind and found.shows_only_nights_in(nights)
    }
  }

  claim result.unrated == nights.count(night => night.score is none)
  claim result.logged_late
    == nights
      .filter(night => night.score is not none and night.conditions is not none)
      .count(night => night.is_logged_late)

  // Every night is either counted once or said to be left out.
  claim result.night_count() + result.unrated + result.unlogged == nights.size

  winds = Wind.all.map(wind => wind_report(nights, wind))
  proof counts_add_up(winds, nights)
  proof each_night_counts_once(nights)
  Report {
    winds,
    unrated: nights.count(night => night.score is none),
    unlogged: nights.count(night => night.score is not none and night.conditions is none),
    logged_late: nights.count(night => {
      night.is_logged_late and night.score is not none and night.conditions is not none
    }),
  }
}

spec fn rated_count(nights: [Night], wind: Wind) -> Int {
  nights.count(night => night.conditions?.wind == wind and night.score is not none)
}

proof fn counts_add_up(winds: [WindReport], nights: [Night]) {
  require identical(
    winds.map(it => it.night_count),
    Wind.all.map(wind => rated_count(nights, wind)),
  )
  claim winds.sum(it => it.night_count) == Wind.all.sum(wind => rated_count(nights, wind))
}

proof fn each_night_counts_once(nights: [Night]) {
  claim Wind.all.sum(wind => rated_count(nights, wind))
      + nights.count(night => night.score is none)
      + nights.count(night => night.score is not none and night.conditions is none)
    == nights.size
}

pub fn Report.night_count(self) -> Int { @winds.sum(it => it.night_count) }

// The combinations of a wind and an activity that go with worse sleep.
pub fn Report.worst(self) -> List<Comparison> {
  claim is_permutation(
    result,
    @winds.flat_map(it => it.comparisons.filter(found => found.verdict is :worse(_))),
  )
  claim is_in_order(result)

  ranked(@winds.flat_map(it => it.comparisons.filter(found => found.verdict is :worse(_))))
}

// The first of these nights' worst combinations, if it's a clear pattern. Every area needs one, so
// this leaves out the rest of the report. It's the one that `worst` puts first, since both go by
// `rank`.
pub fn headline(all_nights: [Night]) -> ClearPattern? {
  claim if result is some(shown) { shown.is_worked_out_from(all_nights) }

  firsts = Wind.all.filter_map(wind => first_in(all_nights, wind))
  found = try firsts.min_by(rank)
  prove found.compares(comparison.rated_in(all_nights, found.wind))
  found.clear_pattern()
}

fn first_in(all_nights: [Night], wind: Wind) -> Comparison? {
  claim if result is some(found) {
    found.wind == wind and found.compares(comparison.rated_in(all_nights, wind))
  }

  nights = comparison.rated_in(all_nights, wind)
  comparison.recorded_activities(nights)
    .map(activity => comparison.compare(nights, wind, activity))
    .min_by(rank)
}

fn ranked(take comparisons: List<Comparison>) -> List<Comparison> {
  claim is_permutation(result, old comparisons)
  claim is_in_order(result)

  comparisons.sorted_by(rank)
}

spec fn is_in_order(comparisons: [Comparison]) -> Bool {
  every i in 1..comparisons.size { may_come_before(comparisons[i - 1], comparisons[i]) }
}

// Worse sleep leads, and a comparison with too few nights goes last. Otherwise clear patterns come
// before those that may be chance, and then the worst sleep comes first. Ties go by wind, and then
// by name.
spec fn may_come_before(first: Comparison, second: Comparison) -> Bool {
  if (first.verdict is :worse(_)) != (second.verdict is :worse(_)) {
    first.verdict is :worse(_)
  } else if (first.verdict is :too_few_nights) != (second.verdict is :too_few_nights) {
    second.verdict is :too_few_nights
  } else if first.is_clear != second.is_clear {
    first.is_clear
  } else if first.running.average != second.running.average {
    (first.running.average else 0) >= (second.running.average else 0)
  } else {
    (Int(first.wind), first.activity) <= (Int(second.wind), second.activity)
  }
}

// No two of a report's comparisons tie, so it doesn't matter which order they come in.
fn rank(found: Comparison) -> (Int, Bool, Int, Int, Text) {
  group = match found.verdict {
    :worse(_) => 0
    :about_the_same | :better(_) => 1
    :too_few_nights => 2
  }

  (group, not found.is_clear, -(found.running.average else 0), Int(found.wind), found.activity)
}

// Whether all that this says of its wind comes from the rated nights in that wind.
pub spec fn WindReport.is_worked_out_from(self, all_nights: [Night]) -> Bool {
  nights = comparison.rated_in(all_nights, @wind)
  names = comparison.recorded_activities(nights)
  are_compared = every found in @comparisons {
    found.wind == @wind and found.is_worked_out_from(all_nights)
  }

  @night_count == nights.size
    and @average == scale.average(nights.map(night => night.score))
    and is_permutation(@comparisons.map(found => found.activity), names)
    and are_compared
    and @mixes == group_by_mix(keyed_scores(nights, names))
}

fn wind_report(all_nights: [Night], wind: Wind) -> WindReport {
  claim result.wind == wind and result.is_worked_out_from(all_nights)
  claim result.night_count == rated_count(all_nights, wind)
  claim every found in result.comparisons {
    found.wind == wind and found.shows_only_nights_in(all_nights)
  }

  claim is_in_order(result.comparisons)

  nights = comparison.rated_in(all_nights, wind)
  names = comparison.recorded_activities(nights)
  WindReport {
    wind,
    night_count: nights.size,
    average: scale.average(nights.map(night => night.score)),
    comparisons: ranked_comparisons(all_nights, wind),
    mixes: group_by_mix(keyed_scores(nights, names)),
  }
}

fn ranked_comparisons(nights: [Night], wind: Wind) -> List<Comparison> {
  spec activities = comparison.recorded_activities(comparison.rated_in(nights, wind))
  claim is_permutation(result.map(found => found.activity), activities)
  claim every found in result { found.is_worked_out_from(nights) }
  claim every found in result { found.wind == wind and found.shows_only_nights_in(nights) }
  claim is_in_order(result)

  unranked = comparison.compare_all(nights, wind)
  prove identical(unranked.map(found => found.activity), activities)
  spec before = unranked
  in_order = ranked(unranked)
  proof permutation_map(in_order, before, found => found.activity)
  in_order
}

// The activities that ran on a night, and those that it didn't record.
type MixKey = (List<Text>, List<Text>)

fn mix_key(night: RatedNight, names: [Text]) -> MixKey {
  claim every name: Text {
    did_run = night.conditions.did_run.get(name)
    result.0.has(name) == (did_run == some(true))
      and result.1.has(name) == (names.has(name) and did_run is none)
  }

  (night.conditions.activities(true), names.filter(name => not night.conditions.did_run.has(name)))
}

fn keyed_scores(nights: [RatedNight], names: [Text]) -> List<(MixKey, Score)> {
  claim result.size == nights.size
  claim every i, night in nights { result[i] == (mix_key(night, names), night.score) }

  nights.map(night => (mix_key(night, names), night.score))
}

// A mix with too few nights goes last, so that one bad night can't top the list.
fn group_by_mix(nights: [(MixKey, Score)]) -> List<Mix> {
  claim every mix in result {
    its_nights = nights.filter(night => night.0 == (mix.activities, mix.unrecorded))
    mix.night_count == its_nights.size
      and mix.average == scale.average(its_nights.map(night => night.1))
  }

  claim result.sum(mix => mix.night_count) == nights.size
  claim result.all_distinct(mix => (mix.activities, mix.unrecorded))
  claim every i in 1..result.size {
    (first, second) = (result[i - 1], result[i])
    if (first.night_count < 3) == (second.night_count < 3) {
      first.average >= second.average
    } else {
      second.night_count < 3
    }
  }

  groups = nights.group_by(night => night.0)
  unsorted = groups.map((key, its_nights) => Mix {
    activities: key.0,
    unrecorded: key.1,
    night_count: its_nights.size,
    average: scale.average(its_nights.map(night => night.1)) else never,
  })

  proof sum_by_groups(nights, night => night.0, groups, _ => 1)
  prove groups.entry_list().sum(entry => entry.value.size) == nights.size by {
    sum_same(groups.entry_list(), entry => entry.value.size, entry => entry.value.sum(_ => 1))
  }

  prove identical(
    unsorted.map(mix => mix.night_count),
    groups.entry_list().map(entry => entry.value.size),
  )
  prove unsorted.sum(mix => mix.night_count) == nights.size
  prove unsorted.all_distinct(mix => (mix.activities, mix.unrecorded))
  unsorted.sorted_by(mix => (mix.night_count < comparison.min_nights, -mix.average))
}
