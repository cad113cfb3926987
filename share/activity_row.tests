import random
import ./comparison { Night }
import ./conditions { Wind }
import ./helpers { night, spell }
import ./scale { Score }

// Each row's verdict, and its nights with the activity and without.
fn rows(nights: [Night]) -> List<(Verdict, Int, Int)> {
  all_in(report.of(nights)).map(it => (it.verdict, it.nights_with, it.nights_without))
}

test "with one wind, a figure is the gap between the averages that its comparison shows" {
  expect rows(spell(:west, [40, 40, 40], [20, 20, 20])) == [(:worse(20), 3, 3)]

  // The averages are 3.3 and 2.7, though the exact gap is nearer to 0.7.
  expect rows(spell(:west, [40, 40, 20], [40, 20, 20])) == [(:worse(6), 3, 3)]
}

test "a wind counts once for each night that the activity ran in it" {
  westerly = spell(:west, [40, 40, 40], [20, 20, 20])
  expect rows(westerly + spell(:calm, [30, 30, 30], [20, 20, 20])) == [(:worse(15), 6, 6)]

  // That's (3 * 2.0 + 9 * 0.4) / 12.
  expect rows(westerly + spell(:calm, List.filled(9, 24), List.filled(4, 20)))
    == [(:worse(8), 12, 7)]
  expect rows(westerly + spell(:calm, [20, 20, 20], [40, 40, 40])) == [(:about_the_same, 6, 6)]
}

test "an activity isn't blamed for mostly running in a bad wind" {
  bad_wind = spell(:west, List.filled(9, 40), List.filled(3, 40))
  good_wind = spell(:east, List.filled(3, 10), List.filled(9, 10))
  expect rows(bad_wind + good_wind) == [(:about_the_same, 12, 12)]
}

test "a wind with too few nights adds nothing to a figure or its counts, and several don't add up" {
  thin = spell(:north, [50, 50], [10, 10, 10])
    + spell(:east, [50, 50, 50], [10, 10])
    + spell(:south, [50, 50, 50], [])
    + spell(:calm, [], [10, 10, 10])
  expect rows(thin) == [(:too_few_nights, 0, 0)]
  expect rows(thin + spell(:west, [30, 30, 30], [20, 20, 20, 20])) == [(:worse(10), 3, 4)]
}

test "a figure is rounded alike both ways, and then judged against half a point" {
  (score, other, verdict): (Score, Score, Verdict) = each(
    (34, 35, Verdict.worse(5)),
    (26, 25, Verdict.better(5)),
    (33, 35, Verdict.about_the_same),
    (27, 25, Verdict.about_the_same),
  )
  nights = spell(:west, List.filled(3, score), [30, 30, 30])
    + spell(:calm, List.filled(3, other), [30, 30, 30])
  expect rows(nights) == [(verdict, 6, 6)]
}

// Fans are nearer to worse than Dozers are, but neither row shows that.
test "worse leads, then about the same, better and too few nights, and ties go by name" {
  scores: List<(Text, Score)> = [
    ("Blasting", 10), ("Fans", 34), ("Trucks", 40), ("Pumps", 20), ("Dozers", 26), ("Trains", 50),
    ("Crushing", 40), ("Graders", 20),
  ]
  nights = spell(:north, [50], [], activity: "Welding")
    + scores.flat_map(((name, score)) => {
      spell(:west, List.filled(3, score), [30, 30, 30], activity: name)
    })
    + spell(:calm, [], [10], activity: "Augers")
  expect all_in(report.of(nights)).map(it => it.activity) == [
    "Trains", "Crushing", "Trucks", "Dozers", "Fans", "Graders", "Pumps", "Blasting", "Augers",
    "Welding",
  ]
}

test "a row has its own clear patterns of worse sleep, with the worst sleep first" {
  nights = spell(:east, [30; 4], [10; 4])
    + spell(:west, [50; 5], [40; 4])
    + spell(:calm, [10; 4], [30; 4])
    + spell(:north, [50; 3], [10; 3])
    + spell(:south, [50; 4], [10; 4], activity: "Trains")
  expect all_in(report.of(nights)).map(row => row.clear_patterns.map(it => (it.wind, it.gap)))
    == [[(:south, 40)], [(:west, 10), (:east, 20)]]
}

test "an activity that no counted night records has no row" {
  expect rows([]).is_empty()
  expect rows([night(:west, 40), night(:west, none, ran: ["Crushing"])]).is_empty()
}

// Works a row out night by night, with no report, apart from its clear patterns. Each night that
// the activity ran is given its own wind's gap.
fn by_hand(nights: [Night], activity: Str) -> Row {
  var gaps = List<Int>(), nights_without = 0, logged_late = 0
  for wind in Wind.all {
    [running, idle] = [true, false].map(ran => {
      nights.filter(it => {
        it.score is not none
          and it.conditions is some(logged)
          and logged.wind == wind
          and logged.did_run.get(activity) == ran
      })
    }) else never

    if running.size < 3 or idle.size < 3 { continue }
    for _ in running { gaps.push(mean(scores_of(running)) - mean(scores_of(idle))) }
    nights_without += idle.size
    logged_late += (running + idle).count(it => it.is_logged_late)
  }

  verdict: Verdict = if gaps.is_empty() {
    :too_few_nights
  } else {
    match mean(gaps) {
      -4..=4 => :about_the_same
      gap if gap > 0 => :worse(gap)
      gap => :better(-gap)
    }
  }

  unrecorded =
    nights.count(it => it.score is not none and it.conditions?.did_run.has(activity) == false)
  Row {
    activity,
    verdict,
    clear_patterns: [],
    nights_with: gaps.size,
    nights_without,
    logged_late,
    unrecorded,
  }
}

fn scores_of(nights: [Night]) -> List<Int> { nights.map(it => Int(it.score else never)) }

fn mean(values: [Int]) -> Int {
  (F64(values.sum()) / F64(values.size)).round().to_int() else never
}

// Some nights are unrated, unlogged or logged late, and some leave an activity unrecorded.
test "each figure is what's worked out by hand from the nights" (seed: u32) {
  var rng = random.new(seed)
  names: List<Text> = ["Crushing", "Drilling", "Trains"]
  nights = List.filled_by(rng.below(90), _ => {
    recorded = names.filter(_ => rng.below(6) > 0)
    ran = recorded.filter(_ => rng.below(2) == 0)
    score = 20
      + rng.below(21)
      + 10 * (ran.count(it => it == "Crushing") - ran.count(it => it == "Trains"))
    drawn = night(
      [Wind.west, :west, :west, :calm, :calm, :north][rng.below(6)],
      if rng.below(8) > 0 { score } else { none },
      ran: ran,
      idle: recorded.filter(name => not ran.has(name)),
    )
    Night {
      ..drawn,
      conditions: if rng.below(8) > 0 { drawn.conditions } else { none },
      is_logged_late: rng.below(5) == 0,
    }
  })

  expect all_in(report.of(nights))
      .map(row => Row { ..row, clear_patterns: [] })
      .sorted_by(it => it.activity)
    == names
      .filter(
        name => nights.any(it => it.score is not none and it.conditions?.did_run.has(name) == true)
      )
      .map(name => by_hand(nights, name))
}
