import random
import ./helpers { night, spell }

fn compared(nights: [Night], wind: Wind = :west, activity: Str = "Crushing") -> Comparison {
  copy (compare_all(nights, wind).first_where(it => it.activity == activity)
    else panic("not compared"))
}

test "unrated, unlogged and unrecorded nights, and other winds, are on neither side" {
  others = [
    night(:west, none, ran: ["Crushing"]),
    night(:west, none, idle: ["Crushing"]),
    night(:west, 10, ran: ["Drilling"]),
    night(:north_west, 10, ran: ["Crushing"]),
    Night { date: Date.from_day_number(0), conditions: none, score: 10, is_logged_late: false },
  ]
  found = compared(spell(:west, [40, 50, 40], [20, 10, 20, 20]) + others)
  expect found.running.average == 43 and found.running.nights.size == 3
  expect found.idle.average == 18 and found.idle.nights.size == 4
  expect found.verdict == :worse(25)
}

test "an activity isn't blamed for mostly running in a bad wind" {
  bad_wind = spell(:west, [40, 40, 40, 40, 40, 40], [40, 40, 40])
  good_wind = spell(:east, [10; 3], [10; 9])
  expect compared(bad_wind + good_wind, wind: each(:west, :east)).verdict == :about_the_same
}

test "a verdict needs three nights on each side, and half a point between them" {
  expect compare([], [], :west, "Crushing").verdict == :too_few_nights
  expect compared(spell(:west, [50, 50], [10, 10, 10])).verdict == :too_few_nights
  expect compared(spell(:west, [50, 50, 50], [10, 10])).verdict == :too_few_nights
  expect compared(spell(:west, [24, 24, 24], [20, 20, 20])).verdict == :about_the_same
  expect compared(spell(:west, [25, 25, 25], [20, 20, 20])).verdict == :worse(5)
  expect compared(spell(:west, [15, 15, 15], [20, 20, 20])).verdict == :better(5)
}

test "a pattern is clear only when enough nights agree" {
  (bad, good): (List<Score>, List<Score>) = (List.filled(5, 40), List.filled(5, 20))
  expect compared(spell(:west, bad, good)).is_clear and compared(spell(:west, good, bad)).is_clear
  expect not compared(spell(:west, [40, 41, 42, 43], [20, 21, 22, 23, 24])).is_clear
  mixed = compared(spell(:west, [50, 50, 50, 10, 10, 30], [20, 20, 20, 40, 20, 20]))
  expect mixed.verdict == :worse(10) and not mixed.is_clear
}

test "tied scores don't hide a strong pattern" {
  found = compared(spell(:west, List.filled(5, 50) + List.filled(5, 10), List.filled(30, 10)))
  expect found.verdict == :worse(20) and found.is_clear
  expect compared(spell(:west, List.filled(4, 40), List.filled(4, 20))).is_clear
  expect not compared(spell(:west, List.filled(3, 40), List.filled(4, 20))).is_clear
}

test "one odd night on either side doesn't make a pattern" {
  one_bad = compared(spell(:west, [50, 10, 10], List.filled(30, 10)))
  one_good = compared(spell(:west, List.filled(30, 50), [10, 50, 50]))
  expect [one_bad, one_good].all(found => found.verdict == :worse(13) and not found.is_clear)
}

test "an activity that comes and goes with another is pointed out, and one that always runs isn't" {
  both = night(:west, 40, ran: ["Crushing", "Trucks", "Fans"])
  neither = night(:west, 10, ran: ["Fans"], idle: ["Crushing", "Trucks"])
  alone = night(:west, 40, ran: ["Crushing", "Fans"], idle: ["Trucks"])
  usual = List.filled(4, both) + List.filled(3, neither)
  expect compared(usual + [alone]).lookalikes == ["Trucks"]
  expect compared(usual + [alone], activity: "Trucks").lookalikes == ["Crushing"]
  expect compared(usual + [alone, alone]).lookalikes.is_empty()
}

// The textbook Mann-Whitney score, from ranks in which ties share their places. It's positive if
// `first` has the worse sleep. The variance comes from the ranks themselves, which allows for ties.
fn standard_deviations(first: [Score], second: [Score]) -> F64 {
  all = first + second

  // Each is twice the distance from the middle rank, which keeps it whole.
  ranks = all.map(score => all.count(it => it < score) - all.count(it => it > score))
  excess = F64(ranks[..first.size].sum())
  spread = F64(first.size * second.size * ranks.sum(rank => rank * rank))
  distance = (excess * excess * F64(all.size * (all.size - 1)) / spread).sqrt()
  if excess < 0.0 { -distance } else { distance }
}

test "the textbook test gives the figures that were worked out by hand" {
  found = [
    standard_deviations(List.filled(5, 50) + List.filled(5, 10), List.filled(30, 10)),
    standard_deviations(List.filled(4, 40), List.filled(4, 20)),
    standard_deviations(List.filled(3, 40), List.filled(4, 20)),
    standard_deviations([50, 10, 10], List.filled(30, 10)),
  ]
  expect found.map(it => it.to_fixed(2)) == ["4.09", "2.65", "2.45", "3.16"]
}

fn should_be_clear(worse: [Score], better: [Score]) -> Bool {
  standard_deviations(worse, better) >= 2.5
    and worse.count(score => better.any(other => score > other)) >= 3
    and better.count(score => worse.any(other => score < other)) >= 3
}

// A side has anything from one score, as a household's often does, to scores that hardly repeat.
fn drawn_side(edit rng: random.Rng) -> List<Score> {
  (usual, odd_one_in) = (10 + 10 * rng.below(5), 1 + rng.below(8))
  step = [1, 5, 10, 40][rng.below(4)]
  List.filled_by(3 + rng.below(30), _ => {
    if rng.below(odd_one_in) == 0 { 10 + step * rng.below(40 / step + 1) } else { usual }
  })
}

test "a clear pattern is 2.5 deviations out, and has three nights that stand out on each side" (
  seed: u32,
) {
  var rng = random.new(seed)
  for _ in 0..20 {
    running = drawn_side(edit rng)
    idle = drawn_side(edit rng)
    found = compared(spell(:west, running, idle))
    expect found.is_clear == match found.verdict {
      :worse(_) => should_be_clear(running, idle)
      :better(_) => should_be_clear(idle, running)
      else => false
    }
  }
}

test "allowing for ties never unclears a pattern that's clear without it" (seed: u32) {
  var rng = random.new(seed)
  for _ in 0..20 {
    running = drawn_side(edit rng)
    idle = drawn_side(edit rng)
    (m, n) = (running.size, idle.size)
    lead = running.sum(score => idle.count(it => it < score) - idle.count(it => it > score))
    found = compared(spell(:west, running, idle))
    leans_that_way = if lead > 0 { found.verdict is :worse(_) } else { found.verdict is :better(_) }
    if leans_that_way and 12 * lead * lead >= 25 * m * n * (m + n + 1) { expect found.is_clear }
  }
}

test "ten years of nights in one wind can be compared" {
  expect compared(spell(:west, List.filled(5 * 365, 50), List.filled(5 * 365, 10))).is_clear
}

test "an unrecorded activity isn't taken to have rested along with another" {
  both = night(:west, 40, ran: ["Crushing", "Trucks"])
  unknown = night(:west, 10, idle: ["Crushing"])
  expect compared(List.filled(4, both) + List.filled(4, unknown)).lookalikes.is_empty()
}
