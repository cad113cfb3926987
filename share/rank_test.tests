import random
import ./helpers { compared, spell }
import ./scale { Score }

test "tied scores don't hide a strong pattern" {
  found = compared(spell(:west, List.filled(5, 50) + List.filled(5, 10), List.filled(30, 10)))
  expect found.verdict == :worse(20) and found.is_clear
  expect compared(spell(:west, List.filled(4, 40), List.filled(4, 20))).is_clear
  expect not compared(spell(:west, List.filled(3, 40), List.filled(4, 20))).is_clear
}

// The textbook Mann-Whitney score, from ranks in which ties share their places. It's positive if
// `first` has the worse sleep. The variance comes from the ranks themselves, which allows for ties.
fn standard_deviations(first: [Score], second: [Score]) -> F64 {
  all = first + second

  // Each is twice the distance from the middle rank, which keeps it whole.
  ranks = all.map(score => all.count(it => it < score) - all.count(it => it > score))
  excess = F64(ranks[..first.size].sum())
  spread = F64(first.size * second.size * ranks.sum(rank => rank * rank))
  distance = (excess * excess * F64(all.size * (all.size - 1)) / spread).sqrt()
  if excess < 0.0 { -distance } else { distance }
}

test "the textbook test gives the figures that were worked out by hand" {
  found = [
    standard_deviations(List.filled(5, 50) + List.filled(5, 10), List.filled(30, 10)),
    standard_deviations(List.filled(4, 40), List.filled(4, 20)),
    standard_deviations(List.filled(3, 40), List.filled(4, 20)),
    standard_deviations([50, 10, 10], List.filled(30, 10)),
  ]
  expect found.map(it => it.to_fixed(2)) == ["4.09", "2.65", "2.45", "3.16"]
}

fn should_be_clear(worse: [Score], better: [Score]) -> Bool {
  standard_deviations(worse, better) >= 2.5
    and worse.count(score => better.any(other => score > other)) >= 3
    and better.count(score => worse.any(other => score < other)) >= 3
}

// A side has anything from one score, as a household's often does, to scores that hardly repeat.
fn drawn_side(edit rng: random.Rng) -> List<Score> {
  (usual, odd_one_in) = (10 + 10 * rng.below(5), 1 + rng.below(8))
  step = [1, 5, 10, 40][rng.below(4)]
  List.filled_by(3 + rng.below(30), _ => {
    if rng.below(odd_one_in) == 0 { 10 + step * rng.below(40 / step + 1) } else { usual }
  })
}

test "a clear pattern is 2.5 deviations out, and has three nights that stand out on each side" (
  seed: u32,
) {
  var rng = random.new(seed)
  for _ in 0..20 {
    running = drawn_side(edit rng)
    idle = drawn_side(edit rng)
    found = compared(spell(:west, running, idle))
    expect found.is_clear == match found.verdict {
      :worse(_) => should_be_clear(running, idle)
      :better(_) => should_be_clear(idle, running)
      else => false
    }
  }
}

test "allowing for ties never unclears a pattern that's clear without it" (seed: u32) {
  var rng = random.new(seed)
  for _ in 0..20 {
    running = drawn_side(edit rng)
    idle = drawn_side(edit rng)
    (m, n) = (running.size, idle.size)
    lead = running.sum(score => idle.count(it => it < score) - idle.count(it => it > score))
    found = compared(spell(:west, running, idle))
    leans_that_way = if lead > 0 { found.verdict is :worse(_) } else { found.verdict is :better(_) }
    if leans_that_way and 12 * lead * lead >= 25 * m * n * (m + n + 1) { expect found.is_clear }
  }
}

test "ten years of nights in one wind can be compared" {
  expect compared(spell(:west, List.filled(5 * 365, 50), List.filled(5 * 365, 10))).is_clear
}
