// The statistical test behind "Clear pattern".
import ./comparison { Dot }
import ./scale { Score }

// The Mann-Whitney test at 2.5 standard deviations, corrected for ties but not for continuity.
// It's squared and multiplied out to stay exact, which takes it past an Int within five years.
pub fn passes(worse: [Dot], better: [Dot]) -> Bool {
  lead: i128 = worse.sum(dot => {
    better.count(other => other.score < dot.score) - better.count(other => other.score > dot.score)
  })

  var tied = Map<Score, i128>()
  for dot in worse + better { tied.get_or_insert(dot.score, 0) += 1 }

  (m, n) = (i128(worse.size), i128(better.size))
  total = m + n
  untied = total * total * total - tied.values().sum(count => count * count * count)
  lead > 0 and 12 * lead * lead * total * (total - 1) >= 25 * m * n * untied
}
