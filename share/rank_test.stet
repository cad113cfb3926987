// The statistical test behind "Clear pattern".
import ./comparison { Dot }

// The Mann-Whitney test at 2.5 standard deviations, corrected for ties but not for continuity.
// It's squared and multiplied out to stay exact, which takes it past an Int within five years.
pub fn passes(worse: [Dot], better: [Dot]) -> Bool {
  (worse_at, better_at) = (counts_by_score(worse), counts_by_score(better))
  (m, n) = (i128(worse.size), i128(better.size))
  total = m + n

  // `lead` is how many more pairs of nights go the worse side's way than the other. Going by score
  // saves looking at every pair, which "Area by area" has no time for.
  var lead: i128 = 0, untied = total * total * total, below: i128 = 0
  for score, in_better in better_at {
    above = n - below - in_better
    lead += worse_at[score] * (below - above)
    tied = worse_at[score] + in_better
    untied -= tied * tied * tied
    below += in_better
  }

  lead > 0 and 12 * lead * lead * total * (total - 1) >= 25 * m * n * untied
}

fn counts_by_score(dots: [Dot]) -> List<i128> {
  var counts = List.filled(51, i128(0))
  for dot in dots { counts[dot.score] += 1 }
  counts
}
