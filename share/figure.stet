// One figure for each activity, which sums up its comparisons in all the winds.
import fields
import ./comparison { Comparison, Verdict }
import ./report { Report }

// The counts are of the nights that the verdict rests on, so with too few nights they're all 0.
pub data Figure {
  activity: Text,
  verdict: Verdict,
  nights_with: Int,
  nights_without: Int,
  logged_late: Int,
}

pub Figure is fields.Fields

pub fn all_in(whole: Report) -> List<Figure> {
  compared = whole.winds.flat_map(it => it.comparisons)
  names = Set.of(compared.map(found => found.activity)).keys()
  names.map(name => figure_for(name, compared)).sorted_by(rank)
}

// Pooling the winds' nights would blame an activity for mostly running in a bad wind, so this
// averages the gaps that were found within each. A wind with too few nights has none to give.
fn figure_for(activity: Str, compared: [Comparison]) -> Figure {
  counted =
    compared.filter(found => found.activity == activity and found.verdict != :too_few_nights)
  nights_with = counted.sum(found => found.running.nights.size)
  total = counted.sum(found => gap_in(found) * found.running.nights.size)
  Figure {
    activity,
    verdict: if nights_with == 0 {
      :too_few_nights
    } else {
      comparison.verdict_on(rounded(total, nights_with))
    },
    nights_with,
    nights_without: counted.sum(found => found.idle.nights.size),
    logged_late: counted.sum(found => found.late_count()),
  }
}

// A verdict of "about the same" has a gap too, which is under half a point.
fn gap_in(found: Comparison) -> Int {
  (found.running.average else panic("no nights with it"))
    - (found.idle.average else panic("no nights without it"))
}

// Halves go away from zero, so that worse and better are rounded alike.
fn rounded(total: Int, count: Int) -> Int {
  size = (2 * total.abs() + count) / (2 * count)
  if total < 0 { -size } else { size }
}

fn rank(figure: Figure) -> (Int, Int, Text) {
  match figure.verdict {
    :worse(gap) => (0, -gap, figure.activity)
    :about_the_same => (1, 0, figure.activity)
    :better(gap) => (2, gap, figure.activity)
    :too_few_nights => (3, 0, figure.activity)
  }
}
