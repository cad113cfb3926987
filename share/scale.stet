// The scale that households rate a night on.

pub table Rating | points: Int | label: Str   | meaning: Str {
  peaceful       | 1           | "Peaceful"   | "Didn't notice the mine"
  noticeable     | 2           | "Noticeable" | "Heard it, but slept well"
  restless       | 3           | "Restless"   | "Woke once or twice"
  broken         | 4           | "Broken"     | "Woke again and again"
  sleepless      | 5           | "Sleepless"  | "Hardly slept at all"
}

// A night's average is shown only if at least this many households rated it.
pub const min_households = 3

// A place on the scale, in tenths of a point, so that 10 is peaceful and 50 is sleepless.
pub type Score = Int where 10 <= it <= 50

pub fn Rating.score(self) -> Score {
  // Other claims call this, so only this one would notice a slip in the table.
  claim result == match self {
    :peaceful => 10
    :noticeable => 20
    :restless => 30
    :broken => 40
    :sleepless => 50
  }

  @points * 10
}

// The mean, to the nearest tenth of a point. With nothing to go on there's no score at all.
pub fn average(scores: [Score]) -> Score? {
  claim (result is none) == scores.is_empty()
  claim if result is some(mean) {
    -scores.size < 2 * (mean * scores.size - scores.sum()) <= scores.size
  }

  // A night never looks quieter than everyone said it was, or louder.
  claim if result is some(mean) {
    scores.any(it => it <= mean) and scores.any(it => it >= mean)
  }

  if scores.is_empty() { return none }
  (2 * scores.sum() + scores.size) / (2 * scores.size)
}

expect average([]) is none
expect average([10, 10, 50]) == 23 and average([10, 50, 50]) == 37 and average([21, 22]) == 22

pub table nearest(score: Score) -> Rating {
  10..=14 => :peaceful
  15..=24 => :noticeable
  25..=34 => :restless
  35..=44 => :broken
  else    => :sleepless
}

expect Rating.all.all(rating => nearest(rating.score()) == rating)

// A score, or a gap between two, as in "3.5".
pub fn in_points(tenths: Size) -> Text { "{tenths / 10}.{tenths % 10}" }
