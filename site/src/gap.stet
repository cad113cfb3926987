// How a gap between two averages is worded, wherever it's shown. It's in tenths of a point.
import ../../share/scale { in_points }

pub fn points_worse(gap: Size) -> Text { "{in_points(gap)} points worse" }

pub fn points_better(gap: Size) -> Text { "{in_points(gap)} points better" }
