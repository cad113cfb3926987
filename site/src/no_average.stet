import ../../share/scale

// The page isn't told which reason applies, so it always gives both.
pub view WhyNoAverage() {
  "An area has no average for a night if fewer than {scale.min_households} of its households rated it, or if it's withheld so that nobody can work out what one or two households said."
}
