import ./report

test "the findings recover the causes that the example was made from" {
  clear = report.of(nights()).worst().filter(found => found.is_clear)
  expect clear.map(found => "{found.activity} {found.wind.short} {found.lookalikes.join(", ")}")
    == [
      "Crushing NW Haul trucks",
      "Haul trucks NW Crushing",
      "Train loading Calm ",
      "Train loading S ",
    ]
}
