import ./helpers { compared, night, spell }

test "unrated, unlogged and unrecorded nights, and other winds, are on neither side" {
  others = [
    night(:west, none, ran: ["Crushing"]),
    night(:west, none, idle: ["Crushing"]),
    night(:west, 10, ran: ["Drilling"]),
    night(:north_west, 10, ran: ["Crushing"]),
    Night { date: Date.from_day_number(0), conditions: none, score: 10, is_logged_late: false },
  ]
  found = compared(spell(:west, [40, 50, 40], [20, 10, 20, 20]) + others)
  expect found.running.average == 43 and found.running.nights.size == 3
  expect found.idle.average == 18 and found.idle.nights.size == 4
  expect found.verdict == :worse(25)
}

test "an activity isn't blamed for mostly running in a bad wind" {
  bad_wind = spell(:west, [40, 40, 40, 40, 40, 40], [40, 40, 40])
  good_wind = spell(:east, [10; 3], [10; 9])
  expect compared(bad_wind + good_wind, wind: each(:west, :east)).verdict == :about_the_same
}

test "a verdict needs three nights on each side, and half a point between them" {
  expect compare([], :west, "Crushing").verdict == :too_few_nights
  expect compared(spell(:west, [50, 50], [10, 10, 10])).verdict == :too_few_nights
  expect compared(spell(:west, [50, 50, 50], [10, 10])).verdict == :too_few_nights
  expect compared(spell(:west, [24, 24, 24], [20, 20, 20])).verdict == :about_the_same
  expect compared(spell(:west, [25, 25, 25], [20, 20, 20])).verdict == :worse(5)
  expect compared(spell(:west, [15, 15, 15], [20, 20, 20])).verdict == :better(5)
}

test "a pattern is clear only when enough nights agree" {
  (bad, good): (List<Score>, List<Score>) = (List.filled(5, 40), List.filled(5, 20))
  expect compared(spell(:west, bad, good)).is_clear and compared(spell(:west, good, bad)).is_clear
  expect not compared(spell(:west, [40, 41, 42, 43], [20, 21, 22, 23, 24])).is_clear
  mixed = compared(spell(:west, [50, 50, 50, 10, 10, 30], [20, 20, 20, 40, 20, 20]))
  expect mixed.verdict == :worse(10) and not mixed.is_clear
}

test "one odd night on either side doesn't make a pattern" {
  one_bad = compared(spell(:west, [50, 10, 10], List.filled(30, 10)))
  one_good = compared(spell(:west, List.filled(30, 50), [10, 50, 50]))
  expect [one_bad, one_good].all(found => found.verdict == :worse(13) and not found.is_clear)
}
