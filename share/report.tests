import random
import ./comparison { night }

// Nights with one wind, on which an activity gave this score when it ran, and 1.0 when it didn't.
fn with_and_without(wind: Wind, activity: Text, score: Score, count: Size) -> List<Night> {
  List.filled(count, night(wind, score, ran: [activity]))
    + List.filled(count, night(wind, 10, idle: [activity]))
}

test "clear patterns lead, and then the worst sleep" {
  nights = with_and_without(:north, "Drilling", 30, 6)
    + with_and_without(:east, "Trains", 50, 3)
    + with_and_without(:calm, "Crushing", 40, 5)
    + with_and_without(:south, "Dozers", 50, 2)
    + with_and_without(:west, "Trucks", 14, 9)
  expect of(nights).worst().map(it => it.activity) == ["Crushing", "Drilling", "Trains"]
}

// Neither the names nor the averages are in this order.
test "within a wind, worse sleep leads, and a comparison with too few nights goes last" {
  nights = with_and_without(:west, "Blasting", 50, 2)
    + with_and_without(:west, "Crushing", 14, 3)
    + List.filled(6, night(:west, 10, ran: ["Dozers"]))
    + List.filled(6, night(:west, 40, idle: ["Dozers"]))
    + List.filled(3, night(:west, 45, ran: ["Fans"]))
    + List.filled(3, night(:west, 45, idle: ["Fans"]))
    + with_and_without(:west, "Trains", 30, 3)
    + with_and_without(:west, "Trucks", 20, 6)
  expect wind_report(nights, :west).comparisons.map(it => it.activity)
    == ["Trucks", "Trains", "Dozers", "Fans", "Crushing", "Blasting"]
}

test "mixes are grouped within a wind, and one with few nights goes last" {
  nights = List.filled(3, night(:west, 20, ran: ["Crushing"], idle: ["Trains"]))
    + [
      night(:west, 50, idle: ["Crushing", "Trains"]),
      night(:east, 10, ran: ["Crushing", "Trains"]),
    ]
    + List.filled(2, night(:west, 40, ran: ["Trains", "Crushing"]))
    + [night(:west, 50, ran: ["Crushing", "Trains"])]
  expect wind_report(nights, :west).mixes == [
    Mix { activities: ["Crushing", "Trains"], unrecorded: [], night_count: 3, average: 43 },
    Mix { activities: ["Crushing"], unrecorded: [], night_count: 3, average: 20 },
    Mix { activities: [], unrecorded: [], night_count: 1, average: 50 },
  ]
}

test "a mix doesn't take an unrecorded activity for one that didn't run" {
  nights = [
    night(:west, 50, ran: ["Crushing"]),
    night(:west, 20, ran: ["Crushing"], idle: ["Trains"]),
  ]
  expect wind_report(nights, :west).mixes == [
    Mix { activities: ["Crushing"], unrecorded: ["Trains"], night_count: 1, average: 50 },
    Mix { activities: ["Crushing"], unrecorded: [], night_count: 1, average: 20 },
  ]
}

test "every night is either counted once or said to be left out" (nights: List<Night>) {
  found = of(nights)
  expect found.night_count() + found.unrated + found.unlogged == nights.size
  expect found.winds.all(it => it.mixes.sum(mix => mix.night_count) == it.night_count)
}

// If the work grows too fast, this goes over a test's time limit.
test "the findings for five years of a hundred activities come in time" {
  var rng = random.new(1)
  names = List.filled_by(100, i => Text("Activity {i}"))
  nights = List.filled_by(5 * 365, i => {
    ran = names.filter(_ => rng.below(2) == 0)
    idle = names.filter(name => not ran.has(name))
    score = if ran.has("Activity 7") { 40 } else { 10 + i % 5 }
    night(Wind.all[i % 9], score, ran: ran, idle: idle)
  })

  expect of(nights).worst()[..9].all(found => found.activity == "Activity 7")
}
