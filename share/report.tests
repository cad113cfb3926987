import random
import ./comparison { night }

// Nights with one wind, on which an activity gave this score when it ran, and 1.0 when it didn't.
fn with_and_without(wind: Wind, activity: Text, score: Score, count: Size) -> List<Night> {
  List.filled(count, night(wind, score, ran: [activity]))
    + List.filled(count, night(wind, 10, idle: [activity]))
}

test "clear patterns lead, and then the worst sleep" {
  nights = with_and_without(:north, "Drilling", 30, 6)
    + with_and_without(:east, "Trains", 50, 3)
    + with_and_without(:calm, "Crushing", 40, 5)
    + with_and_without(:south, "Dozers", 50, 2)
    + with_and_without(:west, "Trucks", 14, 9)
  expect of(nights).worst().map(it => it.activity) == ["Crushing", "Drilling", "Trains"]
}

// Neither the names nor the averages are in this order.
test "within a wind, worse sleep leads, and a comparison with too few nights goes last" {
  nights = with_and_without(:west, "Blasting", 50, 2)
    + with_and_without(:west, "Crushing", 14, 3)
    + List.filled(6, night(:west, 10, ran: ["Dozers"]))
    + List.filled(6, night(:west, 40, idle: ["Dozers"]))
    + List.filled(3, night(:west, 45, ran: ["Fans"]))
    + List.filled(3, night(:west, 45, idle: ["Fans"]))
    + with_and_without(:west, "Trains", 30, 3)
    + with_and_without(:west, "Trucks", 20, 6)
  expect wind_report(nights, :west).comparisons.map(it => it.activity)
    == ["Trucks", "Trains", "Dozers", "Fans", "Crushing", "Blasting"]
}

test "mixes are grouped within a wind, and one with few nights goes last" {
  nights = List.filled(3, night(:west, 20, ran: ["Crushing"], idle: ["Trains"]))
    + [
      night(:west, 50, idle: ["Crushing", "Trains"]),
      night(:east, 10, ran: ["Crushing", "Trains"]),
    ]
    + List.filled(2, night(:west, 40, ran: ["Trains", "Crushing"]))
    + [night(:west, 50, ran: ["Crushing", "Trains"])]
  expect wind_report(nights, :west).mixes == [
    Mix { activities: ["Crushing", "Trains"], unrecorded: [], night_count: 3, average: 43 },
    Mix { activities: ["Crushing"], unrecorded: [], night_count: 3, average: 20 },
    Mix { activities: [], unrecorded: [], night_count: 1, average: 50 },
  ]
}

test "a mix doesn't take an unrecorded activity for one that didn't run" {
  nights = [
    night(:west, 50, ran: ["Crushing"]),
    night(:west, 20, ran: ["Crushing"], idle: ["Trains"]),
  ]
  expect wind_report(nights, :west).mixes == [
    Mix { activities: ["Crushing"], unrecorded: ["Trains"], night_count: 1, average: 50 },
    Mix { activities: ["Crushing"], unrecorded: [], night_count: 1, average: 20 },
  ]
}

test "every night is either counted once or said to be left out" (nights: List<Night>) {
  found = of(nights)
  expect found.night_count() + found.unrated + found.unlogged == nights.size
  expect found.winds.all(it => it.mixes.sum(mix => mix.night_count) == it.night_count)
}

// If the work grows too fast, this goes over a test's time limit.
test "the findings for five years of a hundred activities come in time" {
  var rng = random.new(1)
  names = List.filled_by(100, i => Text("Activity {i}"))
  nights = List.filled_by(5 * 365, i => {
    ran = names.filter(_ => rng.below(2) == 0)
    idle = names.filter(name => not ran.has(name))
    score = if ran.has("Activity 7") { 40 } else { 10 + i % 5 }
    night(Wind.all[i % 9], score, ran: ran, idle: idle)
  })

  expect of(nights).worst()[..9].all(found => found.activity == "Activity 7")
}

// What a reader would take from the top of the whole report.
pub fn read_off(whole: Report) -> Headline? {
  worst = whole.worst()
  first = try worst.first()
  :worse(gap) = first.verdict else never
  if not first.is_clear { return none }
  Headline {
    wind: first.wind,
    activity: first.activity,
    gap,
    nights_with: first.running.nights.size,
    nights_without: first.idle.nights.size,
  }
}

test "a headline is the worst clear pattern, and of equals, the one that's listed first" {
  by_chance = with_and_without(:north, "Trains", 50, 3)
  expect headline(by_chance) is none and headline([]) is none

  nights = by_chance
    + with_and_without(:north, "Dozers", 30, 9)
    + with_and_without(:west, "Blasting", 40, 6)
    + with_and_without(:east, "Fans", 40, 6)
    + with_and_without(:east, "Crushing", 40, 5)
    + [night(:east, 10, idle: ["Crushing"])]
  expect headline(nights)
    == Headline { wind: :east, activity: "Crushing", gap: 30, nights_with: 5, nights_without: 6 }
  expect headline(nights) == read_off(of(nights))
}

// Nights in one wind that record one activity. There are few kinds, so that findings often tie.
data Spell { is_calm: Bool, is_crushing: Bool, with_it: Level, without_it: Level, count: SpellSize }
type Level = Int where 1 <= it <= 3
type SpellSize = Int where 2 <= it <= 6

test "a headline is what heads the whole report" (spells: [Spell?; 5], others: List<Night>) {
  nights = others + spells.filter_map(it => it).flat_map(spell => {
    wind = if spell.is_calm { Wind.calm } else { :west }
    activity: Text = if spell.is_crushing { "Crushing" } else { "Trains" }
    List.filled(spell.count, night(wind, 10 + spell.with_it * 10, ran: [activity]))
      + List.filled(spell.count + 1, night(wind, spell.without_it * 10, idle: [activity]))
  })

  expect headline(nights) == read_off(of(nights))
}
