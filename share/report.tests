import random
import ./helpers { night, spell }

test "clear patterns lead, and then the worst sleep" {
  nights = spell(:north, [30; 6], [10; 6], activity: "Drilling")
    + spell(:east, [50; 3], [10; 3], activity: "Trains")
    + spell(:calm, [40; 5], [10; 5], activity: "Crushing")
    + spell(:south, [50; 2], [10; 2], activity: "Dozers")
    + spell(:west, [14; 9], [10; 9], activity: "Trucks")
  expect of(nights).worst().map(it => it.activity) == ["Crushing", "Drilling", "Trains"]
}

// Neither the names nor the averages are in this order.
test "within a wind, worse sleep leads, and a comparison with too few nights goes last" {
  nights = spell(:west, [50; 2], [10; 2], activity: "Blasting")
    + spell(:west, [14; 3], [10; 3], activity: "Crushing")
    + spell(:west, [10; 6], [40; 6], activity: "Dozers")
    + spell(:west, [45; 3], [45; 3], activity: "Fans")
    + spell(:west, [30; 3], [10; 3], activity: "Trains")
    + spell(:west, [20; 6], [10; 6], activity: "Trucks")
  expect wind_report(nights, :west).comparisons.map(it => it.activity)
    == ["Trucks", "Trains", "Dozers", "Fans", "Crushing", "Blasting"]
}

test "mixes are grouped within a wind, and one with few nights goes last" {
  nights = List.filled(3, night(:west, 20, ran: ["Crushing"], idle: ["Trains"]))
    + [
      night(:west, 50, idle: ["Crushing", "Trains"]),
      night(:east, 10, ran: ["Crushing", "Trains"]),
    ]
    + List.filled(2, night(:west, 40, ran: ["Trains", "Crushing"]))
    + [night(:west, 50, ran: ["Crushing", "Trains"])]
  expect wind_report(nights, :west).mixes == [
    Mix { activities: ["Crushing", "Trains"], unrecorded: [], night_count: 3, average: 43 },
    Mix { activities: ["Crushing"], unrecorded: [], night_count: 3, average: 20 },
    Mix { activities: [], unrecorded: [], night_count: 1, average: 50 },
  ]
}

test "a mix doesn't take an unrecorded activity for one that didn't run" {
  nights = [
    night(:west, 50, ran: ["Crushing"]),
    night(:west, 20, ran: ["Crushing"], idle: ["Trains"]),
  ]
  expect wind_report(nights, :west).mixes == [
    Mix { activities: ["Crushing"], unrecorded: ["Trains"], night_count: 1, average: 50 },
    Mix { activities: ["Crushing"], unrecorded: [], night_count: 1, average: 20 },
  ]
}

test "every night is either counted once or said to be left out" (nights: List<Night>) {
  found = of(nights)
  expect found.night_count() + found.unrated + found.unlogged == nights.size
  expect found.winds.all(it => it.mixes.sum(mix => mix.night_count) == it.night_count)
}

// If the work grows too fast, this goes over a test's time limit.
test "the findings for five years of a hundred activities come in time" {
  var rng = random.new(1)
  names = List.filled_by(100, i => Text("Activity {i}"))
  nights = List.filled_by(5 * 365, i => {
    ran = names.filter(_ => rng.below(2) == 0)
    idle = names.filter(name => not ran.has(name))
    score = if ran.has("Activity 7") { 40 } else { 10 + i % 5 }
    night(Wind.all[i % 9], score, ran: ran, idle: idle)
  })

  expect of(nights).worst()[..9].all(found => found.activity == "Activity 7")
}

// What a reader would take from the top of the whole report.
pub fn read_off(whole: Report) -> ClearPattern? {
  worst = whole.worst()
  first = try worst.first()
  :worse(gap) = first.verdict else never
  if not first.is_clear { return none }
  ClearPattern {
    wind: first.wind,
    activity: first.activity,
    gap,
    nights_with: first.running.nights.size,
    nights_without: first.idle.nights.size,
  }
}

test "a headline is the worst clear pattern, and of equals, the one that's listed first" {
  by_chance = spell(:north, [50; 3], [10; 3], activity: "Trains")
  expect headline(by_chance) is none and headline([]) is none

  nights = by_chance
    + spell(:north, [30; 9], [10; 9], activity: "Dozers")
    + spell(:west, [40; 6], [10; 6], activity: "Blasting")
    + spell(:east, [40; 6], [10; 6], activity: "Fans")
    + spell(:east, [40; 5], [10; 6], activity: "Crushing")
  expect headline(nights) == ClearPattern {
    wind: :east,
    activity: "Crushing",
    gap: 30,
    nights_with: 5,
    nights_without: 6,
  }

  expect headline(nights) == read_off(of(nights))
}

// Nights in one wind that record one activity. There are few kinds, so that findings often tie.
data Spell { is_calm: Bool, is_crushing: Bool, with_it: Level, without_it: Level, count: SpellSize }
type Level = Int where 1 <= it <= 3
type SpellSize = Int where 2 <= it <= 6

test "a headline is what heads the whole report" (spells: [Spell?; 5], others: List<Night>) {
  nights = others + spells
    .filter_map(it => it)
    .flat_map(
      drawn => spell(
        if drawn.is_calm { :calm } else { :west },
        List<Score>.filled(drawn.count, 10 + drawn.with_it * 10),
        List<Score>.filled(drawn.count + 1, drawn.without_it * 10),
        activity: if drawn.is_crushing { "Crushing" } else { "Trains" },
      )
    )

  expect headline(nights) == read_off(of(nights))
}
