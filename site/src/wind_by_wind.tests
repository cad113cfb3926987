// Each could be read as two others, or as the table's own words.
const awkward_names: List<Text> = [
  "A", "B", "A + B", "A +", "+ B", "A, B", "\"A", "B\"", "\"A + B\"", "A\" + \"B", "A (B", "B (A",
  "A (B not recorded)", "Nothing on the list",
]

// Every list of up to two of them.
fn short_lists() -> List<List<Text>> {
  var lists: List<List<Text>> = [[]]
  for first in awkward_names {
    lists.push([first])
    for second in awkward_names { lists.push([first, second]) }
  }

  lists
}

// A row's words are also its key.
test "no two mixes read the same, whatever their activities are called" {
  lists = short_lists()
  var seen = Map<Text, Mix>()
  for activities in lists {
    for unrecorded in lists {
      mix = Mix { activities, unrecorded, night_count: 1, average: 10 }
      expect seen.get_or_insert(MixRow(mix).running, mix) == mix
    }
  }
}

test "a name is quoted if it has a plus, but not if it's plain enough" {
  mix = Mix {
    activities: ["Drill, blast (north)", "Pump+fan"],
    unrecorded: ["Dozers", "Pit 1 + 2"],
    night_count: 1,
    average: 10,
  }

  expect MixRow(mix).running
    == `Drill, blast (north) + "Pump+fan" (Dozers, "Pit 1 + 2" not recorded)`
}
