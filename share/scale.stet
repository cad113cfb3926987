// The scale that households rate a night on.

pub table Rating | points: Int | label: Str   | meaning: Str {
  peaceful       | 1           | "Peaceful"   | "Didn't notice the mine"
  noticeable     | 2           | "Noticeable" | "Heard it, but slept well"
  restless       | 3           | "Restless"   | "Woke once or twice"
  broken         | 4           | "Broken"     | "Woke again and again"
  sleepless      | 5           | "Sleepless"  | "Hardly slept at all"
}
