// What the liaison records about a night.

// Where the wind blew from. `bearing` is in degrees, clockwise from north.
pub table Wind | short: Str | label: Str       | phrase: Str           | bearing: Int? {
  north        | "N"        | "Northerly"      | "in a northerly"      | 0
  north_east   | "NE"       | "North-easterly" | "in a north-easterly" | 45
  east         | "E"        | "Easterly"       | "in an easterly"      | 90
  south_east   | "SE"       | "South-easterly" | "in a south-easterly" | 135
  south        | "S"        | "Southerly"      | "in a southerly"      | 180
  south_west   | "SW"       | "South-westerly" | "in a south-westerly" | 225
  west         | "W"        | "Westerly"       | "in a westerly"       | 270
  north_west   | "NW"       | "North-westerly" | "in a north-westerly" | 315
  calm         | "Calm"     | "Calm"           | "on a calm night"     | none
}

expect Wind.all.filter_map(wind => wind.bearing) == List.filled_by(8, i => i * 45)

// `did_run` is by an activity's name. One that's missing wasn't recorded, which isn't the same as
// not running.
pub data Conditions { wind: Wind, did_run: Map<Text, Bool> }

// The activities that are recorded as having run, or else as not having run, in order of name.
pub fn Conditions.activities(self, ran: Bool) -> List<Text> {
  claim every name: Text { result.has(name) == (@did_run.get(name) == some(ran)) }
  claim every i in 1..result.size { result[i - 1] < result[i] }

  @did_run.keys().filter(name => @did_run.get(name) == ran).sorted()
}
