// Two activities that come and go together can't be told apart, so each one's finding names the
// other.
import ./comparison { RatedNight }

// Whether an activity ran on each of some nights. Every pair of activities is looked at, so this
// saves looking each one up by name for every pair.
pub type Timetable { pub readonly activity: Text, did_run: List<Bool?> }

pub fn Timetable.new(nights: [RatedNight], activity: Str) -> Timetable {
  Timetable { activity, did_run: nights.map(night => night.conditions.did_run.get(activity)) }
}

pub fn timetables_for(nights: [RatedNight]) -> List<Timetable> {
  comparison.recorded_activities(nights).map(activity => Timetable(nights, activity))
}

// Whether `other` ran when this did, and rested when it did, on at least four nights in five.
fn Timetable.is_followed_by(self, other: Timetable) -> Bool {
  [true, false].all(ran => {
    var own = 0, shared = 0
    for i, did_run in @did_run {
      if did_run != some(ran) { continue }
      own += 1
      if other.did_run[i] == did_run { shared += 1 }
    }

    own > 0 and 5 * shared >= 4 * own
  })
}

// The other activities that come and go with this one.
pub fn of(own: Timetable, timetables: [Timetable]) -> List<Text> {
  claim result
    == timetables
      .filter(other => {
        other.activity != own.activity and (own.is_followed_by(other) or other.is_followed_by(own))
      })
      .map(other => other.activity)

  var names = List<Text>()
  for other in timetables {
    if other.activity == own.activity { continue }
    if own.is_followed_by(other) or other.is_followed_by(own) { names.push(other.activity) }
  }

  names
}
