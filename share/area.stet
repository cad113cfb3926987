// The areas that households are put in, and which of them get an average for a night.
import ./scale { Score, min_households }

pub const max_areas = 10

// Areas are numbered in the order they were added.
pub type AreaId = Int where 1 <= it <= max_areas

pub const all_ids: List<AreaId> = [1, 2, 3, 4, 5, 6, 7, 8, 9, 10]

// One household's rating of a night, and the area that it was in for that night.
pub data Given { area: AreaId?, score: Score }

fn count_in(ratings: [Given], id: AreaId) -> Size { ratings.count(given => given.area == id) }

// Anyone could subtract the areas' averages from the neighbourhood's. If that would leave just one
// or two households, an area is withheld, so that its own are left with them.
fn withheld(ratings: [Given]) -> AreaId? {
  with_enough = all_ids.filter(id => count_in(ratings, id) >= min_households)
  left = ratings.count(given => given.area is not some(id) or not with_enough.has(id))
  if left == 0 or left >= min_households { return none }
  with_enough.max_by(id => (count_in(ratings, id), id))
}

// A withheld area is missing from this, just as one with too few ratings is.
pub fn averages(ratings: [Given]) -> Map<AreaId, Score> {
  hidden = withheld(ratings)
  var shown = Map<AreaId, Score>()
  for id in all_ids {
    if count_in(ratings, id) < min_households or id == hidden { continue }
    scores = ratings.filter(given => given.area == id).map(given => given.score)
    shown[id] = scale.average(scores) else never
  }

  shown
}
