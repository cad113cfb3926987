// The areas that households are put in, and which of them get an average for a night.
import ./scale { Score, min_households }

pub const max_areas = 10

// Areas are numbered in the order they were added.
pub type AreaId = Int where 1 <= it <= max_areas

pub const all_ids: List<AreaId> = [1, 2, 3, 4, 5, 6, 7, 8, 9, 10]

// One household's rating of a night, and the area that it was in for that night.
pub data Given { area: AreaId?, score: Score }

// A night's averages. One that's withheld is none, just as one with too few ratings is.
pub data Averages { by_area: [Score?; max_areas] = [none; max_areas] }

pub fn Averages.get(self, id: AreaId) -> Score? { @by_area[id - 1] }

pub fn averages(ratings: [Given]) -> Averages {
  claim every id: AreaId { result.get(id) == due_to(ratings, id) }

  // No average is that of one or two households, and nor is what's left of the neighbourhood's when
  // any of them are subtracted from it.
  claim every id: AreaId { result.get(id) is none or size_of(ratings, id) >= 3 }
  claim every subtracted: List<AreaId> {
    if not subtracted.is_empty() and every id in subtracted { result.get(id) is not none } {
      outside(ratings, subtracted) is not 1..=2
    }
  }

  hidden = withheld(ratings)
  var shown = Averages {}
  for id in 1..=max_areas {
    invariant every other: AreaId {
      shown.get(other) == if other < id { due_to(ratings, other) } else { none }
    }

    if count_in(ratings, id) >= min_households and id != hidden {
      shown.by_area[id - 1] = mean_in(ratings, id)
    }
  }

  prove every subtracted: List<AreaId> {
    if not subtracted.is_empty() and every id in subtracted { is_shown(ratings, id) } {
      outside(ratings, subtracted) is not 1..=2
    }
  } by {
    subtracting_leaves_enough(ratings, subtracted)
  }

  shown
}

// Anyone could subtract the areas' averages from the neighbourhood's. If that would leave just one
// or two households, an area is withheld, so that its own are left with them.
fn withheld(ratings: [Given]) -> AreaId? {
  claim every id: AreaId {
    if size_of(ratings, id) >= 3 { (result == id) == is_withheld(ratings, id) }
  }

  with_enough = all_ids.filter(id => count_in(ratings, id) >= min_households)
  left = ratings.count(given => given.area is not some(id) or not with_enough.has(id))
  prove every id: AreaId { with_enough.has(id) == (size_of(ratings, id) >= 3) }
  prove left == left_over(ratings) by {
    count_same(
      ratings,
      given => given.area is not some(id) or not with_enough.has(id),
      given => given.area is not some(id) or size_of(ratings, id) < 3,
    )
  }

  if left == 0 or left >= min_households { return none }
  with_enough.max_by(id => (count_in(ratings, id), id))
}

fn count_in(ratings: [Given], id: AreaId) -> Size { ratings.count(given => given.area == id) }

fn mean_in(ratings: [Given], id: AreaId) -> Score? {
  scale.average(ratings.filter(given => given.area == id).map(given => given.score))
}

// ## The rule, as the claims state it

pub spec fn due_to(ratings: [Given], id: AreaId) -> Score? {
  if not is_shown(ratings, id) { return none }
  scale.average(ratings.filter(given => given.area == id).map(given => given.score))
}

spec fn is_shown(ratings: [Given], id: AreaId) -> Bool {
  size_of(ratings, id) >= 3 and not is_withheld(ratings, id)
}

spec fn is_withheld(ratings: [Given], id: AreaId) -> Bool {
  left_over(ratings) is 1..=2 and is_largest(ratings, id)
}

// Of the areas with the most ratings, whether this was added last.
spec fn is_largest(ratings: [Given], id: AreaId) -> Bool {
  every other: AreaId {
    size_of(ratings, other) < size_of(ratings, id)
      or (size_of(ratings, other) == size_of(ratings, id) and other <= id)
  }
}

spec fn size_of(ratings: [Given], id: AreaId) -> Int { ratings.count(given => given.area == id) }

// How many households rated, and are in no area with three ratings.
spec fn left_over(ratings: [Given]) -> Int {
  ratings.count(given => given.area is not some(id) or size_of(ratings, id) < 3)
}

// How many households rated, and are in none of these areas.
spec fn outside(ratings: [Given], ids: [AreaId]) -> Int {
  ratings.count(given => given.area is not some(id) or not ids.has(id))
}

proof fn subtracting_leaves_enough(ratings: [Given], subtracted: [AreaId]) {
  require not subtracted.is_empty(), every id in subtracted { is_shown(ratings, id) }
  claim outside(ratings, subtracted) is not 1..=2

  // An area with three ratings that isn't subtracted is enough by itself.
  prove every id: AreaId {
    subtracted.has(id) or outside(ratings, subtracted) >= size_of(ratings, id)
  }

  if every id: AreaId { subtracted.has(id) or size_of(ratings, id) < 3 } {
    // Otherwise just those left over remain, and the largest area wasn't withheld.
    prove outside(ratings, subtracted) == left_over(ratings)
    largest = all_ids.max_by(id => (size_of(ratings, id), id)) else never
    prove is_largest(ratings, largest) and subtracted.has(largest)
  }
}
