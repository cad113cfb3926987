type Points = Int where 1 <= it <= 5

// The averages of the first area, the second and so on. `outside` rated with no area.
fn averages_of(areas: [List<Points>], outside: [Points] = []) -> List<Score?> {
  var ratings = outside.map(points => Given { area: none, score: points * 10 })
  for i, given in areas {
    for points in given { ratings.push(Given { area: i + 1, score: points * 10 }) }
  }

  shown = averages(ratings)
  List.filled_by(areas.size, i => shown.get(i + 1))
}

test "an area's average is the mean of its own ratings, and takes three" {
  expect averages_of([[1, 1, 2, 2], [5, 5, 4]]) == [some(15), some(47)]
  expect averages_of([[1, 1, 2, 2], [5, 5], [3]]) == [some(15), none, none]
  expect averages_of([[1, 1], []]) == [none, none]
  expect averages([]) == Averages {}
}

test "the largest area is withheld when one or two households would be left over" {
  expect averages_of([[1, 1, 2, 2], [5, 5]]) == [none, none]
  expect averages_of([[1, 1, 2, 2], [5, 5, 4]], outside: each([1], [1, 1])) == [none, some(47)]
  expect averages_of([[1, 1, 2, 2], [5, 5, 4]], outside: [1, 1, 1]) == [some(15), some(47)]
  expect averages_of([[1, 1, 2, 2], [5, 5, 4], [3, 3]], outside: [1]) == [some(15), some(47), none]
}

test "of the largest areas, it's the one that was added last" {
  expect averages_of([[1, 1, 2], [5, 5, 4]], outside: [3]) == [some(13), none]
  expect averages_of([[1, 1, 1, 1], [2, 2, 2, 2], [3, 3, 3]], outside: [3])
    == [some(10), none, some(30)]
}

type Few = Int where 0 <= it <= 5

// `sizes` has how many rated in each area.
test "no average, alone or subtracted from the neighbourhood's, is of one or two households" (
  sizes: [Few; 10],
  outside: Few,
  used: AreaId,
) {
  areas = sizes[..used].map(size => List<Points>.filled(size, 3))
  shown = averages_of(areas, outside: List<Points>.filled(outside, 1))
  var left: List<Int> = [outside + areas.sum(given => given.size)]
  for i, average in shown {
    if average is none { continue }
    expect sizes[i] >= 3
    left += left.map(count => count - sizes[i])
  }

  // The first is the neighbourhood itself, which has no average with so few.
  expect left[1..].all(count => count == 0 or count >= 3)
  expect shown.count(it => it is not none) >= areas.count(given => given.size >= 3) - 1
}
