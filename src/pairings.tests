type Few = List<u8> where it.size <= 8

test "every pair comes once, by total and then by position" (points: Few) {
  scores = points.map(point => Score(Points.units(point % 4))).sorted().reversed()
  var expected = List<Pairing>()
  for first in 0..scores.size {
    for second in first + 1..scores.size {
      expected.push(Pairing { first, second, score: scores[first] + scores[second] })
    }
  }

  var pairings = Pairings(scores), found = List<Pairing>()
  while pairings.best() is some(best) {
    found.push(best)
    pairings.remove_best()
  }

  expect found == expected.sorted_by(pairing => -pairing.score)
}

test "skipping some of a position's partners leaves the other pairs in their order" {
  scores: List<Score> = [5, 4, 3, 2, 1]
  var pairings = Pairings(scores), found = List<(Size, Size)>()
  pairings.remove_best(skipped: 2)
  pairings.remove_best(skipped: 2)
  while pairings.best() is some(best) {
    found.push((best.first, best.second))
    pairings.remove_best()
  }

  expect found == [(0, 4), (2, 3), (2, 4), (3, 4)]
}
