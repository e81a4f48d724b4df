// Why one pass over the ancestors gives the sum over all pairs. The argument is made in whole
// numbers: every kinship is multiplied by `unit`, and every share by a Sweep's `scale`.
part of group

// ## Kinships as whole numbers

spec fn unit(parents: [Parents]) -> Int {
  claim result > 0

  power(2, 2 * parents.size)
}

spec fn whole_kinship(parents: [Parents], a: Individual?, b: Individual?) -> Int {
  doubled(parents, a, b, 2 * parents.size)
}

// The kinship, doubled this many times. `is_doubled_enough` says when that's a whole number.
spec fn doubled(parents: [Parents], a: Individual?, b: Individual?, times: Int) -> Int {
  decreases 1 + max(a else -1, b else -1)

  (some(x), some(y)) = (a, b) else return 0
  (younger, older) = (max(x, y), min(x, y))
  own = parents.get(younger) else return 0
  if not own.are_before(younger) { return 0 }

  if younger == older {
    power(2, times - 1) + doubled(parents, own.seed, own.pollen, times - 1)
  } else {
    doubled(parents, own.seed, older, times - 1) + doubled(parents, own.pollen, older, times - 1)
  }
}

spec fn is_doubled_enough(a: Individual?, b: Individual?, times: Int) -> Bool {
  times >= 2 + (a else -1) + (b else -1)
}

proof fn doubling_is_exact(parents: [Parents], a: Individual?, b: Individual?, times: Int) {
  require is_doubled_enough(a, b, times)
  claim defined_kinship(parents, a, b).equals(doubled(parents, a, b, times), power(2, times))
  claim doubled(parents, a, b, times + 1) == 2 * doubled(parents, a, b, times)
  decreases 1 + max(a else -1, b else -1)

  if a is some(x)
      and b is some(y)
      and parents.get(max(x, y)) is some(own)
      and own.are_before(max(x, y)) {
    spec (older, half) = (min(x, y), power(2, times - 1))
    if x == y {
      doubling_is_exact(parents, own.seed, own.pollen, times - 1)
    } else {
      doubling_is_exact(parents, own.seed, older, times - 1)
      doubling_is_exact(parents, own.pollen, older, times - 1)
      means_add(
        defined_kinship(parents, own.seed, older),
        doubled(parents, own.seed, older, times - 1),
        defined_kinship(parents, own.pollen, older),
        doubled(parents, own.pollen, older, times - 1),
        half,
      )
    }
  }
}

proof fn means_add(a: Ratio, a_top: Int, b: Ratio, b_top: Int, bottom: Int) {
  require a.equals(a_top, bottom), b.equals(b_top, bottom)
  claim a.mean(b).equals(a_top + b_top, 2 * bottom)
  claim a.plus(b).equals(a_top + b_top, bottom)
}

spec fn is_within(individual: Individual?, size: Int) -> Bool { (individual else -1) < size }

proof fn is_whole(parents: [Parents], a: Individual?, b: Individual?) {
  require is_within(a, parents.size), is_within(b, parents.size)
  claim defined_kinship(parents, a, b).equals(whole_kinship(parents, a, b), unit(parents))

  doubling_is_exact(parents, a, b, 2 * parents.size)
}

proof fn is_symmetric(parents: [Parents], a: Individual?, b: Individual?) {
  claim whole_kinship(parents, a, b) == whole_kinship(parents, b, a)
}

proof fn splits(parents: [Parents], younger: Individual, older: Individual) {
  require older <= younger < parents.size, parents[younger].are_before(younger)

  spec (seed, pollen) = (parents[younger].seed, parents[younger].pollen)
  claim 2 * whole_kinship(parents, older, younger)
    == if older == younger {
      unit(parents) + whole_kinship(parents, seed, pollen)
    } else {
      whole_kinship(parents, older, seed) + whole_kinship(parents, older, pollen)
    }

  doubling_is_exact(parents, seed, pollen, 2 * parents.size - 1)
  doubling_is_exact(parents, seed, older, 2 * parents.size - 1)
  doubling_is_exact(parents, pollen, older, 2 * parents.size - 1)
}

// ## Sums over weighted individuals

// Each individual's kinship with this one, times its weight.
spec fn with_one(parents: [Parents], weights: [Int], one: Individual?) -> Int {
  last = weights.size - 1
  youngest = Individual.of(last) else return 0
  with_one(parents, weights[..last], one) + weights[last] * whole_kinship(parents, youngest, one)
}

// Each ordered pair's kinship, times both weights.
spec fn with_all(parents: [Parents], weights: [Int]) -> Int {
  last = weights.size - 1
  youngest = Individual.of(last) else return 0
  with_all(parents, weights[..last])
    + 2 * weights[last] * with_one(parents, weights[..last], youngest)
    + weights[last] * weights[last] * whole_kinship(parents, youngest, youngest)
}

spec fn added(weights: [Int], to: Individual?, more: Int) -> [Int] {
  claim result.size == weights.size

  if to is some(at) and at < weights.size {
    weights.with_item_at(at, weights[at] + more)
  } else {
    weights
  }
}

spec fn twice(weights: [Int]) -> [Int] {
  claim result.size == weights.size and every at, weight in weights { result[at] == 2 * weight }

  last = weights.last() else return []
  twice(weights[..weights.size - 1]) + [2 * last]
}

proof fn adding_changes_one(
  parents: [Parents],
  weights: [Int],
  to: Individual?,
  more: Int,
  one: Individual?,
) {
  require is_within(to, weights.size), weights.size <= Size.max_items()
  claim with_one(parents, added(weights, to, more), one)
    == with_one(parents, weights, one) + more * whole_kinship(parents, to, one)
  decreases weights.size

  spec last = weights.size - 1
  if to is some(at) and at < last { adding_changes_one(parents, weights[..last], to, more, one) }
}

proof fn adding_changes_all(parents: [Parents], weights: [Int], to: Individual?, more: Int) {
  require is_within(to, weights.size), weights.size <= Size.max_items()
  claim with_all(parents, added(weights, to, more))
    == with_all(parents, weights)
      + 2 * more * with_one(parents, weights, to)
      + more * more * whole_kinship(parents, to, to)
  decreases weights.size

  spec last = weights.size - 1
  if to is some(at) and at < last {
    adding_changes_all(parents, weights[..last], to, more)
    adding_changes_one(parents, weights[..last], to, more, Individual(last))
    is_symmetric(parents, to, Individual(last))
  }
}

proof fn doubling_changes_one(parents: [Parents], weights: [Int], one: Individual?) {
  claim with_one(parents, twice(weights), one) == 2 * with_one(parents, weights, one)
  decreases weights.size

  if weights.size > 0 {
    doubling_changes_one(parents, weights[..weights.size - 1], one)
  }
}

proof fn doubling_changes_all(parents: [Parents], weights: [Int]) {
  claim with_all(parents, twice(weights)) == 4 * with_all(parents, weights)
  decreases weights.size

  if Individual.of(weights.size - 1) is some(last) {
    doubling_changes_all(parents, weights[..last])
    doubling_changes_one(parents, weights[..last], last)
  }
}

proof fn splits_against_the_older(parents: [Parents], weights: [Int], younger: Individual) {
  require weights.size <= younger < parents.size, parents[younger].are_before(younger)
  claim 2 * with_one(parents, weights, younger)
    == with_one(parents, weights, parents[younger].seed)
      + with_one(parents, weights, parents[younger].pollen)
  decreases weights.size

  if Individual.of(weights.size - 1) is some(last) {
    splits_against_the_older(parents, weights[..last], younger)
    splits(parents, younger, last)
  }
}

// ## The places

// How many places each individual fills.
spec fn counted(size: Int, places: [Individual]) -> [Int] {
  claim result.size == max(size, 0)

  last = places.last() else return range_list(0, size).map(_ => 0)
  added(counted(size, places[..places.size - 1]), last, 1)
}

spec fn are_within(places: [Individual], size: Int) -> Bool {
  every place in places { place < size }
}

proof fn counts_give_a_row(parents: [Parents], places: [Individual], one: Individual) {
  require parents.size <= Size.max_items(), are_within(places, parents.size), one < parents.size
  claim kinships_with(parents, one, places)
    .equals(with_one(parents, counted(parents.size, places), one), unit(parents))
  decreases places.size

  if places.last() is some(last) {
    spec rest = places[..places.size - 1]
    counts_give_a_row(parents, rest, one)
    adding_changes_one(parents, counted(parents.size, rest), last, 1, one)
    is_whole(parents, last, one)
    means_add(
      kinships_with(parents, one, rest),
      with_one(parents, counted(parents.size, rest), one),
      defined_kinship(parents, last, one),
      whole_kinship(parents, last, one),
      unit(parents),
    )
  }
}

// `with_one`, added up over some places.
spec fn with_each(parents: [Parents], weights: [Int], rows: [Individual]) -> Int {
  last = rows.last() else return 0
  with_each(parents, weights, rows[..rows.size - 1]) + with_one(parents, weights, last)
}

proof fn counts_give_the_rows(parents: [Parents], rows: [Individual], places: [Individual]) {
  require parents.size <= Size.max_items(),
    are_within(places, parents.size),
    are_within(rows, parents.size)

  spec counts = counted(parents.size, places)
  claim kinships_between(parents, rows, places)
    .equals(with_each(parents, counts, rows), unit(parents))

  decreases rows.size

  if rows.last() is some(last) {
    spec rest = rows[..rows.size - 1]
    counts_give_the_rows(parents, rest, places)
    counts_give_a_row(parents, places, last)
  }
}

proof fn adding_changes_each(
  parents: [Parents],
  weights: [Int],
  to: Individual,
  rows: [Individual],
) {
  require to < parents.size <= Size.max_items(), weights.size == parents.size
  require are_within(rows, parents.size)
  claim with_each(parents, added(weights, to, 1), rows)
    == with_each(parents, weights, rows) + with_one(parents, counted(parents.size, rows), to)
  decreases rows.size

  if rows.last() is some(last) {
    spec rest = rows[..rows.size - 1]
    adding_changes_each(parents, weights, to, rest)
    adding_changes_one(parents, weights, to, 1, last)
    adding_changes_one(parents, counted(parents.size, rest), last, 1, to)
  }
}

proof fn the_rows_are_all_pairs(parents: [Parents], places: [Individual]) {
  require parents.size <= Size.max_items(), are_within(places, parents.size)

  spec counts = counted(parents.size, places)
  claim with_each(parents, counts, places) == with_all(parents, counts)

  decreases places.size

  if places.last() is some(last) {
    spec rest = places[..places.size - 1]
    the_rows_are_all_pairs(parents, rest)
    adding_changes_each(parents, counted(parents.size, rest), last, rest)
    adding_changes_one(parents, counted(parents.size, rest), last, 1, last)
    adding_changes_all(parents, counted(parents.size, rest), last, 1)
  }
}

// ## The pass

// The shares are `weights / scale`, and the sum so far is `lost / (scale^2 * unit)`.
spec data Sweep { weights: [Int], scale: Int, lost: Int }

// What's been lost and what's left add up to the sum over the places.
spec fn Sweep.is_of(self, parents: [Parents], places: [Individual]) -> Bool {
  @scale > 0
    and @weights.size <= parents.size
    and @lost + with_all(parents, @weights)
      == @scale * @scale * with_all(parents, counted(parents.size, places))
}

spec fn Sweep.sum(self, parents: [Parents]) -> Ratio {
  Ratio { top: @lost, bottom: @scale * @scale * unit(parents) }
}

spec fn are_shares(shares: [Fraction], weights: [Int], scale: Int) -> Bool {
  shares.size == weights.size
    and every at, share in shares { share.is_exactly(Ratio { top: weights[at], bottom: scale }) }
}

spec fn whole_diversity(parents: [Parents], parent: Individual?) -> Int {
  unit(parents) - whole_kinship(parents, parent, parent)
}

spec fn both_diversities(parents: [Parents], own: Parents) -> Int {
  whole_diversity(parents, own.seed) + whole_diversity(parents, own.pollen)
}

// Swaps the youngest for its parents. Doubling the scale halves its share.
spec fn Sweep.next(self, parents: [Parents]) -> Sweep {
  last = @weights.size - 1
  (some(weight), some(own)) = (@weights.get(last), parents.get(last)) else return self
  Sweep {
    weights: added(added(twice(@weights[..last]), own.seed, weight), own.pollen, weight),
    scale: 2 * @scale,
    lost: 4 * @lost + weight * weight * both_diversities(parents, own),
  }
}

proof fn swapping_keeps_the_total(sweep: Sweep, parents: [Parents], places: [Individual]) {
  require parents_come_first(parents), parents.size <= Size.max_items()
  require sweep.is_of(parents, places), sweep.weights.size > 0
  claim sweep.next(parents).is_of(parents, places)

  spec last = Individual(sweep.weights.size - 1)
  spec (rest, weight) = (sweep.weights[..last], sweep.weights[last])
  spec (seed, pollen) = (parents[last].seed, parents[last].pollen)
  splits(parents, last, last)
  splits_against_the_older(parents, rest, last)
  doubling_changes_all(parents, rest)
  doubling_changes_one(parents, rest, seed)
  doubling_changes_one(parents, rest, pollen)
  adding_changes_all(parents, twice(rest), seed, weight)
  adding_changes_one(parents, twice(rest), seed, weight, pollen)
  adding_changes_all(parents, added(twice(rest), seed, weight), pollen, weight)
  prove with_all(parents, sweep.next(parents).weights)
      + weight * weight * both_diversities(parents, parents[last])
    == 4 * with_all(parents, sweep.weights)
}

proof fn shares_rescale(shares: [Fraction], weights: [Int], scale: Int) {
  require are_shares(shares, weights, scale)
  claim are_shares(shares, twice(weights), 2 * scale)
}

proof fn nothing_is_left(sweep: Sweep, parents: [Parents], places: [Individual], sum: Fraction) {
  require parents.size <= Size.max_items(), are_within(places, parents.size)
  require sweep.is_of(parents, places), sweep.weights.size == 0, sum.is_exactly(sweep.sum(parents))
  claim sum.is_exactly(kinships_between(parents, places, places))

  spec total = with_all(parents, counted(parents.size, places))
  the_rows_are_all_pairs(parents, places)
  counts_give_the_rows(parents, places, places)
  fraction.restate(sum, sweep.sum(parents), Ratio { top: total, bottom: unit(parents) })
}
