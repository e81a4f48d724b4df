// Why the order of the plants makes no difference. An Ancestry goes back from whichever plant has
// the higher number, and `kinship_in` from whichever is listed last. Where those differ, going back
// from both gives the same four pairs of parents, whichever goes first.
part of textbook

proof fn both_ways_agree(ancestry: Ancestry, lineage: Lineage, a: Name?, b: Name?) {
  require agree(ancestry, lineage),
    is_in_both(ancestry, lineage, a),
    is_in_both(ancestry, lineage, b)
  claim same(numbered_kinship(ancestry, a, b), kinship_in(lineage, a, b))
  decreases (place(lineage, a) + place(lineage, b), place(lineage, b))

  spec numbered = numbered_kinship(ancestry, a, b)
  if a is some(x) and b is some(y) {
    spec origin = lineage.plants[x].origin
    spec (seed, pollen) = (seed_of(origin), pollen_of(origin))
    if place(lineage, a) < place(lineage, b) {
      both_ways_agree(ancestry, lineage, b, a)
    } else if origin is :clone(clone) {
      both_ways_agree(ancestry, lineage, clone.source, y)
    } else if x == y {
      both_ways_agree(ancestry, lineage, seed, pollen)
      with_itself(ancestry, x)
      means_agree(
        Ratio.whole(1),
        numbered_kinship(ancestry, seed, pollen),
        Ratio.whole(1),
        kinship_in(lineage, seed, pollen),
      )
    } else {
      both_ways_agree(ancestry, lineage, seed, y)
      both_ways_agree(ancestry, lineage, pollen, y)
      later_listed_splits(ancestry, lineage, x, y)
      spec (by_seed, by_pollen) = (kinship_in(lineage, seed, y), kinship_in(lineage, pollen, y))
      chain(numbered, by_parents(ancestry, x, y), by_seed.mean(by_pollen))
      if origin is not :cross(_) { mean_with_itself(by_seed) }
    }
  }
}

// The mean of the kinships that x's parents have with y.
spec fn by_parents(ancestry: Ancestry, x: Name, y: Name?) -> Ratio {
  origin = ancestry.plants.get(x)?.origin else Origin.founder
  numbered_kinship(ancestry, seed_of(origin), y)
    .mean(numbered_kinship(ancestry, pollen_of(origin), y))
}

spec fn seed_of(origin: Origin) -> Name? {
  match origin {
    :founder | :clone(_) => none
    :cross(cross) => cross.seed
    :selfed(selfed) => selfed.parent
  }
}

spec fn pollen_of(origin: Origin) -> Name? {
  if origin is :cross(cross) { cross.pollen } else { seed_of(origin) }
}

// A kinship can be split between the parents of the plant that's listed later, whatever its number.
proof fn later_listed_splits(ancestry: Ancestry, lineage: Lineage, x: Name, y: Name?) {
  require agree(ancestry, lineage),
    is_in_both(ancestry, lineage, x),
    is_in_both(ancestry, lineage, y)
  require ancestry.plants[x].origin is not :clone(_), y != x, place(lineage, y) <= place(lineage, x)
  claim same(numbered_kinship(ancestry, x, y), by_parents(ancestry, x, y))
  decreases place(lineage, y)

  if y is some(other) and ancestry.plants[other].individual >= ancestry.plants[x].individual {
    spec (own, others) = (ancestry.plants[x].origin, ancestry.plants[other].origin)
    if others is :clone(clone) {
      later_listed_splits(ancestry, lineage, x, clone.source)
    } else {
      later_listed_splits(ancestry, lineage, x, seed_of(others))
      later_listed_splits(ancestry, lineage, x, pollen_of(others))

      // The other has the higher number, so it splits against x and against x's parents.
      higher_numbered_splits(ancestry, other, x)
      higher_numbered_splits(ancestry, other, seed_of(own))
      higher_numbered_splits(ancestry, other, pollen_of(own))
      either_goes_first(ancestry, x, other)
    }
  } else {
    // Both orders go back from x.
    higher_numbered_splits(ancestry, x, y)
  }
}

proof fn higher_numbered_splits(ancestry: Ancestry, x: Name, y: Name?) {
  require ancestry.plants.has(x), ancestry.plants[x].origin is not :clone(_)
  require if individual(ancestry, y) is some(other) { other < ancestry.plants[x].individual }
  claim same(numbered_kinship(ancestry, x, y), by_parents(ancestry, x, y))
}

// If x splits against y's parents, and y against x and its parents, then x splits against y.
proof fn either_goes_first(ancestry: Ancestry, x: Name, y: Name) {
  require ancestry.plants.has(x), ancestry.plants.has(y)

  spec (x_seed, x_pollen) =
    (seed_of(ancestry.plants[x].origin), pollen_of(ancestry.plants[x].origin))
  spec (y_seed, y_pollen) =
    (seed_of(ancestry.plants[y].origin), pollen_of(ancestry.plants[y].origin))

  require same(numbered_kinship(ancestry, y, x), by_parents(ancestry, y, x))
  require same(numbered_kinship(ancestry, x, y_seed), by_parents(ancestry, x, y_seed))
  require same(numbered_kinship(ancestry, x, y_pollen), by_parents(ancestry, x, y_pollen))
  require same(numbered_kinship(ancestry, y, x_seed), by_parents(ancestry, y, x_seed))
  require same(numbered_kinship(ancestry, y, x_pollen), by_parents(ancestry, y, x_pollen))

  claim same(numbered_kinship(ancestry, x, y), by_parents(ancestry, x, y))

  prove every a: Name? {
    every b: Name? {
      numbered_kinship(ancestry, a, b) == numbered_kinship(ancestry, b, a)
    }
  }

  spec (by_y, by_x) = (
    by_parents(ancestry, x, y_seed).mean(by_parents(ancestry, x, y_pollen)),
    by_parents(ancestry, y, x_seed).mean(by_parents(ancestry, y, x_pollen)),
  )

  // Each order comes down to the same four pairs of parents, in another grouping.
  means_agree(
    numbered_kinship(ancestry, x, y_seed),
    numbered_kinship(ancestry, x, y_pollen),
    by_parents(ancestry, x, y_seed),
    by_parents(ancestry, x, y_pollen),
  )
  means_agree(
    numbered_kinship(ancestry, y, x_seed),
    numbered_kinship(ancestry, y, x_pollen),
    by_parents(ancestry, y, x_seed),
    by_parents(ancestry, y, x_pollen),
  )
  means_swap(
    numbered_kinship(ancestry, x_seed, y_seed),
    numbered_kinship(ancestry, x_pollen, y_seed),
    numbered_kinship(ancestry, x_seed, y_pollen),
    numbered_kinship(ancestry, x_pollen, y_pollen),
  )
  prove by_x == by_y
  chain(numbered_kinship(ancestry, x, y), by_parents(ancestry, y, x), by_y)
}

proof fn with_itself(ancestry: Ancestry, x: Name) {
  require ancestry.plants.has(x), ancestry.plants[x].origin is not :clone(_)

  spec origin = ancestry.plants[x].origin
  claim numbered_kinship(ancestry, x, x) == Ratio.whole(1).mean(
    if origin is :selfed(selfed) and selfed.parent is none {
      Ratio { top: 1, bottom: 2 }
    } else {
      numbered_kinship(ancestry, seed_of(origin), pollen_of(origin))
    }
  )
}

// ## Arithmetic

// Whether they are the same number.
spec fn same(a: Ratio, b: Ratio) -> Bool {
  opaque
  a.bottom > 0 and b.bottom > 0 and a.top * b.bottom == b.top * a.bottom
}

proof fn chain(a: Ratio, b: Ratio, c: Ratio) {
  require same(a, b), same(b, c) or same(c, b)
  claim same(a, c)
}

proof fn means_agree(a: Ratio, b: Ratio, c: Ratio, d: Ratio) {
  require same(a, c), same(b, d)
  claim same(a.mean(b), c.mean(d))
}

proof fn mean_with_itself(a: Ratio) {
  claim if a.bottom > 0 { same(a.mean(a), a) }
}

proof fn means_swap(a: Ratio, b: Ratio, c: Ratio, d: Ratio) {
  claim a.mean(b).mean(c.mean(d)) == a.mean(c).mean(b.mean(d))
}
