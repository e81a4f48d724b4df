// Kinship as a breeder would work it out by hand, from the plants' names and records alone. Nothing
// here runs. It's what the answers are proved against, so it knows nothing of how they're numbered.
part proofs/textbook

import ./ancestry { Ancestry, Individual }
import ./fraction { Fraction, Ratio }
import ./kinship { defined_kinship }
import ./lineage { Lineage }
import ./plant { Name, Origin }

// The kinship of two plants, where none is an unknown parent. The lineage may list them in any
// order that has forebears first.
pub spec fn kinship_in(lineage: Lineage, a: Name?, b: Name?) -> Ratio {
  decreases (place(lineage, a) + place(lineage, b), place(lineage, b))

  (some(x), some(y)) = (a, b) else return Ratio.whole(0)
  if place(lineage, a) < place(lineage, b) { return kinship_in(lineage, b, a) }

  // x is listed last, so it isn't an ancestor of y.
  plant = lineage.plants.get(x) else return Ratio.whole(0)
  one = Ratio.whole(1)
  half = Ratio { top: 1, bottom: 2 }
  match plant.origin {
    :clone(clone) => kinship_in(lineage, clone.source, y)
    :founder if x == y => half
    :founder => Ratio.whole(0)
    :cross(cross) if x == y => one.mean(kinship_in(lineage, cross.seed, cross.pollen))
    :cross(cross) => kinship_in(lineage, cross.seed, y).mean(kinship_in(lineage, cross.pollen, y))
    :selfed(selfed) if x == y and selfed.parent is none => one.mean(half)
    :selfed(selfed) if x == y => one.mean(kinship_in(lineage, selfed.parent, selfed.parent))
    :selfed(selfed) => kinship_in(lineage, selfed.parent, y)
  }
}

// Counts from 1, and is 0 for a plant that isn't listed.
pub spec fn place(lineage: Lineage, name: Name?) -> Int {
  claim result >= 0

  if name is some(known) and lineage.plants.get(known) is some(plant) { plant.rank + 1 } else { 0 }
}

pub proof fn is_the_same_in_either_direction(lineage: Lineage, a: Name?, b: Name?) {
  claim kinship_in(lineage, a, b) == kinship_in(lineage, b, a)
}

pub proof fn a_clone_stands_for_its_source(
  lineage: Lineage,
  name: Name,
  source: Name,
  other: Name?,
) {
  require lineage.plants.get(name)?.origin is some(:clone(clone)) and clone.source == source
  claim kinship_in(lineage, name, other) == kinship_in(lineage, source, other)
  decreases place(lineage, other)

  if place(lineage, other) > place(lineage, name) and other is some(later) {
    spec origin = lineage.plants[later].origin
    spec first: Name? = if origin is :clone(clone) { clone.source } else { seed_of(origin) }
    a_clone_stands_for_its_source(lineage, name, source, first)
    a_clone_stands_for_its_source(lineage, name, source, pollen_of(origin))
    prove every a: Name? {
      every b: Name? { kinship_in(lineage, a, b) == kinship_in(lineage, b, a) }
    } by {
      is_the_same_in_either_direction(lineage, a, b)
    }
  }
}

// Whether they give the same origin to each plant that they both have.
pub spec fn agree(ancestry: Ancestry, lineage: Lineage) -> Bool {
  every name, plant in lineage.plants {
    if ancestry.plants.get(name) is some(member) { member.origin == plant.origin }
  }
}

// However the ancestry is numbered and the lineage is ordered, they give two plants one kinship.
pub proof fn order_makes_no_difference(
  ancestry: Ancestry,
  lineage: Lineage,
  a: Name,
  b: Name,
  kinship: Fraction,
) {
  require agree(ancestry, lineage),
    is_in_both(ancestry, lineage, a),
    is_in_both(ancestry, lineage, b)
  require kinship.is_exactly(numbered_kinship(ancestry, a, b))
  claim kinship.is_exactly(kinship_in(lineage, a, b))

  both_ways_agree(ancestry, lineage, a, b)
}

// An unknown parent counts as being in both.
pub spec fn is_in_both(ancestry: Ancestry, lineage: Lineage, name: Name?) -> Bool {
  if name is some(known) { ancestry.plants.has(known) and lineage.plants.has(known) }
}

pub spec fn numbered_kinship(ancestry: Ancestry, a: Name?, b: Name?) -> Ratio {
  defined_kinship(ancestry.parents, individual(ancestry, a), individual(ancestry, b))
}

pub spec fn individual(ancestry: Ancestry, name: Name?) -> Individual? {
  ancestry.plants.get(try name)?.individual
}
