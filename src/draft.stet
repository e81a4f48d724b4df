// A plan as it's being made: the crosses that have been taken, and what they leave room for.
// Everything is counted by individual, so clones share it.
import ./ancestry { Ancestry, Individual, Parents }
import ./couple { Couple }
import ./protocol { PlanQuestion }
import ./refusal { Obstacle }
import ./search { Suggestion }
import ./terms { Terms }

pub type Draft {
  pub readonly terms: ProofOnly<Terms>,
  pub readonly crosses: List<Suggestion> = [],
  ancestry: Frozen<Ancestry>,
  barred: Set<Couple>,
  taken: Set<Couple> = Set(),
  uses_left: List<Int>,     // by individual
  places_left: List<Int?>,  // by individual, for its offspring, or none if there's no limit
}
  claim @terms.are_kept_by(@crosses)
  claim identical(@ancestry, @terms.ancestry)
  claim every a: Individual {
    every b: Individual { @barred.has(Couple.of(a, b)) == @terms.is_barred(a, b) }
  }
  claim every a: Individual {
    every b: Individual {
      @taken.has(Couple.of(a, b)) == @terms.is_among(@crosses, a, b)
    }
  }
  claim @uses_left.size == @ancestry.parents.size and @places_left.size == @ancestry.parents.size
  claim every plant, left in @uses_left {
    left == @terms.most_uses(plant) - @terms.times_used(@crosses, plant)
  }
  claim every parent, left in @places_left {
    if left is some(places) {
      is_recorded(parent, @ancestry)
        and @terms.question.family_uses is some(most)
        and places == most - @terms.places_filled(@crosses, parent)
    } else {
      not is_recorded(parent, @ancestry) or @terms.question.family_uses is none
    }
  }

spec fn is_recorded(individual: Individual, ancestry: Ancestry) -> Bool {
  any _, plant in ancestry.plants { plant.individual == individual }
}

// The ancestry has to have every plant that the question names.
pub fn Draft.new(question: PlanQuestion, ancestry: Frozen<Ancestry>) -> Draft {
  claim identical(result.terms, Terms { question, ancestry }) and result.crosses.is_empty()

  spec terms = Terms { question, ancestry }
  var barred = Set<Couple>()
  for at, (a, b) in question.barred_pairs() {
    invariant every x: Individual {
      every y: Individual {
        barred.has(Couple.of(x, y))
          == any pair in question.barred_pairs()[..at] { terms.is_pair(pair.0, pair.1, x, y) }
      }
    }

    barred.add(Couple.of(ancestry.plants[a].individual, ancestry.plants[b].individual))
  }

  Draft {
    terms: proof_only(terms),
    ancestry,
    barred,
    uses_left: allowed_uses(question, ancestry),
    places_left: allowed_places(question, ancestry),
  }
}

// By individual. The lowest that any of its clones has of its own replaces the plan's.
fn allowed_uses(question: PlanQuestion, ancestry: Frozen<Ancestry>) -> List<Int> {
  spec terms = Terms { question, ancestry }
  claim result.size == ancestry.parents.size
  claim every plant, most in result { most == terms.most_uses(plant) }

  var lowest = List<Int?>.filled(ancestry.parents.size, none)
  for at, candidate in question.candidates {
    invariant every plant, own in lowest {
      own == terms.lowest_own_uses(question.candidates[..at], plant)
    }

    own = candidate.uses else continue
    individual = ancestry.plants[candidate.name].individual
    lowest[individual] = min(own, lowest[individual] else own)
  }

  lowest.map(own => own else question.uses)
}

// By individual. A selfed plant's unknown parent has a number too, but only a recorded plant makes
// a family.
fn allowed_places(question: PlanQuestion, ancestry: Ancestry) -> List<Int?> {
  claim result.size == ancestry.parents.size
  claim every parent, most in result {
    most == if is_recorded(parent, ancestry) { question.family_uses } else { none }
  }

  var places = List<Int?>.filled(ancestry.parents.size, none)
  most = question.family_uses else return places
  for _, plant in ancestry.plants { places[plant.individual] = most }
  places
}

// What keeps out a cross that a search would offer, if anything does.
pub fn Draft.obstacle(self, a: Individual, b: Individual) -> Obstacle? {
  claim result == @terms.obstacle(@crosses, a, b)

  if @barred.has(Couple.of(a, b)) { return :barred }
  if @taken.has(Couple.of(a, b)) { return :repeated }
  if not @has_uses(a, b) { return :uses }
  if not @has_places(a, b) { return :family_uses }
  none
}

// The part of that which is quick to test. Once it's false of a pair, it stays false.
pub fn Draft.has_room(self, a: Individual, b: Individual) -> Bool {
  claim result or @terms.obstacle(@crosses, a, b) is not none

  @has_uses(a, b) and @has_places(a, b)
}

fn Draft.has_uses(self, a: Individual, b: Individual) -> Bool {
  @uses_left[a] > 0 and @uses_left[b] > 0
}

fn Draft.has_places(self, a: Individual, b: Individual) -> Bool {
  claim result == @terms.leave_places(@crosses, a, b)

  (first, second) = (@ancestry.parents[a], @ancestry.parents[b])
  @family_can_take(first.seed, second)
    and @family_can_take(first.pollen, second)
    and @family_can_take(second.seed, first)
    and @family_can_take(second.pollen, first)
}

// Whether there's a place for one of this parent's offspring, and for its mate if that's one too.
fn Draft.family_can_take(self, parent: Individual?, mates: Parents) -> Bool {
  known = parent else return true
  left = @places_left[known] else return true
  left >= if mates.seed == known or mates.pollen == known { 2 } else { 1 }
}

// `a` and `b` are the cross's individuals.
pub fn Draft.add(edit self, take cross: Suggestion, a: Individual, b: Individual) {
  proved require @terms.individual(cross.a) == a and @terms.individual(cross.b) == b and a != b
  proved require @terms.obstacle(@crosses, a, b) is none
  claim @crosses == old @crosses + [old cross] and identical(@terms, old @terms)

  // So a pair that's been passed over needn't be tried again.
  claim every x: Individual {
    every y: Individual {
      if @terms.obstacle(@crosses, x, y) is none { @terms.obstacle(old @crosses, x, y) is none }
    }
  }

  claim @terms.obstacle(@crosses, a, b) is not none

  @crosses.push(cross)
  @taken.add(Couple.of(a, b))
  @uses_left[a] -= 1
  @uses_left[b] -= 1
  fill_place(edit @places_left, @ancestry.parents[a])
  fill_place(edit @places_left, @ancestry.parents[b])
}

// A plant that has the same parent twice fills only one of that family's places.
fn fill_place(edit places_left: List<Int?>, parents: Parents) {
  claim places_left.size == old places_left.size
  claim every parent, left in places_left {
    if (old places_left)[parent] is some(before)
        and (parents.seed == parent or parents.pollen == parent) {
      left is some(after) and after == before - 1
    } else {
      left == (old places_left)[parent]
    }
  }

  Parents { seed, pollen } = parents
  if seed is some(parent) and places_left[parent] is some(left) { places_left[parent] = left - 1 }
  if pollen == seed { return }
  if pollen is some(parent) and places_left[parent] is some(left) { places_left[parent] = left - 1 }
}
