// A plan as it's being made: the crosses that have been taken, and what they leave room for.
// Everything is counted by individual, so clones share it.
import ./ancestry { Ancestry, Individual }
import ./protocol { PlanQuestion }
import ./search { Suggestion }

pub type Draft {
  pub readonly crosses: List<Suggestion> = [],
  uses_left: List<Int>,  // by individual
}

// The ancestry has to have every plant that the question names.
pub fn Draft.new(question: PlanQuestion, ancestry: Ancestry) -> Draft {
  Draft { uses_left: allowed_uses(question, ancestry) }
}

// By individual. The lowest that any of its clones has of its own replaces the plan's.
fn allowed_uses(question: PlanQuestion, ancestry: Ancestry) -> List<Int> {
  var lowest = List<Int?>.filled(ancestry.parents.size, none)
  for candidate in question.candidates {
    own = candidate.uses else continue
    individual = ancestry.plants[candidate.name].individual
    lowest[individual] = min(own, lowest[individual] else own)
  }

  lowest.map(own => own else question.uses)
}

pub fn Draft.has_room(self, a: Individual, b: Individual) -> Bool {
  @uses_left[a] > 0 and @uses_left[b] > 0
}

// `a` and `b` are the cross's individuals.
pub fn Draft.add(edit self, take cross: Suggestion, a: Individual, b: Individual) {
  @crosses.push(cross)
  @uses_left[a] -= 1
  @uses_left[b] -= 1
}
