// Finds the pairs of candidates that aren't too closely related. Pairs are tried in order of their
// scores, so the best can be sent before the rest have been looked at.
import json { Json }
import ./ancestry { Ancestry, Individual, Member }
import ./fraction { Fraction }
import ./kinship { Budget, Calculator, defined_kinship }
import ./limit { Limit }
import ./pairings { Pairing, Pairings, Points, Score }
import ./plant { Name }

pub data Candidate is Json { name: Name, score: Score }

pub data Suggestion {
  a: Name,
  b: Name,
  score: Points,
  kinship: Fraction,
  has_unknown_parents: Bool,
}

data Entrant { name: Name, score: Score, individual: Individual, has_unknown_parents: Bool }

pub type Search {
  pub readonly ancestry: Frozen<Ancestry>,
  pub readonly limit: Limit,
  entrants: List<Entrant>,  // best first
  untried: Pairings,
  calculator: Calculator,
}
  claim @calculator.parents == @ancestry.parents
  claim are_distinct_members(@entrants, @ancestry)

// The ancestry has to have every candidate.
pub fn Search.new(ancestry: Frozen<Ancestry>, candidates: [Candidate], limit: Limit) -> Search {
  claim identical(result.ancestry, ancestry) and result.limit == limit

  entrants = rank(candidates, ancestry)
  untried = Pairings(entrants.map(entrant => entrant.score))
  Search { ancestry, limit, entrants, untried, calculator: Calculator(ancestry) }
}

// Clones are one individual, which enters once, under the name that scores best.
fn rank(candidates: [Candidate], ancestry: Ancestry) -> List<Entrant> {
  claim are_distinct_members(result, ancestry)
  claim every later in 0..result.size {
    every earlier in 0..later { result[earlier].score >= result[later].score }
  }

  var entrants = List<Entrant>(), entered = Set<Individual>()
  best_first = candidates.sorted_by(candidate => -candidate.score)
  for at, Candidate { name, score } in best_first {
    invariant every entrant in entrants {
      every later in best_first[at..] { entrant.score >= later.score }
    }

    invariant every entrant in entrants { entered.has(entrant.individual) }

    Member { individual, has_unknown_parents, .. } = ancestry.plants[name]
    if entered.add(individual) {
      entrants.push(Entrant { name, score, individual, has_unknown_parents })
    }
  }

  entrants
}

pub fn Search.is_finished(self) -> Bool { @untried.best() is none }

// Returns the best pair that's left, or none if the search or the budget ends first.
pub fn Search.next(edit self, edit budget: Budget) -> Suggestion? {
  claim if result is some(suggestion) { suggestion.is_sound(@ancestry, @limit) }
  claim if result is none { @is_finished() or budget.is_spent() }
  claim identical(@ancestry, old @ancestry) and @limit == old @limit

  loop {
    Pairing { first, second, score } = try @untried.best()
    a = @entrants[first]
    b = @entrants[second]
    kinship = try @calculator.kinship(a.individual, b.individual, edit budget)
    @untried.remove_best()
    if @limit.allows(kinship) {
      has_unknown_parents = a.has_unknown_parents or b.has_unknown_parents
      return Suggestion { a: a.name, b: b.name, score, kinship, has_unknown_parents }
    }
  }
}

// ## Terms for the claims

// The plants aren't clones, the kinship is theirs and is below the limit, and the flag is right.
pub spec fn Suggestion.is_sound(self, ancestry: Ancestry, limit: Limit) -> Bool {
  (some(a), some(b)) = (ancestry.plants.get(@a), ancestry.plants.get(@b)) else return false
  a.individual != b.individual
    and @kinship.is_exactly(defined_kinship(ancestry.parents, a.individual, b.individual))
    and limit.is_above(@kinship)
    and @has_unknown_parents == (a.has_unknown_parents or b.has_unknown_parents)
}

spec fn are_distinct_members(entrants: [Entrant], ancestry: Ancestry) -> Bool {
  every i in 0..entrants.size {
    ancestry.plants.get(entrants[i].name) is some(member)
      and member.individual == entrants[i].individual
      and member.has_unknown_parents == entrants[i].has_unknown_parents
      and every earlier in 0..i { entrants[earlier].individual != entrants[i].individual }
  }
}
