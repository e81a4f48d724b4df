// Finds the pairs of candidates that aren't too closely related. Pairs are tried in order of their
// scores, so the best can be sent before the rest have been looked at.
part proofs/search

import json { Json }
import ./ancestry { Ancestry, Individual, Member }
import ./fraction { Fraction }
import ./kinship { Budget, Calculator }
import ./limit { Limit }
import ./pairings { Pairing, Pairings, Points, Score }
import ./plant { Name }
import ./rounding { Rounded }
import ./textbook { numbered_kinship }

pub data Candidate { name: Name, score: Score }

// A score is rounded as its request is read, so a search never sees any other.
pub data SentCandidate is Json { name: Name, score: Rounded }

pub Candidate is StandIn {
  fn stand_in(self) -> SentCandidate {
    SentCandidate { name: @name, score: Rounded { nearest: @score } }
  }

  fn from_stand_in(take sent: SentCandidate) -> Candidate? {
    Candidate { name: sent.name, score: sent.score.nearest }
  }
}

pub data Suggestion {
  a: Name,
  b: Name,
  score: Points,
  kinship: Fraction,
  has_unknown_parents: Bool,
}

pub data Entrant { name: Name, score: Score, individual: Individual, has_unknown_parents: Bool }

// `a` is the one that ranks first.
pub fn Suggestion.of(a: Entrant, b: Entrant, take kinship: Fraction) -> Suggestion {
  has_unknown_parents = a.has_unknown_parents or b.has_unknown_parents
  Suggestion { a: a.name, b: b.name, score: a.score + b.score, kinship, has_unknown_parents }
}

pub type Search {
  pub readonly brief: ProofOnly<Brief>,
  // all that `next` has returned
  pub readonly offered: ProofOnly<List<Suggestion>> = proof_only([]),
  limit: Limit,
  entrants: List<Entrant>,  // best first
  untried: Pairings,
  calculator: Calculator,
}
  claim @calculator.parents == @brief.ancestry.parents and @limit == @brief.limit
  claim are_entrants_of(@entrants, @brief)
  claim @untried.scores.size == @entrants.size
    and every i, entrant in @entrants { @untried.scores[i] == entrant.score }
  claim @brief.is_sound_and_ordered(@offered)
  claim has_offered_the_tried(@offered, @untried, @entrants, @brief)
  claim has_offered_no_untried(@offered, @untried, @entrants, @brief)

// The ancestry has to have every candidate.
pub fn Search.new(ancestry: Frozen<Ancestry>, candidates: [Candidate], limit: Limit) -> Search {
  claim identical(result.brief, Brief { ancestry, candidates, limit }) and result.offered.is_empty()

  entrants = rank(candidates, ancestry)
  untried = Pairings(entrants.map(entrant => entrant.score))
  Search {
    brief: proof_only(Brief { ancestry, candidates, limit }),
    limit,
    entrants,
    untried,
    calculator: Calculator(ancestry),
  }
}

// Clones are one individual, which enters once, under the name that scores best.
pub fn rank(candidates: [Candidate], ancestry: Ancestry) -> List<Entrant> {
  claim are_distinct_members(result, ancestry)
  claim every later in 0..result.size {
    every earlier in 0..later { result[earlier].score >= result[later].score }
  }

  claim every entrant in result {
    candidates.has(Candidate { name: entrant.name, score: entrant.score })
  }

  claim every candidate in candidates { is_represented(candidate, result, ancestry) }

  var entrants = List<Entrant>(), entered = Set<Individual>()
  best_first = candidates.sorted_by(candidate => -candidate.score)
  for at, Candidate { name, score } in best_first {
    invariant every entrant in entrants { entered.has(entrant.individual) }
    invariant every individual in entered {
      any entrant in entrants { entrant.individual == individual }
    }

    invariant every entrant in entrants {
      every later in best_first[at..] { entrant.score >= later.score }
    }

    invariant every candidate in best_first[..at] { is_represented(candidate, entrants, ancestry) }

    Member { individual, has_unknown_parents, .. } = ancestry.plants[name]
    if entered.add(individual) {
      entrants.push(Entrant { name, score, individual, has_unknown_parents })
    }
  }

  entrants
}

pub fn Search.is_finished(self) -> Bool {
  claim if result { @brief.is_answered_by(@offered) }

  proof misses_nothing(self)
  @untried.best() is none
}

// Returns the best pair that's left, or none if the search or the budget ends first.
pub fn Search.next(edit self, edit budget: Budget) -> Suggestion? {
  claim if result is some(suggestion) { @offered == old @offered + [suggestion] }
  claim if result is none {
    @offered == old @offered and (@is_finished() or budget.is_spent())
  }

  claim identical(@brief, old @brief)

  loop {
    Pairing { first, second, .. } = try @untried.best()
    a = @entrants[first]
    b = @entrants[second]
    kinship = try @calculator.kinship(a.individual, b.individual, edit budget)
    @untried.remove_best()
    if @limit.allows(kinship) {
      suggestion = Suggestion.of(a, b, kinship)
      proof has_their_scores(suggestion, @entrants, first, second, @brief)
      prove @brief.is_sound(suggestion)
      @offered = proof_only(@offered + [suggestion])
      return suggestion
    }
  }
}

// ## Terms for the claims

// What a search was asked for.
pub data Brief { ancestry: Frozen<Ancestry>, candidates: List<Candidate>, limit: Limit }

// Every pair that's wanted, once and best first, and no others.
pub spec fn Brief.is_answered_by(self, offered: [Suggestion]) -> Bool {
  @is_begun_by(offered) and every x in @candidates {
    every y in @candidates {
      if @wants(x.name, y.name) { @is_among(offered, x.name, y.name) }
    }
  }
}

// The same so far: any pair that's still missing is no better than those that have been offered.
pub spec fn Brief.is_begun_by(self, offered: [Suggestion]) -> Bool {
  @is_sound_and_ordered(offered) and every x in @candidates {
    every y in @candidates {
      if @wants(x.name, y.name) and not @is_among(offered, x.name, y.name) {
        every suggestion in offered { suggestion.score >= x.score + y.score }
      }
    }
  }
}

pub spec fn Brief.is_sound_and_ordered(self, offered: [Suggestion]) -> Bool {
  (every suggestion in offered { @is_sound(suggestion) }) and every later in 0..offered.size {
    every earlier in 0..later {
      offered[earlier].score >= offered[later].score
        and not @is_pair_of(offered[earlier], offered[later].a, offered[later].b)
    }
  }
}

// The pair is wanted, and its kinship, its score and its flag are those of the plants that it
// names.
pub spec fn Brief.is_sound(self, suggestion: Suggestion) -> Bool {
  Suggestion { a, b, kinship, has_unknown_parents, .. } = suggestion
  (some(first), some(second)) = (@ancestry.plants.get(a), @ancestry.plants.get(b)) else return false
  @wants(a, b)
    and kinship.is_exactly(numbered_kinship(@ancestry, a, b))
    and has_unknown_parents == (first.has_unknown_parents or second.has_unknown_parents)
    and @is_scored_correctly(suggestion)
}

// It names two candidates, each the best of its clones, and adds up their scores.
pub spec fn Brief.is_scored_correctly(self, suggestion: Suggestion) -> Bool {
  any x in @candidates {
    any y in @candidates {
      x.name == suggestion.a
        and y.name == suggestion.b
        and suggestion.score == x.score + y.score
        and @is_best_of_its_clones(x)
        and @is_best_of_its_clones(y)
    }
  }
}

// They aren't clones, and their kinship is below the limit.
pub spec fn Brief.wants(self, a: Name, b: Name) -> Bool {
  not @are_clones(a, b) and @limit.is_above(numbered_kinship(@ancestry, a, b))
}

pub spec fn Brief.is_among(self, offered: [Suggestion], a: Name, b: Name) -> Bool {
  any suggestion in offered { @is_pair_of(suggestion, a, b) }
}

// Whether it pairs these two plants or their clones, either way round.
pub spec fn Brief.is_pair_of(self, suggestion: Suggestion, a: Name, b: Name) -> Bool {
  (@are_clones(suggestion.a, a) and @are_clones(suggestion.b, b))
    or (@are_clones(suggestion.a, b) and @are_clones(suggestion.b, a))
}

pub spec fn Brief.is_best_of_its_clones(self, candidate: Candidate) -> Bool {
  every other in @candidates {
    if @are_clones(other.name, candidate.name) { other.score <= candidate.score }
  }
}

// A plant counts as its own clone.
pub spec fn Brief.are_clones(self, a: Name, b: Name) -> Bool {
  @ancestry.plants.get(a)?.individual == @ancestry.plants.get(b)?.individual
}
