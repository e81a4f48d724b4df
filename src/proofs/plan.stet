// Why it's enough for a plan to try its entrants' pairs, and to try each only once.
part of plan

// Every pair that could still be added has yet to be tried.
spec fn has_passed_over_nothing(
  untried: Pairings,
  entrants: [Entrant],
  terms: Terms,
  crosses: [Suggestion],
) -> Bool {
  every second in 0..entrants.size {
    every first in 0..second {
      if terms.can_add(crosses, entrants[first].name, entrants[second].name) {
        untried.has(first, second)
      }
    }
  }
}

spec fn has_scores_of(untried: Pairings, entrants: [Entrant]) -> Bool {
  untried.scores.size == entrants.size
    and every at, entrant in entrants { untried.scores[at] == entrant.score }
}

proof fn nothing_beats_the_next(
  untried: Pairings,
  entrants: [Entrant],
  terms: Terms,
  crosses: [Suggestion],
) {
  require search.are_entrants_of(entrants, terms.search()), has_scores_of(untried, entrants)
  require has_passed_over_nothing(untried, entrants, terms, crosses)
  claim if untried.best() is some(best) {
    terms.can_add_no_better(crosses, best.score)
  } else {
    terms.can_add_nothing(crosses)
  }

  prove every x in terms.search().candidates {
    every y in terms.search().candidates {
      if terms.can_add(crosses, x.name, y.name) {
        untried.best() is some(best) and best.score >= x.score + y.score
      }
    }
  } by {
    is_still_to_come(untried, entrants, terms, crosses, x, y)
  }
}

proof fn is_still_to_come(
  untried: Pairings,
  entrants: [Entrant],
  terms: Terms,
  crosses: [Suggestion],
  x: Candidate,
  y: Candidate,
) {
  require search.are_entrants_of(entrants, terms.search()), has_scores_of(untried, entrants)
  require has_passed_over_nothing(untried, entrants, terms, crosses)
  require terms.search().candidates.has(x), terms.search().candidates.has(y)
  require terms.can_add(crosses, x.name, y.name)
  claim untried.best() is some(best) and best.score >= x.score + y.score

  if entrants.find_where(entrant => entrant.represents(x, terms.ancestry)) is some(i)
      and entrants.find_where(entrant => entrant.represents(y, terms.ancestry)) is some(j) {
    spec (first, second) = (min(i, j), max(i, j))
    prove first < second
    prove terms.can_add(crosses, entrants[first].name, entrants[second].name)
  }
}
