// What a Search keeps true of its entrants, and why that's enough for its candidates.
part of search

pub spec fn are_entrants_of(entrants: [Entrant], brief: Brief) -> Bool {
  are_distinct_members(entrants, brief.ancestry)
    and (every entrant in entrants {
      brief.candidates.has(Candidate { name: entrant.name, score: entrant.score })
    })
    and every candidate in brief.candidates { is_represented(candidate, entrants, brief.ancestry) }
}

spec fn are_distinct_members(entrants: [Entrant], ancestry: Ancestry) -> Bool {
  every i in 0..entrants.size {
    ancestry.plants.get(entrants[i].name) is some(member)
      and member.individual == entrants[i].individual
      and member.has_unknown_parents == entrants[i].has_unknown_parents
      and every earlier in 0..i { entrants[earlier].individual != entrants[i].individual }
  }
}

spec fn is_represented(candidate: Candidate, entrants: [Entrant], ancestry: Ancestry) -> Bool {
  any entrant in entrants { entrant.represents(candidate, ancestry) }
}

pub spec fn Entrant.represents(self, candidate: Candidate, ancestry: Ancestry) -> Bool {
  ancestry.plants.get(candidate.name)?.individual == @individual and @score >= candidate.score
}

spec fn has_offered_the_tried(
  offered: [Suggestion],
  untried: Pairings,
  entrants: [Entrant],
  brief: Brief,
) -> Bool {
  every second in 0..entrants.size {
    every first in 0..second {
      if not untried.has(first, second)
          and brief.wants(entrants[first].name, entrants[second].name) {
        brief.is_among(offered, entrants[first].name, entrants[second].name)
      }
    }
  }
}

// Nor has it offered any that's worse than one of those.
spec fn has_offered_no_untried(
  offered: [Suggestion],
  untried: Pairings,
  entrants: [Entrant],
  brief: Brief,
) -> Bool {
  every second in 0..entrants.size {
    every first in 0..second {
      if untried.has(first, second) {
        every suggestion in offered {
          suggestion.score >= entrants[first].score + entrants[second].score
            and not brief.is_pair_of(suggestion, entrants[first].name, entrants[second].name)
        }
      }
    }
  }
}

pub proof fn has_their_scores(
  suggestion: Suggestion,
  entrants: [Entrant],
  first: Size,
  second: Size,
  brief: Brief,
) {
  require are_entrants_of(entrants, brief), first < second < entrants.size

  spec (a, b) = (entrants[first], entrants[second])

  require suggestion.a == a.name, suggestion.b == b.name, suggestion.score == a.score + b.score

  claim brief.is_scored_correctly(suggestion)
}

// Wherever a search pauses, it has skipped no better pair.
pub proof fn offers_the_best_first(search: Search) {
  claim search.brief.is_begun_by(search.offered)

  prove every x in search.brief.candidates {
    every y in search.brief.candidates { is_offered_or_to_come(search, x, y) }
  } by {
    find_entrants(search, x, y)
  }
}

proof fn misses_nothing(search: Search) {
  claim if search.untried.best() is none { search.brief.is_answered_by(search.offered) }

  prove every x in search.brief.candidates {
    every y in search.brief.candidates { is_offered_or_to_come(search, x, y) }
  } by {
    find_entrants(search, x, y)
  }
}

spec fn is_offered_or_to_come(search: Search, x: Candidate, y: Candidate) -> Bool {
  if search.brief.wants(x.name, y.name)
      and not search.brief.is_among(search.offered, x.name, y.name) {
    search.untried.best() is not none
      and every suggestion in search.offered { suggestion.score >= x.score + y.score }
  }
}

proof fn find_entrants(search: Search, x: Candidate, y: Candidate) {
  require search.brief.candidates.has(x), search.brief.candidates.has(y)
  claim is_offered_or_to_come(search, x, y)

  spec (entrants, brief) = (search.entrants, search.brief)
  if entrants.find_where(entrant => entrant.represents(x, brief.ancestry)) is some(i)
      and entrants.find_where(entrant => entrant.represents(y, brief.ancestry)) is some(j)
      and brief.wants(x.name, y.name) {
    spec (first, second) = (min(i, j), max(i, j))
    prove first < second
    prove brief.wants(entrants[first].name, entrants[second].name)
    prove search.untried.has(first, second) or brief.is_among(search.offered, x.name, y.name)
  }
}
