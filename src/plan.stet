// Chooses crosses that can all be made together. It takes the best pair that fits, again and again,
// and undoes no choice.
part proofs/plan

import ./ancestry { Ancestry, Individual }
import ./draft { Draft }
import ./group
import ./kinship { Budget, Calculator }
import ./lineage
import ./pairings { Pairing, Pairings }
import ./plant { Name, with_unknown_parents }
import ./protocol { NamedPair, Pair, Plan, PlanQuestion }
import ./refusal { Obstacle, Refusal }
import ./search { Candidate, Entrant, Suggestion }
import ./terms { Terms }
import ./turns { steps_per_pace }

const skips_per_step = 16

// This isn't a Refusal, because it rests on parentage. So it can't be sent without a check for
// corrections, as a Refusal would be.
pub data CannotFix { pair: NamedPair, obstacle: Obstacle }

pub fn CannotFix.refusal(self) -> Refusal {
  Refusal { reason: :cannot_fix, plants: [@pair.0, @pair.1], detail: @obstacle.name }
}

// The ancestry has to have every plant that the question names. The plan calls `next_turn` whenever
// it has spent a turn's budget.
pub fn make<E>(
  question: PlanQuestion,
  ancestry: Frozen<Ancestry>,
  next_turn: fn() -> Budget fails E,
) -> Plan {
  claim if succeeds { Terms { question, ancestry }.are_answered_by(result) }
  claim if fails CannotFix(problem) {
    Terms { question, ancestry }.cannot_fix(problem.pair, problem.obstacle)
  }

  var budget = next_turn(), calculator = Calculator(ancestry)
  crosses = choose(question, ancestry, edit calculator, edit budget, next_turn)
  chosen = crosses.flat_map(cross => [cross.a, cross.b])
  places = chosen.map(name => ancestry.plants[name].individual)
  group_kinship = group.mean_kinship(places, edit calculator, edit budget, next_turn)
  _ = take calculator  // The rest needs the memory that it holds.

  Plan {
    crosses: written(crosses, edit budget, next_turn),
    missing: question.crosses - crosses.size,
    group_kinship,
    unknown_parents: unknown_parents(chosen, ancestry, edit budget, next_turn),
  }
}

fn choose<E>(
  question: PlanQuestion,
  ancestry: Frozen<Ancestry>,
  edit calculator: Calculator,
  edit budget: Budget,
  next_turn: fn() -> Budget fails E,
) -> List<Suggestion> {
  proved require calculator.parents == ancestry.parents
  claim calculator.parents == ancestry.parents
  claim if succeeds { Terms { question, ancestry }.are_met_by(result) }
  claim if fails CannotFix(problem) {
    Terms { question, ancestry }.cannot_fix(problem.pair, problem.obstacle)
  }

  entrants = search.rank(question.search_candidates(), ancestry)
  var draft = Draft(question, ancestry)
  take_fixed(question, ancestry, entrants, edit draft, edit calculator, edit budget, next_turn)
  take_best(question, entrants, edit draft, edit calculator, edit budget, next_turn)
  draft.crosses
}

// Fails at the first that can't be taken.
fn take_fixed<E>(
  question: PlanQuestion,
  ancestry: Frozen<Ancestry>,
  entrants: [Entrant],
  edit draft: Draft,
  edit calculator: Calculator,
  edit budget: Budget,
  next_turn: fn() -> Budget fails E,
) {
  spec terms = Terms { question, ancestry }
  proved require identical(draft.terms, terms) and draft.crosses.is_empty()
  proved require calculator.parents == ancestry.parents
  proved require search.are_entrants_of(entrants, terms.search())
  claim identical(draft.terms, terms) and calculator.parents == ancestry.parents
  claim if succeeds { terms.are_begun_by(draft.crosses) }
  claim if fails CannotFix(problem) {
    terms.cannot_fix_after(draft.crosses, problem.pair, problem.obstacle)
  }

  var positions = Map<Individual, Size>()
  for at, entrant in entrants {
    invariant every individual, known in positions {
      known < at and entrants[known].individual == individual
    }

    invariant every done in entrants[..at] { positions.has(done.individual) }

    positions[entrant.individual] = at
  }

  for at, pair in question.fixed_pairs() {
    invariant identical(draft.terms, terms) and calculator.parents == ancestry.parents
    invariant draft.crosses.size == at and terms.are_first_fixed(draft.crosses)

    (x, y) = (ancestry.plants[pair.0].individual, ancestry.plants[pair.1].individual)
    prove positions.has(x) == terms.is_candidate(x) and positions.has(y) == terms.is_candidate(y)
    (some(i), some(j)) = (positions.get(x), positions.get(y))
      else fail CannotFix { pair, obstacle: :not_a_candidate }
    if x == y { fail CannotFix { pair, obstacle: :same_plant } }

    a = entrants[min(i, j)]
    b = entrants[max(i, j)]
    kinship = calculator.kinship_in_turns(a.individual, b.individual, edit budget, next_turn)
    prove terms.search().wants(pair.0, pair.1) == terms.search().wants(a.name, b.name)
    prove terms.obstacle(draft.crosses, x, y)
      == terms.obstacle(draft.crosses, a.individual, b.individual)
    if not question.below.allows(kinship) { fail CannotFix { pair, obstacle: :too_related } }
    if draft.obstacle(a.individual, b.individual) is some(obstacle) {
      fail CannotFix { pair, obstacle }
    }

    cross = Suggestion.of(a, b, kinship)
    proof search.has_their_scores(cross, entrants, min(i, j), max(i, j), terms.search())
    prove terms.search().is_sound(cross)
    draft.add(cross, a.individual, b.individual)
  }
}

// Goes through the pairs in a search's order, until the plan is full.
fn take_best<E>(
  question: PlanQuestion,
  entrants: [Entrant],
  edit draft: Draft,
  edit calculator: Calculator,
  edit budget: Budget,
  next_turn: fn() -> Budget fails E,
) {
  proved require identical(draft.terms.question, question)
  proved require calculator.parents == draft.terms.ancestry.parents
  proved require search.are_entrants_of(entrants, draft.terms.search())
  proved require pairings.is_best_first(entrants.map(entrant => entrant.score))
  proved require draft.terms.are_begun_by(draft.crosses)
  claim calculator.parents == old calculator.parents
  claim if succeeds { (old draft).terms.are_met_by(draft.crosses) }

  spec terms: Terms = draft.terms
  var untried = Pairings(entrants.map(entrant => entrant.score))
  while draft.crosses.size < question.crosses {
    invariant terms.are_begun_by(draft.crosses) and has_scores_of(untried, entrants)
    invariant has_passed_over_nothing(untried, entrants, terms, draft.crosses)

    proof nothing_beats_the_next(untried, entrants, terms, draft.crosses)
    Pairing { first, second, .. } = untried.best() else break
    a = entrants[first]
    b = entrants[second]
    budget.renew_if_spent(next_turn)
    if draft.obstacle(a.individual, b.individual) is none {
      kinship = calculator.kinship_in_turns(a.individual, b.individual, edit budget, next_turn)
      if question.below.allows(kinship) {
        cross = Suggestion.of(a, b, kinship)
        proof search.has_their_scores(cross, entrants, first, second, terms.search())
        prove terms.search().is_sound(cross)
        draft.add(cross, a.individual, b.individual)
      }
    }

    prove not terms.can_add(draft.crosses, a.name, b.name)

    // Up to 50 million pairs have no room, and this is far quicker than taking each in its order.
    later = entrants[second + 1..]
    skipped =
      later.find_where(mate => draft.has_room(a.individual, mate.individual)) else later.size
    untried.remove_best(skipped)
    budget.steps -= 1 + skipped / skips_per_step
  }
}

// A long kinship takes a while to write, so this takes turns too.
fn written<E>(
  crosses: [Suggestion],
  edit budget: Budget,
  next_turn: fn() -> Budget fails E,
) -> List<Pair> {
  claim if succeeds { terms.are_written_as(crosses, result) }

  var pairs = List<Pair>()
  for cross in crosses {
    budget.renew_if_spent(next_turn)
    budget.spend(protocol.steps_to_write_pair, cross.kinship)
    pairs.push(Pair.of(cross))
  }

  pairs
}

// Traces the chosen plants by themselves, since the ancestry also has those that were passed over.
fn unknown_parents<E>(
  chosen: [Name],
  ancestry: Ancestry,
  edit budget: Budget,
  next_turn: fn() -> Budget fails E,
) -> List<Name> {
  claim if succeeds { terms.are_the_unknown(result, chosen, ancestry) }

  traced = lineage.trace(chosen, name => ancestry.plants.get(name)?.origin, pace: () => {
    budget.renew_if_spent(next_turn)
    budget.steps -= steps_per_pace
  })

  with_unknown_parents(traced.plants, plant => plant.origin)
}
