// Chooses crosses that can all be made together. It takes the best pair that fits, again and again,
// and undoes no choice.
import ./ancestry { Ancestry }
import ./draft { Draft }
import ./kinship { Budget, Calculator }
import ./pairings { Pairing, Pairings }
import ./protocol { Pair, Plan, PlanQuestion }
import ./search { Entrant, Suggestion }

// The ancestry has to have every plant that the question names. The plan remembers about
// `max_bytes` of its work, and calls `next_turn` whenever it has spent a turn's budget.
pub fn make<E>(
  question: PlanQuestion,
  ancestry: Frozen<Ancestry>,
  max_bytes: Int,
  next_turn: fn() -> Budget fails E,
) -> Plan {
  var budget = next_turn(), calculator = Calculator(ancestry, max_bytes)
  entrants = search.rank(question.search_candidates(), ancestry)
  var draft = Draft(question, ancestry)
  take_best(question, entrants, edit draft, edit calculator, edit budget, next_turn)
  Plan {
    crosses: written(draft.crosses, edit budget, next_turn),
    missing: question.crosses - draft.crosses.size,
  }
}

// Goes through the pairs in a search's order, until the plan is full.
fn take_best<E>(
  question: PlanQuestion,
  entrants: [Entrant],
  edit draft: Draft,
  edit calculator: Calculator,
  edit budget: Budget,
  next_turn: fn() -> Budget fails E,
) {
  var untried = Pairings(entrants.map(entrant => entrant.score))
  while draft.crosses.size < question.crosses {
    Pairing { first, second, .. } = untried.best() else break
    a = entrants[first]
    b = entrants[second]
    budget.renew_if_spent(next_turn)
    budget.steps -= 1
    if draft.allows(a.individual, b.individual) {
      kinship = calculator.kinship_in_turns(a.individual, b.individual, edit budget, next_turn)
      if question.below.allows(kinship) {
        draft.add(Suggestion.of(a, b, kinship), a.individual, b.individual)
      }
    }

    untried.remove_best()
  }
}

// A long kinship takes a while to write, so this takes turns too.
fn written<E>(
  crosses: [Suggestion],
  edit budget: Budget,
  next_turn: fn() -> Budget fails E,
) -> List<Pair> {
  var pairs = List<Pair>()
  for cross in crosses {
    budget.renew_if_spent(next_turn)
    budget.spend(protocol.steps_to_write_pair, cross.kinship)
    pairs.push(Pair.of(cross))
  }

  pairs
}
