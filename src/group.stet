// The mean kinship of a group, over all ordered pairs of its places. A plan has up to four million
// of those pairs, so this doesn't visit them. It visits each ancestor once.
//
// Each individual has a share, which begins as the number of places that it fills. Swapping the
// youngest for its parents, with half of its share each, leaves its kinship with every other as it
// was. Only its kinship with itself drops, and what's lost that way adds up to the whole sum.
import ./ancestry { Individual, Parents }
import ./fraction { Fraction }
import ./kinship { Budget, Calculator }

const steps_per_ancestor = 8

// In lowest terms, or none if there are no places.
pub fn mean_kinship<E>(
  places: [Individual],
  edit calculator: Calculator,
  edit budget: Budget,
  next_turn: fn() -> Budget fails E,
) -> Text? {
  if places.is_empty() { return none }
  summed_kinship(places, edit calculator, edit budget, next_turn)
    .text_over(places.size * places.size)
}

fn summed_kinship<E>(
  places: [Individual],
  edit calculator: Calculator,
  edit budget: Budget,
  next_turn: fn() -> Budget fails E,
) -> Fraction {
  var shares = List.filled(calculator.parents.size, Fraction.whole(0))  // by individual
  for place in places { shares[place] = shares[place].plus(Fraction.whole(1)) }

  var sum = Fraction.whole(0)
  while shares.pop() is some(share) {
    budget.renew_if_spent(next_turn)
    budget.steps -= 1
    if share.is_zero() { continue }

    Parents { seed, pollen } = calculator.parents[shares.size]
    in_seed = diversity(seed, edit calculator, edit budget, next_turn)
    in_pollen = diversity(pollen, edit calculator, edit budget, next_turn)
    lost = share.times(share).times(in_seed.mean(in_pollen).half())
    sum = sum.plus(lost)
    budget.spend(steps_per_ancestor, if sum.halvings > lost.halvings { sum } else { lost })

    if seed is some(parent) { shares[parent] = shares[parent].plus(share.half()) }
    if pollen is some(parent) { shares[parent] = shares[parent].plus(share.half()) }
  }

  sum
}

// One minus a parent's kinship with itself. A parent that is none has no kinship with anything.
fn diversity<E>(
  parent: Individual?,
  edit calculator: Calculator,
  edit budget: Budget,
  next_turn: fn() -> Budget fails E,
) -> Fraction {
  known = parent else return Fraction.whole(1)
  calculator.kinship_in_turns(known, known, edit budget, next_turn).complement()
    else panic("a kinship is at most 1")
}
