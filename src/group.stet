// The mean kinship of a group, over all ordered pairs of its places. A plan has up to four million
// of those pairs, so this doesn't visit them. It visits each ancestor once.
//
// Each individual has a share, which begins as the number of places that it fills. Swapping the
// youngest for its parents, with half of its share each, leaves its kinship with every other as it
// was. Only its kinship with itself drops, and what's lost that way adds up to the whole sum.
part proofs/group

import big { power }
import ./ancestry { Individual, Parents, parents_come_first }
import ./fraction { Fraction, Ratio }
import ./kinship { Budget, Calculator, defined_kinship }

const steps_per_ancestor = 8

// In lowest terms, or none if there are no places.
pub fn mean_kinship<E>(
  places: [Individual],
  edit calculator: Calculator,
  edit budget: Budget,
  next_turn: fn() -> Budget fails E,
) -> Text? {
  claim if succeeds { is_mean_kinship(result, old calculator.parents, places) }

  if places.is_empty() { return none }
  summed_kinship(places, edit calculator, edit budget, next_turn)
    .text_over(places.size * places.size)
}

fn summed_kinship<E>(
  places: [Individual],
  edit calculator: Calculator,
  edit budget: Budget,
  next_turn: fn() -> Budget fails E,
) -> Fraction {
  claim if succeeds {
    result.is_exactly(kinships_between(old calculator.parents, places, places))
  }

  spec parents = calculator.parents
  var shares = first_shares(calculator.parents.size, places), sum = Fraction.whole(0)
  spec var sweep = Sweep { weights: counted(parents.size, places), scale: 1, lost: 0 }
  while not shares.is_empty() {
    invariant calculator.parents == parents and sweep.is_of(parents, places)
    invariant are_shares(shares, sweep.weights, sweep.scale) and sum.is_exactly(sweep.sum(parents))

    budget.renew_if_spent(next_turn)
    budget.steps -= 1
    share = shares.remove(shares.size - 1)
    own = calculator.parents[shares.size]

    spec (rest, weight) = (sweep.weights[..shares.size], sweep.weights[shares.size])
    spec bottom = sweep.next(parents).sum(parents).bottom
    proof swapping_keeps_the_total(sweep, parents, places)
    proof shares_rescale(shares, rest, sweep.scale)
    prove share.is_exactly(Ratio { top: weight, bottom: sweep.scale })
    prove share.is_zero() == (weight == 0) and sum.is_exactly(Ratio { top: 4 * sweep.lost, bottom })

    if not share.is_zero() {
      half = share.half()
      lost = lost_by_swapping(half, own, edit calculator, edit budget, next_turn)
      prove half.is_exactly(Ratio { top: weight, bottom: 2 * sweep.scale })
      prove lost.is_exactly(Ratio { top: weight * weight * both_diversities(parents, own), bottom })

      sum = sum.plus(lost)
      budget.spend(steps_per_ancestor, if sum.halvings > lost.halvings { sum } else { lost })
      give(edit shares, own.seed, half)
      prove are_shares(shares, added(twice(rest), own.seed, weight), 2 * sweep.scale)
      give(edit shares, own.pollen, half)
    }

    spec sweep = sweep.next(parents)
  }

  proof nothing_is_left(sweep, parents, places, sum)
  sum
}

// By individual, how many places it fills.
fn first_shares(individuals: Size, places: [Individual]) -> List<Fraction> {
  claim are_shares(result, counted(individuals, places), 1) and are_within(places, individuals)

  var shares = List.filled(individuals, Fraction.whole(0))
  for at, place in places {
    invariant are_shares(shares, counted(individuals, places[..at]), 1)
    invariant are_within(places[..at], individuals)

    give(edit shares, place, Fraction.whole(1))
  }

  shares
}

fn give(edit shares: List<Fraction>, to: Individual?, more: Fraction) {
  claim is_within(to, shares.size)
  claim every before: Sweep {
    every part: Ratio {
      if are_shares(old shares, before.weights, part.bottom) and more.is_exactly(part) {
        are_shares(shares, added(before.weights, to, part.top), part.bottom)
      }
    }
  }

  if to is some(known) { shares[known] = shares[known].plus(more) }
}

// What the sum over all pairs loses when each of these parents takes `half` of their child's share.
fn lost_by_swapping<E>(
  half: Fraction,
  own: Parents,
  edit calculator: Calculator,
  edit budget: Budget,
  next_turn: fn() -> Budget fails E,
) -> Fraction {
  spec parents = (old calculator).parents
  proved require own.are_before(calculator.parents.size)
  claim calculator.parents == old calculator.parents
  claim every part: Ratio {
    if succeeds and half.is_exactly(part) {
      result.is_exactly(Ratio {
        top: part.top * part.top * both_diversities(parents, own),
        bottom: part.bottom * part.bottom * unit(parents),
      })
    }
  }

  in_seed = diversity(own.seed, edit calculator, edit budget, next_turn)
  in_pollen = diversity(own.pollen, edit calculator, edit budget, next_turn)
  (square, both) = (half.times(half), in_seed.plus(in_pollen))
  prove both.is_exactly(Ratio { top: both_diversities(parents, own), bottom: unit(parents) })

  square.times(both)
}

// One minus a parent's kinship with itself. A parent that is none has no kinship with anything.
fn diversity<E>(
  parent: Individual?,
  edit calculator: Calculator,
  edit budget: Budget,
  next_turn: fn() -> Budget fails E,
) -> Fraction {
  proved require is_within(parent, calculator.parents.size)
  claim calculator.parents == old calculator.parents
  claim if succeeds {
    result.is_exactly(Ratio {
      top: whole_diversity(calculator.parents, parent),
      bottom: unit(calculator.parents),
    })
  }

  known = parent else return Fraction.whole(1)
  with_itself = calculator.kinship_in_turns(known, known, edit budget, next_turn)
  spec parents = calculator.parents
  proof is_whole(parents, known, known)
  proof fraction.restate(with_itself, defined_kinship(parents, known, known), Ratio {
    top: whole_kinship(parents, known, known),
    bottom: unit(parents),
  })

  with_itself.complement() else panic("a kinship is at most 1")
}

// ## Terms for the claims

pub spec fn is_mean_kinship(text: Text?, parents: [Parents], places: [Individual]) -> Bool {
  written = text else return places.size == 0
  places.size > 0
    and kinships_between(parents, places, places)
      .over(places.size * places.size)
      .is_spelled_by(written)
}

// The sum over every ordered pair of one of `rows` and one of `places`.
pub spec fn kinships_between(
  parents: [Parents],
  rows: [Individual],
  places: [Individual],
) -> Ratio {
  last = rows.last() else return Ratio.whole(0)
  kinships_between(parents, rows[..rows.size - 1], places)
    .plus(kinships_with(parents, last, places))
}

pub spec fn kinships_with(parents: [Parents], one: Individual, places: [Individual]) -> Ratio {
  last = places.last() else return Ratio.whole(0)
  kinships_with(parents, one, places[..places.size - 1]).plus(defined_kinship(parents, last, one))
}
