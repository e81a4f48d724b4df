// Kinship: the chance that a gene copy drawn from each of two individuals is the same ancestral
// copy.
import ./ancestry { Ancestry, Individual, Parents, parents_come_first }
import ./couple { Couple }
import ./fraction { Fraction, Ratio }
import ./memo { Memo }

// The textbook definition, which the Calculator is proved to follow.
pub spec fn defined_kinship(parents: [Parents], a: Individual?, b: Individual?) -> Ratio {
  claim result.bottom > 0
  decreases 1 + max(a else -1, b else -1)

  (some(x), some(y)) = (a, b) else return Ratio.whole(0)
  (younger, older) = (max(x, y), min(x, y))
  own = parents.get(younger) else return Ratio.whole(0)
  if not own.are_before(younger) { return Ratio.whole(0) }  // An Ancestry rules this out.

  if younger == older {
    // Half of the time the same copy is drawn twice. Otherwise it's one from each parent.
    Ratio.whole(1).mean(defined_kinship(parents, own.seed, own.pollen))
  } else {
    // The younger one's copy is as likely to have come from one parent as from the other.
    defined_kinship(parents, own.seed, older).mean(defined_kinship(parents, own.pollen, older))
  }
}

pub proof fn is_the_same_in_either_direction(parents: [Parents], a: Individual, b: Individual) {
  claim defined_kinship(parents, a, b) == defined_kinship(parents, b, a)
}

pub proof fn is_a_chance(parents: [Parents], a: Individual?, b: Individual?) {
  spec kinship = defined_kinship(parents, a, b)
  claim 0 <= kinship.top <= kinship.bottom and kinship.bottom > 0
}

// A plant and its clone never look less related than 1/2.
pub proof fn is_at_least_half_with_itself(ancestry: Ancestry, a: Individual) {
  require a < ancestry.parents.size

  spec kinship = defined_kinship(ancestry.parents, a, a)
  claim 2 * kinship.top >= kinship.bottom

  is_a_chance(ancestry.parents, ancestry.parents[a].seed, ancestry.parents[a].pollen)
}

// ## Calculating

// How much work a calculation may still do before it has to let others run. A step is the work of
// one mean of short fractions. `bytes` is what's left of its call's memory.
pub data Budget { steps: Int, bytes: Int = Int.max_value() }

const bits_per_step = 256

pub fn Budget.is_spent(self) -> Bool { @steps <= 0 }

// Pays for work that takes `steps` if this fraction is short, and more if it's long.
pub fn Budget.spend(edit self, steps: Int, fraction: Fraction) {
  @steps -= steps * (1 + fraction.halvings / bits_per_step)
}

// For work that waits for its own turns. `next_turn` waits, and returns the new budget.
pub fn Budget.renew_if_spent<E>(edit self, next_turn: fn() -> Budget fails E) {
  if @is_spent() { self = next_turn() }
}

// What a call may need in one turn besides its kinships, as for a batch of pairs or a plan's
// shares.
const spare_bytes = 256 << 10
const spare_bytes_per_individual = 128

// How much is remembered of what was worked out for earlier answers.
type Leftovers = all | older_half | nothing

// Works out kinships a little at a time, and remembers those of the ancestors for later questions.
pub type Calculator {
  pub readonly parents: List<Parents>,
  known: Memo,
  leftovers: Leftovers = :nothing,
  needed: List<Couple> = [],  // Each is needed for the one before.
}
  claim parents_come_first(@parents)
  claim every couple: Couple {
    every kinship: Fraction {
      if @known.has(couple, kinship) {
        kinship.is_exactly(defined_kinship(@parents, couple.younger, couple.older))
      }
    }
  }

pub fn Calculator.new(ancestry: Ancestry) -> Calculator {
  claim result.parents == ancestry.parents

  Calculator { parents: ancestry.parents, known: Memo(ancestry.parents.size) }
}

// Returns none if the budget runs out first. Asking again carries on from there.
pub fn Calculator.kinship(
  edit self,
  a: Individual,
  b: Individual,
  edit budget: Budget,
) -> Fraction? {
  claim if result is some(kinship) { kinship.is_exactly(defined_kinship(@parents, a, b)) }
  claim if result is none { budget.is_spent() }
  claim @parents == old @parents

  while not budget.is_spent() {
    couple = @needed.last() else Couple.of(a, b)
    (first, second) = @halves(couple) catch missing {
      @needed.push(missing)
      budget.steps -= 1
      continue
    }

    budget.spend(1, if first.halvings > second.halvings { first } else { second })
    kinship = first.mean(second)

    // The couple that was asked about isn't remembered, since a search asks about millions, once
    // each.
    if @needed.pop() is none {
      @leftovers = :all
      return kinship
    }

    budget.bytes -= @known.bytes_to_add(couple, kinship)
    if budget.bytes < spare_bytes + spare_bytes_per_individual * @parents.size
        and @leftovers is not :nothing {
      @forget_leftovers()
      budget.steps = 0  // The next turn's budget has the memory that this has freed.
    }

    @known.add(couple, kinship)
  }

  none
}

// The same, but takes as many turns as it needs.
pub fn Calculator.kinship_in_turns<E>(
  edit self,
  a: Individual,
  b: Individual,
  edit budget: Budget,
  next_turn: fn() -> Budget fails E,
) -> Fraction {
  claim if succeeds { result.is_exactly(defined_kinship(@parents, a, b)) }
  claim @parents == old @parents

  loop {
    budget.renew_if_spent(next_turn)
    return @kinship(a, b, edit budget) else continue
  }
}

// Makes way for the answer that's being worked out. After two of these, all that's remembered is
// what that answer needs, so it's only ever short of memory if it would be by itself.
fn Calculator.forget_leftovers(edit self) {
  if @leftovers is :all {
    @known.shrink_to(@known.size() / 2)
    @leftovers = :older_half
  } else {
    @known.shrink_to(0)
    @leftovers = :nothing
  }
}

// The two chances whose mean is this couple's kinship. Fails with a couple that's needed first.
fn Calculator.halves(self, couple: Couple) -> (Fraction, Fraction) fails Couple {
  Parents { seed, pollen } = @parents[couple.younger]
  if couple.younger == couple.older {
    (Fraction.whole(1), @recall(seed, pollen))
  } else {
    (@recall(seed, couple.older), @recall(pollen, couple.older))
  }
}

fn Calculator.recall(self, a: Individual?, b: Individual?) -> Fraction fails Couple {
  claim if succeeds { result.is_exactly(defined_kinship(@parents, a, b)) }

  (some(x), some(y)) = (a, b) else return Fraction.whole(0)
  couple = Couple.of(x, y)
  @known.get(couple) else fail couple
}
