// Exact chances. A gene copy is passed on half of the time, so every denominator is a power of two,
// and in a deep pedigree it soon outgrows an Int.
import big { Nat, power }

// The number `numerator / 2^halvings`.
pub type Fraction { pub readonly numerator: Nat, pub readonly halvings: Size }
  // It's in lowest terms.
  claim @halvings == 0 or @numerator.value() % 2 == 1

pub Fraction is Shown {
  // Such as "3/8", "0/1" or "1/1".
  fn text(self) -> Text { "{@numerator}/{Nat.from_u64(1).shl(@halvings)}" }
}

pub fn Fraction.whole(number: u64) -> Fraction {
  claim result.is_exactly(Ratio.whole(number))

  Fraction { numerator: Nat.from_u64(number), halvings: 0 }
}

pub fn Fraction.mean(self, other: Fraction) -> Fraction {
  claim every a: Ratio {
    every b: Ratio {
      if @is_exactly(a) and other.is_exactly(b) { result.is_exactly(a.mean(b)) }
    }
  }

  halvings = max(@halvings, other.halvings)
  sum = @numerator_over(halvings).add(other.numerator_over(halvings))
  reduced(sum, halvings + 1)
}

// The numerator that this number has over the denominator `2^halvings`.
fn Fraction.numerator_over(self, halvings: Size) -> Nat {
  require halvings >= @halvings
  claim every ratio: Ratio {
    if @is_exactly(ratio) { ratio.equals(result.value(), power(2, halvings)) }
  }

  proof big.exponents_add(2, @halvings, halvings - @halvings)
  @numerator.shl(halvings - @halvings)
}

fn reduced(take numerator: Nat, take halvings: Size) -> Fraction {
  claim every ratio: Ratio {
    if ratio.equals(old numerator.value(), power(2, old halvings)) { result.is_exactly(ratio) }
  }

  while halvings > 0 and not numerator.is_odd() {
    numerator = numerator.shr(1)
    halvings -= 1
  }

  Fraction { numerator, halvings }
}

// ## Schoolbook fractions, for claims

pub spec data Ratio { top: Int, bottom: Int }

pub spec fn Ratio.whole(number: Int) -> Ratio { Ratio { top: number, bottom: 1 } }

pub spec fn Ratio.mean(self, other: Ratio) -> Ratio {
  Ratio { top: @top * other.bottom + other.top * @bottom, bottom: 2 * @bottom * other.bottom }
}

pub spec fn Ratio.equals(self, top: Int, bottom: Int) -> Bool {
  @bottom > 0 and @top * bottom == top * @bottom
}

pub spec fn Fraction.is_exactly(self, ratio: Ratio) -> Bool {
  ratio.equals(@numerator.value(), power(2, @halvings))
}
