// Exact chances. A gene copy is passed on half of the time, so every denominator is a power of two,
// and in a deep pedigree it soon outgrows an Int.
import big { Nat, power }

// The number `numerator / 2^halvings`.
pub type Fraction { pub readonly numerator: Nat, pub readonly halvings: Size }
  // It's in lowest terms.
  claim @halvings == 0 or @numerator.value() % 2 == 1

pub Fraction is Shown {
  // Such as "3/8", "0/1" or "1/1".
  fn text(self) -> Text {
    claim result == @written()

    "{@numerator.decimal()}/{Nat.from_u64(1).shl(@halvings).decimal()}"
  }
}

pub fn Fraction.whole(number: u64) -> Fraction {
  claim result.is_exactly(Ratio.whole(number))

  Fraction { numerator: Nat.from_u64(number), halvings: 0 }
}

pub fn Fraction.mean(self, other: Fraction) -> Fraction {
  claim every a: Ratio {
    every b: Ratio {
      if @is_exactly(a) and other.is_exactly(b) { result.is_exactly(a.mean(b)) }
    }
  }

  halvings = max(@halvings, other.halvings)
  sum = @numerator_over(halvings).add(other.numerator_over(halvings))
  reduced(sum, halvings + 1)
}

pub fn Fraction.is_zero(self) -> Bool { @numerator.is_zero() }

pub fn Fraction.plus(self, other: Fraction) -> Fraction {
  claim every a: Ratio {
    every b: Ratio {
      if @is_exactly(a) and other.is_exactly(b) and a.bottom == b.bottom {
        result.is_exactly(Ratio { top: a.top + b.top, bottom: a.bottom })
      }
    }
  }

  halvings = max(@halvings, other.halvings)
  reduced(@numerator_over(halvings).add(other.numerator_over(halvings)), halvings)
}

pub fn Fraction.times(self, other: Fraction) -> Fraction {
  claim every a: Ratio {
    every b: Ratio {
      if @is_exactly(a) and other.is_exactly(b) {
        result.is_exactly(Ratio { top: a.top * b.top, bottom: a.bottom * b.bottom })
      }
    }
  }

  proof big.exponents_add(2, @halvings, other.halvings)
  reduced(@numerator.mul(other.numerator), @halvings + other.halvings)
}

pub fn Fraction.half(self) -> Fraction {
  claim every ratio: Ratio {
    if @is_exactly(ratio) { result.is_exactly(ratio.over(2)) }
  }

  reduced(@numerator, @halvings + 1)
}

// One minus this number, or none if it's over 1.
pub fn Fraction.complement(self) -> Fraction? {
  claim every ratio: Ratio {
    if @is_exactly(ratio) and result is some(rest) {
      rest.is_exactly(Ratio { top: ratio.bottom - ratio.top, bottom: ratio.bottom })
    }
  }

  reduced(try Nat.from_u64(1).shl(@halvings).checked_sub(@numerator), @halvings)
}

// Writes this number divided by another, in lowest terms. That may not be a Fraction.
pub fn Fraction.text_over(self, divisor: Int) -> Text {
  require divisor > 0
  claim every ratio: Ratio {
    if @is_exactly(ratio) { ratio.over(divisor).is_spelled_by(result) }
  }

  // The numerator already shares no factor with `2^halvings`.
  remainder = divided(@numerator, divisor).remainder.to_u64()
    else panic("a remainder is less than its divisor")
  common = divisor.gcd(Int(remainder))
  top = divided(@numerator, common).quotient
  bottom = Nat.from_u64(u64(divisor / common)).shl(@halvings)
  proof divides_the_dividend(@numerator.value(), divisor, common)
  text = "{top.decimal()}/{bottom.decimal()}"
  prove every ratio: Ratio {
    if @is_exactly(ratio) { ratio.over(divisor).is_spelled_by(text) }
  } by {
    cancels(
      ratio,
      divisor,
      power(2, @halvings),
      common,
      Ratio { top: top.value(), bottom: bottom.value() },
      text,
    )
  }

  text
}

fn divided(number: Nat, divisor: Int) -> big.NatDivision {
  number.div_rem(Nat.from_u64(u64(divisor))) else panic("the divisor isn't 0")
}

// The numerator that this number has over the denominator `2^halvings`.
fn Fraction.numerator_over(self, halvings: Size) -> Nat {
  require halvings >= @halvings
  claim every ratio: Ratio {
    if @is_exactly(ratio) { ratio.equals(result.value(), power(2, halvings)) }
  }

  proof big.exponents_add(2, @halvings, halvings - @halvings)
  @numerator.shl(halvings - @halvings)
}

fn reduced(take numerator: Nat, take halvings: Size) -> Fraction {
  claim every ratio: Ratio {
    if ratio.equals(old numerator.value(), power(2, old halvings)) { result.is_exactly(ratio) }
  }

  while halvings > 0 and not numerator.is_odd() {
    numerator = numerator.shr(1)
    halvings -= 1
  }

  Fraction { numerator, halvings }
}

// ## Packing

// A fraction under 1 in 64 bits, as `2^halvings + numerator`. It's in halves so that a record of it
// and a u32 needs no padding.
pub type Packed { high: u32, low: u32 }
  // The fraction is in lowest terms.
  claim @high * (1 << 32) + @low == 1 or (@high * (1 << 32) + @low > 2 and @low % 2 == 1)

// Returns none if it doesn't fit.
pub fn Fraction.packed(self) -> Packed? {
  claim if result is some(packed) {
    every fraction: Fraction { packed.stands_for(fraction) == (fraction == self) }
  }

  numerator = try @numerator.to_u64()
  if @halvings >= 64 or numerator >= u64(1) << @halvings { return none }
  prove every other: Nat { (other == @numerator) == (other.value() == numerator) } by {
    other.equals_by_value(@numerator)
  }

  bits = (u64(1) << @halvings) + numerator
  Packed { high: u32(bits >> 32), low: u32.wrap(bits) }
}

pub fn Fraction.unpacked(packed: Packed) -> Fraction {
  claim packed.stands_for(result)

  bits = (u64(packed.high) << 32) + packed.low
  halvings = bits.bit_width() - 1
  Fraction { numerator: Nat.from_u64(bits - (u64(1) << halvings)), halvings }
}

pub spec fn Packed.stands_for(self, fraction: Fraction) -> Bool {
  fraction.halvings < 64
    and fraction.numerator.value() < 1 << fraction.halvings
    and (1 << fraction.halvings) + fraction.numerator.value() == @high * (1 << 32) + @low
}

// ## Schoolbook fractions, for claims

pub spec data Ratio { top: Int, bottom: Int }

pub spec fn Ratio.whole(number: Int) -> Ratio { Ratio { top: number, bottom: 1 } }

pub spec fn Ratio.mean(self, other: Ratio) -> Ratio {
  Ratio { top: @top * other.bottom + other.top * @bottom, bottom: 2 * @bottom * other.bottom }
}

pub spec fn Ratio.plus(self, other: Ratio) -> Ratio {
  Ratio { top: @top * other.bottom + other.top * @bottom, bottom: @bottom * other.bottom }
}

pub spec fn Ratio.over(self, divisor: Int) -> Ratio {
  Ratio { top: @top, bottom: @bottom * divisor }
}

pub spec fn Ratio.equals(self, top: Int, bottom: Int) -> Bool {
  @bottom > 0 and @top * bottom == top * @bottom
}

pub spec fn Fraction.is_exactly(self, ratio: Ratio) -> Bool {
  ratio.equals(@numerator.value(), power(2, @halvings))
}

pub spec fn Fraction.written(self) -> [u8] {
  decimal(@numerator.value()) + "/" + decimal(power(2, @halvings))
}

// Whether the text is this number in lowest terms.
pub spec fn Ratio.is_written_as(self, text: [u8]) -> Bool {
  any fraction: Fraction { fraction.is_exactly(self) and text == fraction.written() }
}

// Whether the text is this number, in any terms.
pub spec fn Ratio.is_spelled_by(self, text: [u8]) -> Bool {
  any written: Ratio {
    written.top >= 0
      and written.bottom > 0
      and @equals(written.top, written.bottom)
      and text == decimal(written.top) + "/" + decimal(written.bottom)
  }
}

// ## Proofs

pub proof fn restate(fraction: Fraction, ratio: Ratio, same: Ratio) {
  require fraction.is_exactly(ratio), same.equals(ratio.top, ratio.bottom)
  claim fraction.is_exactly(same)
}

proof fn divides_the_dividend(dividend: Int, divisor: Int, factor: Int) {
  require dividend >= 0, divisor > 0, factor > 0
  require divisor % factor == 0, dividend % divisor % factor == 0
  claim dividend == dividend / factor * factor

  prove dividend == (dividend / divisor * (divisor / factor) + dividend % divisor / factor) * factor
}

proof fn cancels(ratio: Ratio, divisor: Int, bottom: Int, common: Int, written: Ratio, text: [u8]) {
  require divisor > 0, bottom > 0, common > 0, written.top >= 0
  require ratio.equals(written.top * common, bottom), divisor * bottom == written.bottom * common
  require text == decimal(written.top) + "/" + decimal(written.bottom)
  claim ratio.over(divisor).is_spelled_by(text)
}

// Equal kinships can be compared as text.
pub proof fn is_written_only_one_way(ratio: Ratio, text: [u8], other_text: [u8]) {
  require ratio.is_written_as(text), ratio.is_written_as(other_text)
  claim text == other_text

  prove every a: Fraction {
    every b: Fraction {
      if a.is_exactly(ratio) and b.is_exactly(ratio) { a.written() == b.written() }
    }
  } by {
    lowest_terms_agree(a.numerator.value(), a.halvings, b.numerator.value(), b.halvings)
  }
}

proof fn lowest_terms_agree(a: Int, a_halvings: Int, b: Int, b_halvings: Int) {
  require a_halvings >= 0, b_halvings >= 0, a >= 0, b >= 0
  require a_halvings == 0 or a % 2 == 1, b_halvings == 0 or b % 2 == 1
  claim if a * power(2, b_halvings) == b * power(2, a_halvings) {
    a == b and a_halvings == b_halvings
  }

  decreases a_halvings

  if a_halvings > 0 and b_halvings > 0 { lowest_terms_agree(a, a_halvings - 1, b, b_halvings - 1) }
}
