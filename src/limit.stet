// How closely related a pair may be. Unlike a kinship, a limit can be any fraction, such as 1/10.
import big { Nat }
import ./fraction { Fraction, Ratio }

// A limit over 1 is refused, since it's probably a percentage, and would let every pair through.
pub type Limit { pub readonly numerator: Nat, pub readonly denominator: Nat }
  claim @denominator.value() > 0 and @numerator.value() <= @denominator.value()

pub Limit is Shown {
  fn text(self) -> Text { "{@numerator}/{@denominator}" }
}

pub Limit is FromText {
  misfit = "must be a fraction or a decimal from 0 to 1, such as 1/8 or 0.125"

  fn read(text: Str) -> Limit? {
    (numerator, denominator) = try (read_fraction(text) else read_decimal(text))
    if denominator.is_zero() or numerator.compare(denominator) > 0 { return none }
    Limit { numerator, denominator }
  }
}

fn read_fraction(text: Str) -> (Nat, Nat)? {
  (top, bottom) = text.cut('/')
  (try Nat.parse_decimal(top), try Nat.parse_decimal(try bottom))
}

fn read_decimal(text: Str) -> (Nat, Nat)? {
  (whole, after_point) = text.cut('.')
  places = after_point else ""
  (try Nat.parse_decimal(whole + places), Nat.from_u64(10).pow(places.size))
}

pub fn Limit.allows(self, kinship: Fraction) -> Bool {
  claim every ratio: Ratio {
    if kinship.is_exactly(ratio) { result == @is_above(ratio) }
  }

  kinship.numerator.mul(@denominator).compare(@numerator.shl(kinship.halvings)) < 0
}

pub spec fn Limit.is_above(self, kinship: Ratio) -> Bool {
  @numerator.value() * kinship.bottom > kinship.top * @denominator.value()
}
