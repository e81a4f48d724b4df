// Reads a score as a tool writes it: any JSON number, which is rounded to the nearest Score.
import decimal
import json { RawJson }
import ./pairings { Points, Score }

// Only a candidate as it's sent has one of these. Once that's read, it has a plain Score.
pub data Rounded { nearest: Score }

pub Rounded is StandIn {
  rejection = "must be a number from -1000000000 to 1000000000"

  fn stand_in(self) -> RawJson { json.encode_raw(@nearest) }

  fn from_stand_in(take value: RawJson) -> Rounded? {
    Rounded { nearest: try Score.of(try nearest_points(value.text())) }
  }
}

// A half goes the same way as more than half, so the seventh place alone decides the rounding.
const places_read = 7

type Unrounded = Decimal(7)

// Works from the digits, since a float could turn a near miss into an exact half. Returns none if
// it isn't a number, or is far too large.
fn nearest_points(number: Str) -> Points? {
  written = try decimal.split(number)
  (digits, power) = written.significant()
  ignored = max(-power - places_read, 0)
  if ignored >= digits.size { return Points(0) }

  kept = try digits[..digits.size - ignored].to_int()
  size = Unrounded.units(try decimal.from_digits(kept, power + ignored, places_read))
  Points.from_decimal(if written.is_negative { -size } else { size }, :half_up)
}
