// The kinships that a calculation has worked out. A wide pedigree needs tens of millions, so each
// is kept in as little memory as it can be.
import ./couple { Couple }
import ./fraction { Fraction, Packed }
import ./table { Table }

// One individual's kinships with older ones. Those of up to 32 generations are short.
data Row { short: Table<Packed> = Table(), long: Table<Fraction> = Table() }

// A calculation goes by these to forget in time, so they have to follow the layout of a Table's
// slots.
const bytes_per_short_slot = 12  // a u32 key, and the two u32s of a Packed
const bytes_per_long_slot = 40   // a key padded to 8, a numerator's List of 24, and 8 for halvings

// A long kinship's numerator also has a block of its own, with about a bit for each halving. Blocks
// come in multiples of this size, so one more allows for the rounding.
const bytes_per_block = 16

pub type Memo { rows: List<Row> }

pub fn Memo.new(individuals: Size) -> Memo {
  claim every couple: Couple {
    every kinship: Fraction { not result.has(couple, kinship) }
  }

  Memo { rows: List.filled_by(individuals, _ => Row {}) }
}

pub fn Memo.get(self, couple: Couple) -> Fraction? {
  claim if result is some(kinship) { @has(couple, kinship) }

  row = @rows[couple.younger]
  if row.short.get(couple.older) is some(packed) { return Fraction.unpacked(packed) }
  row.long.get(couple.older)
}

// The memory that `add` would allocate.
pub fn Memo.bytes_to_add(self, couple: Couple, kinship: Fraction) -> Int {
  row = @rows[couple.younger]
  if kinship.packed() is not none { return row.short.growth() * bytes_per_short_slot }
  row.long.growth() * bytes_per_long_slot + kinship.halvings / 8 + bytes_per_block
}

pub fn Memo.add(edit self, couple: Couple, take kinship: Fraction) {
  claim every other: Couple {
    every its: Fraction {
      if @has(other, its) {
        (old self).has(other, its) or (other == couple and its == old kinship)
      }
    }
  }

  edit row = @rows[couple.younger]
  if kinship.packed() is some(packed) {
    row.short.add(couple.older, packed, filler: packed)
  } else {
    row.long.add(couple.older, kinship, filler: Fraction.whole(0))
  }
}

pub fn Memo.size(self) -> Int { @rows.sum(row => row.short.size + row.long.size) }

// Forgets the youngest individuals' kinships first, since fewer others depend on them.
pub fn Memo.shrink_to(edit self, size: Int) {
  claim every couple: Couple {
    every kinship: Fraction {
      if @has(couple, kinship) { (old self).has(couple, kinship) }
    }
  }

  var counted = 0
  for edit row in @rows {
    counted += row.short.size + row.long.size
    if counted > size { row = Row {} }
  }
}

// ## Terms for the claims

// Whether `get` may give this kinship for this couple.
pub spec fn Memo.has(self, couple: Couple, kinship: Fraction) -> Bool {
  row = @rows.get(couple.younger) else return false
  row.long.added.has((couple.older, kinship))
    or any entry in row.short.added { entry.0 == couple.older and entry.1.stands_for(kinship) }
}
