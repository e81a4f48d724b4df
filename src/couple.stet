// Two individuals, whichever way round they were given. They may be the same one.
import ./ancestry { Individual }

// An Ancestry numbers parents first, so the younger is never an ancestor of the older.
pub data Couple { younger: Individual, older: Individual } where older <= younger

pub fn Couple.of(a: Individual, b: Individual) -> Couple {
  Couple { younger: max(a, b), older: min(a, b) }
}
