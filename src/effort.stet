// What makes a kinship question quick, medium or slow. It's quick if it fits in the first
// allowance, medium if it only fits in the second, and otherwise slow.

// A step is the work of one mean of short fractions, and a turn takes well under a millisecond.
pub const steps_per_turn = 2_000

pub data Allowance {
  plants: Size,  // the most that are traced, ancestors included
  turns: Size,   // of arithmetic
}

// Each question gets this much as it arrives, without waiting for a turn. The trace takes about a
// millisecond, and the arithmetic about two.
pub const quick: Allowance = Allowance { plants: 1_000, turns: 8 }

// This is too much to do at once, so it's spread over turns.
pub const medium: Allowance = Allowance { plants: 10 * quick.plants, turns: 10 * quick.turns }

// How many of a connection's medium tries run at a time, and how many of its slow questions. The
// rest wait in line. If hundreds ran together, they would use up the memory, and none would finish.
pub const max_running = 8
