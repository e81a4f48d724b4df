// Goes through every pair from a list of scores, highest total first, without listing them all.

pub type Points = Decimal(6)
pub type Score = Points where -1_000_000_000 <= it <= 1_000_000_000  // Higher is better.

// Two positions in the list, and the sum of their scores.
pub data Pairing { first: Size, second: Size, score: Points } where first < second

pub type Pairings {
  pub readonly scores: List<Score>,
  next: Heap<Pairing>,              // each position, with the best later one it has yet to meet
  partners: ProofOnly<List<Size>>,  // by position, that later one, or the size if there's none
}
  claim is_best_first(@scores)
  claim is_heap(@next.items(), Pairing.is_before)
  claim lists_partners(@next.items(), @partners, @scores) and @partners.size == @scores.size

pub fn Pairings.new(take scores: List<Score>) -> Pairings {
  proved require is_best_first(scores)
  claim result.scores == old scores
  claim every second in 0..result.scores.size {
    every first in 0..second { result.has(first, second) }
  }

  var next = Heap<Pairing>()
  spec var partners = List<Size>()
  for first in 0..scores.size {
    invariant lists_partners(next.items(), partners, scores)

    queue(edit next, scores, first, first + 1)
    spec partners = partners + [first + 1]
  }

  Pairings { scores, next, partners: proof_only(partners) }
}

// The best pair that's left.
pub fn Pairings.best(self) -> Pairing? {
  claim if result is some(best) {
    @has(best.first, best.second) and best.score == @scores[best.first] + @scores[best.second]
  }

  claim every second in 0..@scores.size {
    every first in 0..second {
      if @has(first, second) {
        result is some(best) and best.score >= @scores[first] + @scores[second]
      }
    }
  }

  proof heap_root_is_minimum(@next.items(), Pairing.is_before)  // No listed pair is better.
  @next.peek()
}

// `skipped` is how many of its first position's next partners go with it.
pub fn Pairings.remove_best(edit self, skipped: Size = 0) {
  claim @scores == old @scores
  claim every second in 0..@scores.size {
    every first in 0..second {
      @has(first, second)
        == ((old self).has(first, second)
          and not ((old self).best() is some(best)
            and best.first == first
            and best.second <= second <= best.second + skipped))
    }
  }

  spec before = @next.items()
  best = @next.pop(Pairing.is_before) else return
  spec rest = @next.items()
  prove every first in 0..@scores.size {
    rest.count(pairing => pairing.first == first) + (if best.first == first { 1 } else { 0 })
      == before.count(pairing => pairing.first == first)
  }

  prove rest.count(pairing => pairing.first == best.first) == 0
  prove every pairing in rest { pairing.first != best.first }

  partner = best.second + skipped + 1
  queue(edit @next, @scores, best.first, partner)
  @partners = proof_only(@partners.with_item_at(best.first, partner))
  prove every first in 0..@scores.size {
    @next.items().count(pairing => pairing.first == first)
      == rest.count(pairing => pairing.first == first)
        + (if best.first == first and partner < @scores.size { 1 } else { 0 })
  }
}

fn queue(edit next: Heap<Pairing>, scores: [Score], first: Size, second: Size) {
  if second >= scores.size { return }
  next.push(Pairing { first, second, score: scores[first] + scores[second] }, Pairing.is_before)
}

fn Pairing.is_before(self, other: Pairing) -> Bool {
  if @score == other.score { @first < other.first } else { @score > other.score }
}

// ## Terms for the claims

// Whether this pair is left.
pub spec fn Pairings.has(self, first: Int, second: Int) -> Bool {
  0 <= first < second < @scores.size and @partners[first] <= second
}

pub spec fn is_best_first(scores: [Score]) -> Bool {
  every later in 0..scores.size {
    every earlier in 0..later { scores[earlier] >= scores[later] }
  }
}

// Each position that has a partner is listed with it, once, and nothing else is.
spec fn lists_partners(next: [Pairing], partners: [Size], scores: [Score]) -> Bool {
  (every pairing in next {
    pairing.second < scores.size
      and partners.get(pairing.first) == pairing.second
      and pairing.score == scores[pairing.first] + scores[pairing.second]
  })
    and every first, partner in partners {
      next.count(pairing => pairing.first == first) == if partner < scores.size { 1 } else { 0 }
    }
}
