import sim
import ./samples { ancestry_of, random_pedigree }

fn limit_of(text: Str) -> Limit { Limit.read(text) else panic("a test has a malformed limit") }

fn suggestions(pedigree: Str, candidates: [Candidate], limit: Str) -> List<Suggestion> {
  ancestry = Frozen.of(ancestry_of(pedigree, candidates.map(candidate => candidate.name)))
  bytes = each(0, 1 << 30)  // It forgets all the time, or never.
  var search = Search(ancestry, candidates, limit_of(limit)), found = List<Suggestion>()
  while not search.is_finished() {
    var budget = Budget { steps: 3, bytes }
    while search.next(edit budget) is some(suggestion) { found.push(suggestion) }
  }

  found
}

fn searched(pedigree: Str, scores: [(Name, Score)], limit: Str) -> List<Text> {
  candidates = scores.map(((name, score)) => Candidate { name, score })
  suggestions(pedigree, candidates, limit).map(pair => {
    "{pair.a} x {pair.b} {pair.kinship}{if pair.has_unknown_parents { "?" } else { "" }}"
  })
}

const nursery = "A; B; C; Sister = A x B; Brother = A x B; Open = A x ?; Tiller = clone Sister"

test "pairs come best first, and one at the limit is left out" {
  expect searched(nursery, [("C", -1), ("Sister", 9), ("Open", 5.5), ("Brother", 8)], "1/4") == [
    "Sister x Open 1/8?",
    "Brother x Open 1/8?",
    "Sister x C 0/1",
    "Brother x C 0/1",
    "Open x C 0/1?",
  ]
}

test "clones enter once, and are never paired with each other" {
  expect searched(nursery, [("Sister", 7), ("Tiller", 8), ("C", 1)], "1") == ["Tiller x C 0/1"]
  expect searched(nursery, [("Sister", 7), ("Tiller", 8)], "1").is_empty()
}

test "ties keep the order of the candidates" {
  expect searched(nursery, [("C", 1), ("A", 1), ("B", 1)], "1")
    == ["C x A 0/1", "C x B 0/1", "A x B 0/1"]
}

test "the extreme scores add up" {
  score: Score = each(1_000_000_000, -1_000_000_000)
  found =
    suggestions(nursery, [Candidate { name: "A", score }, Candidate { name: "B", score }], "1")
  expect found[0].score == score * 2
}

// Asks about one pair by itself. Returns none for clones.
fn kinship_alone(pedigree: Str, a: Name, b: Name) -> Fraction? {
  ancestry = ancestry_of(pedigree, [a, b])
  (first, second) = (ancestry.plants[a].individual, ancestry.plants[b].individual)
  if first == second { return none }
  var calculator = Calculator(ancestry), budget = Budget { steps: Int.max_value() }
  calculator.kinship(first, second, edit budget)
}

test "a search finds what asking about every pair and sorting them would" (seed: u64) {
  pedigree = random_pedigree(seed, 16)
  limit = sim.one_of(["1/16", "1/10", "1/4", "1"])
  candidates =
    List.filled_by(8, i => Candidate { name: "P{8 + i}", score: Points.units(Sim.below(6)) })

  var kept = List<Candidate>()
  for candidate in candidates.sorted_by(each => -each.score) {
    is_new = kept.all(better => kinship_alone(pedigree, better.name, candidate.name) is not none)
    if is_new { kept.push(candidate) }
  }

  var expected = List<(Points, Name, Name, Text)>()
  for at, a in kept {
    for b in kept[at + 1..] {
      if kinship_alone(pedigree, a.name, b.name) is some(kinship)
          and limit_of(limit).allows(kinship) {
        expected.push((a.score + b.score, a.name, b.name, "{kinship}"))
      }
    }
  }

  found = suggestions(pedigree, candidates, limit)
  expect found.map(pair => (pair.score, pair.a, pair.b, "{pair.kinship}"))
    == expected.sorted_by(pair => -pair.0)
}
