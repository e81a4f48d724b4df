import sim
import ./genes { counted_kinship }
import ./plant { Name }
import ./samples { ancestry_of, closed_population, mixed_population, plants, random_pedigree }

// Takes a step at a time, so every test also shows that a calculation can stop and carry on.
fn calculated(pedigree: Str, a: Name, b: Name) -> Text {
  ancestry = ancestry_of(pedigree, [a, b])
  (first, second) = (ancestry.plants[a].individual, ancestry.plants[b].individual)
  var calculator = Calculator(ancestry)
  loop {
    var budget = Budget { steps: 1 }
    if calculator.kinship(first, second, edit budget) is some(kinship) { return "{kinship}" }
  }
}

const family = """
  A; B; C; D; Sister = A x B; Brother = B x A; Half = A x C;
  Niece = Sister x C; Nephew = Brother x D; Inbred = Sister x Brother;
  S1 = self A; S2 = self S1; Tiller = clone A; Tiller2 = clone Tiller; Twins = Tiller x Tiller2;
  Open1 = A x ?; Open2 = A x ?; Orphan = self ?; Orphan2 = self ?
  """

test "relatives have their textbook kinships, in either direction" {
  for (a, b, expected) in [
    ("A", "B", "0/1"),
    ("A", "A", "1/2"),
    ("A", "Sister", "1/4"),
    ("Sister", "Brother", "1/4"),
    ("Sister", "Half", "1/8"),
    ("Niece", "Nephew", "1/16"),
    ("Inbred", "Inbred", "5/8"),
    ("A", "S1", "1/2"),
    ("S1", "S1", "3/4"),
    ("S2", "S2", "7/8"),
    ("A", "Tiller2", "1/2"),
    ("Tiller", "Sister", "1/4"),
    ("Twins", "Twins", "3/4"),  // Crossing two clones of a plant is selfing it.
    ("Open1", "Open2", "1/8"),  // Two unknown parents aren't the same plant.
    ("Orphan", "Orphan", "3/4"),
    ("Orphan", "Orphan2", "0/1"),
    ("Orphan", "A", "0/1"),  // Nor is an unknown parent one of the founders.
  ] {
    expect calculated(family, a, b) == expected
    expect calculated(family, b, a) == expected
  }
}

test "a line that is selfed 99 times is 1 in 2^100 short of fully inbred" {
  line = "S0; " + List.filled_by(99, n => "S{n + 1} = self S{n}").join("; ")
  expect calculated(line, "S99", "S99")
    == "1267650600228229401496703205375/1267650600228229401496703205376"
}

test "kinship is the share of all the ways that two plants pass on the same copy" (seed: u64) {
  pedigree = random_pedigree(seed, 6)
  (a, b) = ("P{Sim.below(6)}", "P{3 + Sim.below(3)}")
  (matches, ways) = counted_kinship(plants(pedigree), a, b)
  expect calculated(pedigree, a, b) == "{matches}/{ways}"
}

test "the direction of a question and a clone in place of a plant make no difference" (seed: u64) {
  (a, b) = ("P{Sim.below(40)}", "P{Sim.below(40)}")
  pedigree = "{random_pedigree(seed, 40)}; Cutting = clone {a}"
  expect calculated(pedigree, a, b) == calculated(pedigree, b, a)
  expect calculated(pedigree, a, b) == calculated(pedigree, "Cutting", b)
}

test "what one answer needs is kept for the next, even if that's over the limit" {
  ancestry = ancestry_of(closed_population(10, 10), ["G10.0", "G10.1"])
  (a, b) = (ancestry.plants["G10.0"].individual, ancestry.plants["G10.1"].individual)
  var calculator = Calculator(ancestry)
  var plenty = Budget { steps: 1_000_000, bytes: 0 }, one_step = Budget { steps: 1, bytes: 0 }
  expect calculator.kinship(a, b, edit plenty) is not none
  expect calculator.kinship(a, b, edit one_step) is not none
}

test "forgetting changes no kinship, whether it's short or long" (seed: u64) {
  names = List<Name>.filled_by(4, i => "G40.{i}")
  ancestry = ancestry_of(mixed_population(seed, 4, 40), names)
  var forgetful = Calculator(ancestry), retentive = Calculator(ancestry)
  var scarce = Budget { steps: 0 }, plenty = Budget { steps: Int.max_value() }
  for _ in 0..6 {
    (a, b) = (Sim.below(ancestry.parents.size), Sim.below(ancestry.parents.size))
    kinship = forgetful.kinship_in_turns(a, b, edit scarce, () => {
      Budget { steps: 5, bytes: sim.one_of([0, 1 << 30, 1 << 30]) }
    })

    expect kinship == retentive.kinship(a, b, edit plenty)
  }
}

test "with no memory to spare, nothing is kept that the answer wouldn't need by itself" {
  ancestry = ancestry_of(closed_population(20, 10), ["G10.0", "G10.1", "G10.2", "G10.3"])
  var after_others = Calculator(ancestry)
  for (first, second) in [("G10.0", "G10.1"), ("G10.2", "G10.3")] {
    (a, b) = (ancestry.plants[first].individual, ancestry.plants[second].individual)
    var alone = Calculator(ancestry), budget = Budget { steps: 0 }
    expect after_others.kinship_in_turns(a, b, edit budget, () => Budget { steps: 1, bytes: 0 })
      == alone.kinship_in_turns(a, b, edit budget, () => Budget { steps: 1 })
    expect after_others.known.size() == alone.known.size()
  }
}
