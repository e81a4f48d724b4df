import sim
import ./genes { counted_kinship }
import ./plant { Name }
import ./samples { ancestry_of, plants, random_pedigree }

// Takes a step at a time, so every test also shows that it can stop and carry on.
fn of_group(pedigree: Str, places: [Name]) -> Text? {
  ancestry = ancestry_of(pedigree, plants(pedigree).map(plant => plant.name))
  bytes = each(0, 1 << 30)  // It forgets all the time, or never.
  var calculator = Calculator(ancestry), budget = Budget { steps: 0 }
  individuals = places.map(name => ancestry.plants[name].individual)
  mean_kinship(individuals, edit calculator, edit budget, () => Budget { steps: 1, bytes })
}

// The mean of these fractions, in lowest terms. No denominator may be over 2^40.
fn mean_of(fractions: [(Int, Int)]) -> Text {
  top = fractions.sum(((numerator, denominator)) => numerator * ((1 << 40) / denominator))
  bottom = fractions.size << 40
  "{top / top.gcd(bottom)}/{bottom / top.gcd(bottom)}"
}

test "a group's kinship counts each place with itself, and is in lowest terms" {
  pedigree = "A; B; C; A2 = clone A; S = self A; Stray = self ?"
  expect of_group(pedigree, []) is none
  expect of_group(pedigree, ["A", "B"]) == "1/4"
  expect of_group(pedigree, ["A", "B", "A2", "C", "B", "C"]) == "1/6"
  expect of_group(pedigree, ["S", "B"]) == "5/16"
  expect of_group(pedigree, ["Stray", "Stray", "Stray"]) == "3/4"
}

test "a group's kinship stays exact beyond 64 bits" {
  line = "B; S0; " + List.filled_by(99, n => "S{n + 1} = self S{n}").join("; ")

  // Four pairs are 1 - 2^-100, one is 1/2, and the other four are 0.
  expect of_group(line, ["S99", "S99", "B"])
    == "1426106925256758076683791106047/2852213850513516153367582212096"
}

test "a group's kinship is the mean of what counting gene copies gives" (seed: u64) {
  pedigree = random_pedigree(seed, 5)
  places = List<Name>.filled_by(1 + Sim.below(3), _ => "P{Sim.below(5)}")
  counted = places.flat_map(a => places.map(b => counted_kinship(plants(pedigree), a, b)))
  expect of_group(pedigree, places) == mean_of(counted)
}

test "a group's kinship is the mean of what asking about every pair gives" (seed: u64) {
  pedigree = random_pedigree(seed, 20)
  places = List<Name>.filled_by(1 + Sim.below(12), _ => "P{Sim.below(20)}")
  ancestry = ancestry_of(pedigree, places)
  individuals = places.map(name => ancestry.plants[name].individual)

  var calculator = Calculator(ancestry), budget = Budget { steps: Int.max_value() }
  var asked = List<(Int, Int)>()
  for a in individuals {
    for b in individuals {
      kinship = calculator.kinship(a, b, edit budget) else panic("the budget has no end")
      numerator = kinship.numerator.to_u64() else panic("the pedigree is shallow")
      asked.push((Int(numerator), 1 << kinship.halvings))
    }
  }

  expect of_group(pedigree, places) == mean_of(asked)
}
