import ./plant { Selfed }
import ./samples { plants }

fn traced(pedigree: Str, names: [Name]) -> List<Name> {
  origins = Map.of(plants(pedigree), plant => (plant.name, plant.origin.value))
  trace(names, name => origins.get(name)).plants.keys()
}

test "a lineage has the plants and their ancestors, and nothing else" {
  pedigree = "E = clone D; D = self C; C = A x B; A; B; Sister = A x B; Child = E x ?"
  expect traced(pedigree, ["E"]) == ["A", "B", "C", "D", "E"]
  expect traced(pedigree, ["B", "C", "B"]) == ["B", "A", "C"]
}

test "reaching an ancestor by two paths isn't a cycle" {
  expect traced("A; B = self A; C = A x B; D = C x B", ["D"]) == ["A", "B", "C", "D"]
}

test "a cycle is reported from child to parent, through seed, pollen, selfing or cloning" {
  expect traced("A = self A", ["A"]) fails Refusal {
    reason: :own_ancestor,
    plants: some(["A"]),
    ..,
  }

  expect traced("X = self A; A = B x ?; B = F x C; C = clone D; D = self A; F", [
    "X",
  ]) fails Refusal { reason: :own_ancestor, plants: some(["A", "B", "C", "D"]), .. }
}

test "a forebear that isn't recorded is named" {
  expect traced("A; B = A x Z", ["B"]) fails Refusal {
    reason: :no_such_plant,
    plants: some(["Z"]),
    ..,
  }
}

fn traced_within(max_plants: Size, names: [Name]) -> Lineage {
  origins =
    Map.of(plants("A; B; C = A x B; D = self C; E"), plant => (plant.name, plant.origin.value))
  trace(names, name => origins.get(name), met => check_at_most(max_plants, met))
}

test "a trace may have as many plants as its limit, and no more" {
  expect traced_within(4, ["D", "A"]).plants.size == 4
  expect traced_within(4, ["D", "E"]) fails TooManyPlants {}
  expect traced_within(each(0..4), ["D"]) fails TooManyPlants {}
}

test "a very deep pedigree doesn't overflow the stack" {
  lineage = trace(["100000"], name => {
    generation = try name.to_int()
    if generation == 0 { Origin.founder } else { :selfed(Selfed { parent: "{generation - 1}" }) }
  })

  expect lineage.plants.size == 100_001
}
