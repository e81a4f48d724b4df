// Why a change only has to trace the plants that it changes.
part of state

proof fn tracing_the_changes_is_enough(
  before: State,
  after: State,
  pedigree: Name,
  traced: Lineage,
) {
  require after.has_recorded(pedigree, traced), differs_only_in(before, after, pedigree, traced)
  claim if before.is_sound() { after.is_sound() }

  prove every other: Name {
    every line: List<Name> {
      if after.is_cycle(other, line) { before.is_cycle(other, line) }
    }
  } by {
    if other == pedigree { a_cycle_is_never_traced(after, pedigree, traced, line) }
  }
}

spec fn differs_only_in(before: State, after: State, pedigree: Name, traced: Lineage) -> Bool {
  every other: Name {
    every name: Name {
      after.saved_origin(other, name) == before.saved_origin(other, name)
        or (other == pedigree and traced.plants.has(name))
    }
  }
}

// If one plant of a cycle were in a lineage, they all would be.
proof fn a_cycle_is_never_traced(state: State, pedigree: Name, traced: Lineage, line: [Name]) {
  require state.has_recorded(pedigree, traced), state.is_cycle(pedigree, line)
  claim every name in line { not traced.plants.has(name) }

  if line.find_where(name => traced.plants.has(name)) is some(at) {
    forebears_are_traced(state, pedigree, traced, line, at, line.size - 1)

    // The last plant is the first, so the rest follow from it.
    forebears_are_traced(state, pedigree, traced, line, 0, line.size - 1)
    lineage.no_plant_is_its_own_ancestor(traced, line)
  }
}

proof fn forebears_are_traced(
  state: State,
  pedigree: Name,
  traced: Lineage,
  line: [Name],
  first: Int,
  last: Int,
) {
  require state.has_recorded(pedigree, traced), state.is_cycle(pedigree, line)
  require 0 <= first <= last < line.size, traced.plants.has(line[first])
  claim every i in first..=last { traced.plants.has(line[i]) }

  if last > first {
    forebears_are_traced(state, pedigree, traced, line, first, last - 1)
  }
}
