// Traces some plants back to all that they descend from. Every change is checked by tracing it, and
// every question begins with a trace.
import ./plant { Name, Origin }
import ./refusal { Refusal }

// `rank` is how many plants were traced before this one.
pub data Traced { origin: Origin, rank: Size }

pub type Lineage { pub readonly plants: Map<Name, Traced> = Map() }
  claim every _, plant in @plants { plant.rank < @plants.size }
  claim every name, plant in @plants {
    every other_name, other in @plants { name == other_name or plant.rank != other.rank }
  }
  // Each plant's forebears are here too, with lower ranks.
  claim every _, plant in @plants {
    every name: Name {
      if plant.origin.has_forebear(name) {
        @plants.get(name) is some(forebear) and forebear.rank < plant.rank
      }
    }
  }

// Each loop over a lineage calls `pace` at every step, so that its caller can let other tasks run,
// or stop it. This is the `pace` of a caller that needs neither.
pub fn at_full_speed() {}

// A trace has met more plants than its caller allowed. No client is told this.
pub data TooManyPlants {}

// The `check_size` of a caller that allows only so many plants.
pub fn check_at_most(max_plants: Size, plants_met: Int) fails TooManyPlants {
  if plants_met > max_plants { fail TooManyPlants {} }
}

// The `check_size` of a caller that allows any number.
pub fn at_any_size(_plants_met: Int) {}

// Fails if one of these plants or their ancestors isn't recorded, or is its own ancestor. Before it
// looks a plant up, it tells `check_size` how many it has met, counting that one.
pub fn trace<E>(
  names: [Name],
  origin_of: pure fn(Name) -> Origin?,
  check_size: fn(Int) fails E = at_any_size,
  pace: fn() fails E = at_full_speed,
) -> Lineage fails Refusal | E {
  claim if succeeds { result.is_traced_from(names) }
  claim if succeeds {
    every name, plant in result.plants { origin_of(name) == plant.origin }
  }

  claim if fails Refusal(refusal) { is_justified(refusal, origin_of) }

  var lineage = Lineage {}
  for at, name in names {
    invariant every done in names[..at] { lineage.plants.has(done) }
    invariant lineage.has_only_ancestors_of(names)

    lineage.add_with_ancestors(name, origin_of, check_size, pace)
  }

  lineage
}

// A depth-first search that keeps its own stack, since a pedigree can be very deep.
fn Lineage.add_with_ancestors<E>(
  edit self,
  start: Name,
  origin_of: pure fn(Name) -> Origin?,
  check_size: fn(Int) fails E,
  pace: fn() fails E,
) fails Refusal | E {
  proved require every name, plant in @plants { origin_of(name) == plant.origin }
  claim every name, plant in @plants { origin_of(name) == plant.origin }
  claim every name, _ in old @plants { @plants.has(name) }
  claim if fails Refusal(refusal) { is_justified(refusal, origin_of) }
  claim if succeeds { @plants.has(start) }
  claim if succeeds {
    every name, _ in @plants {
      (old @plants).has(name) or name == start or @has_child_of(name)
    }
  }

  var path = Set<Name>()  // Each is a forebear of the one before.
  var name = start
  while not @plants.has(start) {
    invariant every known, plant in @plants { origin_of(known) == plant.origin }
    invariant every known, _ in old @plants { @plants.has(known) }
    invariant not path.has(name)
    invariant if path.is_empty() {
      name == start
    } else {
      path.key_at(0) == start
        and not @plants.has(start)
        and comes_from(path.key_at(path.size - 1), name, origin_of)
    }

    invariant every i in 1..path.size { comes_from(path.key_at(i - 1), path.key_at(i), origin_of) }
    invariant every known, _ in @plants {
      (old @plants).has(known)
        or known == start
        or @has_child_of(known)
        or comes_from(name, known, origin_of)
        or any waiting in path { comes_from(waiting, known, origin_of) }
    }

    check_size(@plants.size + path.size + 1)
    pace()
    origin = origin_of(name) else fail Refusal.about(:no_such_plant, name)
    if origin.forebears().first_where(forebear => not @plants.has(forebear)) is some(next) {
      path.add(name)
      if path.has(next) { fail cycle_from(next, path.keys()) }
      name = next
    } else {
      @add(name, origin)
      if path.is_empty() { continue }
      name = path.key_at(path.size - 1)
      path.swap_remove(name)
    }
  }
}

fn Lineage.add(edit self, name: Name, origin: Origin) {
  proved require every forebear: Name {
    if origin.has_forebear(forebear) { @plants.has(forebear) }
  }

  if not @plants.has(name) { @plants[name] = Traced { origin, rank: @plants.size } }
}

fn cycle_from(first: Name, path: [Name]) -> Refusal {
  start = path.find(first) else panic("the path has come back to this plant")
  Refusal { reason: :own_ancestor, plants: copy path[start..] }
}

// The plants by generation, counting back from the youngest. Each comes after its forebears, and
// otherwise as late as it can, which keeps down the pairs of ancestors that a kinship depends on.
pub fn Lineage.oldest_first<E>(self, pace: fn() fails E = at_full_speed) -> List<Name> {
  claim if succeeds {
    every name, _ in @plants { result.has(name) }
  }

  var generations_back = List.filled(@plants.size, 0)  // by rank
  for rank in reverse 0..@plants.size {
    pace()
    for name in @plants.value_at(rank).origin.forebears() {
      forebear = @plants[name].rank
      generations_back[forebear] = max(generations_back[forebear], generations_back[rank] + 1)
    }
  }

  var ranks = List.filled_by(@plants.size, rank => rank)
  ranks.sort_by_int(rank => -generations_back[rank])
  ranks.map(rank => copy @plants.key_at(rank))
}

// ## Terms for the claims

// It has these plants and their ancestors, and no others.
pub spec fn Lineage.is_traced_from(self, names: [Name]) -> Bool {
  (every name in names { @plants.has(name) }) and @has_only_ancestors_of(names)
}

// Each plant is one of these, or is here as another's forebear. `nothing_else_is_traced` shows that
// following those children always leads to one of `names`.
pub spec fn Lineage.has_only_ancestors_of(self, names: [Name]) -> Bool {
  every name, _ in @plants { names.has(name) or @has_child_of(name) }
}

pub spec fn Lineage.has_child_of(self, name: Name) -> Bool {
  any _, child in @plants { child.origin.has_forebear(name) }
}

// The plant that a refusal names is really missing, or its plants really make a cycle.
pub spec fn is_justified(refusal: Refusal, origin_of: pure fn(Name) -> Origin?) -> Bool {
  plants = refusal.plants else return false
  match refusal.reason {
    :no_such_plant => plants.size == 1 and origin_of(plants[0]) is none
    :own_ancestor => plants.size >= 1
      and comes_from(plants[plants.size - 1], plants[0], origin_of)
      and every i in 1..plants.size { comes_from(plants[i - 1], plants[i], origin_of) }
    else => false
  }
}

pub spec fn comes_from(child: Name, forebear: Name, origin_of: pure fn(Name) -> Origin?) -> Bool {
  origin_of(child) is some(origin) and origin.has_forebear(forebear)
}

// ## Proofs

// No plant in a lineage is its own ancestor: a line of descent never ends where it began.
pub proof fn no_plant_is_its_own_ancestor(lineage: Lineage, line: [Name]) {
  require line.size >= 2, is_line_of_descent(lineage, line)
  claim line[0] != line[line.size - 1]

  ranks_fall(lineage, line, line.size - 1)
}

// Whether each of these plants is a forebear of the one before.
pub spec fn is_line_of_descent(lineage: Lineage, line: [Name]) -> Bool {
  every i in 1..line.size {
    lineage.plants.get(line[i - 1]) is some(child) and child.origin.has_forebear(line[i])
  }
}

proof fn ranks_fall(lineage: Lineage, line: [Name], steps: Int) {
  require 1 <= steps < line.size, is_line_of_descent(lineage, line)
  claim lineage.plants.get(line[0]) is some(first)
    and lineage.plants.get(line[steps]) is some(last)
    and last.rank < first.rank

  if steps > 1 { ranks_fall(lineage, line, steps - 1) }
}

// Every plant that was traced is one of `names`, or has a line of descent from one of them.
pub proof fn nothing_else_is_traced(lineage: Lineage, names: [Name], name: Name) {
  require lineage.has_only_ancestors_of(names), lineage.plants.has(name)

  spec line = line_back_to(lineage, names, name)
  claim line.size >= 1 and names.has(line[0]) and line[line.size - 1] == name
  claim is_line_of_descent(lineage, line)

  decreases lineage.plants.size - lineage.plants[name].rank

  if not names.has(name) and child_of(lineage, name) is some(child) {
    nothing_else_is_traced(lineage, names, child)
  }
}

spec fn line_back_to(lineage: Lineage, names: [Name], name: Name) -> [Name] {
  decreases lineage.plants.size - (lineage.plants.get(name)?.rank else 0)

  if names.has(name) { return [name] }
  child = child_of(lineage, name) else return []
  line_back_to(lineage, names, child) + [name]
}

spec fn child_of(lineage: Lineage, name: Name) -> Name? {
  lineage.plants.entry_list().first_where(entry => entry.value.origin.has_forebear(name))?.key
}

// Tracing some plants gives no more than any other lineage has of them, if the records agree.
pub proof fn is_in_every_lineage(traced: Lineage, other: Lineage, names: [Name], name: Name) {
  require traced.has_only_ancestors_of(names), every asked in names { other.plants.has(asked) }
  require every common, plant in traced.plants {
    if other.plants.get(common) is some(same) { same.origin == plant.origin }
  }

  claim if traced.plants.has(name) { other.plants.has(name) }
  decreases traced.plants.size - (traced.plants.get(name)?.rank else 0)

  if child_of(traced, name) is some(child) { is_in_every_lineage(traced, other, names, child) }
}
