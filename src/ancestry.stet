// A lineage as genetics sees it: numbered individuals, which clones share.
import ./lineage { at_full_speed, Lineage }
import ./plant { Name, Origin, with_unknown_parents }

// An individual's position in its Ancestry.
pub type Individual = Size

// A parent that is none is unrelated to every other individual.
pub data Parents { seed: Individual? = none, pollen: Individual? = none }

pub data Member {
  origin: Origin,
  individual: Individual,
  has_unknown_parents: Bool,  // of its own, or anywhere among its ancestors
}

pub type Ancestry {
  pub readonly parents: List<Parents> = [],  // by individual
  pub readonly plants: Map<Name, Member> = Map(),
}
  claim parents_come_first(@parents)
  claim every _, plant in @plants { follows_origin(plant, @plants, @parents) }
  claim every _, plant in @plants { is_flagged_correctly(plant, @plants) }
  // Only cloning makes two plants the same individual.
  claim every name, plant in @plants {
    every other_name, other in @plants {
      if name != other_name and plant.individual == other.individual {
        plant.origin is :clone(_) or other.origin is :clone(_)
      }
    }
  }

pub fn Ancestry.of<E>(lineage: Lineage, pace: fn() fails E = at_full_speed) -> Ancestry {
  claim if succeeds { result.is_of(lineage) }

  var ancestry = Ancestry {}
  for name in lineage.oldest_first(pace) {
    pace()
    ancestry.add(name, lineage.plants[name].origin)
  }

  ancestry
}

fn Ancestry.add(edit self, name: Name, origin: Origin) {
  require not @plants.has(name)
  claim @plants.get(name)?.origin == origin
  claim every other: Name {
    other == name or @plants.get(other) == (old @plants).get(other)
  }

  has_unknown_parents = @is_incomplete(origin)
  individual = match origin {
    :founder => @add_individual(Parents {})
    :cross(cross) =>
      @add_individual(Parents { seed: @parent(cross.seed), pollen: @parent(cross.pollen) })
    :selfed(selfed) => {
      // An unknown parent still gave both gene copies, so it needs a number of its own.
      parent = @parent(selfed.parent) else @add_individual(Parents {})
      @add_individual(Parents { seed: parent, pollen: parent })
    }
    :clone(clone) => @plants[clone.source].individual
  }

  @plants[name] = Member { origin, individual, has_unknown_parents }
}

fn Ancestry.is_incomplete(self, origin: Origin) -> Bool {
  match origin {
    :founder => false
    :cross(cross) => @is_unknown_or_flagged(cross.seed) or @is_unknown_or_flagged(cross.pollen)
    :selfed(selfed) => @is_unknown_or_flagged(selfed.parent)
    :clone(clone) => @is_unknown_or_flagged(clone.source)
  }
}

fn Ancestry.is_unknown_or_flagged(self, forebear: Name?) -> Bool {
  name = forebear else return true
  @plants[name].has_unknown_parents
}

fn Ancestry.parent(self, name: Name?) -> Individual? { @plants[try name].individual }

fn Ancestry.add_individual(edit self, parents: Parents) -> Individual {
  proved require parents.are_before(@parents.size)

  @parents.push(parents)
  @parents.size - 1
}

// The plants whose own records lack a parent, in order of name.
pub fn Ancestry.plants_with_unknown_parents(self) -> List<Name> {
  claim every name: Name {
    result.has(name) == (@plants.get(name) is some(plant) and plant.origin.lacks_parent())
  }

  with_unknown_parents(@plants, member => member.origin)
}

// ## Terms for the claims

// It has every plant of the lineage and no others, with the same origins.
pub spec fn Ancestry.is_of(self, lineage: Lineage) -> Bool {
  (every name, plant in @plants { lineage.plants.get(name)?.origin == plant.origin })
    and every name, _ in lineage.plants { @plants.has(name) }
}

pub spec fn parents_come_first(parents: [Parents]) -> Bool {
  every child in 0..parents.size { parents[child].are_before(child) }
}

pub spec fn Parents.are_before(self, child: Int) -> Bool {
  (if @seed is some(seed) { seed < child }) and (if @pollen is some(pollen) { pollen < child })
}

// A clone is the same individual as its source. Any other plant has the parents that it names. A
// selfed plant's unknown parent is numbered just before it, and is none of the recorded plants.
pub spec fn follows_origin(plant: Member, plants: Map<Name, Member>, parents: [Parents]) -> Bool {
  Parents { seed, pollen } = parents.get(plant.individual) else return false
  match plant.origin {
    :founder => seed is none and pollen is none
    :cross(cross) =>
      stands_for(seed, cross.seed, plants) and stands_for(pollen, cross.pollen, plants)
    :selfed(selfed) if selfed.parent is none => seed == pollen
      and seed is some(parent)
      and parent == plant.individual - 1
      and parents.get(parent) == Parents {}
      and every _, other in plants { other.individual != parent }
    :selfed(selfed) => seed == pollen and stands_for(seed, selfed.parent, plants)
    :clone(clone) => stands_for(plant.individual, clone.source, plants)
  }
}

spec fn stands_for(individual: Individual?, name: Name?, plants: Map<Name, Member>) -> Bool {
  known = name else return individual is none
  plants.get(known) is some(plant) and individual == plant.individual
}

// A plant is flagged exactly when a forebear of it is unknown, or is flagged in turn.
pub spec fn is_flagged_correctly(plant: Member, plants: Map<Name, Member>) -> Bool {
  is_complete = match plant.origin {
    :founder => true
    :cross(cross) => is_fully_known(cross.seed, plants) and is_fully_known(cross.pollen, plants)
    :selfed(selfed) => is_fully_known(selfed.parent, plants)
    :clone(clone) => is_fully_known(clone.source, plants)
  }

  plant.has_unknown_parents != is_complete
}

spec fn is_fully_known(name: Name?, plants: Map<Name, Member>) -> Bool {
  name is some(known) and plants.get(known) is some(plant) and not plant.has_unknown_parents
}

// ## Proofs

// A selfed plant's unknown parent isn't a recorded plant, or the parent of any other individual.
pub proof fn an_unknown_parent_is_a_stranger(ancestry: Ancestry, name: Name, other_name: Name) {
  require ancestry.plants.has(name), ancestry.plants.has(other_name)
  require ancestry.plants[name].origin is :selfed(selfed) and selfed.parent is none
  require ancestry.plants[other_name].origin is not :clone(_), other_name != name

  spec stranger = ancestry.parents[ancestry.plants[name].individual].seed
  spec other = ancestry.plants[other_name].individual
  claim stranger is not none and stranger != other
  claim stranger != ancestry.parents[other].seed and stranger != ancestry.parents[other].pollen
}

// A search's flag and a kinship's list of plants mean the same by an unknown parent.
pub proof fn a_flag_has_a_cause(ancestry: Ancestry, name: Name) {
  require ancestry.plants.has(name)

  spec plant = ancestry.plants[name]
  claim plant.has_unknown_parents
    == (plant.origin.lacks_parent() or any other_name, other in ancestry.plants {
      plant.origin.has_forebear(other_name) and other.has_unknown_parents
    })
}
