// What a breeder records about a plant: its name, and where it came from.
import format
import json { Json }

// The name of a plant or a pedigree. Names are compared byte for byte.
pub type Name = Text where is_name(it), "must be 1 to 100 bytes, with no control characters"

fn is_name(text: Str) -> Bool {
  1 <= text.size <= 100 and text.bytes.all(byte => byte >= ' ' and byte != 0x7f)
}

// A founder is base stock, which the breeder takes to be neither inbred nor related to other
// founders. The same is assumed of an unknown parent, but answers flag that.
pub type Origin = founder | cross(Cross) | selfed(Selfed) | clone(Clone)

pub Origin is Json { tag = :member("origin") }

// A parent that is none is unknown.
pub data Cross { seed: Name?, pollen: Name? }
pub data Selfed { parent: Name? }
pub data Clone { source: Name }

pub data Plant is Json { name: Name, origin: format.Flat<Origin> }

pub fn Origin.lacks_parent(self) -> Bool {
  match self {
    :founder | :clone(_) => false
    :cross(cross) => cross.seed is none or cross.pollen is none
    :selfed(selfed) => selfed.parent is none
  }
}

// Those of these plants whose own records lack a parent, in order of name.
pub fn with_unknown_parents<T>(
  plants: Map<Name, T>,
  origin_of: pure fn(T) -> read Origin,
) -> List<Name> {
  claim every name: Name {
    result.has(name) == (plants.get(name) is some(plant) and origin_of(plant).lacks_parent())
  }

  plants.keys().filter(name => origin_of(plants[name]).lacks_parent()).sorted()
}

// The known plants that this one came from directly. A clone's source counts as one.
pub fn Origin.forebears(self) -> List<Name> {
  claim every name: Name { result.has(name) == @has_forebear(name) }

  match self {
    :founder => []
    :cross(cross) => known(cross.seed) + known(cross.pollen)
    :selfed(selfed) => known(selfed.parent)
    :clone(clone) => [clone.source]
  }
}

fn known(parent: Name?) -> List<Name> {
  if parent is some(name) { [name] } else { [] }
}

pub spec fn Origin.has_forebear(self, name: Name) -> Bool {
  (self is :cross(cross) and (cross.seed == name or cross.pollen == name))
    or (self is :selfed(selfed) and selfed.parent == name)
    or (self is :clone(clone) and clone.source == name)
}
