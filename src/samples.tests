// A short way to write pedigrees in tests.
import format { Flat }
import ./ancestry { Ancestry }
import ./lineage
import ./plant { Clone, Cross, Name, Origin, Plant, Selfed }

// Reads plants such as "A; B; C = A x B; D = self C; E = clone D; F = E x ?". A bare name is a
// founder, and "?" is an unknown parent.
pub fn plants(text: Str) -> List<Plant> {
  text.split(';').map(entry => {
    words = entry.words().list()
    origin: Origin = match words[1..] {
      [] => :founder
      ["=", seed, "x", pollen] => :cross(Cross { seed: parent(seed), pollen: parent(pollen) })
      ["=", "self", name] => :selfed(Selfed { parent: parent(name) })
      ["=", "clone", source] => :clone(Clone { source })
      else => panic("a test has a malformed plant")
    }

    Plant { name: words[0], origin: Flat(origin) }
  })
}

fn parent(word: Str) -> Name? {
  if word == "?" { none } else { Name.of(word) }
}

pub fn ancestry_of(pedigree: Str, names: [Name]) -> Ancestry {
  origins = Map.of(plants(pedigree), plant => (plant.name, plant.origin.value))
  Ancestry.of(lineage.trace(names, name => origins.get(name)))
}
