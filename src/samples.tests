// A short way to write pedigrees in tests.
import format { Flat }
import ./plant { Clone, Cross, Name, Origin, Plant, Selfed }

// Reads plants such as "A; B; C = A x B; D = self C; E = clone D; F = E x ?". A bare name is a
// founder, and "?" is an unknown parent.
pub fn plants(text: Str) -> List<Plant> {
  text.split(';').map(entry => {
    words = entry.words().list()
    origin: Origin = match words[1..] {
      [] => :founder
      ["=", seed, "x", pollen] => :cross(Cross { seed: parent(seed), pollen: parent(pollen) })
      ["=", "self", name] => :selfed(Selfed { parent: parent(name) })
      ["=", "clone", source] => :clone(Clone { source })
      else => panic("a test has a malformed plant")
    }

    Plant { name: words[0], origin: Flat(origin) }
  })
}

fn parent(word: Str) -> Name? {
  if word == "?" { none } else { Name.of(word) }
}
