// A short way to write pedigrees in tests.
import format { Flat }
import random
import ./ancestry { Ancestry }
import ./lineage
import ./plant { Clone, Cross, Name, Origin, Plant, Selfed }

// Reads plants such as "A; B; C = A x B; D = self C; E = clone D; F = E x ?". A bare name is a
// founder, and "?" is an unknown parent.
pub fn plants(text: Str) -> List<Plant> {
  text.split(';').map(entry => {
    words = entry.words().list()
    origin: Origin = match words[1..] {
      [] => :founder
      ["=", seed, "x", pollen] => :cross(Cross { seed: parent(seed), pollen: parent(pollen) })
      ["=", "self", name] => :selfed(Selfed { parent: parent(name) })
      ["=", "clone", source] => :clone(Clone { source })
      else => panic("a test has a malformed plant")
    }

    Plant { name: words[0], origin: Flat(origin) }
  })
}

fn parent(word: Str) -> Name? {
  if word == "?" { none } else { Name.of(word) }
}

pub fn ancestry_of(pedigree: Str, names: [Name]) -> Ancestry {
  origins = Map.of(plants(pedigree), plant => (plant.name, plant.origin.value))
  Ancestry.of(lineage.trace(names, name => origins.get(name)))
}

// The plants P0, P1 and so on, with every kind of origin. Each is listed after its forebears.
pub fn random_pedigree(seed: u64, size: Size) -> Text {
  var rng = random.new(seed)
  List.filled_by(size, number => random_plant(edit rng, number)).join("; ")
}

pub fn random_plant(edit rng: random.Rng, number: Size) -> Text {
  if number == 0 { return "P0" }
  (first, second) = (rng.below(number), rng.below(number))
  match rng.below(16) {
    0 | 1 => "P{number}"
    2 | 3 => "P{number} = self P{first}"
    4 | 5 => "P{number} = clone P{first}"
    6 => "P{number} = self ?"
    7 => "P{number} = P{first} x ?"
    8 => "P{number} = ? x P{second}"
    else => "P{number} = P{first} x P{second}"
  }
}

// C1 to C`size`, each a clone of the one before.
pub fn line_of_clones(size: Size) -> Text {
  "C1; " + List.filled_by(size - 1, n => "C{n + 2} = clone C{n + 1}").join("; ")
}

// Generations of `width` plants named G0.0, G0.1 and so on, each bred at random from the one
// before.
pub fn closed_population(width: Size, generations: Size) -> Text {
  var rng = random.new(1), entries = List.filled_by(width, i => "G0.{i}")
  for parents in 0..generations {
    for i in 0..width {
      entries.push(
        "G{parents + 1}.{i} = G{parents}.{rng.below(width)} x G{parents}.{rng.below(width)}"
      )
    }
  }

  entries.join("; ")
}

// The same, but each plant may also be selfed or cloned.
pub fn mixed_population(seed: u64, width: Size, generations: Size) -> Text {
  var rng = random.new(seed), entries = List.filled_by(width, i => "G0.{i}")
  for parents in 0..generations {
    for i in 0..width {
      origin = match rng.below(5) {
        0 => "clone G{parents}.{i}"
        1 | 2 => "self G{parents}.{i}"
        else => "G{parents}.{i} x G{parents}.{rng.below(width)}"
      }

      entries.push("G{parents + 1}.{i} = {origin}")
    }
  }

  entries.join("; ")
}
