// A slow model of kinship, taken from SPEC.md's words and not from the textbook's recurrence. It
// passes labeled gene copies down a pedigree in every possible way, and counts the matches.
import ./plant { Name, Plant }

type Genes = [Int; 2]

// Each plant has to be listed after its forebears. Returns the fraction in lowest terms.
pub fn counted_kinship(plants: [Plant], a: Name, b: Name) -> (Int, Int) {
  ways = 1 << (2 * plants.size)
  var matches = 0
  for coin_tosses in 0..ways {
    genes = passed_down(plants, coin_tosses)
    for from_a in genes[position(plants, a)] {
      matches += genes[position(plants, b)].count(from_b => from_b == from_a)
    }
  }

  common = matches.gcd(4 * ways)
  (matches / common, 4 * ways / common)
}

// Two bits for each plant say which copy it gets from each parent.
fn passed_down(plants: [Plant], coin_tosses: Int) -> List<Genes> {
  var genes = List<Genes>()
  for at, plant in plants {
    (first, second) = ((coin_tosses >> (2 * at)) & 1, (coin_tosses >> (2 * at + 1)) & 1)
    stranger: Genes = [4 * at, 4 * at + 1]
    other_stranger: Genes = [4 * at + 2, 4 * at + 3]
    own: Genes = match plant.origin.value {
      :founder => stranger
      :clone(clone) => genes[position(plants, clone.source)]
      :selfed(selfed) => {
        parent = genes_of(selfed.parent, plants, genes) else stranger
        [parent[first], parent[second]]
      }
      :cross(cross) => {
        seed = genes_of(cross.seed, plants, genes) else stranger
        pollen = genes_of(cross.pollen, plants, genes) else other_stranger
        [seed[first], pollen[second]]
      }
    }

    genes.push(own)
  }

  genes
}

fn genes_of(parent: Name?, plants: [Plant], genes: [Genes]) -> Genes? {
  genes[position(plants, try parent)]
}

fn position(plants: [Plant], name: Name) -> Size {
  plants.find_where(plant => plant.name == name) else panic("a test names a missing plant")
}
