// Questions about one pair.
import random
import server/scenarios
import ../client { ask, correct, kinship, send, upload }
import ../expected { outline, refused, saved }
import ../genes { counted_kinship }
import ../main { with_server }
import ../samples { line_of_clones, plants, random_plant }

with scenarios

test "a kinship names the plants with unknown parents, until they're corrected" {
  with_server(() => {
    expect ask("owner", upload(1, "A; B; C = A x B; D = A x ?; E = self D")) == saved(1, 1)
    expect ask("tool", kinship(2, "C", "E"))
      == `{"reply":"kinship","id":2,"kinship":"1/8","unknown_parents":["D"],"revision":1}`
    expect ask("owner", correct(3, "D = A x B")) == saved(3, 2)
    expect ask("tool", kinship(4, "C", "E"))
      == `{"reply":"kinship","id":4,"kinship":"1/4","unknown_parents":[],"revision":2}`
  })
}

test "after any correction, a client gets the kinship that counting gene copies gives" (seed: u64) {
  with_server(() => {
    var rng = random.new(seed)
    var entries = List.filled_by(6, number => random_plant(edit rng, number))
    expect ask("owner", upload(1, entries.reversed().join("; "))) == saved(1, 1)
    for _ in 0..3 {
      (a, b, corrected) = ("P{rng.below(6)}", "P{3 + rng.below(3)}", rng.below(6))
      entries[corrected] = random_plant(edit rng, corrected)
      expect outline(send("owner", [correct(2, entries[corrected])])) == ["2 saved"]

      (matches, ways) = counted_kinship(plants(entries.join("; ")), a, b)
      forward = ask("tool", kinship(3, a, b))
      expect forward.contains(`"kinship":"` + "{matches}/{ways}" + `"`)
      expect ask("tool", kinship(3, b, a)) == forward
    }
  })
}

test "a question is answered whether its plants are few enough to trace at once or not" {
  with_server(() => {
    expect ask("tool", upload(1, line_of_clones(1_001))) == saved(1, 1)
    for name in ["C1000", "C1001"] {
      expect ask("tool", kinship(2, "C1", name))
        == `{"reply":"kinship","id":2,"kinship":"1/2","unknown_parents":[],"revision":1}`
    }
  })
}

test "a question about a missing pedigree or plant is refused" {
  with_server(() => {
    expect ask("tool", kinship(1, "A", "Z")) == refused(1, "no_such_pedigree")
    expect ask("tool", upload(2, "A")) == saved(2, 1)
    expect ask("tool", kinship(3, "A", "Z")) == refused(3, "no_such_plant", ["Z"])
  })
}
