import ./samples { plants }

fn state_with(pedigree: Str) -> State {
  var state = State {}
  expect state.upload("rye", plants(pedigree)) == 1
  state
}

test "a correction can't make a plant its own parent, grandparent or source" {
  var state = state_with("A; B = self A; C = B x ?; D = clone A")
  correction = each("A = self A", "A = clone A", "A = ? x C", "A = clone B", "A = D x ?")
  expect state.correct("rye", plants(correction)) fails Refusal { reason: :own_ancestor, .. }
}

test "one correction can swap a parent and its child" {
  var state = state_with("A; B = self A")
  expect state.correct("rye", plants("A = self B; B")) == 2
}

test "a correction is only for recorded plants, and their recorded parents" {
  var state = state_with("A")
  expect state.correct("fescue", plants("A")) fails Refusal { reason: :no_such_pedigree, .. }
  expect state.correct("rye", plants(each("Z", "A = self Z"))) fails Refusal {
    reason: :no_such_plant,
    plants: some(["Z"]),
    ..,
  }
}

test "a correction that changes nothing keeps the revision" {
  var state = state_with("A; B = self A")
  expect state.correct("rye", plants("B = self A")) == 1
}

test "an old upload doesn't undo a correction" {
  var state = state_with("A; B = A x ?")
  expect state.correct("rye", plants("B = self A")) == 2
  expect state.upload("rye", plants("A; B = A x ?")) fails Refusal { reason: :conflict, .. }
}

test "pedigrees don't share their plants" {
  var state = state_with("A; B")
  expect state.upload("fescue", plants("A = ? x ?")) == 1
  expect state.upload("fescue", plants("C = A x B")) fails Refusal { reason: :no_such_plant, .. }
}

type Letter = a | b | c | d

// Whether `to` can be reached from `from` in 1 to `steps` steps.
fn descends(parents: Map<Letter, List<Letter>>, from: Letter, to: Letter, steps: Int) -> Bool {
  steps > 0
    and (parents.get(from) else []).any(
      parent => parent == to or descends(parents, parent, to, steps - 1)
    )
}

test "a correction is refused exactly when it would make a cycle" (
  steps: List<(Letter, Letter?, Letter?)>,
) {
  var state = state_with("a; b; c; d"), parents = Map<Letter, List<Letter>>()
  for (child, seed, pollen) in steps {
    var draft = copy state, proposed = copy parents
    proposed[child] = [seed, pollen].filter_map(parent => parent)
    correction = plants("{child.name} = {seed?.name else "?"} x {pollen?.name else "?"}")
    if Letter.all.any(plant => descends(proposed, plant, plant, Letter.all.size)) {
      expect draft.correct("rye", correction) fails Refusal { reason: :own_ancestor, .. }
    } else {
      _ = draft.correct("rye", correction)
      state = draft
      parents = proposed
    }
  }
}

test "a correction is found only in its own pedigree, and only by those who came before it" {
  var state = state_with("A; B")
  _ = state.upload("ryegrass", plants("A; B"))
  expect state.correct("ryegrass", plants("B = self A")) == 2
  expect state.has_corrected("ryegrass", 1, name => name == "B")
  expect not state.has_corrected("ryegrass", 1, name => name == "A")
  expect not state.has_corrected("ryegrass", 2, _ => true)
  expect not state.has_corrected("rye", 0, _ => true)
}

test "the store refuses an edit that open calls wouldn't notice" {
  before = state_with("A; B = self A")
  var after = copy before, tx = saved_state.fake_tx("", Moment.epoch())
  after.plants.put(("rye", "B"), PlantRow { origin: :founder, corrected_at: each(none, 1, 2) })
  saved_state.run_rules(before, after, edit tx)
  expect tx.broken_rule is not none
}
