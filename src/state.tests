import ./samples { plants }

fn state_with(pedigree: Str) -> State {
  var state = State {}
  expect state.upload("rye", plants(pedigree)) == 1
  state
}

test "a correction can't make a plant its own parent, grandparent or source" {
  var state = state_with("A; B = self A; C = B x ?; D = clone A")
  correction = each("A = self A", "A = clone A", "A = ? x C", "A = clone B", "A = D x ?")
  expect state.correct("rye", plants(correction)) fails Refusal { reason: :own_ancestor, .. }
}

test "one correction can swap a parent and its child" {
  var state = state_with("A; B = self A")
  expect state.correct("rye", plants("A = self B; B")) == 2
}

test "a correction is only for recorded plants, and their recorded parents" {
  var state = state_with("A")
  expect state.correct("fescue", plants("A")) fails Refusal { reason: :no_such_pedigree, .. }
  expect state.correct("rye", plants(each("Z", "A = self Z"))) fails Refusal {
    reason: :no_such_plant,
    plants: some(["Z"]),
    ..,
  }
}

test "a correction that changes nothing keeps the revision" {
  var state = state_with("A; B = self A")
  expect state.correct("rye", plants("B = self A")) == 1
}

test "an old upload doesn't undo a correction" {
  var state = state_with("A; B = A x ?")
  expect state.correct("rye", plants("B = self A")) == 2
  expect state.upload("rye", plants("A; B = A x ?")) fails Refusal { reason: :conflict, .. }
}

test "pedigrees don't share their plants" {
  var state = state_with("A; B")
  expect state.upload("fescue", plants("A = ? x ?")) == 1
  expect state.upload("fescue", plants("C = A x B")) fails Refusal { reason: :no_such_plant, .. }
}

type Letter = a | b | c | d

// Whether `to` can be reached from `from` in 1 to `steps` steps.
fn descends(parents: Map<Letter, List<Letter>>, from: Letter, to: Letter, steps: Int) -> Bool {
  steps > 0
    and (parents.get(from) else []).any(
      parent => parent == to or descends(parents, parent, to, steps - 1)
    )
}

test "a correction is refused exactly when it would make a cycle" (
  steps: List<(Letter, Letter?, Letter?)>,
) {
  var state = state_with("a; b; c; d"), parents = Map<Letter, List<Letter>>()
  for (child, seed, pollen) in steps {
    var draft = copy state, proposed = copy parents
    proposed[child] = [seed, pollen].filter_map(parent => parent)
    correction = plants("{child.name} = {seed?.name else "?"} x {pollen?.name else "?"}")
    if Letter.all.any(plant => descends(proposed, plant, plant, Letter.all.size)) {
      expect draft.correct("rye", correction) fails Refusal { reason: :own_ancestor, .. }
    } else {
      _ = draft.correct("rye", correction)
      state = draft
      parents = proposed
    }
  }
}

test "a correction is found only in its own pedigree, and only by those who came before it" {
  var state = state_with("A; B")
  _ = state.upload("ryegrass", plants("A; B"))
  expect state.correct("ryegrass", plants("B = self A")) == 2
  expect state.has_changed("ryegrass", 1, name => name == "B")
  expect not state.has_changed("ryegrass", 1, name => name == "A")
  expect not state.has_changed("ryegrass", 2, _ => true)
  expect not state.has_changed("rye", 0, _ => true)
}

test "the store refuses an edit that open calls wouldn't notice" {
  before = state_with("A; B = self A")
  var after = copy before, tx = saved_state.fake_tx("", Moment.epoch())
  after.plants.put(("rye", "B"), PlantRow { origin: :founder, corrected_at: each(none, 1, 2) })
  saved_state.run_rules(before, after, edit tx)
  expect tx.broken_rule is not none
}

// ## Removals

test "a plant can't be removed while one that comes from it stays, but they can go together" {
  origin = each("A x ?", "? x A", "B x A", "self A", "clone A")
  var state = state_with("B; {each("A", "A = clone B")}; C = {origin}")
  expect state.remove("rye", ["A"]) fails Refusal {
    reason: :still_needed,
    plants: some(["A", "C"]),
    ..,
  }

  expect state.remove("rye", each(["A", "C"], ["C", "A"])) == 2
}

test "a removal neither heeds nor touches another pedigree's plants" {
  var state = state_with("A; B")
  other: Name = each("ry", "ryegrass")
  expect state.upload(other, plants("A; B = self A")) == 1
  expect state.remove("rye", ["A"]) == 2
  expect state.origin(other, "A") == :founder and state.revision(other) == 1
}

type Step = upload(Letter, Letter?) | correct(Letter, Letter?) | remove(Letter, List<Letter>)

// Why README.md and NOTES.md refuse a removal, where each recorded plant has at most one parent.
fn objection(parents: Map<Letter, Letter?>, listed: [Letter]) -> Refusal? {
  if listed.first_where(plant => not parents.has(plant)) is some(plant) {
    return Refusal.about(:no_such_plant, plant.name)
  }

  for at, plant in listed {
    if listed[..at].has(plant) { return Refusal.about(:listed_twice, plant.name) }
  }

  for child in Letter.all.filter(plant => not listed.has(plant)) {
    if parents.get(child) is some(some(parent)) and listed.has(parent) {
      return Refusal { reason: :still_needed, plants: [parent.name, child.name] }
    }
  }

  none
}

fn selfing(child: Letter, parent: Letter?) -> List<Plant> {
  plants("{child.name} = self {parent?.name else "?"}")
}

test "among any uploads and corrections, a removal takes just its plants, or is rightly refused" (
  steps: List<Step>,
) {
  var state = state_with("a = self ?; b = self a; c = self b; d = self ?")
  var parents: Map<Letter, Letter?> = Map.of_pairs([(:a, none), (:b, :a), (:c, :b), (:d, none)])
  for step in steps {
    var draft = copy state
    match step {
      :upload(child, parent) => {
        if parents.has(child) or (parent is some(named) and not parents.has(named)) { continue }
        expect draft.upload("rye", selfing(child, parent)) == state.revision("rye") + 1
        parents[child] = parent
      }
      :correct(child, parent) => {
        _ = draft.correct("rye", selfing(child, parent)) catch _ { continue }
        parents[child] = parent
      }
      :remove(first, rest) => {
        listed = [first] + rest
        names: List<Name> = listed.map(plant => Name(plant.name))
        revision = draft.remove("rye", names) catch refused {
          expect objection(parents, listed) == refused
          continue
        }

        expect objection(parents, listed) is none and revision == state.revision("rye") + 1
        parents.retain((plant, _) => not listed.has(plant))
      }
    }

    state = draft
    for plant in Letter.all {
      expect state.origin("rye", plant.name)
        == parents.get(plant).map(parent => selfing(plant, parent)[0].origin.value)
    }
  }
}

test "a removal is found in its own pedigree by those who came before it, even once it's undone" {
  var state = state_with("A; B")
  _ = state.upload("ryegrass", plants("A; B"))
  expect state.remove("ryegrass", ["B"]) == 2
  if each(false, true) { expect state.upload("ryegrass", plants("B")) == 3 }
  expect state.has_changed("ryegrass", 1, name => name == "B")
  expect not state.has_changed("ryegrass", 1, name => name == "A")
  expect not state.has_changed("ryegrass", 2, _ => true)
  expect not state.has_changed("rye", 0, _ => true)
}

test "the store refuses a removal that open calls wouldn't notice" {
  before = state_with("A; B")
  var after = copy before, tx = saved_state.fake_tx("", Moment.epoch())
  mark: Revision? = each(none, 1, 2)
  revision = each(1, 2)
  after.plants.remove(("rye", "B"))
  after.revisions.put("rye", revision)
  if mark is some(removed_at) { after.removals.put(("rye", "B"), removed_at) }
  saved_state.run_rules(before, after, edit tx)
  expect (tx.broken_rule is none) == (mark == 2 and revision == 2)
}
