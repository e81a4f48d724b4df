// The answer to a question about one pair, and what it means for that to be right.
import ./fraction { Fraction }
import ./lineage { Lineage }
import ./plant { Name }
import ./protocol { KinshipAnswer, KinshipQuestion }
import ./snapshot { Snapshot }
import ./state { State }
import ./textbook { kinship_in, numbered_kinship }

pub fn of(question: KinshipQuestion, snapshot: Snapshot, kinship: Fraction) -> KinshipAnswer {
  proved require snapshot.is_for(question.pedigree, [question.a, question.b])
  proved require kinship.is_exactly(numbered_kinship(snapshot.ancestry, question.a, question.b))
  claim every state: State {
    if snapshot.matches(state) { is_right(result, question, state) }
  }

  answer = KinshipAnswer {
    kinship: kinship.text(),
    unknown_parents: snapshot.ancestry.plants_with_unknown_parents(),
    revision: snapshot.revision,
  }

  prove every state: State {
    if snapshot.matches(state) { is_right(answer, question, state) }
  } by {
    holds_for_every_lineage(answer, question, snapshot, kinship, state)
  }

  answer
}

// Judges an answer by the saved records alone. Take any lineage that has the two plants as they're
// saved, in any order, and work their kinship out from it by hand.
pub spec fn is_right(answer: KinshipAnswer, question: KinshipQuestion, state: State) -> Bool {
  KinshipQuestion { pedigree, a, b } = question
  (any lineage: Lineage {
    state.has_recorded(pedigree, lineage) and lineage.is_traced_from([a, b])
  })
    and every lineage: Lineage {
      if state.has_recorded(pedigree, lineage) { fits(answer, a, b, lineage) }
    }
}

pub spec fn fits(answer: KinshipAnswer, a: Name, b: Name, lineage: Lineage) -> Bool {
  (if lineage.plants.has(a) and lineage.plants.has(b) {
    kinship_in(lineage, a, b).is_written_as(answer.kinship)
  })
    and if lineage.is_traced_from([a, b]) {
      every name: Name {
        answer.unknown_parents.has(name)
          == (lineage.plants.get(name) is some(plant) and plant.origin.lacks_parent())
      }
    }
}

// ## Proofs

// Two right answers read the same, whichever plant each question named first.
pub proof fn is_the_same_in_either_direction(
  state: State,
  pedigree: Name,
  a: Name,
  b: Name,
  forward: KinshipAnswer,
  backward: KinshipAnswer,
) {
  require is_right(forward, KinshipQuestion { pedigree, a, b }, state)
  require is_right(backward, KinshipQuestion { pedigree, a: b, b: a }, state)
  claim forward.kinship == backward.kinship
  claim every name: Name {
    forward.unknown_parents.has(name) == backward.unknown_parents.has(name)
  }

  prove every lineage: Lineage {
    if state.has_recorded(pedigree, lineage) and lineage.is_traced_from([a, b]) {
      lineage.is_traced_from([b, a]) and forward.kinship == backward.kinship
    }
  } by {
    textbook.is_the_same_in_either_direction(lineage, a, b)
    fraction.is_written_only_one_way(kinship_in(lineage, a, b), forward.kinship, backward.kinship)
  }
}

// Asking about a clone gives the kinship that asking about its source does.
pub proof fn is_the_same_for_a_clone(
  state: State,
  question: KinshipQuestion,
  source: Name,
  of_clone: KinshipAnswer,
  of_source: KinshipAnswer,
) {
  require state.saved_origin(question.pedigree, question.a) is some(:clone(clone))
    and clone.source == source
  require is_right(of_clone, question, state)
  require is_right(of_source, KinshipQuestion { ..question, a: source }, state)
  claim of_clone.kinship == of_source.kinship

  prove every lineage: Lineage {
    if state.has_recorded(question.pedigree, lineage)
        and lineage.is_traced_from([question.a, question.b]) {
      of_clone.kinship == of_source.kinship
    }
  } by {
    textbook.a_clone_stands_for_its_source(lineage, question.a, source, question.b)
    fraction.is_written_only_one_way(
      kinship_in(lineage, source, question.b),
      of_clone.kinship,
      of_source.kinship,
    )
  }
}

proof fn holds_for_every_lineage(
  answer: KinshipAnswer,
  question: KinshipQuestion,
  snapshot: Snapshot,
  kinship: Fraction,
  state: State,
) {
  spec (a, b) = (question.a, question.b)

  require snapshot.is_for(question.pedigree, [a, b]), snapshot.matches(state)
  require kinship.is_exactly(numbered_kinship(snapshot.ancestry, a, b)),
    answer.kinship == kinship.written()
  require every name: Name {
    answer.unknown_parents.has(name)
      == (snapshot.ancestry.plants.get(name) is some(plant) and plant.origin.lacks_parent())
  }

  claim is_right(answer, question, state)

  prove every other: Lineage {
    if state.has_recorded(question.pedigree, other) { fits(answer, a, b, other) }
  } by {
    if other.plants.has(a) and other.plants.has(b) {
      textbook.order_makes_no_difference(snapshot.ancestry, other, a, b, kinship)
    }

    if other.is_traced_from([a, b]) {
      prove every name: Name { other.plants.has(name) == snapshot.lineage.plants.has(name) } by {
        lineage.is_in_every_lineage(snapshot.lineage, other, [a, b], name)
        lineage.is_in_every_lineage(other, snapshot.lineage, [a, b], name)
      }
    }
  }
}
