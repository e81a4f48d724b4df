// Answers the calls that ask about a pedigree.
import ./ancestry { Ancestry }
import ./kinship { Budget, Calculator }
import ./protocol { KinshipAnswer, KinshipQuestion, Reply }
import ./refusal { Refusal }
import ./state { database }

const steps_per_turn = 2_000

pub fn answer_kinship(question: KinshipQuestion) -> Reply fails Refusal {
  state = database.state()
  revision = state.revision(question.pedigree)
  ancestry = Ancestry.of(state.trace(question.pedigree, [question.a, question.b]))
  (a, b) = (ancestry.plants[question.a].individual, ancestry.plants[question.b].individual)
  unknown_parents = ancestry.plants_with_unknown_parents()
  var calculator = Calculator(ancestry)
  loop {
    var budget = Budget { steps: steps_per_turn }
    kinship = calculator.kinship(a, b, edit budget) else continue
    return :kinship(KinshipAnswer { kinship: "{kinship}", unknown_parents, revision })
  }
}
