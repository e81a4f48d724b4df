// Runs a plan for its client.
import format { Flat }
import server/saved_state
import ./plan { CannotFix }
import ./protocol { PlanAnswer, PlanQuestion }
import ./refusal
import ./replies { Outcome, wait_for_room }
import ./snapshot { Snapshot }
import ./state { State }
import ./terms { Terms }
import ./turns

// A plan takes its turns among the searches. It has only one reply, so it waits for room just once.
pub fn work_out(question: PlanQuestion) -> Outcome {
  claim if succeeds { is_answered_by(question, result) }
  claim if succeeds {
    any saved_state.Database<State>.state(_) returned state { result.snapshot.matches(state) }
  }

  refusal.check_listed_once(question.candidates.map(candidate => candidate.name))
  var snapshot = Snapshot.for_search_or_plan(question.pedigree, question.names())
  wait_for_room()

  ancestry = copy snapshot.ancestry
  made = plan.make(question, ancestry, () => {
    budget = turns.wait(:searches)
    snapshot.check_current()
    budget
  }) catch CannotFix(problem) {
    return Outcome { reply: :refused(problem.refusal()), snapshot }
  }

  Outcome { reply: :plan(PlanAnswer { plan: Flat(made), revision: snapshot.revision }), snapshot }
}

// The snapshot has every plant that the question names, and the reply is right for those records.
// So checking the snapshot for corrections checks the reply.
pub spec fn is_answered_by(question: PlanQuestion, outcome: Outcome) -> Bool {
  terms = Terms { question, ancestry: outcome.snapshot.ancestry }
  outcome.snapshot.is_for(question.pedigree, question.names()) and match outcome.reply {
    :plan(given) => terms.are_answered_by(given.plan.value)
    :refused(refusal) => any problem: CannotFix {
      terms.cannot_fix(problem.pair, problem.obstacle) and refusal == problem.refusal()
    }
    else => false
  }
}
