// Answers a question about one pair. It gets a quick try and then a medium one, so that only slow
// questions wait for others to finish. It starts afresh each time, and holds no memory while it
// waits. effort.stet has the size of each try.
import semaphore { Semaphore }
import tasks
import server/saved_state
import server/slots
import ./answer
import ./effort
import ./kinship { Budget, Calculator }
import ./protocol { KinshipQuestion }
import ./replies { Outcome, wait_for_room }
import ./snapshot { Snapshot }
import ./state { State }
import ./turns

// Each connection provides these two lines, with `effort.max_running` permits each.
pub shared port MediumTries = Semaphore
pub shared port RunningKinships = Semaphore

pub fn work_out(question: KinshipQuestion) -> Outcome {
  claim if succeeds { is_answered_by(question, result) }

  // So a quick question waits for nothing but its own client. `leave` is the cleanup of a slow
  // one's turn.
  claim never uses tasks except [
    wait_for_room,
    saved_state.Store.state,
    answer_if_medium,
    answer_in_line,
    slots.Slots.leave,
  ]

  claim before answer_in_line(_) { answer_if_medium returned none }

  answer_if_quick(question) else answer_if_medium(question) else answer_in_line(question)
}

// Returns none if the question has too many plants, or needs too much arithmetic.
fn answer_if_quick(question: KinshipQuestion) -> Outcome? {
  claim if succeeds and result is some(outcome) { is_answered_by(question, outcome) }

  wait_for_room()
  snapshot = try Snapshot.if_small(question.pedigree, [question.a, question.b])
  var work = Calculation(question, snapshot)
  work.calculate(Budget { steps: effort.quick.turns * effort.steps_per_turn })
}

// Returns none if the question has too many plants, or its turns run out.
fn answer_if_medium(question: KinshipQuestion) -> Outcome? {
  claim if succeeds and result is some(outcome) { is_answered_by(question, outcome) }

  // It waits only for its client and for other tries, which are all this short. So it can't wait
  // in the slow questions' line or lane, or for a helper thread.
  claim Calculation.calculate.calls.size <= effort.medium.turns
  claim never uses RunningKinships
  claim never uses tasks except [
    semaphore.with_permit,
    MediumTries.handle,
    wait_for_room,
    saved_state.Store.state,
    turns.wait_as_medium,
    slots.Slots.leave,
  ]

  semaphore.with_permit(MediumTries, () => {
    wait_for_room()
    snapshot = try Snapshot.if_medium(question.pedigree, [question.a, question.b])
    var work = Calculation(question, snapshot)
    for _ in 0..effort.medium.turns { return work.take_turn(turns.wait_as_medium()) else continue }

    none
  })
}

fn answer_in_line(question: KinshipQuestion) -> Outcome {
  claim if succeeds { is_answered_by(question, result) }
  claim never uses MediumTries

  semaphore.with_permit(RunningKinships, () => {
    wait_for_room()
    var work = Calculation(question, Snapshot.of(question.pedigree, [question.a, question.b]))
    loop {
      return work.take_turn(turns.wait(:slow_kinships)) else continue
    }
  })
}

// ## The arithmetic of one try

type Calculation { question: KinshipQuestion, snapshot: Snapshot, calculator: Calculator }
  claim @snapshot.is_for(@question.pedigree, [@question.a, @question.b])
  claim @calculator.parents == @snapshot.ancestry.parents

fn Calculation.new(question: KinshipQuestion, take snapshot: Snapshot) -> Calculation {
  proved require snapshot.is_for(question.pedigree, [question.a, question.b])

  calculator = Calculator(snapshot.ancestry)
  Calculation { question, snapshot, calculator }
}

// Its plants may have been corrected or removed while it waited for this turn.
fn Calculation.take_turn(edit self, budget: Budget) -> Outcome? {
  @snapshot.check_current()
  @calculate(budget)
}

// Returns none if the budget runs out first.
fn Calculation.calculate(edit self, budget: Budget) -> Outcome? {
  claim identical(@question, old @question) and identical(@snapshot, old @snapshot)
  claim if result is some(outcome) {
    identical(outcome.snapshot, @snapshot) and is_right_for_its_snapshot(@question, outcome)
  }

  plants = @snapshot.ancestry.plants
  (a, b) = (plants[@question.a].individual, plants[@question.b].individual)
  var left = budget
  kinship = try @calculator.kinship(a, b, edit left)
  Outcome { reply: :kinship(answer.of(@question, @snapshot, kinship)), snapshot: @snapshot }
}

// ## Terms for the claims

// The kinship is right for the two plants that the question named, as they were saved during the
// call.
pub spec fn is_answered_by(question: KinshipQuestion, outcome: Outcome) -> Bool {
  is_right_for_its_snapshot(question, outcome)
    and outcome.reply is :kinship(given)
    and any saved_state.Database<State>.state(_) returned state {
      answer.is_right(given, question, state)
    }
}

// The reply is right in any state that its snapshot matches. So checking the snapshot for
// corrections checks the reply.
spec fn is_right_for_its_snapshot(question: KinshipQuestion, outcome: Outcome) -> Bool {
  outcome.reply is :kinship(given) and every state: State {
    if outcome.snapshot.matches(state) { answer.is_right(given, question, state) }
  }
}
