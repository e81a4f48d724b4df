// Answers the calls that ask about a pedigree, each in a task of its own.
import net { ProcessCounters }
import semaphore { Semaphore }
import serving
import tasks
import server/saved_state
import server/slots
import ./answer
import ./kinship { Budget, Calculator }
import ./plan_call
import ./protocol { CallId, KinshipAnswer, KinshipQuestion, Reply }
import ./refusal { Refusal }
import ./replies { finish, give_up, Outcome, post, post_pairs, wait_for_room }
import ./search_call
import ./session { Call, Session }
import ./snapshot { Outdated, Snapshot }
import ./state { State }
import ./terms
import ./turns { Canceled, PlaceInMediumLane }

// A connection's other slow kinship questions wait in line. If hundreds of them ran together, they
// would use up the memory, and none would finish. Medium tries have a line of their own, with the
// same limit.
const max_running_kinships = 8

shared port MediumTries = Semaphore
shared port RunningKinships = Semaphore

// Answers the session's calls as they're opened, until it's canceled.
pub fn answer_all(limits: tasks.Limits) {
  with MediumTries = Semaphore.new(max_running_kinships),
      PlaceInMediumLane = Semaphore.new(1),
      RunningKinships = Semaphore.new(max_running_kinships) {
    tasks.workers(
      max_tasks: tasks.unlimited,  // The session limits how many are open.
      () => Session.signals().call_opened.wait_for_item(() => Session.next_to_start()),
      call => run(call, limits),
    )
  }
}

// However a call ends, even in a panic, it has exactly one last reply.
fn run(call: Call, limits: tasks.Limits) {
  claim Session.close.calls.size == 1
  claim never uses Session.close except [finish, give_up]
  claim never uses Session.post except [post, post_pairs, Session.close]
  claim before finish(id, outcome) {
    id == call.id
      and last attempt(asked, _) returned made
      and identical(asked, call)
      and identical(made, outcome)
  }

  loop {
    shortages_before = shortages()
    return finish(call.id, attempt(call, limits)) catch failure {
      match failure {
        Refusal(refusal) => give_up(call.id, :refused(refusal))
        Canceled(_) | tasks.CancelReason(_) => give_up(call.id, :canceled)
        tasks.StopReport(stop) =>
          give_up(call.id, reply_to_stop(stop, shortages() > shortages_before))
        Outdated(_) => {
          post(call.id, :restarted)
          continue
        }
      }
    }
  }
}

fn attempt(call: Call, limits: tasks.Limits) -> Outcome {
  claim if succeeds {
    any work_out(asked) returned outcome { identical(asked, call) and identical(outcome, result) }
  }

  tasks.cancel_when(
    () => tasks.isolated(limits: limits, () => work_out(call)),
    () => wait_for_cancel(call.id),
  )
}

fn wait_for_cancel(id: CallId) {
  _ = Session.signals().call_changed.derive(id).wait_until(() => Session.is_canceled(id))
}

// How many tasks the server's memory limit has stopped, as opposed to their own. A StopReport only
// tells the two apart if other work holds most of the memory.
fn shortages() -> Int {
  ProcessCounters.count(serving.counter_id(:memory_limit_stops))
}

fn reply_to_stop(stop: tasks.StopReport, was_server_short: Bool) -> Reply {
  reason: refusal.Reason = match stop.reason {
    :canceled | :shutdown => return :canceled
    :memory => if stop.out_of_shared_memory or was_server_short { :unavailable } else { :too_large }
    :panic | :cpu => :internal_error
  }

  :refused(Refusal { reason })
}

// ## The work

// The reply is right in any state that its snapshot matches. So checking the snapshot for
// corrections checks the reply.
spec fn is_answered_by(question: KinshipQuestion, outcome: Outcome) -> Bool {
  outcome.reply is :kinship(given) and every state: State {
    if outcome.snapshot.matches(state) { answer.is_right(given, question, state) }
  }
}

fn work_out(call: Call) -> Outcome {
  // A kinship is right for the two plants that this call named, as they were saved during it.
  claim if succeeds and result.reply is :kinship(given) {
    call.question is :kinship(question)
      and any saved_state.Database<State>.state(_) returned state {
        answer.is_right(given, question, state)
      }
  }

  claim if succeeds and call.question is :kinship(question) { is_answered_by(question, result) }
  claim if succeeds and call.question is :plan(question) {
    plan_call.is_answered_by(question, result)
  }

  match call.question {
    :kinship(question) => answer_kinship(question)
    :search(question) => search_call.work_out(call.id, question)
    :plan(question) => plan_call.work_out(question)
  }
}

// Each question gets a quick try and then a medium one, so that only slow ones wait for others to
// finish. It starts afresh each time, and holds no memory while it waits.
fn answer_kinship(question: KinshipQuestion) -> Outcome {
  claim if succeeds { is_answered_by(question, result) }
  claim if succeeds {
    result.reply is :kinship(given) and any saved_state.Database<State>.state(_) returned state {
      answer.is_right(given, question, state)
    }
  }

  // So a quick question waits for nothing but its own client. `leave` is the cleanup of a slow
  // one's turn.
  claim never uses tasks except [
    wait_for_room,
    saved_state.Store.state,
    answer_if_medium,
    answer_in_line,
    slots.Slots.leave,
  ]

  claim before answer_in_line(_) { answer_if_medium returned none }

  wait_for_room()
  if Snapshot.if_small(question.pedigree, [question.a, question.b]) is some(snapshot) {
    var calculator = Calculator(snapshot.ancestry), budget = turns.quick_budget()
    if calculate(question, snapshot, edit calculator, edit budget) is some(given) {
      return Outcome { reply: :kinship(given), snapshot }
    }
  }

  answer_if_medium(question) else answer_in_line(question)
}

// Returns none if the question has too many plants, or its turns run out.
fn answer_if_medium(question: KinshipQuestion) -> Outcome? {
  claim if succeeds and result is some(outcome) { is_answered_by(question, outcome) }
  claim if succeeds and result is some(outcome) {
    outcome.reply is :kinship(given) and any saved_state.Database<State>.state(_) returned state {
      answer.is_right(given, question, state)
    }
  }

  // It waits only for its client and for other tries, which are all this short. So it can't wait
  // in the slow questions' line or lane, or for a helper thread.
  claim calculate.calls.size <= turns.turns_if_medium
  claim never uses RunningKinships
  claim never uses tasks except [
    semaphore.with_permit,
    MediumTries.handle,
    wait_for_room,
    saved_state.Store.state,
    turns.wait_as_medium,
    slots.Slots.leave,
  ]

  semaphore.with_permit(MediumTries, () => {
    wait_for_room()
    var snapshot = try Snapshot.if_medium(question.pedigree, [question.a, question.b])
    var calculator = Calculator(snapshot.ancestry)
    for _ in 0..turns.turns_if_medium {
      var budget = turns.wait_as_medium()
      snapshot.check_current()
      given = calculate(question, snapshot, edit calculator, edit budget) else continue
      return Outcome { reply: :kinship(given), snapshot }
    }

    none
  })
}

fn answer_in_line(question: KinshipQuestion) -> Outcome {
  claim if succeeds { is_answered_by(question, result) }
  claim if succeeds {
    result.reply is :kinship(given) and any saved_state.Database<State>.state(_) returned state {
      answer.is_right(given, question, state)
    }
  }

  claim never uses MediumTries

  semaphore.with_permit(RunningKinships, () => {
    wait_for_room()
    var snapshot = Snapshot.of(question.pedigree, [question.a, question.b])
    var calculator = Calculator(snapshot.ancestry)
    loop {
      var budget = turns.wait(:slow_kinships)
      snapshot.check_current()
      given = calculate(question, snapshot, edit calculator, edit budget) else continue
      return Outcome { reply: :kinship(given), snapshot }
    }
  })
}

// Returns none if the budget runs out first.
fn calculate(
  question: KinshipQuestion,
  snapshot: Snapshot,
  edit calculator: Calculator,
  edit budget: Budget,
) -> KinshipAnswer? {
  proved require snapshot.is_for(question.pedigree, [question.a, question.b])
  proved require calculator.parents == snapshot.ancestry.parents
  claim calculator.parents == old calculator.parents
  claim if result is some(given) {
    every state: State {
      if snapshot.matches(state) { answer.is_right(given, question, state) }
    }
  }

  plants = snapshot.ancestry.plants
  (a, b) = (plants[question.a].individual, plants[question.b].individual)
  answer.of(question, snapshot, try calculator.kinship(a, b, edit budget))
}
