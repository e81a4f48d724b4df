// Runs each call that asks about a pedigree in a task of its own, and restarts or ends it.
import semaphore { Semaphore }
import tasks
import ./effort
import ./kinship_call { MediumTries, RunningKinships }
import ./plan_call
import ./protocol { CallId }
import ./refusal { Refusal }
import ./replies { finish, give_up, Outcome, post, post_pairs }
import ./search_call
import ./session { Call, Session }
import ./snapshot { Outdated }
import ./stops
import ./turns { Canceled, PlaceInMediumLane }

// Answers the session's calls as they're opened, until it's canceled.
pub fn answer_all(limits: tasks.Limits) {
  with MediumTries = Semaphore.new(effort.max_running),
      PlaceInMediumLane = Semaphore.new(1),
      RunningKinships = Semaphore.new(effort.max_running) {
    tasks.workers(
      max_tasks: tasks.unlimited,  // The session limits how many are open.
      () => Session.signals().call_opened.wait_for_item(() => Session.next_to_start()),
      call => run(call, limits),
    )
  }
}

// However a call ends, even in a panic, it has exactly one last reply.
fn run(call: Call, limits: tasks.Limits) {
  claim Session.close.calls.size == 1
  claim never uses Session.close except [finish, give_up]
  claim never uses Session.post except [post, post_pairs, Session.close]
  claim before finish(id, outcome) {
    id == call.id
      and last attempt(asked, _) returned made
      and identical(asked, call)
      and identical(made, outcome)
  }

  loop {
    shortages_before = stops.shortages()
    return finish(call.id, attempt(call, limits)) catch failure {
      match failure {
        Refusal(refusal) => give_up(call.id, :refused(refusal))
        Canceled(_) | tasks.CancelReason(_) => give_up(call.id, :canceled)
        tasks.StopReport(stop) => give_up(call.id, stops.reply_to_call(stop, shortages_before))
        Outdated(_) => {
          post(call.id, :restarted)
          continue
        }
      }
    }
  }
}

fn attempt(call: Call, limits: tasks.Limits) -> Outcome {
  claim if succeeds {
    any work_out(asked) returned outcome { identical(asked, call) and identical(outcome, result) }
  }

  tasks.cancel_when(
    () => tasks.isolated(limits: limits, () => work_out(call)),
    () => wait_for_cancel(call.id),
  )
}

fn wait_for_cancel(id: CallId) {
  _ = Session.signals().call_changed.derive(id).wait_until(() => Session.is_canceled(id))
}

fn work_out(call: Call) -> Outcome {
  claim if succeeds and result.reply is :kinship(_) { call.question is :kinship(_) }
  claim if succeeds and call.question is :kinship(question) {
    kinship_call.is_answered_by(question, result)
  }

  claim if succeeds and call.question is :plan(question) {
    plan_call.is_answered_by(question, result)
  }

  match call.question {
    :kinship(question) => kinship_call.work_out(question)
    :search(question) => search_call.work_out(call.id, question)
    :plan(question) => plan_call.work_out(question)
  }
}
