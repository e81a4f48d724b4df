// Answers the calls that ask about a pedigree, each in a task of its own.
import cores
import tasks
import ./ancestry { Ancestry }
import ./kinship { Calculator }
import ./protocol { CallId, KinshipAnswer, KinshipQuestion, Reply }
import ./refusal { Refusal }
import ./session { Call, Session }
import ./state { database }
import ./turns { Canceled }

// Answers the session's calls as they're opened, until it's canceled.
pub fn answer_all(limits: tasks.Limits) {
  tasks.workers(
    max_tasks: tasks.unlimited,  // The session limits how many are open.
    () => Session.signals().call_opened.wait_for_item(() => Session.next_to_start()),
    call => Session.close(call.id, protocol.reply_line(call.id, last_reply(call, limits))),
  )
}

// However a call ends, even in a panic, it has exactly one last reply.
fn last_reply(call: Call, limits: tasks.Limits) -> Reply {
  tasks.cancel_when(
    () => tasks.isolated(limits: limits, () => answer(call)),
    () => wait_for_cancel(call.id),
  ) catch failure {
    match failure {
      Refusal(refusal) => :refused(refusal)
      Canceled(_) => :canceled
      tasks.StopReport(stop) => reply_to_stop(stop)
    }
  }
}

fn wait_for_cancel(id: CallId) {
  _ = Session.signals().call_changed.derive(id).wait_until(() => Session.is_canceled(id))
}

fn reply_to_stop(stop: tasks.StopReport) -> Reply {
  reason: refusal.Reason = match stop.reason {
    :canceled | :shutdown => return :canceled
    :memory => if stop.out_of_shared_memory { :unavailable } else { :too_large }
    :panic | :cpu => :internal_error
  }

  :refused(Refusal { reason })
}

fn answer(call: Call) -> Reply {
  match call.question {
    :kinship(question) => answer_kinship(question)
  }
}

fn answer_kinship(question: KinshipQuestion) -> Reply {
  state = database.state()
  revision = state.revision(question.pedigree)
  ancestry = cores.compute(() => {
    Frozen.of(Ancestry.of(state.trace(question.pedigree, [question.a, question.b])))
  }) else fail Canceled {}

  (a, b) = (ancestry.plants[question.a].individual, ancestry.plants[question.b].individual)
  unknown_parents = ancestry.plants_with_unknown_parents()
  var calculator = Calculator(ancestry)
  var budget = turns.budget()  // Most questions need only this turn, which they don't wait for.
  loop {
    if calculator.kinship(a, b, edit budget) is some(kinship) {
      return :kinship(KinshipAnswer { kinship: "{kinship}", unknown_parents, revision })
    }

    budget = turns.wait(:questions)
  }
}
