// Answers the calls that ask about a pedigree, each in a task of its own.
import format { Flat }
import net { ProcessCounters }
import semaphore { Semaphore }
import serving
import tasks
import server/saved_state
import server/slots
import ./answer
import ./kinship { Budget, Calculator }
import ./plan { CannotFix }
import ./plant { Name }
import ./protocol {
  CallId, KinshipAnswer, KinshipQuestion, Pair, PlanAnswer, PlanQuestion, Reply, SearchProgress,
  SearchQuestion,
}
import ./refusal { Refusal }
import ./search { Brief, Search, Suggestion }
import ./session { Call, Session }
import ./snapshot { Outdated, Snapshot }
import ./state { State }
import ./terms { Terms }
import ./turns { Canceled, PlaceInMediumLane }

// A connection's other slow kinship questions wait in line. If hundreds of them ran together, they
// would use up the memory, and none would finish. Medium tries have a line of their own, with the
// same limit.
const max_running_kinships = 8

shared port MediumTries = Semaphore
shared port RunningKinships = Semaphore

// Answers the session's calls as they're opened, until it's canceled.
pub fn answer_all(limits: tasks.Limits) {
  with MediumTries = Semaphore.new(max_running_kinships),
      PlaceInMediumLane = Semaphore.new(1),
      RunningKinships = Semaphore.new(max_running_kinships) {
    tasks.workers(
      max_tasks: tasks.unlimited,  // The session limits how many are open.
      () => Session.signals().call_opened.wait_for_item(() => Session.next_to_start()),
      call => run(call, limits),
    )
  }
}

// However a call ends, even in a panic, it has exactly one last reply.
fn run(call: Call, limits: tasks.Limits) {
  claim Session.close.calls.size == 1
  claim never uses Session.close except [finish, give_up]
  claim never uses Session.post except [post, post_pairs, Session.close]
  claim before finish(id, outcome) {
    id == call.id
      and last attempt(asked, _) returned made
      and identical(asked, call)
      and identical(made, outcome)
  }

  loop {
    shortages_before = shortages()
    return finish(call.id, attempt(call, limits)) catch failure {
      match failure {
        Refusal(refusal) => give_up(call.id, :refused(refusal))
        Canceled(_) | tasks.CancelReason(_) => give_up(call.id, :canceled)
        tasks.StopReport(stop) =>
          give_up(call.id, reply_to_stop(stop, shortages() > shortages_before))
        Outdated(_) => {
          post(call.id, :restarted)
          continue
        }
      }
    }
  }
}

fn attempt(call: Call, limits: tasks.Limits) -> Outcome {
  claim if succeeds {
    any work_out(asked) returned outcome { identical(asked, call) and identical(outcome, result) }
  }

  tasks.cancel_when(
    () => tasks.isolated(limits: limits, () => work_out(call)),
    () => wait_for_cancel(call.id),
  )
}

// This check can't move into the attempt, since a correction may be saved while its tasks are
// ending.
fn finish(id: CallId, take outcome: Outcome) fails Outdated | Refusal {
  claim never uses tasks except [saved_state.Store.state, Session.close]  // So it never waits.
  claim before Session.close(closed, line) {
    closed == id
      and line == protocol.reply_line(id, (old outcome).reply)
      and Snapshot.check_current returned _
  }

  outcome.snapshot.check_current()
  Session.close(id, protocol.reply_line(id, outcome.reply))
}

fn give_up(id: CallId, take reply: Reply) {
  proved require reply is :refused(_) | :canceled

  Session.close(id, protocol.reply_line(id, reply))
}

fn wait_for_cancel(id: CallId) {
  _ = Session.signals().call_changed.derive(id).wait_until(() => Session.is_canceled(id))
}

// How many tasks the server's memory limit has stopped, as opposed to their own. A StopReport only
// tells the two apart if other work holds most of the memory.
fn shortages() -> Int {
  ProcessCounters.count(serving.counter_id(:memory_limit_stops))
}

fn reply_to_stop(stop: tasks.StopReport, was_server_short: Bool) -> Reply {
  reason: refusal.Reason = match stop.reason {
    :canceled | :shutdown => return :canceled
    :memory => if stop.out_of_shared_memory or was_server_short { :unavailable } else { :too_large }
    :panic | :cpu => :internal_error
  }

  :refused(Refusal { reason })
}

fn post(id: CallId, take reply: Reply) {
  proved require reply is :restarted | :paused(_)  // An answer needs a check for corrections.

  Session.post(protocol.reply_line(id, reply))
}

// Keeps replies from piling up for a client that doesn't read them.
fn wait_for_room() fails Canceled {
  if not Session.signals().output_taken.wait_until(() => Session.has_room()) { fail Canceled {} }
}

// ## The work

data Outcome { reply: Reply, snapshot: Snapshot }

// The reply is right in any state that its snapshot matches. So checking the snapshot for
// corrections checks the reply.
spec fn Outcome.answers(self, question: KinshipQuestion) -> Bool {
  @reply is :kinship(given) and every state: State {
    if @snapshot.matches(state) { answer.is_right(given, question, state) }
  }
}

// The same for a plan, whose snapshot has every plant that it names.
spec fn Outcome.answers_plan(self, question: PlanQuestion) -> Bool {
  terms = Terms { question, ancestry: @snapshot.ancestry }
  @snapshot.is_for(question.pedigree, question.names()) and match @reply {
    :plan(given) => terms.are_answered_by(given.plan.value)
    :refused(refusal) => any problem: CannotFix {
      terms.cannot_fix(problem.pair, problem.obstacle) and refusal == problem.refusal()
    }
    else => false
  }
}

fn work_out(call: Call) -> Outcome {
  // A kinship is right for the two plants that this call named, as they were saved during it.
  claim if succeeds and result.reply is :kinship(given) {
    call.question is :kinship(question)
      and any saved_state.Database<State>.state(_) returned state {
        answer.is_right(given, question, state)
      }
  }

  claim if succeeds and call.question is :kinship(question) { result.answers(question) }
  claim if succeeds and call.question is :plan(question) { result.answers_plan(question) }

  match call.question {
    :kinship(question) => answer_kinship(question)
    :search(question) => answer_search(call.id, question)
    :plan(question) => answer_plan(question)
  }
}

// Each question gets a quick try and then a medium one, so that only slow ones wait for others to
// finish. It starts afresh each time, and holds no memory while it waits.
fn answer_kinship(question: KinshipQuestion) -> Outcome {
  claim if succeeds { result.answers(question) }
  claim if succeeds {
    result.reply is :kinship(given) and any saved_state.Database<State>.state(_) returned state {
      answer.is_right(given, question, state)
    }
  }

  // So a quick question waits for nothing but its own client. `leave` is the cleanup of a slow
  // one's turn.
  claim never uses tasks except [
    wait_for_room,
    saved_state.Store.state,
    answer_if_medium,
    answer_in_line,
    slots.Slots.leave,
  ]

  claim before answer_in_line(_) { answer_if_medium returned none }

  wait_for_room()
  if Snapshot.if_small(question.pedigree, [question.a, question.b]) is some(snapshot) {
    var calculator = Calculator(snapshot.ancestry), budget = turns.quick_budget()
    if calculate(question, snapshot, edit calculator, edit budget) is some(given) {
      return Outcome { reply: :kinship(given), snapshot }
    }
  }

  answer_if_medium(question) else answer_in_line(question)
}

// Returns none if the question has too many plants, or its turns run out.
fn answer_if_medium(question: KinshipQuestion) -> Outcome? {
  claim if succeeds and result is some(outcome) { outcome.answers(question) }
  claim if succeeds and result is some(outcome) {
    outcome.reply is :kinship(given) and any saved_state.Database<State>.state(_) returned state {
      answer.is_right(given, question, state)
    }
  }

  // It waits only for its client and for other tries, which are all this short. So it can't wait
  // in the slow questions' line or lane, or for a helper thread.
  claim calculate.calls.size <= turns.turns_if_medium
  claim never uses RunningKinships
  claim never uses tasks except [
    semaphore.with_permit,
    MediumTries.handle,
    wait_for_room,
    saved_state.Store.state,
    turns.wait_as_medium,
    slots.Slots.leave,
  ]

  semaphore.with_permit(MediumTries, () => {
    wait_for_room()
    var snapshot = try Snapshot.if_medium(question.pedigree, [question.a, question.b])
    var calculator = Calculator(snapshot.ancestry)
    for _ in 0..turns.turns_if_medium {
      var budget = turns.wait_as_medium()
      snapshot.check_current()
      given = calculate(question, snapshot, edit calculator, edit budget) else continue
      return Outcome { reply: :kinship(given), snapshot }
    }

    none
  })
}

fn answer_in_line(question: KinshipQuestion) -> Outcome {
  claim if succeeds { result.answers(question) }
  claim if succeeds {
    result.reply is :kinship(given) and any saved_state.Database<State>.state(_) returned state {
      answer.is_right(given, question, state)
    }
  }

  claim never uses MediumTries

  semaphore.with_permit(RunningKinships, () => {
    wait_for_room()
    var snapshot = Snapshot.of(question.pedigree, [question.a, question.b])
    var calculator = Calculator(snapshot.ancestry)
    loop {
      var budget = turns.wait(:slow_kinships)
      snapshot.check_current()
      given = calculate(question, snapshot, edit calculator, edit budget) else continue
      return Outcome { reply: :kinship(given), snapshot }
    }
  })
}

// Returns none if the budget runs out first.
fn calculate(
  question: KinshipQuestion,
  snapshot: Snapshot,
  edit calculator: Calculator,
  edit budget: Budget,
) -> KinshipAnswer? {
  proved require snapshot.is_for(question.pedigree, [question.a, question.b])
  proved require calculator.parents == snapshot.ancestry.parents
  claim calculator.parents == old calculator.parents
  claim if result is some(given) {
    every state: State {
      if snapshot.matches(state) { answer.is_right(given, question, state) }
    }
  }

  plants = snapshot.ancestry.plants
  (a, b) = (plants[question.a].individual, plants[question.b].individual)
  answer.of(question, snapshot, try calculator.kinship(a, b, edit budget))
}

fn answer_search(id: CallId, question: SearchQuestion) -> Outcome {
  // The search is the one that was asked for, among the plants as they were saved.
  claim before stream_pairs(to, search, snapshot) {
    to == id
      and identical(search.brief, Brief {
        ancestry: snapshot.ancestry,
        candidates: question.candidates,
        limit: question.below,
      })
      and snapshot.is_for(question.pedigree, question.candidates.map(candidate => candidate.name))
      and any saved_state.Database<State>.state(_) returned state { snapshot.is_at(state) }
  }

  claim if succeeds {
    stream_pairs.calls.size == 1
      and result.reply is :done(progress)
      and every stream_pairs(_, _, snapshot) returned pairs {
        progress.pairs == pairs and identical(result.snapshot, snapshot)
      }
  }

  names = question.candidates.map(candidate => candidate.name)
  refusal.check_listed_once(names)
  var snapshot = snapshot_for_search(question.pedigree, names)
  var search = Search(snapshot.ancestry, question.candidates, question.below)
  pairs = stream_pairs(id, edit search, edit snapshot)
  Outcome { reply: :done(SearchProgress { pairs, revision: snapshot.revision }), snapshot }
}

fn snapshot_for_search(pedigree: Name, names: [Name]) -> Snapshot {
  claim if succeeds { result.is_for(pedigree, names) }
  claim if succeeds {
    any saved_state.Database<State>.state(_) returned state { result.is_at(state) }
  }

  Snapshot.if_small(pedigree, names) else turns.leaving_a_helper(() => Snapshot.of(pedigree, names))
}

// Sends all of the search's pairs, and returns how many there were.
fn stream_pairs(id: CallId, edit search: Search, edit snapshot: Snapshot) -> Int {
  proved require search.offered.is_empty()
  claim if succeeds {
    (old search).brief.is_answered_by(search.offered) and result == search.offered.size
  }

  // The snapshot that's checked for corrections stays the one that the search began with.
  claim identical(snapshot.lineage, old snapshot.lineage)
  claim before post_pairs(_, _, checked) { identical(checked.lineage, old snapshot.lineage) }

  // Each turn's pairs are posted to this call, once.
  claim if succeeds { post_pairs.calls.size == find_pairs.calls.size }
  claim before post_pairs(to, posted, _) {
    to == id
      and post_pairs.calls.size + 1 == find_pairs.calls.size
      and last find_pairs(_, _, _) returned found
      and identical(found, posted)
  }

  var pairs = 0
  while not search.is_finished() {
    if not Session.wants_more(id, pairs) { pause(id, pairs, edit snapshot) }
    wait_for_room()
    found = find_pairs(id, edit search, pairs)
    post_pairs(id, found, edit snapshot)
    pairs += found.size
  }

  pairs
}

// Waits for a turn, and returns the pairs that are found in it.
fn find_pairs(id: CallId, edit search: Search, pairs_sent: Int) -> List<Suggestion> {
  claim if succeeds { search.offered == old search.offered + result }
  claim identical(search.brief, old search.brief)

  var budget = turns.wait(:searches), found = List<Suggestion>()
  while Session.wants_more(id, pairs_sent + found.size) {
    suggestion = search.next(edit budget) else break
    budget.spend(protocol.steps_to_write_pair, suggestion.kinship)
    found.push(suggestion)
  }

  found
}

fn post_pairs(id: CallId, found: [Suggestion], edit snapshot: Snapshot) fails Outdated | Refusal {
  claim never uses tasks except [saved_state.Store.state, Session.post]  // So it never waits.
  claim before Session.post(_) { Snapshot.check_current returned _ }

  snapshot.check_current()
  if found.is_empty() { return }
  Session.post(
    found.map(suggestion => protocol.reply_line(id, :pair(Pair.of(suggestion)))).join("")
  )
}

// Waits until the client asks for more. A search is canceled if its client no longer can.
fn pause(id: CallId, pairs: Int, edit snapshot: Snapshot) {
  post(id, :paused(SearchProgress { pairs, revision: snapshot.revision }))
  while not Session.wants_more(id, pairs) {
    if Session.has_input_ended() or tasks.is_canceled() { fail Canceled {} }
    snapshot.wait_for_change_or(Session.signals().call_changed.derive(id))
    snapshot.check_current()
  }
}

// A plan takes its turns among the searches. It has only one reply, so it waits for room just once.
fn answer_plan(question: PlanQuestion) -> Outcome {
  claim if succeeds { result.answers_plan(question) }
  claim if succeeds {
    any saved_state.Database<State>.state(_) returned state { result.snapshot.matches(state) }
  }

  refusal.check_listed_once(question.candidates.map(candidate => candidate.name))
  var snapshot = snapshot_for_search(question.pedigree, question.names())
  wait_for_room()

  ancestry = copy snapshot.ancestry
  made = plan.make(question, ancestry, () => {
    budget = turns.wait(:searches)
    snapshot.check_current()
    budget
  }) catch CannotFix(problem) {
    return Outcome { reply: :refused(problem.refusal()), snapshot }
  }

  Outcome { reply: :plan(PlanAnswer { plan: Flat(made), revision: snapshot.revision }), snapshot }
}
