// Handles one connection. A change gets its reply only once it's on disk.
import error
import net
import tasks
import server/listener
import server/rules
import ./calls
import ./plant { Name }
import ./protocol { CallId }
import ./refusal { Refusal }
import ./session { Session }
import ./state { database, Revision, State }
import ./stops { while_reading }

pub const options: listener.Options = listener.Options {
  idle_timeout: 10m,
  request_read_timeout: 60s,
  shutdown_timeout: 4s,
  files_per_connection: 0,
  memory_per_connection: 4 * protocol.max_line_size,
}

const probe_interval = 1s

// The client broke the protocol, so its later lines mustn't run as calls.
data Violation { reason: protocol.Closing }

pub fn handle_connection(edit connection: listener.Connection, call_limits: tasks.Limits) {
  with Session = session.new() {
    tasks.cancel_when(() => converse(edit connection), () => calls.answer_all(call_limits))
  }
}

fn converse(edit connection: listener.Connection) {
  loop {
    line = next_line(edit connection) catch :closed { return finish_open_calls(edit connection) }
    handle_line(line) catch violation {
      Session.post(protocol.closing_line(violation.reason))
      return send_output(edit connection)
    }
  }
}

// Waits for the client's next line, and meanwhile sends replies as they're posted.
fn next_line(edit connection: listener.Connection) -> List<u8> {
  silent_since = Clock.monotonic()
  loop {
    send_output(edit connection)

    // The listener counts from the last input, but a client that's waiting for a reply isn't idle.
    silence = Clock.monotonic() - silent_since
    connection.idle_timeout = if Session.has_open_calls() {
      forever
    } else {
      silence + options.idle_timeout
    }

    return while_reading(
      () => connection.read_line_or(
        protocol.max_line_size,
        Session.signals().output_posted,
        () => Session.has_output(),
      )
    ) else continue
  }
}

// A client may close its sending side, and still read the replies. Only a write can tell that from
// a client that has gone, whose calls should stop.
fn finish_open_calls(edit connection: listener.Connection) {
  Session.end_input()
  while Session.has_open_calls() or Session.has_output() {
    if listener.is_draining() { fail listener.EndReason.draining }
    waited = connection.wait_for(
      Session.signals().output_posted,
      probe_interval,
      () => Session.has_output(),
    )
    if waited is :timed_out { Session.post(protocol.padding) }
    send_output(edit connection)
  }
}

fn send_output(edit connection: listener.Connection) {
  // The client may be sending a large change, and not read until that has gone.
  connection.send_while_reading(Session.take_output(), protocol.max_line_size)
  connection.mark_idle()  // A shutdown doesn't wait for open calls, which can be asked again.
}

fn handle_line(line: [u8]) fails Violation {
  id = while_reading(() => protocol.parse_id(line)) else fail Violation { reason: :not_a_call }
  handle_in_own_task(id, line) catch Refusal(refusal) {
    check_id_is_free(id)
    Session.post(protocol.reply_line(id, :refused(refusal)))
  }
}

// A request can take many times its line's size to read and to save. If the server can't spare
// that, only this task is stopped, and the connection carries on.
fn handle_in_own_task(id: CallId, line: [u8]) fails Refusal | Violation {
  tasks.isolated(
    () => handle_request(id, protocol.parse_request(line))
  ) catch tasks.StopReport(stop) {
    fail stops.refusal_of_request(stop, may_be_saved: stop.had_side_effect)
  }
}

// A change is saved before the next line is read, so every call sees the changes sent before it.
fn handle_request(id: CallId, take request: protocol.Request) fails Refusal | Violation {
  if request is not :more(_) | :cancel { check_id_is_free(id) }
  match take request {
    :upload(change) =>
      save(id, change.pedigree, state => state.upload(change.pedigree, change.plants))
    :correct(correction) => {
      plants = correction.plants.map(corrected => corrected.plant())
      save(id, correction.pedigree, state => state.correct(correction.pedigree, plants))
    }
    :remove(removal) =>
      save(id, removal.pedigree, state => state.remove(removal.pedigree, removal.plants))
    :kinship(question) => open(id, :kinship(question))
    :search(question) => open(id, :search(question))
    :plan(question) => open(id, :plan(question))
    :more(more) => Session.ask_for_more(id, more.count)
    :cancel => Session.cancel(id)
  }
}

// A refusal with this id would look like the end of the call that already has it.
fn check_id_is_free(id: CallId) fails Violation {
  if Session.is_open(id) { fail Violation { reason: :id_in_use } }
}

fn open(id: CallId, take question: protocol.Question) fails Refusal {
  if not Session.open(session.Call { id, question }) { fail Refusal { reason: :too_many_calls } }
}

fn save(
  id: CallId,
  pedigree: Name,
  apply: pure fn(edit State) -> Revision fails Refusal uses nothing,
) fails Refusal {
  before = database.state().revision_if_any(pedigree)
  revision = tasks.isolated(() => change_state(apply)) catch tasks.StopReport(stop) {
    // The store reports a side effect even if it had no room to take the change.
    fail stops.refusal_of_request(
      stop,
      may_be_saved: stop.had_side_effect and not is_still_at(pedigree, before),
    )
  }

  Session.post(protocol.reply_line(id, :saved(protocol.AtRevision { revision })))
}

fn change_state<R: Copy + Owned>(apply: pure fn(edit State) -> R fails Refusal uses nothing) -> R
    fails Refusal {
  database.change(rules.no_caller(), (state, _) => apply(edit state)) catch error.Error(failure) {
    Log.line("can't save a change: {failure}")
    fail Refusal { reason: if failure.had_no_effect() { :unavailable } else { :outcome_unknown } }
  }
}

// It looks from inside a change, which runs after any that the store has already taken.
fn is_still_at(pedigree: Name, revision: Revision?) -> Bool {
  change_state(state => state.revision_if_any(pedigree) == revision) catch _ { false }
}

pub fn send_goodbye(socket: net.Conn, reason: listener.EndReason) {
  closing: protocol.Closing = match reason {
    :full => :server_full
    :idle => :idle
    :draining => :shutting_down
    :too_long => :line_too_long
    :stopped(:memory) if stops.was_reading() => :server_full
    :stopped(_) | :closed | :aborted => return
  }

  _ = Net.write(socket, protocol.closing_line(closing))
}
