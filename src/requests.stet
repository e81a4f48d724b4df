// Acts on one line from a client: saves its change, opens its call, or refuses it.
import tasks
import ./changes
import ./protocol { AtRevision, CallId }
import ./refusal { Refusal }
import ./session { Session }
import ./state { Revision }
import ./stops { while_reading }

// The client broke the protocol, so its later lines mustn't run as calls.
pub data Violation { reason: protocol.Closing }

pub fn handle_line(line: [u8]) fails Violation {
  id = while_reading(() => protocol.parse_id(line)) else fail Violation { reason: :not_a_call }
  handle_in_own_task(id, line) catch Refusal(refusal) {
    check_id_is_free(id)
    Session.post(protocol.reply_line(id, :refused(refusal)))
  }
}

// A request can take many times its line's size to read and to save. If the server can't spare
// that, only this task is stopped, and the connection carries on.
fn handle_in_own_task(id: CallId, line: [u8]) fails Refusal | Violation {
  tasks.isolated(
    () => handle_request(id, protocol.parse_request(line))
  ) catch tasks.StopReport(stop) {
    fail stops.refusal_of_request(stop, may_be_saved: stop.had_side_effect)
  }
}

// A change is saved before the next line is read, so every call sees the changes sent before it.
fn handle_request(id: CallId, take request: protocol.Request) fails Refusal | Violation {
  if request is not :more(_) | :cancel { check_id_is_free(id) }
  match take request {
    :upload(upload) => confirm(id, changes.upload(upload))
    :correct(correction) => confirm(id, changes.correct(correction))
    :remove(removal) => confirm(id, changes.remove(removal))
    :kinship(question) => open(id, :kinship(question))
    :search(question) => open(id, :search(question))
    :plan(question) => open(id, :plan(question))
    :more(more) => Session.ask_for_more(id, more.count)
    :cancel => Session.cancel(id)
  }
}

// A refusal with this id would look like the end of the call that already has it.
fn check_id_is_free(id: CallId) fails Violation {
  if Session.is_open(id) { fail Violation { reason: :id_in_use } }
}

fn confirm(id: CallId, revision: Revision) {
  Session.post(protocol.reply_line(id, :saved(AtRevision { revision })))
}

fn open(id: CallId, take question: protocol.Question) fails Refusal {
  if not Session.open(session.Call { id, question }) { fail Refusal { reason: :too_many_calls } }
}
