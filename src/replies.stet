// The only ways in which a call queues a reply. A reply that rests on the records is queued with no
// wait after its check for corrections and removals.
import tasks
import server/saved_state
import ./protocol { CallId, Pair, Reply }
import ./refusal { Refusal }
import ./search { Suggestion }
import ./session { Session }
import ./snapshot { Outdated, Snapshot }
import ./turns { Canceled }

// A call's last reply, and the records that it rests on.
pub data Outcome { reply: Reply, snapshot: Snapshot }

// This check can't move into the call's own work, since a correction may be saved while its tasks
// are ending.
pub fn finish(id: CallId, take outcome: Outcome) fails Outdated | Refusal {
  claim never uses tasks except [saved_state.Store.state, Session.close]  // So it never waits.
  claim before Session.close(closed, line) {
    closed == id
      and line == protocol.reply_line(id, (old outcome).reply)
      and Snapshot.check_current returned _
  }

  outcome.snapshot.check_current()
  Session.close(id, protocol.reply_line(id, outcome.reply))
}

pub fn give_up(id: CallId, take reply: Reply) {
  proved require reply is :refused(_) | :canceled

  Session.close(id, protocol.reply_line(id, reply))
}

pub fn post(id: CallId, take reply: Reply) {
  proved require reply is :restarted | :paused(_)  // An answer needs a check for corrections.

  Session.post(protocol.reply_line(id, reply))
}

pub fn post_pairs(id: CallId, found: [Suggestion], edit snapshot: Snapshot)
    fails Outdated | Refusal {
  claim never uses tasks except [saved_state.Store.state, Session.post]  // So it never waits.
  claim before Session.post(_) { Snapshot.check_current returned _ }

  snapshot.check_current()
  if found.is_empty() { return }
  Session.post(
    found.map(suggestion => protocol.reply_line(id, :pair(Pair.of(suggestion)))).join("")
  )
}

// Keeps replies from piling up for a client that doesn't read them.
pub fn wait_for_room() fails Canceled {
  if not Session.signals().output_taken.wait_until(() => Session.has_room()) { fail Canceled {} }
}
