// Handles one connection. A change gets its reply only once it's on disk.
import error
import net
import server/listener
import server/rules
import ./calls
import ./protocol { Reply }
import ./refusal { Refusal }
import ./state { database, Revision, State }

pub const options: listener.Options = listener.Options {
  idle_timeout: 10m,
  request_read_timeout: 60s,
  shutdown_timeout: 4s,
  files_per_connection: 0,
  memory_per_connection: 4 * protocol.max_line_size,
}

pub fn handle_connection(edit connection: listener.Connection) {
  loop {
    connection.mark_idle()  // A shutdown doesn't wait for a connection that is between requests.
    line = connection.read_line(protocol.max_line_size)

    // The client may be speaking another protocol, so its later lines mustn't run as calls.
    id = protocol.parse_id(line) else return connection.send(protocol.closing_line(:not_a_call))
    reply = respond(line) catch refusal { Reply.refused(refusal) }
    connection.send(protocol.reply_line(id, reply))
  }
}

fn respond(line: [u8]) -> Reply fails Refusal {
  match protocol.parse_request(line) {
    :upload(change) => save(state => state.upload(change.pedigree, change.plants))
    :correct(change) => save(state => state.correct(change.pedigree, change.plants))
    :kinship(question) => calls.answer_kinship(question)
  }
}

fn save(apply: pure fn(edit State) -> Revision fails Refusal uses nothing) -> Reply fails Refusal {
  revision = database.change(
    rules.no_caller(),
    (state, _) => apply(edit state),
  ) catch error.Error(failure) {
    Log.line("can't save a change: {failure}")
    fail Refusal { reason: if failure.had_no_effect() { :unavailable } else { :outcome_unknown } }
  }

  :saved(protocol.AtRevision { revision })
}

pub fn send_goodbye(socket: net.Conn, reason: listener.EndReason) {
  closing: protocol.Closing = match reason {
    :full => :server_full
    :idle => :idle
    :draining => :shutting_down
    :too_long => :line_too_long
    :stopped(_) | :closed | :aborted => return
  }

  _ = Net.write(socket, protocol.closing_line(closing))
}
