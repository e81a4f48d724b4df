// Reads one connection's lines, and writes its replies.
import net
import tasks
import server/listener
import ./calls
import ./protocol
import ./requests
import ./session { Session }
import ./stops { while_reading }

pub const options: listener.Options = listener.Options {
  idle_timeout: 10m,
  request_read_timeout: 60s,
  shutdown_timeout: 4s,
  files_per_connection: 0,
  memory_per_connection: 4 * protocol.max_line_size,
}

const probe_interval = 1s

pub fn handle_connection(edit connection: listener.Connection, call_limits: tasks.Limits) {
  with Session = session.new() {
    tasks.cancel_when(() => converse(edit connection), () => calls.answer_all(call_limits))
  }
}

fn converse(edit connection: listener.Connection) {
  loop {
    line = next_line(edit connection) catch :closed { return finish_open_calls(edit connection) }
    requests.handle_line(line) catch violation {
      Session.post(protocol.closing_line(violation.reason))
      return send_output(edit connection)
    }
  }
}

// Waits for the client's next line, and meanwhile sends replies as they're posted.
fn next_line(edit connection: listener.Connection) -> List<u8> {
  silent_since = Clock.monotonic()
  loop {
    send_output(edit connection)

    // The listener counts from the last input, but a client that's waiting for a reply isn't idle.
    silence = Clock.monotonic() - silent_since
    connection.idle_timeout = if Session.has_open_calls() {
      forever
    } else {
      silence + options.idle_timeout
    }

    return while_reading(
      () => connection.read_line_or(
        protocol.max_line_size,
        Session.signals().output_posted,
        () => Session.has_output(),
      )
    ) else continue
  }
}

// A client may close its sending side, and still read the replies. Only a write can tell that from
// a client that has gone, whose calls should stop.
fn finish_open_calls(edit connection: listener.Connection) {
  Session.end_input()
  while Session.has_open_calls() or Session.has_output() {
    if listener.is_draining() { fail listener.EndReason.draining }
    waited = connection.wait_for(
      Session.signals().output_posted,
      probe_interval,
      () => Session.has_output(),
    )
    if waited is :timed_out { Session.post(protocol.padding) }
    send_output(edit connection)
  }
}

fn send_output(edit connection: listener.Connection) {
  // The client may be sending a large change, and not read until that has gone.
  connection.send_while_reading(Session.take_output(), protocol.max_line_size)
  connection.mark_idle()  // A shutdown doesn't wait for open calls, which can be asked again.
}

pub fn send_goodbye(socket: net.Conn, reason: listener.EndReason) {
  closing: protocol.Closing = match reason {
    :full => :server_full
    :idle => :idle
    :draining => :shutting_down
    :too_long => :line_too_long
    :stopped(:memory) if stops.was_reading() => :server_full
    :stopped(_) | :closed | :aborted => return
  }

  _ = Net.write(socket, protocol.closing_line(closing))
}
