// What closes a connection.
import tasks
import server/scenarios { checkpoint, send_sigterm, set_disk_fault, wait, write_bytes }
import ../client { ask, cancel, correct, more, scored_search, search, send, upload }
import ../expected { closing, outline, saved }
import ../main { with_server }
import ./fixtures { nursery, quick_question, slow_question, upload_population }

with scenarios

test "using the id of an open call closes the connection" {
  with_server(() => {
    upload_population()
    second = each(quick_question(1), `{"id":1,"call":"nonsense"}`)
    expect send("tool", [slow_question(1), second]) == [closing("id_in_use")]
  })
}

test "a malformed `more` for a paused search closes the connection" {
  with_server(() => {
    expect ask("tool", upload(1, "A; B; C")) == saved(1, 1)
    expect outline(send("tool", [search(2, ["A", "B", "C"], "1", count: 1)]))
      == ["2 pair", "2 paused"]
    expect ask("tool", more(2, 0)) == closing("id_in_use")
  })
}

test "a score of NaN isn't JSON, so it closes the connection" {
  with_server(() => {
    expect ask("tool", scored_search(1, "A NaN, B 1")) == closing("not_a_call")
  })
}

test "a line that isn't a call closes the connection, and the lines after it aren't run" {
  with_server(() => {
    reply = write_bytes("stranger", "HELLO\n{upload(1, "A")}\n", 1s)
    expect reply.bytes().trim() == closing("not_a_call")
    expect reply.is_closed()
    expect ask("tool", upload(1, "A = ? x ?")) == saved(1, 1)
  })
}

test "a connection is idle only from when its last call ends" {
  with_server(() => {
    expect ask("tool", upload(1, nursery)) == saved(1, 1)
    expect outline(send("tool", [search(2, ["A", "B", "C"], "1", count: 1)]))
      == ["2 pair", "2 paused"]
    wait(30m, jumps: 5)
    expect outline(send("tool", [cancel(2)])) == ["2 canceled"]
    wait(11m, jumps: 5)
    expect send("tool", []) == [closing("idle")]
  })
}

test "a shutdown tells its clients, and doesn't wait for their searches" {
  with_server(() => {
    expect ask("tool", upload(1, nursery)) == saved(1, 1)
    expect send("searcher", [search(2, ["A", "B", "C"], "1", count: 1)]).size == 2
    since = checkpoint()
    send_sigterm()
    expect since.exit_codes() == [0]
    expect checkpoint().at - since.at < 1000
    for connection in ["tool", "searcher"] {
      expect send(connection, []) == [closing("shutting_down")]
    }
  })
}

test "a shutdown waits for a change that has begun" {
  with_server(() => {
    expect ask("tool", upload(1, "A; B")) == saved(1, 1)
    set_disk_fault(:slow(500ms))
    (replies, _) = tasks.all(
      () => send("tool", [correct(2, "B = self A")]),
      () => {
        wait(100ms)
        send_sigterm()
      },
    )
    expect replies == [saved(2, 2), closing("shutting_down")]
  })
}
