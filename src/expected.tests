// Replies as the tests expect them. These are written without the server's own types, so that a
// change to those shows.
import json
import ./plant { Name }

// ## Whole replies

fn reply_to(id: Int, kind: Str) -> json.Writer { json.object().put("reply", kind).put("id", id) }

pub fn saved(id: Int, revision: Int) -> Text {
  reply_to(id, "saved").put("revision", revision).finish()
}

pub fn refused(id: Int, reason: Str, plants: [Name] = [], detail: Str? = none) -> Text {
  var reply = reply_to(id, "refused").put("reason", reason)
  if not plants.is_empty() { reply = reply.put("plants", plants) }
  if detail is some(text) { reply = reply.put("detail", text) }
  reply.finish()
}

pub fn closing(reason: Str) -> Text {
  json.object().put("reply", "closing").put("reason", reason).finish()
}

// ## Replies cut down to what a test looks at

// Each reply's id and kind, and its reason if it has one, as in "1 saved" or "2 refused invalid".
pub fn outline(replies: [Text]) -> List<Text> {
  replies.map(line => {
    reply = json.parse(line)
    summary = "{reply.at("id").int()} {reply.at("reply").text()}"
    if reply.at("reason").opt_text() is some(reason) { "{summary} {reason}" } else { summary }
  })
}

// The replies to a search, with a pair as in "A-B" and any count as in "paused 3 at 2".
pub fn progress(replies: [Text]) -> List<Text> {
  replies.map(line => {
    reply = json.parse(line)
    match reply.at("reply").text() {
      "pair" => "{reply.at("a").text()}-{reply.at("b").text()}"
      "restarted" => "restarted"
      kind => "{kind} {reply.at("pairs").int()} at {reply.at("revision").int()}"
    }
  })
}

// What a client has left of one call's replies, once it has dropped all before the last restart.
pub fn after_last_restart(replies: [Text], id: Int) -> List<Text> {
  var kept = List<Text>()
  for at, summary in outline(replies) {
    if summary == "{id} restarted" {
      kept.clear()
    } else if summary.starts_with("{id} ") {
      kept.push(replies[at])
    }
  }

  kept
}
