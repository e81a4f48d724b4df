// A client for the tests that run the real main on a simulated network, disk and clock.
import json
import server/scenarios { write_bytes }
import ./pairings { Points }
import ./plant { Name, Origin }
import ./samples { plants }
import ./search as searches { Candidate }

// Sends requests on the named connection, which stays open, and returns the lines that come back.
pub fn send(connection: Str, requests: [Text]) -> List<Text> {
  text = requests.map(request => request + "\n").join("")
  write_bytes(connection, text, 2s).bytes().utf8_lossy().lines().map(line => copy line)
}

// Sends one request, and returns all that comes back.
pub fn ask(connection: Str, request: Str) -> Text { send(connection, [request]).join("\n") }

// ## Requests

// Most tests need only one pedigree.
const usual = "rye"

fn call(id: Int, name: Str, pedigree: Str) -> json.Writer {
  json.object().put("id", id).put("call", name).put("pedigree", pedigree)
}

// Sends the rest of the request's fields just as they're written, even if they aren't valid.
pub fn as_written(id: Int, name: Str, fields: Str, pedigree: Str = usual) -> Text {
  call(id, name, pedigree).finish().trim_suffix("}") + ",{fields}}"
}

// The same for an upload, a correction or a removal, given what's in its list of plants.
pub fn change(id: Int, name: Str, listed: Str, pedigree: Str = usual) -> Text {
  as_written(id, name, `"plants":[` + listed + "]", pedigree)
}

pub fn upload(id: Int, text: Str, pedigree: Str = usual) -> Text {
  call(id, "upload", pedigree).put("plants", plants(text)).finish()
}

pub fn correct(id: Int, text: Str, pedigree: Str = usual) -> Text {
  written = plants(text).map(plant => {
    Map<Text, Text?>.of_pairs([("name", plant.name)] + fields_of(plant.origin.value))
  })

  call(id, "correct", pedigree).put("plants", written).finish()
}

// Every field that a correction has to give, where none is sent as null.
pub fn fields_of(origin: Origin) -> List<(Text, Text?)> {
  match origin {
    :founder => [("origin", "founder")]
    :cross(cross) => [("origin", "cross"), ("seed", cross.seed), ("pollen", cross.pollen)]
    :selfed(selfed) => [("origin", "selfed"), ("parent", selfed.parent)]
    :clone(clone) => [("origin", "clone"), ("source", clone.source)]
  }
}

pub fn remove(id: Int, names: [Name], pedigree: Str = usual) -> Text {
  call(id, "remove", pedigree).put("plants", names).finish()
}

pub fn kinship(id: Int, a: Str, b: Str, pedigree: Str = usual) -> Text {
  call(id, "kinship", pedigree).put("a", a).put("b", b).finish()
}

// The candidates are scored from the last one up, so the first is the best.
pub fn search(
  id: Int,
  names: [Name],
  below: Str,
  count: Int? = none,
  pedigree: Str = usual,
) -> Text {
  ranked = List.filled_by(names.size, at => Candidate {
    name: names[at],
    score: Points(1) * (names.size - at),
  })

  call(id, "search", pedigree)
    .put("candidates", ranked)
    .put("below", below)
    .put("count", count)
    .finish()
}

pub fn scored_search(
  id: Int,
  scores: Str,
  below: Str = "1/8",
  count: Int? = none,
  pedigree: Str = usual,
) -> Text {
  as_written(id, "search", candidates(scores, below) + `,"count":` + json.encode(count), pedigree)
}

// `fields` is the rest of the request in JSON, such as `"crosses":2,"uses":1`.
pub fn plan(id: Int, scores: Str, fields: Str, below: Str = "1/8", pedigree: Str = usual) -> Text {
  as_written(id, "plan", "{candidates(scores, below)},{fields}", pedigree)
}

// The fields that searches and plans share. It takes scores such as "A 7.5, B 1e-3 uses 2", and
// sends each number just as it's written.
pub fn candidates(scores: Str, below: Str) -> Text {
  listed = scores.split_text(", ").map(entry => {
    words = entry.words().list()
    numbers = match words[1..] {
      [score] => `"score":` + score
      [score, "uses", uses] => `"score":` + score + `,"uses":` + uses
      else => panic("a test has a malformed candidate")
    }

    `{"name":` + json.quote(words[0]) + ",{numbers}}"
  })

  `"candidates":[` + listed.join(",") + `],"below":` + json.quote(below)
}

pub fn more(id: Int, count: Int) -> Text {
  json.object().put("id", id).put("call", "more").put("count", count).finish()
}

pub fn cancel(id: Int) -> Text { json.object().put("id", id).put("call", "cancel").finish() }

// ## Short exchanges

// Asks for a kinship, and gives it with its revision, as in "1/4 at 2".
pub fn kinship_of(a: Str, b: Str) -> Text {
  reply = json.parse(ask("reader", kinship(9, a, b)))
  "{reply.at("kinship").text()} at {reply.at("revision").int()}"
}
