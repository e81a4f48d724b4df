// The pairs that a search gives, and how it pauses.
import json
import sim
import server/scenarios
import ../client { ask, kinship, more, scored_search, search, send, upload }
import ../expected { outline, saved }
import ../main { with_server }
import ../samples { random_pedigree }
import ./fixtures { nursery }

with scenarios

test "a search streams its pairs, best first, and then says that it's done" {
  with_server(() => {
    expect ask("tool", upload(1, nursery)) == saved(1, 1)
    expect send("tool", [search(2, ["Tiller", "Sister", "Brother", "Open"], "0.25")]) == [
      `{"reply":"pair","id":2,"a":"Tiller","b":"Open","score":5.000000,"kinship":"1/8","has_unknown_parents":true}`,
      `{"reply":"pair","id":2,"a":"Brother","b":"Open","score":3.000000,"kinship":"1/8","has_unknown_parents":true}`,
      `{"reply":"done","id":2,"pairs":2,"revision":1}`,
    ]
  })
}

test "a search writes every pair with the kinship and flag that a question gets" (seed: u64) {
  with_server(() => {
    // Selfing each candidate makes sure that none is another's clone.
    seedlings = List.filled_by(4, i => "S{i} = self P{Sim.below(12)}").join("; ")
    expect ask("tool", upload(1, "{random_pedigree(seed, 12)}; {seedlings}")) == saved(1, 1)
    scores = each("S0 4, S1 3, S2 2, S3 1", "S0 -4, S1 -3, S2 -2, S3 -1")
    replies = send("tool", [scored_search(2, scores, "1")])
    expect outline(replies) == List<Text>.filled(6, "2 pair") + ["2 done"]

    for line in replies[..6] {
      pair = json.parse(line)
      reply = ask("tool", kinship(3, pair.at("a").text(), pair.at("b").text()))
      alone = json.parse(reply)
      expect pair.at("kinship").text() == alone.at("kinship").text()
      expect pair.at("has_unknown_parents").bool() != reply.contains(`"unknown_parents":[]`)
    }
  })
}

test "a search may have too few candidates for a pair, but not bad ones or a bad limit" {
  with_server(() => {
    expect ask("tool", upload(1, nursery)) == saved(1, 1)
    for (request, reply) in [
      (search(2, [], "1"), "2 done"),
      (search(3, ["A"], "1"), "3 done"),
      (search(4, ["A", "B", "A"], "1"), "4 refused listed_twice"),
      (search(5, ["A", "Z"], "1"), "5 refused no_such_plant"),
      (search(6, ["A", "B"], "12.5"), "6 refused invalid"),
    ] {
      expect outline(send("tool", [request])) == [reply]
    }
  })
}

test "a limit may have 5,000 digits in a number, and no more" {
  with_server(() => {
    expect ask("tool", upload(1, "A; B")) == saved(1, 1)
    expect outline(send("tool", [search(2, ["A", "B"], "1/" + "9".repeat(5_000))]))
      == ["2 pair", "2 done"]

    reply = ask("tool", search(3, ["A", "B"], "1/" + "9".repeat(5_001)))
    expect outline([reply]) == ["3 refused invalid"]
    expect json.parse(reply).at("detail").text().starts_with(`"below"`)
  })
}

test "a search with a count pauses there, and carries on when it's asked for more" {
  with_server(() => {
    expect ask("tool", upload(1, nursery)) == saved(1, 1)
    whole = send("tool", [search(2, ["A", "B", "C", "Open"], "1")])
    expect send("tool", [search(2, ["A", "B", "C", "Open"], "1", count: 2)])
      == whole[..2] + [`{"reply":"paused","id":2,"pairs":2,"revision":1}`]
    expect send("tool", [more(2, 1)])
      == [whole[2], `{"reply":"paused","id":2,"pairs":3,"revision":1}`]
    expect send("tool", [more(2, Int.max_value())]) == whole[3..]
    expect send("tool", [more(2, 1)]).is_empty()
  })
}
