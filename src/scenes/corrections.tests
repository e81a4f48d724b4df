// Correcting parentage. restarts.tests has what that does to open calls.
import tasks
import server/scenarios
import ../client { ask, change, correct, kinship, kinship_of, search, send, upload }
import ../expected { refused, saved }
import ../main { with_server }

with scenarios

test "two corrections that would only make a cycle together aren't both accepted" {
  with_server(() => {
    expect ask("owner", upload(1, "A; B")) == saved(1, 1)
    corrections = [correct(1, "A = self B"), correct(1, "B = clone A")]
    replies = simulate(only: [], () => tasks.map_index(2, i => ask("tool-{i}", corrections[i])))
    expect replies.count(reply => reply == saved(1, 2)) == 1
    expect replies.count(reply => reply.contains(`"reason":"own_ancestor"`)) == 1
  })
}

test "whatever fails, a correction happens whole or not at all, and a confirmed one is kept" {
  with_server(() => {
    (before, after) = ("A; B = self A", "B; A = self B")
    expect ask("writer", upload(1, before)) == saved(1, 1)
    reply = simulate(() => ask("writer", correct(2, after)))

    // An upload is accepted only if it matches what's recorded.
    was_saved = ask("reader", upload(3, after)) == saved(3, 2)
    was_dropped = ask("reader", upload(4, before)) == saved(4, 1)
    expect was_saved or (was_dropped and reply != saved(2, 2))
  })
}

test "a correction has to give every parent, and null makes one unknown" {
  with_server(() => {
    (ace, bay) = (`{"name":"Ace","origin":"founder"}`, `{"name":"Bay","origin":"founder"}`)
    (dune, elm) = (`{"name":"Dune","origin":"cross"`, `{"name":"Elm","origin":"selfed"`)
    plants = [ace, bay, dune + `,"seed":"Ace"}`, elm + `,"parent":"Ace"}`]
    expect ask("tool", change(1, "upload", plants.join(","))) == saved(1, 1)

    expect ask("tool", change(1, "correct", dune + `,"pollen":"Bay"}`))
      == refused(1, "invalid", detail: `"plants[0].seed": is needed`)
    expect ask("tool", change(1, "correct", "{bay},{elm}}"))
      == refused(1, "invalid", detail: `"plants[1].parent": is needed`)
    expect ask("tool", change(1, "correct", dune + `,"seed":"Ace"}`))
      == refused(1, "invalid", detail: `"plants[0].pollen": is needed`)
    expect ask("tool", kinship(2, "Ace", "Dune"))
      .ends_with(`"1/4","unknown_parents":["Dune"],"revision":1}`)
    expect kinship_of("Ace", "Elm") == "1/2 at 1"

    expect ask("tool", change(1, "correct", dune + `,"seed":"Ace","pollen":"Bay"}`)) == saved(1, 2)
    expect ask("tool", kinship(2, "Ace", "Dune"))
      .ends_with(`"1/4","unknown_parents":[],"revision":2}`)
    expect ask("tool", change(1, "correct", dune + `,"seed":null,"pollen":"Bay"}`)) == saved(1, 3)
    expect ask("tool", kinship(2, "Ace", "Dune"))
      .ends_with(`"0/1","unknown_parents":["Dune"],"revision":3}`)
  })
}

test "a clone follows a correction of its source, and is separated by one of its own" {
  with_server(() => {
    expect ask("tool", upload(1, "A; B; F; C = A x B; C2 = clone C")) == saved(1, 1)
    expect ask("tool", correct(2, "C = A x F")) == saved(2, 2)
    expect kinship_of("C2", "F") == "1/4 at 2"
    request = search(3, ["C", "C2"], "1")
    expect ask("tool", request) == `{"reply":"done","id":3,"pairs":0,"revision":2}`

    expect ask("tool", correct(4, "C2 = A x B")) == saved(4, 3)
    expect send("tool", [request]) == [
      `{"reply":"pair","id":3,"a":"C","b":"C2","score":3.000000,"kinship":"1/8","has_unknown_parents":false}`,
      `{"reply":"done","id":3,"pairs":1,"revision":3}`,
    ]
  })
}

test "a refused correction leaves the answers as they were" {
  with_server(() => {
    expect ask("tool", upload(1, "A; B; C = A x B")) == saved(1, 1)
    before = ask("tool", kinship(2, "A", "C"))
    expect ask("tool", correct(3, "B = clone A; A = self C"))
      == refused(3, "own_ancestor", ["A", "C"])
    expect ask("tool", kinship(2, "A", "C")) == before
  })
}
