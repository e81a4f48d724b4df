// What a change does to the calls that are open.
import random
import tasks
import server/scenarios { set_disk_fault, wait, write_bytes }
import ../client { ask, correct, kinship, more, plan, remove, scored_search, search, send, upload }
import ../expected { after_last_restart, outline, progress, refused, saved }
import ../main { with_server }
import ../plant { Name }
import ../samples { random_pedigree, random_plant }
import ./fixtures { the_four, with_season, with_tray }

with scenarios

// Starts search 2 on the connection "slow", which reads nothing until the network is full. Returns
// the request, whose best pair is F0 and F1.
fn stall_a_search() -> Text {
  founders = List<Name>.filled_by(70, i => "F{i}")
  expect ask("owner", upload(1, founders.join("; "))) == saved(1, 1)
  request = search(2, founders, "1/4")
  expect write_bytes("slow", "{request}\n", 0s).bytes().is_empty()
  wait(1s)
  request
}

// ## Corrections

const two_families = """
  A; B; C; Mother = A x B; Cutting = clone Mother; X = Cutting x C; Y = self C; Z = self A;
  D; E; F; Aunt = A x ?; Child = X x ?
  """

// Leaves search 2 paused after the best pair of X, Y and Z, and search 3 after that of D, E and F.
fn open_two_searches() {
  expect ask("owner", upload(1, two_families)) == saved(1, 1)
  expect send("tool", [search(2, ["X", "Y", "Z"], "1/3", count: 1)])[0].contains(`"a":"X","b":"Y"`)
  expect outline(send("tool", [search(3, ["D", "E", "F"], "1/3", count: 1)]))
    == ["3 pair", "3 paused"]
}

test "correcting a candidate, a clone or an ancestor restarts only the search that rests on it" {
  with_server(() => {
    open_two_searches()
    correction = each("X = self C", "Cutting = clone C", "Mother = C x B", "B = clone C")
    expect ask("owner", correct(4, correction)) == saved(4, 2)

    replies = send("tool", [])
    expect outline(replies) == ["2 restarted", "2 pair", "2 paused"]
    expect replies[1].contains(`"a":"X","b":"Z"`)
    expect replies[2] == `{"reply":"paused","id":2,"pairs":1,"revision":2}`

    rest = send("tool", [more(3, 2)])
    expect outline(rest) == ["3 pair", "3 pair", "3 done"]
    expect rest[2] == `{"reply":"done","id":3,"pairs":3,"revision":2}`
  })
}

test "a search that restarts sends as many pairs as it has been asked for in all" {
  with_server(() => {
    expect ask("owner", upload(1, "A; B; C; D")) == saved(1, 1)
    request = scored_search(2, "A 8, B 4, C 2, D 1", "1/4", count: 1)
    expect progress(send("tool", [request])) == ["A-B", "paused 1 at 1"]
    expect progress(send("tool", [more(2, 2)])) == ["A-C", "A-D", "paused 3 at 1"]

    expect ask("owner", correct(3, "B = self A")) == saved(3, 2)
    expect progress(send("tool", [])) == ["restarted", "A-C", "A-D", "B-C", "paused 3 at 2"]
    expect progress(send("tool", [more(2, 2)])) == ["B-D", "C-D", "done 5 at 2"]
  })
}

test "no other change restarts a search" {
  with_server(() => {
    open_two_searches()
    for (request, reply) in [
      (correct(4, "Aunt = A x B; Child = X x Y"), "4 saved"),
      (upload(5, "New = X x D"), "5 saved"),
      (correct(6, "Mother = A x B"), "6 saved"),
      (correct(7, "A = self X"), "7 refused own_ancestor"),
      (upload(8, "A; C", pedigree: "ryegrass"), "8 saved"),
      (correct(9, "A = self C", pedigree: "ryegrass"), "9 saved"),
    ] {
      expect outline(send("tool", [request])) == [reply]
    }

    expect outline(send("tool", [more(2, 2)])) == ["2 pair", "2 pair", "2 done"]
  })
}

test "a search that is waiting for a slow reader restarts, and holds up nobody else" {
  with_server(() => {
    request = stall_a_search()
    expect ask("owner", correct(3, "F1 = self F0")) == saved(3, 2)
    expect ask("owner", kinship(4, "F0", "F1")).contains(`"kinship":"1/2"`)

    replies = send("slow", [])
    expect replies[0].contains(`"a":"F0","b":"F1"`)
    expect after_last_restart(replies, 2) == send("owner", [request])
  })
}

test "a search that races with corrections from several tools ends up as a new one would" {
  with_server(() => {
    var rng = random.new(each(1, 2, 3))
    candidates = List<Name>.filled_by(8, i => "P{12 + i}")
    corrections = [5, 9, 13].map(number => correct(3, random_plant(edit rng, number)))
    expect ask("owner", upload(1, random_pedigree(1, 20))) == saved(1, 1)
    request = search(2, candidates, "1/2", count: 6)
    (replies, _) = simulate(
      only: [],
      () => tasks.all(
        () => send("tool", [request]),
        () => tasks.map_index(3, i => ask("corrector-{i}", corrections[i])),
      ),
    )

    kept = after_last_restart(replies + send("tool", []), 2)
    expect kept.size == 7
    expect kept[..6] == send("owner", [request])[..6]
  })
}

test "an answer that arrives after a correction's confirmation has the new parentage" {
  with_server(() => {
    expect ask("owner", upload(1, "A; B")) == saved(1, 1)
    replies =
      simulate(only: [], () => send("tool", [kinship(2, "A", "B"), correct(3, "B = clone A")]))
    expect replies == [
      `{"reply":"kinship","id":2,"kinship":"0/1","unknown_parents":[],"revision":1}`,
      saved(3, 2),
    ]
      or after_last_restart(replies, 2)
        == [`{"reply":"kinship","id":2,"kinship":"1/2","unknown_parents":[],"revision":2}`]
  })
}

test "a plan or a `cannot_fix` that arrives after a correction's confirmation has the new parentage" {
  with_season(() => {
    (fields, old_reply, new_reply) = each(
      (`"barred":[["X","B"]]`, `{"a":"A","b":"B",`, `{"a":"A","b":"C",`),
      (`"fixed":[["X","B"]]`, "not_a_candidate", `{"a":"A","b":"B",`),
    )

    request = plan(2, the_four, `"crosses":2,"uses":1,` + fields)
    before = ask("tool", request)
    replies = simulate(only: [], () => send("tool", [request, correct(3, "X = clone A")]))
    after = ask("tool", request)
    expect before.contains(old_reply) and after.contains(new_reply)
    expect after.ends_with(`"group_kinship":"1/8","unknown_parents":[],"revision":2}`)
    expect replies == [before, saved(3, 2)] or after_last_restart(replies, 2) == [after]
  })
}

// ## Removals

// Leaves a search of this plant, B and C paused after its best pair.
fn pause_search(id: Int, best: Str) {
  request = scored_search(id, "{best} 9, B 8, C 7", count: 1)
  expect outline(send("tool", [request])) == ["{id} pair", "{id} paused"]
}

test "a removal restarts only the search that has the plant, which is then refused" {
  with_tray(() => {
    pause_search(2, "D")
    pause_search(3, "A")
    expect ask("owner", remove(4, each(["D"], ["A2", "D", "E"]))) == saved(4, 2)
    expect send("tool", []) == [`{"reply":"restarted","id":2}`, refused(2, "no_such_plant", ["D"])]
    expect send("tool", [more(3, 10)]) == [
      `{"reply":"pair","id":3,"a":"A","b":"C","score":16.000000,"kinship":"0/1","has_unknown_parents":false}`,
      `{"reply":"pair","id":3,"a":"B","b":"C","score":15.000000,"kinship":"0/1","has_unknown_parents":false}`,
      `{"reply":"done","id":3,"pairs":3,"revision":2}`,
    ]
  })
}

test "a search that's waiting for a slow reader restarts, though its plant is back by then" {
  with_server(() => {
    request = stall_a_search()
    expect ask("owner", remove(3, ["F1"])) == saved(3, 2)
    expect ask("owner", upload(4, each("F1", "F1 = self F0"))) == saved(4, 3)

    replies = send("slow", [])
    expect outline(replies).count(reply => reply == "2 restarted") == 1
    expect after_last_restart(replies, 2) == send("owner", [request])
  })
}

test "a search of a plant that was uploaded again restarts only for its next removal" {
  with_tray(() => {
    expect send("owner", [remove(2, ["D"]), upload(3, "D")]) == [saved(2, 2), saved(3, 3)]
    pause_search(2, "D")
    expect send("tool", [remove(4, ["F"])]) == [saved(4, 4)]
    expect ask("owner", remove(5, ["D"])) == saved(5, 5)
    expect outline(send("tool", [])) == ["2 restarted", "2 refused no_such_plant"]
  })
}

test "a removal that the disk has no room for restarts nothing, then or later" {
  with_tray(() => {
    pause_search(2, "D")
    set_disk_fault(:full)
    expect outline(send("tool", [remove(3, ["D"])])) == ["3 refused unavailable"]
    set_disk_fault(:ok)
    expect send("tool", [remove(4, ["F"])]) == [saved(4, 2)]
    expect outline(send("tool", [more(2, 10)])) == ["2 pair", "2 pair", "2 done"]
  })
}

test "no answer has a plant after its removal is confirmed" {
  with_tray(() => {
    request = each(
      kinship(2, "A", "D"),
      scored_search(2, the_four),
      plan(2, the_four, `"crosses":2,"uses":1`),
    )

    replies = outline(simulate(only: [], () => send("tool", [request, remove(3, ["D"])])))
    confirmed = replies.find("3 saved") else panic("the removal wasn't saved")
    expect replies[confirmed + 1..].all(reply => reply is "2 restarted" | "2 refused no_such_plant")
    expect replies.count(
      reply => reply is "2 kinship" | "2 done" | "2 plan" | "2 refused no_such_plant"
    ) == 1
  })
}
