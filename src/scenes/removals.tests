// Removing plants. restarts.tests has what that does to open calls.
import json
import tasks
import server/scenarios { kill, power_loss, start }
import ../client {
  as_written, ask, change, correct, kinship, kinship_of, plan, remove, search, send, upload,
}
import ../expected { outline, refused, saved }
import ../main { with_server }
import ./fixtures { the_four, with_tray }

with scenarios

test "every call treats a removed plant as one that was never uploaded" {
  with_tray(() => {
    expect ask("tool", remove(2, ["F"])) == saved(2, 2)
    for request in [
      kinship(3, "E", "F"),
      correct(3, "F"),
      correct(3, "D = clone F"),
      upload(3, "G = self F"),
      search(3, ["A", "F"], "1"),
      plan(3, the_four, `"crosses":1,"uses":1,"barred":[["A","F"]]`),
      remove(3, ["F"]),
    ] {
      expect ask("tool", request) == refused(3, "no_such_plant", ["F"])
    }

    expect kinship_of("E", "A") == "1/4 at 2"
  })
}

test "removing a clone leaves its source, and frees its name for any origin" {
  with_tray(() => {
    expect ask("tool", remove(2, ["A2", "D"])) == saved(2, 2)
    expect kinship_of("A", "E") == "1/4 at 2"
    expect ask("tool", upload(3, "A2 = B x C")) == saved(3, 3)
    expect kinship_of("A2", "A") == "0/1 at 3"
    expect kinship_of("A2", "E") == "1/8 at 3"
  })
}

test "a removal is refused for the first reason that applies, and takes none of its plants" {
  with_tray(() => {
    too_many = json.encode(List.filled_by(10_001, n => "P{n}"))
    for names in ["[]", `[""]`, `[{"name":"F"}]`, too_many] {
      for pedigree in ["rye", "fescue"] {
        request = as_written(2, "remove", `"plants":` + names, pedigree)
        expect outline(send("tool", [request])) == ["2 refused invalid"]
      }
    }

    expect outline(send("tool", [remove(2, ["F"], pedigree: "fescue")]))
      == ["2 refused no_such_pedigree"]
    for (request, reply) in [
      (remove(2, ["F", "Z", "Y"]), refused(2, "no_such_plant", ["Z"])),
      (remove(2, ["A", "A", "Z"]), refused(2, "no_such_plant", ["Z"])),
      (remove(2, ["F", "D", "F"]), refused(2, "listed_twice", ["F"])),
      (remove(2, ["A", "A"]), refused(2, "listed_twice", ["A"])),
      (remove(2, ["F", "B"]), refused(2, "still_needed", ["B", "E"])),
      (remove(2, ["E", "F", "A"]), refused(2, "still_needed", ["A", "A2"])),
    ] {
      expect ask("tool", request) == reply
    }

    expect kinship_of("E", "F") == "1/4 at 1"
  })
}

test "`still_needed` names the first plant that would stay, and its seed ahead of its pollen" {
  with_server(() => {
    expect ask("tool", upload(1, "A; B; Z = A x B; E = B x A")) == saved(1, 1)
    expect ask("tool", remove(2, ["A", "B"])) == refused(2, "still_needed", ["B", "E"])
  })
}

test "an old upload can't undo a correction, but brings a removed plant back as it gives it" {
  with_server(() => {
    first = upload(1, "A; X")
    expect send("tool", [first, correct(2, "X = self A")]) == [saved(1, 1), saved(2, 2)]
    expect ask("tool", first) == refused(1, "conflict", ["X"])
    expect send("tool", [remove(3, ["X"]), first]) == [saved(3, 3), saved(1, 4)]
    expect ask("tool", kinship(4, "A", "X"))
      == `{"reply":"kinship","id":4,"kinship":"0/1","unknown_parents":[],"revision":4}`
  })
}

test "a parent can go along with its offspring" {
  with_server(() => {
    expect ask("tool", upload(1, "Ace; Bay; Cove = Ace x Bay; Dune = Ace x ?")) == saved(1, 1)
    seedling = `{"name":"Dune S1","origin":"selfed","parent":"Dune"}`
    expect ask("tool", change(2, "upload", seedling)) == saved(2, 2)
    expect ask("tool", correct(4, "Dune = Ace x Bay")) == saved(4, 3)
    expect ask("tool", `{"id":8,"call":"remove","pedigree":"rye","plants":["Dune"]}`)
      == refused(8, "still_needed", ["Dune", "Dune S1"])
    expect ask("tool", `{"id":9,"call":"remove","pedigree":"rye","plants":["Dune","Dune S1"]}`)
      == saved(9, 4)
    expect ask("tool", `{"id":10,"call":"kinship","pedigree":"rye","a":"Cove","b":"Dune"}`)
      == refused(10, "no_such_plant", ["Dune"])
  })
}

test "a pedigree that's left empty still exists, and its revisions carry on" {
  with_server(() => {
    expect send("owner", [upload(1, "X"), remove(2, ["X"])]) == [saved(1, 1), saved(2, 2)]
    if each(false, true) { start([]) }
    expect ask("tool", kinship(3, "X", "X")) == refused(3, "no_such_plant", ["X"])
    expect ask("tool", upload(4, "X")) == saved(4, 3)
  })
}

test "a confirmed removal is kept through a crash" {
  with_tray(() => {
    expect ask("owner", remove(2, ["F"])) == saved(2, 2)
    if each(false, true) { power_loss() } else { kill() }
    start([])
    expect ask("tool", kinship(3, "E", "F")) == refused(3, "no_such_plant", ["F"])
    expect kinship_of("E", "A") == "1/4 at 2"
  })
}

test "whatever fails, a removal takes all of its plants or none, and a confirmed one is kept" {
  with_tray(() => {
    reply = simulate(() => ask("owner", remove(2, ["D", "F"])))
    left = ["D", "F"].map(name => outline(send("reader", [kinship(3, "A", name)])).join(""))
    was_saved = left == ["3 refused no_such_plant", "3 refused no_such_plant"]
    expect was_saved or (left == ["3 kinship", "3 kinship"] and reply != saved(2, 2))
    expect kinship_of("E", "A") == if was_saved { "1/4 at 2" } else { "1/4 at 1" }
  })
}

test "when one tool removes a plant as another removes it or breeds from it, one is refused" {
  with_tray(() => {
    (rival, if_rival_wins) = each(
      (remove(2, ["D"]), refused(2, "no_such_plant", ["D"])),
      (upload(2, "G = self D"), refused(2, "still_needed", ["D", "G"])),
      (correct(2, "C = clone D"), refused(2, "still_needed", ["D", "C"])),
    )

    requests = [remove(2, ["D"]), rival]
    replies = simulate(only: [], () => tasks.map_index(2, i => ask("tool-{i}", requests[i])))
    expect replies == [saved(2, 2), refused(2, "no_such_plant", ["D"])]
      or replies == [if_rival_wins, saved(2, 2)]
  })
}
