// The crosses that a plan takes, and why one is refused.
import json
import server/scenarios
import ../client { ask, correct, plan, scored_search, send, upload }
import ../expected { outline, refused, saved }
import ../main { with_server }
import ../plant { Name }
import ./fixtures { the_four, with_season }

with scenarios

// Asks for a plan, and gives each cross as in "A-B 17.000000 0/1", with a "?" if it's flagged. What
// the reply says of the whole plan comes last.
fn planned(scores: Str, fields: Str, below: Str = "1/8") -> List<Text> {
  reply = json.parse(ask("tool", plan(2, scores, fields, below)))
  crosses = reply.at("crosses").list(cross => {
    pair = "{cross.at("a").text()}-{cross.at("b").text()}"
    flag = if cross.at("has_unknown_parents").bool() { "?" } else { "" }
    "{pair} {cross.at("score").json()} {cross.at("kinship").text()}{flag}"
  })

  whole = "missing {reply.at("missing").int()}, group {reply.at("group_kinship").text()}"
  unknown = reply.at("unknown_parents").list(name => ", {name.text()}?").join("")
  crosses + [whole + unknown]
}

fn fixing(pairs: Str) -> Text {
  fields = `"crosses":2,"uses":1,"family_uses":1,"barred":[["C","B"]],"fixed":` + pairs
  plan(2, "A 9, B 8, C 7, E 6, G 5", fields, below: "1/4")
}

test "a plan takes the best pairs that keep within the plants' uses, and may be short" {
  with_season(() => {
    expect ask("tool", plan(2, the_four, `"crosses":2,"uses":1`))
      == `{"reply":"plan","id":2,`
        + `"crosses":[{"a":"A","b":"B","score":17.000000,"kinship":"0/1","has_unknown_parents":false},`
        + `{"a":"C","b":"D","score":13.000000,"kinship":"0/1","has_unknown_parents":false}],`
        + `"missing":0,"group_kinship":"1/8","unknown_parents":[],"revision":1}`
    expect planned(the_four, `"crosses":4,"uses":2`)
      == ["A-B 17.000000 0/1", "A-C 16.000000 0/1", "B-C 15.000000 0/1", "missing 1, group 1/6"]
    expect ask("tool", plan(2, the_four, `"crosses":2,"uses":1`, below: "0"))
      == `{"reply":"plan","id":2,"crosses":[],"missing":2,"group_kinship":null,`
        + `"unknown_parents":[],"revision":1}`
  })
}

test "a plan undoes no choice, so it may be short where another is full" {
  with_season(() => {
    (scores, fields) = ("A 9, X 8, B 7, E 6", `"crosses":2,"uses":1`)
    expect planned(scores, fields) == ["A-X 17.000000 0/1", "missing 1, group 1/4"]
    expect planned(scores, fields + `,"fixed":[["E","X"]]`)
      == ["X-E 14.000000 0/1", "A-B 16.000000 0/1", "missing 0, group 3/16"]
  })
}

test "clones share their uses, and the lowest of their own replaces the plan's" {
  with_season(() => {
    expect planned("A 9 uses 1, A2 10 uses 3, B 8, C 7, D 6 uses 0", `"crosses":3,"uses":2`)
      == ["A2-B 18.000000 0/1", "B-C 15.000000 0/1", "missing 1, group 3/16"]
    expect planned("A 9 uses 3, A2 10, B 8, C 7, D 6", `"crosses":3,"uses":1`)
      == ["A2-B 18.000000 0/1", "A2-C 17.000000 0/1", "A2-D 16.000000 0/1", "missing 0, group 1/6"]
  })
}

test "a plan keeps within each family's places" {
  with_season(() => {
    (scores, fields) = ("E 9, F 8, G 7, S 6, U 5, V 4, D 3", `"crosses":3,"uses":1`)
    expect planned(scores, fields, below: "1/2") == [
      "E-F 17.000000 1/4",
      "G-S 13.000000 1/4",
      "U-V 9.000000 0/1?",
      "missing 0, group 13/72, U?, V?",
    ]
    expect planned(scores, fields + `,"family_uses":2`, below: "1/2")
      == ["E-F 17.000000 1/4", "V-D 7.000000 0/1?", "missing 1, group 5/32, V?"]
    expect planned(scores, fields + `,"family_uses":1`, below: "1/2")
      == ["E-V 13.000000 0/1?", "missing 2, group 1/4, V?"]
  })
}

test "an unknown parent makes no family, and a parent that's there twice makes one" {
  with_season(() => {
    fields = `"crosses":1,"uses":1,"family_uses":1`
    expect planned("U 5, V 4", fields, below: "1/2")
      == ["U-V 9.000000 0/1?", "missing 0, group 1/4, U?, V?"]
    expect planned("S 6, D 3", fields, below: "1/2")
      == ["S-D 9.000000 0/1", "missing 0, group 5/16"]

    expect ask("owner", upload(1, "Stray = self ?; Twins = A x A2")) == saved(1, 2)
    expect planned("Stray 2, B 1, C 0", `"crosses":2,"uses":2,"family_uses":1`)
      == ["Stray-B 3.000000 0/1?", "Stray-C 2.000000 0/1?", "missing 0, group 1/4, Stray?"]
    expect planned("Twins 9, B 2, C 1, D 0", `"crosses":3,"uses":3,"family_uses":2`) == [
      "Twins-B 11.000000 0/1",
      "Twins-C 10.000000 0/1",
      "B-C 3.000000 0/1",
      "missing 0, group 7/36",
    ]
  })
}

test "a plan names the unknown parents behind its own crosses, and no others" {
  with_season(() => {
    expect ask("owner", upload(1, "W = V x D; W2 = clone W; Y = A x ?")) == saved(1, 2)
    expect planned("W2 9, A 8, U 1", `"crosses":1,"uses":1,"barred":[["Y","A"]]`)
      == ["W2-A 17.000000 0/1?", "missing 0, group 1/4, V?"]
  })
}

test "a barred pair is left out, either way round and under any clone's name" {
  with_season(() => {
    fields = `"crosses":2,"uses":1,"barred":`
    expect planned(the_four, fields + each(`[["A","B"]]`, `[["B","A2"],["A","B"]]`))
      == ["A-C 16.000000 0/1", "B-D 14.000000 0/1", "missing 0, group 1/8"]
    expect planned(the_four, fields + each(`[["X","B"],["A","A2"]]`, "null"))
      == ["A-B 17.000000 0/1", "C-D 13.000000 0/1", "missing 0, group 1/8"]
    expect ask("tool", plan(2, the_four, fields + `[["A","Z"]]`))
      == refused(2, "no_such_plant", ["Z"])

    expect ask("owner", correct(3, "X = clone A")) == saved(3, 2)
    expect planned(the_four, fields + `[["X","B"]]`)
      == ["A-C 16.000000 0/1", "B-D 14.000000 0/1", "missing 0, group 1/8"]
  })
}

test "fixed crosses come first, as a search would give them, and count toward the limits" {
  with_season(() => {
    fields = `"crosses":3,"uses":2,"fixed":[["D","A2"]],"barred":[["B","A2"],["E","F"],["C","C"]]`
    expect planned(the_four, fields)
      == ["A-D 15.000000 0/1", "A-C 16.000000 0/1", "B-C 15.000000 0/1", "missing 0, group 5/36"]
    expect planned(the_four, `"crosses":3,"uses":3,"fixed":[["D","C"],["B","A"]]`)
      == ["C-D 13.000000 0/1", "A-B 17.000000 0/1", "A-C 16.000000 0/1", "missing 0, group 5/36"]
  })
}

test "the first fixed cross that can't be taken refuses the plan, for the first reason" {
  with_season(() => {
    for (fixed, a, b, detail) in [
      (`[["A","D"]]`, "A", "D", "not_a_candidate"),
      (`[["A2","A"]]`, "A2", "A", "same_plant"),
      (`[["E","A"]]`, "E", "A", "too_related"),
      (`[["B","C"]]`, "B", "C", "barred"),
      (`[["A","B"],["B","A2"]]`, "B", "A2", "repeated"),
      (`[["A","B"],["C","A2"]]`, "C", "A2", "uses"),
      (`[["G","E"]]`, "G", "E", "family_uses"),
      (`[["D","D"]]`, "D", "D", "not_a_candidate"),
      (`[["A","B"],["E","A"]]`, "E", "A", "too_related"),
      (`[["A","B"],["B","C"]]`, "B", "C", "barred"),
      (`[["E","C"],["E","G"]]`, "E", "G", "uses"),
      (`[["G","E"],["A","D"]]`, "G", "E", "family_uses"),
    ] {
      expect ask("tool", fixing(fixed)) == refused(2, "cannot_fix", [Name(a), Name(b)], detail)
    }
  })
}

test "fixed crosses that are unrecorded, malformed or too many are refused before any is tried" {
  with_season(() => {
    for fixed in [`[["A","Z"]]`, `[["A","D"],["A","Z"]]`] {
      expect ask("tool", fixing(fixed)) == refused(2, "no_such_plant", ["Z"])
    }

    for fixed in [`[["A","B"],["C","E"],["G","A"]]`, `[["A","B","C"]]`, `["A","B"]`] {
      expect outline(send("tool", [fixing(fixed)])) == ["2 refused invalid"]
    }
  })
}

test "a plan is refused for an unrecorded candidate, then a fixed plant, and then a barred one" {
  with_server(() => {
    expect ask("tool", upload(1, "A; B; Z = A x B; E = B x A")) == saved(1, 1)
    (barring, fixing_too) = (`"crosses":1,"uses":1,"barred":[["A","P"]]`, `,"fixed":[["A","Q"]]`)
    for (request, unrecorded) in [
      (plan(2, "A 2, R 1", barring + fixing_too), "R"),
      (plan(2, "A 2, B 1", barring + fixing_too), "Q"),
      (plan(2, "A 2, B 1", barring), "P"),
    ] {
      expect ask("tool", request) == refused(2, "no_such_plant", [Name(unrecorded)])
    }
  })
}

test "a plan is refused wherever a search would be" {
  with_season(() => {
    for (scores, below, pedigree, reason) in [
      ("A 1, B 1, A 1", "1", "rye", "listed_twice"),
      ("A 1, Z 1", "1", "rye", "no_such_plant"),
      ("A 1, B 1", "1", "fescue", "no_such_pedigree"),
      ("A 1, B 1", "12.5", "rye", "invalid"),
      ("A 1, B 1e10", "1", "rye", "invalid"),
    ] {
      request = plan(2, scores, `"crosses":1,"uses":1`, below, pedigree: pedigree)
      expect outline(send("tool", [request])) == ["2 refused {reason}"]
      expect ask("tool", request)
        == ask("tool", scored_search(2, scores, below, pedigree: pedigree))
    }
  })
}
