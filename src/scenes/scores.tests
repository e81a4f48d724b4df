// How scores are rounded, and which are refused.
import json
import server/scenarios
import ../client { as_written, ask, candidates, scored_search, send, upload }
import ../expected { closing, outline, saved }
import ../main { with_server }

with scenarios

const trial = "A; B; C; A2 = clone A; D = A x B; E = A x B"

// The pairs of a search that ends with `done`, each as in "A-B 14.000000".
fn scored_pairs(scores: Str, below: Str = "1/8") -> List<Text> {
  replies = send("tool", [scored_search(2, scores, below)])
  pairs = replies[..replies.size - 1]
  expect replies.last() == `{"reply":"done","id":2,"pairs":` + "{pairs.size}" + `,"revision":1}`
  pairs.map(line => {
    pair = json.parse(line)
    "{pair.at("a").text()}-{pair.at("b").text()} {pair.at("score").json()}"
  })
}

test "a computed score is rounded to six places, and a half goes away from zero" {
  with_server(() => {
    expect ask("tool", upload(1, trial)) == saved(1, 1)
    expect scored_pairs("A 7.333333333333333, B 6.666666666666667, C 0.30000000000000004")
      == ["A-B 14.000000", "A-C 7.633333", "B-C 6.966667"]
    for (scores, pair) in [
      ("A 0.0000005, B 0.0000025", "B-A 0.000004"),
      ("A -0.0000005, B 0", "B-A -0.000001"),
      ("A 0, B 0.00000049999999999999999999", "A-B 0.000000"),
      ("A -1e-400, B 1e-7", "A-B 0.000000"),
      ("A 1.2345678e2, B 5e-7", "A-B 123.456781"),
      ("A 1000000000.0000004, B 0", "A-B 1000000000.000000"),
    ] {
      expect scored_pairs(scores) == [pair]
    }
  })
}

test "scores that round alike keep the order of the request, among clones too" {
  with_server(() => {
    expect ask("tool", upload(1, trial)) == saved(1, 1)
    expect scored_pairs("A 1.0000001, B 1.0000004, C 0")
      == ["A-B 2.000000", "A-C 1.000000", "B-C 1.000000"]
    expect scored_pairs("A2 5.0000001, A 5.0000004, B 1") == ["A2-B 6.000000"]
  })
}

test "a score that is too large once rounded, or isn't a number, is refused with its candidate" {
  with_server(() => {
    expect ask("tool", upload(1, trial)) == saved(1, 1)
    for score in ["1000000000.0000005", "-1000000000.0000005", "1e999999999", `"7"`, "null"] {
      for at, scores in ["A {score}, B 0", "B 0, A {score}"] {
        replies = send("tool", [scored_search(2, scores)])
        expect outline(replies) == ["2 refused invalid"]
        expect json.parse(replies[0]).at("detail").text().contains("candidates[{at}].score")
      }
    }
  })
}

test "only scores are rounded" {
  with_server(() => {
    expect ask("tool", upload(1, trial)) == saved(1, 1)
    siblings = "D 0.3333333333, E 0.3333333333"
    expect scored_pairs(siblings, below: "0.25000001") == ["D-E 0.666666"]
    expect scored_pairs(siblings, below: "0.25").is_empty()

    fields = candidates("A 2, B 1", "1")
    expect outline(send("tool", [as_written(2, "search", fields + `,"count":1.0000001`)]))
      == ["2 refused invalid"]
    expect ask("tool", `{"id":2.0000001,"call":"search","pedigree":"rye",` + fields + `,"count":1}`)
      == closing("not_a_call")
  })
}
