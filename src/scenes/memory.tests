// Calls that are given little memory. A simulated server has no limit as a whole, so the scripts in
// test/ have the rest.
import sim
import server/scenarios { start }
import ../client { ask, kinship, plan, search, send, upload }
import ../expected { outline, saved }
import ../main { with_call_memory, with_server }
import ../plant { Name }
import ../samples { closed_population, mixed_population }
import ./fixtures { quick_question, season, slow_plan, the_four }

with scenarios

test "a call that needs too much memory is refused, and the others carry on" {
  sim.allow_panics(1)
  with_call_memory(1, () => {
    expect ask("owner", upload(1, closed_population(100, 30))) == saved(1, 1)
    expect outline(send("tool", [kinship(1, "G30.0", "G30.1")])) == ["1 refused too_large"]
    expect outline(send("tool", [quick_question(2)])) == ["2 kinship"]
  })
}

test "a search of many inbred lines doesn't run out of memory" {
  with_call_memory(2, () => {
    var entries = List.filled_by(150, line => "S0.{line}")
    for parents in 0..6 {
      for line in 0..150 {
        entries.push("S{parents + 1}.{line} = self S{parents}.{line}")
      }
    }

    expect ask("tool", upload(1, entries.join("; "))) == saved(1, 1)
    lines = List<Name>.filled_by(150, line => "S6.{line}")
    expect outline(send("tool", [search(2, lines, "0")])) == ["2 done"]
  })
}

test "a search of any shallow pedigree gives the same pairs, however little memory it has" (
  seed: u64,
) {
  with_server(() => {
    (width, generations) = (120, 2 + Sim.below(3))
    expect ask("tool", upload(1, mixed_population(seed, width, generations))) == saved(1, 1)
    request = search(2, List<Name>.filled_by(width, i => "G{generations}.{i}"), "1/8")
    with_plenty = send("tool", [request])
    expect outline(with_plenty.last_items(1)) == ["2 done"]

    start(["--port", "8090", "--call-memory", "1"])
    expect send("frugal", [request]) == with_plenty
  })
}

test "a plan of a shallow pedigree is the same, however little memory it has" (seed: u64) {
  with_server(() => {
    (width, generations) = (120, 2 + Sim.below(3))
    expect ask("tool", upload(1, mixed_population(seed, width, generations))) == saved(1, 1)
    scores = List.filled_by(width, i => "G{generations}.{i} {i % 7}").join(", ")
    request = plan(2, scores, `"crosses":200,"uses":4`, below: each("1/8", "0"))
    with_plenty = send("tool", [request])
    expect outline(with_plenty) == ["2 plan"]

    start(["--port", "8090", "--call-memory", "1"])
    expect send("frugal", [request]) == with_plenty
  })
}

test "a plan that needs too much memory is refused" {
  sim.allow_panics(1)
  with_call_memory(1, () => {
    expect ask("owner", upload(1, "{season}; {closed_population(100, 30)}")) == saved(1, 1)
    expect outline(send("tool", [slow_plan(1)])) == ["1 refused too_large"]
    expect outline(send("tool", [plan(2, the_four, `"crosses":2,"uses":1`)])) == ["2 plan"]
  })
}
