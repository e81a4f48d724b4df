// Many calls at once: which pass which, how many may run, and canceling them.
import sim
import tasks
import server/scenarios
import ../client { ask, cancel, correct, kinship, more, plan, search, send, upload }
import ../expected { outline, saved }
import ../main { with_server }
import ../plant { Name }
import ../samples { closed_population, line_of_clones }
import ./fixtures {
  interlude, medium_or_slow_questions, medium_question, quick_question, slow_plan, slow_question,
  the_four, upload_population, with_season,
}

with scenarios

fn slow_search(id: Int, pedigree: Str) -> Text {
  search(id, List<Name>.filled_by(30, i => "G30.{i}"), "0", pedigree: pedigree)
}

test "a call sees the changes that were sent ahead of it" {
  with_server(() => {
    replies = send("tool", [upload(1, "A; B"), correct(2, "B = clone A"), kinship(3, "A", "B")])
    expect outline(replies) == ["1 saved", "2 saved", "3 kinship"]
    expect replies[2].contains(`"kinship":"1/2"`)
  })
}

test "a quick question passes a medium or slow one" {
  with_server(() => {
    upload_population()
    expect outline(send("tool", medium_or_slow_questions(1) + [quick_question(1)]))
      == ["1 kinship", "0 kinship"]
  })
}

test "a quick question passes as many searches as a connection may have" {
  with_server(() => {
    upload_population()
    searches = List.filled_by(17, id => slow_search(id, pedigree: "rye"))
    replies = outline(send("tool", searches + [quick_question(17)]))
    expect replies[..2] == ["16 refused too_many_calls", "17 kinship"]
    expect replies[2..].sorted() == List.filled_by(16, id => "{id} done").sorted()
  })
}

test "a quick question passes medium or slow ones that are waiting in line" {
  set_time_limit(120s)
  with_server(() => {
    upload_population()
    questions = medium_or_slow_questions(12)
    quick = each(quick_question(12), kinship(12, "G7.0", "G7.1"))  // tiny, or near the limit
    replies = outline(send("tool", questions + [quick]))
    expect replies[0] == "12 kinship"
    expect replies[1..].sorted() == List.filled_by(12, id => "{id} kinship").sorted()
  })
}

test "a quick question passes a search while medium or slow questions are running" {
  with_server(() => {
    upload_population()
    questions = medium_or_slow_questions(8)
    long = search(8, List<Name>.filled_by(30, i => "G15.{i}"), "0")
    quick = kinship(9, "G7.0", "G7.1")
    expect outline(send("tool", questions + [long, quick]))[0] == "9 kinship"
  })
}

test "a question passes all slow calls up to ten times the quick limits, and not beyond" {
  set_time_limit(120s)
  with_server(() => {
    upload_population()
    expect ask("owner", upload(1, line_of_clones(10_000))) == saved(1, 2)
    expect ask("owner", upload(1, "C10001 = clone C10000")) == saved(1, 3)

    // The searches get turns meanwhile, and one by itself would end during the others' tries.
    slow = List.filled_by(8, id => slow_question(id))
      + List.filled_by(4, at => slow_search(8 + at, pedigree: "wide"))
    medium = [
      medium_question(20),
      kinship(21, "C1", "C10000"),
      kinship(22, "G12.0", "G12.1", pedigree: "wide"),  // 149,000 steps
    ]

    beyond = [
      kinship(30, "C1", "C10001"),
      kinship(31, "G13.0", "G13.1", pedigree: "wide"),  // 193,000 steps
    ]

    replies = send("tool", slow + beyond + medium)
    expect replies[..3].sorted() == medium.map(question => ask("owner", question))
    for question in beyond { expect replies[4..].has(ask("owner", question)) }
  })
}

test "a connection's burst of medium tries gets as many turns as another's single one" {
  set_time_limit(120s)
  with_server(() => {
    upload_population()
    sim.set_max_delay(0ms)
    burst = List.filled_by(8, id => slow_question(id))

    // The question needs about 20 turns, and the cancel shows how many had passed by its end.
    for (turns, reply) in [(30, "1 canceled"), (60, "1 kinship")] {
      (_, replies) = tasks.all(
        () => send("busy", burst),
        () => send("tool", [medium_question(1)] + interlude(turns) + [cancel(1)]),
      )
      expect outline(replies) == [reply]
    }
  })
}

test "eight slow questions run at a time, and no more" {
  set_time_limit(120s)
  with_server(() => {
    upload_population()
    less_slow = kinship(9, "G13.0", "G13.1", pedigree: "wide")
    for (ahead, passes) in [(7, true), (8, false)] {
      questions = List.filled_by(ahead, id => slow_question(id))
      expect (outline(send("tool", questions + [less_slow]))[0] == "9 kinship") == passes
    }
  })
}

test "searches together get no more of the core than a slow question does" {
  with_server(() => {
    upload_population()
    candidates = List<Name>.filled_by(30, i => "G20.{i}")  // Each is less work than the question.
    searches = List.filled_by(8, id => search(id, candidates, "0", pedigree: "wide"))
    expect outline(send("tool", searches + [slow_question(8)]))[0] == "8 kinship"
  })
}

test "kinship questions that wait in line are answered in turn, or can be canceled there" {
  set_time_limit(120s)
  with_server(() => {
    upload_population()
    questions = medium_or_slow_questions(12)
    replies = outline(send("tool", questions + [cancel(11)]))
    expect replies[0] == "11 canceled"
    expect replies[1..].sorted() == List.filled_by(11, id => "{id} kinship").sorted()
  })
}

test "a canceled call ends, and frees its id" {
  with_server(() => {
    upload_population()
    expect send("tool", medium_or_slow_questions(1) + [cancel(0)])
      == [`{"reply":"canceled","id":0}`]
    expect outline(send("tool", [cancel(0), quick_question(0)])) == ["0 kinship"]
  })
}

// ## Plans

fn with_season_and_population(scenario: fn()) {
  with_season(() => {
    expect ask("owner", upload(1, closed_population(80, 30))) == saved(1, 2)
    scenario()
  })
}

test "a plan counts among a connection's searches" {
  with_season_and_population(() => {
    paused = List.filled_by(15, id => search(id, ["A", "B", "C"], "1", count: 1))
    expect outline(send("tool", paused)).count(reply => reply.ends_with("paused")) == 15
    expect outline(send("tool", [slow_plan(20), search(21, [], "1")]))
      == ["21 refused too_many_calls", "20 plan"]

    expect outline(send("tool", [search(15, ["A", "B", "C"], "1", count: 1)]))
      == ["15 pair", "15 paused"]
    expect outline(send("tool", [plan(20, the_four, `"crosses":2,"uses":1`)]))
      == ["20 refused too_many_calls"]
  })
}

test "a question passes a plan, which can be canceled, and ignores `more`" {
  with_season_and_population(() => {
    under_way = [slow_plan(1)] + interlude(10) + [more(1, 1)]
    expect outline(send("tool", under_way + [kinship(2, "A", "B")] + interlude(10) + [cancel(1)]))
      == ["2 kinship", "1 canceled"]

    medium = kinship(2, "G12.0", "G12.1")
    replies = send("tool", under_way + [medium])
    expect outline(replies) == ["2 kinship", "1 plan"]
    expect replies[1] == ask("owner", slow_plan(1))
  })
}
