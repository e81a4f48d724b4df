// Pedigrees and calls that several files of scenes use.
import ../client { ask, cancel, kinship, plan, upload }
import ../expected { saved }
import ../main { with_server }
import ../samples { closed_population }

// ## Small pedigrees

pub const nursery = "A; B; C; Sister = A x B; Brother = A x B; Open = A x ?; Tiller = clone Sister"

pub const season = """
  A; B; C; D; X; A2 = clone A; E = A x B; F = B x A; G = C x A2; S = self A; U = B x ?; V = C x ?
  """

pub const the_four = "A 9, B 8, C 7, D 6"

pub fn with_season(scenario: fn()) {
  with_server(() => {
    expect ask("owner", upload(1, season)) == saved(1, 1)
    scenario()
  })
}

pub fn with_tray(scenario: fn()) {
  with_server(() => {
    expect ask("owner", upload(1, "A; B; C; D; A2 = clone A; E = A x B; F = B x A")) == saved(1, 1)
    scenario()
  })
}

// ## Calls that take many turns

// The second pedigree is wide enough for slow questions.
pub fn upload_population() {
  expect ask("owner", upload(1, closed_population(30, 30))) == saved(1, 1)
  expect ask("owner", upload(1, closed_population(150, 30), pedigree: "wide")) == saved(1, 1)
}

pub fn quick_question(id: Int) -> Text { kinship(id, "G1.0", "G1.1") }

pub fn medium_question(id: Int) -> Text { kinship(id, "G30.0", "G30.1") }

pub fn slow_question(id: Int) -> Text { kinship(id, "G30.0", "G30.1", pedigree: "wide") }

// Lines that do nothing, but let the calls before them have about a turn each.
pub fn interlude(lines: Size) -> List<Text> { List.filled(lines, cancel(999)) }

// The test runs once with each kind. They get well under way, but none has time to finish.
pub fn medium_or_slow_questions(count: Size) -> List<Text> {
  if each(false, true) {
    List.filled_by(count, id => slow_question(id)) + interlude(110 * count)
  } else {
    List.filled_by(count, id => medium_question(id)) + interlude(4 * count)
  }
}

// It needs the season and a population in one pedigree. It takes over a hundred turns, but no
// simulated time, so a script in test/ has most of a plan's restarts.
pub fn slow_plan(id: Int) -> Text {
  plan(id, "G30.0 4, G30.1 3, A 2, B 1", `"crosses":2,"uses":1`, below: "1")
}
