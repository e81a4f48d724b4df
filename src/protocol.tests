import big { Integer, Nat }
import sim
import ./client { change, fields_of, plan, scored_search }
import ./samples { plants, random_pedigree }

fn problem(line: Str) -> Text {
  _ = parse_request(line) catch refusal { return refusal.detail else "no detail" }
  "accepted"
}

test "each kind of origin is read, and a parent that is null or left out is unknown" {
  for (text, expected) in [
    (`{"name":"A","origin":"founder"}`, "A"),
    (`{"name":"A","origin":"cross","seed":"B","pollen":"C"}`, "A = B x C"),
    (`{"name":"A","origin":"cross","seed":"B","pollen":null}`, "A = B x ?"),
    (`{"pollen":"C","origin":"cross","name":"A"}`, "A = ? x C"),
    (`{"name":"A","origin":"selfed","parent":"B"}`, "A = self B"),
    (`{"name":"A","origin":"clone","source":"B"}`, "A = clone B"),
  ] {
    expect parse_request(change(1, "upload", text))
      == :upload(Upload { pedigree: "rye", plants: plants(expected) })
  }
}

test "a malformed upload is told which field is wrong" {
  for (plant, field) in [
    (`{"name":"A","origin":"cross","seed":"B","polen":"C"}`, "plants[0].polen"),
    (`{"name":"A","origin":"founder","seed":"B"}`, "plants[0].seed"),
    (`{"name":"","origin":"founder"}`, "plants[0].name"),
    (`{"name":"A","origin":"clone"}`, "plants[0].source"),
    ("", "plants"),
  ] {
    expect problem(change(1, "upload", plant)).starts_with(json.quote(field))
  }
}

test "a correction means just what it lists, and is refused for the first field that it lacks" (
  seed: u64,
) {
  meant = plants(random_pedigree(seed, 8))
  var written = List<Text>(), lacking = List<Text>()
  for at, plant in meant {
    var object = json.object().put("name", plant.name)
    for (field, value) in fields_of(plant.origin.value) {
      if field != "origin" and Sim.below(12) == 0 {
        lacking.push("plants[{at}].{field}")
      } else {
        object = object.put(field, value)
      }
    }

    written.push(object.finish())
  }

  line = change(1, "correct", written.join(","))
  if lacking.first() is some(field) {
    expect problem(line) == "{json.quote(field)}: is needed"
  } else {
    :correct(correction) = parse_request(line) else panic("it was sent as a correction")
    expect correction.plants.map(corrected => corrected.plant()) == meant
  }
}

test "a call needs an id that any JSON reader can hold" {
  expect parse_id(`{"call":"nonsense","id":7}`) == 7
  expect parse_id(each("", "HELLO", `{}`, `{"id":-1}`, `{"id":9007199254740992}`)) is none
}

test "no line makes the parser panic" (line: List<u8>) {
  if parse_id(line) is none {
    expect parse_request(line) fails Refusal { reason: :invalid, .. }
  }
}

// ## Plans

fn barring(pairs: Size) -> Text {
  `"crosses":1,"uses":1,"barred":` + json.encode(List.filled(pairs, ("A", "B")))
}

test "a plan's numbers may be at their limits" {
  expect problem(plan(1, "A 1", barring(each(0, 10_000)))) == "accepted"
  expect problem(plan(1, "A 1 uses 0, B 1 uses null", `"crosses":1,"uses":1`)) == "accepted"
  expect problem(plan(1, "A 1 uses 1000", `"crosses":1000,"uses":1000,"family_uses":2000`))
    == "accepted"
}

test "a malformed plan is told which field is wrong" {
  for (scores, fields, field) in [
    ("A 1", `"crosses":0,"uses":1`, "crosses"),
    ("A 1", `"crosses":1001,"uses":1`, "crosses"),
    ("A 1", `"uses":1`, "crosses"),
    ("A 1", `"crosses":1`, "uses"),
    ("A 1", `"crosses":1,"uses":0`, "uses"),
    ("A 1", `"crosses":1,"uses":1001`, "uses"),
    ("A 1", `"crosses":1,"uses":1,"count":1`, "count"),
    ("A 1", `"crosses":1,"uses":1,"family_uses":0`, "family_uses"),
    ("A 1", `"crosses":1,"uses":1,"family_uses":2001`, "family_uses"),
    ("A 1", `"crosses":1,"uses":1,"barred":[["A","B","C"]]`, "barred[0][2]"),
    ("A 1", `"crosses":1,"uses":1,"barred":[["A","B"],["A"]]`, "barred[1]"),
    ("A 1", `"crosses":1,"uses":1,"barred":[["A",""]]`, "barred[0][1]"),
    ("A 1", barring(10_001), "barred"),
    ("A 1 uses -1", `"crosses":1,"uses":1`, "candidates[0].uses"),
    ("A 1, B 1 uses 1001", `"crosses":1,"uses":1`, "candidates[1].uses"),
  ] {
    expect problem(plan(1, scores, fields)).starts_with(json.quote(field))
  }
}

test "a plan may have as many fixed pairs as crosses, and no more" {
  fixed = `"uses":1,"fixed":[["A","B"],["C","D"]]`
  expect problem(plan(1, "A 1", `"crosses":2,` + fixed)) == "accepted"
  expect problem(plan(1, "A 1", `"crosses":1,` + fixed)) == "has more fixed pairs than crosses"
}

test "a search's candidate can't have uses" {
  expect problem(scored_search(1, "A 1 uses 1")).starts_with(`"candidates[0].uses"`)
}

// ## Scores

// In millionths, or none if the search is refused.
fn score_read_from(text: Str) -> Int? {
  request = parse_request(scored_search(1, "A {text}")) catch Refusal { reason: :invalid, .. } {
    return none
  }

  :search(question) = request else panic("it was sent as a search")
  question.candidates[0].score.units
}

// What `digits` times 10^`power` should count as, worked out by long division.
fn nearest_millionths(digits: Str, power: Int) -> Int? {
  ten_to = Nat.from_u64(10).pow((power + 6).abs()).to_integer()
  number = Integer.parse_decimal(digits) else panic("a test has malformed digits")
  nearest = if power + 6 >= 0 {
    number.mul(ten_to)
  } else {
    try number.div_rounded(ten_to, :half_up)
  }

  units = try nearest.to_int()
  if -1_000_000_000_000_000 <= units <= 1_000_000_000_000_000 { units } else { none }
}

// Runs of these make halves, near misses and long carries likely.
fn some_digits() -> Text {
  runs = ["0", "000000", "1", "4", "5", "7", "9", "999999", "4999999999999999999999"]
  List.filled_by(1 + Sim.below(4), _ => sim.one_of(runs)).join("")
}

test "any JSON number counts as the nearest score, or is refused if that's over the limit" (
  is_negative: Bool,
) {
  sign = if is_negative { "-" } else { "" }
  for _ in 0..20 {
    whole = sim.one_of(["0", "3", "999999999", "1000000000", "8{some_digits()}"])
    fraction = if Sim.below(5) == 0 { "" } else { some_digits() }
    number = sign + whole + if fraction.is_empty() { "" } else { ".{fraction}" }
    digits = sign + whole + fraction
    expect score_read_from(number) == nearest_millionths(digits, -fraction.size)

    exponent = Sim.below(60) - 40
    prefix = sim.one_of(["e", "E"])
      + (if exponent < 0 { "-" } else { sim.one_of(["", "+"]) })
      + sim.one_of(["", "0000"])
    expect score_read_from("{number}{prefix}{exponent.abs()}")
      == nearest_millionths(digits, exponent - fraction.size)
  }
}

test "a score's exponent may be any size, and may make up for any number of zeros" {
  (huge, zeros) = ("9".repeat(each(18, 19, 40)), "0".repeat(10_000))
  expect score_read_from("1e{huge}") is none
  expect score_read_from("0e{huge}") == 0
  expect score_read_from("-9.9e-{huge}") == 0
  expect score_read_from("0.{zeros}25e10001") == 2_500_000
  expect score_read_from("25{zeros}e-10007") == 3
}

test "nothing but a number is a score" {
  expect score_read_from(each(`"7"`, `"7.33333333333333333"`, `"NaN"`, "true", "[7]", `{}`)) is none
}
