import ./samples { plants }

fn upload_of(plant: Str) -> Text {
  `{"id":1,"call":"upload","pedigree":"rye","plants":[` + plant + "]}"
}

fn problem(line: Str) -> Text {
  _ = parse_request(line) catch refusal { return refusal.detail else "no detail" }
  "accepted"
}

test "each kind of origin is read, and a parent that is null or left out is unknown" {
  for (text, expected) in [
    (`{"name":"A","origin":"founder"}`, "A"),
    (`{"name":"A","origin":"cross","seed":"B","pollen":"C"}`, "A = B x C"),
    (`{"name":"A","origin":"cross","seed":"B","pollen":null}`, "A = B x ?"),
    (`{"pollen":"C","origin":"cross","name":"A"}`, "A = ? x C"),
    (`{"name":"A","origin":"selfed","parent":"B"}`, "A = self B"),
    (`{"name":"A","origin":"clone","source":"B"}`, "A = clone B"),
  ] {
    expect parse_request(upload_of(text))
      == :upload(Change { pedigree: "rye", plants: plants(expected) })
  }
}

test "a malformed upload is told which field is wrong" {
  for (plant, field) in [
    (`{"name":"A","origin":"cross","seed":"B","polen":"C"}`, "plants[0].polen"),
    (`{"name":"A","origin":"founder","seed":"B"}`, "plants[0].seed"),
    (`{"name":"","origin":"founder"}`, "plants[0].name"),
    (`{"name":"A","origin":"clone"}`, "plants[0].source"),
    ("", "plants"),
  ] {
    expect problem(upload_of(plant)).starts_with(json.quote(field))
  }
}

test "a call needs an id that any JSON reader can hold" {
  expect parse_id(`{"call":"nonsense","id":7}`) == 7
  expect parse_id(each("", "HELLO", `{}`, `{"id":-1}`, `{"id":9007199254740992}`)) is none
}

test "no line makes the parser panic" (line: List<u8>) {
  if parse_id(line) is none {
    expect parse_request(line) fails Refusal { reason: :invalid, .. }
  }
}
