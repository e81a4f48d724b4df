import ./protocol { KinshipQuestion }

fn kinship_call(id: CallId) -> Call {
  Call { id, question: :kinship(KinshipQuestion { pedigree: "rye", a: "A", b: "B" }) }
}

test "256 kinship questions may be open, and one that ends makes room for another" {
  var session = new()
  for id in 0..256 { expect session.open(kinship_call(id)) }
  expect not session.open(kinship_call(256))
  expect not session.is_open(256)

  session.close(7, "last line\n")
  expect session.open(kinship_call(256))
  expect session.take_output() == "last line\n"
}
