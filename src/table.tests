test "a table has what a Map would" (keys: List<u16>, stride: u16) {
  var table = Table<Int>(), model = Map<Int, Int>()
  for at, drawn in keys {
    key = Int(drawn) * stride
    expect table.get(key) == model.get(key)
    if model.put(key, model.get(key) else at) is none { table.add(key, at, filler: -1) }
  }

  expect table.size == model.size
  for key, value in model { expect table.get(key) == value }
}

test "a table says when it will grow, and stays over half full" {
  var table = Table<Int>()
  for key in 0..10_000 {
    (before, growth) = (table.slots.size, table.growth())
    table.add(key, key, filler: -1)
    expect table.slots.size == if growth == 0 { before } else { growth }
    expect table.size < table.slots.size and (key < 100 or table.slots.size < 2 * table.size)
  }

  for key in 0..10_000 { expect table.get(key) == key }
}
