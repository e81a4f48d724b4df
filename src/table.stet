// A hash table that takes about a third of a Map's memory for small values, and can say how much
// it's about to take.

// The key of a slot that's free.
const vacant = 0xffff_ffff

data Slot<V> { key: u32, value: V }

pub type Table<V> {
  pub readonly added: ProofOnly<List<(Size, V)>> = proof_only([]),
  pub readonly size: Size = 0,
  slots: List<Slot<V>> = [],  // A key is in the first that's free from its home, going round.
}
  claim every slot in @slots { slot.key == vacant or @added.has((slot.key, slot.value)) }

pub fn Table.new<V>() -> Table<V> {
  claim result.added.is_empty()

  Table {}
}

pub fn Table.get<V>(self, key: Size) -> read V? {
  require key < vacant
  claim if result is some(value) { @added.has((key, value)) }

  if @slots.is_empty() { return none }
  at = position(@slots, key)
  if @slots[at].key == key { @slots[at].value } else { none }
}

// How many slots the next `add` allocates.
pub fn Table.growth<V>(self) -> Size {
  if 6 * (@size + 1) <= 5 * @slots.size { 0 } else { @slots.size + @slots.size / 2 + 4 }
}

// For a key that isn't there yet. `filler` is any value that's cheap to copy into free slots.
pub fn Table.add<V: Copy + Owned>(edit self, key: Size, take value: V, filler: V) {
  require key < vacant
  claim @added == old @added + [(key, old value)]

  if @growth() > 0 {
    var larger = List.filled(@growth(), Slot { key: vacant, value: copy filler })
    for slot in replace(edit @slots, []) {
      if slot.key == vacant { continue }
      at = position(larger, slot.key)
      larger[at] = slot
    }

    @slots = larger
  }

  @added = proof_only(@added + [(key, value)])
  at = position(@slots, key)
  @slots[at] = Slot { key: u32(key), value }
  @size += 1
}

// The slot that has this key, or else the free one where it would go.
fn position<V>(slots: [Slot<V>], key: Size) -> Size {
  claim result < slots.size

  scattered = u32(key) *% 0x9e37_79b9  // The golden ratio spreads a run of keys evenly.
  var at = (Int(scattered) * slots.size) >> 32
  while slots[at].key != key and slots[at].key != vacant {
    at = if at + 1 < slots.size { at + 1 } else { 0 }
  }

  at
}
