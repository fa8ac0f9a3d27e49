test "the ring's order agrees with a plain list" (bits: u64, head: Slot, slot: Slot) {
  set = Slots { bits: each(bits, ~bits) }
  ring = List<Slot>.filled_by(slot_count, n => slot_of(head + n))
  members = ring.filter(member => set.has(member))
  position = ring.find(slot) else panic("the ring has every slot")

  expect set.list() == members.sorted() and set.size() == members.size
  expect set.first_from(head) == members.first() and set.last_from(head) == members.last()
  expect set.before(slot, head).list() == ring[..position].filter(s => set.has(s)).sorted()
  expect set.after(slot, head).list() == ring[position + 1..].filter(s => set.has(s)).sorted()
  expect set.run_from(head) == (ring.find_where(s => not set.has(s)) else slot_count)
}
