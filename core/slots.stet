// A stream keeps its frames in a ring of 64 slots, so a set of frames is one machine word, and
// "everything that needs this frame" takes an instruction or two.

pub const slot_count = 64

pub type Slot = Int where 0 <= it < slot_count

// A frame's number, or the one after it. That may not fit a Size, since a preview can begin
// anywhere.
pub type Position = Int where it >= 0

pub fn slot_of(number: Position) -> Slot { number % slot_count }

pub type Slots { bits: u64 = 0 }

Slots is Equal

pub const no_slots = Slots {}

pub fn Slots.of(slot: Slot) -> Slots {
  claim every other in 0..slot_count { result.has(other) == (other == slot) }

  Slots { bits: u64(1) << slot }
}

pub fn Slots.is_empty(self) -> Bool {
  claim result == every slot in 0..slot_count { not @has(slot) }

  @bits == 0
}

pub fn Slots.size(self) -> Int { @bits.count_ones() }

pub fn Slots.has(self, slot: Slot) -> Bool { (@bits >> slot) & 1 == 1 }

pub fn Slots.add(edit self, slot: Slot) {
  claim every other in 0..slot_count { @has(other) == (other == slot or (old self).has(other)) }

  @bits |= u64(1) << slot
}

pub fn Slots.remove(edit self, slot: Slot) {
  claim every other in 0..slot_count { @has(other) == (other != slot and (old self).has(other)) }

  @bits &= ~(u64(1) << slot)
}

pub fn Slots.union(self, other: Slots) -> Slots {
  claim every slot in 0..slot_count { result.has(slot) == (@has(slot) or other.has(slot)) }

  Slots { bits: @bits | other.bits }
}

pub fn Slots.within(self, other: Slots) -> Slots {
  claim every slot in 0..slot_count { result.has(slot) == (@has(slot) and other.has(slot)) }

  Slots { bits: @bits & other.bits }
}

pub fn Slots.without(self, other: Slots) -> Slots {
  claim every slot in 0..slot_count { result.has(slot) == (@has(slot) and not other.has(slot)) }

  Slots { bits: @bits & ~other.bits }
}

pub fn Slots.differing_from(self, other: Slots) -> Slots { Slots { bits: @bits ^ other.bits } }

// Removes the members one at a time, in no useful order.
pub Slots is Iterator {
  fn next(edit self) -> Slot? {
    claim if result is some(slot) { (old self).has(slot) } else { (old self).is_empty() }
    claim every other in 0..slot_count {
      @has(other) == (other != result and (old self).has(other))
    }

    if @bits == 0 { return none }
    slot = @bits.trailing_zeros()
    @bits &= @bits - 1
    slot
  }
}

// The rest go by the ring's order, which starts at `head` and wraps around.

// How far round the ring a slot is.
pub spec fn distance(head: Slot, slot: Slot) -> Slot {
  if slot >= head { slot - head } else { slot + slot_count - head }
}

pub fn Slots.first_from(self, head: Slot) -> Slot? {
  claim if result is some(slot) { @has(slot) } else { @is_empty() }
  claim every other in 0..slot_count {
    if result is some(slot) and @has(other) { distance(head, slot) <= distance(head, other) }
  }

  if @bits == 0 { return none }
  turned = Slots { bits: @bits.rotate_right(head) }
  prove every slot in 0..slot_count { @has(slot) == turned.has(distance(head, slot)) } by bits
  first = turned.bits.trailing_zeros()
  prove first < slot_count and turned.has(first)
  (head + first) % slot_count
}

pub fn Slots.last_from(self, head: Slot) -> Slot? {
  if @bits == 0 { return none }
  (head + slot_count - 1 - @bits.rotate_right(head).leading_zeros()) % slot_count
}

// The members that come before `slot`.
pub fn Slots.before(self, slot: Slot, head: Slot) -> Slots {
  count = (slot + slot_count - head) % slot_count
  Slots { bits: @bits & ((u64(1) << count) - 1).rotate_left(head) }
}

// The members that come after `slot`.
pub fn Slots.after(self, slot: Slot, head: Slot) -> Slots {
  @without(@before(slot, head)).without(Slots.of(slot))
}

// How many slots in a row are members, starting with `head`.
pub fn Slots.run_from(self, head: Slot) -> Size { (~@bits.rotate_right(head)).trailing_zeros() }
