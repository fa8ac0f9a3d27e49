// A stream keeps its frames in a ring of 64 slots, so a set of frames is one machine word, and
// "everything that needs this frame" takes an instruction or two.

pub const slot_count = 64

pub type Slot = Int where 0 <= it < slot_count

pub fn slot_of(number: Size) -> Slot { number % slot_count }

pub type Slots { bits: u64 = 0 }

Slots is Equal

pub const no_slots = Slots {}

pub fn Slots.of(slot: Slot) -> Slots { Slots { bits: u64(1) << slot } }

pub fn Slots.is_empty(self) -> Bool { @bits == 0 }

pub fn Slots.size(self) -> Int { @bits.count_ones() }

pub fn Slots.has(self, slot: Slot) -> Bool { (@bits >> slot) & 1 == 1 }

pub fn Slots.add(edit self, slot: Slot) { @bits |= u64(1) << slot }

pub fn Slots.remove(edit self, slot: Slot) { @bits &= ~(u64(1) << slot) }

pub fn Slots.union(self, other: Slots) -> Slots { Slots { bits: @bits | other.bits } }

pub fn Slots.within(self, other: Slots) -> Slots { Slots { bits: @bits & other.bits } }

pub fn Slots.without(self, other: Slots) -> Slots { Slots { bits: @bits & ~other.bits } }

pub fn Slots.differing_from(self, other: Slots) -> Slots { Slots { bits: @bits ^ other.bits } }

// Removes the members one at a time, in no useful order.
pub Slots is Iterator {
  fn next(edit self) -> Slot? {
    if @bits == 0 { return none }
    slot = @bits.trailing_zeros()
    @bits &= @bits - 1
    slot
  }
}

// The rest go by the ring's order, which starts at `head` and wraps around.

pub fn Slots.first_from(self, head: Slot) -> Slot? {
  if @bits == 0 { return none }
  (head + @bits.rotate_right(head).trailing_zeros()) % slot_count
}

pub fn Slots.last_from(self, head: Slot) -> Slot? {
  if @bits == 0 { return none }
  (head + slot_count - 1 - @bits.rotate_right(head).leading_zeros()) % slot_count
}

// The members that come before `slot`.
pub fn Slots.before(self, slot: Slot, head: Slot) -> Slots {
  distance = (slot + slot_count - head) % slot_count
  Slots { bits: @bits & ((u64(1) << distance) - 1).rotate_left(head) }
}

// The members that come after `slot`.
pub fn Slots.after(self, slot: Slot, head: Slot) -> Slots {
  @without(@before(slot, head)).without(Slots.of(slot))
}

// How many slots in a row are members, starting with `head`.
pub fn Slots.run_from(self, head: Slot) -> Size { (~@bits.rotate_right(head)).trailing_zeros() }
