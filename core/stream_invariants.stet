// How a stream's fields agree with each other and with its history, between calls. Only proofs use
// this.
part of stream

pub spec fn Stream.is_valid(self) -> Bool {
  opaque
  @is_sound()
    and @has_sound_uses()
    and every slot in 0..slot_count { @awaits_references(slot) and @has_no_orphans(slot) }
}

// This much holds even while a drop is spreading.
spec fn Stream.is_sound(self) -> Bool {
  opaque
  @has_sound_ring()
    and @has_sound_reports()
    and @has_skipped_gaps()
    and @has_sound_pictures()
    and @has_sound_links()
    and @has_sound_times()
    and @has_true_reasons()
    and @starts_after_references()
}

// The only frames that may still have dependents, though they've been dropped, are the `broken`
// ones and the one that's being dealt with.
spec fn Stream.is_spreading_drop(self, broken: Slots, current: Slot?) -> Bool {
  @is_sound() and @has_sound_uses() and every slot in 0..slot_count {
    @awaits_references(slot)
      and if broken.has(slot) or slot == current {
        @entries[slot].stage is :dropped(_)
      } else {
        @has_no_orphans(slot)
      }
  }
}

pub proof fn promises_are_kept(stream: Stream) {
  require stream.is_valid()
  claim stream.reports_each_frame_once()
  claim stream.reports_truly()
  claim stream.starts_after_references()
  claim stream.drops_all_dependents()
  claim stream.has_true_reasons()
}

// The ring has just the unreported frames, and the sets agree with their stages.
spec fn Stream.has_sound_ring(self) -> Bool {
  @has_sound_sets()
    and (every slot in 0..slot_count { @has_sound_slot(slot) })
    and every number: Int { @is_accounted_for(number) }
}

spec fn Stream.has_sound_sets(self) -> Bool {
  every slot, entry in @entries {
    @submitted.has(slot) == (entry.stage is not :vacant)
      and @waiting.has(slot) == (entry.stage is :waiting)
      and @running.has(slot) == (entry.stage is :running(_))
      and @ready.has(slot) == (entry.stage is :ready(_))
  }
}

spec fn Stream.has_sound_slot(self, slot: Slot) -> Bool {
  Entry { stage, number, .. } = @entries[slot]
  if stage is not :vacant {
    @next <= number < @next + slot_count
      and number % slot_count == slot
      and @stage_of(number) == stage
  }
}

spec fn Stream.is_accounted_for(self, number: Int) -> Bool {
  if @stage_of(number) is :vacant { return true }
  if number < @next {
    number >= 0 and not is_unfinished(@stage_of(number))
  } else {
    @is_in_ring(number)
  }
}

spec fn Stream.is_in_ring(self, number: Int) -> Bool {
  number >= 0
    and @entries[number % slot_count].number == number
    and @entries[number % slot_count].stage is not :vacant
}

proof fn head_is_next(stream: Stream) {
  require stream.is_valid()
  claim stream.entries[stream.head()].stage == stream.stage_of(stream.next)
  claim if stream.is_closed and not stream.submitted.is_empty() {
    stream.stage_of(stream.next) is not :vacant
  }

  claim if stream.stage_of(stream.next) is not :vacant {
    stream.number_in(stream.head()) == stream.next
  }

  claim (stream.waiting.has(stream.head()) or stream.running.has(stream.head()))
    == is_unfinished(stream.stage_of(stream.next))
}

// The frames that have been reported are those before `next`.
spec fn Stream.has_sound_reports(self) -> Bool {
  @reports_truly()
    and (every report in @reports { report.number < @next })
    and (every number: Int { @packets.has(number) == (@stage_of(number) is not :vacant) })
    and every number: Int {
      @times_reported(number) == Int(number < @next and @packets.has(number))
    }
}

spec fn Stream.has_sound_times(self) -> Bool {
  every entry in @entries {
    entry.stage is :vacant or entry.display_at == @display_time_of(entry.number)
  }
}

// A closed stream never waits for a frame that wasn't submitted.
spec fn Stream.has_skipped_gaps(self) -> Bool {
  if @is_closed { @submitted.is_empty() or @submitted.has(@head()) }
}

spec fn Stream.picture_of(self, number: Int) -> Picture? { @references.get(number)?.picture }

// What's remembered of a reference is up to date.
spec fn Stream.has_sound_pictures(self) -> Bool {
  every number: Int {
    match @picture_of(number) {
      none => true
      some(:unfinished) => is_unfinished(@stage_of(number))
      some(:held(buffer)) => @stage_of(number) == :ready(buffer)
      some(:lost) => @stage_of(number) is :dropped(_)
    }
  }
}

spec fn Stream.needs(self, slot: Slot, needed: Slot) -> Bool { @entries[slot].needs.has(needed) }

spec fn Stream.has_mirrored_links(self) -> Bool {
  every slot in 0..slot_count {
    every needed in 0..slot_count {
      @entries[needed].dependents.has(slot) == @needs(slot, needed)
    }
  }
}

// A frame only needs another while it's waiting, and that's a reference which has no picture.
spec fn Stream.has_sound_links(self) -> Bool {
  @has_mirrored_links() and every slot in 0..slot_count {
    entry = @entries[slot]
    (entry.stage is :vacant or entry.references == @references_of(entry.number))
      and every needed in 0..slot_count {
        if @needs(slot, needed) {
          entry.stage is :waiting
            and @entries[needed].stage is :waiting | :running(_) | :dropped(_)
            and entry.references.has(@entries[needed].number)
        }
      }
  }
}

// A waiting frame needs each of its references that has no picture.
spec fn Stream.awaits_references(self, slot: Slot) -> Bool {
  if @entries[slot].stage is :waiting {
    every number in @entries[slot].references {
      @stage_of(number) is :ready(_) or (@is_in_ring(number) and @needs(slot, number % slot_count))
    }
  }
}

// Nothing is left waiting for a dropped frame.
spec fn Stream.has_no_orphans(self, slot: Slot) -> Bool {
  if @entries[slot].stage is :dropped(_) {
    every other in 0..slot_count { not @needs(other, slot) }
  }
}

spec fn Stream.uses_to_come(self, number: Int) -> Int {
  @references.get(number)?.uses_to_come else 0
}

spec fn Stream.uses_waiting(self, number: Int) -> Int {
  @references.get(number)?.uses_waiting else 0
}

spec fn Stream.uses_in_ring(self, number: Int) -> Int {
  @entries.sum(entry => entry.uses_of(number))
}

spec fn Entry.uses_of(self, number: Int) -> Int {
  if @stage is :waiting { @references.count_of(number) } else { 0 }
}

// A frame is remembered for just as long as it has uses left, and they're counted rightly.
spec fn Stream.has_sound_uses(self) -> Bool {
  opaque
  @remembers_only_used() and every number: Int {
    @uses_to_come(number) == @promised_uses(number)
      and @uses_waiting(number) == @uses_in_ring(number)
  }
}

spec fn Stream.remembers_only_used(self) -> Bool {
  every number: Int {
    @picture_of(number) is none or @uses_to_come(number) + @uses_waiting(number) > 0
  }
}

// A stream has one hold on a picture until it's delivered, and one more while it's a reference.
pub spec fn Stream.holds_on(self, buffer: Buffer) -> Int {
  @holds_to_deliver(buffer) + @holds_for_uses(buffer)
}

spec fn Stream.holds_to_deliver(self, buffer: Buffer) -> Int {
  @entries.count(entry => entry.stage == :ready(buffer))
}

spec fn Stream.holds_for_uses(self, buffer: Buffer) -> Int {
  @references.entry_list().count(entry => entry.value.picture == :held(buffer))
}

pub proof fn holds_what_it_requires(stream: Stream, buffer: Buffer) {
  require stream.is_valid()
  claim (stream.holds_on(buffer) > 0) == stream.requires(buffer)

  prove every number: Int {
    if stream.stage_of(number) == :ready(buffer) and stream.is_required(number) {
      stream.holds_on(buffer) > 0
    }
  }

  if stream.references.entry_list().first_where(entry => entry.value.picture == :held(buffer))
      is some(entry) {
    is_remembered_while_needed(stream, entry.key)
  }
}

pub proof fn holds_nothing_once_over(stream: Stream) {
  require stream.is_valid() and stream.is_over()
  claim every buffer: Buffer { stream.holds_on(buffer) == 0 } by {
    holds_what_it_requires(stream, buffer)
  }
}

proof fn is_remembered_while_needed(stream: Stream, number: Int) {
  require stream.is_valid()
  claim (stream.picture_of(number) is not none)
    == (stream.promised_uses(number) > 0 or stream.has_waiting_user(number))

  prove every other: Int {
    if stream.stage_of(other) is :waiting and stream.references_of(other).has(number) {
      stream.uses_in_ring(number) > 0
    }
  } by {
    prove stream.is_in_ring(other)
  }

  if stream.entries.first_where(entry => entry.uses_of(number) > 0) is some(entry) {
    prove stream.stage_of(entry.number) is :waiting
      and stream.references_of(entry.number).has(number)
  }
}

// The rest say what one of the stream's helpers has done, given how it was `before`.

spec fn Stream.has_same_frames(self, before: Stream) -> Bool {
  (every slot in 0..slot_count { is_same_frame(@entries[slot], before.entries[slot]) })
    and (every number: Int { @uses_in_ring(number) == before.uses_in_ring(number) })
    and every buffer: Buffer { @holds_to_deliver(buffer) == before.holds_to_deliver(buffer) }
}

spec fn is_same_frame(a: Entry, b: Entry) -> Bool {
  a.stage == b.stage
    and a.number == b.number
    and a.display_at == b.display_at
    and a.references == b.references
}

spec fn Stream.has_set_stage(self, before: Stream, slot: Slot, stage: Stage) -> Bool {
  entry = before.entries[slot]
  identical(@entries, before.entries.with_item_at(slot, Entry { ..entry, stage }))
    and every number: Int {
      @stage_of(number)
        == if number == entry.number and stage is not :vacant {
          stage
        } else {
          before.stage_of(number)
        }
    }
}

// It has been made a dependent of each of its needs, apart from the `rest`.
spec fn Stream.has_linked(self, before: Stream, slot: Slot, needs: Slots, rest: Slots) -> Bool {
  @has_same_frames(before) and every other in 0..slot_count {
    (not rest.has(other) or needs.has(other)) and every needed in 0..slot_count {
      @needs(other, needed)
          == (if other == slot { needs.has(needed) } else { before.needs(other, needed) })
        and @entries[needed].dependents.has(other)
          == (before.entries[needed].dependents.has(other)
            or (other == slot and needs.has(needed) and not rest.has(needed)))
    }
  }
}

spec fn Stream.has_unlinked(self, before: Stream, slot: Slot) -> Bool {
  every other in 0..slot_count {
    every needed in 0..slot_count {
      @needs(other, needed) == (other != slot and before.needs(other, needed))
    }
  }
}

spec fn Stream.has_only_forgotten(self, before: Stream) -> Bool {
  every number: Int {
    @picture_of(number) is none or @picture_of(number) == before.picture_of(number)
  }
}

// These are the unfinished frames among `numbers`, and one that's lost if any is.
spec fn Stream.sorts_references(self, numbers: [Int], needs: Slots, lost: Size?) -> Bool {
  (every number in numbers {
    match @picture_of(number) {
      none => false
      some(:unfinished) => number >= 0 and needs.has(number % slot_count)
      some(:held(_)) => true
      some(:lost) => lost is not none
    }
  })
    and @are_unfinished_among(numbers, needs)
    and if lost is some(number) { numbers.has(number) and @picture_of(number) is some(:lost) }
}

spec fn Stream.are_unfinished_among(self, numbers: [Int], needs: Slots) -> Bool {
  every slot in 0..slot_count {
    if needs.has(slot) {
      any number in numbers {
        number % slot_count == slot and @picture_of(number) is some(:unfinished)
      }
    }
  }
}

// The stream is valid, except that it has counted this packet's uses already, and has room for it.
spec fn Stream.can_enter(self, packet: Packet, needs: Slots) -> Bool {
  @is_sound()
    and not @is_closed
    and @next <= packet.number < @next + slot_count
    and not @submitted.has(slot_of(packet.number))
    and @are_unfinished_among(packet.frame.references, needs)
    and @remembers_only_used()
    and (every slot in 0..slot_count { @awaits_references(slot) and @has_no_orphans(slot) })
    and every number: Int {
      taken = packet.frame.references.count_of(number)
      @uses_to_come(number) == @promised_uses(number) - taken
        and @uses_waiting(number) == @uses_in_ring(number) + taken
    }
}

// Every frame still waits for its references, and so does the new one unless it has lost one.
spec fn Stream.has_kept_waiting(self, before: Stream, packet: Packet, needs: Slots) -> Bool {
  its_slot = slot_of(packet.number)
  (every slot in 0..slot_count {
    @has_no_orphans(slot) and (slot == its_slot or @awaits_references(slot))
  })
    and if before.sorts_references(packet.frame.references, needs, none) {
      @awaits_references(its_slot)
    }
}

spec fn Stream.has_entered(self, before: Stream, packet: Packet, needs: Slots) -> Bool {
  slot = slot_of(packet.number)
  not before.packets.has(packet.number)
    and identical(@packets, before.packets.with_entry(packet.number, packet))
    and (every number: Int {
      @stage_of(number) == if number == packet.number { :waiting } else { before.stage_of(number) }
    })
    and @entries[slot].number == packet.number
    and @entries[slot].display_at == packet.frame.display_at
    and @entries[slot].references == packet.frame.references
    and @entries[slot].stage is :waiting
    and every other in 0..slot_count {
      (other == slot or is_same_frame(@entries[other], before.entries[other]))
        and every needed in 0..slot_count {
          @needs(other, needed)
            == if other == slot { needs.has(needed) } else { before.needs(other, needed) }
        }
    }
}

// The pool's counts have changed by just as much as the stream's own holds, plus those that it has
// `lent` to its caller.
pub spec fn Stream.has_balanced(
  self,
  before: Stream,
  pool: Pool,
  pool_before: Pool,
  lent: [Buffer],
) -> Bool {
  every buffer: Buffer {
    pool.holds_on(buffer) - @holds_on(buffer)
      == pool_before.holds_on(buffer) - before.holds_on(buffer) + lent.count_of(buffer)
  }
}

pub spec fn Stream.has_same_holds(self, before: Stream) -> Bool {
  every buffer: Buffer { @holds_on(buffer) == before.holds_on(buffer) }
}

pub spec fn Stream.has_no_new_holds(self, before: Stream) -> Bool {
  every buffer: Buffer { @holds_on(buffer) <= before.holds_on(buffer) }
}

// These uses were to come, and are now waiting.
spec fn Stream.has_taken_uses(self, before: Stream, numbers: [Int]) -> Bool {
  @has_same_holds(before) and every number: Int {
    @picture_of(number) == before.picture_of(number)
      and @uses_to_come(number) == before.uses_to_come(number) - numbers.count_of(number)
      and @uses_waiting(number) == before.uses_waiting(number) + numbers.count_of(number)
  }
}

// These uses were waiting, and are now over.
spec fn Stream.has_ended_uses(self, before: Stream, numbers: [Int]) -> Bool {
  @has_only_forgotten(before) and @has_no_new_holds(before) and every number: Int {
    @uses_to_come(number) == before.uses_to_come(number)
      and @uses_waiting(number) == before.uses_waiting(number) - numbers.count_of(number)
  }
}
