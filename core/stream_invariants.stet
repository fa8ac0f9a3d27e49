// How a stream's fields agree with each other and with its history, between calls. Only proofs use
// this.
part of stream

pub spec fn Stream.is_valid(self) -> Bool {
  opaque
  @is_sound() and every slot in 0..slot_count { @awaits_references(slot) and @has_no_orphans(slot) }
}

// This much holds even while a drop is spreading.
spec fn Stream.is_sound(self) -> Bool {
  @has_sound_ring()
    and @has_sound_reports()
    and @has_skipped_gaps()
    and @has_sound_pictures()
    and @has_sound_links()
    and @has_true_reasons()
    and @starts_after_references()
}

pub proof fn promises_are_kept(stream: Stream) {
  require stream.is_valid()
  claim stream.reports_each_frame_once()
  claim stream.reports_truly()
  claim stream.starts_after_references()
  claim stream.drops_all_dependents()
  claim stream.has_true_reasons()
}

// The ring has just the unreported frames, and the sets agree with their stages.
spec fn Stream.has_sound_ring(self) -> Bool {
  (every slot in 0..slot_count { @has_sound_slot(slot) })
    and every number: Int { @is_accounted_for(number) }
}

spec fn Stream.has_sound_slot(self, slot: Slot) -> Bool {
  Entry { stage, number, .. } = @entries[slot]
  @submitted.has(slot) == (stage is not :vacant)
    and @waiting.has(slot) == (stage is :waiting)
    and @running.has(slot) == (stage is :running(_))
    and @ready.has(slot) == (stage is :ready(_))
    and if stage is not :vacant {
      @next <= number < @next + slot_count
        and number % slot_count == slot
        and @stage_of(number) == stage
    }
}

spec fn Stream.is_accounted_for(self, number: Int) -> Bool {
  if @stage_of(number) is :vacant { return true }
  if number < @next {
    number >= 0 and not is_unfinished(@stage_of(number))
  } else {
    @is_in_ring(number)
  }
}

spec fn Stream.is_in_ring(self, number: Int) -> Bool {
  number >= 0
    and @entries[number % slot_count].number == number
    and @entries[number % slot_count].stage is not :vacant
}

// The frames that have been reported are those before `next`.
spec fn Stream.has_sound_reports(self) -> Bool {
  @reports_truly()
    and (every report in @reports { report.number < @next })
    and (every number: Int { @packets.has(number) == (@stage_of(number) is not :vacant) })
    and every number: Int {
      @times_reported(number) == Int(number < @next and @packets.has(number))
    }
}

// A closed stream never waits for a frame that wasn't submitted.
spec fn Stream.has_skipped_gaps(self) -> Bool {
  if @is_closed { @submitted.is_empty() or @submitted.has(@head()) }
}

spec fn Stream.picture_of(self, number: Int) -> Picture? { @references.get(number)?.picture }

// What's remembered of a reference is up to date.
spec fn Stream.has_sound_pictures(self) -> Bool {
  every number: Int {
    match @picture_of(number) {
      none => true
      some(:unfinished) => is_unfinished(@stage_of(number))
      some(:held(buffer)) => @stage_of(number) == :ready(buffer)
      some(:lost) => @stage_of(number) is :dropped(_)
    }
  }
}

spec fn Stream.needs(self, slot: Slot, needed: Slot) -> Bool { @entries[slot].needs.has(needed) }

spec fn Stream.has_mirrored_links(self) -> Bool {
  every slot in 0..slot_count {
    every needed in 0..slot_count {
      @entries[needed].dependents.has(slot) == @needs(slot, needed)
    }
  }
}

// A frame only needs another while it's waiting, and that's a reference which has no picture.
spec fn Stream.has_sound_links(self) -> Bool {
  @has_mirrored_links() and every slot in 0..slot_count {
    entry = @entries[slot]
    (entry.stage is :vacant or entry.references == @references_of(entry.number))
      and every needed in 0..slot_count {
        if @needs(slot, needed) {
          entry.stage is :waiting
            and @entries[needed].stage is :waiting | :running(_) | :dropped(_)
            and entry.references.has(@entries[needed].number)
        }
      }
  }
}

// A waiting frame needs each of its references that has no picture.
spec fn Stream.awaits_references(self, slot: Slot) -> Bool {
  if @entries[slot].stage is :waiting {
    every number in @entries[slot].references {
      @stage_of(number) is :ready(_) or (@is_in_ring(number) and @needs(slot, number % slot_count))
    }
  }
}

// Nothing is left waiting for a dropped frame.
spec fn Stream.has_no_orphans(self, slot: Slot) -> Bool {
  if @entries[slot].stage is :dropped(_) {
    every other in 0..slot_count { not @needs(other, slot) }
  }
}

// The rest say what one of the stream's helpers has done, given how it was `before`.

spec fn Stream.has_same_frames(self, before: Stream) -> Bool {
  every slot in 0..slot_count { is_same_frame(@entries[slot], before.entries[slot]) }
}

spec fn is_same_frame(a: Entry, b: Entry) -> Bool {
  a.stage == b.stage and a.number == b.number and a.references == b.references
}

// It has been made a dependent of each of its needs, apart from the `rest`.
spec fn Stream.has_linked(self, before: Stream, slot: Slot, needs: Slots, rest: Slots) -> Bool {
  @has_same_frames(before) and every other in 0..slot_count {
    (not rest.has(other) or needs.has(other)) and every needed in 0..slot_count {
      @needs(other, needed)
          == (if other == slot { needs.has(needed) } else { before.needs(other, needed) })
        and @entries[needed].dependents.has(other)
          == (before.entries[needed].dependents.has(other)
            or (other == slot and needs.has(needed) and not rest.has(needed)))
    }
  }
}

spec fn Stream.has_unlinked(self, before: Stream, slot: Slot) -> Bool {
  every other in 0..slot_count {
    every needed in 0..slot_count {
      @needs(other, needed) == (other != slot and before.needs(other, needed))
    }
  }
}

spec fn Stream.has_only_forgotten(self, before: Stream) -> Bool {
  every number: Int {
    @picture_of(number) is none or @picture_of(number) == before.picture_of(number)
  }
}

// These are the unfinished frames among `numbers`, and one that's lost if any is.
spec fn Stream.sorts_references(self, numbers: [Int], needs: Slots, lost: Size?) -> Bool {
  (every number in numbers {
    match @picture_of(number) {
      none => false
      some(:unfinished) => number >= 0 and needs.has(number % slot_count)
      some(:held(_)) => true
      some(:lost) => lost is not none
    }
  })
    and @are_unfinished_among(numbers, needs)
    and if lost is some(number) { numbers.has(number) and @picture_of(number) is some(:lost) }
}

spec fn Stream.are_unfinished_among(self, numbers: [Int], needs: Slots) -> Bool {
  every slot in 0..slot_count {
    if needs.has(slot) {
      any number in numbers {
        number % slot_count == slot and @picture_of(number) is some(:unfinished)
      }
    }
  }
}

spec fn Stream.has_entered(self, before: Stream, packet: Packet, needs: Slots) -> Bool {
  slot = slot_of(packet.number)
  identical(@packets, before.packets.with_entry(packet.number, packet))
    and (every number: Int {
      @stage_of(number) == if number == packet.number { :waiting } else { before.stage_of(number) }
    })
    and @entries[slot].number == packet.number
    and @entries[slot].references == packet.frame.references
    and @entries[slot].stage is :waiting
    and every other in 0..slot_count {
      (other == slot or is_same_frame(@entries[other], before.entries[other]))
        and every needed in 0..slot_count {
          @needs(other, needed)
            == if other == slot { needs.has(needed) } else { before.needs(other, needed) }
        }
    }
}
