// What a stream promises about essential frames, and about the pictures that it discards for them.
// Only proofs use this.
part of stream

pub spec fn Stream.is_essential(self, number: Int) -> Bool {
  @packets.get(number) is some(packet) and packet.frame.is_essential
}

// Whether every essential frame that it had `before`, and hadn't dropped, still isn't dropped.
pub spec fn Stream.has_spared_essentials(self, before: Stream) -> Bool {
  every number: Int {
    if before.is_essential(number) and @stage_of(number) is :dropped(_) {
      before.stage_of(number) is :dropped(_)
    }
  }
}

// No reference of a frame that has been started is ever dropped, even if that frame is.
pub spec fn Stream.wastes_no_work(self) -> Bool {
  every number: Int {
    (if @stage_of(number) is :running(_) | :ready(_) { @started.has(number) })
      and if @started.has(number) {
        @packets.has(number)
          and every reference in @references_of(number) { @stage_of(reference) is :ready(_) }
      }
  }
}

// `essential` and `used` leave out no frame that's unreported.
pub spec fn Stream.has_sound_marks(self) -> Bool {
  opaque
  @wastes_no_work()
    and (every number: Int {
      if @is_essential(number) and number >= @next { @essential.has(number % slot_count) }
    })
    and every number: Int {
      if @started.has(number) {
        every reference in @references_of(number) {
          reference < @next or @used.has(reference % slot_count)
        }
      }
    }
}

// Whether none of these frames is waiting for one that isn't among them.
spec fn Stream.has_all_needs(self, frames: Slots) -> Bool {
  every slot in 0..slot_count {
    every needed in 0..slot_count {
      if frames.has(slot) and @needs(slot, needed) { frames.has(needed) }
    }
  }
}

spec fn Stream.has_left_alone(self, before: Stream, frames: Slots) -> Bool {
  every number: Int {
    @stage_of(number) == before.stage_of(number)
      or (number >= 0 and not frames.has(number % slot_count))
  }
}

// Whether a frame was ready and has been dropped for its buffer, or `is_same_or_dropped`.
pub spec fn Stream.is_same_or_discarded(self, before: Stream, number: Int) -> Bool {
  @is_same_or_dropped(before, number)
    or (before.stage_of(number) is :ready(_)
      and @stage_of(number) is :dropped(:no_buffer)
      and not before.is_essential(number))
}
