// How a stream's fields agree with each other and with its history, between calls. Only proofs use
// this.
part of stream

pub spec fn Stream.is_valid(self) -> Bool {
  opaque
  @has_sound_ring() and @has_sound_reports() and @has_skipped_gaps()
}

pub proof fn promises_are_kept(stream: Stream) {
  require stream.is_valid()
  claim stream.reports_each_frame_once()
  claim stream.reports_truly()
}

// The ring has just the unreported frames, and the sets agree with their stages.
spec fn Stream.has_sound_ring(self) -> Bool {
  (every slot in 0..slot_count { @has_sound_slot(slot) })
    and every number: Int { @is_accounted_for(number) }
}

spec fn Stream.has_sound_slot(self, slot: Slot) -> Bool {
  Entry { stage, number, .. } = @entries[slot]
  @submitted.has(slot) == (stage is not :vacant)
    and @waiting.has(slot) == (stage is :waiting)
    and @running.has(slot) == (stage is :running(_))
    and @ready.has(slot) == (stage is :ready(_))
    and if stage is not :vacant {
      @next <= number < @next + slot_count
        and number % slot_count == slot
        and @stage_of(number) == stage
    }
}

spec fn Stream.is_accounted_for(self, number: Int) -> Bool {
  if @stage_of(number) is :vacant { return true }
  if number < @next {
    number >= 0 and not is_unfinished(@stage_of(number))
  } else {
    @is_in_ring(number)
  }
}

spec fn Stream.is_in_ring(self, number: Int) -> Bool {
  number >= 0
    and @entries[number % slot_count].number == number
    and @entries[number % slot_count].stage is not :vacant
}

// The frames that have been reported are those before `next`.
spec fn Stream.has_sound_reports(self) -> Bool {
  @reports_truly()
    and (every report in @reports { report.number < @next })
    and (every number: Int { @packets.has(number) == (@stage_of(number) is not :vacant) })
    and every number: Int {
      @times_reported(number) == Int(number < @next and @packets.has(number))
    }
}

// A closed stream never waits for a frame that wasn't submitted.
spec fn Stream.has_skipped_gaps(self) -> Bool {
  if @is_closed { @submitted.is_empty() or @submitted.has(@head()) }
}
