// What a stream promises, in terms of its current preview's history. stream_invariants.stet says
// why it's so, and stream_ledger.stet adds up the previews.
part of stream

// What has become of a frame so far. It's vacant if the frame was never submitted, and stays ready
// or dropped once it's been reported.
pub spec fn Stream.stage_of(self, number: Int) -> Stage { @stages.get(number) else :vacant }

pub spec fn is_unfinished(stage: Stage) -> Bool { stage is :waiting | :running(_) }

pub spec fn Stream.times_reported(self, number: Int) -> Int {
  @reports.count(report => report.number == number)
}

// No frame is reported twice, or without being submitted, and by the end each has been reported.
pub spec fn Stream.reports_each_frame_once(self) -> Bool {
  every number: Int {
    @times_reported(number) <= Int(@packets.has(number))
      and if @is_over() and @packets.has(number) { @times_reported(number) == 1 }
  }
}

// The reports are in display order, and each says what became of its frame.
pub spec fn Stream.reports_truly(self) -> Bool {
  (every at in 1..@reports.size { @reports[at - 1].number < @reports[at].number })
    and every report in @reports { @is_outcome_for(report) }
}

spec fn Stream.is_outcome_for(self, report: Report) -> Bool {
  (@is_stopped and report.outcome is :dropped(:stopped))
    or is_outcome_of(report.outcome, @stage_of(report.number))
}

// Whether a report says that its frame was stopped, and its preview really has been.
spec fn Stream.is_stop_report(self, report: Report) -> Bool {
  report.stream == @index
    and report.outcome is :dropped(:stopped)
    and report.freeze == 0s
    and (report.preview < @preview or (report.preview == @preview and @is_stopped))
}

// A stopped preview gives out no pictures. Any other delivery says what became of its frame, and
// has the buffer that the current preview finished it in.
pub spec fn Stream.is_true_delivery(self, report: Report, picture: Buffer?) -> Bool {
  report.stream == @index
    and if @is_stop_report(report) {
      picture is none
    } else {
      report.preview == @preview
        and not @is_stopped
        and is_outcome_of(report.outcome, @stage_of(report.number))
        and picture == @picture_in(report.number)
    }
}

spec fn is_outcome_of(outcome: Outcome, stage: Stage) -> Bool {
  if outcome is :dropped(reason) { stage == :dropped(reason) } else { stage is :ready(_) }
}

spec fn Stream.display_time_of(self, number: Int) -> Duration? {
  @packets.get(number)?.frame.display_at
}

// Only a stop makes a report before its frame's time. Any other says truly whether and how much
// it's late.
pub spec fn Stream.is_timely(self, report: Report, now: Duration, tolerance: Duration) -> Bool {
  if @is_stop_report(report) { return true }
  @display_time_of(report.number) is some(time) and now >= time and match report.outcome {
    :shown => now - time <= tolerance
    :late(delay) => delay == now - time and delay > tolerance
    :dropped(_) => true
  }
}

// The references that a frame's packet listed.
pub spec fn Stream.references_of(self, number: Int) -> [Int] {
  if @packets.get(number) is some(packet) { packet.frame.references } else { [] }
}

// A frame is only running or ready if all of its references have finished.
pub spec fn Stream.starts_after_references(self) -> Bool {
  every number: Int {
    if @stage_of(number) is :running(_) | :ready(_) {
      every reference in @references_of(number) { @stage_of(reference) is :ready(_) }
    }
  }
}

// Whether these are the buffers that a frame's references were finished in, in the order that it
// lists them.
pub spec fn Stream.are_pictures_for(self, number: Int, inputs: [Buffer]) -> Bool {
  inputs.size == @references_of(number).size
    and every at, reference in @references_of(number) { @stage_of(reference) == :ready(inputs[at]) }
}

// A frame that needs a dropped frame is dropped too, whichever came first.
pub spec fn Stream.drops_all_dependents(self) -> Bool {
  every number: Int {
    every reference in @references_of(number) {
      if @stage_of(reference) is :dropped(_) { @stage_of(number) is :dropped(_) }
    }
  }
}

// A frame is only dropped for a lost reference if it has that reference, and that was dropped.
pub spec fn Stream.has_true_reasons(self) -> Bool {
  every number: Int {
    if @stage_of(number) is :dropped(reason) { @is_true_reason(number, reason) }
  }
}

spec fn Stream.is_true_reason(self, number: Int, reason: Reason) -> Bool {
  if reason is :lost_reference(lost) {
    @references_of(number).has(lost) and @stage_of(lost) is :dropped(_)
  }
}

// How many of the uses that a frame's packet promised can still come.
spec fn Stream.promised_uses(self, number: Int) -> Int {
  if @is_closed { return 0 }
  (@packets.get(number)?.uses else 0)
    - @packets.entry_list().sum(entry => entry.value.frame.references.count_of(number))
}

// Whether each of these uses was promised. So a picture that isn't required never is again.
spec fn Stream.has_promised(self, numbers: [Int]) -> Bool {
  every number in numbers { @promised_uses(number) >= numbers.count_of(number) }
}

// A frame's picture is required until it's been delivered, and every frame that needs it has
// started or been dropped. That includes frames that are still to come.
pub spec fn Stream.is_required(self, number: Int) -> Bool {
  @times_reported(number) == 0 or @promised_uses(number) > 0 or @has_waiting_user(number)
}

spec fn Stream.has_waiting_user(self, number: Int) -> Bool {
  any other: Int {
    @stage_of(other) is :waiting and @references_of(other).has(number)
  }
}

pub spec fn Stream.picture_in(self, number: Int) -> Buffer? {
  if @stage_of(number) is :ready(buffer) { buffer } else { none }
}

// Whether a picture that's required is in this buffer.
pub spec fn Stream.requires(self, buffer: Buffer) -> Bool {
  any number: Int { @stage_of(number) == :ready(buffer) and @is_required(number) }
}

// The rest compare a stream with how it was `before` a call.

// Whether it has added this packet, which is new, and only makes uses that were promised. Its frame
// waits for a job, unless it has already lost a reference.
pub spec fn Stream.has_accepted(self, before: Stream, packet: Packet) -> Bool {
  packet.preview == @preview
    and not before.is_closed
    and not before.packets.has(packet.number)
    and identical(@packets, before.packets.with_entry(packet.number, packet))
    and before.has_promised(packet.frame.references)
    and @stage_of(packet.number) is :waiting | :dropped(:lost_reference(_))
}

// Whether it has given out this report, and passed on one hold on the picture, if there is one.
pub spec fn Stream.has_delivered(self, before: Stream, report: Report, picture: Buffer?) -> Bool {
  not before.is_done() and @taken == before.taken + [report] and every buffer: Buffer {
    @holds_on(buffer) == before.holds_on(buffer) - Int(picture == buffer)
  }
}

// Whether it has gone on to the next preview, and remembers what the last one accepted.
pub spec fn Stream.follows(self, before: Stream) -> Bool {
  (@index, @settings, @preview) == (before.index, before.settings, before.preview + 1)
    and identical(@earlier_packets, before.earlier_packets + [before.packets])
    and @taken == before.taken
    and not @is_stopped
}

// Whether it's on the same preview, and has accepted just the same packets.
pub spec fn Stream.has_same_packets(self, before: Stream) -> Bool {
  @is_same_preview(before) and identical(@packets, before.packets)
}

// Whether its frames have at most been dropped, and any new ones are waiting or dropped.
pub spec fn Stream.has_only_grown(self, before: Stream) -> Bool {
  @is_same_preview(before) and every number: Int {
    if before.packets.has(number) {
      identical(@packets.get(number), before.packets.get(number))
        and @is_same_or_dropped(before, number)
    } else {
      @stage_of(number) is :vacant | :waiting | :dropped(_)
    }
  }
}

pub spec fn Stream.is_same_preview(self, before: Stream) -> Bool {
  @preview == before.preview and identical(@earlier_packets, before.earlier_packets)
}

// Whether the frame in this slot has moved to this stage, and no other frame has moved.
pub spec fn Stream.has_moved_only(self, before: Stream, slot: Slot, stage: Stage) -> Bool {
  (every other in 0..slot_count {
    @entries[other].number == before.entries[other].number
      and @entries[other].stage == if other == slot { stage } else { before.entries[other].stage }
  })
    and every number: Int {
      @stage_of(number)
        == if number == before.entries[slot].number { stage } else { before.stage_of(number) }
    }
}

// Whether this frame has been dropped for this reason, and any other only for a lost reference.
pub spec fn Stream.has_dropped(self, before: Stream, first: Int, reason: Reason) -> Bool {
  @stage_of(first) == :dropped(reason) and every number: Int {
    @is_same_or_dropped(before, number)
      and (number == first
        or @stage_of(number) == before.stage_of(number)
        or @stage_of(number) is :dropped(:lost_reference(_)))
  }
}

// Whether a frame is at the same stage as it was in `before`, or else was unfinished and is
// dropped.
pub spec fn Stream.is_same_or_dropped(self, before: Stream, number: Int) -> Bool {
  @stage_of(number) == before.stage_of(number)
    or (is_unfinished(before.stage_of(number)) and @stage_of(number) is :dropped(_))
}
