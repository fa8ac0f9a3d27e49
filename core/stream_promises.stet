// What a stream promises, in terms of its history. stream_invariants.stet says why it's so.
part of stream

// What has become of a frame so far. It's vacant if the frame was never submitted, and stays ready
// or dropped once it's been reported.
pub spec fn Stream.stage_of(self, number: Int) -> Stage { @stages.get(number) else :vacant }

pub spec fn is_unfinished(stage: Stage) -> Bool { stage is :waiting | :running(_) }

pub spec fn Stream.times_reported(self, number: Int) -> Int {
  @reports.count(report => report.number == number)
}

// No frame is reported twice, or without being submitted, and by the end each has been reported.
pub spec fn Stream.reports_each_frame_once(self) -> Bool {
  every number: Int {
    @times_reported(number) <= Int(@packets.has(number))
      and if @is_done() and @packets.has(number) { @times_reported(number) == 1 }
  }
}

// The reports are in display order, and each says what became of its frame.
pub spec fn Stream.reports_truly(self) -> Bool {
  (every at in 1..@reports.size { @reports[at - 1].number < @reports[at].number })
    and every report in @reports { is_outcome_of(report.outcome, @stage_of(report.number)) }
}

spec fn is_outcome_of(outcome: Outcome, stage: Stage) -> Bool {
  if outcome is :dropped(reason) { stage == :dropped(reason) } else { stage is :ready(_) }
}

// Whether a frame is at the same stage as it was in `before`, or else was unfinished and is
// dropped.
pub spec fn Stream.is_same_or_dropped(self, before: Stream, number: Int) -> Bool {
  @stage_of(number) == before.stage_of(number)
    or (is_unfinished(before.stage_of(number)) and @stage_of(number) is :dropped(_))
}
