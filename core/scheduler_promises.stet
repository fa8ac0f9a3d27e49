// What a scheduler promises, whichever frames its planner picks. Its methods' claims tie each
// stream's history to what the caller has put in and got out.
part of scheduler

// No frame of any preview is reported twice, and once the scheduler is done, every one that it
// accepted has been. A stream's reports are in order of preview, and then of number.
pub proof fn each_frame_is_reported_once(scheduler: Scheduler) {
  claim every stream in scheduler.streams {
    stream.reports_each_frame_once() and stream.reports_truly()
  }

  claim every each in scheduler.streams {
    each.gives_each_frame_once() and stream.are_in_order(each.taken)
  } by {
    stream.ledger_adds_up(each)
  }

  claim scheduler.is_done()
    == ((every stream in scheduler.streams { stream.is_done() })
      and (scheduler.is_ending or not scheduler.settings.stays_open))

  prove every each in scheduler.streams {
    each.reports_each_frame_once() and each.reports_truly()
  } by {
    stream.promises_are_kept(each)
  }
}

// A frame is only ever running or ready after all of its references have finished.
pub proof fn references_come_first(scheduler: Scheduler) {
  claim every each in scheduler.streams { each.starts_after_references() }
}

// Whatever needs a dropped frame is dropped, and `lost_reference` always names such a frame.
pub proof fn a_drop_takes_all_that_needs_it(scheduler: Scheduler) {
  claim every each in scheduler.streams {
    each.drops_all_dependents() and each.has_true_reasons()
  } by {
    stream.promises_are_kept(each)
  }
}

// A picture is only discarded if no job was ever started from it.
pub proof fn no_work_is_spent_on_a_broken_chain(scheduler: Scheduler) {
  claim every each in scheduler.streams { each.wastes_no_work() }
}

// A buffer has a hold on it for as long as it's in use, and no longer.
pub proof fn buffers_are_held_while_in_use(scheduler: Scheduler, buffer: Buffer) {
  require not scheduler.was_misused
  claim (scheduler.pool.holds_on(buffer) > 0) == scheduler.is_in_use(buffer)

  prove every each in scheduler.streams {
    each.holds_on(buffer) >= 0 and (each.holds_on(buffer) > 0) == each.requires(buffer)
  } by {
    stream.holds_what_it_requires(each, buffer)
  }
}

// A stopped preview keeps no buffer, so only its jobs and deliveries that are still out can have
// any.
pub proof fn a_stop_frees_its_buffers(scheduler: Scheduler, buffer: Buffer) {
  claim every each in scheduler.streams {
    if each.is_stopped { not each.requires(buffer) }
  }

  prove every each in scheduler.streams {
    if each.is_stopped { not each.requires(buffer) }
  } by {
    if each.is_stopped {
      stream.holds_nothing_once_over(each)
      stream.holds_what_it_requires(each, buffer)
    }
  }
}

// The buffers of one job, or of one delivery, that hasn't been given back.
type Loan = List<Buffer>

spec fn Job.loan(self) -> [Buffer] { @inputs + [@output] }

spec fn Scheduler.is_in_use(self, buffer: Buffer) -> Bool {
  (any stream in @streams { stream.requires(buffer) }) or any loan in @loans { loan.has(buffer) }
}

spec fn Scheduler.has_exact_holds(self) -> Bool {
  every buffer: Buffer {
    @pool.holds_on(buffer)
      == @streams.sum(stream => stream.holds_on(buffer)) + @loans.sum(loan => loan.count_of(buffer))
  }
}

// A job's output is in no other loan, and has no picture that any stream requires.
spec fn Scheduler.is_safe_to_overwrite(self, before: Scheduler, output: Buffer) -> Bool {
  @was_misused
    or (not (any stream in @streams { stream.requires(output) })
      and not any loan in before.loans { loan.has(output) })
}

// A waiting frame's references are in use, so none of them is in a buffer that has no holds.
proof fn spares_inputs(
  scheduler: Scheduler,
  index: Size,
  number: Int,
  inputs: [Buffer],
  output: Buffer,
) {
  require scheduler.pool.holds_on(output) == 0 and index < scheduler.streams.size
  require scheduler.streams[index].stage_of(number) is :waiting
  require scheduler.streams[index].are_pictures_for(number, inputs)
  claim scheduler.was_misused or not inputs.has(output)

  if not scheduler.was_misused and inputs.find(output) is some(at) {
    buffers_are_held_while_in_use(scheduler, output)
    reference = scheduler.streams[index].references_of(number)[at]
    prove scheduler.streams[index].is_required(reference)
  }
}

proof fn stays_unrequired(before: Scheduler, after: Scheduler, buffer: Buffer) {
  require before.pool.holds_on(buffer) == 0 and after.was_misused == before.was_misused
  require after.streams.size == before.streams.size
  require every index, each in after.streams {
    each.holds_on(buffer) <= before.streams[index].holds_on(buffer)
  }

  claim after.is_safe_to_overwrite(before, buffer)

  if not before.was_misused {
    buffers_are_held_while_in_use(before, buffer)
    prove every each in before.streams { each.holds_on(buffer) <= 0 } by {
      stream.holds_what_it_requires(each, buffer)
    }
  }
}

spec fn repaid(loans: [List<Buffer>], loan: [Buffer]) -> [List<Buffer>] {
  if loans.find(loan) is some(at) { loans.without(at) } else { loans }
}

spec fn Scheduler.is_startable(self, step: Step) -> Bool {
  @streams.get(step.stream) is some(stream)
    and stream.waiting.has(step.slot)
    and stream.entries[step.slot].needs.is_empty()
}

// No job or delivery is out, which could give a buffer back, and none is free.
spec fn Scheduler.is_out_of_buffers(self) -> Bool {
  @idle_workers.size == @settings.workers and @lent_count == 0 and @pool.free_count() == 0
}

spec fn Scheduler.is_playing(self, index: Size, preview: Size) -> Bool {
  @streams.get(index) is some(stream) and stream.preview == preview and not stream.is_stopped
}

// The rest compare a scheduler with how it was `before` a call.

spec fn Scheduler.has_accepted(self, before: Scheduler, packet: Packet) -> Bool {
  before.streams.get(packet.stream) is some(was)
    and @streams.get(packet.stream) is some(stream)
    and stream.has_accepted(was, packet)
    and @has_same_packets(before, but_for: packet.stream)
    and @has_only_dropped(before, but_for: (packet.stream, packet.number))
}

// It has stopped this stream, and left the others alone.
spec fn Scheduler.has_stopped(self, before: Scheduler, index: Size) -> Bool {
  @has_same_streams(before, but_for: index)
    and @streams.get(index) is some(stream)
    and stream.is_stopped
}

// The stream has gone on to its next preview, whose frames haven't started, and the others are as
// they were.
spec fn Scheduler.has_opened(self, before: Scheduler, index: Size, preview: Size) -> Bool {
  @has_same_streams(before, but_for: index)
    and before.streams.get(index) is some(was)
    and @streams.get(index) is some(stream)
    and stream.follows(was)
    and stream.preview == preview
    and every number: Int { stream.stage_of(number) is :vacant | :waiting | :dropped(_) }
}

// Only this stream has accepted packets or been closed, and only if a seek had some left for it.
// The frames that were there have at most been dropped.
spec fn Scheduler.has_only_topped_up(self, before: Scheduler, fed: Size?) -> Bool {
  @streams.size == before.streams.size and every index, stream in @streams {
    was = before.streams[index]
    stream.has_only_grown(was)
      and if index != fed or before.unsent[index].is_empty() {
        stream.has_same_packets(was) and stream.is_closed == was.is_closed
      }
  }
}

// The report is its stream's latest, it's true, and it's on time.
spec fn Scheduler.has_delivered(
  self,
  before: Scheduler,
  delivery: Delivery,
  now: Duration,
) -> Bool {
  report = delivery.report
  before.streams.get(report.stream) is some(was)
    and @streams.get(report.stream) is some(stream)
    and stream.taken == was.taken + [report]
    and stream.is_true_delivery(report, delivery.picture)
    and stream.is_timely(report, now, @settings.tolerance)
    and @has_same_reports(before, but_for: report.stream)
    and if delivery.picture is some(buffer) {
      @has_lent(before, [buffer])
    } else {
      @has_same_loans(before)
    }
}

// The job is for a waiting frame of a preview that's playing, and its inputs are its references'
// finished pictures.
spec fn Scheduler.has_started(self, before: Scheduler, job: Job) -> Bool {
  before.streams.get(job.stream) is some(was)
    and @streams.get(job.stream) is some(stream)
    and @is_playing(job.stream, job.preview)
    and was.stage_of(job.number) is :waiting
    and stream.stage_of(job.number) is :running(_)
    and was.are_pictures_for(job.number, job.inputs)
    and @has_lent(before, job.loan())
}

// The job's frame has its picture or is dropped, unless it was dropped or its preview was replaced
// while the job ran.
spec fn Scheduler.has_finished(self, before: Scheduler, job: Job, succeeded: Bool) -> Bool {
  before.streams.get(job.stream) is some(was)
    and @streams.get(job.stream) is some(stream)
    and stream.stage_of(job.number)
      == if job.preview != was.preview or was.stage_of(job.number) is not :running(_) {
        was.stage_of(job.number)
      } else if succeeded {
        :ready(job.output)
      } else {
        :dropped(:failed)
      }
}

// Whether every stream, but for one, has accepted just the packets that it had in `before`.
spec fn Scheduler.has_same_packets(self, before: Scheduler, but_for: Size?) -> Bool {
  @streams.size == before.streams.size and every index, stream in @streams {
    stream.is_same_preview(before.streams[index])
      and (index == but_for or stream.has_same_packets(before.streams[index]))
  }
}

spec fn Scheduler.has_same_streams(self, before: Scheduler, but_for: Size) -> Bool {
  @streams.size == before.streams.size and every index, stream in @streams {
    index == but_for or identical(stream, before.streams[index])
  }
}

spec fn Scheduler.has_same_stops(self, before: Scheduler) -> Bool {
  @streams.size == before.streams.size
    and every index, stream in @streams { stream.is_stopped == before.streams[index].is_stopped }
}

spec fn Scheduler.has_no_new_seeks(self, before: Scheduler) -> Bool {
  @unsent.size == before.unsent.size
    and every index, unsent in @unsent { unsent.size <= before.unsent[index].size }
}

spec fn Scheduler.has_closed(self, before: Scheduler, only: Size?) -> Bool {
  @streams.size == before.streams.size and every index, stream in @streams {
    stream.is_closed == (index == only or before.streams[index].is_closed)
  }
}

spec fn Scheduler.has_same_reports(self, before: Scheduler, but_for: Size?) -> Bool {
  @streams.size == before.streams.size and every index, stream in @streams {
    index == but_for or stream.taken == before.streams[index].taken
  }
}

// Whether the only thing that has happened to any frame, but for one, is that it was dropped
// unfinished.
spec fn Scheduler.has_only_dropped(self, before: Scheduler, but_for: (Size, Size)?) -> Bool {
  @streams.size == before.streams.size and every index, stream in @streams {
    every number: Int {
      (but_for is some((its_stream, its_number)) and index == its_stream and number == its_number)
        or stream.is_same_or_dropped(before.streams[index], number)
    }
  }
}

// The same, except that an ordinary frame that was ready may have been dropped too.
spec fn Scheduler.has_only_discarded(self, before: Scheduler, but_for: (Size, Size)?) -> Bool {
  @streams.size == before.streams.size and every index, stream in @streams {
    every number: Int {
      (but_for is some((its_stream, its_number)) and index == its_stream and number == its_number)
        or stream.is_same_or_discarded(before.streams[index], number)
    }
  }
}

spec fn Scheduler.has_spared_essentials(self, before: Scheduler) -> Bool {
  @streams.size == before.streams.size
    and every index, stream in @streams { stream.has_spared_essentials(before.streams[index]) }
}

spec fn Scheduler.has_same_loans(self, before: Scheduler) -> Bool {
  @loans == before.loans and @was_misused == before.was_misused
}

spec fn Scheduler.has_lent(self, before: Scheduler, loan: [Buffer]) -> Bool {
  @loans == before.loans + [loan] and @was_misused == before.was_misused
}

spec fn Scheduler.has_taken_back(self, before: Scheduler, loan: [Buffer]) -> Bool {
  @loans == repaid(before.loans, loan)
    and @was_misused == (before.was_misused or not before.loans.has(loan))
}
