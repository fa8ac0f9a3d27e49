// When a scheduler makes a new plan, and when it puts that off.
//
// It asks for one at four points:
// - before it looks for a job, if the plan is used up, or a jam has begun or ended. trust.stet says
//   what uses a plan up.
// - before it starts the plan's next frame, or leaves a worker idle, if the plan is stale
// - before it frees a buffer for a protected frame, if anything has changed
// - before it drops an overdue frame that the plan hadn't given up
//
// Any of those is put off while a caller that fell behind is catching up (catch_up.stet), and is
// then owed. When waiting can't help, it makes a plan that gives up every ordinary frame instead.
part of scheduler

// A plan that gives up keeps only the protected frames, so the rest are dropped as they fall due.
type Aim = show_most | give_up

fn Scheduler.replan_if_used_up(edit self, now: Duration) {
  if @is_plan_used_up() or @is_jammed() != @was_jammed { _ = @try_replan(now) }
}

fn Scheduler.is_plan_used_up(self) -> Bool { @trust.is_used_up() or @catch_up.is_plan_owed() }

// Forgets the reservations that have been used, and checks that the first one still can be.
fn Scheduler.check_reservations(edit self, now: Duration) {
  @reserved.tidy(@streams)

  // A packet becomes overdue with no call to say so, so that change is noticed here.
  if @is_reservation_stuck_at_gap(now) { @trust.note_change(outdates_plan: true) }
}

// Whether the first reservation is for a stream that has since got stuck at a missing packet.
fn Scheduler.is_reservation_stuck_at_gap(self, now: Duration) -> Bool {
  @reserved.first_startable(@streams, _ => true) is some(step)
    and @streams[step.stream].is_stuck_at_gap(now, @pool.shares)
}

// Whether to plan again before acting on the first booking that's startable, or on there being
// none.
fn Scheduler.is_plan_stale(self, startable: Booking?, now: Duration) -> Bool {
  if @are_reservations_stale(startable?.step, now) { return true }
  Booking { step, not_before } = startable
    else return @trust.may_miss_work(@bookings.size, @pool.free_count()) or now >= @next_stall()

  if @is_plan_used_up() or not @is_still_planned(step, now) { return true }
  now < not_before and (not @trust.may_rest or now >= @next_stall())
}

// Whether the plan's reasons for starting a frame still hold.
fn Scheduler.is_still_planned(self, step: Step, now: Duration) -> Bool {
  @planner.verdict(step) is not :unseen
    and (now < @lapses_at(step) or @is_protected(step))
    and @planner.is_still_wanted(@streams[step.stream], step)
}

// Whether the reservations have to be made again, before this frame is started or none is.
fn Scheduler.are_reservations_stale(self, chosen: Step?, now: Duration) -> Bool {
  good_until = @reserved.good_until(@settings.workers)
  step =
    chosen else return (good_until < forever and now >= good_until) or @may_have_missed_a_frame()

  // It would have to go before any newer frames anyway, if it's pressing and is due before them.
  (start, cost) = (@reserved.latest_start(step), @expected_cost(step))
  good_until < forever
    and now + cost > good_until
    and (now < start or start + cost > @reserved.unplanned_from)
}

// Jobs that have ended may have left a late frame far back in the reservations, or out of them.
// That only calls for a plan if nothing else is going on, which would lead to one.
fn Scheduler.may_have_missed_a_frame(self) -> Bool {
  if @trust.change_count == 0 or @idle_workers.size < @settings.workers { return false }
  @trust.defers_frames
    or (not @reserved.is_empty() and (@pool.shares.common > 0 or @is_at_standstill()))
}

// When the first of the jobs that the plan counts on will have stalled, if it hasn't ended by then.
fn Scheduler.next_stall(self) -> Duration {
  var first = forever
  for busy_until in @busy_until {
    if busy_until is some(end) and @trust.counts_on_job(end + job_grace) {
      first = min(first, end + job_grace)
    }
  }

  first
}

// Brings the plan up to date, if a protected frame has to start now. Returns false if none does, or
// the plan is put off.
fn Scheduler.replan_for_buffer(edit self, now: Duration) -> Bool {
  if @are_reservations_stale(none, now) and not @try_replan(now) { return false }
  if @due_reservation(now) is none { return false }
  @trust.change_count == 0 or @try_replan(now)
}

// Gives an overdue frame the chance of a new plan, now or once that's no longer put off. Returns
// false if it has no such chance.
fn Scheduler.replan_for_overdue(edit self, step: Step, now: Duration) -> Bool {
  is_given_up = @planner.verdict(step) is :unwanted
    and not @trust.has_spare_time
    and (not @was_jammed or @is_jammed())
  if is_given_up or now >= @overtaken_at(step.stream) { return false }

  if @put_off_plan(now) is some(until) {
    @agenda.set(step.stream, min(until, @overtaken_at(step.stream)))
  } else {
    @replan(now)
  }

  true
}

// Notes whether the caller has left a frame that's due for too long.
fn Scheduler.check_on_caller(edit self, now: Duration) {
  if now > max(@agenda.least().key, @catch_up.caught_up_at) + caller_grace {
    @catch_up.note_behind(now)
  }
}

// Whether this is its stream's next frame, and has come so late that its source must be behind.
fn Scheduler.has_come_late(self, step: Step, now: Duration) -> Bool {
  entry = @streams[step.stream].entries[step.slot]
  step.slot == @streams[step.stream].head()
    and entry.stage is not :vacant
    and now > entry.display_at + packet_grace
    and @planner.verdict(step) is :unseen
}

// Returns the time until which a plan has to wait, or none if it can be made now.
fn Scheduler.put_off_plan(edit self, now: Duration) -> Duration? {
  @catch_up.put_off(@trust.change_count, now)
}

// Returns false if the plan is put off. Any frame that misses its chance by that is one too many
// for the machine.
fn Scheduler.try_replan(edit self, now: Duration) -> Bool {
  if @put_off_plan(now) is some(until) {
    @resting_until = min(@resting_until, until)
    @blame.note_lack(:worker(until))
    return false
  }

  @replan(now)
  true
}

// Plans afresh, first clearing a jam at the least loss. If no one drop would clear it, nothing is
// worth waiting for, and frames are dropped as they fall due until it's over.
fn Scheduler.replan(edit self, now: Duration) {
  @was_jammed = false
  @make_plan(:show_most, now)
  if not @is_jammed() { return }

  if @planner.cheapest_buffer(@streams, @pool) is some((index, users)) {
    @drop_users(index, users)
    return @make_plan(:show_most, now)
  }

  @was_jammed = true
  @make_plan(:give_up, now)
}

// With no job running and none to wait for, the protected frames need a window to move on, or a
// stream needs its own buffers back. So ordinary frames are dropped as they fall due.
fn Scheduler.give_up_if_stuck(edit self, now: Duration) {
  if @idle_workers.size < @settings.workers { return }
  if @reserved.is_empty() and not (@blame.is_short_of_buffers() and @is_at_standstill()) { return }
  @blame.note_lack(:spare_buffer)
  @make_plan(:give_up, now)
  @trust.withdraw()
}

fn Scheduler.make_plan(edit self, aim: Aim, now: Duration) {
  if @was_jammed or (@blame.found_pool_empty and @has_missed_next_step(now)) {
    @blame.note_starved_plan(@streams, @planner)
  }

  free_at = @free_at(now)
  @reserved = Reservations(@streams, free_at, @paces, now, @pool.shares)
  @reserved.note_turns(now, index => waits_for_turn(@streams, index, @pool.free_count()))
  @bookings = @planner.plan(
    @streams,
    // The planner gives up each ordinary frame that no worker is free for in time.
    worker => if aim is :give_up { forever } else { free_at[worker] },
    @paces,
    now,
    @reserved,
    @pool.shares,
  )
  @blame.note_plan(@streams, @planner, @paces)
  @trust = Trust(
    @bookings.size,
    at => @lapses_at(@bookings[at].step),
    @planner.backlog(),
    defers_frames: @streams.any(stream => not stream.deferred(now).is_empty()),
    now,
  )
  @catch_up.note_plan()

  due = List.filled_by(@streams.size, index => @due_at(index))
  @agenda.set_all(index => due[index])
  for index in 0..@streams.size { @openings.note_change(index) }
}

// Whether the plan's most urgent frame has missed its start, though its references had finished.
fn Scheduler.has_missed_next_step(self, now: Duration) -> Bool {
  step = @bookings.first()?.step else return false
  @streams[step.stream].waiting.has(step.slot)
    and now >= @lapses_at(step)
    and @streams[step.stream].entries[step.slot].needs.is_empty()
}
