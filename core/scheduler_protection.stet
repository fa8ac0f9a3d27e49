// What a scheduler does for protected frames as it hands out each job. A plan only looks so far
// ahead, and jobs don't always keep to it, so it can't be left to the plan alone.
part of scheduler

fn Scheduler.is_protected(self, step: Step) -> Bool {
  @streams[step.stream].protected().has(step.slot)
}

fn Scheduler.expected_cost(self, step: Step) -> Duration {
  @paces.of(step.stream).predict(@streams[step.stream].entries[step.slot].cost)
}

// Whether the reservations have to be made again, before this frame is started or none is.
fn Scheduler.are_reservations_stale(self, chosen: Step?, now: Duration) -> Bool {
  good_until = @reserved.good_until(@settings.workers)
  step =
    chosen else return (good_until < forever and now >= good_until) or @may_have_missed_a_frame()

  // It would have to go before any newer frames anyway, if it's pressing and is due before them.
  (start, cost) = (@reserved.latest_start(step), @expected_cost(step))
  good_until < forever
    and now + cost > good_until
    and (now < start or start + cost > @reserved.unplanned_from)
}

// Jobs that have ended may have left a late frame far back in the reservations, or out of them.
// That only calls for a plan if nothing else is going on, which would lead to one.
fn Scheduler.may_have_missed_a_frame(self) -> Bool {
  if @change_count == 0 or @idle_workers.size < @settings.workers { return false }
  @holds_back or (not @reserved.is_empty() and (@pool.shares.common > 0 or @is_at_standstill()))
}

// Whether starting a frame now would be in a protected frame's way.
fn Scheduler.has_to_give_way(edit self, step: Step, edit squeeze: Squeeze?, now: Duration) -> Bool {
  if @is_squeezed_out(step, edit squeeze, now) { return true }
  if is_safe_to_start(@streams, step, @pool.free_count()) { return false }
  @shortage.of_buffers_until = forever
  true
}

// Whether a frame that started now would still be running when its worker or its buffer is needed
// for a protected frame. `squeeze` keeps that time for the next frame that's tried.
fn Scheduler.is_squeezed_out(edit self, step: Step, edit squeeze: Squeeze?, now: Duration) -> Bool {
  if @reserved.is_empty() { return false }

  // A protected frame has its own reservation from then on.
  until = min(now + @expected_cost(step), @reserved.latest_start(step))
  if squeeze is none {
    squeeze =
      @reserved.squeeze_before(until, @streams, () => @free_at(now), @pool.free_count(), now)
  }

  Squeeze { at, reason } = squeeze else return false
  if until <= at { return false }

  if reason is :no_buffer {
    @shortage.of_buffers_until = forever
  } else {
    @shortage.of_workers_until = max(@shortage.of_workers_until, until)
  }

  true
}

// Returns a protected frame that has to start now, or else notes when to look again.
fn Scheduler.due_reservation(edit self, now: Duration) -> Step? {
  claim if result is some(step) { @is_startable(step) }

  @resting_until = min(@resting_until, @reserved.good_until(@settings.workers))
  step = try @reserved.first_startable(@streams, step => {
    // It may not be protected any more, if the plan that would say so has been put off.
    now < @reserved.latest_start(step)
      or (@is_protected(step) and is_safe_to_start(@streams, step, @pool.free_count()))
  })

  start = @reserved.latest_start(step)
  if start <= now { return step }
  @resting_until = min(@resting_until, start)
  none
}

// With no job running and none to wait for, the protected frames need a window to move on, or a
// stream needs its own buffers back. So ordinary frames are dropped as they fall due.
fn Scheduler.give_up_if_stuck(edit self, now: Duration) {
  if @idle_workers.size < @settings.workers { return }
  if @reserved.is_empty() and not (@shortage.is_of_buffers() and @is_at_standstill()) { return }
  @shortage.of_buffers_until = forever
  @plan_from(forever, now)
  @trusted_steps = 0
}

// Frees a buffer at the least loss, if a protected frame has to start now.
fn Scheduler.reclaim_buffer(edit self, now: Duration) {
  proved require @pool.free_count() == 0
  claim @has_only_discarded(old self, but_for: none)
  claim @has_spared_essentials(old self) or (old self).is_out_of_buffers()

  if @are_reservations_stale(none, now) and not @try_replan(now) { return }
  if @due_reservation(now) is none { return }
  if @change_count > 0 and not @try_replan(now) { return }
  if @pool.free_count() > 0 { return }

  step = @due_reservation(now) else return
  if @planner.cheapest_buffer(@streams, @pool, may_discard: true) is some((index, frames)) {
    if index != step.stream and @can_wait_for_buffer(@streams[step.stream], now) { return }
    @drop_users(index, frames)
    if frames.within(@streams[index].ready).first_from(0) is some(slot) {
      @streams[index].discard(slot, edit @pool)
    }

    prove @has_spared_essentials(old self)
    @note_change(index)
  } else if @deadlocked_stream() is some(index) {
    @streams[index].drop(@streams[index].head(), :no_buffer, edit @pool)
    @note_change(index)
  }
}

// If every buffer is held by a stream whose next frame is protected and needs one, neither time nor
// a packet can be counted on to free any. This then returns the stream that has to lose that frame,
// which is the one that needs the most.
fn Scheduler.deadlocked_stream(self) -> Size? {
  claim if result is not none { @is_out_of_buffers() }

  if not @is_jammed() { return none }

  var loser: Size? = none, most = 0
  for index, stream in @streams {
    if not stream.has_pictures() { continue }
    if not stream.protected().has(stream.head()) { return none }
    peak = stream.demand().peak
    if peak > most { (loser, most) = (index, peak) }
  }

  loser
}
