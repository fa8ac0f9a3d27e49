// What a scheduler does for protected frames as it hands out each job. A plan only looks so far
// ahead, and jobs don't always keep to it, so it can't be left to the plan alone.
part of scheduler

fn Scheduler.is_protected(self, step: Step) -> Bool {
  @streams[step.stream].protected().has(step.slot)
}

fn Scheduler.expected_cost(self, step: Step) -> Duration {
  @paces.of(step.stream).predict(@streams[step.stream].entries[step.slot].cost)
}

// What a frame lacks, if starting it now would be in a protected frame's way.
fn Scheduler.lack_for(self, step: Step, edit squeeze: Squeeze?, now: Duration) -> Lack? {
  if @squeezed_by(step, edit squeeze, now) is some(lack) { return lack }
  if is_safe_to_start(@streams, step, @pool.free_count()) { none } else { :spare_buffer }
}

// Whether it's its worker or its buffer that a protected frame would need, while a frame that
// started now was still running. `squeeze` keeps that time for the next frame that's tried.
fn Scheduler.squeezed_by(self, step: Step, edit squeeze: Squeeze?, now: Duration) -> Lack? {
  if @reserved.is_empty() { return none }

  // A protected frame has its own reservation from then on.
  until = min(now + @expected_cost(step), @reserved.latest_start(step))
  if squeeze is none {
    squeeze =
      @reserved.squeeze_before(until, @streams, () => @free_at(now), @pool.free_count(), now)
  }

  Squeeze { at, reason } = try squeeze
  if until <= at { return none }
  if reason is :no_buffer { :spare_buffer } else { :worker(until) }
}

// Returns a protected frame that has to start now, or else notes when to look again.
fn Scheduler.due_reservation(edit self, now: Duration) -> Step? {
  claim if result is some(step) { @is_startable(step) }

  @resting_until = min(@resting_until, @reserved.good_until(@settings.workers))
  step = try @reserved.first_startable(@streams, step => {
    // It may not be protected any more, if the plan that would say so has been put off.
    now < @reserved.latest_start(step)
      or (@is_protected(step) and is_safe_to_start(@streams, step, @pool.free_count()))
  })

  start = @reserved.latest_start(step)
  if start <= now { return step }
  @resting_until = min(@resting_until, start)
  none
}

// Frees a buffer at the least loss, if a protected frame has to start now.
fn Scheduler.reclaim_buffer(edit self, now: Duration) {
  proved require @pool.free_count() == 0
  claim @has_only_discarded(old self, but_for: none)
  claim @has_spared_essentials(old self) or (old self).is_out_of_buffers()

  if not @replan_for_buffer(now) or @pool.free_count() > 0 { return }

  step = @due_reservation(now) else return
  if @planner.cheapest_buffer(@streams, @pool, may_discard: true) is some((index, frames)) {
    if index != step.stream and @can_wait_for_buffer(@streams[step.stream], now) { return }
    @drop_users(index, frames)
    if frames.within(@streams[index].ready).first_from(0) is some(slot) {
      @streams[index].discard(slot, edit @pool)
    }

    prove @has_spared_essentials(old self)
    @note_change(index)
  } else if @deadlocked_stream() is some(index) {
    @streams[index].drop(@streams[index].head(), :no_buffer, edit @pool)
    @note_change(index)
  }
}

// If every buffer is held by a stream whose next frame is protected and needs one, neither time nor
// a packet can be counted on to free any. This then returns the stream that has to lose that frame,
// which is the one that needs the most.
fn Scheduler.deadlocked_stream(self) -> Size? {
  claim if result is not none { @is_out_of_buffers() }

  if not @is_jammed() { return none }

  var loser: Size? = none, most = 0
  for index, stream in @streams {
    if not stream.has_pictures() { continue }
    if not stream.protected().has(stream.head()) { return none }
    peak = stream.demand().peak
    if peak > most { (loser, most) = (index, peak) }
  }

  loser
}
