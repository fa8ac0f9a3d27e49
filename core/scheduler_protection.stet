// What a scheduler does for protected frames as it hands out each job. A plan only looks so far
// ahead, and jobs don't always keep to it, so it can't be left to the plan alone.
part of scheduler

fn Scheduler.is_protected(self, step: Step) -> Bool {
  @streams[step.stream].protected().has(step.slot)
}

fn Scheduler.expected_cost(self, step: Step) -> Duration {
  @pace.predict(@streams[step.stream].entries[step.slot].cost)
}

// Whether starting this frame, or none, could be too much for frames that were protected after the
// plan was made. It can't be if it would have to go before them anyway.
fn Scheduler.is_ahead_of_reservations(self, chosen: Step?, now: Duration) -> Bool {
  if @reserved.unplanned_from == forever { return false }

  good_until = @reserved.good_until(@settings.workers)
  step = chosen else return now >= good_until
  cost = @expected_cost(step)
  now + cost > good_until
    and (now < @planner.reserved_start(step)
      or @planner.reserved_start(step) + cost > @reserved.unplanned_from)
}

// Whether a frame that started now would still be running when its worker or its buffer is needed
// for a protected frame. `squeeze` keeps that time for the next frame that's tried.
fn Scheduler.has_to_give_way(edit self, step: Step, edit squeeze: Squeeze?, now: Duration) -> Bool {
  if @reserved.is_empty() { return false }

  // A protected frame has its own reservation from then on.
  until = min(now + @expected_cost(step), @planner.reserved_start(step))
  if squeeze is none {
    squeeze =
      @reserved.squeeze_before(until, @streams, () => @free_at(now), @pool.free_count(), now)
  }

  Squeeze { at, reason } = squeeze else return false
  if until <= at { return false }

  if reason is :no_buffer {
    @shortage.of_buffers_until = forever
  } else {
    @shortage.of_workers_until = max(@shortage.of_workers_until, until)
  }

  true
}

// Returns a protected frame that has to start now, or else notes when to look again.
fn Scheduler.due_reservation(edit self, now: Duration) -> Step? {
  claim if result is some(step) { @is_startable(step) }

  @resting_until = min(@resting_until, @reserved.good_until(@settings.workers))
  step = try @reserved.first_startable(@streams)
  start = @planner.reserved_start(step)
  if start <= now { return step }
  @resting_until = min(@resting_until, start)
  none
}
