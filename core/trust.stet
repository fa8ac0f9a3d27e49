// How much longer a plan can be followed. Each `note_` function is one thing that wears it out.

// Only the first eighth of a plan is followed before it's made again. That keeps the plan close to
// what has really happened, at a cost for each frame that doesn't grow with the number of streams.
const plan_parts = 8

pub type Trust {
  planned_at: Duration = -forever,
  pub readonly change_count: Int = 0,  // how often frames have come, gone or moved on since then
  steps_left: Int = 0,                 // how many more of its steps to follow
  last_step_at: Duration = forever,    // when the last of those has to start
  submits_left: Int = 0,               // how many more frames may come, however distant they are

  // Workers may only rest on a plan if the frames that have come since can wait for the next one.
  // They can if they aren't needed until one worker could have done everything that's waiting.
  pub readonly may_rest: Bool = true,
  backlog_ends_at: Duration = forever,

  // whether the plan leaves out frames, to save buffers for other streams
  pub readonly defers_frames: Bool = false,
  // whether frames that it made time for have since been stopped
  pub readonly has_spare_time: Bool = false,
}

pub fn Trust.without_plan() -> Trust { Trust {} }

// For a new plan of so many steps. `lapses_at` says when each becomes too late to start, and
// `backlog` how long all of the frames that it wants would take one worker.
pub fn Trust.new(
  step_count: Size,
  lapses_at: fn(Size) -> Duration,
  backlog: Duration,
  defers_frames: Bool,
  now: Duration,
) -> Trust {
  steps_left = step_count.ceil_div(plan_parts)
  last_step_at = if steps_left > 0 { lapses_at(steps_left - 1) } else { forever }
  Trust {
    planned_at: now,
    steps_left,
    last_step_at,
    submits_left: step_count,
    backlog_ends_at: max(last_step_at, now) + backlog,
    defers_frames,
  }
}

// With no change at all, a new plan would only say the same.
pub fn Trust.is_used_up(self) -> Bool { @steps_left <= 0 and @change_count > 0 }

// Whether a new plan might find a job for a worker that this one leaves idle. A long plan takes
// more changes to earn that, or with more workers than ready frames it would be redone at every
// call.
pub fn Trust.may_miss_work(self, bookings_left: Size, free_buffers: Size) -> Bool {
  bookings_left < min(free_buffers, @change_count * plan_parts)
}

// Whether the plan expects a job to end. It doesn't if that had stalled when the plan was made.
pub fn Trust.counts_on_job(self, stalls_at: Duration) -> Bool { stalls_at > @planned_at }

// After this, the plan is used up as soon as anything has changed.
pub fn Trust.withdraw(edit self) { @steps_left = 0 }

// A frame has come, gone or moved on, or a packet is overdue.
pub fn Trust.note_change(edit self, outdates_plan: Bool) {
  @change_count += 1
  if outdates_plan { @withdraw() }
}

// One of the plan's steps has been started, or its frame has been dropped.
pub fn Trust.note_step(edit self) { @steps_left -= 1 }

// A frame has come, which has to start by its `last_chance`. With the later frames that it may
// need, work has to begin by `needed_by`.
pub fn Trust.note_submit(edit self, cost: Duration, last_chance: Duration, needed_by: Duration) {
  @submits_left -= 1
  if last_chance < @last_step_at or @submits_left <= 0 { @withdraw() }

  @backlog_ends_at += cost
  if needed_by < @backlog_ends_at { @may_rest = false }
}

// Frames that were waiting have been stopped, so there may be time for some that were given up.
pub fn Trust.note_stop(edit self) {
  @has_spare_time = true
  @withdraw()
}

// A job has ended. If the plan didn't count on that, it has no place for the frames that were
// waiting for the job.
pub fn Trust.note_job_end(edit self, stalls_at: Duration?) {
  if stalls_at is some(time) and not @counts_on_job(time) { @withdraw() }
  if @defers_frames { @may_rest = false }
}
