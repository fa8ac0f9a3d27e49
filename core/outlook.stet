// Which of a stream's waiting frames are worth preparing, and when each has to start. It's worked
// out afresh for every plan, so a frame that one plan gives up on can come back in the next.
import ./pace { Pace }
import ./settings { Settings }
import ./slots { Slot, Slots, no_slots, slot_count }
import ./stream { Stream }
import ./times { last_moment }

// The frames that are wanted for their own sake. Any other is only wanted if one of these needs it.
pub data Goals {
  on_time: Slots = no_slots,  // to be finished by their display times
  soon: Slots = no_slots,  // needed by frames that are still to come, so they may be a little late
}

// Returns the goals that are left when these frames are given up altogether.
pub fn Goals.without(self, frames: Slots) -> Goals {
  Goals { on_time: @on_time.without(frames), soon: @soon.without(frames) }
}

pub fn Goals.within(self, frames: Slots) -> Goals {
  Goals { on_time: @on_time.within(frames), soon: @soon.within(frames) }
}

pub fn Goals.union(self, other: Goals) -> Goals {
  Goals { on_time: @on_time.union(other.on_time), soon: @soon.union(other.soon) }
}

// Returns the goals that are left when a frame is excused from the tighter of its deadlines.
pub fn Goals.excusing(self, slot: Slot) -> Goals {
  if not @on_time.has(slot) { return @without(Slots.of(slot)) }
  Goals { on_time: @on_time.without(Slots.of(slot)), soon: @soon }
}

pub data Timing {
  cost: Duration = 0s,
  earliest_end: Duration = 0s,  // if it and its references each had a worker as soon as they could
  latest_start: Duration = forever,  // to meet its own goal, and those of the frames that need it
  chain: Slots = no_slots,  // itself, and all that needs it, directly or not
}

pub type Outlook {
  pub readonly max_freeze: Duration,
  pub readonly timings: List<Timing>,
  pub readonly goals: Goals = Goals {},
  pub readonly wanted: Slots = no_slots,
  pub readonly protected: Slots = no_slots,  // These are wanted, whatever the goals are.
  pub readonly missed: Slots = no_slots,  // those that can't be finished by their display times
  reserved_starts: [Duration; slot_count] = [forever; slot_count],  // only for the protected
} where timings.size == slot_count

pub fn Outlook.new(settings: Settings) -> Outlook {
  Outlook { max_freeze: settings.max_freeze, timings: List.filled(slot_count, Timing {}) }
}

// Aims for every goal that's within reach, given that no worker is free until `first_start`. A
// frame that would be late by no more than `leeway` counts as on time.
pub fn Outlook.reset(
  edit self,
  stream: Stream,
  first_start: Duration,
  leeway: Duration,
  pace: Pace,
) {
  @goals = Goals {}
  @wanted = no_slots
  @protected = no_slots
  @missed = no_slots
  for slot in stream.queue {
    entry = stream.entries[slot]
    var start = first_start
    for needed in copy entry.needs {
      start = max(start, match stream.entries[needed].stage {
        :running(expected_end) => expected_end
        else => @timings[needed].earliest_end
      })
    }

    cost = pace.predict(entry.cost)
    @timings[slot] = Timing { cost, earliest_end: start + cost, chain: Slots.of(slot) }
    if start + cost > entry.display_at { @missed.add(slot) }
    if start + cost <= deadline(entry.display_at, leeway) { @goals.on_time.add(slot) }
    if stream.awaited.has(slot) and start + cost <= deadline(entry.display_at, @max_freeze) {
      @goals.soon.add(slot)
    }
  }

  for slot in reverse stream.queue {
    _ = @update(stream, slot)
    for needed in copy stream.entries[slot].needs {
      @timings[needed].chain = @timings[needed].chain.union(@timings[slot].chain)
    }
  }
}

// Call this after `reset`, to hold each protected frame to its reserved start. It also gets the
// goal of being on time, or as nearly as it can, since the frames after it will wait.
pub fn Outlook.protect(edit self, stream: Stream, reserved_start: fn(Slot) -> Duration) {
  @protected = stream.protected().within(stream.waiting)
  if @protected.is_empty() { return }

  @goals.on_time = @goals.on_time.union(@protected)
  for slot in reverse stream.queue {
    if not @protected.has(slot) { continue }

    // It can't start before its references end, or a late chain would seem to need every worker.
    has_needs = not stream.entries[slot].needs.is_empty()
    earliest_start = if has_needs { @timings[slot].earliest_end - @cost(slot) } else { -forever }
    @reserved_starts[slot] = deadline(max(reserved_start(slot), earliest_start), allowance: 0s)
    _ = @update(stream, slot)
  }
}

// Whether a frame's latest start comes from a reservation, which no excuse can put off. At the
// limits of time, that may be the reservation of a frame that needs it.
pub fn Outlook.is_reserved(self, stream: Stream, slot: Slot) -> Bool {
  @protected.has(slot)
    and (@latest_start(slot) == @reserved_starts[slot]
      or not @goals.on_time.union(@goals.soon).has(@first_to_suffer(stream, slot)))
}

// Changes the goals, to some of those that `reset` found.
pub fn Outlook.aim_for(edit self, stream: Stream, goals: Goals) {
  var stale =
    goals.on_time.differing_from(@goals.on_time).union(goals.soon.differing_from(@goals.soon))
  @goals = goals
  for slot in reverse stream.queue {
    if stale.has(slot) and @update(stream, slot) { stale = stale.union(stream.entries[slot].needs) }
  }
}

// Returns the frame that will be late if this one misses its latest start. That's either itself or
// one that needs it.
pub fn Outlook.first_to_suffer(self, stream: Stream, slot: Slot) -> Slot {
  var sufferer = slot
  while @most_urgent(stream.entries[sufferer].dependents) is some(dependent)
      and @latest_start(dependent) < @own_deadline(stream, sufferer) {
    sufferer = dependent
  }

  sufferer
}

pub fn Outlook.cost(self, slot: Slot) -> Duration { @timings[slot].cost }

// This is `forever` for a frame that isn't wanted.
pub fn Outlook.latest_start(self, slot: Slot) -> Duration { @timings[slot].latest_start }

// Returns the frame of these that has to start first. It's never one that needs another of them.
pub fn Outlook.most_urgent(self, among: Slots) -> Slot? {
  var others = among.within(@wanted)
  var best = try others.next()
  var soonest = @latest_start(best)
  while others.next() is some(slot) {
    if @latest_start(slot) < soonest { (best, soonest) = (slot, @latest_start(slot)) }
  }

  best
}

// Works out a frame's latest start from those of its dependents, and returns whether it changed.
fn Outlook.update(edit self, stream: Stream, slot: Slot) -> Bool {
  var end = @own_deadline(stream, slot)
  for dependent in stream.entries[slot].dependents.within(@wanted) {
    end = min(end, @latest_start(dependent))
  }

  is_protected = @protected.has(slot)
  if end == forever and not is_protected { @wanted.remove(slot) } else { @wanted.add(slot) }
  var latest_start = if end == forever { forever } else { end - @cost(slot) }
  if is_protected { latest_start = min(latest_start, @reserved_starts[slot]) }
  replace(edit @timings[slot].latest_start, latest_start) != latest_start
}

fn Outlook.own_deadline(self, stream: Stream, slot: Slot) -> Duration {
  display_at = stream.entries[slot].display_at
  if @goals.on_time.has(slot) { return max(display_at, @timings[slot].earliest_end) }
  if @goals.soon.has(slot) { deadline(display_at, @max_freeze) } else { forever }
}

// The allowance can be `forever`, but as a deadline that would mean that the frame isn't wanted.
fn deadline(display_at: Duration, allowance: Duration) -> Duration {
  min(display_at + allowance, last_moment)
}
