// The time that's set aside for protected frames. They're dealt out to the workers backward from
// their deadlines, so each has a latest start that leaves room for all of the others.
import ./pace { Pace, Paces }
import ./planner { Step }
import ./reports { Reason }
import ./shares { Shares }
import ./slots { Slot, Slots, slot_count }
import ./stream { Stream }
import ./tournament { Tournament }

type Reservation {
  step: Step,
  number: Size,
  cost: Duration,
  earliest_start: Duration,  // if it and its references each had a worker at once
  due: Duration,  // when it has to be finished
  is_blocked: Bool,  // If so, there's no telling when it can start, and it's dealt to nobody.
  latest_start: Duration = forever,
  waits_for_turn: Bool = false,  // whether it's overdue, but its stream is waiting for its turn
}

// When it will take a worker, if it's left for as long as it can be.
fn Reservation.start(self) -> Duration { max(@latest_start, @earliest_start) }

fn Reservation.is_waiting(self, streams: [Stream]) -> Bool {
  stream = streams[@step.stream]
  stream.waiting.has(@step.slot) and stream.number_in(@step.slot) == @number
}

// A time from which protected frames need all that's left, and whether of workers or of buffers.
pub data Squeeze { at: Duration, reason: Reason }

pub type Reservations {
  latest_starts: Map<Size, [Duration; slot_count]> = Map(),  // by stream, and then by slot
  queue: Deque<Reservation> = Deque(),  // those that were dealt, by their starts

  // Frames that have been protected since have no reservations yet.
  pub readonly unplanned_from: Duration = forever,  // None of them has to start before this, alone.
  backlog: Duration = 0s,  // how long all the protected frames, old and new, would take one worker
}

pub fn Reservations.empty() -> Reservations { Reservations {} }

// `free_at` says when each worker can begin.
pub fn Reservations.new(
  streams: [Stream],
  free_at: [Duration],
  paces: Paces,
  now: Duration,
  shares: Shares = Shares(),
) -> Reservations {
  var wanted = List<Reservation>()
  for stream in streams {
    if stream.protected().is_empty() { continue }
    wanted.append(wanted_by(stream, paces.of(stream.index), now, stream.blocked(now, shares)))
  }

  var reservations = Reservations {}
  if wanted.is_empty() { return reservations }

  wanted.sort_by_int(each => -each.due.micros())
  reservations.deal_backward(streams, edit wanted, free_at)
  wanted.retain(each => not each.is_blocked)
  wanted.sort_by(each => (each.start(), each.latest_start))
  reservations.queue = Deque.of(wanted)
  reservations
}

// Nothing has to give way to a stream that's overdue and waits for its turn, or the streams that
// it's waiting for would show nothing meanwhile. It keeps its place in the queue.
pub fn Reservations.note_turns(edit self, now: Duration, stream_waits: fn(Size) -> Bool) {
  var is_waiting = Map<Size, Bool>()
  for edit each in @queue {
    stream = each.step.stream
    if each.start() <= now and not is_waiting.has(stream) {
      is_waiting[stream] = stream_waits(stream)
    }

    each.waits_for_turn = is_waiting.get(stream) else false
  }
}

pub fn Reservations.is_empty(self) -> Bool { @queue.is_empty() }

// This is in the past for a frame that will be late, and `forever` for one with no reservation.
pub fn Reservations.latest_start(self, step: Step) -> Duration {
  @latest_starts.get(step.stream).map(starts => starts[step.slot]) else forever
}

// Call this when frames that are waiting have just been protected.
pub fn Reservations.note_unplanned(edit self, stream: Stream, frames: Slots, pace: Pace) {
  first = frames.first_from(stream.head()) else return
  var chain = 0s
  for slot in stream.protected() {
    cost = pace.predict(stream.entries[slot].cost)
    chain += cost
    if frames.has(slot) { @backlog += cost }
  }

  @unplanned_from = min(@unplanned_from, stream.entries[first].display_at - chain)
}

// Until when workers can be kept busy with other jobs, before those need reservations too.
pub fn Reservations.good_until(self, workers: Size) -> Duration {
  if @unplanned_from == forever { forever } else { @unplanned_from - @backlog / workers }
}

// Forgets the first reservations, if their frames have started or been dropped.
pub fn Reservations.tidy(edit self, streams: [Stream]) {
  while @queue.first() is some(first) and not first.is_waiting(streams) { @queue.pop_front() }
}

// Returns the first frame whose references have finished, and which passes the test.
pub fn Reservations.first_startable(self, streams: [Stream], test: fn(Step) -> Bool) -> Step? {
  for each in @queue {
    needs = streams[each.step.stream].entries[each.step.slot].needs
    if each.is_waiting(streams) and needs.is_empty() and test(each.step) { return each.step }
  }

  none
}

// Returns the first time before `limit` at which the reservations leave no worker or no buffer for
// another job that starts now. `free_at` says when each worker can begin.
pub fn Reservations.squeeze_before(
  self,
  limit: Duration,
  streams: [Stream],
  free_at: fn() -> List<Duration>,
  free_buffers: Size,
  now: Duration,
) -> Squeeze? {
  if (@queue.first()?.start() else forever) >= limit { return none }

  var ends = Heap.of(free_at(), is_sooner), buffers_left: Int = free_buffers
  workers = ends.size
  for each in @queue {
    at = max(each.start(), now)
    if at >= limit { break }
    if each.waits_for_turn or not each.is_waiting(streams) { continue }

    while ends.peek() is some(end) and end <= at { ends.pop(is_sooner) }
    ends.push(at + each.cost, is_sooner)
    buffers_left -= 1
    if ends.size >= workers { return Squeeze { at, reason: :overload } }
    if buffers_left <= 0 { return Squeeze { at, reason: :no_buffer } }
  }

  none
}

fn is_sooner(a: Duration, b: Duration) -> Bool { a < b }

// A stream's protected frames that are waiting, each before its references.
fn wanted_by(stream: Stream, pace: Pace, now: Duration, blocked: Slots) -> List<Reservation> {
  protected = stream.protected()
  var wanted = List<Reservation>(), ends = [now; slot_count], due = deadlines(stream)
  for slot in stream.queue {
    if not protected.has(slot) { continue }
    var earliest_start = now
    for needed in copy stream.entries[slot].needs {
      earliest_start = max(earliest_start, match stream.entries[needed].stage {
        :running(expected_end) => expected_end
        else => ends[needed]
      })
    }

    cost = pace.predict(stream.entries[slot].cost)
    ends[slot] = earliest_start + cost
    step = Step { stream: stream.index, slot }
    wanted.push(Reservation {
      step,
      number: stream.number_in(slot),
      cost,
      earliest_start,
      due: forever,
      is_blocked: blocked.has(slot),
    })
  }

  wanted.reverse()
  for edit each in wanted {
    each.due = due[each.step.slot]
    for needed in copy stream.entries[each.step.slot].needs {
      due[needed] = min(due[needed], each.due - each.cost)
    }
  }

  wanted
}

// Reports are in order, so each frame has to be finished by the time of the next essential one. If
// it's for one that's still to come, it has to be on time itself, or the window would fall behind.
fn deadlines(stream: Stream) -> [Duration; slot_count] {
  timed = stream.essential.union(stream.with_needs(stream.promised()))
  var due = [forever; slot_count], next = forever
  for at in reverse 0..slot_count {
    slot: Slot = (stream.head() + at) % slot_count
    entry = stream.entries[slot]
    if timed.has(slot) and entry.stage is not :dropped(_) { next = entry.display_at }
    due[slot] = next
  }

  due
}

// Deals out frames, of which the last to be due comes first.
fn Reservations.deal_backward(
  edit self,
  streams: [Stream],
  edit wanted: [Reservation],
  free_at: [Duration],
) {
  // For each worker, whether it's full, and minus the time from which it's taken.
  var workers = Tournament<(Bool, Duration)>.new(free_at.size, (false, -forever))
  first_free = free_at.min() else panic("there's a worker")
  for edit each in wanted {
    Step { stream, slot } = each.step
    edit starts = @latest_starts.get_or_insert_by(stream, () => [forever; slot_count])
    var end = each.due
    for dependent in copy streams[stream].entries[slot].dependents {
      end = min(end, starts[dependent])
    }

    starts[slot] = end - each.cost
    while not each.is_blocked {
      worker = workers.least()
      starts[slot] = min(end, -worker.key.1) - each.cost

      // A worker that's still busy then is no use, if another will be free sooner.
      is_full = free_at[worker.index] > max(starts[slot], first_free)
      workers.set(worker.index, (is_full, -starts[slot]))
      if not is_full { break }
    }

    each.latest_start = starts[slot]
    @backlog += each.cost
  }
}
