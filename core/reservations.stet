// The time that's set aside for protected frames. They're dealt out to the workers backward from
// their deadlines, so each has a latest start that leaves room for all of the others.
import ./pace { Pace }
import ./planner { Step }
import ./slots { Slot, slot_count }
import ./stream { Stream }
import ./tournament { Tournament }

pub data Reservation {
  step: Step,
  cost: Duration,
  earliest_start: Duration,  // if it and its references each had a worker at once
  due: Duration,             // when it has to be finished
  is_blocked: Bool,          // whether it needs a job that has stalled, and so is dealt to nobody
}

pub type Reservations {
  latest_starts: Map<Size, [Duration; slot_count]> = Map(),  // by stream, and then by slot
}

pub fn Reservations.empty() -> Reservations { Reservations {} }

// `free_at` says when each worker can begin.
pub fn Reservations.new(
  streams: [Stream],
  free_at: [Duration],
  pace: Pace,
  now: Duration,
  stalled_if_due_by: Duration = -forever,
) -> Reservations {
  var wanted = List<Reservation>()
  for stream in streams {
    if stream.protected().is_empty() { continue }
    wanted.append(wanted_by(stream, pace, now, stalled_if_due_by))
  }

  var reservations = Reservations {}
  if wanted.is_empty() { return reservations }

  wanted.sort_by_int(each => -each.due.micros())
  reservations.deal_backward(streams, wanted, free_at)
  reservations
}

// This is in the past for a frame that will be late. The frame has to be protected and waiting.
pub fn Reservations.latest_start(self, step: Step) -> Duration {
  @latest_starts[step.stream][step.slot]
}

// A stream's protected frames that are waiting, each before its references.
fn wanted_by(
  stream: Stream,
  pace: Pace,
  now: Duration,
  stalled_if_due_by: Duration,
) -> List<Reservation> {
  protected = stream.protected()
  blocked = stream.dependents_of(stream.running_due_by(stalled_if_due_by))
  var wanted = List<Reservation>(), ends = [now; slot_count], due = deadlines(stream)
  for slot in stream.queue {
    if not protected.has(slot) { continue }
    var earliest_start = now
    for needed in copy stream.entries[slot].needs {
      earliest_start = max(earliest_start, match stream.entries[needed].stage {
        :running(expected_end) => expected_end
        else => ends[needed]
      })
    }

    cost = pace.predict(stream.entries[slot].cost)
    ends[slot] = earliest_start + cost
    step = Step { stream: stream.index, slot }
    wanted.push(Reservation {
      step,
      cost,
      earliest_start,
      due: forever,
      is_blocked: blocked.has(slot),
    })
  }

  wanted.reverse()
  for edit each in wanted {
    each.due = due[each.step.slot]
    for needed in copy stream.entries[each.step.slot].needs {
      due[needed] = min(due[needed], each.due - each.cost)
    }
  }

  wanted
}

// Reports are in order, so each frame has to be finished by the time of the next essential one. If
// it's for one that's still to come, it has to be on time itself, or the window would fall behind.
fn deadlines(stream: Stream) -> [Duration; slot_count] {
  timed = stream.essential.union(stream.with_needs(stream.promised()))
  var due = [forever; slot_count], next = forever
  for at in reverse 0..slot_count {
    slot: Slot = (stream.head() + at) % slot_count
    entry = stream.entries[slot]
    if timed.has(slot) and entry.stage is not :dropped(_) { next = entry.display_at }
    due[slot] = next
  }

  due
}

// Deals out frames, of which the last to be due comes first.
fn Reservations.deal_backward(
  edit self,
  streams: [Stream],
  wanted: [Reservation],
  free_at: [Duration],
) {
  // For each worker, whether it's full, and minus the time from which it's taken.
  var workers = Tournament<(Bool, Duration)>.new(free_at.size, (false, -forever))
  first_free = free_at.min() else panic("there's a worker")
  for each in wanted {
    Step { stream, slot } = each.step
    edit starts = @latest_starts.get_or_insert_by(stream, () => [forever; slot_count])
    var end = each.due
    for dependent in copy streams[stream].entries[slot].dependents {
      end = min(end, starts[dependent])
    }

    starts[slot] = end - each.cost
    while not each.is_blocked {
      worker = workers.least()
      starts[slot] = min(end, -worker.key.1) - each.cost

      // A worker that's still busy then is no use, if another will be free sooner.
      is_full = free_at[worker.index] > max(starts[slot], first_free)
      workers.set(worker.index, (is_full, -starts[slot]))
      if not is_full { break }
    }
  }
}
