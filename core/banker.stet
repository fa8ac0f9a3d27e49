// Keeps protected frames out of a deadlock over buffers, by the banker's algorithm. A stream may
// only pin another picture if it could still finish, once others that can have done so.
import ./planner { Step }
import ./slots { Slots }
import ./stream { Demand, Stream }

pub fn is_safe_to_start(streams: [Stream], step: Step, free_buffers: Size) -> Bool {
  stream = streams[step.stream]
  if stream.protected().is_empty() and not stream.expects_essential() { return true }

  before = stream.demand()
  after = stream.demand(started: Slots.of(step.slot))
  if after.pinned == 0 or (after.pinned <= before.pinned and after.peak <= before.peak) {
    return true
  }

  // A stream that has begun, and can't finish as things are, goes as far as it can, in order.
  if before.next == step.slot {
    can_finish(streams, step.stream, after, free_buffers - 1)
      or (before.pinned > 0 and not can_finish(streams, step.stream, before, free_buffers))
  } else {
    after.peak <= stream.settings.buffers
      and can_finish(streams, step.stream, after, free_buffers - 1)
  }
}

// Whether a stream's protected frames can't go on until another stream has had its turn.
pub fn waits_for_turn(streams: [Stream], index: Size, free_buffers: Size) -> Bool {
  streams[index].demand().next is some(slot)
    and not is_safe_to_start(streams, Step { stream: index, slot }, free_buffers)
}

fn can_finish(streams: [Stream], index: Size, own: Demand, free_buffers: Int) -> Bool {
  buffers = streams[index].settings.buffers
  need = still_needed(own, buffers)

  // Usually enough buffers turn up before many streams have been looked at.
  var found = free_buffers + own.loose, holders = List<Demand>()
  for stream in streams {
    if need <= found { return true }
    if stream.index == index or (stream.running.is_empty() and not stream.has_pictures()) {
      continue
    }

    demand = stream.demand()
    found += demand.loose
    holders.push(demand)
  }

  var available = buffers - own.pinned - holders.sum(holder => holder.pinned)
  for holder in holders.sorted_by(holder => still_needed(holder, buffers)) {
    if still_needed(holder, buffers) <= available { available += holder.pinned }
  }

  need <= available
}

// A stream that needs more than there are is taken to need them all.
fn still_needed(demand: Demand, buffers: Size) -> Int { min(demand.peak, buffers) - demand.pinned }
