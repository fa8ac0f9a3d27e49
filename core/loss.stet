// What it would cost the viewers to go without a frame.
import ./outlook { Outlook }
import ./slots { Slot, Slots }
import ./stream { Stream }

// Losses are compared field by field, so the order of the fields is the shedding policy.
pub data Loss {
  excess_freeze: Duration,  // how far `freeze` goes past `max_freeze`
  frames: Int,              // how many frames would have been on time, and now won't be
  freeze: Duration,         // the longest that the picture would stand still around any of them
  // minus the frame's cost, so that of two equal losses the dearer frame goes
  time_spent: Duration,
}

Loss is Ordered

// This is greater than any real loss.
pub const nothing_to_lose = Loss {
  excess_freeze: Duration.from_ms(Int.max_value()),
  frames: Int.max_value(),
  freeze: 0s,
  time_spent: 0s,
}

// The loss of a frame and of everything that needs it, on top of what's been given up already.
pub fn loss_of(stream: Stream, outlook: Outlook, slot: Slot) -> Loss {
  loss_of_chain(stream, outlook, outlook.timings[slot].chain, outlook.cost(slot))
}

// The same for several frames together, when it isn't time that's to be saved. They may be ready.
pub fn loss_of_all(stream: Stream, outlook: Outlook, frames: Slots) -> Loss {
  var chain = copy frames
  for slot in frames.without(stream.ready) { chain = chain.union(outlook.timings[slot].chain) }
  loss_of_chain(stream, outlook, chain, 0s)
}

fn loss_of_chain(stream: Stream, outlook: Outlook, chain: Slots, cost: Duration) -> Loss {
  // Or else the planner would try to make room by giving up a frame that isn't there.
  claim result < nothing_to_lose

  lost = chain.within(outlook.goals.on_time.union(stream.ready))
  time_spent = -cost
  if not chain.within(outlook.goals.soon.union(stream.ready.within(stream.awaited))).is_empty() {
    // There's no telling how many frames still to come will need these, so the freeze is taken to
    // be endless. It's worse still for a viewer who has been waiting already.
    waited =
      stream.frozen_since.map(since => first_display(stream, stream.submitted) - since) else 0s
    return Loss {
      excess_freeze: forever + waited,
      frames: lost.size(),
      freeze: forever,
      time_spent,
    }
  }

  shown = outlook.goals.on_time.union(stream.running).union(stream.ready).without(lost)
  freeze = longest_freeze(stream, shown, lost)
  Loss {
    excess_freeze: max(freeze - outlook.max_freeze, 0s),
    frames: lost.size(),
    freeze,
    time_spent,
  }
}

// How long a stream's next frame is worth waiting for, though that holds up one that's `ready`.
// It's while a frame that needs it isn't due, and the wait is no worse a freeze than losing those.
pub fn worth_waiting_until(stream: Stream, ready: Slot) -> Duration {
  head = stream.head()
  chain = stream.dependents_of(Slots.of(head)).union(Slots.of(head))
  last = chain.last_from(head) else panic("the frame itself is among them")
  is_awaited = not chain.within(stream.awaited).is_empty()
  freeze = longest_freeze(stream, stream.submitted.without(chain), chain.after(ready, head))
  min(
    if is_awaited { forever } else { stream.entries[last].display_at },
    stream.entries[head].display_at + max(freeze, stream.settings.max_freeze),
  )
}

// The longest of the gaps between shown frames that has a lost frame in it.
fn longest_freeze(stream: Stream, shown: Slots, lost: Slots) -> Duration {
  head = stream.head()
  var longest = 0s, rest = lost
  while rest.first_from(head) is some(slot) {
    start = match shown.before(slot, head).last_from(head) {
      some(previous) => first_display(stream, stream.submitted.after(previous, head))
      none => stream.frozen_since else first_display(stream, stream.submitted)
    }

    end = shown.after(slot, head).first_from(head) else stream.submitted.last_from(head) else slot
    longest = max(longest, stream.entries[end].display_at - start)
    rest = rest.after(end, head)
  }

  longest
}

fn first_display(stream: Stream, frames: Slots) -> Duration {
  slot = frames.first_from(stream.head()) else panic("the lost frame is among them")
  stream.entries[slot].display_at
}
