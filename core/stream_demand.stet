// How many buffers a stream can't do without, if its protected frames are to be finished. That
// takes them one at a time in decode order, and supposes that its other waiting frames are dropped.
part of stream

// Unless its packets say otherwise, a frame that's still to come is taken to need one more
// reference, and a buffer for itself.
const unseen_need = 2

pub data Demand {
  pinned: Int = 0,     // its pictures that have to stay until a protected frame has been made
  loose: Int = 0,      // its other unreported pictures
  peak: Int = 0,       // the most buffers that it will need at once, until it has none pinned
  next: Slot? = none,  // the protected frame that's taken first
}

// Whether its packets say that a picture that's kept now may have to stay for an essential frame.
pub fn Stream.expects_essential(self) -> Bool { not @is_closed and (@buffers_ahead else 0) > 0 }

// The demand as it would be once these frames were `started`.
pub fn Stream.demand(self, started: Slots = no_slots) -> Demand {
  var reported = List<Int>(), is_promising = false
  for number, reference in @references {
    if reference.uses_to_come == 0 or reference.picture is :lost { continue }
    if number < @next { reported.push(number) }
    is_promising = is_promising or reference.is_for_essential
  }

  if @buffers_ahead is not none { is_promising = @expects_essential() }
  pictures = @ready.union(@running).union(started)
  to_make = @protected().within(@waiting).without(started)
  if to_make.is_empty() and not is_promising { return Demand { loose: pictures.size() } }

  // This works back from when they've all been made.
  var made = pictures.union(to_make), needed = copy @awaited
  if @expects_essential() { needed = needed.union(@submitted.without(@before_gap())) }
  var kept = made.within(needed), peak = 0
  if is_promising {
    count = kept.size() + reported.size
    peak = max(@buffers_ahead else min(count + unseen_need, @settings.buffers), count + 1)
  }

  order = @in_decode_order(to_make)
  for slot in reverse order {
    if kept.is_empty() and reported.is_empty() { peak = 0 }
    made.remove(slot)
    for number in @entries[slot].references {
      if number < @next { reported.push_unique(number) } else { needed.add(slot_of(number)) }
    }

    first = to_make.without(made).first_from(@head()) else slot
    kept = made.within(needed).union(made.after(first, @head()))
    peak = max(peak, kept.size() + reported.size + 1)
  }

  Demand {
    pinned: kept.size() + reported.size,
    loose: pictures.without(kept).size(),
    peak,
    next: order.first(),
  }
}

fn Stream.in_decode_order(self, frames: Slots) -> List<Slot> {
  var order = List<Slot>(), rest = copy frames
  while rest.first_from(@head()) is some(first) {
    var slot = first
    while @entries[slot].needs.within(rest).first_from(@head()) is some(needed) { slot = needed }
    order.push(slot)
    rest.remove(slot)
  }

  order
}
