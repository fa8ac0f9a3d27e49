// How many buffers a stream can't do without, if its protected frames are to be finished. That
// takes them one at a time in decode order, and supposes that its other waiting frames are dropped.
//
// It's README.md's rule, the most frames that are in use at once, applied to the frames in the
// window. For those beyond it, there's only the packets' forecast.
part of stream

// Unless its packets say otherwise, a frame that's still to come is taken to need one more
// reference, and a buffer for itself.
const unseen_need = 2

// What's known of the buffers that essential frames will need, among those still to come.
type Forecast =
  | unsaid         // The latest packet left out `buffers_ahead`, so it has to be guessed.
  | nothing        // It said 0, or the stream is closed, so none is counting on what's kept now.
  | buffers(Size)  // It said that this many will be in use at once.

fn Forecast.of(packet: Packet) -> Forecast {
  count = packet.buffers_ahead else return :unsaid
  if count == 0 { :nothing } else { :buffers(count) }
}

pub data Demand {
  pinned: Int = 0,     // its pictures that have to stay until a protected frame has been made
  loose: Int = 0,      // its other unreported pictures
  peak: Int = 0,       // the most buffers that it will need at once, until it has none pinned
  next: Slot? = none,  // the protected frame that's taken first
}

// The pictures that are in use at one point, on the way through the protected frames.
type InUse {
  made: Slots,                 // the frames in the window that have a picture by then
  unmade: Slots = no_slots,    // the protected ones that don't
  listed: Slots,               // those that a frame after that point lists as a reference
  reported_listed: List<Int>,  // the same for frames that have left the window, by number
  in_window: Slots,            // those of `made` that are in use
}

fn InUse.count(self) -> Int { @in_window.size() + @reported_listed.size }

// Goes back to just before this frame is made. A picture is in use if a later frame lists it, or if
// it's displayed after one that's unmade, and so hasn't reached its own place.
fn InUse.step_back(edit self, stream: Stream, slot: Slot) {
  @made.remove(slot)
  @unmade.add(slot)
  for number in stream.entries[slot].references {
    if number < stream.next {
      @reported_listed.push_unique(number)
    } else {
      @listed.add(slot_of(number))
    }
  }

  first_unmade = @unmade.first_from(stream.head()) else panic("one has just been added")
  @in_window = @made.within(@listed).union(@made.after(first_unmade, stream.head()))
}

// Whether its packets say that a picture that's kept now may have to stay for an essential frame.
pub fn Stream.expects_essential(self) -> Bool { @forecast is :buffers(_) }

// The demand as it would be once these frames were `started`.
pub fn Stream.demand(self, started: Slots = no_slots) -> Demand {
  pictures = @ready.union(@running).union(started)
  to_make = @protected().within(@waiting).without(started)
  has_essential_to_come = @has_essential_to_come()
  if to_make.is_empty() and not has_essential_to_come { return Demand { loose: pictures.size() } }

  // This works back from when they've all been made.
  var in_use = @in_use_once_made(pictures.union(to_make))
  var peak = if has_essential_to_come { @peak_to_come(kept: in_use.count()) } else { 0 }
  order = @in_decode_order(to_make)
  for slot in reverse order {
    // With no picture kept after this frame, those that follow can wait for another turn.
    if in_use.count() == 0 { peak = 0 }
    in_use.step_back(self, slot)
    peak = max(peak, in_use.count() + 1)
  }

  Demand {
    pinned: in_use.count(),
    loose: pictures.without(in_use.in_window).size(),
    peak,
    next: order.first(),
  }
}

// Whether an essential frame that hasn't been submitted is counting on a picture that's kept now.
fn Stream.has_essential_to_come(self) -> Bool {
  match @forecast {
    :unsaid => @references.any((_, each) => each.is_for_essential and each.is_kept_for_later())
    :nothing => false
    :buffers(_) => true
  }
}

// The most buffers that will be in use beyond the window, if this many pictures are kept for that.
fn Stream.peak_to_come(self, kept: Int) -> Int {
  guess = min(kept + unseen_need, @settings.buffers)
  max(if @forecast is :buffers(count) { count } else { guess }, kept + 1)
}

// The pictures that are left in use, which are those for frames that haven't been submitted.
fn Stream.in_use_once_made(self, made: Slots) -> InUse {
  var listed = copy @awaited, reported_listed = List<Int>()
  for number, reference in @references {
    if number < @next and reference.is_kept_for_later() { reported_listed.push(number) }
  }

  // A frame behind a missing one can't be shown until that has come, so it stays as if it were
  // listed.
  if @expects_essential() { listed = listed.union(@submitted.without(@before_gap())) }
  InUse { made, listed, reported_listed, in_window: made.within(listed) }
}

fn Reference.is_kept_for_later(self) -> Bool { @uses_to_come > 0 and @picture is not :lost }

fn Stream.in_decode_order(self, frames: Slots) -> List<Slot> {
  var order = List<Slot>(), rest = copy frames
  order.reserve(frames.size())
  while rest.first_from(@head()) is some(first) {
    var slot = first
    while @entries[slot].needs.within(rest).first_from(@head()) is some(needed) { slot = needed }
    order.push(slot)
    rest.remove(slot)
  }

  order
}
