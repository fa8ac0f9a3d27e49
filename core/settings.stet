// The pipeline's bounds, and how fussy its viewers are.
import ./slots { slot_count }

pub type Count = Size where it >= 1
pub type Window = Int where 1 <= it <= slot_count
pub type Span = Duration where it >= 0s

pub data Settings {
  streams: Count = 1,  // how many broadcasts can play at once
  workers: Count,  // how many frames can be prepared at once
  buffers: Count,  // how many pictures can exist at once, for all of the streams together
  window: Window = slot_count,  // how far ahead of its next report a stream accepts frames
  tolerance: Span = 5ms,  // a frame that's delivered no later than this still counts as shown
  max_freeze: Span = 200ms,  // a freeze that's longer than this is worse than losing more frames
  lead: Span = 1s,  // how much sooner than it needs to a frame may start, and tie up a buffer
  stays_open: Bool = false,  // whether to wait for more previews, once every stream has played out
}

// The tolerance is spent in two halves. A plan may expect a frame to be this late, and the frame
// may then start this long after the plan said.
pub fn Settings.leeway(self) -> Duration { @tolerance / 2 }
