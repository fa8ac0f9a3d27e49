import ./frames { Frame, Packet }
import ./pool { Pool }
import ./settings { Settings }

const only = Step { stream: 0, slot: 0 }

// Blame that knows of one frame, which could be on time if it started by 90 ms.
fn with_chance() -> Blame {
  var blame = Blame(1)
  blame.note_in_reach(only)
  blame
}

fn Blame.settled(edit self) -> Reason {
  var stream = Stream(0, Settings { workers: 1, buffers: 1 }), pool = Pool(1)
  frame = Frame { display_at: 100ms, cost: 10ms }
  expect stream.submit(Packet { stream: 0, number: 0, frame }, edit pool)
  @settle(only, stream, Pace())
  @reason(only)
}

test "a frame that never had a chance is too late, whatever was short" {
  var blame = Blame(1)
  blame.note_lack(each(Lack.free_buffer, Lack.worker(1s)))
  expect blame.settled() == :too_late
}

test "a shortage only counts if it outlasts the frame's last chance" {
  (until, counts) = each((90ms, false), (91ms, true))
  var busy = with_chance()
  busy.note_lack(:worker(until))
  expect (busy.settled() == :overload) == counts

  var empty = with_chance()
  empty.note_lack(each(Lack.free_buffer, Lack.spare_buffer))
  empty.end_shortages(free: 1, common: 1, idle_workers: 1, now: until)
  expect not empty.is_short_of_buffers() and (empty.settled() == :no_buffer) == counts
}

test "a lack of common buffers only counts for a stream that has used its share" {
  (room, reason) = each((0, Reason.no_buffer), (1, Reason.too_late))
  var blame = with_chance()
  blame.note_lack(:common_buffer)
  blame.note_own_room(0, room, now: 50ms)
  expect blame.settled() == reason
}
