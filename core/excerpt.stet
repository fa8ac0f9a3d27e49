// The part of a broadcast that a seek plays. It takes time in proportion to the broadcast's length,
// and needs no scheduler, so threads make it before they take the pipeline's lock.
import ./frames { Frame, Packet, PreviewRefused, Refused, decode_order }
import ./pool { Pool }
import ./settings { Settings }
import ./stream { Stream }

// With these settings, a preview that begins at `first` accepts all of the packets, in this order.
pub type Excerpt {
  pub readonly settings: Settings,
  pub readonly stream: Size,
  pub readonly first: Size,
  packets: Deque<Packet>,
}

pub fn Excerpt.new(
  settings: Settings,
  stream: Size,
  broadcast: [Frame],
  wanted: Int,
  begins_at: Duration,
) -> Excerpt fails Refused | PreviewRefused {
  if not 0 <= wanted < broadcast.size { fail PreviewRefused.outside_broadcast(wanted) }

  // A bad reference refuses the whole broadcast, even if it's in the part that's skipped.
  _ = decode_order(stream, broadcast)

  first = starting_point(broadcast, wanted)
  var packets = decode_order(stream, broadcast, first: first)
  for edit packet in packets {
    // A frame that's never displayed stays that way, and so is refused.
    if packet.frame.display_at >= forever { continue }
    packet.frame.display_at = begins_at + (packet.frame.display_at - broadcast[first].display_at)
  }

  try_out(Stream(stream, settings, first), packets)
  Excerpt { settings, stream, first, packets: Deque.of(packets) }
}

pub fn Excerpt.into_packets(take self) -> Deque<Packet> { take @packets }

// The latest frame, at or before the one wanted, such that nothing from there on needs an earlier
// one.
fn starting_point(broadcast: [Frame], wanted: Size) -> Size {
  claim result <= wanted and (result == 0 or stands_alone(broadcast, result))
  claim every later in result + 1..min(wanted + 1, broadcast.size) {
    not stands_alone(broadcast, later)
  }

  var earliest_needed: Int = broadcast.size
  for number in reverse 1..broadcast.size {
    invariant every from in 0..=broadcast.size {
      (from <= earliest_needed) == needs_nothing_before(broadcast, number, from)
    }

    if broadcast[number].references.min() is some(least) {
      earliest_needed = min(earliest_needed, least)
    }

    if number <= wanted and earliest_needed >= number { return number }
  }

  0
}

spec fn stands_alone(broadcast: [Frame], first: Int) -> Bool {
  needs_nothing_before(broadcast, first, first)
}

// Whether no frame from `first` on has a reference below `limit`.
spec fn needs_nothing_before(broadcast: [Frame], first: Int, limit: Int) -> Bool {
  every number, frame in broadcast {
    if number >= first {
      every reference in frame.references { reference >= limit }
    }
  }
}

// Fails if a stream would refuse any of the packets. That doesn't depend on what becomes of the
// frames, so they're just dropped to make room.
fn try_out(take stream: Stream, packets: [Packet]) fails Refused {
  proved require stream.is_valid()

  var pool = Pool(0)
  for packet in packets {
    while not stream.submit(packet, edit pool) {
      if stream.waiting.has(stream.head()) { stream.drop(stream.head(), :overload, edit pool) }
      _ = stream.deliver(forever) else panic("a full window begins with a frame")
    }
  }
}
