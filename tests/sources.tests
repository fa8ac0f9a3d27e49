// What a source offers to a stream before closing it, and what NOTES.md says the answer should be.
import framedrop { Frame, Packet, Problem, Settings, decode_order }
import random { Rng }

// A broadcast's packets as a careless source would send them: out of their usual order, with some
// left out or spoiled, with uses that never come or aren't said to be essential, and perhaps
// stopping early.
pub fn careless_packets(
  edit rng: Rng,
  settings: Settings,
  stream: Size,
  frames: [Frame],
) -> List<Packet> {
  var packets = decode_order(stream, frames)
  for _ in 0..rng.below(3) {
    for at in 1..packets.size {
      if rng.chance(0.3) and not packets[at].frame.references.has(packets[at - 1].number) {
        packets.swap(at - 1, at)
      }
    }
  }

  if rng.chance(0.3) { packets.truncate(rng.between(0, packets.size)) }

  // A stream gets no further than a window past its first gap, so gaps are kept for the end.
  gaps_from = packets.size - rng.between(0, settings.window + 2)
  overpromising = [0.0, 0.02, 0.5][rng.below(3)]
  var offered = List<Packet>()
  for at, edit packet in packets {
    if rng.chance(overpromising) { packet.uses += rng.between(1, 2) }
    if at % 7 == 3 { packet.is_for_essential = false }
    if rng.chance(0.1) { offered.push(spoiled(edit rng, settings, packet)) }
    if at < gaps_from or rng.chance(0.8) { offered.push(packet) }
  }

  offered
}

// Changes one thing about a packet. It's usually refused for that, but may be valid by luck.
fn spoiled(edit rng: Rng, settings: Settings, take packet: Packet) -> Packet {
  match rng.below(9) {
    0 => packet.stream = settings.streams
    1 => packet.number = max(packet.number - rng.between(1, 70), 0)
    2 => packet.number += settings.window + rng.between(-1, 1)
    3 => packet.frame.cost = -1us
    4 => packet.frame.display_at = forever
    5 => packet.frame.display_at -= [1us, 40ms, 41ms][rng.below(3)]
    6 => packet.frame.display_at += [1us, 40ms, 41ms][rng.below(3)]
    7 => packet.frame.references.push(packet.number + rng.between(-70, 3))
    else => packet.frame.references = packet.frame.references + packet.frame.references
  }

  packet
}

// The same frames with the same spacing, of which the first is due at this time.
pub fn retimed(frames: [Frame], begins_at: Duration) -> List<Frame> {
  frames.map(frame => Frame {
    ..frame,
    display_at: frame.display_at - frames[0].display_at + begins_at,
  })
}

fn with_references_moved(frame: Frame, by: Int) -> Frame {
  Frame { ..frame, references: frame.references.map(number => number + by) }
}

// The same packets for another preview, whose numbers begin at `first`.
pub fn renumbered(packets: [Packet], preview: Size, first: Size) -> List<Packet> {
  packets.map(packet => Packet {
    ..packet,
    preview,
    number: packet.number + first,
    frame: with_references_moved(packet.frame, first),
  })
}

// Where a seek should begin, and what it should submit.
pub fn sought(
  stream: Size,
  preview: Size,
  frames: [Frame],
  wanted: Size,
  begins_at: Duration,
) -> (Size, List<Packet>) {
  var first = wanted
  while frames[first..].any(frame => frame.references.any(number => number < first)) { first -= 1 }
  rest = retimed(frames[first..], begins_at).map(frame => with_references_moved(frame, -first))
  (first, renumbered(decode_order(stream, rest), preview, first))
}

// The packets that a preview has accepted.
pub type Accepted {
  pub readonly packets: Map<Int, Packet> = Map(),
  pub readonly uses_left: Map<Int, Int> = Map(),  // only for those that have some
  pub readonly first: Size,
  pub readonly has_marks: Bool = false,
  pub readonly expects_essential: Bool = false,  // whether the latest packet asked for buffers
  first_missing: Int,
}

pub fn Accepted.new(first: Size = 0) -> Accepted { Accepted { first, first_missing: first } }

pub fn Accepted.add(edit self, packet: Packet) {
  @uses_left = @uses_left_after(packet)
  @packets[packet.number] = packet
  if packet.frame.is_essential or packet.is_for_essential { @has_marks = true }
  @expects_essential = (packet.buffers_ahead else 0) > 0
  while @packets.has(@first_missing) { @first_missing += 1 }
}

fn Accepted.uses_left_after(self, packet: Packet) -> Map<Int, Int> {
  var left = copy @uses_left
  for reference in packet.frame.references { left.get_or_insert(reference, 0) -= 1 }
  left.get_or_insert(packet.number, 0) += packet.uses
  left.retain((_, uses) => uses > 0)
  left
}

// Everything that's wrong with adding a packet to an open stream.
pub fn Accepted.problems(self, settings: Settings, packet: Packet) -> List<Problem> {
  Packet { number, frame, .. } = packet
  is_out_of_order = @packets.any((other, known) => {
    (other < number and known.frame.display_at > frame.display_at)
      or (other > number and known.frame.display_at < frame.display_at)
  })

  lacks_reference = frame.references.any(reference => {
    frame.references.count(other => other == reference) > (@uses_left.get(reference) else 0)
  })

  [
    (Problem.negative_cost, frame.cost < 0s),
    (Problem.never_displayed, frame.display_at >= forever),
    (Problem.before_first, number < @first),
    (Problem.duplicate, @packets.has(number)),
    (Problem.too_far_ahead, number >= @first_missing + settings.window),
    (Problem.out_of_order, is_out_of_order),
    (Problem.unknown_reference, lacks_reference),
    (Problem.too_many_kept, @uses_left_after(packet).size > settings.buffers + settings.window),
  ]
    .filter(((_, applies)) => applies)
    .map(((problem, _)) => problem)
}
