import ./frames { Frame, decode_order }
import ./outlook { Goals }
import ./pace { Pace }
import ./pool { Pool }
import ./settings { Settings }
import ./slots { no_slots }

// IBBPBBPI, 40 ms apart, of which the first `count` packets have come.
fn loss_in_group(
  slot: Slot,
  given_up: Slots = no_slots,
  count: Size = 8,
) -> (Int, Duration, Duration) {
  references: List<List<Int>> = [[], [0, 3], [0, 3], [0], [3, 6], [3, 6], [3], []]
  group = List.filled_by(8, n => Frame {
    display_at: 1s + 40ms * n,
    cost: 1ms,
    references: references[n],
  })

  options = Settings { workers: 1, buffers: 8 }
  var played = Stream(0, options), buffers = Pool(8), view = Outlook(options)
  for packet in decode_order(0, group)[..count] { _ = played.submit(packet, edit buffers) }
  view.reset(played, 0s, 0s, Pace())
  view.aim_for(played, view.goals.without(given_up))
  loss = loss_of(played, view, slot)
  (loss.frames, loss.freeze, loss.excess_freeze)
}

test "a loss counts everything that needs the frame" {
  expect loss_in_group(1) == (1, 40ms, 0s)
  expect loss_in_group(6) == (3, 120ms, 0s)
  expect loss_in_group(3) == (6, 240ms, 40ms)
  expect loss_in_group(0) == (7, 280ms, 80ms)
}

test "a frame that's been given up isn't counted again, but it lengthens a freeze" {
  expect loss_in_group(2, given_up: Slots.of(1)) == (1, 80ms, 0s)
  expect loss_in_group(6, given_up: Slots.of(4)) == (2, 120ms, 0s)
  expect loss_in_group(4, given_up: Slots.of(1)) == (1, 40ms, 0s)
}

test "a frame that others will need is never a cheap loss" {
  expect loss_in_group(0, count: 1) == (1, forever, forever)
}

// A frame of a generated stream. It refers to some of the eight before it.
type Sketch { gap_ms: u8, references: u8, is_given_up: Bool }
type Sketches = List<Sketch> where 1 <= it.size <= 64

// The same loss, worked out with lists.
fn plain_loss(group: [Frame], sketches: [Sketch], victim: Size) -> (Int, Duration) {
  var is_broken = List<Bool>()
  for number, frame in group {
    is_broken.push(number == victim or frame.references.any(reference => is_broken[reference]))
  }

  var count = 0, longest = 0s, since: Duration? = none, has_lost = false
  for number, frame in group {
    if is_broken[number] and not sketches[number].is_given_up {
      count += 1
      has_lost = true
    }

    start = since else frame.display_at
    if has_lost { longest = max(longest, frame.display_at - start) }
    is_shown = not is_broken[number] and not sketches[number].is_given_up
    (since, has_lost) = if is_shown { (none, false) } else { (some(start), has_lost) }
  }

  (count, longest)
}

test "a loss agrees with a plain version, anywhere in the ring" (sketches: Sketches, offset: Slot) {
  var group = List<Frame>(), display_at = 1s, given_up = no_slots
  for number, sketch in sketches {
    display_at += 1ms * Int(sketch.gap_ms)
    references = List
      .filled_by(min(number, 8), back => back)
      .filter(back => (sketch.references >> back) & 1 == 1)
    group.push(Frame {
      display_at,
      cost: 1ms,
      references: references.map(back => number - 1 - back),
    })

    if sketch.is_given_up { given_up.add(slots.slot_of(offset + number)) }
  }

  // Frames that are shown first move the ring's head along.
  options = Settings { workers: 1, buffers: 1 }
  var played = Stream(0, options), buffers = Pool(1), view = Outlook(options)
  all = List.filled(offset, Frame { display_at: 0s, cost: 0s }) + group.map(frame => Frame {
    ..frame,
    references: frame.references.map(number => number + offset),
  })

  buffer = buffers.acquire() else panic("it's new")
  for packet in decode_order(0, all) {
    expect played.submit(packet, edit buffers)
    if packet.number >= offset { continue }
    _ = played.start(played.head(), 0s, edit buffers)
    played.finish(played.head(), buffer, edit buffers)
    _ = played.deliver(0s)
  }

  view.reset(played, 0s, 0s, Pace())
  view.aim_for(played, view.goals.without(given_up))
  for number in 0..group.size {
    loss = loss_of(played, view, slots.slot_of(offset + number))
    expect (loss.frames, loss.freeze) == plain_loss(group, sketches, number)
  }
}
