import ./frames { Frame, decode_order }
import ./outlook { Goals }
import ./pace { Pace }
import ./pool { Pool }
import ./settings { Settings }

// IBBPBBPI, 40 ms apart, of which the first `count` packets have come.
fn loss_in_group(
  slot: Slot,
  given_up: Slots = no_slots,
  count: Size = 8,
) -> (Int, Duration, Duration) {
  references: List<List<Int>> = [[], [0, 3], [0, 3], [0], [3, 6], [3, 6], [3], []]
  group = List.filled_by(8, n => Frame {
    display_at: 1s + 40ms * n,
    cost: 1ms,
    references: references[n],
  })

  options = Settings { workers: 1, buffers: 8 }
  var played = Stream(0, options), buffers = Pool(8), view = Outlook(options)
  for packet in decode_order(0, group)[..count] { _ = played.submit(packet, edit buffers) }
  view.reset(played, 0s, 0s, Pace())
  view.aim_for(played, view.goals.without(given_up))
  loss = loss_of(played, view, slot)
  (loss.frames, loss.freeze, loss.excess_freeze)
}

test "a loss counts everything that needs the frame" {
  expect loss_in_group(1) == (1, 40ms, 0s)
  expect loss_in_group(6) == (3, 120ms, 0s)
  expect loss_in_group(3) == (6, 240ms, 40ms)
  expect loss_in_group(0) == (7, 280ms, 80ms)
}

test "a frame that's been given up isn't counted again, but it lengthens a freeze" {
  expect loss_in_group(2, given_up: Slots.of(1)) == (1, 80ms, 0s)
  expect loss_in_group(6, given_up: Slots.of(4)) == (2, 120ms, 0s)
  expect loss_in_group(4, given_up: Slots.of(1)) == (1, 40ms, 0s)
}

test "a frame that others will need is never a cheap loss" {
  expect loss_in_group(0, count: 1) == (1, forever, forever)
}
