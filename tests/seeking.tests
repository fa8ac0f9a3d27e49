// Switching a stream to a whole broadcast, in a scheduler that's driven by hand.
import framedrop { Frame, Packet, PreviewRefused, Refused, Settings, Tally }
import random
import ../samples/broadcasts { Recipe }
import ./by_hand { Rig, Seen, frame }

// IBBPBBPBBPBB three times over, from 200 ms.
fn three_groups() -> List<Frame> {
  Recipe { length: 36, mean_cost: 5ms }.frames().map(each => Frame { ..each, cost: 5ms })
}

// That broadcast has been playing for a second.
fn playing(window: Int = 64) -> Rig {
  var rig = Rig(Settings { workers: 1, buffers: 6, window })
  rig.play(0, three_groups())
  rig.run_until(1s)
  rig
}

fn seen_of(rig: Rig, preview: Size) -> List<Seen> {
  rig.seen.filter(seen => seen.report.preview == preview)
}

test "a seek plays from the latest frame that can begin, at the time given" {
  var rig = playing(window: each(64, 5))
  (wanted, first) = each((20, 12), (24, 24))
  expect rig.seek(0, three_groups(), wanted, begins_at: 2s) == 1
  rig.run_until(1h)

  seen = seen_of(rig, 1)
  expect seen.map(each => (Int(each.report.number), each.at))
    == List.filled_by(36 - first, n => (first + n, 2s + 40ms * n))
  expect seen.all(each => each.report.outcome is :shown)
  expect rig.scheduler.is_done() and rig.scheduler.free_buffers() == 6
}

test "one far reference makes a seek begin before it" {
  var rig = playing(), broadcast = three_groups()
  broadcast[30].references.push(9)
  expect rig.seek(0, broadcast, each(20, 24), begins_at: 2s) == 1
  rig.run_until(1h)
  seen = seen_of(rig, 1)
  expect seen.size == 36 and (seen[0].report.number, seen[0].at) == (0, 2s)
}

test "after a seek that's refused, what was playing goes on" {
  var rig = playing(), broadcast = three_groups()
  expect rig.seek(0, broadcast, 36, 2s) fails PreviewRefused.outside_broadcast(36)
  expect rig.seek(1, broadcast, 0, 2s) fails PreviewRefused.unknown_stream(1)
  broadcast[35].cost = -1us
  expect rig.seek(0, broadcast, 20, 2s) fails Refused { number: 35, problem: :negative_cost, .. }
  broadcast[0].references.push(each(0, 36))
  expect rig.seek(0, broadcast, 20, 2s) fails Refused { number: 0, .. }

  rig.run_until(1h)
  expect rig.tally() == Tally { shown: 36 } and rig.scheduler.preview(0) == 0
  expect rig.seek(0, three_groups(), 0, 2h) fails PreviewRefused.ended
}

type Interruption = close | stop | open

test "a seek that's cut short reports just the frames that it had submitted" {
  var rig = Rig(Settings { workers: 1, buffers: 6, window: 4 })
  expect rig.seek(0, List.filled_by(20, n => frame(40 * n, 5)), 10, begins_at: 1s) == 1
  rig.run_until(1s)
  interruption = each(Interruption.all)
  match interruption {
    :close => rig.scheduler.close(0, preview: 1)
    :stop => rig.stop(0)
    :open => rig.play(0, [frame(2000, 5)], preview: rig.open(0))
  }

  rig.run_until(1h)
  expect seen_of(rig, 1).map(seen => seen.report.number) == [10, 11, 12, 13, 14]
  expect rig.scheduler.is_done()
    and rig.tally() == match interruption {
      :close => Tally { shown: 5 }
      :stop => Tally { shown: 1, stopped: 4 }
      :open => Tally { shown: 2, stopped: 4 }
    }
}

test "a seek's preview takes no other packets, and an old source can't close it" {
  var rig = playing(window: each(64, 5))
  expect rig.seek(0, three_groups(), 0, begins_at: 2s) == 1
  packet = Packet { stream: 0, preview: 1, number: 4, frame: frame(2160, 5) }
  expect rig.scheduler.submit(packet) fails Refused { problem: :stream_closed, .. }
  expect rig.scheduler.submit(Packet { ..packet, preview: 0 }) fails Refused {
    problem: :stopped,
    ..,
  }

  rig.scheduler.close(0)

  rig.run_until(1h)
  expect seen_of(rig, 1).size == 36
}

test "seeking again and again costs a broadcast beside it nothing, if there's time for both" (
  seed: u64,
) {
  var rng = random.new(seed)
  var rig = Rig(Settings { streams: 2, workers: rng.between(1, 3), buffers: 16, stays_open: true })
  broadcast = Recipe { length: 100, mean_cost: 1ms * rng.between(1, 5), variation: 0.3 }.frames()
  rig.play(1, broadcast)
  while rig.now < 4s {
    _ = rig.seek(0, broadcast, rng.below(100), begins_at: rig.now + 1ms * rng.between(100, 500))
    rig.run_until(rig.now + 1ms * rng.below([5, 100, 1000][rng.below(3)]))
  }

  rig.run_until(1m)
  expect Tally.of(rig.reports().filter(report => report.stream == 1)) == Tally { shown: 100 }
  expect rig.tally().late + rig.tally().dropped == 0
}
