// A machine that has time for every frame mustn't lose any.
import framedrop { Frame, Settings, Tally, decode_order, rehearse }
import random { Rng }
import ./by_hand { Rig }
import ./worlds { World, pick, random_world }

// It's due a minute or more from now, and takes at most 15 s to prepare.
fn distant_broadcast(edit rng: Rng) -> List<Frame> {
  length = rng.between(1, 40)
  starts_at = 60s + pick(edit rng, [0s, 500ms, 2s, 30s])
  period = pick(edit rng, [0s, 40ms, 1s])
  cost = pick(edit rng, [1ms, 1ms, 10s / length])
  var frames = List.filled_by(length, n => Frame { display_at: starts_at + period * n, cost })

  // One frame may need a dear one that's displayed later.
  (user, needed) = (rng.below(length), rng.below(length))
  if user < needed {
    frames[user].references.push(needed)
    frames[needed].cost = 5s
  }

  frames
}

fn expect_all_shown(seed: u64) {
  var rng = random.new(seed)
  lead = pick(edit rng, [0s, 100ms, 1s])
  var rig = Rig(Settings { streams: 3, workers: 1, buffers: 120, lead })
  var count = 0
  for stream in 0..3 {
    for packet in decode_order(stream, distant_broadcast(edit rng)) {
      expect rig.scheduler.submit(packet)
      count += 1
      if rng.chance(0.2) { expect rig.scheduler.start(0s) is none }
    }

    rig.scheduler.close(stream)
  }

  rig.run_until(1h)
  expect rig.scheduler.is_done() and rig.tally() == Tally { shown: count }
}

test "frames that come well ahead are all shown, whenever the plans were made" (seed: u64) {
  expect_all_shown(seed)
}

// The second has a dear reference, which goes ahead of other streams' frames that are due sooner.
test "they're all shown in the cases that have lost some" { expect_all_shown(each(7, 10499)) }

// When each frame would be finished, if it had a worker as soon as its references were.
fn earliest_ends(frames: [Frame]) -> List<Duration> {
  var ends = List.filled(frames.size, 0s)
  for packet in decode_order(0, frames) {
    start = packet.frame.references.map(reference => ends[reference]).max() else 0s
    ends[packet.number] = start + max(packet.frame.cost, 1us)
  }

  ends
}

test "with a worker and a buffer each, and any freeze allowed, no frame in reach is dropped" (
  seed: u64,
) {
  var rng = random.new(seed)
  World { settings, broadcasts } = random_world(edit rng, max_length: 60)
  ample = Settings { ..settings, workers: 240, buffers: 240, window: 64, max_freeze: forever }
  ends = broadcasts.map(frames => earliest_ends(frames))
  for report in rehearse(ample, broadcasts) {
    if ends[report.stream][report.number] <= broadcasts[report.stream][report.number].display_at {
      expect report.outcome is not :dropped(_)
    }
  }
}

type Lateness = Int where 0 <= it <= 1000
type Position = Int where 1 <= it <= 5

test "however late a long chain begins, a frame beside it costs it no drop and no longer freeze" (
  late_ms: Lateness,
  beside: Position,
) {
  frames = List.filled_by(60, number => Frame {
    display_at: 40ms * number,
    cost: if number == 0 { 1ms * late_ms } else { 1ms },
    references: if number == 0 or number == beside {
      []
    } else {
      [if number == beside + 1 { number - 2 } else { number - 1 }]
    },
  })

  tally = Tally.of(rehearse(Settings { workers: 2, buffers: 64 }, [frames]))
  expect tally.dropped == 0 and tally.longest_freeze <= 1ms * late_ms
}
