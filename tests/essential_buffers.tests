// Essential frames when buffers are short.
import framedrop { Frame, Outcome, Packet, Settings, Tally }
import ../samples/broadcasts { Recipe }
import ./by_hand { Rig, chains, essential, frame, played, playing, small }

const no_buffer = Outcome.dropped(:no_buffer)

// The first stream has had time to fill the pool, before the second is given an essential frame.
fn interrupted(first: [Frame], buffers: Int) -> Rig {
  var rig = Rig(Settings { streams: 2, workers: 1, buffers })
  rig.play(0, first)
  rig.run_until(100ms)
  expect rig.scheduler.free_buffers() == 0

  rig.play(1, [essential(200, 10)])
  rig.run_until(1h)
  expect rig.outcomes_of(1) == [:shown]
  rig
}

test "a ready picture gives up its buffer, if it's the least loss" {
  frames: List<Frame> = [frame(900, 10), frame(940, 10), frame(980, 10), frame(2000, 1, [0, 2])]
  expect interrupted(frames, buffers: 3).outcomes_of(0) == [:shown, no_buffer, :shown, :shown]
}

test "but not if another buffer is free in time" {
  expect interrupted([frame(190, 10), frame(900, 10)], buffers: 2).tally() == Tally { shown: 3 }
}

test "nor if a job has read it" {
  frames: List<Frame> = [frame(900, 10), frame(940, 10, [0]), frame(980, 10, [1])]
  expect interrupted(frames, buffers: 2).outcomes_of(0) == [:shown, no_buffer, no_buffer]
}

test "frames that are waiting give up their reference's buffer" {
  frames: List<Frame> = [frame(50, 10), frame(900, 10, [0]), frame(940, 10, [0, 1])]
  expect interrupted(frames, buffers: 2).outcomes_of(0)[0] == :shown
}

test "later frames that fill the pool don't leave an essential one stuck" {
  var rig = Rig(Settings { ..small, buffers: 2 })
  for number in 1..3 {
    expect rig.scheduler.submit(Packet { stream: 0, number, frame: frame(100 + 40 * number, 10) })
  }

  rig.run_until(1s)
  expect rig.scheduler.submit(Packet { stream: 0, number: 0, frame: essential(100, 10) })
  rig.run_until(1h)
  expect rig.outcomes()[0] == :late(910ms) and rig.outcomes().count(each => each == no_buffer) == 1
}

test "an essential frame waits for a buffer that another essential one is in" {
  rig = played([[essential(500, 495)], [essential(500, 1)]], Settings { workers: 2, buffers: 1 })
  expect rig.tally().dropped == 0
}

test "it waits for the packets that the pool is full for" {
  var rig = Rig(Settings { streams: 2, workers: 1, buffers: 1 })
  expect rig.scheduler.submit(Packet { stream: 0, number: 0, frame: frame(10, 10), uses: 1 })
  rig.run_until(50ms)
  rig.play(1, [essential(100, 10)])
  rig.run_until(1s)
  rig.scheduler.close(0)
  rig.run_until(1h)
  expect rig.outcomes() == [:shown, :late(910ms)]
}

test "one that needs more buffers than there are is dropped, and its stream goes on" {
  frames: List<Frame> = [
    frame(100, 10),
    essential(140, 10, [0, 2]),
    frame(180, 10),
    essential(220, 10),
  ]
  rig = played([frames], Settings { ..small, buffers: 2 })
  expect rig.outcomes() == [:shown, no_buffer, :shown, :shown]
}

test "streams take turns, if the pool can't hold all of their references at once" {
  pair: List<Frame> = [frame(100, 10), essential(140, 10, [0])]
  rig = played([pair, pair], Settings { workers: each(1, 2), buffers: 2, window: each(1, 64) })
  expect rig.tally().dropped == 0
}

test "eight MPEG-2 previews lose no essential frame, with as few buffers as one of them needs" {
  var played_frames = Recipe { length: 96, mean_cost: 10ms, variation: 0.3 }.broadcasts(8)
  for edit frames in played_frames {
    for number in 5..frames.size by 10 { frames[number].is_essential = true }
  }

  var rig =
    Rig(Settings { streams: 8, workers: 2, buffers: each(3, 4, 8, 12), window: each(4, 64) })
  says_buffers_ahead = each(true, false)
  for stream, frames in played_frames {
    if says_buffers_ahead {
      rig.play(stream, frames)
    } else {
      rig.play_without_buffers_ahead(stream, frames)
    }
  }

  rig.run_until(1h)
  expect rig.scheduler.is_done()
  expect rig.reports().all(report => report.number % 10 != 5 or report.outcome is not :dropped(_))
}

test "a chain doesn't fill the pool while an essential frame before it waits for a stuck job" {
  chain = List.filled_by(20, n => frame(220 + 40 * n, 5, if n == 0 { [] } else { [n + 2] }))
  group: List<Frame> = [frame(100, 10), essential(140, 10, [0, 2]), frame(180, 10, [0])]
  var rig = playing([group + chain], Settings { ..small, workers: 2 })
  rig.overruns[(0, 0)] = 2s
  rig.run_until(1h)
  expect rig.outcomes()[1] == :late(1890ms)
}

test "a frame that can never have enough buffers doesn't cost another stream its essential one" {
  hopeless: List<Frame> = [
    frame(50, 10),
    frame(60, 10),
    frame(70, 10),
    essential(140, 10, [0, 1, 2]),
  ]
  pair: List<Frame> = [frame(100, 10), essential(140, 10, [0])]
  rig = played([pair, hopeless, pair], Settings { workers: each(1, 3), buffers: 3 })
  expect rig.outcomes_of(1)[3] == no_buffer and rig.tally().dropped == 1
}

test "frames that wait for a slow essential one leave the other streams their share of the pool" {
  (cost, overrun) = each((5ms, 5s), (5s, 0s))
  var slow = Recipe { pattern: "I", length: 200, mean_cost: 5ms }.frames()
  slow[20].cost = cost
  for number in 20..200 by each(1, 500) { slow[number].is_essential = true }

  other = Recipe { length: 200, mean_cost: 5ms }.frames()
  var rig = playing([slow, other], Settings { workers: 3, buffers: 12 })
  rig.overruns[(0, 20)] = overrun
  rig.run_until(1h)

  // Once the job has ended, at 5 s or so, the late essential frames after it come first.
  expect rig.outcomes_of(1)[..120] == List.filled(120, Outcome.shown)
  expect rig.outcomes_of(0)[20] is :late(_) and rig.outcomes_of(0)[199] is :shown
}

test "two broadcasts take turns, though their essential frames are beyond the window" {
  var frames = chains(121, run: 1, cost: 1ms, starts_at: 200ms)
  frames[120] = Frame { ..frames[120], references: [0, 40, 80], is_essential: true }
  expect played([frames], Settings { ..small, buffers: 4 }).tally() == Tally { shown: 121 }

  rig = played([frames, frames], Settings { ..small, buffers: 5 })
  for stream in 0..2 { expect rig.outcomes_of(stream)[120] is not :dropped(_) }

  // The one that goes first loses nothing to the other's waiting.
  expect rig.tally_of(0) == Tally { shown: 121 } or rig.tally_of(1) == Tally { shown: 121 }
}

test "two MPEG-2 streams take turns with three buffers, though their packets don't say they must" {
  frames = Recipe { length: 24, starts_at: 1s, mean_cost: 1ms }.frames()
    .map(each => Frame { ..each, cost: 1ms, is_essential: true })

  var rig = Rig(Settings { streams: 2, workers: 1, buffers: 3, window: 4 })
  for stream in 0..2 { rig.play_without_buffers_ahead(stream, frames) }
  rig.run_until(1h)
  expect rig.seen.size == 48 and rig.tally().dropped == 0
}
