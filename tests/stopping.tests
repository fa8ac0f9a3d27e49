// Stopping a stream, in a scheduler that's driven by hand.
import framedrop { Packet, PreviewRefused, Refused, Report, Scheduler, Settings, Tally }
import ../samples/broadcasts { Recipe }
import ./by_hand { Rig, frame, stopped }

test "a stop reports the rest at once, and frees every buffer" {
  var rig = Rig()
  rig.play(0, List.filled_by(5, n => frame(100 + 40 * n, 10, if n > 0 { [n - 1] } else { [] })))
  rig.run_until(150ms)
  rig.stop(0)
  expect not rig.scheduler.is_done() and rig.scheduler.next_due() == 150ms

  rig.run_until(150ms)
  expect rig.reports().map(report => report.number) == [0, 1, 2, 3, 4]
  expect rig.outcomes() == [:shown, :shown, stopped, stopped, stopped]
  expect rig.scheduler.is_done() and rig.scheduler.free_buffers() == 6
  expect "{rig.tally()}" == "2 shown, 0 late, 0 dropped, 3 stopped, longest freeze 0 ms"
}

test "a picture that the viewer holds outlasts a stop, and one that's kept for uses doesn't" {
  var rig = Rig()
  for packet in [
    Packet { stream: 0, number: 0, frame: frame(100, 10), uses: 2 },
    Packet { stream: 0, number: 2, frame: frame(180, 10, [0]), uses: 2 },
    Packet { stream: 0, number: 1, frame: frame(140, 10, [0, 2]) },
  ] {
    expect rig.scheduler.submit(packet)
  }

  rig.run_until(139ms)
  held = rig.scheduler.deliver(140ms) else panic("frame 1 is due")
  expect held.report == Report { stream: 0, number: 1, outcome: :shown, freeze: 0s }

  rig.run_until(150ms)
  rig.stop(0)
  expect rig.scheduler.free_buffers() == 5
  rig.run_until(150ms)
  expect rig.reports()[1..] == [Report { stream: 0, number: 2, outcome: stopped, freeze: 0s }]

  rig.scheduler.release(held)
  expect rig.scheduler.free_buffers() == 6
}

test "a frame is stopped whatever would have become of it, and has no freeze" {
  var rig = Rig()

  // One is dropped before the stop. Then one is ready, one running, one waiting and one missing.
  frames = [frame(10, 500), frame(100, 1, [0]), frame(110, 1), frame(300, 200), frame(900, 1, [3])]
  for packet in framedrop.decode_order(0, frames) { expect rig.scheduler.submit(packet) }
  expect rig.scheduler.submit(Packet { stream: 0, number: 6, frame: frame(950, 1) })
  rig.run_until(50ms)
  rig.stop(0)
  rig.run_until(50ms)
  expect rig.reports().map(report => report.number) == [0, 1, 2, 3, 4, 6]
  expect rig.tally() == Tally { dropped: 1, stopped: 5 }

  // The running job keeps its buffer until it ends, and then nothing more comes of it.
  expect rig.scheduler.is_done() and rig.scheduler.free_buffers() == 5
  rig.run_until(1h)
  expect rig.seen.size == 6 and rig.scheduler.free_buffers() == 6
}

test "another stream gets the freed time straight away" {
  var rig = Rig(Settings { streams: 2, workers: 1, buffers: 12 })
  for stream in 0..2 {
    rig.play(stream, List.filled_by(100, n => frame(200 + 40 * n, 30)))
  }

  rig.run_until(1s)
  for stream in 0..2 {
    expect Tally.of(rig.reports().filter(report => report.stream == stream)).dropped > 0
  }

  rig.stop(0)
  rig.run_until(1h)
  later = rig.reports().filter(report => report.stream == 1 and 200 + 40 * report.number >= 1120)
  expect Tally.of(later) == Tally { shown: 77 }
}

test "a chain that was given up for a stream is taken back when that's stopped" {
  var rig = Rig(Settings { streams: 3, workers: 1, buffers: 12, max_freeze: forever })
  dependents = List.filled(3, frame(900, 1, [0]))
  rig.play(0, [frame(50, 50)] + dependents)
  rig.play(1, [frame(150, 100)] + dependents)
  rig.play(2, [frame(40, 30), frame(100, 10, [0])])

  // The worker is busy from before the stop until after the chain's first frame is due.
  rig.run_until(20ms)
  rig.stop(1)
  rig.run_until(1h)
  chain = rig.reports().filter(report => report.stream == 2)
  expect chain.map(report => report.outcome) == [:late(40ms), :shown]
}

test "stopped frames don't hold up one that was due before the stop" {
  var scheduler = Scheduler(Settings { streams: 2, workers: 1, buffers: 6 })
  expect scheduler.submit(Packet { stream: 0, number: 0, frame: frame(5000, 1) })
  expect scheduler.submit(Packet { stream: 1, number: 0, frame: frame(100, 1) })
  scheduler.finish(scheduler.start(0s) else panic("it's within the lead"), 1ms)
  scheduler.stop(0, 101ms)
  expect List.filled_by(2, _ => scheduler.deliver(101ms)?.report.outcome) == [:shown, stopped]
}

test "a stopped stream takes no packets, and stopping it again does nothing" {
  var rig = Rig(Settings { streams: 2, workers: 1, buffers: 6 })
  rig.play(0, Recipe { length: 3, mean_cost: 1ms }.frames())
  for _ in 0..2 {
    rig.stop(0)
    rig.stop(0)
    rig.run_until(1s)
  }

  expect rig.tally() == Tally { stopped: 3 } and not rig.scheduler.is_done()
  packet = Packet { stream: 0, number: 3, frame: frame(2000, 1) }
  expect rig.scheduler.submit(packet) fails Refused { stream: 0, number: 3, problem: :stopped }

  rig.stop(1)
  expect rig.scheduler.is_done()
}

test "a stream that doesn't exist can't be stopped" {
  var rig = Rig()
  expect rig.scheduler.stop(1, 0s) fails PreviewRefused.unknown_stream(1)
  expect "{PreviewRefused.unknown_stream(1)}" == "the settings have no room for stream 1"
}
