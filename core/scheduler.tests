import ./frames { Frame, decode_order }
import ../tests/by_hand { frame }

fn loaded(frames: [Frame], workers: Int = 2, buffers: Int = 8) -> Scheduler {
  var scheduler = Scheduler(Settings { workers, buffers, tolerance: 0s })
  for packet in decode_order(0, frames) { expect scheduler.submit(packet) }
  scheduler.close(0)
  scheduler
}

fn Scheduler.must_start(edit self, number: Size, now: Duration) -> Job {
  job = @start(now) else panic("frame {number} didn't start")
  expect job.number == number
  job
}

fn Scheduler.outcomes(edit self, now: Duration) -> List<reports.Outcome> {
  var outcomes = List<reports.Outcome>()
  while take @deliver(now) is some(delivery) {
    outcomes.push(delivery.report.outcome)
    @release(delivery)
  }

  outcomes
}

test "a frame waits for its reference, and reads its buffer" {
  var scheduler = loaded([frame(50, 10), frame(90, 10, [0])])
  first = scheduler.must_start(0, 0s)
  picture = first.output
  expect scheduler.start(0s) is none

  scheduler.finish(first, 10ms)
  second = scheduler.must_start(1, 10ms)
  expect second.inputs == [picture] and second.output != picture

  scheduler.finish(second, 20ms)
  expect scheduler.next_due() == 50ms and scheduler.outcomes(50ms) == [:shown]
  expect scheduler.outcomes(91ms) == [:late(1ms)]
  expect scheduler.is_done() and scheduler.next_due() is none and scheduler.free_buffers() == 8
}

test "a failed job takes its dependents with it" {
  var scheduler = loaded([frame(50, 10), frame(90, 10, [0])])
  scheduler.finish(scheduler.must_start(0, 0s), 10ms, succeeded: false)
  expect scheduler.start(10ms) is none
  expect scheduler.outcomes(90ms) == [:dropped(:failed), :dropped(:lost_reference(0))]
}

test "a late reference is prepared for a frame that can be on time, and not otherwise" {
  var scheduler = loaded([frame(0, 30), frame(40, 10, [0])])
  expect scheduler.outcomes(0s) == []
  scheduler.finish(scheduler.must_start(0, 0s), 30ms)
  expect scheduler.outcomes(30ms) == [:late(30ms)]

  var hopeless = loaded([frame(0, 30), frame(39, 10, [0])])
  expect hopeless.start(0s) is none and hopeless.outcomes(0s) == [:dropped(:too_late)]
}

test "a stuck job doesn't hold up a frame that's ready, and keeps its buffer till it ends" {
  var scheduler = loaded([frame(50, 10), frame(60, 5, [0]), frame(90, 10)])
  stuck = scheduler.must_start(0, 0s)
  scheduler.finish(scheduler.must_start(2, 0s), 10ms)
  expect scheduler.outcomes(89ms) == []
  expect scheduler.outcomes(90ms) == [:dropped(:too_late), :dropped(:lost_reference(0)), :shown]
  expect scheduler.free_buffers() == 7

  scheduler.finish(stuck, 1s)
  expect scheduler.outcomes(1s) == [] and scheduler.free_buffers() == 8
}

test "a stuck reference holds up ready frames for `max_freeze`, if losing it is a shorter freeze" {
  // Every other frame needs the first.
  var scheduler = loaded(
    List.filled_by(12, n => frame(50 + 40 * n, 5, if n % 2 == 0 and n > 0 { [0] } else { [] }))
  )
  _stuck = scheduler.must_start(0, 0s)
  scheduler.finish(scheduler.must_start(1, 0s), 5ms)
  expect scheduler.outcomes(249ms) == []
  expect scheduler.outcomes(250ms)[..2] == [:dropped(:too_late), :late(160ms)]
}

test "working ahead doesn't take the buffer that a more urgent frame will need" {
  var scheduler = loaded([frame(50, 10), frame(60, 10, [0]), frame(900, 10)], buffers: 2)
  first = scheduler.must_start(0, 0s)
  expect scheduler.start(0s) is none
  scheduler.finish(first, 10ms)
  _ = scheduler.must_start(1, 10ms)
}

test "a frame isn't started on a plan that time has overtaken" {
  var scheduler = loaded(List.filled_by(20, n => frame(50 + 40 * n, 10)), workers: 1, buffers: 20)
  scheduler.finish(scheduler.must_start(0, 0s), 10ms)
  _ = scheduler.must_start(2, 81ms)
}

test "a stream has to exist" {
  expect loaded([]).is_done()
  var scheduler = Scheduler(Settings { workers: 1, buffers: 1 })
  expect scheduler.submit(Packet { stream: 1, number: 0, frame: frame(0, 0) }) fails Refused {
    problem: :unknown_stream,
    ..,
  }
}

// The audit found this one. The second frame was wanted for as long as `max_freeze`.
test "a pool that's full of references doesn't hold up the stream" {
  var scheduler = Scheduler(Settings { workers: 1, buffers: 1, max_freeze: forever })
  for packet in decode_order(0, [frame(50, 10), frame(90, 10, [0]), frame(130, 10, [1])])[..2] {
    expect scheduler.submit(packet)
  }

  scheduler.finish(scheduler.must_start(0, 0s), 10ms)
  expect scheduler.outcomes(50ms) == [:shown] and scheduler.start(50ms) is none
  expect scheduler.next_due() == 90ms and scheduler.outcomes(90ms) == [:dropped(:no_buffer)]
  expect scheduler.free_buffers() == 1
}

test "a distant frame leaves the buffers alone until it's within the lead" {
  var scheduler = loaded([frame(60_000, 10)])
  expect scheduler.start(0s) is none and scheduler.free_buffers() == 8
  expect scheduler.next_due() == 58_990ms and scheduler.outcomes(58_990ms) == []
  _ = scheduler.must_start(0, 58_990ms)
}

test "distant frames start sooner if there's much to do" {
  var scheduler = loaded(List.filled(8, frame(60_000, 5000)), workers: 1)
  expect scheduler.start(0s) is none and scheduler.next_due() == 19s
}

// The audit found this one too.
test "a late frame isn't left for later, however long it may be late" {
  var scheduler = Scheduler(Settings { workers: 1, buffers: 2, max_freeze: forever })
  expect scheduler.submit(Packet { stream: 0, number: 0, frame: frame(0, 10), uses: 1 })
  _ = scheduler.must_start(0, 0s)
}

test "a jam is cleared by the least loss, and not by the frame that's due next" {
  var scheduler = Scheduler(Settings { streams: 2, workers: 1, buffers: 2, tolerance: 0s })
  long = [frame(10, 1), frame(50, 1, [0]), frame(90, 1, [1]), frame(100, 1)]
  short = [frame(10, 1), frame(60, 1, [0]), frame(100, 1)]
  for packet in decode_order(0, long) + decode_order(1, short) { expect scheduler.submit(packet) }
  for _ in 0..2 { scheduler.finish(scheduler.must_start(0, 0s), 1ms) }
  expect scheduler.outcomes(10ms) == [:shown, :shown]

  job = scheduler.must_start(1, 10ms)
  expect job.stream == 0
  scheduler.finish(job, 11ms)
  expect scheduler.outcomes(50ms) == [:shown] and scheduler.outcomes(60ms) == [:dropped(:no_buffer)]
}

// The audit found the rest, whose last drops were all reported as too late. With one buffer, a plan
// only looks one frame ahead, and so never gives up the second.
test "a frame that misses its chance between plans blames the worker that it didn't get" {
  var scheduler = loaded([frame(140, 108), frame(140, 40)], workers: 1, buffers: 1)
  scheduler.finish(scheduler.must_start(0, 0s), 108ms)
  expect scheduler.start(108ms) is none
  expect scheduler.outcomes(140ms) == [:shown, :dropped(:overload)]
}

fn Scheduler.must_submit(edit self, stream: Size, number: Size, frame: Frame, uses: Size = 0) {
  expect @submit(Packet { stream, number, frame, uses })
}

test "a frame that no plan has seen blames the buffer that it didn't get" {
  var scheduler = Scheduler(Settings { streams: 2, workers: 1, buffers: 2, tolerance: 0s })
  for number, each in [frame(200, 1), frame(200, 1)] { scheduler.must_submit(0, number, each) }
  for number in 0..2 {
    scheduler.finish(scheduler.must_start(number, 1ms * number), 2ms)
  }

  for number, each in [frame(100, 50), frame(110, 1)] { scheduler.must_submit(1, number, each) }
  expect scheduler.start(2ms) is none

  scheduler.must_submit(1, 2, frame(120, 50))
  expect scheduler.start(2ms) is none
  expect scheduler.outcomes(120ms) == List.filled(3, reports.Outcome.dropped(:no_buffer))
}

test "an idle worker doesn't rest on a plan whose urgent frames have been dropped" {
  var scheduler = Scheduler(Settings { streams: 2, workers: 2, buffers: 8 })
  scheduler.must_submit(0, 0, frame(100, 10), uses: 1)
  failing = scheduler.must_start(0, 0s)
  scheduler.must_submit(0, 1, frame(140, 10, [0]))
  for number in 0..2 { scheduler.must_submit(1, number, frame(60_000, 10)) }
  expect scheduler.start(0s) is none

  // This isn't urgent enough for a new plan, since there would be one after frame 1 started.
  scheduler.must_submit(0, 2, frame(500, 10))
  scheduler.finish(failing, 10ms, succeeded: false)
  _ = scheduler.must_start(2, 10ms)
}

test "once a stream is closed, a picture beyond a gap will free its buffer, so there's no jam" {
  var scheduler = Scheduler(Settings { streams: 2, workers: 1, buffers: 2, tolerance: 0s })
  scheduler.must_submit(0, 0, frame(50, 1))
  scheduler.must_submit(0, 2, frame(60, 1))
  scheduler.close(0)
  scheduler.must_submit(1, 0, frame(10, 1), uses: 1)
  scheduler.must_submit(1, 1, frame(100, 1, [0]))
  scheduler.finish(scheduler.must_start(0, 0s), 1ms)
  scheduler.finish(scheduler.must_start(0, 1ms), 2ms, succeeded: false)
  scheduler.finish(scheduler.must_start(2, 2ms), 3ms)
  expect scheduler.outcomes(10ms) == [:shown] and scheduler.start(10ms) is none
  expect scheduler.outcomes(60ms) == [:dropped(:failed), :shown]
  _ = scheduler.must_start(1, 60ms)
}

// Decoders often mark a frame that has no time with the least number that there is.
test "a frame from the distant past doesn't hang the plans that come after it" {
  var scheduler = Scheduler(Settings { workers: 1, buffers: 4 })
  scheduler.must_submit(0, 0, frame(Int.min_value(), 1))
  expect scheduler.outcomes(0s) == [:dropped(:too_late)]

  for number in 1..3 {
    scheduler.must_submit(0, number, frame(99 + number, 90), uses: 1)
  }

  expect scheduler.start(0s) is not none
}

test "a slow spell is forgotten, even while another stream's job is stuck" {
  var scheduler = Scheduler(Settings { streams: 2, workers: 2, buffers: 4 })
  scheduler.must_submit(1, 0, frame(100, 10))
  _stuck = scheduler.must_start(0, 0s)

  // Frames come 30 ms before their time. The first few take 80 ms, and the rest only their 20.
  var outcomes = List<reports.Outcome>()
  for number in 0..60 {
    now = 100ms * number
    scheduler.must_submit(0, number, frame(100 * number + 30, 20))
    took = if number < 8 { 80ms } else { 20ms }
    if take scheduler.start(now) is some(job) { scheduler.finish(job, now + took) }
    outcomes.append(scheduler.outcomes(now + max(took, 30ms)))
  }

  expect outcomes[30..] == List.filled(30, reports.Outcome.shown)
}

test "a worker doesn't rest on a plan that has missed more work than the lead can absorb" {
  var scheduler = Scheduler(Settings { streams: 2, workers: 1, buffers: 64 })
  for number in 0..40 { scheduler.must_submit(0, number, frame(60_000, 1)) }
  expect scheduler.start(0s) is none

  // None of these is urgent by itself, but together they take 10 s.
  for number in 0..20 { scheduler.must_submit(1, number, frame(61_000, 500)) }
  expect scheduler.start(0s) is none
  expect (scheduler.next_due() else forever) <= 51s
}

test "a late reference isn't prepared once the frame that needed it has been dropped" {
  // The first two can only be late, and the rest make the plan a long one.
  frames = List.filled_by(43, number => match number {
    0 | 1 => frame(0, 20)
    2 => frame(45, 1, [0, 1])
    else => frame(100 + 10 * number, 1)
  })

  var scheduler = loaded(frames, workers: 1, buffers: 64)
  scheduler.finish(scheduler.must_start(0, 0s), 1ms, succeeded: false)
  expect scheduler.start(1ms)?.number == 3
}

// The audit found this one.
test "a job that overruns doesn't blame a shortage of buffers that began once it had one" {
  // With this many streams, none is sure of a buffer.
  var scheduler = Scheduler(Settings { streams: 7, workers: 2, buffers: 12, tolerance: 0s })
  for number in 1..12 {
    scheduler.must_submit(0, number, frame(200 + number, 0))
    scheduler.finish(scheduler.must_start(number, 0s), 0s)
  }

  scheduler.must_submit(0, 0, frame(100, 10))
  for number in 0..11 { scheduler.must_submit(1, number, frame(150, 1)) }
  _stuck = scheduler.must_start(0, 0s)
  expect scheduler.start(0s) is none
  expect scheduler.outcomes(150ms) == List.filled(11, reports.Outcome.dropped(:no_buffer))
  expect scheduler.outcomes(201ms) == [:dropped(:too_late), :shown]
}
