// Opening one preview after another, in a scheduler that's driven by hand.
import framedrop {
  Job, Outcome, Packet, PreviewRefused, Problem, Refused, Report, Scheduler, Settings, Tally,
}
import ./by_hand { Rig, frame, stopped }

fn report(preview: Size, number: Size, outcome: Outcome) -> Report {
  Report { stream: 0, preview, number, outcome, freeze: 0s }
}

fn still(preview: Size, number: Size) -> Packet {
  Packet { stream: 0, preview, number, frame: frame(500, 10) }
}

fn must_start(edit scheduler: Scheduler, now: Duration) -> Job {
  scheduler.start(now) else panic("nothing started")
}

test "an old preview's job isn't taken for the new one's, though they have the same number" {
  var scheduler = Scheduler(Settings { workers: 2, buffers: 6 })
  expect scheduler.submit(Packet { stream: 0, number: 0, frame: frame(500, 300) })
  old_job = must_start(edit scheduler, 0s)

  expect scheduler.open(0, 50ms) == 1
  expect scheduler.deliver(50ms)?.report == report(0, 0, stopped)
  for packet in framedrop.decode_order(0, [frame(450, 300), frame(490, 10, [0])], preview: 1) {
    expect scheduler.submit(packet)
  }

  first = must_start(edit scheduler, 50ms)
  picture = first.output
  expect (old_job.preview, first.preview, first.number) == (0, 1, 0) and picture != old_job.output

  scheduler.finish(old_job, 300ms, succeeded: each(true, false))
  expect scheduler.start(300ms) is none and scheduler.start(349ms) is none
  scheduler.finish(first, 350ms)
  second = must_start(edit scheduler, 350ms)
  expect (second.preview, second.number) == (1, 1) and second.inputs == [picture]
  scheduler.finish(second, 360ms)

  shown = scheduler.deliver(450ms) else panic("frame 0 is due")
  expect shown.report == report(1, 0, :shown) and shown.picture == picture
  expect scheduler.deliver(490ms)?.report == report(1, 1, :shown)
}

test "reports that aren't taken count against the window, however often it's switched" {
  var rig = Rig(Settings { workers: 1, buffers: 6, window: 8 })
  var accepted = List<Report>(), jobs = List<Job>()
  for preview in 1..=10_000 {
    expect rig.open(0) == preview
    for number in 0..3 {
      if rig.scheduler.submit(still(preview, number)) {
        accepted.push(report(preview, number, stopped))
      }
    }

    if take rig.scheduler.start(0s) is some(job) { jobs.push(job) }
  }

  rig.stop(0)
  rig.run_until(0s)
  expect accepted.size == 8 and rig.reports() == accepted and rig.scheduler.is_done()
  expect jobs.size == 1 and rig.scheduler.free_buffers() == 5

  for job in take jobs { rig.scheduler.finish(job, 10ms) }
  expect rig.scheduler.free_buffers() == 6
}

test "each old report that's taken makes room for one more new frame" {
  var scheduler = Scheduler(Settings { workers: 1, buffers: 6, window: 3 })
  for number in 0..3 { expect scheduler.submit(still(0, number)) }
  expect scheduler.open(0, 0s, first: 70) == 1
  for number in 70..73 {
    expect not scheduler.submit(still(1, number))
    expect scheduler.deliver(0s)?.report == report(0, number - 70, stopped)
    expect scheduler.submit(still(1, number))
  }

  expect not scheduler.submit(still(1, 73))
}

type Before = playing | closed | played_out | stopped

test "a preview can follow one that's playing, closed or stopped" {
  var rig = Rig(Settings { streams: 2, workers: 1, buffers: 6 })
  expect rig.scheduler.submit(still(0, 0))
  before = each(Before.all)
  match before {
    :playing => {}
    :closed | :played_out => rig.scheduler.close(0)
    :stopped => rig.stop(0)
  }

  rig.run_until(if before is :played_out { 600ms } else { 100ms })
  rig.play(0, [frame(700, 10)], preview: rig.open(0))
  rig.scheduler.close(1)
  expect not rig.scheduler.is_done()

  rig.run_until(1h)
  old_outcome: Outcome = if before is :played_out { :shown } else { stopped }
  expect rig.reports() == [report(0, 0, old_outcome), report(1, 0, :shown)]
  expect rig.scheduler.is_done() and rig.scheduler.free_buffers() == 6
}

test "neither display times, references nor a freeze carry over" {
  var rig = Rig()
  expect rig.scheduler.submit(Packet { stream: 0, number: 0, frame: frame(100, 10), uses: 1 })
  expect rig.scheduler.submit(Packet { stream: 0, number: 1, frame: frame(200, 900) })
  rig.run_until(200ms)
  expect rig.outcomes() == [:shown, :dropped(:too_late)]

  expect rig.open(0, first: 1) == 1
  packet = Packet { stream: 0, preview: 1, number: 1, frame: frame(199, 1, [0]) }
  expect rig.scheduler.submit(packet) fails Refused { problem: :unknown_reference, .. }
  expect rig.scheduler.submit(Packet { ..packet, frame: frame(199, 1) })
  rig.run_until(1s)
  expect rig.reports()[2..] == [report(1, 1, :shown)]
}

test "a packet has to be for the current preview, and not from before its first frame" {
  var rig = Rig()
  expect rig.open(0, first: 12) == 1
  (packet, problem): (Packet, Problem) = each(
    (still(0, 12), :stopped),
    (still(2, 12), :unknown_preview),
    (still(1, 11), :before_first),
    (still(1, 12 + 64), :too_far_ahead),
  )

  expect rig.scheduler.submit(packet) fails Refused { stream: 0, number: packet.number, problem }
  expect rig.scheduler.submit(still(1, 12))
}

test "closing any preview but the current one does nothing" {
  var rig = Rig()
  expect rig.open(0) == 1
  rig.scheduler.close(0)
  rig.scheduler.close(0, preview: 2)
  expect not rig.scheduler.is_done() and rig.open(0) == 2 and rig.scheduler.submit(still(2, 0))

  rig.scheduler.close(0, preview: 2)
  rig.run_until(1s)
  expect rig.scheduler.is_done() and rig.tally() == Tally { shown: 1 }
}

test "no preview opens on a stream that doesn't exist, or once the pipeline has ended" {
  var rig = Rig()
  expect rig.scheduler.open(1, 0s) fails PreviewRefused.unknown_stream(1)
  rig.scheduler.close(0)
  expect rig.scheduler.open(0, 0s) fails PreviewRefused.ended
  expect rig.scheduler.is_done()
  expect rig.scheduler.submit(still(0, 0)) fails Refused { problem: :stream_closed, .. }
}

test "a preview can begin at the greatest number that there is" {
  var rig = Rig()
  last: Size = 1 << 56
  expect rig.open(0, first: last) == 1 and rig.scheduler.submit(still(1, last))
  is_stopped = each(true, false)
  if is_stopped { rig.stop(0) }
  rig.run_until(1s)
  expect rig.reports() == [report(1, last, if is_stopped { stopped } else { :shown })]
}

test "a scheduler that stays open waits for more previews, until it's told to end" {
  var rig = Rig(Settings { workers: 1, buffers: 6, stays_open: true })
  rig.play(0, [frame(100, 10)])
  rig.run_until(1s)
  expect not rig.scheduler.is_done() and rig.scheduler.next_due() is none

  rig.play(0, [frame(1100, 10)], preview: rig.open(0))
  rig.run_until(2s)
  expect rig.tally() == Tally { shown: 2 } and not rig.scheduler.is_done()

  rig.scheduler.end(2s)
  expect rig.scheduler.is_done()
}

test "ending stops every stream, and no preview opens even while their reports are waiting" {
  var rig = Rig(Settings { streams: 3, workers: 1, buffers: 6, stays_open: each(true, false) })
  for stream in 0..2 { rig.play(stream, [frame(100, 10), frame(500, 10)]) }
  rig.run_until(200ms)
  for _ in 0..2 { rig.scheduler.end(200ms) }
  expect not rig.scheduler.is_done()
  expect rig.scheduler.open(2, 200ms) fails PreviewRefused.ended

  rig.run_until(200ms)
  expect rig.tally() == Tally { shown: 2, stopped: 2 }
  expect rig.scheduler.is_done() and rig.scheduler.free_buffers() == 6
  expect rig.scheduler.stop(0, 200ms) succeeds
}
