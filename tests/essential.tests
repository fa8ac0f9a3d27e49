// Frames that staff would rather wait for, in a scheduler that's driven by hand or rehearsed.
import framedrop { Frame, Outcome, Packet, Report, Settings, Tally, rehearse }
import ../samples/broadcasts { Recipe }
import ./by_hand { Rig, essential, frame, played, playing, small, stopped }

const overload = Outcome.dropped(:overload)

fn times(rig: Rig) -> List<Duration> { rig.seen.map(seen => seen.at) }

test "an ordinary frame gives way to an essential one" {
  expect played([[frame(100, 90), frame(140, 90)]]).outcomes() == [:shown, overload]
  expect played([[frame(100, 90), essential(140, 90)]]).outcomes() == [overload, :shown]
}

test "when two essential frames can't both be on time, one is late" {
  rig = played([[essential(100, 90), essential(140, 90)]])
  expect rig.outcomes() == [:shown, :late(40ms)] and times(rig) == [100ms, 180ms]
}

test "an essential frame that can't be on time is prepared at once" {
  rig = played([[essential(100, 300), frame(400, 10)]])
  expect rig.outcomes() == [:late(200ms), :shown] and times(rig) == [300ms, 400ms]
  expect played([[frame(100, 300), frame(400, 10)]]).outcomes() == [:dropped(:too_late), :shown]
}

test "another stream's whole chain gives way" {
  chain: List<Frame> = [frame(100, 90), frame(110, 5, [0]), frame(120, 5, [1]), frame(130, 5, [2])]
  marked = played([[essential(100, 90)], chain])
  expect marked.outcomes_of(0) == [:shown]
  expect marked.outcomes_of(1)
    == [overload] + List<Outcome>.filled_by(3, number => :dropped(:lost_reference(number)))

  plain = played([[frame(100, 90)], chain])
  expect plain.outcomes_of(0) == [overload]
  expect plain.outcomes_of(1) == List.filled(4, Outcome.shown)
}

test "a ready frame waits for an essential one whose job overruns" {
  var rig = playing([[essential(100, 10), frame(140, 10)]], Settings { ..small, workers: 2 })
  rig.overruns[(0, 0)] = 290ms
  rig.run_until(0s)
  expect rig.scheduler.free_buffers() == 4

  rig.run_until(1h)
  expect rig.outcomes() == [:late(200ms), :late(160ms)] and times(rig) == [300ms, 300ms]
}

test "in an overloaded rehearsal, every essential frame is shown" {
  is_marked = each(true, false)
  frames = List.filled_by(100, number => Frame {
    ..frame(200 + 40 * number, 30),
    is_essential: is_marked and number % 10 == 5,
  })

  reports = rehearse(Settings { streams: 2, workers: 1, buffers: 12 }, [frames, frames])
  fifths = Tally.of(reports.filter(report => report.number % 10 == 5))
  expect (fifths.shown, fifths.dropped) == if is_marked { (20, 0) } else { (14, 6) }
}

test "what an essential frame needs is prepared, however late that is" {
  rig = played([
    [frame(0, 100), essential(40, 10, [0, 3]), frame(80, 10, [0, 3]), frame(120, 50, [0])],
  ])
  expect rig.outcomes() == [:late(100ms), :late(120ms), :dropped(:too_late), :late(40ms)]
}

test "a reference may be late, so that another stream's essential frame isn't" {
  rig = played([[frame(100, 90), essential(1000, 10, [0])], [essential(110, 90)]])
  expect rig.outcomes_of(0) == [:late(80ms), :shown] and rig.outcomes_of(1) == [:shown]
}

test "a frame gives way to an essential one that the plan doesn't reach" {
  rig = played([[frame(100, 90), essential(140, 90)]], Settings { ..small, buffers: 1 })
  expect rig.outcomes() == [overload, :shown]
}

test "a frame gives way once an overrun has used up the time to spare" {
  distant = List.filled(40, frame(900, 1))
  var rig = playing([[frame(10, 10), frame(100, 50)], [essential(110, 40)], distant], Settings {
    ..small,
    buffers: 64,
  })

  rig.overruns[(0, 0)] = 15ms
  rig.run_until(1h)
  expect rig.outcomes_of(1) == [:shown]
}

test "an idle worker is kept for essential frames that are waiting for their reference" {
  fork: List<Frame> = [frame(50, 50), essential(90, 40, [0]), essential(90, 40, [0])]
  rig = played([fork, [frame(900, 400)]], Settings { ..small, workers: 2 })
  expect rig.tally() == Tally { shown: 4 }
}

test "a long job doesn't take the buffer that an essential frame is about to need" {
  rig = played([[frame(500, 490)], [essential(100, 10)]], Settings { workers: 2, buffers: 1 })
  expect rig.outcomes_of(0) == [:dropped(:no_buffer)] and rig.outcomes_of(1) == [:shown]
}

test "a plan isn't followed into the way of an essential frame that has come since" {
  var rig = Rig(Settings { streams: 2, workers: 1, buffers: 64 })
  rig.play(0, [frame(10, 10), frame(310, 300)] + List.filled(40, frame(900, 1)))
  rig.run_until(5ms)
  rig.play(1, [essential(200, 10)])
  rig.run_until(1h)
  expect rig.outcomes_of(1) == [:shown]
}

test "an essential chain that can't keep up leaves the other workers to other streams" {
  chain = List.filled_by(50, n => essential(40 * n, 100, if n == 0 { [] } else { [n - 1] }))
  other = Recipe { length: 100, mean_cost: 10ms }.frames()
  rig = played([chain, other], Settings { workers: 2, buffers: 12 })
  expect rig.outcomes_of(1) == List.filled(100, Outcome.shown)
  expect rig.outcomes_of(0)[49] == :late(5s - 49 * 40ms)
}

// Doing without frame 0 leaves frame 2 with no deadline to be excused from, and still no room.
test "a plan ends, though an ordinary frame hurries an essential one that's behind another" {
  hurried: List<Frame> = [frame(0, 100), frame(125, 1, [0, 2]), essential(160, 10)]
  rig = played([hurried, [frame(300, 200), essential(2000, 1, [0])]])
  expect rig.outcomes_of(0)[2] == :shown and rig.outcomes_of(1)[1] == :shown
}

test "a short essential frame goes ahead of a long one that's due later" {
  expect played([[essential(200, 150)], [essential(100, 10)]]).tally() == Tally { shown: 2 }
}

test "a chain is kept for an essential frame that's many windows ahead" {
  var long = Recipe { pattern: "I" + "P".repeat(299), length: 300, mean_cost: 30ms }.frames()
  long[250].is_essential = true
  rival = Recipe { pattern: "I" + "P".repeat(299), length: 300, mean_cost: 30ms }.frames()
  rig = played([long, rival], Settings { ..small, window: each(4, 64) })
  expect rig.outcomes_of(0)[250] == :shown
}

test "an essential frame overtakes a late reference, though a long chain is lost" {
  var frames = List.filled_by(30, number => match number {
    0 => frame(20, 300)
    1 => essential(60, 1)
    else => frame(20 + 40 * number, 1, [if number == 2 { 0 } else { number - 1 }])
  })

  rig = played([frames], Settings { ..small, workers: 2 })
  expect rig.outcomes()[..3] == [:dropped(:too_late), :shown, :dropped(:lost_reference(0))]
}

test "a frame isn't overtaken by one that has to wait for an essential frame anyway" {
  var rig = playing([[frame(100, 10), essential(140, 10), frame(180, 10)]], Settings {
    ..small,
    workers: 3,
  })

  rig.overruns = Map.of_pairs([((0, 0), 240ms), ((0, 1), 290ms)])
  rig.run_until(1h)
  expect rig.outcomes() == [:late(150ms), :late(160ms), :late(120ms)]
}

test "an essential frame is still lost if its job fails, or its reference's does" {
  var rig = playing([[frame(100, 10), essential(140, 10, [0]), essential(180, 10)]])
  rig.failures = Set.of([(0, 0), (0, 2)])
  rig.run_until(1h)
  expect rig.outcomes() == [:dropped(:failed), :dropped(:lost_reference(0)), :dropped(:failed)]
}

test "once it's lost, no work goes into the late frames that it needed" {
  var rig = playing([[frame(0, 10), frame(1, 500, [0]), frame(1, 10), essential(40, 10, [1, 2])]])
  rig.failures.add((0, 0))
  rig.run_until(1h)
  expect rig.outcomes().all(outcome => outcome is :dropped(_))
}

test "a stop doesn't wait for an essential frame" {
  var rig = playing([[essential(100, 300), essential(140, 10)]])
  rig.run_until(200ms)
  rig.stop(0)
  rig.run_until(200ms)
  expect rig.outcomes() == [stopped, stopped]
}

test "a packet's reference is only kept for it in advance if its own packet says so" {
  is_for_essential = each(true, false)
  var rig = Rig()
  first = Packet { stream: 0, number: 0, frame: frame(0, 500), uses: 1, is_for_essential }
  expect rig.scheduler.submit(first)
  rig.run_until(1s)
  expect rig.scheduler.submit(Packet { stream: 0, number: 1, frame: essential(2000, 10, [0]) })
  rig.run_until(1h)
  expect rig.outcomes()[1] == if is_for_essential { :shown } else { :dropped(:lost_reference(0)) }
}

test "a job that's running isn't interrupted for a seek's essential frame" {
  var rig = playing([[frame(4600, 4500)], []], Settings { ..small, buffers: 12 })
  rig.run_until(200ms)
  _ = rig.seek(1, [essential(0, 10)], wanted: 0, begins_at: 300ms)
  rig.run_until(1h)
  expect rig.outcomes_of(0) == [:shown] and rig.outcomes_of(1) == [:late(4210ms)]
}
