import ./frames { Frame }

// A stream of frames that are 40 ms apart, with the pool that it uses.
type Rig { stream: Stream, pool: Pool }

fn Rig.new(window: Int = 4, buffers: Int = 3) -> Rig {
  Rig { stream: Stream(0, Settings { workers: 1, buffers, window }), pool: Pool(buffers) }
}

fn packet(number: Size, references: List<Int> = [], uses: Size = 0) -> Packet {
  Packet {
    stream: 0,
    number,
    frame: Frame { display_at: 40ms * number, cost: 1ms, references },
    uses,
  }
}

fn Rig.submit(edit self, packet: Packet) -> ignorable Bool { @stream.submit(packet, edit @pool) }

// Prepares a frame as a worker would, and returns the buffers that it read.
fn Rig.prepare(edit self, number: Size) -> ignorable List<Buffer> {
  output = @pool.acquire() else panic("the pool is empty")
  inputs = @stream.start(slot_of(number), 0s, edit @pool)
  @stream.finish(slot_of(number), output, edit @pool)
  for buffer in inputs + [output] { @pool.release(buffer) }
  inputs
}

fn Rig.deliver(edit self, now: Duration) -> Report? {
  (report, picture) = try @stream.deliver(now)
  if picture is some(buffer) { @pool.release(buffer) }
  report
}

test "frames come out in display order, and not before their time" {
  var rig = Rig()
  rig.submit(packet(1, uses: 1))
  rig.prepare(1)
  expect rig.deliver(40ms) is none

  rig.submit(packet(0, [1]))
  rig.prepare(0)
  expect rig.deliver(6ms) == Report { stream: 0, number: 0, outcome: :late(6ms), freeze: 6ms }
  expect rig.deliver(39ms) is none
  expect rig.deliver(45ms) == Report { stream: 0, number: 1, outcome: :shown, freeze: 0s }
  expect rig.deliver(1h) is none and rig.pool.free_count() == 3
}

test "a picture is kept after it's shown, until its last use" {
  var rig = Rig()
  rig.submit(packet(0, uses: 3))
  rig.prepare(0)
  expect rig.deliver(0s)?.outcome == :shown and rig.pool.free_count() == 2

  rig.submit(packet(1, [0, 0]))
  expect rig.prepare(1) == [2, 2]
  expect rig.deliver(40ms)?.outcome == :shown and rig.pool.free_count() == 2

  rig.submit(packet(2, [0]))
  rig.stream.drop(2, :overload, edit rig.pool)
  expect rig.pool.free_count() == 3
}

test "a drop takes with it all that needs the frame, even what's submitted later" {
  var rig = Rig()
  for each in [packet(0, uses: 1), packet(2, [0], 2), packet(1, [2])] { rig.submit(each) }
  rig.stream.drop(0, :overload, edit rig.pool)
  expect rig.deliver(0s)?.outcome == :dropped(:overload)
  expect rig.deliver(40ms)?.outcome == :dropped(:lost_reference(2))
  expect rig.deliver(80ms)?.outcome == :dropped(:lost_reference(0))

  rig.submit(packet(3, [2]))
  rig.submit(packet(4))
  rig.prepare(4)
  expect rig.deliver(120ms)?.outcome == :dropped(:lost_reference(2))
  expect rig.deliver(160ms) == Report { stream: 0, number: 4, outcome: :shown, freeze: 160ms }
}

test "a full window takes another frame after each report" {
  var rig = Rig(window: 2)
  expect rig.submit(packet(0)) and rig.submit(packet(1)) and not rig.submit(packet(2))
  rig.prepare(0)
  expect rig.deliver(0s) is not none and rig.submit(packet(2)) and not rig.submit(packet(3))
}

test "closing skips missing frames, and frees pictures whose uses never came" {
  var rig = Rig()
  rig.submit(packet(2, uses: 5))
  rig.prepare(2)
  rig.stream.close(edit rig.pool)
  expect not rig.stream.is_done() and rig.deliver(80ms)?.number == 2
  expect rig.stream.is_done() and rig.pool.free_count() == 3
  expect rig.submit(packet(3)) fails Refused { problem: :stream_closed, .. }
}

test "a closed stream skips every gap, and not just the first" {
  var rig = Rig(window: 6)
  for number in [0, 2, 5] {
    rig.submit(packet(number))
    rig.prepare(number)
  }

  rig.stream.close(edit rig.pool)
  expect List.filled_by(4, _ => rig.deliver(1h)?.number) == [0, 2, 5, none]
  expect rig.stream.is_done()
}

test "a frame is awaited until its last use comes, it's reported or the stream is closed" {
  var rig = Rig()
  for number in 0..3 { rig.submit(packet(number, uses: 1)) }
  rig.submit(packet(3, [1]))
  expect (copy rig.stream.awaited).list() == [0, 2]

  rig.prepare(0)
  expect rig.deliver(0s) is not none and (copy rig.stream.awaited).list() == [2]

  rig.stream.close(edit rig.pool)
  expect rig.stream.awaited.is_empty()
}

fn essential(take packet: Packet) -> Packet {
  packet.frame.is_essential = true
  packet
}

fn Rig.protected(self) -> List<Slot> { @stream.protected().list() }

test "an essential frame protects what it needs, until that's finished or it's dropped itself" {
  var rig = Rig(window: 5)
  for each in [packet(0, uses: 2), packet(3, [0], 1), packet(2, uses: 1), packet(4, [0])] {
    rig.submit(each)
  }

  expect rig.protected() == []
  rig.submit(essential(packet(1, [2, 3])))
  expect rig.protected() == [0, 1, 2, 3]
  rig.prepare(0)
  expect rig.protected() == [1, 2, 3]
  rig.stream.drop(2, :failed, edit rig.pool)
  expect rig.protected() == []
}

test "a frame is protected for an essential one that's still to come, unless that never does" {
  var rig = Rig()
  rig.submit(packet(0, uses: 1))
  rig.submit(Packet { ..packet(1, [0], 1), is_for_essential: true })
  expect rig.protected() == [0, 1]
  rig.stream.close(edit rig.pool)
  expect rig.protected() == []
}

test "a frame doesn't inherit the mark of the one that had its slot" {
  var rig = Rig(window: 1)
  for number in 0..64 {
    rig.submit(Packet { ..essential(packet(number)), is_for_essential: true })
    rig.prepare(number)
    expect rig.deliver(1h) is not none
  }

  rig.submit(packet(64, uses: 1))
  expect rig.protected() == []
}

test "a picture can be discarded unless a job has read it, and is then lost to later frames" {
  var rig = Rig()
  for each in [packet(0, uses: 1), packet(1, [0], 1), essential(packet(2))] {
    rig.submit(each)
    rig.prepare(each.number)
  }

  expect rig.stream.spare() == Slots.of(1)
  rig.stream.discard(1, edit rig.pool)
  expect rig.pool.free_count() == 1 and rig.stream.spare().is_empty()

  rig.submit(packet(3, [1]))
  expect List.filled_by(4, n => rig.deliver(40ms * n)?.outcome)
    == [:shown, :dropped(:no_buffer), :shown, :dropped(:lost_reference(1))]
}

test "the buffers for an essential frame that's to come are as stated, or else guessed" {
  (buffers_ahead, peak): (Size?, Int) = each((none, 3), (0, 0), (1, 2), (5, 5))
  var rig = Rig(buffers: 8)
  rig.submit(Packet { ..packet(0, uses: 1), is_for_essential: true, buffers_ahead })
  rig.prepare(0)
  expect rig.stream.demand().peak == peak and rig.stream.demand().pinned == Int(peak > 0)

  rig.stream.close(edit rig.pool)
  expect rig.stream.demand() == Demand { loose: 1 }
}

fn timed(number: Size, display_at: Duration, cost: Duration = 1ms) -> Packet {
  Packet { stream: 0, number, frame: Frame { display_at, cost } }
}

// Compares all but the history, which tests don't keep.
fn Stream.is_same_as(self, other: Stream) -> Bool {
  (@index, @settings, @next, @entries, @queue)
      == (other.index, other.settings, other.next, other.entries, other.queue)
    and (@submitted, @waiting, @running, @ready, @awaited)
      == (other.submitted, other.waiting, other.running, other.ready, other.awaited)
    and (@preview, @first, @is_stopped, @stopped)
      == (other.preview, other.first, other.is_stopped, other.stopped)
    and (@essential, @for_essential, @used) == (other.essential, other.for_essential, other.used)
    and (@references, @kept_count, @forecast)
      == (other.references, other.kept_count, other.forecast)
    and (@last_display_at, @frozen_since, @is_closed)
      == (other.last_display_at, other.frozen_since, other.is_closed)
}

test "a bad frame is refused, and changes nothing" {
  var rig = Rig()
  for each in [packet(0, uses: 1), packet(2)] { rig.submit(each) }
  rig.prepare(0)
  _ = rig.deliver(0s)

  (bad, problem): (Packet, Problem) = each(
    (packet(0), :duplicate),
    (packet(2), :duplicate),
    (packet(5), :too_far_ahead),
    (packet(1, [1], 1), :unknown_reference),
    (packet(1, [0, 2]), :unknown_reference),
    (packet(1, [0, 0]), :unknown_reference),
    (packet(1, [-1]), :unknown_reference),
    (timed(1, -1us), :out_of_order),
    (timed(1, 81ms), :out_of_order),
    (timed(1, 80ms + 1us), :out_of_order),
    (timed(3, 79ms), :out_of_order),
    (timed(3, forever), :never_displayed),
    (timed(1, 40ms, -1us), :negative_cost),
  )

  before = copy rig
  expect rig.submit(bad) fails Refused { stream: 0, number: bad.number, problem }
  expect rig.stream.is_same_as(before.stream) and rig.pool == before.pool
}

test "uses that never come can't pile up" {
  var rig = Rig(window: 1, buffers: 1)
  for number in 0..2 {
    rig.submit(packet(number, uses: 1))
    rig.stream.drop(number, :overload, edit rig.pool)
    _ = rig.deliver(1h)
  }

  expect rig.submit(packet(2, uses: 1)) fails Refused { problem: :too_many_kept, .. }
  expect rig.submit(packet(2, [0], uses: 1))
}
