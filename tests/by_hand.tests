// Drives a scheduler on a make-believe clock that a test can pause. Jobs take just what they cost,
// unless it says otherwise, and the viewer releases each picture at once.
import framedrop { Frame, Job, Outcome, Packet, Report, Scheduler, Settings, Tally, decode_order }

pub const small = Settings { workers: 1, buffers: 6 }
pub const stopped = Outcome.dropped(:stopped)

pub fn frame(display_ms: Int, cost_ms: Int, references: List<Int> = []) -> Frame {
  Frame { display_at: 1ms * display_ms, cost: 1ms * cost_ms, references }
}

pub fn essential(display_ms: Int, cost_ms: Int, references: List<Int> = []) -> Frame {
  Frame { ..frame(display_ms, cost_ms, references), is_essential: true }
}

// Frames that are due every 40 ms. Each needs the one before, but for the first of each `run`.
pub fn chains(length: Size, run: Size, cost: Duration, starts_at: Duration = 1s) -> List<Frame> {
  List.filled_by(length, number => Frame {
    display_at: starts_at + 40ms * number,
    cost,
    references: if number % run == 0 { [] } else { [number - 1] },
  })
}

// A packet, and when it's first offered.
pub data Arrival { at: Duration, packet: Packet }

// Each frame is offered `ahead` of its display time.
pub fn live(stream: Size, frames: [Frame], ahead: fn(Size) -> Duration) -> List<Arrival> {
  decode_order(stream, frames)
    .map(packet => Arrival { at: packet.frame.display_at - ahead(packet.number), packet })
}

pub data Seen { report: Report, at: Duration }

type Source { unsent: Deque<Arrival> = Deque(), may_be_refused: Bool = false }

type Running { ends_at: Duration, job: Job }

pub type Rig {
  pub scheduler: Scheduler,
  pub overruns: Map<(Size, Size), Duration> = Map(),  // by stream and number
  pub percents: Map<Size, Int> = Map(),  // by stream, how much of their costs its jobs take
  pub failures: Set<(Size, Size)> = Set(),
  pub readonly now: Duration = 0s,
  pub readonly seen: List<Seen> = [],
  pub readonly fewest_free: Size,  // the fewest buffers that have been free
  sources: List<Source>,           // for each stream
  running: List<Running> = [],
}

pub fn Rig.new(settings: Settings = small) -> Rig {
  Rig {
    scheduler: Scheduler(settings),
    fewest_free: settings.buffers,
    sources: List.filled(settings.streams, Source {}),
  }
}

// Submits a broadcast as room comes, and then closes its preview.
pub fn Rig.play(edit self, stream: Size, frames: [Frame], preview: Size = 0) {
  if frames.is_empty() { return @scheduler.close(stream, preview) }
  @play_packets(stream, decode_order(stream, frames, preview))
}

// The same for a source that makes its own packets, and leaves out `buffers_ahead`.
pub fn Rig.play_without_buffers_ahead(edit self, stream: Size, frames: [Frame]) {
  @play_packets(stream, decode_order(stream, frames)
    .map(each => Packet { ..each, buffers_ahead: none }))
}

fn Rig.play_packets(edit self, stream: Size, packets: [Packet]) {
  @sources[stream] = Source {
    unsent: Deque.of(packets.map(packet => Arrival { at: @now, packet })),
  }

  @top_up(stream)
}

// Offers each packet at its time, or once there's room, and goes on if it's refused. The preview is
// closed after the last.
pub fn Rig.send(edit self, stream: Size, arrivals: [Arrival]) {
  unsent = Deque.of(arrivals.sorted_by(arrival => arrival.at))
  @sources[stream] = Source { unsent, may_be_refused: true }
}

fn Rig.top_up(edit self, stream: Size) {
  edit source = @sources[stream]
  while source.unsent.first() is some(Arrival { at, packet }) and at <= @now {
    had_room = @scheduler.submit(packet) catch refused {
      if not source.may_be_refused { fail refused }
      true
    }

    if not had_room { return }
    if source.unsent.size == 1 { @scheduler.close(stream, packet.preview) }
    source.unsent.pop_front()
  }
}

pub fn Rig.stop(edit self, stream: Size) {
  @sources[stream] = Source {}
  @scheduler.stop(stream, @now)
}

pub fn Rig.open(edit self, stream: Size, first: Size = 0) -> Size {
  @sources[stream] = Source {}
  @scheduler.open(stream, @now, first)
}

pub fn Rig.seek(
  edit self,
  stream: Size,
  broadcast: [Frame],
  wanted: Int,
  begins_at: Duration,
) -> Size {
  preview = @scheduler.seek(stream, broadcast, wanted, begins_at, @now)
  @sources[stream] = Source {}
  preview
}

// Does everything that's due up to and including this time.
pub fn Rig.run_until(edit self, time: Duration) {
  loop {
    while @running.find_where(each => each.ends_at <= @now) is some(at) {
      Running { job, .. } = @running.remove(at)
      succeeded = not @failures.has((job.stream, job.number))
      @scheduler.finish(job, @now, succeeded)
    }

    for stream in 0..@sources.size { @top_up(stream) }

    while take @scheduler.deliver(@now) is some(delivery) {
      report = delivery.report
      expect (delivery.picture is none) == (report.outcome is :dropped(_))
      @seen.push(Seen { report, at: @now })
      @scheduler.release(delivery)
      @top_up(report.stream)
    }

    while take @scheduler.start(@now) is some(job) {
      overrun = @overruns.get((job.stream, job.number)) else 0s
      takes = @percents.get(job.stream).map(percent => job.cost * percent / 100) else job.cost
      @running.push(Running { ends_at: @now + takes + overrun, job })
      @fewest_free = min(@fewest_free, @scheduler.free_buffers())
    }

    events = @running.map(each => each.ends_at)
      + @sources.filter_map(source => source.unsent.first()?.at).filter(at => at > @now)
    next = max(@now, min(@scheduler.next_due() else forever, events.min() else forever))
    @now = min(next, time)
    if next > time { return }
  }
}

pub fn Rig.reports(self) -> List<Report> { @seen.map(seen => seen.report) }

pub fn Rig.outcomes(self) -> List<Outcome> { @seen.map(seen => seen.report.outcome) }

pub fn Rig.outcomes_of(self, stream: Size) -> List<Outcome> {
  @reports().filter(report => report.stream == stream).map(report => report.outcome)
}

pub fn Rig.tally(self) -> Tally { Tally.of(@reports()) }

pub fn Rig.tally_of(self, stream: Size) -> Tally {
  Tally.of(@reports().filter(report => report.stream == stream))
}

pub fn playing(broadcasts: [List<Frame>], settings: Settings = small) -> Rig {
  var rig = Rig(Settings { ..settings, streams: broadcasts.size })
  for stream, frames in broadcasts { rig.play(stream, frames) }
  rig
}

pub fn played(broadcasts: [List<Frame>], settings: Settings = small) -> Rig {
  var rig = playing(broadcasts, settings)
  rig.run_until(1h)
  expect rig.scheduler.is_done()
  rig
}
