// A scheduler that threads share, with the real clock and the pictures' memory.
//
// The program starts the threads, since a package can only do that if it's trusted. Each worker
// thread calls `work`, and one more calls `play`, or `present` beside its own calls of `submit`.
// Nothing of the caller's runs under the pipeline's lock.
part of framedrop

// A reference's picture, which workers share without copying. Its bytes are in `value`.
pub type Picture = Frozen<List<u8>>

// These three only pass between this file's functions and the pipeline's internal operations.

// A job with its memory. The pool has an empty picture in place of `output` until it comes back.
pub type Assignment { job: Job, inputs: List<Picture>, output: Picture }

pub type Showing { delivery: Delivery, picture: Picture? }

// What a thread should do next.
pub type Turn<T: Owned> = act(T) | wait(tasks.Notify, Duration) | done

// Make a port from this with `locked port Previews = framedrop.Pipeline`.
pub port type Pipeline {
  scheduler: Scheduler,
  began: MonotonicTime,
  pictures: List<Picture>,
  no_picture: Picture = Frozen.of([]),
  assignments: Deque<Assignment> = Deque(),  // jobs that no worker has picked up yet
  workers_wake_at: Duration = forever,       // No idle worker sleeps past this.
  presenter_wakes_at: Duration = forever,
  for_workers: tasks.Notify,
  for_presenter: tasks.Notify,
  for_sources: List<tasks.Notify>,  // one for each stream
}

// Allocates all of the picture memory that it will ever use, and starts the clock that display
// times are counted on.
pub fn Pipeline.new(options: Settings, picture_bytes: Size) -> Pipeline uses Clock, tasks {
  Pipeline {
    scheduler: Scheduler(options),
    pictures: List.filled_by(options.buffers, _ => Frozen.of(List.filled(picture_bytes, u8(0)))),
    began: Clock.monotonic(),
    for_workers: tasks.Notify.new(),
    for_presenter: tasks.Notify.new(),
    for_sources: List.filled_by(options.streams, _ => tasks.Notify.new()),
  }
}

// The time on the pipeline's clock, as for working out when a new preview should start.
pub fn Pipeline.now(self) -> Duration uses Clock { Clock.monotonic() - @began }

pub fn Pipeline.stream_count(self) -> Size { @scheduler.settings.streams }

// Says that a preview has no more frames. Those that it has are still reported, and the pipeline
// ends once that's happened for every stream, unless it `stays_open`. Only the current preview can
// be closed.
pub fn Pipeline.close_preview(edit self, stream: Size, preview: Size) uses Clock, tasks {
  require stream < @scheduler.settings.streams

  @scheduler.close(stream, preview)
  @for_sources[stream].wake_all()
  @dispatch()
}

// Closes preview 0. A port's operations can't have defaults.
pub fn Pipeline.close(edit self, stream: Size) uses Clock, tasks { @close_preview(stream, 0) }

// Closes a stream's preview, and reports each of its unreported frames at once, as `stopped`. It
// never waits, so `show` may call it too.
pub fn Pipeline.stop(edit self, stream: Size) fails PreviewRefused uses Clock, tasks {
  @scheduler.stop(stream, @now())
  @after_stop(stream)
}

// Stops every stream, and opens no more previews. The pipeline ends once the stopped frames are
// reported.
pub fn Pipeline.end(edit self) uses Clock, tasks {
  @scheduler.end(@now())
  for stream in 0..@stream_count() { @clear_up(stream) }
  @dispatch()
}

// Call this once a stream's preview has been stopped or replaced.
fn Pipeline.after_stop(edit self, stream: Size) {
  @clear_up(stream)
  @dispatch()
}

// Takes back a stopped stream's jobs that no worker has picked up, and wakes its sources.
fn Pipeline.clear_up(edit self, stream: Size) {
  for at in reverse 0..@assignments.size {
    if @assignments[at].job.stream == stream { @put_back(@assignments.remove(at), false) }
  }

  @for_sources[stream].wake_all()
}

// Prepares frames until the pipeline ends. Run it on `workers` threads.
//
// `prepare` is given the job, its references' pictures in the order that the frame lists them, and
// the buffer to fill, which still has an earlier picture in it. It returns false if it couldn't.
pub fn work(pipeline: port Pipeline, prepare: fn(Job, [Picture], edit [u8]) -> Bool)
    fails tasks.CancelReason uses tasks {
  while take wait_for(() => pipeline.next_assignment()) is some(assignment) {
    Assignment { job, inputs, output } = take assignment
    var bytes = output.into_owned()
    succeeded = prepare(job, inputs, edit bytes)
    pipeline.finish(Assignment { job, inputs, output: Frozen.of(bytes) }, succeeded)
  }
}

// Passes each frame to `show` as it falls due, until the pipeline ends. A dropped frame has no
// picture. Run just one of these, or frames could be shown out of order.
pub fn present<E>(pipeline: port Pipeline, show: fn(Report, [u8]?) fails E)
    fails E | tasks.CancelReason uses tasks {
  while take wait_for(() => pipeline.next_showing()) is some(showing) {
    show(
      showing.delivery.report,
      if showing.picture is some(picture) { picture.value[..] } else { none },
    ) catch e {
      pipeline.release(showing)
      fail e
    }

    pipeline.release(showing)
  }
}

// Stops a stream's preview, and opens another that begins at frame `first`. Returns its number.
pub fn open(pipeline: port Pipeline, stream: Size, first: Size = 0) -> Size fails PreviewRefused {
  pipeline.open(stream, first)
}

// Switches a stream to a whole broadcast, and returns the new preview's number. That begins at the
// latest frame, at or before the one wanted, such that nothing from there on needs an earlier one.
// Its first frame is due at `begins_at`. This returns at once, so `show` may call it too, and the
// pipeline then submits the frames as room comes and closes the preview.
pub fn seek(
  pipeline: port Pipeline,
  stream: Size,
  broadcast: [Frame],
  wanted: Int,
  begins_at: Duration,
) -> Size fails Refused | PreviewRefused {
  pipeline.switch_to(Excerpt(pipeline.settings(), stream, broadcast, wanted, begins_at))
}

// Adds a frame, first waiting for room in its stream's window.
pub fn submit(pipeline: port Pipeline, packet: Packet) fails Refused | tasks.CancelReason
    uses tasks {
  _ = wait_for(() => pipeline.offer(packet))
}

// Submits each broadcast as preview 0 of the stream with its index, closes every preview 0, and
// presents until the pipeline ends. A broadcast that's stopped just ends there.
//
// If a frame is refused, its broadcast ends there. This only fails with that once the others have
// been played, so that every frame that was submitted is reported. If `show` fails or the thread is
// canceled, every broadcast ends there, and a `present` can report what had been submitted.
pub fn play<E>(pipeline: port Pipeline, broadcasts: [List<Frame>], show: fn(Report, [u8]?) fails E)
    fails E | Refused | tasks.CancelReason uses tasks {
  (_, refusal) = tasks.all(
    () => present(pipeline, show),
    () => submit_all(pipeline, broadcasts),
  ) catch e {
    for stream in 0..pipeline.stream_count() { pipeline.close_current(stream) }
    fail e
  }

  if refusal is some(refused) { fail refused }
}

// A broadcast that's being played. Its packets are only made when they're first wanted, so that one
// stream needn't wait for those of all the others.
type Source {
  stream: Size,
  frames: [Frame],  // those that haven't been made into packets
  unsent: List<Packet> = [],
  refusal: Refused? = none,
}

fn Source.make_packets(edit self) fails Refused {
  if @frames.is_empty() { return }
  @unsent = decode_order(@stream, @frames)
  @frames = []
}

fn Source.submit_rest(edit self, pipeline: port Pipeline) fails Refused | tasks.CancelReason {
  @make_packets()
  for packet in replace(edit @unsent, []) { submit(pipeline, packet) }
}

// Submits each broadcast in a task of its own, and closes its preview. Returns the refusal of the
// first stream that had one.
fn submit_all(pipeline: port Pipeline, broadcasts: [List<Frame>]) -> Refused? {
  stream_count = pipeline.stream_count()
  var sources = List.filled_by(max(broadcasts.size, stream_count), stream => Source {
    stream,
    frames: if stream < broadcasts.size { broadcasts[stream][..] } else { [] },
  })

  if broadcasts.any(frames => frames.any(frame => frame.is_essential)) {
    fill_windows(pipeline, edit sources)
  }

  tasks.each(edit sources, (stream, edit source) => {
    source.submit_rest(pipeline) catch Refused(refused) {
      if refused.problem is not :stopped { source.refusal = refused }
    }

    if stream < stream_count { pipeline.close(stream) }
  })

  sources.filter_map(source => source.refusal).first()
}

// Submits every stream's first window in one step. Or else a job could start just before the
// essential frame came that it should give way to.
fn fill_windows(pipeline: port Pipeline, edit sources: [Source]) {
  // What's refused here will be refused again in its turn.
  for edit source in sources {
    source.make_packets() catch _ {}
  }

  window = pipeline.settings().window
  counts = pipeline.offer_all(sources.map(source => copy source.unsent.first_items(window)))
  for at, edit source in sources { source.unsent.remove_range(0, counts[at]) }
}

// Asks for a turn until it's told to act, or that there's no more to do.
fn wait_for<T: Owned, E>(ask: fn() -> Turn<T> fails E) -> T? fails E | tasks.CancelReason {
  while tasks.may_wait() {
    match take ask() {
      :act(value) => return value
      :done => return none
      // A wake that comes after the question isn't missed, since nothing waits in between.
      :wait(notify, timeout) => _ = notify.wait(timeout)
    }
  }

  fail tasks.cancel_reason() else panic("only a canceled task may not wait")
}

internal fn Pipeline.open(edit self, stream: Size, first: Size) -> Size fails PreviewRefused
    uses Clock, tasks {
  preview = @scheduler.open(stream, @now(), first)
  @after_stop(stream)
  preview
}

internal fn Pipeline.settings(self) -> Settings { @scheduler.settings }

internal fn Pipeline.switch_to(edit self, take cut: Excerpt) -> Size fails PreviewRefused
    uses Clock, tasks {
  stream = cut.stream
  preview = @scheduler.switch_to(cut, @now())
  @after_stop(stream)
  preview
}

internal fn Pipeline.close_current(edit self, stream: Size) uses Clock, tasks {
  @close_preview(stream, @scheduler.preview(stream))
}

internal fn Pipeline.offer(edit self, packet: Packet) -> Turn<()> fails Refused uses Clock, tasks {
  if not @scheduler.submit(packet) { return :wait(@for_sources[packet.stream], forever) }
  @dispatch()
  :done
}

// Submits each list as far as a packet that's refused or finds no room, and returns how far that
// is.
internal fn Pipeline.offer_all(edit self, lists: [List<Packet>]) -> List<Size> uses Clock, tasks {
  var counts = List<Size>.filled(lists.size, 0)
  for at, packets in lists {
    for packet in packets {
      if not (@scheduler.submit(packet) catch _ { false }) { break }
      counts[at] += 1
    }
  }

  @dispatch()
  counts
}

// An idle worker keeps its own timer for the next job, since the presenter may be busy in `show`.
internal fn Pipeline.next_assignment(edit self) -> Turn<Assignment> uses Clock, tasks {
  if @workers_wake_at <= @now() { @dispatch() }
  if take @assignments.pop_front() is some(assignment) { return :act(assignment) }
  if @scheduler.is_done() { :done } else { :wait(@for_workers, @workers_wake_at - @now()) }
}

internal fn Pipeline.finish(edit self, take assignment: Assignment, succeeded: Bool)
    uses Clock, tasks {
  @put_back(assignment, succeeded)
  @dispatch()
}

// The inputs are let go of here, under the lock, so no worker can have picked up their buffers yet.
// A picture that still had another owner then would be copied, and not reused.
fn Pipeline.put_back(edit self, take assignment: Assignment, succeeded: Bool) {
  Assignment { job, output, .. } = take assignment
  @pictures[job.output] = output
  @scheduler.finish(job, @now(), succeeded)
}

internal fn Pipeline.next_showing(edit self) -> Turn<Showing> uses Clock, tasks {
  // The presenter is awake, and will ask again before it sleeps.
  @presenter_wakes_at = -forever
  due = @scheduler.deliver(@now())
  @dispatch()
  if take due is some(delivery) {
    @for_sources[delivery.report.stream].wake_all()
    picture = delivery.picture.map(buffer => @pictures[buffer])
    return :act(Showing { delivery, picture })
  }

  if @scheduler.is_done() { return :done }
  @presenter_wakes_at = @scheduler.next_due() else forever
  :wait(@for_presenter, @presenter_wakes_at - @now())
}

// This too has to let go of the picture before the lock is given up.
internal fn Pipeline.release(edit self, take showing: Showing) uses Clock, tasks {
  var returned = showing
  returned.picture = none
  @scheduler.release(take returned.delivery)
  @dispatch()
}

// Starts what can be started, and wakes the threads that have something new to do.
fn Pipeline.dispatch(edit self) {
  while take @scheduler.start(@now()) is some(job) {
    inputs = job.inputs.map(buffer => @pictures[buffer])
    output = replace(edit @pictures[job.output], @no_picture)
    @assignments.push_back(Assignment { job, inputs, output })
    @for_workers.wake_all()  // If just one were woken, it might be one that has been canceled.
  }

  is_done = @scheduler.is_done()
  next_start = @scheduler.next_start() else forever
  if is_done or next_start < @workers_wake_at { @for_workers.wake_all() }
  @workers_wake_at = next_start
  if is_done or (@scheduler.next_due() else forever) < @presenter_wakes_at {
    @for_presenter.wake_all()
  }
}
