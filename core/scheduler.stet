// The whole pipeline as one value, with no threads and no clock. Its caller says what time it is,
// does the jobs that it hands out, and shows what it delivers.

part scheduler_promises, scheduler_protection, scheduler_replanning, scheduler_shares

import ./banker { is_safe_to_start, waits_for_turn }
import ./blame { Blame, Lack }
import ./catch_up { CatchUp }
import ./counters { Counters }
import ./excerpt { Excerpt }
import ./frames { Frame, Packet, PreviewRefused, Refused }
import ./loss { worth_waiting_until }
import ./openings { Openings }
import ./pace { Paces }
import ./planner { Booking, Planner, Step }
import ./pool { Buffer, Pool }
import ./reports { Report }
import ./reservations { Reservations, Squeeze }
import ./settings { Settings }
import ./shares { Borrower }
import ./slots { Slot, Slots, slot_of }
import ./stream { Stream }
import ./times { caller_grace, early_reference_margin, job_grace, last_moment, packet_grace }
import ./tournament { Tournament }
import ./trust { Trust }

// A frame to prepare. Nobody else touches `output`, or changes `inputs`, until it's finished.
pub unique type Job {
  pub readonly stream: Size,
  pub readonly preview: Size,
  pub readonly number: Size,
  pub readonly cost: Duration,
  pub readonly inputs: List<Buffer>,  // the references' pictures, in the order that it lists them
  pub readonly output: Buffer,
  worker: Size,
  started_at: Duration,
}

// A frame's report, and its picture unless it was dropped. That stays intact until it's released.
pub unique type Delivery { pub readonly report: Report, pub readonly picture: Buffer? }

// A frame that can start, and its position among the bookings if that's where it was found.
type Choice { booking: Booking, position: Int? = none, is_ahead: Bool = false }

// Each job and delivery has to go back to the scheduler that gave it out, so there are no copies.
pub unique type Scheduler {
  pub readonly settings: Settings,
  streams: List<Stream>,
  unsent: List<Deque<Packet>>,   // for each stream, what a seek has yet to submit
  open_count: Size,              // how many streams aren't done
  is_ending: Bool = false,       // whether it has been told to end
  agenda: Tournament<Duration>,  // for each stream, when its next frame has to be looked at
  pool: Pool,
  openings: Openings,
  overtaken: Counters,   // for each stream, how many frames `pick_from_plan` has passed
  lent_count: Size = 0,  // how many delivered pictures haven't been released
  idle_workers: List<Size>,
  busy_until: List<Duration?>,  // for each worker, when its job is expected to end
  paces: Paces,
  planner: Planner,
  reserved: Reservations = Reservations.empty(),  // made afresh with each plan

  // The current plan, and what decides when it's made again (scheduler_replanning.stet).
  bookings: Deque<Booking> = Deque(),  // what's left of the plan
  was_jammed: Bool = false,            // whether it gave up, because the pool was jammed
  trust: Trust = Trust.without_plan(),
  catch_up: CatchUp,

  resting_until: Duration = forever,  // An idle worker has nothing to do before this time.
  unblocked: List<Step> = [],  // frames that may have become startable since the last `start`
  blame: Blame,

  // What the caller has been lent, and whether it has ever given back something else, such as
  // another scheduler's job. Only proofs can read these.
  loans: ProofOnly<List<Loan>> = proof_only([]),
  was_misused: ProofOnly<Bool> = proof_only(false),
}
  claim @streams.size == @settings.streams
  claim every index, stream in @streams { stream.index == index and stream.is_valid() }
  claim every stream in @streams { stream.settings == @settings and stream.has_sound_ledger() }
  claim every stream in @streams { stream.has_sound_marks() }
  claim every stream in @streams {
    if stream.is_stopped { stream.is_over() }
  }
  claim @unsent.size == @streams.size
  claim @open_count == @streams.count(stream => not stream.is_done())
  claim @was_misused or @has_exact_holds()
  // The history is only changed by the calls that it records, and as their own claims say. Any call
  // may drop an unfinished frame.
  claim every method except [submit, admit, top_up, deliver, open, seek, switch_to] {
    @has_same_packets(old self, but_for: none)
  }
  claim every method except [
    close,
    top_up,
    deliver,
    stop,
    stop_stream,
    end,
    open,
    seek,
    switch_to,
  ] { @has_closed(old self, only: none) }
  claim every method except [stop, stop_stream, end, open, seek, switch_to] {
    @has_same_stops(old self)
  }
  claim every method except [seek, switch_to] { @has_no_new_seeks(old self) }
  claim every method except [deliver, take_due] { @has_same_reports(old self, but_for: none) }
  claim every method except [start, start_planned, begin, finish, deliver, take_due, release] {
    @has_same_loans(old self)
  }
  claim every method except [end] { @is_ending == old @is_ending }
  claim every method except [
    submit,
    admit,
    top_up,
    deliver,
    open,
    seek,
    switch_to,
    start,
    start_planned,
    reclaim_buffer,
    begin,
    finish,
  ] { @has_only_dropped(old self, but_for: none) }
  // Only a stop, a failed job or a deadlock can cost an essential frame that's been accepted.
  claim every method except [
    stop,
    stop_stream,
    end,
    open,
    seek,
    switch_to,
    finish,
    start,
    reclaim_buffer,
  ] { @has_spared_essentials(old self) }

pub fn Scheduler.new(settings: Settings) -> Scheduler {
  claim every stream in result.streams { stream.packets.is_empty() and not stream.is_closed }
  claim every stream in result.streams { stream.preview == 0 and stream.taken == [] }
  claim every unsent in result.unsent { unsent.is_empty() }
  claim result.loans == [] and not result.was_misused

  Scheduler {
    settings,
    streams: List.filled_by(settings.streams, index => Stream(index, settings)),
    unsent: List.filled(settings.streams, Deque<Packet>()),
    open_count: settings.streams,
    agenda: Tournament<Duration>.new(settings.streams, forever),
    pool: Pool(settings.buffers, settings.streams),
    openings: Openings(settings.streams),
    overtaken: Counters(settings.streams),
    idle_workers: List<Size>.filled_by(settings.workers, worker => worker),
    busy_until: List<Duration?>.filled(settings.workers, none),
    paces: Paces(settings.streams),
    planner: Planner(settings),
    catch_up: CatchUp(settings.streams),
    blame: Blame(settings.streams),
  }
}

// Adds a frame. Returns false, and changes nothing, if its stream's window is full. Try again after
// that stream's next delivery.
pub fn Scheduler.submit(edit self, packet: Packet) -> Bool fails Refused {
  claim if succeeds and result {
    @has_accepted(old self, packet)
  } else {
    identical(self, old self)
  }

  Packet { stream, number, .. } = packet
  if stream >= @streams.size { fail Refused { stream, number, problem: :unknown_stream } }

  // A seek's preview has been given all of its frames, and another could take one's place.
  if not @unsent[stream].is_empty() and packet.preview == @preview(stream) {
    fail Refused { stream, number, problem: :stream_closed }
  }

  @admit(packet)
}

fn Scheduler.admit(edit self, packet: Packet) -> Bool fails Refused {
  claim if succeeds and result {
    @has_accepted(old self, packet)
  } else {
    identical(self, old self)
  }

  claim @has_same_streams(old self, but_for: packet.stream)

  Packet { stream, number, .. } = packet
  was_protected = @streams[stream].protected()
  if not @streams[stream].submit(packet, edit @pool) { return false }

  pace = @paces.of(stream)
  @reserved.note_unplanned(
    @streams[stream],
    @streams[stream].protected().without(was_protected),
    pace,
  )

  step = Step { stream, slot: slot_of(number) }
  @planner.forget(step)
  @blame.forget(step)
  @unblocked.push(step)
  @trust.note_submit(
    cost: pace.predict(packet.frame.cost),
    last_chance: @last_chance(step),
    needed_by: packet.frame.display_at - pace.predict(@streams[stream].cost_from(step.slot)),
  )
  @note_change(stream)
  true
}

// Says that a preview has no more frames. Those that it has are still reported. It does nothing
// unless that's the stream's current preview.
pub fn Scheduler.close(edit self, stream: Size, preview: Size = 0) {
  require stream < @settings.streams
  claim @has_closed(old self, only: if preview == @streams[stream].preview { stream } else { none })
  claim @has_same_streams(old self, but_for: stream)
  claim if preview != @streams[stream].preview { identical(self, old self) }

  if preview != @streams[stream].preview or @streams[stream].is_done() { return }
  @unsent[stream] = Deque()
  @streams[stream].close(edit @pool)
  if @streams[stream].is_done() { @open_count -= 1 }
  @note_change(stream)
}

// Closes a stream's preview, and makes each of its unreported frames due at once, as `stopped`. Its
// running jobs still have to be finished, and its deliveries released.
pub fn Scheduler.stop(edit self, stream: Size, now: Duration) fails PreviewRefused {
  claim fails == (stream >= @streams.size)
  claim if succeeds { @has_stopped(old self, stream) } else { identical(self, old self) }

  if stream >= @streams.size { fail PreviewRefused.unknown_stream(stream) }
  @stop_stream(stream, now)
}

fn Scheduler.stop_stream(edit self, stream: Size, now: Duration) {
  require stream < @streams.size
  claim @has_stopped(old self, stream)
  claim if (old self).streams[stream].is_stopped { identical(self, old self) }

  if @streams[stream].is_stopped { return }

  if not @streams[stream].waiting.is_empty() { @trust.note_stop() }

  was_done = @streams[stream].is_done()
  @unsent[stream] = Deque()
  @streams[stream].stop(now, edit @pool)
  if @streams[stream].is_done() and not was_done { @open_count -= 1 }
  @note_change(stream)
}

// Stops a stream's preview, and opens another that begins at frame `first`. Returns its number.
pub fn Scheduler.open(edit self, stream: Size, now: Duration, first: Size = 0) -> Size
    fails PreviewRefused {
  claim fails == (stream >= @streams.size or @is_ending or (old self).is_done())
  claim if succeeds {
    @has_opened(old self, stream, result)
      and @streams[stream].packets.is_empty()
      and not @streams[stream].is_closed
  } else {
    identical(self, old self)
  }

  if @is_ending or @is_done() { fail PreviewRefused.ended }

  @stop(stream, now)
  if @streams[stream].is_done() { @open_count += 1 }
  @streams[stream].open(first)
  @paces.reopen(stream)
  @streams[stream].preview
}

// Switches a stream to a whole broadcast, and returns the new preview's number. That begins at the
// latest frame, at or before the one wanted, such that nothing from there on needs an earlier one.
// Its first frame is due at `begins_at`. They're submitted as room comes, and then it's closed.
pub fn Scheduler.seek(
  edit self,
  stream: Size,
  broadcast: [Frame],
  wanted: Int,
  begins_at: Duration,
  now: Duration,
) -> Size fails Refused | PreviewRefused {
  claim if succeeds { @has_opened(old self, stream, result) } else { identical(self, old self) }

  @switch_to(Excerpt(@settings, stream, broadcast, wanted, begins_at), now)
}

// The quick half of `seek`, for a caller that holds a lock.
pub fn Scheduler.switch_to(edit self, take excerpt: Excerpt, now: Duration) -> Size
    fails PreviewRefused {
  require excerpt.settings == @settings
  claim if succeeds {
    @has_opened(old self, old excerpt.stream, result)
  } else {
    identical(self, old self)
  }

  stream = excerpt.stream
  preview = @open(stream, now, excerpt.first)
  @unsent[stream] = excerpt.into_packets()
  @top_up(stream)
  preview
}

// Submits as many of a seek's packets as fit, and closes its preview after the last.
fn Scheduler.top_up(edit self, stream: Size) {
  require stream < @streams.size
  claim @has_only_topped_up(old self, stream) and @has_same_streams(old self, but_for: stream)

  while @unsent[stream].first() is some(next) {
    invariant @has_only_topped_up(old self, stream) and @has_same_streams(old self, but_for: stream)

    packet = Packet { ..next, stream, preview: @preview(stream) }
    has_room = @admit(packet) catch _ { panic("an excerpt's packets have been tried out") }
    if not has_room { return }
    @unsent[stream].pop_front()
    if @unsent[stream].is_empty() { @close(stream, packet.preview) }
  }
}

// Stops every stream, and opens no more previews. It's done once the stopped frames are reported.
pub fn Scheduler.end(edit self, now: Duration) {
  claim @is_ending and every stream in @streams { stream.is_stopped }

  @is_ending = true
  for stream in 0..@streams.size { @stop_stream(stream, now) }
}

// The number of a stream's current preview.
pub fn Scheduler.preview(self, stream: Size) -> Size { @streams[stream].preview }

// Whether every stream has been closed, and every frame reported. One that `stays_open` also has to
// have been told to end.
pub fn Scheduler.is_done(self) -> Bool {
  @open_count == 0 and (@is_ending or not @settings.stays_open)
}

pub fn Scheduler.free_buffers(self) -> Size { @pool.free_count() }

// Returns a job for an idle worker, if there's one that should start now. Ask again after any other
// call that changes the scheduler, even a `deliver` that returned none.
pub fn Scheduler.start(edit self, now: Duration) -> Job? {
  claim if result is some(job) {
    @has_started(old self, job)
      and @has_only_discarded(old self, but_for: (job.stream, job.number))
      and @is_safe_to_overwrite(old self, job.output)
  } else {
    @has_only_discarded(old self, but_for: none) and @has_same_loans(old self)
  }

  claim @has_spared_essentials(old self) or (old self).is_out_of_buffers()

  // Nor is a job ever told to write over one of its own references.
  claim if result is some(job) { @was_misused or not job.inputs.has(job.output) }

  @resting_until = forever
  @check_on_caller(now)
  @check_unblocked(now)
  @check_reservations(now)
  @blame.end_shortages(@pool.free_count(), @pool.shares.common, @idle_workers.size, now)
  if @idle_workers.is_empty() { return none }

  @replan_if_used_up(now)
  if @pool.free_count() == 0 { @reclaim_buffer(now) }
  job = @start_planned(now)
  if job is none { @blame.note_idle_worker(now) }

  // If it's time for a plan that has been put off, there's no use in being asked again at once.
  if @resting_until <= now and @put_off_plan(now) is some(until) { @resting_until = until }

  job
}

fn Scheduler.start_planned(edit self, now: Duration) -> Job? {
  claim if result is some(job) {
    @has_started(old self, job)
      and @has_only_dropped(old self, but_for: (job.stream, job.number))
      and @is_safe_to_overwrite(old self, job.output)
      and (@was_misused or not job.inputs.has(job.output))
  } else {
    @has_only_dropped(old self, but_for: none) and @has_same_loans(old self)
  }

  if @pool.free_count() == 0 {
    @blame.note_lack(:free_buffer)
    return none
  }

  var choice = @pick_from_plan(now)
  if @is_plan_stale(choice?.booking, now) { choice = @pick_afresh(now) }

  @blame.note_free_buffer()
  if choice is some(Choice { booking, position, is_ahead }) and now >= booking.not_before {
    if position is some(at) { @bookings.remove(at) }
    return @begin(booking.step, now, is_ahead)
  }

  if @trust.defers_frames { @blame.note_lack(:spare_buffer) }
  if @pool.shares.common <= 0 { @blame.note_lack(:common_buffer) }
  if not @bookings.is_empty() {
    @resting_until =
      min(@resting_until, min(choice?.booking.not_before else forever, @next_stall()))
  }

  // The plan may stop short of a protected frame, or have put frames first that weren't let start.
  if @due_reservation(now) is some(step) { return @begin(step, now) }
  if not @bookings.is_empty() and @resting_until == forever { @give_up_if_stuck(now) }
  none
}

// Picks a frame to start by a new plan. If that's put off, it goes on with what's left of the old
// one.
fn Scheduler.pick_afresh(edit self, now: Duration) -> Choice? {
  claim if result is some(choice) { @is_startable(choice.booking.step) }

  @resting_until = forever
  if @try_replan(now) { return @pick_from_plan(now) }
  loop {
    choice = try @pick_from_plan(now)
    step = choice.booking.step
    if @are_reservations_stale(step, now) { return none }
    is_outdated = @planner.is_outdated(@streams[step.stream])
    if @is_still_planned(step, now) and not is_outdated { return choice }
    @bookings.remove(try choice.position)
  }
}

// Looks at each frame that has come, or had a reference finish, since the last `start`.
fn Scheduler.check_unblocked(edit self, now: Duration) {
  while @unblocked.pop() is some(step) {
    if @has_come_late(step, now) { @catch_up.note_behind(now) }

    entry = @streams[step.stream].entries[step.slot]
    if not entry.needs.is_empty() { continue }
    if now > @last_chance(step) {
      @paces.assume_best(step.stream, entry.cost, entry.display_at - now)
    }

    if now <= @last_chance(step) { @blame.note_in_reach(step) }
  }
}

// Walks the plan to its first frame whose references have finished, while there's a common buffer
// for it. A buffer is kept back for each frame that it overtakes, so that working ahead never takes
// one from a more urgent frame. On the way, it removes the frames that have been dropped, and
// passes over any that would be in a protected frame's way, noting what they lack.
fn Scheduler.pick_from_plan(edit self, now: Duration) -> Choice? {
  claim if result is some(choice) { @is_startable(choice.booking.step) }

  var at = 0, common = @pool.shares.common, squeeze: Squeeze? = none
  @overtaken.clear()
  while at < @bookings.size and common > 0 {
    step = @bookings[at].step
    stream = @streams[step.stream]
    if not stream.waiting.has(step.slot) or @planner.verdict(step) is :unseen {
      // It has been dropped since the plan was made. That uses up a step, since new frames may be
      // counting on another plan by the time that it was to start.
      @bookings.remove(at)
      @trust.note_step()
    } else if not stream.entries[step.slot].needs.is_empty() {
      @overtaken.increment(step.stream)
      if @overtaken.get(step.stream) > @pool.shares.own_room(step.stream) { common -= 1 }
      at += 1
    } else if @lack_for(step, edit squeeze, now) is some(lack) {
      @blame.note_lack(lack)
      at += 1
    } else {
      is_ahead =
        @overtaken.get(step.stream) > 0 or @streams[step.stream].early_until(step.slot) is not none
      return Choice { booking: @bookings[at], position: at, is_ahead }
    }
  }

  // A late protected frame can keep its buffer back for longer than the frames behind it can wait.
  if common <= 0 < @pool.shares.common and not @reserved.is_empty() {
    @blame.note_lack(:spare_buffer)
  }

  // With a common buffer left, only a frame beyond the plan could start, and not if the plan's own
  // have had to give way.
  if common > 0 and (not @planner.is_cut_short() or squeeze is not none) { return none }
  @pick_opening(edit squeeze, now).map(booking => Choice { booking })
}

fn Scheduler.begin(edit self, step: Step, now: Duration, is_ahead: Bool = false) -> Job {
  proved require @is_startable(step)
  claim @has_started(old self, result) and @is_safe_to_overwrite(old self, result.output)
  claim @has_only_dropped(old self, but_for: (result.stream, result.number))
  claim @was_misused or not result.inputs.has(result.output)

  worker = @idle_workers.pop() else panic("there's an idle worker")
  output =
    @pool.acquire(Borrower { stream: step.stream, is_ahead }) else panic("there's a free buffer")
  edit stream = @streams[step.stream]
  cost = stream.entries[step.slot].cost
  expected_end = now + @paces.of(step.stream).predict(cost)
  inputs = stream.start(step.slot, expected_end, edit @pool)
  number = stream.number_in(step.slot)
  @busy_until[worker] = expected_end
  if @idle_workers.is_empty() { @blame.note_lack(:worker(expected_end)) }
  @trust.note_step()
  @loans = proof_only(@loans + [inputs + [output]])
  @note_change(step.stream)
  proof stays_unrequired(old self, self, output)
  proof spares_inputs(old self, step.stream, number, inputs, output)
  Job {
    stream: step.stream,
    preview: @streams[step.stream].preview,
    number,
    cost,
    inputs,
    output,
    worker,
    started_at: now,
  }
}

// Takes back a job. If it didn't succeed, its frame is dropped, along with all that needs it.
pub fn Scheduler.finish(edit self, take job: Job, now: Duration, succeeded: Bool = true) {
  claim @has_only_dropped(old self, but_for: (job.stream, job.number))
  claim @has_finished(old self, job, succeeded)
  claim if succeeded { @has_spared_essentials(old self) }
  claim if not @is_playing(job.stream, job.preview) { identical(@streams, old @streams) }
  claim @has_taken_back(old self, job.loan())

  edit stream = @streams[job.stream]
  prove stream.is_running(stream.preview, job.number)
    == (stream.stage_of(job.number) is :running(_))
  if stream.is_running(job.preview, job.number) {
    slot = slot_of(job.number)
    if succeeded {
      for dependent in copy stream.entries[slot].dependents {
        @unblocked.push(Step { stream: job.stream, slot: dependent })
      }

      stream.finish(slot, job.output, edit @pool)
    } else {
      stream.drop(slot, :failed, edit @pool)
    }
  }

  @pool.release_all(job.inputs)
  @pool.release(job.output)
  @was_misused = proof_only(@was_misused or not @loans.has(job.loan()))
  @loans = proof_only(repaid(@loans, job.loan()))
  @idle_workers.push(job.worker)
  @trust.note_job_end(stalls_at: @busy_until[job.worker].take().map(end => end + job_grace))
  if succeeded and job.preview == @preview(job.stream) {
    @paces.learn(job.stream, job.cost, now - job.started_at)
  }

  @note_change(job.stream)
}

// When `deliver` and `start` should next be called, unless another call comes first. It's none if
// nothing will be due until a frame is submitted or a job is finished.
pub fn Scheduler.next_due(self) -> Duration? {
  due = min(@agenda.least().key, @resting_until)
  if due >= forever { none } else { due }
}

// The same for `start` alone, for a caller whose viewer may be too busy to keep time.
pub fn Scheduler.next_start(self) -> Duration? {
  if @resting_until >= forever { none } else { @resting_until }
}

// Returns a frame that's due. Call it until it returns none, and release each delivery.
pub fn Scheduler.deliver(edit self, now: Duration) -> Delivery? {
  claim if result is some(delivery) {
    @has_delivered(old self, delivery, now)
  } else {
    @has_same_reports(old self, but_for: none) and @has_same_loans(old self)
  }

  claim @has_only_topped_up(old self, result?.report.stream)

  delivery = try @take_due(now)
  @top_up(delivery.report.stream)
  delivery
}

fn Scheduler.take_due(edit self, now: Duration) -> Delivery? {
  claim if result is some(delivery) {
    @has_delivered(old self, delivery, now)
  } else {
    @has_same_reports(old self, but_for: none) and @has_same_loans(old self)
  }

  if @resting_until <= now { @resting_until = forever }
  @check_on_caller(now)
  while @agenda.least().key <= min(now, last_moment) {
    index = @agenda.least().index
    if @streams[index].deliver(now) is some((report, picture)) {
      if @streams[index].is_done() { @open_count -= 1 }
      if picture is some(buffer) {
        @lent_count += 1
        @loans = proof_only(@loans + [[buffer]])
      }

      @agenda.set(index, @due_at(index))
      @openings.note_change(index)
      return Delivery { report, picture }
    }

    @handle_overdue(Step { stream: index, slot: @streams[index].head() }, now)
  }

  @catch_up.note_caught_up(now)
  none
}

pub fn Scheduler.release(edit self, take delivery: Delivery) {
  claim if delivery.picture is some(buffer) {
    @has_taken_back(old self, [buffer])
  } else {
    @has_same_loans(old self)
  }

  buffer = delivery.picture else return
  @pool.release(buffer)
  @openings.note_change(delivery.report.stream)
  @lent_count -= 1
  @was_misused = proof_only(@was_misused or not @loans.has([buffer]))
  @loans = proof_only(repaid(@loans, [buffer]))
}

// Deals with a frame that isn't ready at its display time. It's dropped, unless a fresh plan finds
// that it's still worth waiting for.
fn Scheduler.handle_overdue(edit self, step: Step, now: Duration) {
  if @replan_for_overdue(step, now) { return }

  if @streams[step.stream].waiting.has(step.slot) {
    @blame.settle(step, @streams[step.stream], @paces.of(step.stream))
    if @blame.reason(step) is :too_late {
      @paces.doubt(step.stream, has_idle_worker: not @idle_workers.is_empty())
    }
  }

  @streams[step.stream].shed(step.slot, @blame.reason(step), edit @pool)
  @note_change(step.stream)
}

// Whether every buffer is held for a frame that needs a buffer itself, so that only a drop can free
// one.
fn Scheduler.is_jammed(self) -> Bool { @pool.free_count() == 0 and @is_at_standstill() }

// Whether no job or delivery is going to give a buffer back.
fn Scheduler.is_at_standstill(self) -> Bool {
  @idle_workers.size == @settings.workers
    and @lent_count == 0
    and not @streams.any(stream => stream.has_picture_coming())
}

// Drops those of these frames that are waiting, so that they hold no buffer.
fn Scheduler.drop_users(edit self, index: Size, users: Slots) {
  for slot in copy users {
    if @streams[index].waiting.has(slot) { @streams[index].shed(slot, :no_buffer, edit @pool) }
  }
}

// When each worker is expected to be free.
fn Scheduler.free_at(self, now: Duration) -> List<Duration> {
  @busy_until.map(end => now + time_left(end, now))
}

// A job that has overrun is expected to overrun by as much again.
fn time_left(expected_end: Duration?, now: Duration) -> Duration {
  ((expected_end else now) - now).abs()
}

fn Scheduler.note_change(edit self, stream: Size) {
  @trust.note_change(outdates_plan: @planner.is_outdated(@streams[stream]))
  @agenda.set(stream, @due_at(stream))
  @openings.note_change(stream)
}

// When a stream's next frame will be ready to report, or will have to be given up on.
fn Scheduler.due_at(self, index: Size) -> Duration {
  if @streams[index].stopped_at() is some(time) { return min(time, last_moment) }

  slot = @streams[index].head()
  if @is_protected(Step { stream: index, slot }) { return forever }

  entry = @streams[index].entries[slot]
  match entry.stage {
    :vacant => forever
    :ready(_) | :dropped(_) => entry.display_at
    :running(_) => @overtaken_at(index)
    :waiting => {
      max(entry.display_at, min(@lapses_at(Step { stream: index, slot }), @overtaken_at(index)))
    }
  }
}

// When a frame would have to start, to be finished by its display time.
fn Scheduler.last_chance(self, step: Step) -> Duration {
  @streams[step.stream].entries[step.slot].display_at - @expected_cost(step)
}

// When it becomes too late to start a waiting frame on the strength of the current plan.
fn Scheduler.lapses_at(self, step: Step) -> Duration {
  match @planner.verdict(step) {
    :start_by(time) => time + @settings.leeway() + 1us
    :unseen | :unwanted => -forever
  }
}

// When a stream's next frame, which is unfinished, has to give way to one that's ready. It needn't
// for one that would still have to wait for a protected frame.
fn Scheduler.overtaken_at(self, index: Size) -> Duration {
  stream = @streams[index]
  head = stream.head()
  ready = stream.ready.without(stream.behind_protected())
  first = ready.first_from(head) else return forever
  essential = ready.within(stream.essential).first_from(head)
  min(
    max(stream.entries[first].display_at + @settings.leeway(), worth_waiting_until(stream, first)),
    essential.map(slot => stream.entries[slot].display_at + @settings.leeway()) else forever,
  )
}
