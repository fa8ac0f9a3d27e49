// An auditor that watches a scheduler from outside, and knows only the rules in README.md and
// NOTES.md. It keeps a label in each buffer, in place of a picture.
import framedrop {
  Delivery, Frame, Job, Outcome, Packet, PreviewRefused, Problem, Reason, Refused, Report,
  Scheduler, Settings,
}
import random { Rng }
import ../samples/broadcasts { Pattern, Recipe }
import ./sources { Accepted, careless_packets, renumbered, retimed, sought }
import ./worlds { World, pick, random_broadcast, random_world }

// A frame's stream, preview and number.
type Name = (Size, Size, Size)

type Label = blank | half_made(Name) | picture(Name)

fn name_of(job: Job) -> Name { (job.stream, job.preview, job.number) }

// What has become of a frame that was accepted.
type History {
  submitted_at: Duration,
  is_started: Bool = false,
  finished_at: Duration? = none,
  has_failed: Bool = false,
  outcome: Outcome? = none,
  reported_at: Duration? = none,

  // What happened while it waited, which limits the reasons that it can be dropped for.
  saw_empty_pool: Bool = false,  // A worker was free, and no buffer but others' shares.
  saw_rivals: Bool = false,      // There were more unfinished frames than workers.
  had_chance: Bool = false,      // A worker was free when it could have started, and been on time.

  // At its last chance of being on time, it lacked nothing but a buffer.
  lacked_only_buffer: Bool = false,

  // A worker was free, and a protected frame of any stream was waiting or said to be coming, so
  // buffers could be kept back.
  saw_protected: Bool = false,
  protected_until: Duration = -forever,
}

// What has happened to a stream's current preview.
type StreamLog {
  preview: Size = 0,
  accepted: Accepted = Accepted(),
  histories: Map<Int, History> = Map(),
  reported: List<Size> = [],
  closed_at: Duration? = none,
  is_stopped: Bool = false,
  unsent: Deque<Packet> = Deque(),            // what a seek should still submit
  owed: Deque<(Report, Duration)> = Deque(),  // the reports that stops call for, and when they were
}

// The frame to be reported next, unless the preview has been closed.
fn StreamLog.next(self) -> Int { @accepted.first + @reported.size }

fn StreamLog.has_room(self, packet: Packet, window: Int) -> Bool {
  packet.number + @owed.size < @next() + window
}

// The frames that are neither finished nor lost, and are essential or needed by one that is. A
// packet can say that one still to come needs it. Each packet comes after its references.
fn StreamLog.protected(self) -> Set<Int> {
  var protected = Set<Int>(), lost = Set<Int>(), needed = Set<Int>()
  if not @accepted.has_marks { return protected }

  for number, packet in @accepted.packets {
    history = @histories[number]
    if history.has_failed
        or history.outcome is some(:dropped(_))
        or packet.frame.references.any(other => lost.has(other)) {
      lost.add(number)
    }
  }

  for number in reverse @accepted.packets.keys() {
    if lost.has(number) or @histories[number].finished_at is not none { continue }
    packet = @accepted.packets[number]
    is_awaited = @closed_at is none and @accepted.uses_left.has(number)
    if packet.frame.is_essential or needed.has(number) or (packet.is_for_essential and is_awaited) {
      protected.add(number)
      needed.extend(packet.frame.references)
    }
  }

  protected
}

type Auditor {
  settings: Settings,
  logs: List<StreamLog>,
  memory: List<Label>,
  waiting: Set<(Size, Size)> = Set(),  // the frames that haven't been started or reported
  busy_count: Int = 0,
  inputs: Map<Name, List<Label>> = Map(),  // what each job that was started has to read
  is_ending: Bool = false,
}

fn Auditor.new(settings: Settings) -> Auditor {
  Auditor {
    settings,
    logs: List.filled(settings.streams, StreamLog {}),
    memory: List.filled(settings.buffers, Label.blank),
  }
}

fn Auditor.frame(self, stream: Size, number: Size) -> read Frame {
  (@logs[stream].accepted.packets.get(number) else panic("it was never accepted")).frame
}

fn Auditor.history(self, stream: Size, number: Int) -> edit History {
  @logs[stream].histories.get(number) else panic("it was never accepted")
}

fn Auditor.problems(self, packet: Packet) -> List<Problem> {
  log = @logs.get(packet.stream) else return [:unknown_stream]
  if packet.preview > log.preview { return [:unknown_preview] }
  if packet.preview < log.preview or log.is_stopped { return [:stopped] }
  if log.closed_at is not none or not log.unsent.is_empty() { return [:stream_closed] }
  log.accepted.problems(@settings, packet)
}

// Offers a packet, and returns false if it has to wait. A packet is accepted just when it's valid
// and there's room, and is only told to wait if reports alone will make that room.
fn Auditor.offer(edit self, edit scheduler: Scheduler, packet: Packet, now: Duration) -> Bool {
  is_accepted = scheduler.submit(packet) catch refused {
    expect refused == Refused { ..refused, stream: packet.stream, number: packet.number }
    expect @problems(packet).has(refused.problem)
    return true
  }

  log = @logs[packet.stream]
  expect is_accepted == log.has_room(packet, @settings.window)
  if not is_accepted {
    expect log.closed_at is none and packet.preview == log.preview and log.unsent.is_empty()
    expect log.histories.has(log.next()) or packet.number < log.next() + @settings.window
    return false
  }

  expect @problems(packet) == []
  @accept(packet, now)
  true
}

fn Auditor.accept(edit self, packet: Packet, now: Duration) {
  @logs[packet.stream].accepted.add(packet)
  @logs[packet.stream].histories[packet.number] = History { submitted_at: now }
  @waiting.add((packet.stream, packet.number))
}

fn Auditor.closed(edit self, stream: Size, preview: Size, now: Duration) {
  edit log = @logs[stream]
  if preview != log.preview { return }
  if log.closed_at is none { log.closed_at = now }
  log.unsent.clear()
}

fn Auditor.stopped(edit self, stream: Size, now: Duration) {
  preview = @logs[stream].preview
  @closed(stream, preview, now)
  @logs[stream].is_stopped = true
  for number in @logs[stream].histories.keys().sorted() {
    if @history(stream, number).outcome is not none { continue }
    report = Report { stream, preview, number, outcome: :dropped(:stopped), freeze: 0s }
    @logs[stream].owed.push_back((report, now))
    @note_report(report, now)
  }
}

fn Auditor.opened(edit self, stream: Size, first: Size, now: Duration) {
  @stopped(stream, now)
  log = @logs[stream]
  log.check_ending()
  @logs[stream] = StreamLog { preview: log.preview + 1, accepted: Accepted(first), owed: log.owed }
}

// A seek's frames are accepted as soon as there's room, and then its preview is closed.
fn Auditor.top_up(edit self, stream: Size, now: Duration) {
  while @logs[stream].unsent.first() is some(packet)
      and @logs[stream].has_room(packet, @settings.window) {
    @accept(packet, now)
    @logs[stream].unsent.pop_front()
    if @logs[stream].unsent.is_empty() { @closed(stream, @logs[stream].preview, now) }
  }
}

// Whether this is the stream's current preview, and hasn't been stopped.
fn Auditor.is_playing(self, stream: Size, preview: Size) -> Bool {
  preview == @logs[stream].preview and not @logs[stream].is_stopped
}

fn Auditor.started(edit self, job: Job) {
  expect @is_playing(job.stream, job.preview)
  history = @history(job.stream, job.number)
  expect not history.is_started and history.outcome is none
  expect job.cost == @frame(job.stream, job.number).cost
  for reference in @frame(job.stream, job.number).references {
    expect @history(job.stream, reference).finished_at is not none
  }

  @busy_count += 1
  expect @busy_count <= @settings.workers
  @history(job.stream, job.number).is_started = true
  @waiting.swap_remove((job.stream, job.number))
  @memory[job.output] = :half_made(name_of(job))
  @inputs[name_of(job)] = @frame(job.stream, job.number).references
    .map(number => Label.picture((job.stream, job.preview, number)))
  @check_buffers(job)
}

// Notes what the waiting frames are up against, just before the scheduler makes a decision.
fn Auditor.survey(edit self, free_buffers: Size, now: Duration) {
  has_free_worker = @busy_count < @settings.workers
  unfinished_count = @waiting.size + @busy_count
  protected = @logs.map(log => log.protected())
  is_protecting = has_free_worker
    and (protected.any(numbers => not numbers.is_empty())
      or @logs.any(log => log.closed_at is none and log.accepted.expects_essential))
  for stream, edit log in @logs {
    if not log.accepted.has_marks and not is_protecting { continue }
    for number, edit history in log.histories {
      if history.outcome is not none { continue }
      if protected[stream].has(number) {
        history.protected_until = forever
      } else {
        history.protected_until = min(history.protected_until, now)
      }

      if is_protecting { history.saw_protected = true }
    }
  }

  others_shares = (@settings.streams - 1) * (@settings.buffers / @settings.streams / 2)
  for (stream, number) in copy @waiting {
    frame = @frame(stream, number)
    is_startable = frame.references.all(other => @history(stream, other).finished_at is not none)
    has_time = now + max(frame.cost, 1us) <= frame.display_at
    is_in_reach = now + frame.cost < frame.display_at and is_startable
    edit history = @history(stream, number)
    if has_free_worker and free_buffers <= others_shares { history.saw_empty_pool = true }
    if has_time {
      history.lacked_only_buffer = is_startable and has_free_worker and free_buffers == 0
    }

    if has_free_worker and is_in_reach { history.had_chance = true }
    if unfinished_count > @settings.workers { history.saw_rivals = true }
  }
}

// No effort goes into a frame that will be late, unless it's for one that's essential, can still be
// on time, or is still to come. When costs aren't exact, the job may be expected to take no time at
// all.
fn Auditor.check_worth(self, job: Job, now: Duration, mischief: Mischief) {
  log = @logs[job.stream]
  ends_at = if mischief.has_exact_costs() { now + job.cost } else { now }
  var served = Set<Int>(), broken = Set<Int>(), is_worth_it = false

  // Each packet comes after its references.
  for number, packet in log.accepted.packets {
    history = @history(job.stream, number)
    references = packet.frame.references
    if history.has_failed
        or history.outcome is some(:dropped(_))
        or references.any(other => broken.has(other)) {
      broken.add(number)
    } else if number == job.number or references.any(other => served.has(other)) {
      served.add(number)
      is_awaited = log.closed_at is none and log.accepted.uses_left.has(number)
      if is_awaited
          or packet.frame.is_essential
          or ends_at - packet.frame.display_at <= @settings.tolerance {
        is_worth_it = true
      }
    }
  }

  expect is_worth_it
}

fn Auditor.check_buffers(self, job: Job) {
  expect @memory[job.output] == :half_made(name_of(job))
  expect job.inputs.map(input => @memory[input]) == @inputs[name_of(job)]
}

fn Auditor.finished(edit self, job: Job, now: Duration, succeeded: Bool) {
  @check_buffers(job)
  @busy_count -= 1
  if not @is_playing(job.stream, job.preview) { return }

  edit history = @history(job.stream, job.number)
  if not succeeded {
    history.has_failed = true
    return
  }

  history.finished_at = now
  @memory[job.output] = :picture(name_of(job))
}

fn Auditor.delivered(edit self, delivery: Delivery, now: Duration, mischief: Mischief) {
  if @logs[delivery.report.stream].owed.pop_front() is some((report, stopped_at)) {
    expect delivery.report == report and delivery.picture is none
    expect now == stopped_at or mischief.has_slow_viewer
  } else {
    @check_report(delivery, now, mischief)
    @note_report(delivery.report, now)
  }

  @top_up(delivery.report.stream, now)
}

fn Auditor.check_report(self, delivery: Delivery, now: Duration, mischief: Mischief) {
  report = delivery.report
  expect @is_playing(report.stream, report.preview)
  frame = @frame(report.stream, report.number)
  log = @logs[report.stream]
  history = @history(report.stream, report.number)
  tolerance = @settings.tolerance
  expect now >= frame.display_at

  // It's the first frame that's unreported, and only a closed stream skips a missing one.
  expect history.outcome is none
  expect log.histories.all((number, other) => number >= report.number or other.outcome is not none)
  expect report.number == log.next() or log.closed_at is not none

  expect (delivery.picture is none) == (report.outcome is :dropped(_))
  match report.outcome {
    :shown => { expect now - frame.display_at <= tolerance }
    :late(delay) => { expect delay == now - frame.display_at and delay > tolerance }
    :dropped(reason) => @check_reason(frame, history, reason, mischief)
  }

  // Only a protected frame holds up an essential one that's ready in time, once all that come
  // before it have been submitted or skipped. A reference that later frames need can hold up any
  // other.
  if not mischief.has_slow_viewer and history.finished_at is some(at) and at <= frame.display_at {
    earlier_count = log.histories.count(
      (number, other) => number < report.number and other.submitted_at <= frame.display_at
    )

    if earlier_count == report.number - log.accepted.first
        or (log.closed_at else forever) <= frame.display_at {
      expect report.outcome is :shown
        or @was_held_for_protected(report)
        or (not frame.is_essential and @was_held_for_reference(report, now))
        or (not frame.is_essential
          and report.outcome is :dropped(:no_buffer)
          and history.saw_protected)
    }
  }

  expect report.freeze == @freeze_before(report, now)
  @check_picture(delivery)
}

fn Auditor.note_report(edit self, report: Report, now: Duration) {
  edit history = @history(report.stream, report.number)
  history.outcome = report.outcome
  history.reported_at = now
  history.protected_until = min(history.protected_until, now)
  @logs[report.stream].reported.push(report.number)
  @waiting.swap_remove((report.stream, report.number))
}

// Whether a late frame had to wait for an earlier one that was protected after its time.
fn Auditor.was_held_for_protected(self, report: Report) -> Bool {
  due = @frame(report.stream, report.number).display_at
  report.outcome is :late(_)
    and @logs[report.stream].histories.any(
      (number, history) => number < report.number and history.protected_until > due
    )
}

// Whether a late frame has just been waiting for an earlier one that was unfinished at its time,
// and was needed by a frame after it or by one that hadn't come yet. The wait can be `max_freeze`,
// or as long as the freeze that losing those would cause.
fn Auditor.was_held_for_reference(self, report: Report, now: Duration) -> Bool {
  log = @logs[report.stream]
  due = @frame(report.stream, report.number).display_at
  report.outcome is :late(_) and log.histories.any((number, history) => {
    if history.reported_at != now or (history.finished_at else forever) <= due { return false }

    chain = log.chain_of(number)
    longest_wait = max(@settings.max_freeze, log.freeze_without(chain, now))
    min(now, forever) <= @frame(report.stream, number).display_at + longest_wait
      and chain.any(other => {
        other > report.number
          or log.histories[other].submitted_at > due
          or log.accepted.uses_left.has(other)
      })
  })
}

// A frame, and all that needs it. Each packet comes after its references.
fn StreamLog.chain_of(self, first: Int) -> Set<Int> {
  var chain = Set.of([first])
  for number, packet in @accepted.packets {
    if packet.frame.references.any(other => chain.has(other)) { chain.add(number) }
  }

  chain
}

// The longest freeze that losing these frames would cause, among those that came before `now`.
fn StreamLog.freeze_without(self, lost: Set<Int>, now: Duration) -> Duration {
  var longest = 0s, since: Duration? = none
  for number in @histories.keys().sorted() {
    if @histories[number].submitted_at >= now { continue }
    display_at = @accepted.packets[number].frame.display_at
    start = since else display_at
    longest = max(longest, display_at - start)
    since = if lost.has(number) { start } else { none }
  }

  longest
}

// A reason has to name something that really stood in the frame's way. Whether a frame could have
// been on time is only known when costs are exact.
fn Auditor.check_reason(self, frame: Frame, history: History, reason: Reason, mischief: Mischief) {
  if frame.is_essential { expect reason is not :overload | :too_late }
  if history.lacked_only_buffer and not history.is_started and mischief.has_exact_costs() {
    expect reason is not :overload | :too_late
  }

  match reason {
    :failed => { expect history.has_failed }
    :stopped => panic("no stop called for this report")
    :lost_reference(number) => { expect frame.references.has(number) }
    :no_buffer => {
      expect history.saw_empty_pool or (history.saw_protected and not frame.is_essential)
    }
    :too_late => if mischief.has_exact_costs() {
      expect history.is_started or not history.had_chance
    }
    :overload => {
      // With many streams, it may also have been waiting for a plan that was put off.
      expect history.saw_rivals or @settings.streams > 16
      least_delay = history.submitted_at + frame.cost - frame.display_at
      if mischief.has_exact_costs() { expect least_delay <= @settings.tolerance }
    }
  }
}

// How long it's been since the viewer first missed a picture, if there's been none since.
fn Auditor.freeze_before(self, report: Report, now: Duration) -> Duration {
  var first_missed: Size? = if report.outcome is :shown { none } else { report.number }
  for number in reverse @logs[report.stream].reported {
    if @history(report.stream, number).outcome is not :dropped(_) { break }
    first_missed = number
  }

  first_missed.map(number => now - @frame(report.stream, number).display_at) else 0s
}

fn Auditor.check_picture(self, delivery: Delivery) {
  if delivery.picture is some(buffer) {
    Report { stream, preview, number, .. } = delivery.report
    expect @memory[buffer] == :picture((stream, preview, number))
  }
}

fn Auditor.is_done(self) -> Bool {
  @has_played_out() and (@is_ending or not @settings.stays_open)
}

fn Auditor.has_played_out(self) -> Bool {
  @logs.all(
    log => log.closed_at is not none
      and log.reported.size == log.histories.size
      and log.owed.is_empty()
  )
}

fn StreamLog.check_ending(self) {
  for number, history in @histories {
    expect history.outcome is not none

    // A reference may be stopped after it has been used.
    if @accepted.packets[number].frame.references.any(
      other => @histories[other].outcome is some(:dropped(reason)) and reason is not :stopped
    ) {
      expect history.outcome is some(:dropped(_)) and not history.is_started
    }

    if history.outcome is some(:dropped(:lost_reference(other))) {
      expect @histories[other].outcome is some(:dropped(_))
    }
  }
}

fn Auditor.end(edit self, edit scheduler: Scheduler, now: Duration) {
  scheduler.end(now)
  @is_ending = true
  for stream in 0..@settings.streams { @stopped(stream, now) }
}

// Opens a preview, and returns its number unless that's refused.
fn Auditor.open(
  edit self,
  edit scheduler: Scheduler,
  stream: Size,
  first: Size,
  now: Duration,
) -> Size? {
  if @is_ending or @is_done() {
    expect scheduler.open(stream, now, first) fails PreviewRefused.ended
    return none
  }

  @opened(stream, first, now)
  expect scheduler.open(stream, now, first) == @logs[stream].preview
  @logs[stream].preview
}

fn Auditor.seek(
  edit self,
  edit scheduler: Scheduler,
  stream: Size,
  frames: [Frame],
  wanted: Int,
  begins_at: Duration,
  now: Duration,
) {
  if not 0 <= wanted < frames.size {
    expect scheduler.seek(
      stream, frames, wanted, begins_at, now,
    ) fails PreviewRefused.outside_broadcast(wanted)
    return
  }

  preview = @logs[stream].preview + 1
  (first, packets) = sought(stream, preview, frames, wanted, begins_at)
  var trial = Accepted(first)
  for packet in packets {
    if not trial.problems(@settings, packet).is_empty() {
      expect scheduler.seek(stream, frames, wanted, begins_at, now) fails Refused { .. }
      return
    }

    trial.add(packet)
  }

  if @is_ending or @is_done() {
    expect scheduler.seek(stream, frames, wanted, begins_at, now) fails PreviewRefused.ended
    return
  }

  expect scheduler.seek(stream, frames, wanted, begins_at, now) == preview
  @opened(stream, first, now)
  @logs[stream].unsent = Deque.of(packets)
  @top_up(stream, now)
}

// How badly the scheduler's caller behaves. With no mischief, every job takes just what it costs.
type Mischief {
  has_bad_workers: Bool,
  has_slow_source: Bool,
  has_careless_source: Bool,
  has_slow_viewer: Bool,
}

const no_mischief = Mischief {
  has_bad_workers: false,
  has_slow_source: false,
  has_careless_source: false,
  has_slow_viewer: false,
}

const all_mischief = Mischief {
  has_bad_workers: true,
  has_slow_source: true,
  has_careless_source: true,
  has_slow_viewer: true,
}

const careless = Mischief { ..no_mischief, has_careless_source: true }
const careless_with_bad_workers = Mischief { ..careless, has_bad_workers: true }

// A slow viewer also holds up the clock, which makes jobs seem to take longer.
fn Mischief.has_exact_costs(self) -> Bool { not @has_bad_workers and not @has_slow_viewer }

fn Mischief.packets(
  self,
  edit rng: Rng,
  settings: Settings,
  stream: Size,
  frames: [Frame],
) -> List<Packet> {
  if @has_careless_source {
    careless_packets(edit rng, settings, stream, frames)
  } else {
    framedrop.decode_order(stream, frames)
  }
}

fn Mischief.time_taken(self, edit rng: Rng, cost: Duration) -> Duration {
  if not @has_bad_workers { return cost }
  if rng.chance(0.02) { 3s } else { cost * rng.below(25) / 10 }
}

type Running { ends_at: Duration, job: Job }
type Viewing { ends_at: Duration, delivery: Delivery }

// A scheduler's caller, which tells the auditor all that it does. Saved seeds depend on the order
// in which it draws from `rng`.
type Caller {
  world: World,
  mischief: Mischief,
  rng: Rng,
  auditor: Auditor,
  scheduler: Scheduler,
  now: Duration = 0s,
  unsent: List<Deque<Packet>>,
  source_resumes_at: Duration = 0s,
  running: List<Running> = [],
  viewing: List<Viewing> = [],
  meddles_left: Int,

  // These set how long it may take.
  rounds_left: Int,
  last_display_at: Duration,
  time_worked: Duration = 0s,
}

fn Caller.new(world: World, mischief: Mischief, take rng: Rng, most_meddles: Size) -> Caller {
  var unsent = List<Deque<Packet>>()
  for stream, frames in world.broadcasts {
    unsent.push(Deque.of(mischief.packets(edit rng, world.settings, stream, frames)))
  }

  Caller {
    world,
    mischief,
    rng,
    auditor: Auditor(world.settings),
    scheduler: Scheduler(world.settings),
    unsent,
    meddles_left: most_meddles,
    rounds_left: 100 + 30 * world.broadcasts.sum(frames => frames.size),
    last_display_at: world.broadcasts.map(frames => ends_at(frames)).max() else 0s,
  }
}

fn ends_at(frames: [Frame]) -> Duration { frames.last()?.display_at else 0s }

// Staff step in up to `most_meddles` times.
fn audit(world: World, mischief: Mischief, take rng: Rng, most_meddles: Size = 0) {
  var caller = Caller(world, mischief, rng, most_meddles)
  while not caller.is_done() { caller.play_round() }

  logs = caller.auditor.logs
  for log in logs { log.check_ending() }
  if not mischief.has_careless_source and caller.meddles_left == most_meddles {
    expect logs.map(log => log.reported.size) == world.broadcasts.map(frames => frames.size)
  }

  expect caller.scheduler.free_buffers() == world.settings.buffers

  // However few the buffers, it never waits long for a frame that isn't being worked on.
  expect caller.now < caller.last_display_at + caller.time_worked + 5m
}

fn Caller.is_done(self) -> Bool {
  @scheduler.is_done() and @running.is_empty() and @viewing.is_empty()
}

fn Caller.play_round(edit self) {
  @rounds_left -= 1
  expect @rounds_left > 0

  @finish_jobs()
  has_delivered = @take_deliveries()
  @release_pictures()
  @let_staff_meddle()
  for stream in 0..@unsent.size {
    @offer_packets(stream)
    @close_if_over(stream)
  }

  if @world.settings.stays_open and @meddles_left == 0 and @auditor.has_played_out() {
    @auditor.end(edit @scheduler, @now)
  }

  @start_jobs()
  expect @scheduler.is_done() == @auditor.is_done()
  @wait_for_event(has_delivered)
}

fn Caller.survey(edit self) { @auditor.survey(@scheduler.free_buffers(), @now) }

fn Caller.finish_jobs(edit self) {
  while @running.find_where(each => each.ends_at <= @now) is some(at) {
    Running { job, .. } = @running.swap_remove(at)
    succeeded = not (@mischief.has_bad_workers and @rng.chance(0.03))
    @auditor.finished(job, @now, succeeded)
    @scheduler.finish(job, @now, succeeded)
  }
}

// Returns whether there were any.
fn Caller.take_deliveries(edit self) -> Bool {
  var has_delivered = false
  loop {
    @survey()
    delivery = @scheduler.deliver(@now) else return has_delivered
    @auditor.delivered(delivery, @now, @mischief)
    view_time = if @mischief.has_slow_viewer { 1ms * @rng.below(60) } else { 0s }
    @viewing.push(Viewing { ends_at: @now + view_time, delivery })
    has_delivered = true
  }
}

fn Caller.release_pictures(edit self) {
  while @viewing.find_where(each => each.ends_at <= @now) is some(at) {
    Viewing { delivery, .. } = @viewing.swap_remove(at)
    @auditor.check_picture(delivery)
    @scheduler.release(delivery)
  }
}

// Staff come in bursts, and each time they may begin another broadcast.
fn Caller.let_staff_meddle(edit self) {
  var chance = 0.04
  while @meddles_left > 0 and @rng.chance(chance) {
    @meddle()
    @meddles_left -= 1
    chance = 0.4

    longest = @world.broadcasts.map(frames => ends_at(retimed(frames, 0s))).max() else 0s
    @last_display_at = max(@last_display_at, @now + 3s + longest)
    @rounds_left += 30 * (@world.broadcasts.map(frames => frames.size).max() else 0)
  }
}

// Stops, switches or seeks one stream, or ends them all. The old source isn't told, so its packets
// stay in `unsent`.
fn Caller.meddle(edit self) {
  stream = @rng.below(@world.settings.streams)
  frames = pick(edit @rng, @world.broadcasts)
  begins_at = @now + pick(edit @rng, [-1s, 0s, 30ms, 200ms, 3s])
  match @rng.below(20) {
    0 => @auditor.end(edit @scheduler, @now)
    1..=5 => {
      @scheduler.stop(stream, @now)
      @auditor.stopped(stream, @now)
    }
    6..=12 => {
      wanted = @rng.between(-1, frames.size)
      @auditor.seek(edit @scheduler, stream, frames, wanted, begins_at, @now)
    }
    else => @switch_to(stream, retimed(frames, begins_at))
  }
}

fn Caller.switch_to(edit self, stream: Size, frames: [Frame]) {
  first = pick(edit @rng, [0, 0, 1, 63, 1000])
  preview = @auditor.open(edit @scheduler, stream, first, @now) else return
  packets = @mischief.packets(edit @rng, @world.settings, stream, frames)
  if @mischief.has_careless_source and not packets.is_empty() {
    @unsent[stream].push_back(Packet { ..packets[0], preview: preview + @rng.below(2) })
  }

  for packet in renumbered(packets, preview, first) { @unsent[stream].push_back(packet) }
}

fn Caller.offer_packets(edit self, stream: Size) {
  while @now >= @source_resumes_at
      and @unsent[stream].first() is some(packet)
      and @auditor.offer(edit @scheduler, packet, @now) {
    @unsent[stream].pop_front()
    if @mischief.has_slow_source and @rng.chance(0.3) {
      @source_resumes_at = @now + 1ms * @rng.below(100)
    }
  }
}

// A careless source may also close its stream while it has more to offer, or close it again.
fn Caller.close_if_over(edit self, stream: Size) {
  log = @auditor.logs[stream]
  is_over = @unsent[stream].is_empty() and log.closed_at is none and log.unsent.is_empty()
  if not is_over and not (@mischief.has_careless_source and @rng.chance(0.002)) { return }

  preview = log.preview + if is_over or log.preview == 0 { 0 } else { @rng.between(-1, 1) }
  @scheduler.close(stream, preview)
  @auditor.closed(stream, preview, @now)
}

fn Caller.start_jobs(edit self) {
  loop {
    @survey()
    job = @scheduler.start(@now) else break
    @auditor.started(job)
    @auditor.check_worth(job, @now, @mischief)
    took = @mischief.time_taken(edit @rng, job.cost)
    @time_worked += took
    @running.push(Running { ends_at: @now + took, job })
  }

  // The last call may have cleared a jam, though it started nothing.
  @survey()
}

fn Caller.wait_for_event(edit self, has_delivered: Bool) {
  var events = @running.map(each => each.ends_at) + @viewing.map(each => each.ends_at)
  if @scheduler.next_due() is some(due) { events.push(due) }
  if @source_resumes_at > @now { events.push(@source_resumes_at) }
  if has_delivered { events.push(@now) }
  if @auditor.has_played_out() and not @auditor.is_done() {
    events.push(@now + 1s)
    @rounds_left += 1
  }

  expect not events.is_empty() or @scheduler.is_done()
  @now = max(@now, events.min() else @now)
  if @mischief.has_slow_viewer and @rng.chance(0.05) { @now += 1ms * @rng.below(300) }
}

fn audit_random_world(seed: u64, mischief: Mischief) {
  var rng = random.new(seed)
  world = random_world(edit rng)
  audit(world, mischief, rng)
}

test "the rules hold in any world" (seed: u64, mischief: Mischief) {
  audit_random_world(seed, mischief)
}

test "the rules hold however staff stop, switch and seek" (
  seed: u64,
  mischief: Mischief,
  stays_open: Bool,
) {
  var rng = random.new(seed)
  var world = random_world(edit rng, max_length: 80)
  world.settings.stays_open = stays_open
  audit(world, mischief, rng, most_meddles: 12)
}

test "the rules hold with essential frames" (seed: u64, mischief: Mischief, has_staff: Bool) {
  var rng = random.new(seed)
  var world = random_world(edit rng, max_length: 80)
  world.mark(edit rng)
  audit(world, mischief, rng, most_meddles: if has_staff { 6 } else { 0 })
}

// With more than 16 streams, a caller that falls behind has plans put off.
test "the rules hold with many streams" (seed: u64, mischief: Mischief, has_marks: Bool) {
  var rng = random.new(seed)
  var world = random_world(edit rng, max_length: 8)
  world.settings.streams = rng.between(20, 40)
  world.settings.buffers *= pick(edit rng, [1, 10])
  world.broadcasts =
    List.filled_by(world.settings.streams, _ => random_broadcast(edit rng, world.settings, 8))
  if has_marks { world.mark(edit rng) }
  audit(world, mischief, rng, most_meddles: 3)
}

// These had drops with the wrong reasons, and 933 got stuck once two long jobs had ended early.
test "the rules hold in the marked worlds that have broken them" {
  (seed, max_length, mischief, most_meddles): (u64, Size, Mischief, Size) = each(
    (32, 25, no_mischief, 0),
    (930, 80, Mischief { ..no_mischief, has_slow_source: true }, 0),
    (933, 80, careless_with_bad_workers, 0),
    (4484, 80, careless, 0),
    (12061, 25, Mischief { ..all_mischief, has_slow_source: false }, 6),
  )

  var rng = random.new(seed)
  var world = random_world(edit rng, max_length)
  world.mark(edit rng)
  audit(world, mischief, rng, most_meddles)
}

test "a frame blames the buffer that was kept back for a late one, in the world where it didn't" {
  var rng = random.new(2043956)
  var world = random_world(edit rng, max_length: 8)
  percent = rng.between(30, 500)
  world.settings.streams = rng.between(1, 8)
  world.settings.window = pick(edit rng, [4, 9, 64, 64])
  world.settings.buffers = pick(edit rng, [3, 6, 12, 48])
  mean_cost = 40ms * world.settings.workers * percent / (100 * world.settings.streams)
  world.broadcasts = List.filled_by(world.settings.streams, stream => {
    mpeg2 = broadcasts.mpeg2
    pattern: Pattern = pick(edit rng, ["I", "IPPP", mpeg2, mpeg2, "I" + "P".repeat(49)])
    starts_at = 1ms * rng.between(0, 700)
    Recipe { pattern, length: 30, starts_at, mean_cost, variation: 0.3 }.frames(stream)
  })

  world.mark(edit rng)
  audit(world, careless, rng, most_meddles: 6)
}

// Each of these once had a drop with the wrong reason.
test "the rules hold in the worlds that have broken them" {
  audit_random_world(59397, no_mischief)
  audit_random_world(3276800100, no_mischief)
  audit_random_world(18401272807348665183, all_mischief)
}

// In the first, a jam had just freed the buffer. In the second, references that cost `forever` put
// a frame's last chance before any shortage, even one that never was.
test "a frame is only taken to lack a buffer if it did, in the worlds where that went wrong" {
  audit_random_world(11058460928250772978, no_mischief)
  audit_random_world(12812308573328488041, careless_with_bad_workers)
}

test "a running frame's reason is true, in the world where it wasn't" {
  audit_random_world(3345175605661321647, Mischief { ..all_mischief, has_slow_viewer: false })
}
