// An auditor that watches a scheduler from outside, and knows only the rules in NOTES.md. It keeps
// a label in each buffer, in place of a picture.
import framedrop {
  Delivery, Frame, Job, Outcome, Packet, Problem, Reason, Refused, Report, Scheduler, Settings,
}
import random { Rng }
import ./sources { Accepted, careless_packets }
import ./worlds { World, random_world }

type Label = blank | half_made(Size, Size) | picture(Size, Size)

// What has become of a frame that was accepted.
type History {
  submitted_at: Duration,
  is_started: Bool = false,
  finished_at: Duration? = none,
  has_failed: Bool = false,
  outcome: Outcome? = none,
  reported_at: Duration? = none,

  // What happened while it waited, which limits the reasons that it can be dropped for.
  saw_empty_pool: Bool = false,  // A worker was free, and no buffer was.
  saw_rivals: Bool = false,      // There were more unfinished frames than workers.
  had_chance: Bool = false,      // A worker was free when it could have started, and been on time.
}

type StreamLog {
  accepted: Accepted = Accepted(),
  histories: Map<Int, History> = Map(),
  reported: List<Size> = [],
  closed_at: Duration? = none,
}

type Auditor {
  settings: Settings,
  logs: List<StreamLog>,
  memory: List<Label>,
  waiting: Set<(Size, Size)> = Set(),  // the frames that haven't been started or reported
  busy_count: Int = 0,
}

fn Auditor.new(settings: Settings) -> Auditor {
  Auditor {
    settings,
    logs: List.filled(settings.streams, StreamLog {}),
    memory: List.filled(settings.buffers, Label.blank),
  }
}

fn Auditor.frame(self, stream: Size, number: Size) -> read Frame {
  (@logs[stream].accepted.packets.get(number) else panic("it was never accepted")).frame
}

fn Auditor.history(self, stream: Size, number: Int) -> edit History {
  @logs[stream].histories.get(number) else panic("it was never accepted")
}

fn Auditor.problems(self, packet: Packet) -> List<Problem> {
  log = @logs.get(packet.stream) else return [:unknown_stream]
  if log.closed_at is none { log.accepted.problems(@settings, packet) } else { [:stream_closed] }
}

// Offers a packet, and returns false if it has to wait. A packet is accepted just when it's valid
// and there's room, and is only told to wait if reports alone will make that room.
fn Auditor.offer(edit self, edit scheduler: Scheduler, packet: Packet, now: Duration) -> Bool {
  is_accepted = scheduler.submit(packet) catch refused {
    expect refused == Refused { ..refused, stream: packet.stream, number: packet.number }
    expect @problems(packet).has(refused.problem)
    return true
  }

  log = @logs[packet.stream]
  expect is_accepted == (packet.number < log.reported.size + @settings.window)
  if not is_accepted {
    expect log.closed_at is none and log.histories.has(log.reported.size)
    return false
  }

  expect @problems(packet) == []
  @logs[packet.stream].accepted.add(packet)
  @logs[packet.stream].histories[packet.number] = History { submitted_at: now }
  @waiting.add((packet.stream, packet.number))
  true
}

fn Auditor.closed(edit self, stream: Size, now: Duration) {
  if @logs[stream].closed_at is none { @logs[stream].closed_at = now }
}

fn Auditor.started(edit self, job: Job) {
  history = @history(job.stream, job.number)
  expect not history.is_started and history.outcome is none
  expect job.cost == @frame(job.stream, job.number).cost
  for reference in @frame(job.stream, job.number).references {
    expect @history(job.stream, reference).finished_at is not none
  }

  @busy_count += 1
  expect @busy_count <= @settings.workers
  @history(job.stream, job.number).is_started = true
  @waiting.swap_remove((job.stream, job.number))
  @memory[job.output] = :half_made(job.stream, job.number)
  @check_buffers(job)
}

// Notes what the waiting frames are up against, just before the scheduler makes a decision.
fn Auditor.survey(edit self, free_buffers: Size, now: Duration) {
  has_free_worker = @busy_count < @settings.workers
  unfinished_count = @waiting.size + @busy_count
  for (stream, number) in copy @waiting {
    frame = @frame(stream, number)
    is_in_reach = now + frame.cost < frame.display_at
      and frame.references.all(other => @history(stream, other).finished_at is not none)
    edit history = @history(stream, number)
    if has_free_worker and free_buffers == 0 { history.saw_empty_pool = true }
    if has_free_worker and is_in_reach { history.had_chance = true }
    if unfinished_count > @settings.workers { history.saw_rivals = true }
  }
}

// No effort goes into a frame that will be late, unless it's for one that can still be on time, or
// is still to come. When costs aren't exact, the job may be expected to take no time at all.
fn Auditor.check_worth(self, job: Job, now: Duration, mischief: Mischief) {
  log = @logs[job.stream]
  ends_at = if mischief.has_exact_costs() { now + job.cost } else { now }
  var served = Set<Int>(), broken = Set<Int>(), is_worth_it = false

  // Each packet comes after its references.
  for number, packet in log.accepted.packets {
    history = @history(job.stream, number)
    references = packet.frame.references
    if history.has_failed
        or history.outcome is some(:dropped(_))
        or references.any(other => broken.has(other)) {
      broken.add(number)
    } else if number == job.number or references.any(other => served.has(other)) {
      served.add(number)
      is_awaited = log.closed_at is none and log.accepted.uses_left.has(number)
      if is_awaited or ends_at - packet.frame.display_at <= @settings.tolerance {
        is_worth_it = true
      }
    }
  }

  expect is_worth_it
}

fn Auditor.check_buffers(self, job: Job) {
  expect @memory[job.output] == :half_made(job.stream, job.number)
  expect job.inputs.map(input => @memory[input])
    == @frame(job.stream, job.number).references.map(number => Label.picture(job.stream, number))
}

fn Auditor.finished(edit self, job: Job, now: Duration, succeeded: Bool) {
  @check_buffers(job)
  @busy_count -= 1
  edit history = @history(job.stream, job.number)
  if not succeeded {
    history.has_failed = true
    return
  }

  history.finished_at = now
  @memory[job.output] = :picture(job.stream, job.number)
}

fn Auditor.delivered(edit self, delivery: Delivery, now: Duration, mischief: Mischief) {
  report = delivery.report
  frame = @frame(report.stream, report.number)
  log = @logs[report.stream]
  history = @history(report.stream, report.number)
  tolerance = @settings.tolerance
  expect now >= frame.display_at

  // It's the first frame that's unreported, and only a closed stream skips a missing one.
  expect history.outcome is none
  expect log.histories.all((number, other) => number >= report.number or other.outcome is not none)
  expect report.number == log.reported.size or log.closed_at is not none

  expect (delivery.picture is none) == (report.outcome is :dropped(_))
  match report.outcome {
    :shown => { expect now - frame.display_at <= tolerance }
    :late(delay) => { expect delay == now - frame.display_at and delay > tolerance }
    :dropped(reason) => @check_reason(frame, history, reason, mischief)
  }

  // Only a reference that later frames need holds up a frame that's ready in time, once all that
  // come before it have been submitted or skipped.
  if not mischief.has_slow_viewer and history.finished_at is some(at) and at <= frame.display_at {
    earlier_count = log.histories.count(
      (number, other) => number < report.number and other.submitted_at <= frame.display_at
    )

    if earlier_count == report.number or (log.closed_at else forever) <= frame.display_at {
      expect report.outcome is :shown or @was_held_for_reference(report, now)
    }
  }

  expect report.freeze == @freeze_before(report, now)
  @check_picture(delivery)
  @history(report.stream, report.number).outcome = report.outcome
  @history(report.stream, report.number).reported_at = now
  @logs[report.stream].reported.push(report.number)
  @waiting.swap_remove((report.stream, report.number))
}

// Whether a late frame has just been waiting for an earlier one that was unfinished at its time,
// and was needed by a frame after it or by one that hadn't come yet. The wait can be `max_freeze`,
// or as long as the freeze that losing those would cause.
fn Auditor.was_held_for_reference(self, report: Report, now: Duration) -> Bool {
  log = @logs[report.stream]
  due = @frame(report.stream, report.number).display_at
  report.outcome is :late(_) and log.histories.any((number, history) => {
    if history.reported_at != now or (history.finished_at else forever) <= due { return false }

    chain = log.chain_of(number)
    longest_wait = max(@settings.max_freeze, log.freeze_without(chain, now))
    min(now, forever) <= @frame(report.stream, number).display_at + longest_wait
      and chain.any(other => {
        other > report.number
          or log.histories[other].submitted_at > due
          or log.accepted.uses_left.has(other)
      })
  })
}

// A frame, and all that needs it. Each packet comes after its references.
fn StreamLog.chain_of(self, first: Int) -> Set<Int> {
  var chain = Set.of([first])
  for number, packet in @accepted.packets {
    if packet.frame.references.any(other => chain.has(other)) { chain.add(number) }
  }

  chain
}

// The longest freeze that losing these frames would cause, among those that came before `now`.
fn StreamLog.freeze_without(self, lost: Set<Int>, now: Duration) -> Duration {
  var longest = 0s, since: Duration? = none
  for number in @histories.keys().sorted() {
    if @histories[number].submitted_at >= now { continue }
    display_at = @accepted.packets[number].frame.display_at
    start = since else display_at
    longest = max(longest, display_at - start)
    since = if lost.has(number) { start } else { none }
  }

  longest
}

// A reason has to name something that really stood in the frame's way. Whether a frame could have
// been on time is only known when costs are exact.
fn Auditor.check_reason(self, frame: Frame, history: History, reason: Reason, mischief: Mischief) {
  match reason {
    :failed => { expect history.has_failed }
    :stopped => panic("nothing was stopped")
    :lost_reference(number) => { expect frame.references.has(number) }
    :no_buffer => { expect history.saw_empty_pool }
    :too_late => if mischief.has_exact_costs() {
      expect history.is_started or not history.had_chance
    }
    :overload => {
      expect history.saw_rivals
      least_delay = history.submitted_at + frame.cost - frame.display_at
      if mischief.has_exact_costs() { expect least_delay <= @settings.tolerance }
    }
  }
}

// How long it's been since the viewer first missed a picture, if there's been none since.
fn Auditor.freeze_before(self, report: Report, now: Duration) -> Duration {
  var first_missed: Size? = if report.outcome is :shown { none } else { report.number }
  for number in reverse @logs[report.stream].reported {
    if @history(report.stream, number).outcome is not :dropped(_) { break }
    first_missed = number
  }

  first_missed.map(number => now - @frame(report.stream, number).display_at) else 0s
}

fn Auditor.check_picture(self, delivery: Delivery) {
  if delivery.picture is some(buffer) {
    expect @memory[buffer] == :picture(delivery.report.stream, delivery.report.number)
  }
}

fn Auditor.is_done(self) -> Bool {
  @logs.all(log => log.closed_at is not none and log.reported.size == log.histories.size)
}

fn Auditor.check_ending(self) {
  for stream, log in @logs {
    for number, history in log.histories {
      expect history.outcome is not none
      if @frame(stream, number).references
          .any(other => log.histories[other].outcome is some(:dropped(_))) {
        expect history.outcome is some(:dropped(_)) and not history.is_started
      }

      if history.outcome is some(:dropped(:lost_reference(other))) {
        expect log.histories[other].outcome is some(:dropped(_))
      }
    }
  }
}

// How badly the scheduler's caller behaves. With no mischief, every job takes just what it costs.
type Mischief {
  has_bad_workers: Bool,
  has_slow_source: Bool,
  has_careless_source: Bool,
  has_slow_viewer: Bool,
}

// A slow viewer also holds up the clock, which makes jobs seem to take longer.
fn Mischief.has_exact_costs(self) -> Bool { not @has_bad_workers and not @has_slow_viewer }

type Running { ends_at: Duration, job: Job }
type Viewing { ends_at: Duration, delivery: Delivery }

fn audit(world: World, mischief: Mischief, edit rng: Rng) {
  var auditor = Auditor(world.settings), scheduler = Scheduler(world.settings), now = 0s
  var unsent = List<Deque<Packet>>()
  for stream, frames in world.broadcasts {
    unsent.push(
      Deque.of(
        if mischief.has_careless_source {
          careless_packets(edit rng, world.settings, stream, frames)
        } else {
          framedrop.decode_order(stream, frames)
        }
      )
    )
  }

  var running = List<Running>(), viewing = List<Viewing>(), source_resumes_at = 0s
  var time_worked = 0s
  var rounds_left = 100 + 30 * world.broadcasts.sum(frames => frames.size)
  while not scheduler.is_done() or not running.is_empty() or not viewing.is_empty() {
    rounds_left -= 1
    expect rounds_left > 0

    while running.find_where(each => each.ends_at <= now) is some(at) {
      Running { job, .. } = running.swap_remove(at)
      succeeded = not (mischief.has_bad_workers and rng.chance(0.03))
      auditor.finished(job, now, succeeded)
      scheduler.finish(job, now, succeeded)
    }

    var has_delivered = false
    loop {
      auditor.survey(scheduler.free_buffers(), now)
      delivery = scheduler.deliver(now) else break
      auditor.delivered(delivery, now, mischief)
      view_time = if mischief.has_slow_viewer { 1ms * rng.below(60) } else { 0s }
      viewing.push(Viewing { ends_at: now + view_time, delivery })
      has_delivered = true
    }

    while viewing.find_where(each => each.ends_at <= now) is some(at) {
      Viewing { delivery, .. } = viewing.swap_remove(at)
      auditor.check_picture(delivery)
      scheduler.release(delivery)
    }

    for stream, edit packets in unsent {
      while now >= source_resumes_at
          and packets.first() is some(packet)
          and auditor.offer(edit scheduler, packet, now) {
        packets.pop_front()
        if mischief.has_slow_source and rng.chance(0.3) {
          source_resumes_at = now + 1ms * rng.below(100)
        }
      }

      // A careless source may also close its stream while it has more to offer, or close it again.
      is_over = packets.is_empty() and auditor.logs[stream].closed_at is none
      if is_over or (mischief.has_careless_source and rng.chance(0.002)) {
        scheduler.close(stream)
        auditor.closed(stream, now)
      }
    }

    loop {
      auditor.survey(scheduler.free_buffers(), now)
      job = scheduler.start(now) else break
      auditor.started(job)
      auditor.check_worth(job, now, mischief)

      took = if not mischief.has_bad_workers {
        job.cost
      } else if rng.chance(0.02) {
        3s
      } else {
        job.cost * rng.below(25) / 10
      }

      time_worked += took
      running.push(Running { ends_at: now + took, job })
    }

    var events = running.map(each => each.ends_at) + viewing.map(each => each.ends_at)
    if scheduler.next_due() is some(due) { events.push(due) }
    if source_resumes_at > now { events.push(source_resumes_at) }
    if has_delivered { events.push(now) }
    expect scheduler.is_done() == auditor.is_done()
    expect not events.is_empty() or scheduler.is_done()
    now = max(now, events.min() else now)
    if mischief.has_slow_viewer and rng.chance(0.05) { now += 1ms * rng.below(300) }
  }

  auditor.check_ending()
  if not mischief.has_careless_source {
    expect auditor.logs.map(log => log.reported.size) == world.broadcasts.map(frames => frames.size)
  }

  expect scheduler.free_buffers() == world.settings.buffers

  // However few the buffers, it never waits long for a frame that isn't being worked on.
  last_display_at = world.broadcasts.map(frames => frames.last()?.display_at else 0s).max() else 0s
  expect now < last_display_at + time_worked + 5m
}

test "the rules hold in any world" (seed: u64, mischief: Mischief) {
  var rng = random.new(seed)
  audit(random_world(edit rng), mischief, edit rng)
}

// Each of these once had a drop with the wrong reason.
test "the rules hold in the worlds that have broken them" {
  (seed, is_awkward): (u64, Bool) =
    each((59397, false), (3276800100, false), (18401272807348665183, true))

  mischief = Mischief {
    has_bad_workers: is_awkward,
    has_slow_source: is_awkward,
    has_careless_source: is_awkward,
    has_slow_viewer: is_awkward,
  }

  var rng = random.new(seed)
  audit(random_world(edit rng), mischief, edit rng)
}

test "a running frame's reason is true, in the world where it wasn't" {
  mischief = Mischief {
    has_bad_workers: true,
    has_slow_source: true,
    has_careless_source: true,
    has_slow_viewer: false,
  }

  var rng = random.new(3345175605661321647)
  audit(random_world(edit rng), mischief, edit rng)
}
