// An auditor that watches a scheduler from outside, and knows only the rules in NOTES.md. It keeps
// a label in each buffer, in place of a picture.
import framedrop { Delivery, Frame, Job, Outcome, Packet, Scheduler, decode_order }
import random { Rng }
import ./worlds { World, random_world }

type Label = blank | half_made(Size, Size) | picture(Size, Size)

type History {
  submitted_at: Duration? = none,
  is_started: Bool = false,
  finished_at: Duration? = none,
  has_failed: Bool = false,
  outcome: Outcome? = none,
}

type Auditor {
  world: World,
  histories: List<List<History>>,
  reported: List<Size>,
  memory: List<Label>,
  busy_count: Int = 0,
}

fn Auditor.new(world: World) -> Auditor {
  Auditor {
    world,
    histories: world.broadcasts.map(frames => List.filled(frames.size, History {})),
    reported: List<Size>.filled(world.broadcasts.size, 0),
    memory: List.filled(world.settings.buffers, Label.blank),
  }
}

fn Auditor.frame(self, stream: Size, number: Size) -> read Frame {
  @world.broadcasts[stream][number]
}

fn Auditor.submitted(edit self, packet: Packet, now: Duration) {
  expect packet.number < @reported[packet.stream] + @world.settings.window
  @histories[packet.stream][packet.number].submitted_at = now
}

fn Auditor.started(edit self, job: Job) {
  history = @histories[job.stream][job.number]
  expect history.submitted_at is not none and not history.is_started and history.outcome is none
  for reference in @frame(job.stream, job.number).references {
    expect @histories[job.stream][reference].finished_at is not none
  }

  @busy_count += 1
  expect @busy_count <= @world.settings.workers
  @histories[job.stream][job.number].is_started = true
  @memory[job.output] = :half_made(job.stream, job.number)
  @check_buffers(job)
}

// When costs are exact, no effort goes into a frame that will be late and that nobody needs.
fn Auditor.check_worth(self, job: Job, now: Duration) {
  is_needed = @world.broadcasts[job.stream].any(frame => frame.references.has(job.number))
  delay = now + job.cost - @frame(job.stream, job.number).display_at
  expect is_needed or delay <= @world.settings.tolerance
}

fn Auditor.check_buffers(self, job: Job) {
  expect @memory[job.output] == :half_made(job.stream, job.number)
  expect job.inputs.map(input => @memory[input])
    == @frame(job.stream, job.number).references.map(number => Label.picture(job.stream, number))
}

fn Auditor.finished(edit self, job: Job, now: Duration, succeeded: Bool) {
  @check_buffers(job)
  @busy_count -= 1
  edit history = @histories[job.stream][job.number]
  if not succeeded {
    history.has_failed = true
    return
  }

  history.finished_at = now
  @memory[job.output] = :picture(job.stream, job.number)
}

fn Auditor.delivered(edit self, delivery: Delivery, now: Duration, is_prompt: Bool) {
  report = delivery.report
  frame = @frame(report.stream, report.number)
  histories = @histories[report.stream]
  history = histories[report.number]
  tolerance = @world.settings.tolerance
  expect report.number == @reported[report.stream] and now >= frame.display_at
  expect (delivery.picture is none) == (report.outcome is :dropped(_))
  match report.outcome {
    :shown => { expect now - frame.display_at <= tolerance }
    :late(delay) => { expect delay == now - frame.display_at and delay > tolerance }
    :dropped(:failed) => { expect history.has_failed }
    :dropped(:lost_reference(number)) => { expect frame.references.has(number) }
    :dropped(_) => {}
  }

  // Nothing holds up a frame that's ready in time, once all that come before it have been
  // submitted.
  if is_prompt and history.finished_at is some(at) and at <= frame.display_at {
    if histories[..report.number].all(
      other => (other.submitted_at else forever) <= frame.display_at
    ) {
      expect report.outcome is :shown
    }
  }

  @check_picture(delivery)
  @histories[report.stream][report.number].outcome = report.outcome
  @reported[report.stream] += 1
}

fn Auditor.check_picture(self, delivery: Delivery) {
  if delivery.picture is some(buffer) {
    expect @memory[buffer] == :picture(delivery.report.stream, delivery.report.number)
  }
}

fn Auditor.check_ending(self) {
  for stream, histories in @histories {
    expect @reported[stream] == histories.size
    for number, history in histories {
      if @frame(stream, number).references
          .any(other => histories[other].outcome is some(:dropped(_))) {
        expect history.outcome is some(:dropped(_)) and not history.is_started
      }

      if history.outcome is some(:dropped(:lost_reference(other))) {
        expect histories[other].outcome is some(:dropped(_))
      }
    }
  }
}

// How badly the scheduler's caller behaves. With no mischief, every job takes just what it costs.
type Mischief { has_bad_workers: Bool, has_slow_source: Bool, has_slow_viewer: Bool }

type Running { ends_at: Duration, job: Job }
type Viewing { ends_at: Duration, delivery: Delivery }

fn audit(world: World, mischief: Mischief, edit rng: Rng) {
  var auditor = Auditor(world), scheduler = Scheduler(world.settings), now = 0s
  var unsent =
    List.filled_by(world.broadcasts.size, n => Deque.of(decode_order(n, world.broadcasts[n])))
  var running = List<Running>(), viewing = List<Viewing>(), source_resumes_at = 0s
  var time_worked = 0s
  var rounds_left = 100 + 30 * world.broadcasts.sum(frames => frames.size)
  while not scheduler.is_done() or not running.is_empty() or not viewing.is_empty() {
    rounds_left -= 1
    expect rounds_left > 0

    while running.find_where(each => each.ends_at <= now) is some(at) {
      Running { job, .. } = running.swap_remove(at)
      succeeded = not (mischief.has_bad_workers and rng.chance(0.03))
      auditor.finished(job, now, succeeded)
      scheduler.finish(job, now, succeeded)
    }

    var has_delivered = false
    while take scheduler.deliver(now) is some(delivery) {
      auditor.delivered(delivery, now, is_prompt: not mischief.has_slow_viewer)
      view_time = if mischief.has_slow_viewer { 1ms * rng.below(60) } else { 0s }
      viewing.push(Viewing { ends_at: now + view_time, delivery })
      has_delivered = true
    }

    while viewing.find_where(each => each.ends_at <= now) is some(at) {
      Viewing { delivery, .. } = viewing.swap_remove(at)
      auditor.check_picture(delivery)
      scheduler.release(delivery)
    }

    for stream, edit packets in unsent {
      while now >= source_resumes_at
          and packets.first() is some(packet)
          and scheduler.submit(packet) {
        auditor.submitted(packet, now)
        packets.pop_front()
        if mischief.has_slow_source and rng.chance(0.3) {
          source_resumes_at = now + 1ms * rng.below(100)
        }
      }

      if packets.is_empty() { scheduler.close(stream) }
    }

    while take scheduler.start(now) is some(job) {
      auditor.started(job)
      if not mischief.has_bad_workers and not mischief.has_slow_viewer {
        auditor.check_worth(job, now)
      }

      took = if not mischief.has_bad_workers {
        job.cost
      } else if rng.chance(0.02) {
        3s
      } else {
        job.cost * rng.below(25) / 10
      }

      time_worked += took
      running.push(Running { ends_at: now + took, job })
    }

    var events = running.map(each => each.ends_at) + viewing.map(each => each.ends_at)
    if scheduler.next_due() is some(due) { events.push(due) }
    if source_resumes_at > now { events.push(source_resumes_at) }
    if has_delivered { events.push(now) }
    expect not events.is_empty() or scheduler.is_done()
    now = max(now, events.min() else now)
    if mischief.has_slow_viewer and rng.chance(0.05) { now += 1ms * rng.below(300) }
  }

  auditor.check_ending()
  expect scheduler.free_buffers() == world.settings.buffers

  // However few the buffers, it never waits long for a frame that isn't being worked on.
  last_display_at = world.broadcasts.map(frames => frames.last()?.display_at else 0s).max() else 0s
  expect now < last_display_at + time_worked + 5m
}

test "the rules hold in any world" (seed: u64, mischief: Mischief) {
  var rng = random.new(seed)
  audit(random_world(edit rng), mischief, edit rng)
}
