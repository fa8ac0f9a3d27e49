// A caller who keeps to the types, and to nothing else. The auditor's callers are careless, but
// they make their calls in a sensible order and at sensible times.
import framedrop { Delivery, Job, Scheduler, Settings, decode_order, rehearse }
import random { Rng }
import ./worlds { World, pick, random_world }

const earliest = Duration.from_ms(Int.min_value())
const longest = Duration.from_ms(Int.max_value())

fn extreme_world(edit rng: Rng) -> World {
  var world = random_world(edit rng, max_length: 40)
  if rng.chance(0.2) { world.settings.tolerance = longest }
  if rng.chance(0.2) { world.settings.max_freeze = longest }
  if rng.chance(0.2) { world.settings.lead = longest }
  for edit frames in world.broadcasts {
    first_usual = rng.below(3)
    last_usual = frames.size - rng.between(1, 3)
    for number, edit frame in frames {
      if number < first_usual {
        frame.display_at = earliest
      } else if number > last_usual {
        frame.display_at = forever - 1us
      }

      if rng.chance(0.03) {
        frame.cost = pick(edit rng, [longest, forever - 1s, forever / 2])
      }
    }
  }

  world
}

test "a rehearsal reports every frame, at the limits of every time" (seed: u64) {
  var rng = random.new(seed)
  World { settings, broadcasts } = extreme_world(edit rng)
  expect rehearse(settings, broadcasts).size == broadcasts.sum(frames => frames.size)
}

test "every call returns, in any order and at any time, and the end can still be reached" (
  seed: u64,
) {
  var rng = random.new(seed)
  call_at_random(extreme_world(edit rng), edit rng)
}

test "so it is with essential frames" (seed: u64) { run_marked(seed) }

test "so it is in the marked world where a plan never ended" { run_marked(8113101061729972788) }

fn run_marked(seed: u64) {
  var rng = random.new(seed)
  var world = extreme_world(edit rng)
  world.mark(edit rng)
  expect rehearse(world.settings, world.broadcasts).size
    == world.broadcasts.sum(frames => frames.size)
  call_at_random(world, edit rng)
}

fn call_at_random(world: World, edit rng: Rng) {
  World { settings, broadcasts } = world
  var scheduler = Scheduler(settings), jobs = List<Job>(), lent = List<Delivery>()
  var unsent = List.filled_by(broadcasts.size, n => Deque.of(decode_order(n, broadcasts[n])))
  var now = 0s, unreported = 0
  for _ in 0..600 {
    match rng.below(8) {
      0 | 1 => {
        edit packets = unsent[rng.below(settings.streams)]
        if packets.first() is some(packet) and scheduler.submit(packet) {
          packets.pop_front()
          unreported += 1
        }
      }
      2 => if take scheduler.start(now) is some(job) { jobs.push(job) }
      3 => if not jobs.is_empty() {
        scheduler.finish(jobs.swap_remove(rng.below(jobs.size)), now, rng.chance(0.9))
      }
      4 => if take scheduler.deliver(now) is some(delivery) {
        lent.push(delivery)
        unreported -= 1
      }
      5 => if not lent.is_empty() { scheduler.release(lent.swap_remove(rng.below(lent.size))) }
      else => if rng.chance(0.02) {
        now = pick(edit rng, [earliest, -forever, 0s, 0s, 0s, forever - 1us, forever, longest])
      } else {
        now += 1ms * rng.between(-10, 30)
      }
    }
  }

  for stream in 0..settings.streams { scheduler.close(stream) }
  for job in take jobs { scheduler.finish(job, now) }
  for delivery in take lent { scheduler.release(delivery) }
  for _ in 0..unreported {
    while take scheduler.start(forever) is some(job) { scheduler.finish(job, forever) }
    scheduler.release(scheduler.deliver(forever) else panic("every frame is due by now"))
  }

  expect scheduler.is_done() and scheduler.free_buffers() == settings.buffers
}

test "stops, switches and seeks return at any time, and reports stay in order" (seed: u64) {
  var rng = random.new(seed)
  World { settings, broadcasts } = extreme_world(edit rng)
  var scheduler = Scheduler(Settings { ..settings, stays_open: true }), jobs = List<Job>()
  var latest = List<(Int, Int)>.filled(settings.streams, (0, -1))
  times = [earliest, -forever, 0s, 0s, 100ms, 100ms, 1s, forever - 1us, forever, longest]
  for step in 0..300 {
    now = pick(edit rng, times)
    stream = rng.below(settings.streams)
    match rng.below(12) {
      0 => scheduler.stop(stream, now)
      1 => _ = scheduler.open(stream, now, first: pick(edit rng, [0, 5, 1 << 56]))
      2 => _ = scheduler.seek(
        stream,
        broadcasts[stream],
        rng.below(20),
        pick(edit rng, times),
        now,
      ) catch _ {}
      3..=6 => if take scheduler.start(now) is some(job) { jobs.push(job) }
      7 | 8 => if not jobs.is_empty() {
        scheduler.finish(jobs.swap_remove(rng.below(jobs.size)), now, rng.chance(0.9))
      }
      else => if take scheduler.deliver(now) is some(delivery) {
        report = delivery.report
        expect replace(edit latest[report.stream], (report.preview, report.number))
          < latest[report.stream]
        scheduler.release(delivery)
      }
    }
  }

  scheduler.end(pick(edit rng, times))
  while take scheduler.deliver(forever) is some(delivery) { scheduler.release(delivery) }
  for job in take jobs { scheduler.finish(job, forever) }
  expect scheduler.is_done() and scheduler.free_buffers() == settings.buffers
}
