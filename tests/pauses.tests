// A pause costs the frames around it, and not the rest of the broadcast. Here the scheduler's own
// work takes time, as it does on threads.
import framedrop { Frame, Job, Packet, Scheduler, Settings, decode_order }
import ../samples/broadcasts { Pattern, Recipe }
import ./steps { steps_so_far }

const streams = 128
const pause_at = 1500ms

// At this speed, scheduling the streams takes a small part of the time, if nothing pauses.
const steps_per_microsecond = 1500

type Sleeper = viewer | sources | everything

type Running { ends_at: Duration, job: Job }

// Drives a scheduler as `Pipeline` does, asking for jobs after every call.
type Machine {
  scheduler: Scheduler,
  unsent: List<Deque<Packet>>,
  running: List<Running> = [],
  now: Duration = 0s,
  steps: Int,                  // those that have been paid for in time
  last_missed: Duration = 0s,  // the display time of the last frame that wasn't shown
}

fn Machine.dispatch(edit self) {
  loop {
    micros = (steps_so_far() - @steps) / steps_per_microsecond
    @steps += micros * steps_per_microsecond
    @now += 1us * micros
    while @running.find_where(each => each.ends_at <= @now) is some(at) {
      Running { job, .. } = @running.swap_remove(at)
      @scheduler.finish(job, @now)
    }

    job = @scheduler.start(@now) else return
    @running.push(Running { ends_at: @now + job.cost, job })
  }
}

fn Machine.fill(edit self, stream: Size) {
  while @unsent[stream].first() is some(packet) and @scheduler.submit(packet) {
    @unsent[stream].pop_front()
    if @unsent[stream].is_empty() { @scheduler.close(stream) }
    @dispatch()
  }
}

// Plays until the end, with one pause. As in `play`, the sources only get their turn
// when nothing is due.
fn Machine.play(edit self, played: [List<Frame>], sleeper: Sleeper, pause: Duration) {
  var hungry = Set.of(List<Size>.filled_by(played.size, stream => stream))
  wakes_at = pause_at + pause
  while not @scheduler.is_done() {
    is_paused = pause_at <= @now < wakes_at
    if is_paused and sleeper is :everything { @now = wakes_at }
    while not (is_paused and sleeper is :viewer)
        and take @scheduler.deliver(@now) is some(delivery) {
      report = delivery.report
      if report.outcome is not :shown {
        @last_missed = max(@last_missed, played[report.stream][report.number].display_at)
      }

      @scheduler.release(delivery)
      hungry.add(report.stream)
      @dispatch()
    }

    if not (is_paused and sleeper is :sources) {
      for stream in replace(edit hungry, Set()) { @fill(stream) }
    }

    @dispatch()
    due = if is_paused and sleeper is :viewer {
      @scheduler.next_start()
    } else {
      @scheduler.next_due()
    }

    next = min(due else forever, @running.map(each => each.ends_at).min() else forever)
    @now = max(@now, if is_paused { min(next, wakes_at) } else { next })
  }
}

test "whoever pauses, and for however long, every frame is shown again within a second" {
  set_time_limit(120s)
  pattern: Pattern = each(broadcasts.mpeg2, "I", "IPPP")
  (sleeper, pause) = (each(Sleeper.all), each(300ms, 3s))
  recipe = Recipe { pattern, length: (pause + 3s) / 40ms, starts_at: 1s, mean_cost: 48ms / streams }
  played = recipe.broadcasts(streams)
  var machine = Machine {
    scheduler: Scheduler(Settings { streams, workers: 4, buffers: 6 * streams }),
    unsent: List.filled_by(streams, n => Deque.of(decode_order(n, played[n]))),
    steps: steps_so_far(),
  }

  machine.play(played, sleeper, pause)
  expect machine.last_missed < pause_at + pause + 1s
}
