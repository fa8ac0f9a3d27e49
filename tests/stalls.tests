// One broadcast's job gets stuck, on a machine that has plenty left for the others.
import framedrop { Frame, Packet, Report, Settings, Tally }
import random
import sim
import tasks
import ../samples/broadcasts { Recipe }
import ./worlds { Choices, multiples, random_recipe }

locked port Previews = framedrop.Pipeline

// What became of the frames of every stream but the first.
locked port Others = Totals { add, tally }

type Totals { sum: Tally = Tally {} }

fn Totals.add(edit self, report: Report) {
  if report.stream > 0 { @sum.add(report) }
}

fn Totals.tally(self) -> Tally { @sum }

// Every job takes what it costs, except for this frame of the first stream.
type Stall { number: Size, takes: Duration }

fn play(settings: Settings, played: [List<Frame>], stall: Stall) {
  sim.set_max_delay(0ms)
  with Previews = framedrop.Pipeline(settings, picture_bytes: 0) {
    _ = tasks.all(
      () => framedrop.play(Previews, played, (report, _) => Others.add(report)),
      () => tasks.map_index(settings.workers, _ => framedrop.work(Previews, (job, _, edit _) => {
        is_stuck = job.stream == 0 and job.number == stall.number
        tasks.sleep(if is_stuck { stall.takes } else { job.cost }) is :woke
      })),
    )
  }
}

test "the frames behind a stuck job don't keep workers and buffers from another broadcast"
    with Others = Totals {} {
  chain = Recipe { pattern: "I" + "P".repeat(119), length: 120, mean_cost: 5ms }
  other = Recipe { length: 120, mean_cost: 5ms }
  settings = Settings { streams: 2, workers: 3, buffers: 12 }
  play(settings, [chain.frames(), other.frames()], Stall { number: 20, takes: 5s })
  expect Others.tally() == Tally { shown: 120 }
}

const light = Choices {
  periods: [20ms, 40ms, 40ms, 500ms],
  starts: multiples(1ms, 200, 700),
  mean_costs: multiples(100us, 1, 30),
  playing_time: 3s,
}

test "a stuck job costs the other broadcasts nothing, if there's a worker left for them" (seed: u64)
    with Others = Totals {} {
  var rng = random.new(seed)
  streams = rng.between(2, 4)
  played = List.filled_by(streams, n => random_recipe(edit rng, light).frames(n))
  settings = Settings { streams, workers: rng.between(2, 4), buffers: streams * rng.between(6, 9) }
  stall = Stall { number: rng.below(played[0].size), takes: 1ms * rng.below(4000) }
  play(settings, played, stall)
  expect Others.tally() == Tally { shown: played[1..].sum(frames => frames.size) }
}

type Slowdown = Int where 2 <= it <= 10
type Spell = Int where 1 <= it <= 40

// The source stays just ahead of its frames, so a gloomy estimate makes them all look hopeless.
test "a live broadcast recovers from any slow spell, whatever another worker is doing" (
  slowdown: Slowdown,
  slow_frames: Spell,
  other_cost: u16,
  other_takes: u16,
) with Others = Totals {} {
  sim.set_max_delay(0ms)
  other = Frame { display_at: 1ms * other_cost + 100ms, cost: 1ms * other_cost }
  with Previews = framedrop.Pipeline(Settings { streams: 2, workers: 2, buffers: 4 }, 0) {
    _ = tasks.all(
      () => framedrop.present(Previews, (report, _) => {
        if report.number >= 100 { Others.add(report) }
      }),
      () => tasks.map_index(2, _ => framedrop.work(Previews, (job, _, edit _) => {
        pace = if job.number < slow_frames { slowdown } else { 1 }
        tasks.sleep(if job.stream == 0 { 1ms * other_takes } else { job.cost * pace }) is :woke
      })),
      () => {
        framedrop.submit(Previews, Packet { stream: 0, number: 0, frame: other })
        for number in 0..120 {
          frame = Frame { display_at: Previews.now() + 30ms, cost: 20ms }
          framedrop.submit(Previews, Packet { stream: 1, number, frame })
          _ = tasks.sleep(250ms)
        }

        for stream in 0..2 { Previews.close(stream) }
      },
    )
  }

  expect Others.tally() == Tally { shown: 20 }
}
