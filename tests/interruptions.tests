// Threads that are stopped at any moment, and others that take over from them.
import framedrop { Frame, Packet, Settings }
import sim
import tasks
import ../samples/broadcasts { Recipe }
import ./screen { Screen, ScreenGone, Seen, numbers_in }

locked port Previews = framedrop.Pipeline

const settings = Settings { streams: 3, workers: 2, buffers: 8, window: 6 }
const recipe = Recipe { length: 14, mean_cost: 5ms, starts_at: 80ms }

// A time from before the first frame until after the last.
type Millisecond = Int where 0 <= it <= 700

type Interruption = viewer_fails_at(Millisecond) | deadline_at(Millisecond)

fn work() {
  framedrop.work(Previews, (job, _, edit _) => tasks.sleep(job.cost) is :woke)
}

fn play_until(played: [List<Frame>], interruption: Interruption) {
  (fails_at, deadline) = match interruption {
    :viewer_fails_at(ms) => (1ms * ms, forever)
    :deadline_at(ms) => (forever, 1ms * ms)
  }

  tasks.limit_waits(deadline, () => framedrop.play(Previews, played, (report, _) => {
    Screen.add(report)
    if Previews.now() >= fails_at { fail ScreenGone {} }
  }))
}

test "however `play` ends, another `present` reports the rest, and every thread ends" (
  interruption: Interruption,
) with Screen = Seen {} {
  simulate(only: [], () => {
    with Previews = framedrop.Pipeline(settings, picture_bytes: 0) {
      _ = tasks.limit_waits(
        1h,
        () => tasks.all(
          () => {
            play_until(recipe.broadcasts(2, 30ms), interruption) catch _ {}
            framedrop.present(Previews, (report, _) => Screen.add(report))
          },
          () => tasks.map_index(settings.workers, _ => work()),
        ),
      )
    }
  })

  for stream in 0..settings.streams {
    numbers = numbers_in(stream)
    expect numbers.is_sorted() and Set.of(numbers).size == numbers.size
  }
}

fn soon(number: Size) -> Packet {
  Packet { stream: 0, number, frame: Frame { display_at: Previews.now() + 900ms, cost: 1ms } }
}

test "a worker that's canceled as a job comes leaves that job to the others" with Screen = Seen {} {
  // Either of the two may have been waiting for longer.
  survivor_joins_at = each(0s, 10s)
  simulate(only: [], () => {
    with Previews = framedrop.Pipeline(Settings { workers: 2, buffers: 2 }, picture_bytes: 0) {
      _ = tasks.limit_waits(
        1h,
        () => tasks.all(
          () => framedrop.present(Previews, (report, _) => Screen.add(report)),
          () => {
            _ = tasks.sleep(survivor_joins_at)
            work()
          },
          () => {
            _ = tasks.sleep(5s)
            tasks.cancel_when(
              () => work(),
              () => {
                _ = tasks.sleep(1m)
                framedrop.submit(Previews, soon(0))
              },
            ) catch _ {}

            Previews.close(0)
          },
        ),
      )
    }
  })

  expect numbers_in(0) == [0]
}
