// Threads that are stopped at any moment, and others that take over from them.
import framedrop { Frame, Report, Settings }
import sim
import tasks
import ../samples/broadcasts { Recipe }

locked port Previews = framedrop.Pipeline

const settings = Settings { streams: 3, workers: 2, buffers: 8, window: 6 }
const recipe = Recipe { length: 14, mean_cost: 5ms, starts_at: 80ms }

// A time from before the first frame until after the last.
type Millisecond = Int where 0 <= it <= 700

type Interruption = viewer_fails_at(Millisecond) | deadline_at(Millisecond)

data ScreenGone {}

// For each stream, the numbers of the frames that were reported.
locked port Screen = Seen { add, all }

type Seen { numbers: List<List<Int>> = List.filled(settings.streams, []) }

fn Seen.add(edit self, report: Report) { @numbers[report.stream].push(report.number) }

fn Seen.all(self) -> List<List<Int>> { @numbers }

fn work() {
  framedrop.work(Previews, (job, _, edit _) => tasks.sleep(job.cost) is :woke)
}

fn play_until(played: [List<Frame>], interruption: Interruption) {
  (fails_at, deadline) = match interruption {
    :viewer_fails_at(ms) => (1ms * ms, forever)
    :deadline_at(ms) => (forever, 1ms * ms)
  }

  tasks.limit_waits(deadline, () => framedrop.play(Previews, played, (report, _) => {
    Screen.add(report)
    if Previews.now() >= fails_at { fail ScreenGone {} }
  }))
}

test "however `play` ends, another `present` reports the rest, and every thread ends" (
  interruption: Interruption,
) with Screen = Seen {} {
  simulate(only: [], () => {
    with Previews = framedrop.Pipeline(settings, picture_bytes: 0) {
      _ = tasks.limit_waits(
        1h,
        () => tasks.all(
          () => {
            play_until(recipe.broadcasts(2, 30ms), interruption) catch _ {}
            framedrop.present(Previews, (report, _) => Screen.add(report))
          },
          () => tasks.map_index(settings.workers, _ => work()),
        ),
      )
    }
  })

  for numbers in Screen.all() {
    expect numbers.is_sorted() and Set.of(numbers).size == numbers.size
  }
}
